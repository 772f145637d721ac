// Fits as rows that can be looked up by either of their edges.
import sql { Row }
import ./access

// A fit as one of its two edges sees it.
pub data Side is Row { fragment_id: Int, edge: Int, other_fragment_id: Int, other_edge: Int }

// A fit is stored one way round, so each gives two of these.
pub fn sides_of(fits: sql.Rows<access.Fits>) -> sql.Rows<Side> {
  """
    select first_fragment_id as fragment_id, first_edge as edge,
      second_fragment_id as other_fragment_id, second_edge as other_edge
    from {fits}
    union all
    select second_fragment_id, second_edge, first_fragment_id, first_edge from {fits}
    """
}

pub fn confirmed_sides() -> sql.Rows<Side> { sides_of(access.fits().where("status = 'confirmed'")) }
