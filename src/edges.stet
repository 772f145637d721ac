// The routes for a fragment's broken edges.
import error
import json { Json }
import sql { Row }
import server/db { Page, Tx }
import server/http
import server/owned
import server/verbs { Verbs }
import ./access { Bearer, User }
import ./joints { Edge }
import ./objects { Piece }

pub fn add_routes(edit router: http.Router<Bearer>) {
  router.query("GET /fragments/:id/edges", list_edges)
}

// A fit as one of its two edges sees it.
data Side is Row { fragment_id: Int, edge: Int, other_fragment_id: Int, other_edge: Int }

// A fit is stored one way round, so each gives two of these.
fn sides_of(fits: sql.Rows<access.Fits>) -> sql.Rows<Side> {
  """
    select first_fragment_id as fragment_id, first_edge as edge,
      second_fragment_id as other_fragment_id, second_edge as other_edge
    from {fits}
    union all
    select second_fragment_id, second_edge, first_fragment_id, first_edge from {fits}
    """
}

fn confirmed_sides() -> sql.Rows<Side> { sides_of(access.fits().where("status = 'confirmed'")) }

data EdgeRow is Row { edge: Int, other_fragment_id: Int?, other_edge: Int? }
data ListedEdge is Json { edge: Int, partner: Edge? }

fn EdgeRow.partner(self) -> Edge? {
  Edge { fragment_id: try @other_fragment_id, number: try @other_edge }
}

fn list_edges(_: User, edit tx: Tx, id: Int, paging: owned.Wanted<100>) -> Page<ListedEdge> {
  piece = error.found(tx.find<Piece>(access.fragments(), id))
  rows: sql.Rows<EdgeRow> = """
    select edge, other_fragment_id, other_edge
    from generate_series(1, {piece.edge_count}::bigint) edge
    left join (select * from {confirmed_sides()} where fragment_id = {id}) fitted using (edge)
    """
  page = tx.page<EdgeRow>(rows, "edge", paging.page())
  items = page.items.map(row => ListedEdge { edge: row.edge, partner: row.partner() })
  Page { items, next: page.next }
}
