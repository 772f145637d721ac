// The routes for a fragment's broken edges and their measurements.
import error
import json { Json }
import sql { Row }
import server/db { Page, Tx }
import server/http
import server/owned
import server/verbs { Verbs }
import ./access { Bearer, User }
import ./joints { Edge }
import ./objects { Piece }
import ./fit_sides { confirmed_sides }

pub fn add_routes(edit router: http.Router<Bearer>) {
  router.query("GET /fragments/:id/edges", list_edges)
  router.change("PUT /fragments/:id/edges/:edge", measure)
  router.change("DELETE /fragments/:id/edges/:edge", remove_measurement)
}

type Millimetres = Int where 1 <= it <= 2000

data Measurement is Json { length_mm: Millimetres, thickness_mm: Millimetres }

// Returns the edge's fragment if the user may measure it, which takes no licence. Otherwise, or if
// there's no such edge, it fails with 404.
fn find_to_measure(edit tx: Tx, user: User, edge: Edge) -> Piece {
  claim if succeeds { user.is_officer or user.id == result.holder_id }
  claim if succeeds { 1 <= edge.number <= result.edge_count }

  piece = error.found(tx.find<Piece>(access.fragments(), edge.fragment_id))
  if not (1 <= edge.number <= piece.edge_count) { fail error.not_found() }
  if not user.is_officer and user.id != piece.holder_id { fail error.not_found() }
  piece
}

fn measure(user: User, edit tx: Tx, id: Int, edge: Int, measurement: Measurement) {
  _ = find_to_measure(edit tx, user, Edge { fragment_id: id, number: edge })
  Measurement { length_mm, thickness_mm } = measurement

  // These rows can't take `on conflict do update`, since whose they are depends on another table.
  rows = access.measurements_to_change(user)
  added = tx.execute_and_count("""
    insert into {rows} (fragment_id, edge, length_mm, thickness_mm)
    values ({id}, {edge}, {length_mm}, {thickness_mm}) on conflict do nothing
    """)
  if added == 0 {
    tx.must_change("""
      update {rows} set length_mm = {length_mm}, thickness_mm = {thickness_mm}
      where fragment_id = {id} and edge = {edge}
      """)
  }
}

fn remove_measurement(user: User, edit tx: Tx, id: Int, edge: Int) {
  _ = find_to_measure(edit tx, user, Edge { fragment_id: id, number: edge })
  tx.execute(
    "delete from {access.measurements_to_change(user)} where fragment_id = {id} and edge = {edge}"
  )
}

data EdgeRow is Row {
  edge: Int,
  length_mm: Int?,
  thickness_mm: Int?,
  other_fragment_id: Int?,
  other_edge: Int?,
}

data ListedEdge is Json { edge: Int, length_mm: Int?, thickness_mm: Int?, partner: Edge? }

fn EdgeRow.partner(self) -> Edge? {
  Edge { fragment_id: try @other_fragment_id, number: try @other_edge }
}

fn EdgeRow.shown(self) -> ListedEdge {
  ListedEdge {
    edge: @edge,
    length_mm: @length_mm,
    thickness_mm: @thickness_mm,
    partner: @partner(),
  }
}

fn list_edges(_: User, edit tx: Tx, id: Int, paging: owned.Wanted<100>) -> Page<ListedEdge> {
  piece = error.found(tx.find<Piece>(access.fragments(), id))
  rows: sql.Rows<EdgeRow> = """
    select edge, length_mm, thickness_mm, other_fragment_id, other_edge
    from generate_series(1, {piece.edge_count}::bigint) edge
    left join (select * from {access.measurements()} where fragment_id = {id}) measured using (edge)
    left join (select * from {confirmed_sides()} where fragment_id = {id}) fitted using (edge)
    """
  page = tx.page<EdgeRow>(rows, "edge", paging.page())
  Page { items: page.items.map(row => row.shown()), next: page.next }
}
