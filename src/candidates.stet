// The route that lists an edge's possible partners, likeliest first.
import error
import json { Json }
import sql { Row }
import server/db { Page, Tx }
import server/http
import server/owned
import server/verbs { Verbs }
import ./access { Bearer, Fragments, User }
import ./attribution { Attribution, Material }
import ./find_spots
import ./joints { Edge }
import ./fit_sides

pub fn add_routes(edit router: http.Router<Bearer>) {
  router.query("GET /fragments/:id/edges/:edge/candidates", list_candidates)
}

const max_difference = 4000
const default_difference = 5

type Difference = Int where 0 <= it <= max_difference

// Only an optional takes an empty value as left out.
data Filter is http.Query { within_mm: Difference? = none }

// The edge whose candidates are wanted. `attribution` is its whole object's.
data AskedEdge is Row {
  fragment_id: Int,
  edge: Int,
  object_id: Int,
  attribution: Attribution,
  length_mm: Int?,
  thickness_mm: Int?,
}

data CandidateRow is Row {
  fragment_id: Int,
  edge: Int,
  object_id: Int,
  holder_id: Int,
  description: Text,
  attribution: Attribution,
  length_mm: Int?,
  thickness_mm: Int?,
  difference_mm: Int?,
}

data Candidate is Json {
  fragment_id: Int,
  edge: Int,
  object_id: Int,
  holder_id: Int,
  description: Text,
  length_mm: Int?,
  thickness_mm: Int?,
  difference_mm: Int?,
  joined_attribution: Attribution,
}

fn list_candidates(
  user: User,
  edit tx: Tx,
  id: Int,
  edge: Int,
  filter: Filter,
  search: find_spots.Search,
  paging: owned.Wanted<100>,
) -> Page<Candidate> {
  // Candidates only depend on find spots when a place is asked for.
  claim if search.place is none { access.visible_find_spots never called }

  asked = find_free_edge(edit tx, Edge { fragment_id: id, number: edge })
  plan_for_one_pass(edit tx)
  within_mm = filter.within_mm else default_difference
  rows = ranked(candidates_for(asked, search.fragments_for(user), within_mm))
  page = tx.page<Ranked>(rows, "never_null, rank, fragment_id, edge", paging.page())
  Page { items: page.items.map(item => item.candidate.shown(asked)), next: page.next }
}

// Fails with 404 if there's no such edge, and with 409 if it has a partner.
fn find_free_edge(edit tx: Tx, edge: Edge) -> AskedEdge {
  Edge { fragment_id, number } = edge
  asked = error.found(tx.one<AskedEdge>("""
    select fragment.id as fragment_id, {number}::bigint as edge, object_id, object.materials,
      object.earliest_year, object.latest_year, length_mm, thickness_mm
    from {access.fragments()}
    join {access.objects()} on object.id = object_id
    left join {access.measurements()} on fragment_id = fragment.id and edge = {number}
    where fragment.id = {fragment_id} and {number}::bigint between 1 and edge_count
    """))
  partner = tx.one<Int>("""
    select other_fragment_id from {fit_sides.confirmed_sides()}
    where fragment_id = {fragment_id} and edge = {number}
    """)
  if partner is not none {
    fail error.conflict("that edge already has a confirmed partner", code: "edge_taken")
  }

  asked
}

// The search may weigh every edge in the register. Postgres guesses that each fragment has 1,000,
// and spends seconds compiling the query. It can also guess that an edge has few fits when it has
// thousands, and read them all again for each other edge. This rules out both, until `tx` ends.
fn plan_for_one_pass(edit tx: Tx) {
  _ = tx.one<Text>(
    "select set_config('jit', 'off', true) || set_config('enable_nestloop', 'off', true)"
  )
}

// This has to leave out all that joints.join refuses. The description and the materials are read by
// subqueries, which only run for the rows on the page.
fn candidates_for(
  asked: AskedEdge,
  among: sql.Rows<Fragments>,
  within_mm: Difference,
) -> sql.Rows<CandidateRow> {
  Attribution { materials, earliest_year, latest_year } = asked.attribution
  rows: sql.Rows<CandidateRow> = """
    select fragment_id, edge, object_id, holder_id,
      (select description from {access.fragments()} where id = other.fragment_id) as description,
      (select materials from {access.objects()} where id = other.object_id) as materials,
      earliest_year, latest_year, length_mm, thickness_mm,
      abs(length_mm - {asked.length_mm}) + abs(thickness_mm - {asked.thickness_mm}) as difference_mm
    from (
      select fragment.id as fragment_id, edge, object_id, holder_id,
        object.earliest_year, object.latest_year
      from {among} join {access.objects()} on object.id = object_id
      cross join generate_series(1, edge_count) edge
      where fragment.id <> {asked.fragment_id}
        and object.materials && {materials}::text[]
        and object.earliest_year <= {latest_year} and object.latest_year >= {earliest_year}) other
    left join {access.measurements()} using (fragment_id, edge)
    where not exists (
      select 1 from (select * from {ruled_out_for(asked)}) ruled_out
      where (ruled_out.fragment_id, ruled_out.edge) = (other.fragment_id, other.edge))
    """
  rows.where("difference_mm is null or difference_mm <= {within_mm}")
}

data Ranked is Row { never_null: Int, rank: Int, candidate: CandidateRow }

// `rank` puts the pairs that can't be compared last. When a page isn't full, `tx.page` searches
// again for rows whose first sort key is null. With a constant there, Postgres skips that search.
fn ranked(rows: sql.Rows<CandidateRow>) -> sql.Rows<Ranked> {
  "select *, 0 as never_null, coalesce(difference_mm, {max_difference + 1}) as rank from {rows}"
}

data RuledOutEdge is Row { fragment_id: Int, edge: Int }

// The edges that have a partner, and those whose fit with this one is waiting or was disproved. A
// proposal that was only withdrawn doesn't count.
fn ruled_out_for(asked: AskedEdge) -> sql.Rows<RuledOutEdge> {
  tried = access.fits().where("status in ('proposed', 'rejected') or confirmed_at is not null")
  """
    select fragment_id, edge from {fit_sides.confirmed_sides()}
    union all
    select other_fragment_id, other_edge from {fit_sides.sides_of(tried)}
    where fragment_id = {asked.fragment_id} and edge = {asked.edge}
    """
}

fn CandidateRow.shown(self, asked: AskedEdge) -> Candidate {
  claim every material: Material, year: Int {
    result.joined_attribution.allows(material, year)
      == (asked.attribution.allows(material, year) and @attribution.allows(material, year))
  }

  // An object lists its materials in its first fragment's order.
  joined = if asked.object_id <= @object_id {
    asked.attribution.narrowed_by(@attribution)
  } else {
    @attribution.narrowed_by(asked.attribution)
  }

  Candidate {
    fragment_id: @fragment_id,
    edge: @edge,
    object_id: @object_id,
    holder_id: @holder_id,
    description: @description,
    length_mm: @length_mm,
    thickness_mm: @thickness_mm,
    difference_mm: @difference_mm,
    joined_attribution: joined else panic("the query only finds objects that agree with this one"),
  }
}
