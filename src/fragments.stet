// The routes that record fragments and show them.
import error
import json { Json }
import sql { Row }
import server/db { Page, Tx }
import server/http { Created }
import server/owned
import server/row
import server/row_ids { Id }
import server/verbs { Verbs }
import ./access { Bearer, Fragments, Licensed, User }
import ./attribution { Attribution, Material, Year }
import ./find_spots { FindSpot }
import ./register

const max_fragments_per_searcher = 50_000

pub fn add_routes(edit router: http.Router<Bearer>) {
  router.change("POST /fragments", record_fragment)
  router.query("GET /fragments", list_fragments)
  router.query("GET /fragments/:id", show_fragment)
}

pub type Description = Text where it.char_count() <= 2000, "must be at most 2,000 characters"

// A fragment's broken edges are numbered from 1 to this.
type EdgeCount = Int where 1 <= it <= 1000

data NewFragment is Json {
  description: Description = "",
  attribution: Attribution,
  edge_count: EdgeCount,
  find_spot: FindSpot,
}

pub data Fragment is Json {
  id: Id<Fragments>,
  object_id: Int,
  holder_id: Int,
  description: Text,
  attribution: Attribution,
  edge_count: Int,
  find_spot: FindSpot? = none,  // It's left out unless the caller may see it.
}

Fragment is Row { skip find_spot }
Fragment is row_ids.Searchable { skip find_spot }

// It has no find spot that's private to someone else.
pub spec fn Fragment.is_safe_for(self, user: User) -> Bool {
  if @find_spot is some(spot) and find_spots.is_outsider(user, @holder_id) {
    spot.is_public
  } else {
    true
  }
}

fn Fragment.shown_to(self, user: User, spots: find_spots.Loaded) -> Fragment {
  // The right to a find spot comes from holding that very fragment, and not another of its object.
  claim before find_spots.Loaded.shown_to(_, _, fragment_id, holder_id) {
    fragment_id == @id.value and holder_id == @holder_id
  }

  claim identical(result, Fragment { ..self, find_spot: result.find_spot })

  Fragment { ..self, find_spot: spots.shown_to(user, @id.value, @holder_id) }
}

fn record_fragment(searcher: Licensed, edit tx: Tx, new: NewFragment) -> Created<Fragment> {
  claim if succeeds { result.value.is_safe_for(searcher.user) }

  // No refusal comes after a find spot has been read, so none can depend on one.
  claim if fails { find_spots.load never returned _ }

  own = access.own_fragments(searcher.user)
  if row.required(tx.one<Int>("select count(*) from {own}")) >= max_fragments_per_searcher {
    fail error.conflict(
      "you have recorded as many fragments as one searcher may",
      code: "over_quota",
    )
  }

  // A fragment starts as an object of its own, which has the same number.
  id = register.add_object(edit tx, searcher.user.id, new.attribution)
  Attribution { materials, earliest_year, latest_year } = new.attribution
  tx.execute("""
    insert into {own}
      (id, object_id, holder_id, description, materials, earliest_year, latest_year, edge_count)
    values ({id}, {id}, {searcher.user.id}, {new.description}, {materials}::text[], {earliest_year},
      {latest_year}, {new.edge_count})
    """)
  find_spots.add(edit tx, searcher.user, id, new.find_spot)
  Created(show_fragment(searcher.user, edit tx, id))
}

pub fn show_fragment(user: User, edit tx: Tx, id: Int) -> Fragment {
  claim if succeeds { result.is_safe_for(user) }
  claim if fails { find_spots.load never returned _ }

  fragment = error.found(tx.find<Fragment>(access.fragments(), id))
  fragment.shown_to(user, find_spots.load(edit tx, user, [id]))
}

// `material` and `year` find the fragments that could be of that material or from that year.
data Filter is http.Query {
  object_id: Int? = none,
  holder_id: Int? = none,
  material: Material? = none,
  year: Year? = none,
}

fn list_fragments(
  user: User,
  edit tx: Tx,
  filter: Filter,
  search: find_spots.Search,
  paging: owned.Wanted<100>,
) -> Page<Fragment> {
  claim if succeeds {
    every fragment in result.items { fragment.is_safe_for(user) }
  }

  claim if fails { find_spots.load never returned _ }

  var rows = search.fragments_for(user)
  if filter.object_id is some(id) { rows = rows.where("object_id = {id}") }
  if filter.holder_id is some(id) { rows = rows.where("holder_id = {id}") }
  if filter.material is some(material) { rows = rows.where("{material} = any(materials)") }
  if filter.year is some(year) {
    rows = rows.where("{year} between earliest_year and latest_year")
  }

  page = tx.page<Fragment>(rows, "id", paging.page())
  spots = find_spots.load(edit tx, user, page.items.map(fragment => fragment.id.value))
  Page { items: page.items.map(fragment => fragment.shown_to(user, spots)), next: page.next }
}
