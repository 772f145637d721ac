// The routes that record fragments, correct them and show them.
import error
import json { Json }
import sql { Row }
import server/db { Page, Tx }
import server/http { Created }
import server/owned
import server/row
import server/row_ids { Id }
import server/verbs { Verbs }
import ./access { Bearer, Fragments, Licensed, User }
import ./attribution { Attribution, Material, Year }
import ./find_spots { FindSpot }
import ./register { LockedObject }

const max_fragments_per_searcher = 50_000

pub fn add_routes(edit router: http.Router<Bearer>) {
  router.change("POST /fragments", record_fragment)
  router.query("GET /fragments", list_fragments)
  router.query("GET /fragments/:id", show_fragment)
  router.change("PATCH /fragments/:id", correct_fragment)
}

type Description = Text where it.char_count() <= 2000, "must be at most 2,000 characters"

// A fragment's broken edges are numbered from 1 to this.
type EdgeCount = Int where 1 <= it <= 1000

data NewFragment is Json {
  description: Description = "",
  attribution: Attribution,
  edge_count: EdgeCount,
  find_spot: FindSpot,
}

data Fragment is Json {
  id: Id<Fragments>,
  object_id: Int,
  holder_id: Int,
  description: Text,
  attribution: Attribution,
  edge_count: Int,
  find_spot: FindSpot? = none,  // It's left out unless the caller may see it.
}

Fragment is Row { skip find_spot }
Fragment is row_ids.Searchable { skip find_spot }

// It has no find spot that's private to someone else.
spec fn Fragment.is_safe_for(self, user: User) -> Bool {
  if @find_spot is some(spot) and find_spots.is_outsider(user, @holder_id) {
    spot.is_public
  } else {
    true
  }
}

fn Fragment.shown_to(self, user: User, spots: find_spots.Loaded) -> Fragment {
  // The right to a find spot comes from holding that very fragment, and not another of its object.
  claim before find_spots.Loaded.shown_to(_, _, fragment_id, holder_id) {
    fragment_id == @id.value and holder_id == @holder_id
  }

  claim identical(result, Fragment { ..self, find_spot: result.find_spot })

  Fragment { ..self, find_spot: spots.shown_to(user, @id.value, @holder_id) }
}

fn record_fragment(searcher: Licensed, edit tx: Tx, new: NewFragment) -> Created<Fragment> {
  claim if succeeds { result.value.is_safe_for(searcher.user) }

  // No refusal comes after a find spot has been read, so none can depend on one.
  claim if fails { find_spots.load never returned _ }

  own = access.own_fragments(searcher.user)
  if row.required(tx.one<Int>("select count(*) from {own}")) >= max_fragments_per_searcher {
    fail error.conflict(
      "you have recorded as many fragments as one searcher may",
      code: "over_quota",
    )
  }

  // A fragment starts as an object of its own, which has the same number.
  id = register.add_object(edit tx, searcher.user.id, new.attribution)
  Attribution { materials, earliest_year, latest_year } = new.attribution
  tx.execute("""
    insert into {own}
      (id, object_id, holder_id, description, materials, earliest_year, latest_year, edge_count)
    values ({id}, {id}, {searcher.user.id}, {new.description}, {materials}::text[], {earliest_year},
      {latest_year}, {new.edge_count})
    """)
  find_spots.add(edit tx, searcher.user, id, new.find_spot)
  Created(show_fragment(searcher.user, edit tx, id))
}

data Details is Json, Row { description: Description, attribution: Attribution }
data Correctable is Row { id: Int, details: Details }

fn correct_fragment(user: User, edit tx: Tx, id: Int, patch: http.Patch<Details>) -> Fragment {
  claim if succeeds { result.is_safe_for(user) }
  claim if fails { find_spots.load never returned _ }

  // A refusal is never swallowed, since it's what undoes the save.
  claim if succeeds { save_correction(_, user, _, _, _) returned _ }

  before = error.found(tx.find<Correctable>(access.fragments_to_correct(user), id))
  details = patch.applied_to(before.details)
  object = register.lock_object_of(edit tx, id)
  save_correction(edit tx, user, object, before, details)
  show_fragment(user, edit tx, id)
}

fn save_correction(
  edit tx: Tx,
  user: User,
  object: LockedObject,
  before: Correctable,
  details: Details,
) {
  // A searcher never redates anyone else's piece by way of their object, or overrules an officer.
  claim if succeeds and not user.is_officer and details.attribution != before.details.attribution {
    any load_say(_, id) returned say {
      id == before.id
        and not say.is_attributed_by_officer
        and every holder_id in say.holder_ids { holder_id == user.id }
    }
  }

  // A refusal below undoes this. It goes first, so that text which the database refuses gets 400.
  rows = access.fragments_to_correct(user)
  tx.save(rows, before, Correctable { id: before.id, details })
  if details.attribution.is_shown_as(before.details.attribution) { return }

  if user.is_officer {
    tx.execute("update {rows} set is_attributed_by_officer = true where id = {before.id}")
  } else {
    say = load_say(edit tx, before.id)
    if say.is_attributed_by_officer or say.holder_ids.any(holder_id => holder_id != user.id) {
      fail error.forbidden(
        "only a finds officer may change that attribution",
        code: "not_an_officer",
      )
    }
  }

  register.reassess(edit tx, object)
}

// Who has a say in a fragment's attribution. `holder_ids` are its whole object's.
data Say is Row { holder_ids: Set<Int>, is_attributed_by_officer: Bool }

fn load_say(edit tx: Tx, id: Int) -> Say {
  row.required(tx.one<Say>("""
    select holder_ids, is_attributed_by_officer
    from {access.fragments()} join {access.objects()} on object.id = object_id
    where fragment.id = {id}
    """))
}

fn show_fragment(user: User, edit tx: Tx, id: Int) -> Fragment {
  claim if succeeds { result.is_safe_for(user) }
  claim if fails { find_spots.load never returned _ }

  fragment = error.found(tx.find<Fragment>(access.fragments(), id))
  fragment.shown_to(user, find_spots.load(edit tx, user, [id]))
}

// `material` and `year` find the fragments that could be of that material or from that year.
data Filter is http.Query {
  object_id: Int? = none,
  holder_id: Int? = none,
  material: Material? = none,
  year: Year? = none,
}

fn list_fragments(
  user: User,
  edit tx: Tx,
  filter: Filter,
  search: find_spots.Search,
  paging: owned.Wanted<100>,
) -> Page<Fragment> {
  claim if succeeds {
    every fragment in result.items { fragment.is_safe_for(user) }
  }

  claim if fails { find_spots.load never returned _ }

  var rows = search.fragments_for(user)
  if filter.object_id is some(id) { rows = rows.where("object_id = {id}") }
  if filter.holder_id is some(id) { rows = rows.where("holder_id = {id}") }
  if filter.material is some(material) { rows = rows.where("{material} = any(materials)") }
  if filter.year is some(year) {
    rows = rows.where("{year} between earliest_year and latest_year")
  }

  page = tx.page<Fragment>(rows, "id", paging.page())
  spots = find_spots.load(edit tx, user, page.items.map(fragment => fragment.id.value))
  Page { items: page.items.map(fragment => fragment.shown_to(user, spots)), next: page.next }
}
