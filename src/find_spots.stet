// Where each fragment was found. Find spots have a table of their own, which only this module may
// use, so that nothing about fits or objects can depend on one.
import json { Json }
import sql { Row }
import server/db { Tx }
import server/http
import server/verbs { Verbs }
import ./access { Bearer, Fragments, User }

pub fn add_routes(edit router: http.Router<Bearer>) {
  router.change("PUT /fragments/:id/find_spot", replace_find_spot)
}

pub type Place = Text
  where not it.is_blank() and it.char_count() <= 500, "must be 1 to 500 characters"

pub data FindSpot is Json, Row { place: Place, is_public: Bool = false }

pub fn add(edit tx: Tx, holder: User, fragment_id: Int, spot: FindSpot) {
  tx.execute("""
    insert into {access.own_find_spots(holder)} (fragment_id, place, is_public)
    values ({fragment_id}, {spot.place}, {spot.is_public})
    """)
}

// This needs no licence, so that someone whose licence has ended can still hide their find spots.
fn replace_find_spot(holder: User, edit tx: Tx, id: Int, spot: FindSpot) {
  tx.must_change("""
    update {access.own_find_spots(holder)} set place = {spot.place}, is_public = {spot.is_public}
    where fragment_id = {id}
    """)
}

// This is apart from a list's other filters, since they take an empty value as left out.
pub data Search { place: Place? = none }
pub Search is http.Query { null_is_none = false }

// The fragments that a list may draw on. A spot that the user may not see never matches, or they
// could spell it out a letter at a time.
pub fn Search.fragments_for(self, user: User) -> sql.Rows<Fragments> {
  claim if @place is none { access.visible_find_spots never called }

  text = @place else return access.fragments()

  // The "C" collation only lowers A to Z. Keep the comparison out of the subquery's `where`, or
  // Postgres may try it on a hidden spot first, and the time taken could tell whether that matched.
  access.fragments().where("""
    (select strpos(lower(place collate "C"), {text.lower_ascii()}) > 0
      from {access.visible_find_spots(user)} where find_spot.fragment_id = fragment.id)
    """)
}

data Located is Row { fragment_id: Int, spot: FindSpot }

// Find spots as they came from the database. The field is private, so `shown_to` is the only way
// for one to leave this module.
pub type Loaded { by_fragment: Map<Int, FindSpot> }

// The query already leaves out what the user may not see, but no proof can rely on what SQL does.
pub fn load(edit tx: Tx, user: User, fragment_ids: [Int]) -> Loaded {
  claim if fails { Tx.all<Located> never returned _ }

  // Each spot is kept under its own fragment.
  claim if succeeds {
    any Tx.all<Located> returned found {
      every id, spot in result.by_fragment {
        any row in found { row.fragment_id == id and row.spot == spot }
      }
    }
  }

  rows = tx.all<Located>(
    "select * from {access.visible_find_spots(user)} where fragment_id = any({fragment_ids})"
  )
  Loaded { by_fragment: Map.of(rows, row => (row.fragment_id, row.spot)) }
}

// The user is neither a finds officer nor this holder.
pub spec fn is_outsider(user: User, holder_id: Int) -> Bool {
  not user.is_officer and user.id != holder_id
}

// Returns the fragment's find spot if the user may see it.
pub fn Loaded.shown_to(self, user: User, fragment_id: Int, holder_id: Int) -> FindSpot? {
  claim if result is some(spot) { spot == @by_fragment.get(fragment_id) }
  claim if @by_fragment.get(fragment_id) is some(spot) {
    (result is none) == (is_outsider(user, holder_id) and not spot.is_public)
  }

  spot = try @by_fragment.get(fragment_id)
  if spot.is_public or user.id == holder_id or user.is_officer { spot } else { none }
}

// An outsider is shown the same, wherever a private fragment was found and whatever else was
// loaded.
pub proof fn private_spot_makes_no_difference(
  one: Loaded,
  other: Loaded,
  user: User,
  fragment_id: Int,
  holder_id: Int,
) {
  require is_outsider(user, holder_id)
  require one.by_fragment.get(fragment_id)?.is_public != true
  require other.by_fragment.get(fragment_id)?.is_public != true

  claim one.shown_to(user, fragment_id, holder_id) == other.shown_to(user, fragment_id, holder_id)
}
