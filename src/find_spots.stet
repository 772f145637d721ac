// Where each fragment was found. Find spots have a table of their own, which only this module may
// use, so that nothing about fits or objects can depend on one.
import json { Json }
import sql { Row }
import server/db { Tx }
import server/http
import server/verbs { Verbs }
import ./access { User }

pub fn add_routes(edit router: http.Router<Text>) {
  router.change("PUT /fragments/:id/find_spot", replace_find_spot)
}

pub type Place = Text
  where not it.is_blank() and it.char_count() <= 500, "must be 1 to 500 characters"

pub data FindSpot is Json, Row { place: Place, is_public: Bool = false }

pub fn add(edit tx: Tx, holder: User, fragment_id: Int, spot: FindSpot) {
  tx.execute("""
    insert into {access.own_find_spots(holder)} (fragment_id, place, is_public)
    values ({fragment_id}, {spot.place}, {spot.is_public})
    """)
}

// This needs no licence, so that someone whose licence has ended can still hide their find spots.
fn replace_find_spot(holder: User, edit tx: Tx, id: Int, spot: FindSpot) {
  tx.must_change("""
    update {access.own_find_spots(holder)} set place = {spot.place}, is_public = {spot.is_public}
    where fragment_id = {id}
    """)
}

data Located is Row { fragment_id: Int, spot: FindSpot }

// Returns those of the fragments' find spots that the user may see, by fragment.
pub fn visible_to(edit tx: Tx, user: User, fragment_ids: [Int]) -> Map<Int, FindSpot> {
  rows = tx.all<Located>(
    "select * from {access.visible_find_spots(user)} where fragment_id = any({fragment_ids})"
  )
  Map.of(rows, row => (row.fragment_id, row.spot))
}
