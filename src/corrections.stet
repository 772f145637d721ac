// The route that corrects a fragment's description or attribution.
import error
import json { Json }
import sql { Row }
import server/db { Tx }
import server/http
import server/row
import server/verbs { Verbs }
import ./access { Bearer, User }
import ./attribution { Attribution }
import ./attribution_rights { HoldersAndMark, Party }
import ./find_spots
import ./fragments { Description, Fragment }
import ./register { LockedObject }

pub fn add_routes(edit router: http.Router<Bearer>) {
  router.change("PATCH /fragments/:id", correct_fragment)
}

data Details is Json, Row { description: Description, attribution: Attribution }
data Correctable is Row { id: Int, details: Details }

fn correct_fragment(user: User, edit tx: Tx, id: Int, patch: http.Patch<Details>) -> Fragment {
  claim if succeeds { result.is_safe_for(user) }
  claim if fails { find_spots.load never returned _ }

  // A refusal is never swallowed, since it's what undoes the save.
  claim if succeeds { save_correction(_, user, _, _, _) returned _ }

  before = error.found(tx.find<Correctable>(access.fragments_to_correct_or_measure(user), id))
  details = patch.applied_to(before.details)
  object = register.lock_object_of(edit tx, id)
  save_correction(edit tx, user, object, before, details)
  fragments.show_fragment(user, edit tx, id)
}

fn save_correction(
  edit tx: Tx,
  user: User,
  object: LockedObject,
  before: Correctable,
  details: Details,
) {
  // A searcher never redates anyone else's piece by way of their object, or overrules an officer.
  claim if succeeds and not user.is_officer and details.attribution != before.details.attribution {
    any load_holders_and_mark(_, id) returned loaded {
      id == before.id
        and not loaded.is_attributed_by_officer
        and every holder_id in loaded.holder_ids { holder_id == user.id }
    }
  }

  // This goes before the caller is judged, so that text which the database refuses gets 400 and not
  // 403. A refusal below undoes it.
  rows = access.fragments_to_correct_or_measure(user)
  tx.save(rows, before, Correctable { id: before.id, details })
  if details.attribution.is_shown_as(before.details.attribution) { return }

  party: Party = if user.is_officer { :officer } else { :holder(user.id) }
  match attribution_rights.judge(party, load_holders_and_mark(edit tx, before.id)) {
    :allowed => {}
    :allowed_and_marked =>
      tx.execute("update {rows} set is_attributed_by_officer = true where id = {before.id}")
    :wrong_party => fail error.forbidden(
      "only a finds officer may change that attribution",
      code: "not_an_officer",
    )
  }

  register.reassess(edit tx, object)
}

fn load_holders_and_mark(edit tx: Tx, id: Int) -> HoldersAndMark {
  row.required(tx.one<HoldersAndMark>("""
    select holder_ids, is_attributed_by_officer
    from {access.fragments()} join {access.objects()} on object.id = object_id
    where fragment.id = {id}
    """))
}
