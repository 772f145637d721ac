// The route that corrects a fragment's description or attribution.
import error
import json { Json }
import sql { Row }
import server/db { Tx }
import server/http
import server/row
import server/verbs { Verbs }
import ./access { Bearer, User }
import ./attribution { Attribution }
import ./find_spots
import ./fragments { Description, Fragment }
import ./register { LockedObject }

pub fn add_routes(edit router: http.Router<Bearer>) {
  router.change("PATCH /fragments/:id", correct_fragment)
}

data Details is Json, Row { description: Description, attribution: Attribution }
data Correctable is Row { id: Int, details: Details }

fn correct_fragment(user: User, edit tx: Tx, id: Int, patch: http.Patch<Details>) -> Fragment {
  claim if succeeds { result.is_safe_for(user) }
  claim if fails { find_spots.load never returned _ }

  // A refusal is never swallowed, since it's what undoes the save.
  claim if succeeds { save_correction(_, user, _, _, _) returned _ }

  before = error.found(tx.find<Correctable>(access.fragments_to_correct(user), id))
  details = patch.applied_to(before.details)
  object = register.lock_object_of(edit tx, id)
  save_correction(edit tx, user, object, before, details)
  fragments.show_fragment(user, edit tx, id)
}

fn save_correction(
  edit tx: Tx,
  user: User,
  object: LockedObject,
  before: Correctable,
  details: Details,
) {
  // A searcher never redates anyone else's piece by way of their object, or overrules an officer.
  claim if succeeds and not user.is_officer and details.attribution != before.details.attribution {
    any load_say(_, id) returned say {
      id == before.id
        and not say.is_attributed_by_officer
        and every holder_id in say.holder_ids { holder_id == user.id }
    }
  }

  // A refusal below undoes this. It goes first, so that text which the database refuses gets 400.
  rows = access.fragments_to_correct(user)
  tx.save(rows, before, Correctable { id: before.id, details })
  if details.attribution.is_shown_as(before.details.attribution) { return }

  if user.is_officer {
    tx.execute("update {rows} set is_attributed_by_officer = true where id = {before.id}")
  } else {
    say = load_say(edit tx, before.id)
    if say.is_attributed_by_officer or say.holder_ids.any(holder_id => holder_id != user.id) {
      fail error.forbidden(
        "only a finds officer may change that attribution",
        code: "not_an_officer",
      )
    }
  }

  register.reassess(edit tx, object)
}

// Who has a say in a fragment's attribution. `holder_ids` are its whole object's.
data Say is Row { holder_ids: Set<Int>, is_attributed_by_officer: Bool }

fn load_say(edit tx: Tx, id: Int) -> Say {
  row.required(tx.one<Say>("""
    select holder_ids, is_attributed_by_officer
    from {access.fragments()} join {access.objects()} on object.id = object_id
    where fragment.id = {id}
    """))
}
