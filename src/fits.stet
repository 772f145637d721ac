// The routes for fits, which searchers propose and finds officers decide.
import error
import json { Json }
import sql { Row }
import server/db { Page, Tx }
import server/http { Created }
import server/owned
import server/row
import server/verbs { Verbs }
import ./access { Bearer, Licensed, User }
import ./fit_status { Party, Status }
import ./joints { Edge, Joint }
import ./register { JointRow }

const max_fits_per_searcher = 100_000

pub fn add_routes(edit router: http.Router<Bearer>) {
  router.change("POST /fits", propose)
  router.read("GET /fits", list_fits)
  router.query("GET /fits/:id", show_fit)
  router.change("POST /fits/:id/confirm", confirm)
  router.change("POST /fits/:id/reject", reject)
  router.change("POST /fits/:id/withdraw", withdraw)
}

data FitRow is Row { id: Int, sides: JointRow, status: Status, history: History }
data Fit is Json { id: Int, first: Edge, second: Edge, status: Status, history: History }

// A fit is closed when it's rejected or withdrawn.
data History is Json, Row {
  proposed_by: Int,
  proposed_at: Moment,
  confirmed_by: Int?,
  confirmed_at: Moment?,
  closed_by: Int?,
  closed_at: Moment?,
}

fn FitRow.shown(self) -> Fit {
  Joint { first, second } = @sides.joint()
  Fit { id: @id, first, second, status: @status, history: @history }
}

fn propose(searcher: Licensed, edit tx: Tx, joint: Joint) -> Created<Fit> {
  Joint { first, second } = joint.with_lower_fragment_first()
  held = tx.all<Int>("""
    select id from {access.own_fragments(searcher.user)}
    where id in ({first.fragment_id}, {second.fragment_id})
    """)
  if held.is_empty() {
    fail error.forbidden("you have to hold one of the fragments", code: "not_a_holder")
  }

  own = access.own_fits(searcher)
  if row.required(tx.one<Int>("select count(*) from {own}")) >= max_fits_per_searcher {
    fail error.conflict("you have proposed as many fits as one searcher may", code: "over_quota")
  }

  register.check_join(edit tx, joint)
  added = tx.execute_one<FitRow>("""
    insert into {own} (first_fragment_id, first_edge, second_fragment_id, second_edge, proposed_by)
    values ({first.fragment_id}, {first.number}, {second.fragment_id}, {second.number}, {searcher.user.id})
    on conflict do nothing returning *
    """)
    else fail error.conflict("that fit is already proposed", code: "already_proposed")
  Created(added.shown())
}

fn confirm(user: User, edit tx: Tx, id: Int) -> Fit {
  fit = find_to_decide(edit tx, user, id, :confirmed)
  register.join(edit tx, user, fit.sides.joint())
  confirmed = row.required(tx.execute_one<FitRow>("""
    update {access.fits_to_decide()}
    set status = 'confirmed', confirmed_by = {user.id}, confirmed_at = now()
    where id = {id} returning *
    """))
  confirmed.shown()
}

fn reject(user: User, edit tx: Tx, id: Int) -> Fit { close(edit tx, user, id, :rejected) }

fn withdraw(user: User, edit tx: Tx, id: Int) -> Fit { close(edit tx, user, id, :withdrawn) }

fn close(edit tx: Tx, user: User, id: Int, status: Status) -> Fit {
  fit = find_to_decide(edit tx, user, id, status)
  closed = row.required(tx.execute_one<FitRow>("""
    update {access.fits_to_decide()}
    set status = {status}, closed_by = {user.id}, closed_at = now()
    where id = {id} returning *
    """))
  if fit.status == :confirmed { register.separate(edit tx, user, fit.sides.joint()) }
  closed.shown()
}

// Returns the fit if the user may give it this status, and otherwise fails.
fn find_to_decide(edit tx: Tx, user: User, id: Int, status: Status) -> FitRow {
  // A searcher can only withdraw a waiting proposal of their own.
  claim if succeeds and not user.is_officer {
    status == :withdrawn and result.status == :proposed and user.id == result.history.proposed_by
  }

  fit = error.found(tx.find<FitRow>(access.fits(), id))
  match fit_status.judge(fit.party(user), fit.status, status) {
    :allowed => fit
    :wrong_party =>
      fail error.forbidden("that's for a finds officer to decide", code: "not_an_officer")
    :wrong_status =>
      fail error.conflict("a {fit.status} fit can't be {status}", code: "wrong_status")
  }
}

fn FitRow.party(self, user: User) -> Party {
  if user.is_officer { return :officer }
  if @history.proposed_by == user.id { :proposer } else { :other }
}

fn show_fit(_: User, edit tx: Tx, id: Int) -> Fit {
  error.found(tx.find<FitRow>(access.fits(), id)).shown()
}

data Filter is http.Query { status: Status? = none, fragment_id: Int? = none }

fn list_fits(_: User, filter: Filter, paging: owned.Wanted<100>) -> Page<Fit> {
  var rows = access.fits()
  if filter.status is some(status) { rows = rows.where("status = {status}") }
  if filter.fragment_id is some(id) {
    rows = rows.where_any(["first_fragment_id = {id}", "second_fragment_id = {id}"])
  }

  page = db.page<FitRow>(rows, "id", paging.page())
  Page { items: page.items.map(fit => fit.shown()), next: page.next }
}
