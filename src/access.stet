// Who is calling, and which rows they may reach. A statement can't name a table, and has to take it
// from one of these functions, so a handler can't forget whose its rows are.

import error
import json { Json }
import keys
import sql { Row }
import server/auth
import server/db { Tx }
import server/http { SignedIn, Staff }
import server/row_ids
import server/tables
import server/verbs
import ./licences { Licence }

// ## Callers

// In order of rank, since the library knows a role by its number.
pub type Role = searcher | officer
pub Role is Json
pub Role is Row

// A migration adds this account. Its token is the setting ADMIN_TOKEN.
pub const first_officer_id = 1

// Who sent a request, as of when its headers arrived. ADMIN_TOKEN has no hash.
pub type Bearer { pub readonly id: Int, token_hash: [u8; 32]? }

data TokenOwner is Row { id: Int, role: Role }

// The first officer's token is a setting. Every other is stored, as its hash.
pub fn sign_in(request: http.SignInRequest, admin_token: keys.Key) -> auth.SignIn<Bearer> {
  proof = auth.verify_key("ADMIN_TOKEN", request.bearer(), admin_token) catch e {
    return auth.key_unavailable(e)
  }

  if proof is not none {
    bearer = Bearer { id: first_officer_id, token_hash: none }
    return auth.by_proof_lookup_with_id(proof, _ => :found(bearer, Int(Role.officer)), account_of)
  }

  auth.by_hash_with_id(request.bearer(), find_bearer, account_of)
}

fn find_bearer(take hash: [u8; 32]) -> auth.LookupResult<Bearer> {
  owner = Accounts.whole().find_by_token<TokenOwner>("token_hash", hash) else return :unknown
  :found(Bearer { id: owner.id, token_hash: hash }, Int(owner.role))
}

fn account_of(bearer: Bearer) -> Text { "{bearer.id}" }

// A searcher or a finds officer, whose token is still good in the route's own transaction.
pub check User { pub readonly id: Int, pub readonly is_officer: Bool }

pub User is verbs.Caller<Bearer> {
  checks = ["current token"]
  fn admit(take by: SignedIn<Bearer>, _given: (), edit tx: Tx) -> User { current_user(edit tx, by) }
}

// A token can be ended while its request's body is still arriving.
fn current_user(edit tx: Tx, caller: SignedIn<Bearer>) -> User {
  // Nobody is taken for someone else, and no searcher for an officer.
  claim if succeeds { result.id == caller.id.id }
  claim if succeeds and result.is_officer { caller.role > Int(Role.searcher) }

  if caller.id.token_hash is some(hash) {
    _ = tx.one<Int>("select id from {Accounts.rows()} where token_hash = {hash}")
      else fail error.new(401, "that token has been replaced", code: "token_ended")
  }

  User { id: caller.id.id, is_officer: caller.role == Int(Role.officer) }
}

pub check Officer { user: User }

pub Officer is verbs.Caller<Bearer> {
  checks = ["current token"]
  fn admit(take by: Staff<Bearer>, _given: (), edit tx: Tx) -> Officer {
    Officer { user: current_user(edit tx, http.caller_of_staff(by)) }
  }
}

// A searcher whose licence is current.
pub check Licensed { pub readonly user: User }

pub Licensed is verbs.Caller<Bearer> {
  checks = ["current token", "licensed"]
  fn admit(take by: SignedIn<Bearer>, _given: (), edit tx: Tx) -> Licensed {
    user = current_user(edit tx, by)
    if not (visible_licence(edit tx, user, user.id) is some(licence)
        and licence.is_current(Clock.now())) {
      fail error.forbidden("this takes a current licence", code: "not_licensed")
    }

    Licensed { user }
  }
}

// ## Accounts

pub type Accounts {}

Accounts is tables.Shared {
  name = "account"
  fixed = ["role"]
}

pub Accounts is row_ids.Table {
  Key = Int
  fn column() -> row_ids.Column { Accounts.whole().ids_in("id") }
}

pub fn accounts_to_manage(_: Officer) -> sql.Writable<Accounts, sql.Everyone> { Accounts.rows() }

pub fn accounts() -> sql.Rows<Accounts> { Accounts.rows().read_only() }

pub type TokenIssues {}
TokenIssues is tables.Shared { name = "token_issue" }

pub fn token_issues(_: Officer) -> sql.Rows<TokenIssues> { TokenIssues.rows().read_only() }

// Each record is numbered from the one before, and not by a sequence. So they're committed in
// order, and a token that has been replaced can't still finish issuing another.
pub fn record_token_issue(edit tx: Tx, officer: Officer, account_id: Int, token_hash: [u8; 32]) {
  issues = TokenIssues.rows()
  last_id = tx.one<Int>("select id from {issues} order by id desc limit 1") else 0
  tx.execute("""
    insert into {issues} (id, account_id, issued_by, issued_at, token_hash)
    values ({last_id + 1}, {account_id}, {officer.user.id}, clock_timestamp(), {token_hash})
    """)
}

pub type Licences {}
Licences is tables.Shared { name = "licence" }

pub fn licences_to_manage(_: Officer) -> sql.Writable<Licences, sql.Everyone> { Licences.rows() }

// Officers see everyone's licence, and a searcher only their own.
pub fn visible_licence(edit tx: Tx, user: User, id: Int) -> Licence? {
  if not user.is_officer and id != user.id { return none }
  tx.one<Licence>("select * from {Licences.rows()} where account_id = {id}")
}

// ## Fragments and objects
// Everyone who is signed in may read these, since that's how fits are found.

pub type Fragments {}

Fragments is tables.Shared {
  name = "fragment"
  fixed = ["holder_id", "edge_count"]
}

pub Fragments is row_ids.Table {
  Key = Int
  fn column() -> row_ids.Column { Fragments.whole().ids_in("id") }
}

pub fn fragments() -> sql.Rows<Fragments> { Fragments.rows().read_only() }

pub fn own_fragments(user: User) -> sql.Writable<Fragments, sql.Everyone> {
  Fragments.rows().restrict_to("holder_id = {user.id}")
}

pub fn fragments_to_correct_or_measure(user: User) -> sql.Writable<Fragments, sql.Everyone> {
  if user.is_officer { Fragments.rows() } else { own_fragments(user) }
}

pub type Objects {}
Objects is tables.Shared { name = "object" }

pub fn objects() -> sql.Rows<Objects> { Objects.rows().read_only() }

// package.stet only lets register.stet call these two.
pub fn fragments_to_regroup() -> sql.Writable<Fragments, sql.Everyone> { Fragments.rows() }
pub fn objects_to_regroup() -> sql.Writable<Objects, sql.Everyone> { Objects.rows() }

// ## Find spots

pub type FindSpots {}

FindSpots is tables.Shared {
  name = "find_spot"
  fixed = ["fragment_id"]
}

fn is_own_find_spot(user: User) -> sql.Where<FindSpots> {
  "exists (select 1 from {own_fragments(user)} where fragment.id = find_spot.fragment_id)"
}

pub fn own_find_spots(user: User) -> sql.Writable<FindSpots, sql.Everyone> {
  FindSpots.rows().restrict_to(is_own_find_spot(user))
}

// A private find spot is for its fragment's holder and the officers. Fits have no bearing on that.
pub fn visible_find_spots(user: User) -> sql.Rows<FindSpots> {
  spots = FindSpots.rows().read_only()
  if user.is_officer { spots } else { spots.where_any(["is_public", is_own_find_spot(user)]) }
}

// ## Measurements

pub type Measurements {}

Measurements is tables.Shared {
  name = "measurement"
  fixed = ["fragment_id", "edge"]
}

pub fn measurements() -> sql.Rows<Measurements> { Measurements.rows().read_only() }

pub fn measurements_to_change(user: User) -> sql.Writable<Measurements, sql.Everyone> {
  Measurements.rows().restrict_to("""
    exists (select 1 from {fragments_to_correct_or_measure(user)}
      where fragment.id = measurement.fragment_id)
    """)
}

// ## Fits

pub type Fits {}

Fits is tables.Shared {
  name = "fit"
  fixed = ["first_fragment_id", "first_edge", "second_fragment_id", "second_edge", "proposed_by"]
}

pub fn fits() -> sql.Rows<Fits> { Fits.rows().read_only() }

pub fn own_fits(searcher: Licensed) -> sql.Writable<Fits, sql.Everyone> {
  Fits.rows().restrict_to("proposed_by = {searcher.user.id}")
}

// Which decisions a caller may make depends on the fit, so fit_status.judge says that.
pub fn fits_to_decide() -> sql.Writable<Fits, sql.Everyone> { Fits.rows() }
