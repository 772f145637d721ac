// Who is calling, and which rows they may reach. A statement can't name a table, and has to take it
// from one of these functions, so a handler can't forget whose its rows are.

import error
import json { Json }
import keys
import sql { Row }
import server/auth
import server/db { Tx }
import server/http { MaybeStaff, SignedIn, Staff }
import server/row_ids
import server/tables
import server/verbs
import ./licences { Licence }

// ## Callers

// In order of rank, since the library knows a role by its number.
pub type Role = searcher | officer
pub Role is Json
pub Role is Row

pub type Officer = Staff<Text>

// Anyone who is signed in, whether a searcher or a finds officer.
pub type User = MaybeStaff<Text>

// A searcher whose licence is current.
pub check Licensed { pub readonly user: User, pub readonly id: Int }

pub Licensed is verbs.Caller<Text> {
  checks = ["licensed"]
  fn admit(take by: User, _given: (), edit tx: Tx) -> Licensed {
    id = account_id(by.caller)
    if not (visible_licence(edit tx, by, id) is some(licence) and licence.is_current(Clock.now())) {
      fail error.forbidden("this takes a current licence", code: "not_licensed")
    }

    Licensed { user: by, id }
  }
}

// The first migration adds this account, which is an officer's.
const admin_id: Str = "1"

data TokenOwner is Row { id: Int, role: Role }

// The admin's token is a setting. Every other is stored, as its hash.
pub fn sign_in(request: http.SignInRequest, admin_token: keys.Key) -> auth.SignIn<Text> {
  proof = auth.verify_key("ADMIN_TOKEN", request.bearer(), admin_token) catch e {
    return auth.key_unavailable(e)
  }

  if proof is not none {
    return auth.by_proof_lookup(proof, _ => :found(copy admin_id, Int(Role.officer)))
  }

  auth.by_hash(request.bearer(), hash => {
    owner = Accounts.whole().find_by_token<TokenOwner>("token_hash", hash) else return :unknown
    :found("{owner.id}", Int(owner.role))
  })
}

pub fn account_id(caller: SignedIn<Text>) -> Int {
  caller.id.to_int() else panic("sign_in names each caller by their account's number")
}

// ## Accounts

pub type Accounts {}

Accounts is tables.Shared {
  name = "account"
  fixed = ["role"]
}

pub Accounts is row_ids.Table {
  Key = Int
  fn column() -> row_ids.Column { Accounts.whole().ids_in("id") }
}

pub fn accounts_to_manage(_: Officer) -> sql.Writable<Accounts, sql.Everyone> { Accounts.rows() }

pub fn accounts() -> sql.Rows<Accounts> { Accounts.rows().read_only() }

pub type Licences {}
Licences is tables.Shared { name = "licence" }

pub fn licences_to_manage(_: Officer) -> sql.Writable<Licences, sql.Everyone> { Licences.rows() }

// Officers see everyone's licence, and a searcher only their own.
pub fn visible_licence(edit tx: Tx, user: User, id: Int) -> Licence? {
  if user.staff is none and id != account_id(user.caller) { return none }
  tx.one<Licence>("select * from {Licences.rows()} where account_id = {id}")
}

// ## Fragments and objects
// Everyone who is signed in may read these, since that's how fits are found.

pub type Fragments {}

Fragments is tables.Shared {
  name = "fragment"
  fixed = ["holder_id", "edge_count"]
}

pub Fragments is row_ids.Table {
  Key = Int
  fn column() -> row_ids.Column { Fragments.whole().ids_in("id") }
}

pub fn fragments() -> sql.Rows<Fragments> { Fragments.rows().read_only() }

pub fn own_fragments(user: User) -> sql.Writable<Fragments, sql.Everyone> {
  Fragments.rows().restrict_to("holder_id = {account_id(user.caller)}")
}

pub fn fragments_to_correct(user: User) -> sql.Writable<Fragments, sql.Everyone> {
  if user.staff is none { own_fragments(user) } else { Fragments.rows() }
}

pub type Objects {}
Objects is tables.Shared { name = "object" }

pub fn objects() -> sql.Rows<Objects> { Objects.rows().read_only() }

// package.stet says which modules may call these two.
pub fn fragments_to_regroup() -> sql.Writable<Fragments, sql.Everyone> { Fragments.rows() }
pub fn objects_to_regroup() -> sql.Writable<Objects, sql.Everyone> { Objects.rows() }

// ## Find spots

pub type FindSpots {}

FindSpots is tables.Shared {
  name = "find_spot"
  fixed = ["fragment_id"]
}

fn is_own_find_spot(user: User) -> sql.Where<FindSpots> {
  "exists (select 1 from {own_fragments(user)} where fragment.id = find_spot.fragment_id)"
}

pub fn own_find_spots(user: User) -> sql.Writable<FindSpots, sql.Everyone> {
  FindSpots.rows().restrict_to(is_own_find_spot(user))
}

// A private find spot is for its fragment's holder and the officers. Fits have no bearing on that.
pub fn visible_find_spots(user: User) -> sql.Rows<FindSpots> {
  spots = FindSpots.rows().read_only()
  if user.staff is none { spots.where_any(["is_public", is_own_find_spot(user)]) } else { spots }
}

// ## Fits

pub type Fits {}

Fits is tables.Shared {
  name = "fit"
  fixed = ["first_fragment_id", "first_edge", "second_fragment_id", "second_edge", "proposed_by"]
}

pub fn fits() -> sql.Rows<Fits> { Fits.rows().read_only() }

pub fn own_fits(searcher: Licensed) -> sql.Writable<Fits, sql.Everyone> {
  Fits.rows().restrict_to("proposed_by = {searcher.id}")
}

// Which decisions a caller may make depends on the fit, so fit_status.judge says that.
pub fn fits_to_decide() -> sql.Writable<Fits, sql.Everyone> { Fits.rows() }
