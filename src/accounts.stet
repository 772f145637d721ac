// Finds officers add accounts, hand out their tokens, and record searchers' licences.
import error
import json { Json }
import sql { Row }
import server/auth
import server/db { Page, Tx }
import server/http { Created }
import server/owned
import server/row
import server/row_ids { Id }
import server/verbs { Verbs }
import ./access { Accounts, Bearer, Officer, Role, User }
import ./licences { Licence }

pub fn add_routes(edit router: http.Router<Bearer>) {
  router.change("POST /accounts", add_account)
  router.read("GET /accounts", list_accounts)
  router.query("GET /accounts/:id", show_account)
  router.query("GET /me", show_own_account)
  router.change("PUT /accounts/:id/licence", set_licence)

  // A token is never stored, so a retry can't be sent the same one. It gets a new one.
  router.change("POST /accounts/:id/token", replace_token, key: :ignored)
  router.read("GET /token_issues", list_token_issues)
}

type Name = Text where not it.is_blank() and it.char_count() <= 200, "must be 1 to 200 characters"

data NewAccount is Json { name: Name, role: Role }
data Account is Json, Row { id: Id<Accounts>, name: Text, role: Role }

fn add_account(officer: Officer, edit tx: Tx, new: NewAccount) -> Created<Account> {
  Created(row.required(tx.execute_one<Account>("""
    insert into {access.accounts_to_manage(officer)} (name, role) values ({new.name}, {new.role})
    returning *
    """)))
}

// The account's last token stops working.
fn replace_token(officer: Officer, edit tx: Tx, id: Int) -> http.Response {
  if id == access.first_officer_id {
    fail error.conflict(
      "this account's token is ADMIN_TOKEN, so change that and restart the server",
      code: "token_is_a_setting",
    )
  }

  _ = error.found(tx.find<Account>(access.accounts(), id))
  token = auth.new_token()

  // The record goes first, so that issuers wait for its number before they've locked any account.
  access.record_token_issue(edit tx, officer, id, token.hash)
  tx.must_change(
    "update {access.accounts_to_manage(officer)} set token_hash = {token.hash} where id = {id}"
  )
  http.json_with_token(201, "token", token)
}

data TokenIssue is Json, Row { id: Int, account_id: Int, issued_by: Int, issued_at: Moment }

fn list_token_issues(officer: Officer, paging: owned.Wanted<100>) -> Page<TokenIssue> {
  db.page<TokenIssue>(access.token_issues(officer), "id", paging.page())
}

fn list_accounts(_: User, paging: owned.Wanted<100>) -> Page<Account> {
  db.page<Account>(access.accounts(), "id", paging.page())
}

data Profile is Json { id: Int, name: Text, role: Role, licence: Licence? }

fn show_account(user: User, edit tx: Tx, id: Int) -> Profile {
  account = error.found(tx.find<Account>(access.accounts(), id))
  licence = access.visible_licence(edit tx, user, id)
  Profile { id, name: account.name, role: account.role, licence }
}

fn show_own_account(user: User, edit tx: Tx) -> Profile { show_account(user, edit tx, user.id) }

// This also renews a licence, or with a date in the past, revokes it.
fn set_licence(officer: Officer, edit tx: Tx, id: Int, licence: Licence) {
  account = error.found(tx.find<Account>(access.accounts(), id))
  if account.role != :searcher {
    fail error.conflict("only a searcher can have a licence", code: "not_a_searcher")
  }

  tx.execute("""
    insert into {access.licences_to_manage(officer)} (account_id, number, expires_on)
    values ({id}, {licence.number}, {licence.expires_on})
    on conflict (account_id) do update set number = excluded.number, expires_on = excluded.expires_on
    """)
}
