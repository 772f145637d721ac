// The tables, and the rules that the database keeps whichever route writes to them.
import server/db
import server/idempotency_sql

pub type Migrations {}

// At startup the server runs any of these that it hasn't run before. To change a table, add a step
// at the end, and never edit one that has run.
pub Migrations is db.Schema {
  steps = [
    db.app_id("9be485eb6eadb9c4"),
    idempotency_sql.create_table,
    db.step(
      "create_account",
      """
        create table account (
          id bigserial primary key,
          name text not null,
          role text not null check (role in ('searcher', 'officer')),
          token_hash bytea unique);
        insert into account (name, role) values ('admin', 'officer')
        """,
    ),
    db.step(
      "create_licence",
      """
        create table licence (
          account_id bigint primary key references account,
          number text not null,
          expires_on date not null)
        """,
    ),
  ]
}
