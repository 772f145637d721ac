// The tables, and the rules that the database keeps whichever route writes to them.
import server/db
import server/db_rules
import server/idempotency_sql

pub type Migrations {}

// At startup the server runs any of these that it hasn't run before. To change a table, add a step
// at the end, and never edit one that has run. The headings divide the steps by release, and
// upgrades.tests starts from each of the earlier ones.
pub Migrations is db.Schema {
  steps = [
    // ## The first release
    db.app_id("9be485eb6eadb9c4"),
    idempotency_sql.create_table,
    db.step(
      "create_account",
      """
        create table account (
          id bigserial primary key,
          name text not null,
          role text not null check (role in ('searcher', 'officer')),
          token_hash bytea unique);
        insert into account (name, role) values ('admin', 'officer')
        """,
    ),
    db.step(
      "create_licence",
      """
        create table licence (
          account_id bigint primary key references account,
          number text not null,
          expires_on date not null)
        """,
    ),
    db.step(
      "create_object_and_fragment",
      """
        create table object (
          id bigserial primary key,
          materials text[] not null check (cardinality(materials) > 0),
          earliest_year bigint not null,
          latest_year bigint not null check (earliest_year <= latest_year),
          fragment_count bigint not null,
          holder_ids bigint[] not null);
        create table fragment (
          id bigint primary key,
          object_id bigint not null references object,
          holder_id bigint not null references account,
          description text not null,
          materials text[] not null,
          earliest_year bigint not null,
          latest_year bigint not null,
          edge_count bigint not null);
        create index fragment_by_object on fragment (object_id, id);
        create index fragment_by_holder on fragment (holder_id, id)
        """,
    ),
    db_rules.on_update("holder_never_changes", "fragment", "new.holder_id = old.holder_id"),
    // An object always has a material and a year, so its fragments have those in common.
    db_rules.always(
      "fragment_allows_its_object",
      "fragment",
      """
        exists (
          select 1 from object
          where object.id = fragment.object_id
            and object.materials <@ fragment.materials
            and object.earliest_year >= fragment.earliest_year
            and object.latest_year <= fragment.latest_year)
        """,
    ),
    db.step(
      "create_find_spot",
      """
        create table find_spot (
          fragment_id bigint primary key references fragment,
          place text not null,
          is_public boolean not null)
        """,
    ),
    db.step(
      "create_fit",
      """
        create table fit (
          id bigserial primary key,
          first_fragment_id bigint not null references fragment,
          first_edge bigint not null,
          second_fragment_id bigint not null references fragment,
          second_edge bigint not null,
          status text not null default 'proposed'
            check (status in ('proposed', 'confirmed', 'rejected', 'withdrawn')),
          proposed_by bigint not null references account,
          proposed_at timestamptz not null default now(),
          confirmed_by bigint references account,
          confirmed_at timestamptz,
          closed_by bigint references account,
          closed_at timestamptz,
          check (first_fragment_id < second_fragment_id));
        create unique index fit_is_open_once
          on fit (first_fragment_id, first_edge, second_fragment_id, second_edge)
          where status in ('proposed', 'confirmed');
        create index fit_by_first on fit (first_fragment_id, first_edge);
        create index fit_by_second on fit (second_fragment_id, second_edge);
        create index fit_by_status on fit (status, id);
        create index fit_by_proposer on fit (proposed_by)
        """,
    ),
    db.step(
      "one_partner_on_each_side",
      """
        create unique index first_edge_has_one_partner
          on fit (first_fragment_id, first_edge) where status = 'confirmed';
        create unique index second_edge_has_one_partner
          on fit (second_fragment_id, second_edge) where status = 'confirmed'
        """,
    ),
    // The indexes above miss an edge that's the first of one fit and the second of another.
    db_rules.always(
      "one_partner_across_sides",
      "fit",
      """
        status <> 'confirmed' or not exists (
          select 1 from fit other
          where other.second_fragment_id = fit.first_fragment_id
            and other.second_edge = fit.first_edge
            and other.status = 'confirmed')
        """,
    ),
    db_rules.always(
      "confirmed_fit_is_in_one_object",
      "fit",
      """
        status <> 'confirmed'
          or (select object_id from fragment where fragment.id = fit.first_fragment_id)
            = (select object_id from fragment where fragment.id = fit.second_fragment_id)
        """,
    ),
    db.step(
      "index_shared_objects",
      "create index object_by_sharing on object ((cardinality(holder_ids) > 1), id)",
    ),

    // ## The release that added the object rules
    // An object that has no fragments breaks this too.
    db_rules.always(
      "object_sums_up_its_fragments",
      "object",
      """
        (select min(fragment.id) = object.id
            and count(*) = object.fragment_count
            and max(fragment.earliest_year) = object.earliest_year
            and min(fragment.latest_year) = object.latest_year
            and array_agg(distinct fragment.holder_id order by fragment.holder_id)
              = array(select unnest(object.holder_ids) order by 1)
          from fragment where fragment.object_id = object.id)
        """,
    ),
    // An object only lacks one of its first fragment's materials if another fragment does.
    db_rules.always(
      "object_has_every_common_material",
      "object",
      """
        not exists (
          select 1 from fragment first, unnest(first.materials) listed (material)
          where first.id = object.id
            and listed.material <> all(object.materials)
            and not exists (
              select 1 from fragment
              where fragment.object_id = object.id and listed.material <> all(fragment.materials)))
        """,
    ),
    // These four keep every object connected. One `always` rule could say so, but it would walk an
    // object three times for a join, and again for each proposal.
    db_rules.on_insert("new_object_is_connected", "object", saved_object_is_connected),
    db_rules.on_update("changed_object_is_connected", "object", saved_object_is_connected),
    db_rules.on_delete("fit_stays_on_record", "fit", "false"),
    db_rules.on_update("undone_fit_leaves_objects_connected", "fit", both_sides_are_connected),

    // ## The release that left the first officer one token
    // An account has one token. The first officer's is ADMIN_TOKEN, so none is stored for it.
    db.step(
      "admin_has_no_stored_token",
      """
        update account set token_hash = null where id = 1;
        alter table account
          add constraint admin_has_no_stored_token check (id <> 1 or token_hash is null)
        """,
    ),

    // ## The release that added measurements
    // An edge that's unmeasured has no row. Nothing else depends on this table, so an older build
    // can serve beside it.
    db.step(
      "create_measurement",
      """
        create table measurement (
          fragment_id bigint not null references fragment,
          edge bigint not null,
          length_mm bigint not null check (length_mm between 1 and 2000),
          thickness_mm bigint not null check (thickness_mm between 1 and 2000),
          primary key (fragment_id, edge))
        """,
    ).ignorable(),

    // ## The release that added the officer's mark and the record of tokens
    // An older build would let a holder overrule an officer, and wouldn't note an officer's change.
    db.step(
      "add_is_attributed_by_officer",
      "alter table fragment add column is_attributed_by_officer boolean not null default false",
    ).block_rollback(),
    db_rules.on_update(
      "officer_keeps_the_attribution",
      "fragment",
      "new.is_attributed_by_officer or not old.is_attributed_by_officer",
    ),
    // The hash is there to tie each token to its record. An older build couldn't issue a token.
    db.step(
      "create_token_issue",
      """
        create table token_issue (
          id bigint primary key,
          account_id bigint not null references account,
          issued_by bigint not null references account,
          issued_at timestamptz not null,
          token_hash bytea not null unique)
        """,
    ).block_rollback(),
    db_rules.on_update("token_issue_never_changes", "token_issue", "false"),
    db_rules.on_delete("token_issue_stays_on_record", "token_issue", "false"),
    // An `always` rule would refuse the tokens that were issued before there was a record.
    db_rules.on_insert(
      "first_token_is_on_record",
      "account",
      """
        new.token_hash is null or exists (
          select 1 from token_issue where account_id = new.id and token_hash = new.token_hash)
        """,
    ),
    db_rules.on_update(
      "new_token_is_on_record",
      "account",
      """
        new.token_hash is null or new.token_hash is not distinct from old.token_hash or exists (
          select 1 from token_issue where account_id = new.id and token_hash = new.token_hash)
        """,
    ),
  ]
}

// ## Walking along confirmed fits
// Both of these follow confirmed fits from one fragment, and count the fragments that they reach.
// The walk is written twice because their steps have run, so their text has to stay as it is.
//
// If a later step needs the walk, don't turn the lookups into joins, or move the status into their
// `where`. Postgres may then scan the whole object or every confirmed fit at each fragment.

// This starts from the object's first fragment.
const saved_object_is_connected: Literal = """
  new.fragment_count = 1 or new.fragment_count = (
    with recursive reached (id) as (
      select new.id
      union
      select unnest(
        array(select case when fit.status = 'confirmed' then fit.second_fragment_id end
          from fit where fit.first_fragment_id = reached.id)
        || array(select case when fit.status = 'confirmed' then fit.first_fragment_id end
          from fit where fit.second_fragment_id = reached.id))
      from reached)
    select count(reached.id) from reached)
  """

// This starts from each of the two fragments of a fit that was confirmed.
const both_sides_are_connected: Literal = """
  old.status <> 'confirmed' or (
    select bool_and((select fragment_count from object where object.id = side.object_id) = (
      with recursive reached (id) as (
        select side.id
        union
        select unnest(
          array(select case when fit.status = 'confirmed' then fit.second_fragment_id end
            from fit where fit.first_fragment_id = reached.id)
          || array(select case when fit.status = 'confirmed' then fit.first_fragment_id end
            from fit where fit.second_fragment_id = reached.id))
        from reached)
      select count(reached.id) from reached))
    from fragment side where side.id in (old.first_fragment_id, old.second_fragment_id))
  """
