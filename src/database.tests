import keys
import sql
import server/db { Schema }
import server/scenarios
import server/test_db
import ./main
import ./scene { with_server }

with scenarios
with Keys, keys.KeyChecks = scene.fake_keys()

fn is_refused_by(rule: Str, statement: sql.Statement) -> Bool {
  scene.execute(statement) catch e { return e.operator_message().contains(rule) }
  false
}

test "the database refuses a second partner for an edge" {
  with_server(() => {
    ann = scene.add_searcher("ann")
    for _ in 0..3 { _ = scene.record(ann) }
    for (one, other) in [((1, 1), (3, 2)), ((1, 2), (2, 1)), ((2, 1), (3, 2))] {
      _ = scene.propose(ann, one, other)
    }

    _ = scene.join(ann, (1, 1), (2, 1))
    _ = scene.join(ann, (2, 2), (3, 1))
    for (id, rule) in [
      (1, "first_edge_has_one_partner"),
      (2, "second_edge_has_one_partner"),
      (3, "one_partner_across_sides"),
    ] {
      expect is_refused_by(rule, "update fit set status = 'confirmed' where id = {id}")
    }
  })
}

test "the database refuses a new holder, and an object with nothing in common" {
  with_server(() => {
    ann = scene.add_searcher("ann")
    _ = scene.propose(ann, (scene.record(ann), 1), (scene.record(ann), 1))
    expect is_refused_by("holder_never_changes", "update fragment set holder_id = 1")
    expect is_refused_by("confirmed_fit_is_in_one_object", "update fit set status = 'confirmed'")
    for id in [
      scene.record(ann, ["glass"]),
      scene.record(ann, ["stoneware"], 1400, 1549),
      scene.record(ann, ["stoneware"], 1701, 1800),
    ] {
      expect is_refused_by(
        "fragment_allows_its_object",
        "update fragment set object_id = 1 where id = {id}",
      )
    }
  })
}

// Joins Ann's fragment 1 to Bo's fragment 2, as stoneware or earthenware from 1600 to 1650.
fn record_a_shared_jug() {
  (ann, bo) = (scene.add_searcher("ann"), scene.add_searcher("bo"))
  rim = scene.record(ann, ["stoneware", "earthenware", "porcelain"], 1500, 1650)
  base = scene.record(bo, ["earthenware", "glass", "stoneware"], 1600, 1800)
  _ = scene.join(ann, (rim, 1), (base, 1))
}

test "the database refuses an object whose dates are narrower than its fragments allow" {
  with_server(() => {
    record_a_shared_jug()
    rule = "object_sums_up_its_fragments"
    expect is_refused_by(rule, "update object set earliest_year = 1601")
    expect is_refused_by(rule, "update object set latest_year = 1649")
    expect is_refused_by(rule, "update fragment set earliest_year = 1599 where id = 2")
    expect is_refused_by(rule, "update fragment set latest_year = 1651 where id = 1")
  })
}

test "the database refuses an object that lacks a material which all its fragments allow" {
  with_server(() => {
    record_a_shared_jug()
    rule = "object_has_every_common_material"
    expect is_refused_by(rule, "update object set materials = array['stoneware']")
    for (id, material) in [(1, "glass"), (2, "porcelain")] {
      expect is_refused_by(
        rule,
        "update fragment set materials = materials || {material}::text where id = {id}",
      )
    }
  })
}

test "the database refuses an object whose holders, count or number are wrong" {
  with_server(() => {
    record_a_shared_jug()
    rule = "object_sums_up_its_fragments"
    wrong_holders: List<List<Int>> = [[], [2], [2, 2], [1, 2], [1, 2, 3], [2, 3, 3]]
    for ids in wrong_holders {
      expect is_refused_by(rule, "update object set holder_ids = {ids}::bigint[]")
    }

    expect is_refused_by(rule, "update object set fragment_count = 1")
    expect is_refused_by(rule, "insert into object values (9, array['jet'], 0, 0, 1, array[2])")
    expect is_refused_by(rule, """
      with moved as (update fragment set object_id = 2) update object set id = 2
      """)
  })
}

test "the database refuses to gather fragments that no confirmed fits connect" {
  with_server(() => {
    ann = scene.add_searcher("ann")
    _ = scene.propose(ann, (scene.record(ann), 1), (scene.record(ann), 1))
    expect is_refused_by(
      "changed_object_is_connected",
      """
        with moved as (update fragment set object_id = 1), gone as (delete from object where id = 2)
        update object set fragment_count = 2 where id = 1
        """,
    )
    expect is_refused_by(
      "new_object_is_connected",
      """
        with added as (insert into object values (8, array['jet'], 0, 0, 2, array[2]))
        insert into fragment select id, 8, 2, '', array['jet'], 0, 0, 1 from generate_series(8, 9) id
        """,
    )
  })
}

test "the database refuses to undo a fit that holds an object together, without a split" {
  with_server(() => {
    ann = scene.add_searcher("ann")
    for _ in 0..4 { _ = scene.record(ann) }

    // Two fits join each pair, so without the bridge every fragment still has a fit, and there are
    // still as many fits as fragments.
    for (one, other) in [(1, 4), (2, 3)] {
      for edge in 1..=2 { _ = scene.join(ann, (one, edge), (other, edge)) }
    }

    bridge = scene.join(ann, (3, 3), (4, 3))
    rule = "undone_fit_leaves_objects_connected"
    expect is_refused_by(rule, "update fit set status = 'withdrawn' where id = {bridge}")
    expect is_refused_by(rule, "update fit set first_fragment_id = 1 where id = {bridge}")
    expect is_refused_by(rule, "update fit set status = 'withdrawn' where id in (1, 2)")
    expect is_refused_by("fit_stays_on_record", "delete from fit where id = {bridge}")
    expect scene.execute("update fit set status = 'withdrawn' where id = 1") succeeds
  })
}

test "the rules about objects can be added to a register that's in use" {
  first_release = Migrations.steps[..13]
  rows: Sql = """
    insert into account (name, role) values ('ann', 'searcher'), ('bo', 'searcher');
    insert into object values (1, array['jet'], 5, 6, 2, array[3, 2]);
    insert into fragment values
      (1, 1, 3, '', array['jet', 'glass'], 0, 6, 1), (2, 1, 2, '', array['jet'], 5, 9, 1);
    insert into fit values (1, 1, 1, 2, 1, 'confirmed', 2, now(), 1, now())
    """
  test_db.run(main.main, first_release, inserts: [rows], () => {
    expect scene.ids(scene.officer().get("/objects?shared=true")) == [1]
    expect is_refused_by("object_sums_up_its_fragments", "update object set holder_ids = array[2]")
    expect scene.withdraw(scene.officer(), 1).status() == 200 and scene.object_ids() == [1, 2]
  })
}

test "the database refuses a second token for the first officer" {
  with_server(() => {
    expect is_refused_by("admin_has_no_stored_token", "update account set token_hash = 'hash'")
  })
}

test "a token that an earlier release issued for the first officer is ended, and no other" {
  rows: Sql = """
    update account set token_hash = sha256('the second token of the admin');
    insert into account (name, role, token_hash) values ('flo', 'officer', sha256('the token of flo'))
    """
  test_db.run(main.main, Migrations.steps[..19], inserts: [rows], () => {
    expect scene.with_token("admin", "the second token of the admin").get("/me").status() == 401
    expect scene.with_token("flo", "the token of flo").get("/me").int_at("id") == 2
    expect scene.officer().get("/me").int_at("id") == 1
  })
}

test "edges that were recorded before measurements start unmeasured, and can be measured" {
  rows: Sql = """
    insert into account (name, role) values ('ann', 'searcher');
    with added as (insert into object values (1, array['jet'], 0, 9, 1, array[2]))
    insert into fragment values (1, 1, 2, '', array['jet'], 0, 9, 2)
    """
  test_db.run(main.main, Migrations.steps[..20], inserts: [rows], () => {
    expect scene.measure(scene.officer(), (1, 2), 40, 6).status() == 204
    expect scene.officer().get("/fragments/1/edges").json_at("items")
      == `[{"edge":1},{"edge":2,"length_mm":40,"thickness_mm":6}]`
  })
}

test "the database refuses to forget that an officer has changed an attribution" {
  with_server(() => {
    _ = scene.record(scene.add_searcher("ann"))
    _ = scene.officer().patch("/fragments/1", `{"attribution":{"latest_year":1600}}`)
    expect is_refused_by(
      "officer_keeps_the_attribution",
      "update fragment set is_attributed_by_officer = false",
    )
  })
}

test "a fragment from an earlier release is its holder's to redate, unless it's shared" {
  rows: Sql = """
    insert into account (name, role, token_hash)
      values ('ann', 'searcher', sha256('the token of ann')), ('bo', 'searcher', null);
    with objects as (
        insert into object values (1, array['jet'], 0, 9, 2, array[2, 3]), (3, array['jet'], 0, 9, 1, array[2])),
      fits as (insert into fit values (1, 1, 1, 2, 1, 'confirmed', 2, now(), 1, now()))
    insert into fragment values
      (1, 1, 2, '', array['jet'], 0, 9, 1), (2, 1, 3, '', array['jet'], 0, 9, 1), (3, 3, 2, '', array['jet'], 0, 9, 1)
    """
  test_db.run(main.main, Migrations.steps[..21], inserts: [rows], () => {
    (ann, body) = (scene.with_token("ann", "the token of ann"), `{"attribution":{"latest_year":5}}`)
    expect [1, 3].map(id => ann.patch("/fragments/{id}", body).status()) == [403, 200]
  })
}

test "the database refuses a token that isn't on record, and any change to the record" {
  with_server(() => {
    for name in ["ann", "bo"] { _ = scene.add_account(name, "searcher") }
    expect is_refused_by(
      "new_token_is_on_record",
      "update account set token_hash = 'hash' where id = 2",
    )
    expect is_refused_by(
      "first_token_is_on_record",
      "insert into account (name, role, token_hash) values ('flo', 'officer', 'hash')",
    )
    expect is_refused_by("token_issue_never_changes", "update token_issue set issued_by = 3")
    expect is_refused_by("token_issue_stays_on_record", "delete from token_issue where id = 1")
  })
}

test "a token from before the record still works, and isn't listed" {
  rows: Sql = """
    insert into account (name, role, token_hash) values ('flo', 'officer', sha256('the token of flo'))
    """
  test_db.run(main.main, Migrations.steps[..21], inserts: [rows], () => {
    flo = scene.with_token("flo", "the token of flo")
    expect scene.ids(flo.get("/token_issues")) == []
    expect flo.post("/accounts/2/token", "").status() == 201
    expect scene.ids(scene.officer().get("/token_issues"), "issued_by") == [2]
  })
}
