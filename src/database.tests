// The rules that the database keeps by itself, tried with statements that go round the server.
import keys
import server/scenarios
import ./scene { is_refused_by, with_server }

with scenarios
with Keys, keys.KeyChecks = scene.fake_keys()

test "the database refuses a second partner for an edge" {
  with_server(() => {
    ann = scene.add_searcher("ann")
    for _ in 0..3 { _ = scene.record(ann) }
    for (one, other) in [((1, 1), (3, 2)), ((1, 2), (2, 1)), ((2, 1), (3, 2))] {
      _ = scene.propose(ann, one, other)
    }

    _ = scene.join(ann, (1, 1), (2, 1))
    _ = scene.join(ann, (2, 2), (3, 1))
    for (id, rule) in [
      (1, "first_edge_has_one_partner"),
      (2, "second_edge_has_one_partner"),
      (3, "one_partner_across_sides"),
    ] {
      expect is_refused_by(rule, "update fit set status = 'confirmed' where id = {id}")
    }
  })
}

test "the database refuses a new holder, and an object with nothing in common" {
  with_server(() => {
    ann = scene.add_searcher("ann")
    _ = scene.propose(ann, (scene.record(ann), 1), (scene.record(ann), 1))
    expect is_refused_by("holder_never_changes", "update fragment set holder_id = 1")
    expect is_refused_by("confirmed_fit_is_in_one_object", "update fit set status = 'confirmed'")
    for id in [
      scene.record(ann, ["glass"]),
      scene.record(ann, ["stoneware"], 1400, 1549),
      scene.record(ann, ["stoneware"], 1701, 1800),
    ] {
      expect is_refused_by(
        "fragment_allows_its_object",
        "update fragment set object_id = 1 where id = {id}",
      )
    }
  })
}

// Joins Ann's fragment 1 to Bo's fragment 2, as stoneware or earthenware from 1600 to 1650.
fn record_a_shared_jug() {
  (ann, bo) = (scene.add_searcher("ann"), scene.add_searcher("bo"))
  rim = scene.record(ann, ["stoneware", "earthenware", "porcelain"], 1500, 1650)
  base = scene.record(bo, ["earthenware", "glass", "stoneware"], 1600, 1800)
  _ = scene.join(ann, (rim, 1), (base, 1))
}

test "the database refuses an object whose dates are narrower than its fragments allow" {
  with_server(() => {
    record_a_shared_jug()
    rule = "object_sums_up_its_fragments"
    expect is_refused_by(rule, "update object set earliest_year = 1601")
    expect is_refused_by(rule, "update object set latest_year = 1649")
    expect is_refused_by(rule, "update fragment set earliest_year = 1599 where id = 2")
    expect is_refused_by(rule, "update fragment set latest_year = 1651 where id = 1")
  })
}

test "the database refuses an object that lacks a material which all its fragments allow" {
  with_server(() => {
    record_a_shared_jug()
    rule = "object_has_every_common_material"
    expect is_refused_by(rule, "update object set materials = array['stoneware']")
    for (id, material) in [(1, "glass"), (2, "porcelain")] {
      expect is_refused_by(
        rule,
        "update fragment set materials = materials || {material}::text where id = {id}",
      )
    }
  })
}

test "the database refuses an object whose holders, count or number are wrong" {
  with_server(() => {
    record_a_shared_jug()
    rule = "object_sums_up_its_fragments"
    wrong_holders: List<List<Int>> = [[], [2], [2, 2], [1, 2], [1, 2, 3], [2, 3, 3]]
    for ids in wrong_holders {
      expect is_refused_by(rule, "update object set holder_ids = {ids}::bigint[]")
    }

    expect is_refused_by(rule, "update object set fragment_count = 1")
    expect is_refused_by(rule, "insert into object values (9, array['jet'], 0, 0, 1, array[2])")
    expect is_refused_by(rule, """
      with moved as (update fragment set object_id = 2) update object set id = 2
      """)
  })
}

test "the database refuses to gather fragments that no confirmed fits connect" {
  with_server(() => {
    ann = scene.add_searcher("ann")
    _ = scene.propose(ann, (scene.record(ann), 1), (scene.record(ann), 1))
    expect is_refused_by(
      "changed_object_is_connected",
      """
        with moved as (update fragment set object_id = 1), gone as (delete from object where id = 2)
        update object set fragment_count = 2 where id = 1
        """,
    )
    expect is_refused_by(
      "new_object_is_connected",
      """
        with added as (insert into object values (8, array['jet'], 0, 0, 2, array[2]))
        insert into fragment select id, 8, 2, '', array['jet'], 0, 0, 1 from generate_series(8, 9) id
        """,
    )
  })
}

test "the database refuses to undo a fit that holds an object together, without a split" {
  with_server(() => {
    ann = scene.add_searcher("ann")
    for _ in 0..4 { _ = scene.record(ann) }

    // Two fits join each pair, so without the bridge every fragment still has a fit, and there are
    // still as many fits as fragments.
    for (one, other) in [(1, 4), (2, 3)] {
      for edge in 1..=2 { _ = scene.join(ann, (one, edge), (other, edge)) }
    }

    bridge = scene.join(ann, (3, 3), (4, 3))
    rule = "undone_fit_leaves_objects_connected"
    expect is_refused_by(rule, "update fit set status = 'withdrawn' where id = {bridge}")
    expect is_refused_by(rule, "update fit set first_fragment_id = 1 where id = {bridge}")
    expect is_refused_by(rule, "update fit set status = 'withdrawn' where id in (1, 2)")
    expect is_refused_by("fit_stays_on_record", "delete from fit where id = {bridge}")
    expect scene.execute("update fit set status = 'withdrawn' where id = 1") succeeds
  })
}

test "the database refuses a second token for the first officer" {
  with_server(() => {
    expect is_refused_by("admin_has_no_stored_token", "update account set token_hash = 'hash'")
  })
}

test "the database refuses to forget that an officer has changed an attribution" {
  with_server(() => {
    _ = scene.record(scene.add_searcher("ann"))
    _ = scene.officer().patch("/fragments/1", `{"attribution":{"latest_year":1600}}`)
    expect is_refused_by(
      "officer_keeps_the_attribution",
      "update fragment set is_attributed_by_officer = false",
    )
  })
}

test "the database refuses a token that isn't on record, and any change to the record" {
  with_server(() => {
    for name in ["ann", "bo"] { _ = scene.add_account(name, "searcher") }
    expect is_refused_by(
      "new_token_is_on_record",
      "update account set token_hash = 'hash' where id = 2",
    )
    expect is_refused_by(
      "first_token_is_on_record",
      "insert into account (name, role, token_hash) values ('flo', 'officer', 'hash')",
    )
    expect is_refused_by("token_issue_never_changes", "update token_issue set issued_by = 3")
    expect is_refused_by("token_issue_stays_on_record", "delete from token_issue where id = 1")
  })
}
