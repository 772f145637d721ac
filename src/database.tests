import keys
import sql
import server/scenarios
import ./scene { with_server }

with scenarios
with Keys, keys.KeyChecks = scene.fake_keys()

fn is_refused_by(rule: Str, statement: sql.Statement) -> Bool {
  scene.execute(statement) catch e { return e.operator_message().contains(rule) }
  false
}

test "the database refuses a second partner for an edge" {
  with_server(() => {
    ann = scene.add_searcher("ann")
    for _ in 0..3 { _ = scene.record(ann) }
    for (one, other) in [((1, 1), (3, 2)), ((1, 2), (2, 1)), ((2, 1), (3, 2))] {
      _ = scene.propose(ann, one, other)
    }

    _ = scene.join(ann, (1, 1), (2, 1))
    _ = scene.join(ann, (2, 2), (3, 1))
    for (id, rule) in [
      (1, "first_edge_has_one_partner"),
      (2, "second_edge_has_one_partner"),
      (3, "one_partner_across_sides"),
    ] {
      expect is_refused_by(rule, "update fit set status = 'confirmed' where id = {id}")
    }
  })
}

test "the database refuses a new holder, and an object with nothing in common" {
  with_server(() => {
    ann = scene.add_searcher("ann")
    _ = scene.propose(ann, (scene.record(ann), 1), (scene.record(ann), 1))
    expect is_refused_by("holder_never_changes", "update fragment set holder_id = 1")
    expect is_refused_by("confirmed_fit_is_in_one_object", "update fit set status = 'confirmed'")
    for id in [
      scene.record(ann, ["glass"]),
      scene.record(ann, ["stoneware"], 1400, 1549),
      scene.record(ann, ["stoneware"], 1701, 1800),
    ] {
      expect is_refused_by(
        "fragment_allows_its_object",
        "update fragment set object_id = 1 where id = {id}",
      )
    }
  })
}
