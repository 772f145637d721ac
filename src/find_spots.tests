import json
import keys
import server/scenarios { Reply, TestClient, anonymous }
import server/two_worlds
import ./scene { officer, with_server }

with scenarios
with Keys, keys.KeyChecks = scene.fake_keys()

test "a find spot is private until its holder says otherwise" {
  with_server(() => {
    (ann, bo) = (scene.add_searcher("ann"), scene.add_searcher("bo"))
    _ = scene.record(ann)
    paths = ["/fragments", "/fragments/1"]
    expect paths.all(path => ann.get(path).contains("Queenhithe"))
    expect paths.all(path => officer().get(path).contains("Queenhithe"))
    expect not paths.any(path => bo.get(path).contains("find_spot"))

    published = `{"place":"Bankside","is_public":true}`
    expect bo.put("/fragments/1/find_spot", published).status() == 404
    expect officer().put("/fragments/1/find_spot", published).status() == 404
    expect ann.put("/fragments/1/find_spot", published).status() == 204
    expect paths.all(path => bo.get(path).contains("Bankside"))
  })
}

test "a searcher can hide a find spot after their licence has ended" {
  with_server(() => {
    (ann, bo) = (scene.add_searcher("ann"), scene.add_searcher("bo"))
    _ = scene.record(ann)
    expect ann.put("/fragments/1/find_spot", `{"place":"Bankside","is_public":true}`).status()
      == 204
    _ = scene.set_licence(2, "2020-01-01")
    expect ann.put("/fragments/1/find_spot", `{"place":"Bankside"}`).status() == 204
    expect not bo.get("/fragments/1").contains("Bankside")
  })
}

test "someone whose piece is or was joined to it can tell nothing about a private find spot" {
  set_time_limit(5m)
  is_split = each(false, true)
  two_worlds.run(with_server, worlds => {
    (ann, bo) = (scene.add_searcher("ann"), scene.add_searcher("bo"))
    rim = worlds
      .secretly_either(
        owner: ann,
        outsiders: [bo],
        () => ann.post("/fragments", scene.fragment()),
        () => ann.post("/fragments", scene.fragment().replace("Queenhithe", "Wapping Old Stairs")),
      )
      .int_at("id")
    base = scene.record(bo)
    _ = bo.put("/fragments/{base}/find_spot", `{"place":"Bankside","is_public":true}`)
    fit = scene.join(bo, (base, 1), (rim, 1))
    if is_split { expect scene.withdraw(officer(), fit).status() == 200 }
    waiting = scene.propose(bo, (base, 2), (rim, 2)).int_at("id")
    _ = bo.post("/fits/{waiting}/reject", "")
    worlds.also_get(["/objects?shared=true", "/fragments?object_id={rim}"])
  })
}

fn set_spot(holder: TestClient, id: Int, place: Str, is_public: Bool) -> Reply {
  spot = json.object().put("place", place).put("is_public", is_public)
  holder.put("/fragments/{id}/find_spot", spot.finish())
}

// The fragment is joined to fragment 1 while its find spot is public.
fn publish_join_and_hide(holder: TestClient, id: Int, place: Str) -> Reply {
  expect set_spot(holder, id, place, true).status() == 204
  _ = scene.join(holder, (id, 1), (1, 1))
  set_spot(holder, id, place, false)
}

test "a find spot that was published and then hidden leaves no trace" {
  set_time_limit(5m)
  is_split = each(false, true)
  two_worlds.run(with_server, worlds => {
    (ann, bo) = (scene.add_searcher("ann"), scene.add_searcher("bo"))
    (base, rim) = (scene.record(bo), scene.record(ann))
    _ = worlds.secretly_either(
      owner: ann,
      outsiders: [bo, anonymous()],
      () => publish_join_and_hide(ann, rim, "Bankside"),
      () => publish_join_and_hide(ann, rim, "Wapping Old Stairs"),
    )
    if is_split { expect scene.withdraw(officer(), 1).status() == 200 }
    waiting = scene.propose(bo, (base, 2), (rim, 2)).int_at("id")
    for outsider in [bo, anonymous()] { _ = outsider.post("/fits/{waiting}/reject", "") }
    worlds.also_get(["/objects?shared=true", "/fragments?object_id={base}"])
  })
}

test "someone who saw a published find spot isn't shown it again once it's hidden" {
  with_server(() => {
    (ann, bo) = (scene.add_searcher("ann"), scene.add_searcher("bo"))
    _ = scene.join(ann, (scene.record(ann), 1), (scene.record(bo), 1))
    for is_public in [true, false] {
      expect set_spot(ann, 1, "Bankside", is_public).status() == 204
      for path in ["/fragments", "/fragments/1", "/fragments?object_id=1"] {
        expect bo.get(path).contains("Bankside") == is_public
      }
    }
  })
}

test "repeating a holder's request with their idempotency key doesn't get their find spot" {
  with_server(() => {
    (ann, bo) = (scene.add_searcher("ann"), scene.add_searcher("bo"))
    path = "/fragments/{scene.record(ann)}"
    expect ann.with_header("idempotency-key", "k").patch(path, `{}`).contains("Queenhithe")
    expect bo.with_header("idempotency-key", "k").patch(path, `{}`).status() == 404
  })
}

// The proved check would hide a slip in the query, so this stores a row that can't be read.
test "the query for find spots leaves out those that are private to someone else" {
  with_server(() => {
    (ann, bo) = (scene.add_searcher("ann"), scene.add_searcher("bo"))
    _ = scene.join(ann, (scene.record(ann), 1), (scene.record(bo), 1))
    scene.execute("update find_spot set place = '' where fragment_id = 1")
    expect ann.get("/fragments").status() == 500
    expect bo.get("/fragments").status() == 200
  })
}
