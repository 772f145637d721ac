import keys
import server/scenarios
import ./scene { with_server }

with scenarios
with Keys, keys.KeyChecks = scene.fake_keys()

test "a join leaves one object, with the materials and dates that both pieces allow" {
  with_server(() => {
    (ann, bo) = (scene.add_searcher("ann"), scene.add_searcher("bo"))
    rim = scene.record(ann, ["earthenware", "stoneware"], 1500, 1650)
    base = scene.record(bo, ["stoneware"], 1600, 1800)
    expect scene.ids(ann.get("/objects")) == [rim, base]

    _ = scene.join(ann, (rim, 1), (base, 1))
    jug = ann.get("/objects/{rim}")
    expect jug.json_at("attribution")
      == `{"materials":["stoneware"],"earliest_year":1600,"latest_year":1650}`
    expect jug.int_at("fragment_count") == 2 and jug.json_at("holder_ids") == "[2,3]"
    expect ann.get("/objects/{base}").status() == 404
  })
}

test "an object is shared only if several people hold its pieces" {
  with_server(() => {
    (ann, bo, cy) = (scene.add_searcher("ann"), scene.add_searcher("bo"), scene.add_searcher("cy"))
    for (one, other) in [(ann, ann), (ann, bo), (bo, cy)] {
      _ = scene.join(one, (scene.record(one), 1), (scene.record(other), 1))
    }

    expect scene.ids(ann.get("/objects?shared=true")) == [3, 5]
    expect scene.ids(ann.get("/objects?shared=false")) == [1]
    expect scene.ids(ann.get("/objects?shared=true&holder_id=2")) == [3]
    next = ann.get("/objects?shared=true&limit=1").text_at("next")
    expect scene.ids(ann.get("/objects?shared=true&after={next}")) == [5]
  })
}
