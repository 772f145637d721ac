import keys
import server/scenarios { anonymous }
import ./scene { officer, with_server }

with scenarios
with Keys, keys.KeyChecks = scene.fake_keys()

test "a recorded fragment is held by its searcher, and is an object of its own" {
  with_server(() => {
    (ann, bo) = (scene.add_searcher("ann"), scene.add_searcher("bo"))
    id = scene.record(ann, ["stoneware", "earthenware"], -50, 410)
    shown = bo.get("/fragments/{id}")
    expect shown.int_at("holder_id") == 2 and shown.int_at("object_id") == id
    expect shown.int_at("edge_count") == 4
    expect shown.json_at("attribution")
      == `{"materials":["stoneware","earthenware"],"earliest_year":-50,"latest_year":410}`
    expect anonymous().get("/fragments/{id}").status() == 401
    expect bo.get("/fragments/9").status() == 404
  })
}

test "recording takes a current licence" {
  with_server(() => {
    (ann, body) = (scene.add_account("ann", "searcher"), scene.fragment())
    expect ann.post("/fragments", body).text_at("code") == "not_licensed"
    expect officer().post("/fragments", body).status() == 403
    _ = scene.set_licence(2, "2027-03-01")
    expect ann.post("/fragments", body).status() == 201
    _ = scene.set_licence(2, "2027-02-28")
    expect ann.post("/fragments", body).status() == 403
    expect scene.ids(ann.get("/fragments")) == [1]
  })
}

test "a fragment that makes no sense is refused" {
  with_server(() => {
    ann = scene.add_searcher("ann")
    for body in [
      scene.fragment([]),
      scene.fragment().replace("Queenhithe", " "),
      scene.fragment(["cheese"]),
      scene.fragment(earliest_year: 1701, latest_year: 1700),
      scene.fragment(["stoneware", "stoneware"]),
      scene.fragment(earliest_year: -1_000_001),
      scene.fragment(latest_year: 10_000),
      scene.fragment(edge_count: 1001),
      scene.fragment().replace("Queenhithe", "x".repeat(501)),
      scene.fragment()
        .replace(`"edge_count":4`, `"edge_count":4,"description":"` + "x".repeat(2001) + `"`),
      scene.fragment().replace(`"edge_count":4`, `"edge_count":0`),
      scene.fragment().replace(`"edge_count":4`, `"edge_count":4,"holder_id":1`),
      scene.fragment().replace(`"edge_count":4`, `"edge_count":4,"description":"\u0000"`),
    ] {
      expect ann.post("/fragments", body).status() == 400
    }

    expect scene.ids(ann.get("/fragments")) == []
  })
}

test "fragments are found by holder, material and year" {
  with_server(() => {
    (ann, bo) = (scene.add_searcher("ann"), scene.add_searcher("bo"))
    _ = scene.record(ann, ["stoneware", "earthenware"], 1500, 1600)
    _ = scene.record(bo, ["stoneware"], 1600, 1700)
    _ = scene.record(bo, ["glass"], 1601, 1700)
    expect scene.ids(ann.get("/fragments?holder_id=3")) == [2, 3]
    expect scene.ids(ann.get("/fragments?material=stoneware")) == [1, 2]
    expect scene.ids(ann.get("/fragments?year=1600")) == [1, 2]
    expect scene.ids(ann.get("/fragments?year=1601&material=stoneware")) == [2]
    next = ann.get("/fragments?limit=2").text_at("next")
    expect scene.ids(ann.get("/fragments?after={next}")) == [3]
  })
}

test "a searcher may record 50,000 fragments" {
  set_time_limit(5m)
  with_server(() => {
    (ann, bo) = (scene.add_searcher("ann"), scene.add_searcher("bo"))
    for count in scene.batches(49_999) {
      scene.execute("""
        with added as (
          insert into object (materials, earliest_year, latest_year, fragment_count, holder_ids)
          select array['jet'], 0, 0, 1, array[2] from generate_series(1, {count}::int) returning *)
        insert into fragment select id, id, 2, '', materials, 0, 0, 1 from added
        """)
    }

    expect ann.post("/fragments", scene.fragment()).status() == 201
    expect ann.post("/fragments", scene.fragment()).text_at("code") == "over_quota"
    expect bo.post("/fragments", scene.fragment()).status() == 201
  })
}
