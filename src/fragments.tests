import keys
import tasks
import server/scenarios { anonymous }
import ./scene { officer, with_server }

with scenarios
with Keys, keys.KeyChecks = scene.fake_keys()

test "a recorded fragment is held by its searcher, and is an object of its own" {
  with_server(() => {
    (ann, bo) = (scene.add_searcher("ann"), scene.add_searcher("bo"))
    id = scene.record(ann, ["stoneware", "earthenware"], -50, 410)
    shown = bo.get("/fragments/{id}")
    expect shown.int_at("holder_id") == 2 and shown.int_at("object_id") == id
    expect shown.int_at("edge_count") == 4
    expect shown.json_at("attribution")
      == `{"materials":["stoneware","earthenware"],"earliest_year":-50,"latest_year":410}`
    expect anonymous().get("/fragments/{id}").status() == 401
    expect bo.get("/fragments/9").status() == 404
  })
}

test "recording takes a current licence" {
  with_server(() => {
    (ann, body) = (scene.add_account("ann", "searcher"), scene.fragment())
    expect ann.post("/fragments", body).text_at("code") == "not_licensed"
    expect officer().post("/fragments", body).status() == 403
    _ = scene.set_licence(2, "2027-03-01")
    expect ann.post("/fragments", body).status() == 201
    _ = scene.set_licence(2, "2027-02-28")
    expect ann.post("/fragments", body).status() == 403
    expect scene.ids(ann.get("/fragments")) == [1]
  })
}

test "a fragment that makes no sense is refused" {
  with_server(() => {
    ann = scene.add_searcher("ann")
    for body in [
      scene.fragment([]),
      scene.fragment().replace("Queenhithe", " "),
      scene.fragment(["cheese"]),
      scene.fragment(earliest_year: 1701, latest_year: 1700),
      scene.fragment(latest_year: 10_000),
      scene.fragment().replace(`"edge_count":4`, `"edge_count":0`),
      scene.fragment().replace(`"edge_count":4`, `"edge_count":4,"holder_id":1`),
      scene.fragment().replace(`"edge_count":4`, `"edge_count":4,"description":"\u0000"`),
    ] {
      expect ann.post("/fragments", body).status() == 400
    }

    expect scene.ids(ann.get("/fragments")) == []
  })
}

test "fragments are found by holder, material and year" {
  with_server(() => {
    (ann, bo) = (scene.add_searcher("ann"), scene.add_searcher("bo"))
    _ = scene.record(ann, ["stoneware", "earthenware"], 1500, 1600)
    _ = scene.record(bo, ["stoneware"], 1600, 1700)
    _ = scene.record(bo, ["glass"], 1601, 1700)
    expect scene.ids(ann.get("/fragments?holder_id=3")) == [2, 3]
    expect scene.ids(ann.get("/fragments?material=stoneware")) == [1, 2]
    expect scene.ids(ann.get("/fragments?year=1600")) == [1, 2]
    expect scene.ids(ann.get("/fragments?year=1601&material=stoneware")) == [2]
    next = ann.get("/fragments?limit=2").text_at("next")
    expect scene.ids(ann.get("/fragments?after={next}")) == [3]
  })
}

test "a retry doesn't record a fragment twice, even if a reply is lost" {
  with_server(() => {
    ann = scene.add_searcher("ann").with_header("idempotency-key", "k")
    _ = simulate(only: [:lost_reply], () => ann.post("/fragments", scene.fragment()))
    expect ann.post("/fragments", scene.fragment()).status() == 201
    expect scene.ids(ann.get("/fragments")).size == 1
  })
}

test "a correction redates the object, unless its fragments would have nothing in common" {
  with_server(() => {
    (ann, bo) = (scene.add_searcher("ann"), scene.add_searcher("bo"))
    rim = scene.record(ann, ["stoneware"], 1500, 1650)
    _ = scene.join(ann, (rim, 1), (scene.record(bo, ["stoneware"], 1600, 1800), 1))
    expect bo.patch("/fragments/1", `{"description":"mine"}`).status() == 404
    expect officer().patch("/fragments/1", `{"description":"rim"}`).text_at("description") == "rim"
    expect ann.patch("/fragments/1", `{"attribution":{"latest_year":1700}}`).status() == 200
    expect ann.get("/objects/1").int_at("attribution.latest_year") == 1700

    before = ann.get("/fragments/1").body
    expect ann.patch("/fragments/1", `{"attribution":{"latest_year":1599}}`).text_at("code")
      == "no_common_date"
    expect ann.patch("/fragments/1", `{"attribution":{"materials":["jet"]}}`).text_at("code")
      == "no_common_material"
    expect ann.patch("/fragments/1", `{"attribution":{"latest_year":1499}}`).status() == 400
    expect ann.patch("/fragments/1", `{"holder_id":3}`).status() == 400
    expect ann.get("/fragments/1").body == before
  })
}

test "a searcher may record 50,000 fragments" {
  set_time_limit(5m)
  with_server(() => {
    (ann, bo) = (scene.add_searcher("ann"), scene.add_searcher("bo"))
    for count in scene.batches(49_999) {
      scene.execute("""
        with added as (
          insert into object (materials, earliest_year, latest_year, fragment_count, holder_ids)
          select array['jet'], 0, 0, 1, array[2] from generate_series(1, {count}::int) returning *)
        insert into fragment select id, id, 2, '', materials, 0, 0, 1 from added
        """)
    }

    expect ann.post("/fragments", scene.fragment()).status() == 201
    expect ann.post("/fragments", scene.fragment()).text_at("code") == "over_quota"
    expect bo.post("/fragments", scene.fragment()).status() == 201
  })
}

test "when a correction and a join that clash arrive at once, only one is accepted" {
  with_server(() => {
    (ann, bo) = (scene.add_searcher("ann"), scene.add_searcher("bo"))
    rim = scene.record(ann, ["stoneware"], 1500, 1800)
    _ = scene.propose(ann, (rim, 1), (scene.record(bo, ["stoneware"], 1700, 1800), 1))
    statuses = simulate(only: [], () => tasks.map_index(2, at => {
      if at == 0 { return scene.confirm(1).status() }
      ann.patch("/fragments/1", `{"attribution":{"latest_year":1600}}`).status()
    }))

    expect statuses.sorted() == [200, 409]
    expect scene.ids(ann.get("/objects"), "attribution.latest_year")
      == if statuses[0] == 200 { [1800] } else { [1600, 1800] }
  })
}
