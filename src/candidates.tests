import keys
import server/scenarios { TestClient, anonymous }
import ./scene { candidates_path, offered, officer, with_server }

with scenarios
with Keys, keys.KeyChecks = scene.fake_keys()

// Returns Ann, who holds fragment 1, and Bo, who holds 2 to 4. Only edges 1/2 and 3/2 are
// unmeasured.
fn record_measured_fragments() -> (TestClient, TestClient) {
  (ann, bo) = (scene.add_searcher("ann"), scene.add_searcher("bo"))
  _ = scene.record(ann, ["stoneware"], 1550, 1700, edge_count: 2)
  _ = scene.record(bo, ["stoneware", "earthenware"], 1620, 1750, edge_count: 2)
  _ = scene.record(bo, ["stoneware"], 1500, 1600, edge_count: 2)
  _ = scene.record(bo, ["glass"], 1550, 1700, edge_count: 1)
  expect scene.measure(ann, (1, 1), 40, 6).status() == 204
  for (edge, length_mm, thickness_mm) in [
    ((2, 1), 42, 7),
    ((2, 2), 46, 6),
    ((3, 1), 39, 6),
    ((4, 1), 40, 6),
  ] {
    expect scene.measure(bo, edge, length_mm, thickness_mm).status() == 204
  }

  (ann, bo)
}

fn stoneware(earliest_year: Int, latest_year: Int) -> Text {
  scene.attribution(["stoneware"], earliest_year, latest_year).finish()
}

test "the closest edge comes first, and one that's unmeasured comes last" {
  with_server(() => {
    (ann, bo) = record_measured_fragments()
    _ = bo.patch("/fragments/3", `{"description":"handle"}`)
    page = ann.get(candidates_path((1, 1)))
    expect page.int_at("items.size") == 3
    expect page.json_at("items.0")
      == `{"fragment_id":3,"edge":1,"object_id":3,"holder_id":3,"description":"handle",`
        + `"length_mm":39,"thickness_mm":6,"difference_mm":1,"joined_attribution":`
        + "{stoneware(1550, 1600)}}"
    expect page.int_at("items.1.difference_mm") == 3
    expect page.json_at("items.1.joined_attribution") == stoneware(1620, 1700)
    expect page.json_at("items.2")
      == `{"fragment_id":3,"edge":2,"object_id":3,"holder_id":3,"description":"handle",`
        + `"joined_attribution":`
        + "{stoneware(1550, 1600)}}"

    expect ["", "limit=1", "limit=2"].all(
      query => offered(officer(), (1, 1), query) == "3/1 2/1 3/2"
    )
    expect offered(officer(), (1, 1), "within_mm=6") == "3/1 2/1 2/2 3/2"
    expect offered(officer(), (1, 1), "within_mm=0") == "3/2"
  })
}

test "every account gets the same candidates, with no find spot" {
  with_server(() => {
    (ann, bo) = record_measured_fragments()
    _ = scene.set_spot(bo, 2, "Bankside", true)
    page = ann.get(candidates_path((1, 1)))
    expect not ["find_spot", "Queenhithe", "Bankside"].any(text => page.contains(text))
    for other in [bo, officer(), scene.add_account("cy", "searcher")] {
      expect other.get(candidates_path((1, 1))).body == page.body
    }

    expect anonymous().get(candidates_path((1, 1))).status() == 401
  })
}

test "pairs that can't be compared go by fragment and edge" {
  with_server(() => {
    (ann, bo) = record_measured_fragments()
    expect ["", "limit=1"].all(query => offered(officer(), (1, 2), query) == "2/1 2/2 3/1 3/2")
    expect not ann.get(candidates_path((1, 2))).contains("difference_mm")
    expect ann.get(candidates_path((1, 2))).int_at("items.0.length_mm") == 42

    for _ in 0..2 { expect bo.delete("/fragments/3/edges/1").status() == 204 }
    expect offered(officer(), (1, 1)) == "2/1 3/1 3/2"
  })
}

test "candidates follow a join and a split, and a disproved fit isn't offered again" {
  with_server(() => {
    (ann, _) = record_measured_fragments()
    fit = scene.join(ann, (1, 2), (2, 2))
    expect offered(officer(), (1, 1)) == "2/1"
      and scene.ids(ann.get(candidates_path((1, 1))), "object_id") == [1]
    expect offered(officer(), (3, 1)) == ""
    for edge in [(1, 2), (2, 2)] {
      refusal = ann.get(candidates_path(edge))
      expect refusal.status() == 409 and refusal.text_at("code") == "edge_taken"
    }

    expect ann.get("/fragments/1/edges").json_at("items")
      == `[{"edge":1,"length_mm":40,"thickness_mm":6},{"edge":2,"partner":{"fragment_id":2,"edge":2}}]`

    expect scene.withdraw(officer(), fit).status() == 200
    expect offered(officer(), (1, 1)) == "3/1 2/1 3/2"
    expect offered(officer(), (1, 2)) == "2/1 3/1 3/2"
  })
}

test "a pair is left out while it's proposed, and for good once it's rejected" {
  with_server(() => {
    (ann, _) = record_measured_fragments()
    fit = scene.propose(ann, (1, 1), (3, 1)).int_at("id")
    expect offered(officer(), (1, 1)) == "2/1 3/2"
      and offered(officer(), (1, 2)) == "2/1 2/2 3/1 3/2"
    expect scene.withdraw(ann, fit).status() == 200
    expect offered(officer(), (1, 1)) == "3/1 2/1 3/2"

    second = scene.propose(ann, (1, 1), (3, 1)).int_at("id")
    expect officer().post("/fits/{second}/reject", "").status() == 200
    expect offered(officer(), (1, 1)) == "2/1 3/2" and offered(officer(), (3, 1)) == "1/2"

    third = scene.propose(ann, (1, 1), (3, 1))
    expect third.status() == 201
    expect scene.withdraw(ann, third.int_at("id")).status() == 200
    expect offered(officer(), (1, 1)) == "2/1 3/2"
  })
}

test "candidates follow a correction and a new measurement" {
  with_server(() => {
    (ann, bo) = record_measured_fragments()
    expect bo.patch("/fragments/4", scene.correction(1700, 1800)).status() == 200
    expect offered(officer(), (1, 1)) == "4/1 3/1 2/1 3/2"
    page = ann.get(candidates_path((1, 1)))
    expect page.int_at("items.0.difference_mm") == 0
    expect page.json_at("items.0.joined_attribution") == stoneware(1700, 1700)

    expect scene.measure(bo, (2, 1), 40, 5).status() == 204
    expect ["", "limit=1"].all(query => offered(officer(), (1, 1), query) == "4/1 2/1 3/1 3/2")
  })
}

test "measurements never refuse or undo a fit" {
  with_server(() => {
    (ann, bo) = record_measured_fragments()
    fit = scene.join(ann, (1, 1), (2, 2))
    expect scene.measure(bo, (2, 2), 90, 6).status() == 204
    expect ann.get("/fits/{fit}").text_at("status") == "confirmed"
    expect scene.object_ids() == [1, 1, 3, 4]
  })
}

test "an edge is still offered after its holder's licence has ended" {
  with_server(() => {
    (ann, _) = record_measured_fragments()
    _ = scene.set_licence(2, "2027-02-28")
    for caller in [ann, officer()] { expect scene.measure(caller, (1, 2), 90, 6).status() == 204 }
    expect offered(officer(), (3, 1)) == "1/1"
  })
}

test "candidates need an edge that exists, and a difference from 0 to 4,000" {
  with_server(() => {
    (ann, bo) = record_measured_fragments()
    expect [(1, 0), (1, 3), (5, 1)].all(edge => ann.get(candidates_path(edge)).status() == 404)
    for query in ["within_mm=-1", "within_mm=4001", "within_mm=2.5", "limit=0", "after=2"] {
      expect ann.get("{candidates_path((1, 1))}?{query}").status() == 400
    }

    _ = scene.measure(ann, (1, 1), 1, 1)
    _ = scene.measure(bo, (2, 1), 2000, 2000)
    _ = scene.measure(bo, (2, 2), 1, 6)
    expect offered(officer(), (1, 1)) == "2/2 3/2"
    expect offered(officer(), (1, 1), "within_mm=4000") == "2/2 3/1 2/1 3/2"
  })
}

test "the joined attribution is the object's once it's joined, whichever side asks" {
  with_server(() => {
    ann = scene.add_searcher("ann")
    _ = scene.record(ann, ["ivory", "horn", "bone"], -50, 200, edge_count: 1)
    _ = scene.record(ann, ["bone", "antler", "ivory"], -100, 100, edge_count: 1)
    foretold =
      [1, 2].map(id => ann.get(candidates_path((id, 1))).json_at("items.0.joined_attribution"))
    _ = scene.join(ann, (2, 1), (1, 1))
    expect foretold.all(attribution => attribution == ann.get("/objects/1").json_at("attribution"))
  })
}

test "an empty within_mm is taken as left out" {
  with_server(() => {
    (ann, bo) = scene.record_matching_stoneware()
    _ = scene.measure(ann, (1, 1), 40, 6)
    _ = scene.measure(bo, (2, 1), 44, 7)
    _ = scene.measure(bo, (2, 2), 45, 7)

    page = ann.get("{candidates_path((1, 1))}?within_mm=")
    expect page.body == ann.get(candidates_path((1, 1))).body
      and page.int_at("items.0.difference_mm") == 5
    expect offered(officer(), (1, 1), "within_mm=") == "2/1 2/3 2/4 3/1 3/2 3/3 3/4"
    for query in ["within_mm=x", "within_mm=4001", "within_mm=&place="] {
      expect ann.get("{candidates_path((1, 1))}?{query}").status() == 400
    }
  })
}
