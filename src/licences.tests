// What a searcher can and can't do once their licence has ended.
import keys
import server/scenarios { TestClient, move_clock }
import ./scene { with_server }

with scenarios
with Keys, keys.KeyChecks = scene.fake_keys()

type Ending = expired | revoked

// Returns a searcher who recorded fragment 1 and proposed fit 1 while they were still licensed. A
// licensed searcher holds fragment 2.
fn former_searcher(ending: Ending) -> TestClient {
  (ann, bo) = (scene.add_searcher("ann"), scene.add_searcher("bo"))
  expect scene.set_licence(2, "2027-03-01").status() == 204
  expect scene.propose(ann, (scene.record(ann), 1), (scene.record(bo), 1)).status() == 201
  match ending {
    :expired => move_clock(24h)
    :revoked => expect scene.set_licence(2, "2027-02-28").status() == 204
  }

  expect ann.post("/fragments", scene.fragment()).text_at("code") == "not_licensed"
  expect scene.propose(ann, (1, 2), (2, 2)).text_at("code") == "not_licensed"
  ann
}

test "a searcher whose licence has ended can still correct a fragment" {
  ending = each(Ending.all)
  with_server(() => {
    ann = former_searcher(ending)
    correction = `{"description":"rim","attribution":{"latest_year":1600}}`
    expect ann.patch("/fragments/1", correction).status() == 200
    expect ann.get("/fragments/1").text_at("description") == "rim"
    expect ann.get("/objects/1").int_at("attribution.latest_year") == 1600
  })
}

test "a searcher whose licence has ended can still measure an edge" {
  ending = each(Ending.all)
  with_server(() => {
    ann = former_searcher(ending)
    expect scene.measure(ann, (1, 1), 40, 6).status() == 204
    expect ann.get("/fragments/1/edges").int_at("items.0.length_mm") == 40
    expect ann.delete("/fragments/1/edges/1").status() == 204
    expect not ann.get("/fragments/1/edges").contains("length_mm")
  })
}

test "a searcher whose licence has ended can still withdraw a proposal" {
  ending = each(Ending.all)
  with_server(() => {
    ann = former_searcher(ending)
    expect scene.withdraw(ann, 1).status() == 200
    expect ann.get("/fits/1").text_at("status") == "withdrawn"
  })
}

test "a proposal can still be confirmed after its proposer's licence has ended" {
  ending = each(Ending.all)
  with_server(() => {
    ann = former_searcher(ending)
    expect scene.confirm(1).text_at("status") == "confirmed"
    expect ann.get("/objects?shared=true").json_at("items.0.holder_ids") == "[2,3]"
  })
}

test "a searcher whose licence is renewed can record and propose again" {
  ending = each(Ending.all)
  with_server(() => {
    ann = former_searcher(ending)
    expect scene.set_licence(2, "2027-03-02").status() == 204
    expect scene.propose(ann, (scene.record(ann), 1), (2, 2)).status() == 201
  })
}
