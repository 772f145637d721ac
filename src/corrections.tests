import keys
import tasks
import server/scenarios { Reply, kill, start }
import ./scene { correction, officer, with_server }

with scenarios
with Keys, keys.KeyChecks = scene.fake_keys()

test "a correction redates the object, unless its fragments would have nothing in common" {
  is_shared = each(false, true)
  with_server(() => {
    (ann, bo) = (scene.add_searcher("ann"), scene.add_searcher("bo"))
    (corrector, other_holder) = if is_shared { (officer(), bo) } else { (ann, ann) }
    rim = scene.record(ann, ["stoneware"], 1500, 1650)
    _ = scene.join(ann, (rim, 1), (scene.record(other_holder, ["stoneware"], 1600, 1800), 1))
    expect bo.patch("/fragments/1", `{"description":"mine"}`).status() == 404
    expect officer().patch("/fragments/1", `{"description":"rim"}`).text_at("description") == "rim"
    expect corrector.patch("/fragments/1", `{"attribution":{"latest_year":1700}}`).status() == 200
    expect ann.get("/objects/1").int_at("attribution.latest_year") == 1700

    before = ann.get("/fragments/1").body
    expect corrector.patch("/fragments/1", `{"attribution":{"latest_year":1599}}`).text_at("code")
      == "no_common_date"
    expect corrector.patch("/fragments/1", `{"attribution":{"materials":["jet"]}}`).text_at("code")
      == "no_common_material"
    expect corrector.patch("/fragments/1", `{"attribution":{"latest_year":1499}}`).status() == 400
    expect corrector.patch("/fragments/1", `{"holder_id":3}`).status() == 400
    expect ann.get("/fragments/1").body == before
  })
}

test "when a correction and a join that clash arrive at once, only one is accepted" {
  is_by_officer = each(false, true)
  with_server(() => {
    (ann, bo) = (scene.add_searcher("ann"), scene.add_searcher("bo"))
    corrector = if is_by_officer { officer() } else { ann }
    rim = scene.record(ann, ["stoneware"], 1500, 1800)
    _ = scene.propose(ann, (rim, 1), (scene.record(bo, ["stoneware"], 1700, 1800), 1))
    statuses = simulate(only: [], () => tasks.map_index(2, at => {
      if at == 0 { return scene.confirm(1).status() }
      corrector.patch("/fragments/1", `{"attribution":{"latest_year":1600}}`).status()
    }))

    expect [[409, 200], [200, if is_by_officer { 409 } else { 403 }]].any(one => statuses == one)
    expect scene.ids(ann.get("/objects"), "attribution.latest_year")
      == if statuses[0] == 200 { [1800] } else { [1600, 1800] }
  })
}

// ## Who may change an attribution

fn is_for_an_officer(reply: Reply) -> Bool {
  reply.status() == 403 and reply.text_at("code") == "not_an_officer"
}

test "a holder can't change the attribution of a piece of a shared object" {
  with_server(() => {
    (ann, bo) = scene.record_matching_stoneware()
    _ = scene.join(ann, (1, 1), (2, 1))
    waiting = scene.propose(ann, (1, 2), (3, 1)).int_at("id")
    paths = ["/fragments/2", "/objects/1"]
    before = paths.map(path => bo.get(path).body)
    for body in [
      correction(1700, 1700),
      correction(1800, 1900),
      correction(1550, 1700, ["stoneware", "earthenware"]),
    ] {
      expect is_for_an_officer(bo.patch("/fragments/2", body))
      expect paths.map(path => bo.get(path).body) == before
    }

    expect is_for_an_officer(ann.patch("/fragments/1", correction(1700, 1700)))
    expect ann.patch("/fragments/2", correction(1700, 1700)).status() == 404
    expect bo.patch("/fragments/2", correction(1550, 1700)).text_at("description") == "new"
    expect scene.confirm(waiting).status() == 200
    expect ann.get("/objects/1").json_at("attribution")
      == `{"materials":["stoneware"],"earliest_year":1600,"latest_year":1650}`
  })
}

test "a holder may redate a piece whenever they hold its whole object" {
  with_server(() => {
    (ann, _) = scene.record_matching_stoneware()
    _ = scene.join(ann, (1, 1), (3, 1))
    expect ann.patch("/fragments/3", correction(1610, 1640)).status() == 200
    fit = scene.join(ann, (1, 2), (2, 1))
    expect is_for_an_officer(ann.patch("/fragments/3", correction(1620, 1640)))
    expect scene.withdraw(officer(), fit).status() == 200
    expect ann.patch("/fragments/3", correction(1620, 1640)).status() == 200
  })
}

test "once an officer has changed an attribution, its holder never can" {
  with_server(() => {
    (ann, bo) = scene.record_matching_stoneware()
    expect officer().patch("/fragments/2", correction(1550, 1700)).status() == 200
    expect bo.patch("/fragments/2", correction(1560, 1700)).status() == 200
    expect officer().patch("/fragments/2", correction(1580, 1700)).status() == 200
    expect is_for_an_officer(bo.patch("/fragments/2", correction(1560, 1700)))

    kill()
    start([])
    expect is_for_an_officer(bo.patch("/fragments/2", correction(1560, 1700)))
    expect scene.withdraw(officer(), scene.join(ann, (1, 1), (2, 1))).status() == 200
    expect is_for_an_officer(bo.patch("/fragments/2", correction(1560, 1700)))

    expect bo.patch("/fragments/2", `{"description":"base"}`).text_at("description") == "base"
    expect bo.patch("/fragments/2", correction(1580, 1700)).status() == 200
    expect scene.set_spot(bo, 2, "Bankside", false).status() == 204
    expect scene.measure(bo, (2, 2), 45, 7).status() == 204
    expect officer().patch("/fragments/2", correction(1560, 1700)).status() == 200
    expect is_for_an_officer(bo.patch("/fragments/2", correction(1570, 1700)))
    expect ann.patch("/fragments/1", correction(1570, 1700)).status() == 200
  })
}

test "an officer's correction that's refused saves nothing, and leaves no mark" {
  with_server(() => {
    (ann, _) = scene.record_matching_stoneware()
    flo = scene.add_account("flo", "officer")
    _ = scene.join(ann, (1, 1), (3, 1))
    before = ann.get("/fragments/3").body
    refusal = flo.patch("/fragments/3", correction(1800, 1900))
    expect refusal.status() == 409 and refusal.text_at("code") == "no_common_date"
    expect ann.get("/fragments/3").body == before

    expect ann.patch("/fragments/3", `{"attribution":{"latest_year":1640}}`).status() == 200
    expect ann.get("/objects/1").json_at("attribution")
      == `{"materials":["stoneware"],"earliest_year":1600,"latest_year":1640}`
  })
}

test "a correction that makes no sense gets 400, even if it's also for an officer" {
  with_server(() => {
    (ann, bo) = scene.record_matching_stoneware()
    _ = scene.join(ann, (1, 1), (2, 1))
    for body in [
      correction(1701, 1700),
      correction(1700, 1700).replace("new", "x".repeat(2001)),
      correction(1700, 1700).replace("new", `\u0000`),
    ] {
      expect bo.patch("/fragments/2", body).status() == 400
    }
  })
}

test "putting the materials in another order is a change, since that order is shown" {
  with_server(() => {
    ann = scene.add_searcher("ann")
    _ = scene.record(ann, ["bone", "ivory"])
    (as_recorded, swapped) =
      (correction(1550, 1700, ["bone", "ivory"]), correction(1550, 1700, ["ivory", "bone"]))
    expect ann.patch("/fragments/1", swapped).status() == 200
    expect ann.get("/objects/1").json_at("attribution.materials") == `["ivory","bone"]`
    expect officer().patch("/fragments/1", as_recorded).status() == 200
    expect is_for_an_officer(ann.patch("/fragments/1", swapped))
  })
}
