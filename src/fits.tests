import keys
import server/scenarios
import ./scene { officer, with_server }

with scenarios
with Keys, keys.KeyChecks = scene.fake_keys()

test "a proposal waits for an officer, and joins nothing" {
  with_server(() => {
    (ann, bo) = (scene.add_searcher("ann"), scene.add_searcher("bo"))
    (rim, base) = (scene.record(ann), scene.record(bo))
    fit = scene.propose(bo, (base, 3), (rim, 1))
    expect fit.status() == 201 and fit.text_at("status") == "proposed"
    expect fit.json_at("first") == `{"fragment_id":1,"edge":1}`
    expect fit.json_at("second") == `{"fragment_id":2,"edge":3}`
    expect fit.int_at("history.proposed_by") == 3
    expect ann.get("/fits/1").body == fit.body
    expect ann.get("/fragments/{base}").int_at("object_id") == base

    expect scene.ids(officer().get("/fits?status=proposed")) == [1]
    expect scene.ids(officer().get("/fits?status=confirmed")) == []
    expect [rim, base].all(id => scene.ids(ann.get("/fits?fragment_id={id}")) == [1])
    expect scene.ids(ann.get("/fits?fragment_id=3")) == []
  })
}

test "only a licensed holder of one of the fragments proposes a fit" {
  with_server(() => {
    (ann, bo) = (scene.add_searcher("ann"), scene.add_searcher("bo"))
    (rim, base) = (scene.record(ann), scene.record(ann))
    expect scene.propose(bo, (rim, 1), (base, 1)).text_at("code") == "not_a_holder"
    _ = scene.set_licence(2, "2027-02-28")
    expect scene.propose(ann, (rim, 1), (base, 1)).text_at("code") == "not_licensed"
  })
}

test "a fit that can't be right is refused when it's proposed" {
  with_server(() => {
    ann = scene.add_searcher("ann")
    (rim, base) = (scene.record(ann), scene.record(ann))
    (glass, later) = (scene.record(ann, ["glass"]), scene.record(ann, ["stoneware"], 1701, 1800))
    expect scene.propose(ann, (base, 1), (rim, 1)).status() == 201
    for (other, code) in [
      ((rim, 2), "same_fragment"),
      ((base, 5), "no_such_edge"),
      ((99, 1), "no_such_edge"),
      ((glass, 1), "no_common_material"),
      ((later, 1), "no_common_date"),
      ((base, 1), "already_proposed"),
    ] {
      reply = scene.propose(ann, (rim, 1), other)
      expect reply.status() == 409 and reply.text_at("code") == code
    }

    expect scene.ids(ann.get("/fits")) == [1]
  })
}
