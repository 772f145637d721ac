import json
import keys
import tasks
import server/scenarios
import ./scene { officer, with_server }

with scenarios
with Keys, keys.KeyChecks = scene.fake_keys()

test "a proposal waits for an officer, and joins nothing" {
  with_server(() => {
    (ann, bo) = (scene.add_searcher("ann"), scene.add_searcher("bo"))
    (rim, base) = (scene.record(ann), scene.record(bo))
    fit = scene.propose(bo, (base, 3), (rim, 1))
    expect fit.status() == 201 and fit.text_at("status") == "proposed"
    expect fit.json_at("first") == `{"fragment_id":1,"edge":1}`
    expect fit.json_at("second") == `{"fragment_id":2,"edge":3}`
    expect fit.int_at("history.proposed_by") == 3
    expect ann.get("/fits/1").body == fit.body
    expect ann.get("/fragments/{base}").int_at("object_id") == base

    expect scene.ids(officer().get("/fits?status=proposed")) == [1]
    expect scene.ids(officer().get("/fits?status=confirmed")) == []
    expect [rim, base].all(id => scene.ids(ann.get("/fits?fragment_id={id}")) == [1])
    expect scene.ids(ann.get("/fits?fragment_id=3")) == []
  })
}

test "only a licensed holder of one of the fragments proposes a fit" {
  with_server(() => {
    (ann, bo) = (scene.add_searcher("ann"), scene.add_searcher("bo"))
    (rim, base) = (scene.record(ann), scene.record(ann))
    expect scene.propose(bo, (rim, 1), (base, 1)).text_at("code") == "not_a_holder"
    _ = scene.set_licence(2, "2027-02-28")
    expect scene.propose(ann, (rim, 1), (base, 1)).text_at("code") == "not_licensed"
  })
}

test "a fit that can't be right is refused when it's proposed" {
  with_server(() => {
    ann = scene.add_searcher("ann")
    (rim, base) = (scene.record(ann), scene.record(ann))
    (glass, later) = (scene.record(ann, ["glass"]), scene.record(ann, ["stoneware"], 1701, 1800))
    expect scene.propose(ann, (base, 1), (rim, 1)).status() == 201
    for (other, code) in [
      ((rim, 2), "same_fragment"),
      ((base, 5), "no_such_edge"),
      ((99, 1), "no_such_edge"),
      ((glass, 1), "no_common_material"),
      ((later, 1), "no_common_date"),
      ((base, 1), "already_proposed"),
    ] {
      reply = scene.propose(ann, (rim, 1), other)
      expect reply.status() == 409 and reply.text_at("code") == code
    }

    expect scene.ids(ann.get("/fits")) == [1]
  })
}

test "confirmed fits gather fragments into one object, and their holders stay the same" {
  with_server(() => {
    (ann, bo) = (scene.add_searcher("ann"), scene.add_searcher("bo"))
    for searcher in [ann, bo, ann, bo] { _ = scene.record(searcher) }
    _ = scene.join(ann, (1, 1), (2, 1))
    _ = scene.join(bo, (4, 1), (3, 1))
    expect scene.object_ids() == [1, 1, 3, 3]

    fit = scene.join(bo, (4, 2), (2, 2))
    expect scene.object_ids() == [1, 1, 1, 1]
    expect scene.ids(ann.get("/fragments?object_id=1"), "holder_id") == [2, 3, 2, 3]
    expect ann.get("/fits/{fit}").int_at("history.confirmed_by") == 1
  })
}

test "only an officer decides a fit, and only once" {
  with_server(() => {
    ann = scene.add_searcher("ann")
    (rim, base) = (scene.record(ann), scene.record(ann))
    _ = scene.propose(ann, (rim, 1), (base, 1))
    expect ["confirm", "reject"].all(action => ann.post("/fits/1/{action}", "").status() == 403)
    expect officer().post("/fits/1/reject", "").text_at("status") == "rejected"
    expect scene.confirm(1).text_at("code") == "wrong_status"
    expect scene.object_ids() == [1, 2]

    expect scene.join(ann, (rim, 1), (base, 1)) == 2
    expect scene.confirm(2).text_at("code") == "wrong_status"
    expect officer().post("/fits/2/reject", "").text_at("code") == "wrong_status"
  })
}

test "a fit is judged again when it's confirmed, against the whole of both objects" {
  with_server(() => {
    ann = scene.add_searcher("ann")
    middle = scene.record(ann, ["stoneware", "earthenware"], 1500, 1800)
    early = scene.record(ann, ["stoneware"], 1500, 1600)
    late = scene.record(ann, ["stoneware"], 1700, 1800)
    soft = scene.record(ann, ["earthenware"], 1500, 1800)
    waiting = [
      (scene.propose(ann, (middle, 1), (early, 2)), "edge_taken"),
      (scene.propose(ann, (middle, 2), (late, 1)), "no_common_date"),
      (scene.propose(ann, (middle, 3), (soft, 1)), "no_common_material"),
    ]

    _ = scene.join(ann, (middle, 1), (early, 1))
    for (fit, code) in waiting {
      expect scene.confirm(fit.int_at("id")).text_at("code") == code
    }

    expect scene.ids(ann.get("/fits?status=proposed")) == [1, 2, 3]
    expect scene.object_ids() == [1, 1, 3, 4]
  })
}

test "when rival fits for an edge are confirmed at once, only one succeeds" {
  with_server(() => {
    ann = scene.add_searcher("ann")
    for _ in 0..4 { _ = scene.record(ann) }
    rivals = [1, 3, 4].map(other => scene.propose(ann, (2, 1), (other, 1)).int_at("id"))
    expect tasks.map_index(3, at => scene.confirm(rivals[at]).status()).sorted() == [200, 409, 409]
  })
}

test "when clashing dates are joined to an object's two ends at once, only one is accepted" {
  with_server(() => {
    ann = scene.add_searcher("ann")
    for (earliest, latest) in [(1500, 1800), (1500, 1800), (1500, 1600), (1700, 1800)] {
      _ = scene.record(ann, ["stoneware"], earliest, latest)
    }

    _ = scene.join(ann, (1, 1), (2, 1))
    rivals = [1, 2].map(end => scene.propose(ann, (end, 2), (end + 2, 1)).int_at("id"))
    expect tasks.map_index(2, at => scene.confirm(rivals[at]).status()).sorted() == [200, 409]
  })
}

test "withdrawing a fit puts the objects back as they were, and frees its edges" {
  with_server(() => {
    (ann, bo) = (scene.add_searcher("ann"), scene.add_searcher("bo"))
    _ = scene.record(ann, ["stoneware"], 1500, 1650)
    for _ in 0..2 {
      _ = scene.record(bo, ["earthenware", "stoneware"], 1600, 1800)
    }

    _ = scene.join(bo, (2, 2), (3, 1))
    apart = ann.get("/objects").body

    rival = scene.propose(ann, (1, 1), (3, 2)).int_at("id")
    fit = scene.join(ann, (1, 1), (2, 1))
    expect scene.withdraw(ann, fit).status() == 403
    expect scene.withdraw(officer(), fit).text_at("status") == "withdrawn"
    expect ann.get("/objects").body == apart and scene.object_ids() == [1, 2, 2]
    expect scene.withdraw(officer(), fit).text_at("code") == "wrong_status"
    expect scene.confirm(rival).status() == 200
  })
}

test "a ring of fragments stays one object until a second fit is withdrawn" {
  with_server(() => {
    ann = scene.add_searcher("ann")
    for _ in 0..3 { _ = scene.record(ann) }
    for id in 1..=3 { _ = scene.join(ann, (id, 1), (id % 3 + 1, 2)) }
    expect scene.withdraw(officer(), 1).status() == 200 and scene.object_ids() == [1, 1, 1]
    expect scene.withdraw(officer(), 2).status() == 200 and scene.object_ids() == [1, 2, 1]
  })
}

test "a searcher may withdraw their own proposal, but not another's" {
  with_server(() => {
    (ann, bo) = (scene.add_searcher("ann"), scene.add_searcher("bo"))
    fit = scene.propose(ann, (scene.record(ann), 1), (scene.record(bo), 1)).int_at("id")
    expect scene.withdraw(bo, fit).status() == 403
    expect scene.withdraw(ann, fit).int_at("history.closed_by") == 2
    expect scene.confirm(fit).text_at("code") == "wrong_status"
  })
}

test "two withdrawals and a join on one object at once all take effect" {
  with_server(() => {
    ann = scene.add_searcher("ann")
    for _ in 0..4 { _ = scene.record(ann) }
    for id in 1..=3 { _ = scene.join(ann, (id, 1), (id % 3 + 1, 2)) }
    _ = scene.propose(ann, (2, 3), (4, 1))
    paths = ["/fits/1/withdraw", "/fits/2/withdraw", "/fits/4/confirm"]
    expect tasks.map_index(3, at => officer().post(paths[at], "").status()) == [200, 200, 200]
    expect scene.object_ids() == [1, 2, 1, 2]
    expect scene.ids(ann.get("/objects"), "fragment_count") == [2, 2]
  })
}

test "a searcher may propose 100,000 fits, counting those that are closed" {
  set_time_limit(5m)
  with_server(() => {
    (ann, bo) = (scene.add_searcher("ann"), scene.add_searcher("bo"))
    (rim, base) = (scene.record(ann), scene.record(bo))
    for count in scene.batches(99_999) {
      scene.execute("""
        insert into fit
          (first_fragment_id, first_edge, second_fragment_id, second_edge, status, proposed_by)
        select 1, 1, 2, 1, 'withdrawn', 2 from generate_series(1, {count}::int)
        """)
    }

    expect scene.propose(ann, (rim, 1), (base, 1)).status() == 201
    expect scene.propose(ann, (rim, 2), (base, 2)).text_at("code") == "over_quota"
    expect scene.propose(bo, (rim, 2), (base, 2)).status() == 201
  })
}

// Each of the history's steps is there, with its time, exactly if someone took it.
fn expect_history(fit_id: Int, proposed_by: Int, confirmed_by: Int?, closed_by: Int?) {
  history = json.parse(officer().get("/fits/{fit_id}").json_at("history"))
  steps: List<(Str, Int?)> = [
    ("proposed", proposed_by),
    ("confirmed", confirmed_by),
    ("closed", closed_by),
  ]
  for (step, account_id) in steps {
    expect history.at("{step}_by").opt_int() == account_id
    if account_id is none {
      expect not officer().get("/fits/{fit_id}").contains("{step}_")
    } else {
      expect history.at("{step}_at").text().starts_with("2027-03-01T09:")
    }
  }
}

test "a closed fit shows who took each step and when, and is listed by its status" {
  with_server(() => {
    (ann, bo) = scene.record_matching_stoneware()
    flo = scene.add_account("flo", "officer")
    expect scene.withdraw(flo, scene.join(ann, (1, 1), (2, 1))).status() == 200
    expect_history(1, proposed_by: 2, confirmed_by: 1, closed_by: 4)

    _ = scene.propose(bo, (2, 2), (3, 1))
    expect flo.post("/fits/2/reject", "").status() == 200
    expect_history(2, proposed_by: 3, confirmed_by: none, closed_by: 4)

    _ = scene.propose(ann, (1, 2), (3, 2))
    expect scene.withdraw(ann, 3).status() == 200
    for query in ["status=withdrawn", "status=withdrawn&limit=1"] {
      expect scene.all_ids(ann, "/fits?{query}") == [1, 3]
    }

    expect scene.all_ids(ann, "/fits?status=withdrawn&fragment_id=3") == [3]
    expect scene.all_ids(ann, "/fits?status=rejected&fragment_id=1") == []
  })
}

test "a fit that doesn't exist gets 404, whoever asks to decide it" {
  with_server(() => {
    (ann, _) = scene.record_matching_stoneware()
    for caller in [officer(), ann] {
      expect caller.get("/fits/99").status() == 404
      for decision in ["confirm", "reject", "withdraw"] {
        expect caller.post("/fits/99/{decision}", "").status() == 404
      }
    }
  })
}
