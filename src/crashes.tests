// A change to an object is saved whole or not at all.
import keys
import server/scenarios { kill, start }
import ./comparison { Comparison }
import ./histories { finds }
import ./model { Action, Attribution, Edges, officer_id }
import ./scene { officer, with_server }

with scenarios
with Keys, keys.KeyChecks = scene.fake_keys()

// Takes the action under faults, when fit 1 is confirmed and fit 2 is waiting.
fn expect_saved_whole_or_not_at_all(action: Action) {
  with_server(() => {
    var both = Comparison(finds[..3])
    _ = both.act(2, :propose(Edges { one: (1, 1), other: (2, 1) }))
    _ = both.act(officer_id, :decide(1, :confirm))
    _ = both.act(2, :propose(Edges { one: (2, 2), other: (3, 1) }))
    before = officer().get("/fragments").body
    reply = simulate(() => both.send(officer_id, action))
    kill()
    start([])

    if reply.end is :status(200) or officer().get("/fragments").body != before {
      expect both.register.apply(officer_id, action) == :changed
    }

    both.expect_same_state()
  })
}

test "a join or a split is saved whole or not at all, whatever fails" {
  set_time_limit(5m)
  expect_saved_whole_or_not_at_all(each(Action.decide(2, :confirm), Action.decide(1, :withdraw)))
}

test "a correction is saved whole or not at all, whatever fails" {
  set_time_limit(5m)
  narrower = Attribution { materials: ["antler"], earliest_year: 4, latest_year: 5 }
  expect_saved_whole_or_not_at_all(:correct(1, narrower))
}
