import keys
import server/access_test { Customer }
import server/scenarios
import server/test_db
import ./scene { officer, with_server }

with scenarios
with Keys, keys.KeyChecks = scene.fake_keys()

// The searcher shares an object with a neighbour, whose find spot is private.
fn set_up_searcher(name: Str) -> Customer {
  (searcher, neighbour) = (scene.add_searcher(name), scene.add_searcher("{name}'s neighbour"))
  id = searcher.get("/me").int_at("id")
  (rim, base) = (scene.record(searcher), scene.record(neighbour))
  _ = scene.set_spot(neighbour, base, "Wapping Old Stairs")
  _ = scene.measure(searcher, (rim, 1), 40, 6)
  _ = scene.measure(neighbour, (base, 1), 42, 7)
  _ = scene.join(searcher, (rim, 1), (base, 1))
  _ = scene.propose(searcher, (rim, 2), (base, 2))
  _ = scene.propose(neighbour, (rim, 3), (base, 3))
  candidates = "/fragments/{rim}/edges/4/candidates?limit=1"
  _ = searcher.get("{candidates}&after={searcher.get(candidates).text_at("next")}")
  Customer {
    people: [scene.add_account("{name}'s officer", "officer"), searcher],
    refused: [
      (searcher, "POST PUT /accounts/*"),
      (searcher, "GET /token_issues"),
      (searcher, "POST /fits/:id/confirm /fits/:id/reject"),
    ],
    never_sees: [([searcher], "select place from find_spot where place like 'Wapping%'")],
    never_changes: [
      ([searcher], "select account::text from account"),
      ([searcher], "select * from licence"),
      ([searcher], "select token_issue::text from token_issue"),
      (
        [searcher],
        "select * from fragment join find_spot on fragment_id = id where holder_id <> {id}",
      ),
      (
        [searcher],
        "select measurement.* from measurement join fragment on id = fragment_id where holder_id <> {id}",
      ),
      ([searcher], "select * from fit where (proposed_by <> {id} or status = 'confirmed')"),
    ],
  }
}

// This finds each route by itself, including any that are added later. Searchers share the
// register, so the queries above say what's kept from them.
test "no route lets a searcher see a private find spot, or change what isn't theirs" {
  set_time_limit(5m)
  exceptions: List<access_test.Exception> = [
    :shared("/*"),
    // Trying this would sign the test's own people out. accounts.tests covers it.
    :untested("/accounts/:id/token"),
  ]

  access_test.run(with_server, set_up_searcher, exceptions, read_rows: test_db.rows)
}
