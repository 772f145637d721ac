import json
import keys
import tasks
import server/db
import server/scenarios { Reply, TestClient, anonymous, fill_in_path, served_routes, wait }
import server/test_db
import ./samples
import ./scene { officer, with_server }

with scenarios
with Keys, keys.KeyChecks = scene.fake_keys()

// Every statement about finds waits until `f` has returned, as if it were very slow.
fn while_finds_are_stalled(f: fn()) {
  var database = test_db.of_scene()
  database.idle_transaction_timeout = none
  with db.Pool = db.new_pool(), db.Db = database {
    db.transaction_no_retry(tx => {
      _ = tx.execute_and_count("lock table object, fragment, find_spot, measurement, fit")
      f()
    })
  }
}

// Sends the request many times at once, and calls `meanwhile` when they've been stuck for a second.
fn while_stuck(count: Int, request: concurrent fn() -> Reply, meanwhile: fn()) -> List<Reply> {
  (_, replies) = tasks.all(
    () => while_finds_are_stalled(() => {
      wait(2s)
      meanwhile()
    }),
    () => {
      wait(1s)
      tasks.map_index(count, _ => request())
    },
  )

  replies
}

fn expect_prompt_answers(ann: TestClient) {
  expect ann.with_timeout(2s).get("/me").end is :status(200)
  expect officer().with_timeout(2s).get("/accounts").end is :status(200)
  expect officer().with_timeout(2s).post("/accounts", `{"name":"cy","role":"searcher"}`).end
    is :status(201)
}

fn body_for(route: Str) -> Text {
  match route {
    "POST /fragments" => scene.fragment()
    "PATCH /fragments/:id" => `{"description":"rim"}`
    "PUT /fragments/:id/find_spot" => `{"place":"Bankside"}`
    "PUT /fragments/:id/edges/:edge" => `{"length_mm":40,"thickness_mm":6}`
    "POST /fits" => json.encode(samples.joint((1, 2), (2, 2)))
    else => ""
  }
}

// This finds each route by itself, including any that are added later.
test "others are answered while many of one account's requests are stuck, on any route" {
  set_time_limit(5m)
  with_server(() => {
    (ann, bo) = (scene.add_searcher("ann"), scene.add_searcher("bo"))
    _ = scene.propose(bo, (scene.record(bo), 1), (scene.record(ann), 1))
    for (method, pattern) in served_routes() {
      path = fill_in_path(pattern, ["1"])[0]
      body = body_for("{method} {pattern}")
      _ = while_stuck(20, () => bo.call(method, path, body), () => expect_prompt_answers(ann))
      expect bo.get("/me").status() == 200
    }
  })
}

// The statuses of Bo's searches, which are sent at once and are stuck for this long.
fn statuses_of_stuck_searches(count: Int, time: Duration) -> List<Int> {
  bo = scene.add_searcher("bo")
  replies = while_stuck(count, () => bo.get("/fragments?place=x"), () => wait(time - 1s))
  expect replies.all(reply => reply.status() != 429 or reply.text_at("code") == "too_many_at_once")
  replies.map(reply => reply.status()).sorted()
}

test "four of an account's requests run at once, and the others wait up to 10 s for a turn" {
  with_server(() => {
    expect statuses_of_stuck_searches(6, 9s) == [200, 200, 200, 200, 200, 200]
    expect statuses_of_stuck_searches(6, 11s) == [200, 200, 200, 200, 429, 429]
  })
}

test "an account may have 100 requests running or waiting" {
  with_server(() => {
    expect statuses_of_stuck_searches(102, 3s) == List.filled(100, 200) + [429, 429]
  })
}

test "someone who searches one request at a time never gets 429, even if they give up on some" {
  with_server(() => {
    bo = scene.add_searcher("bo")
    while_finds_are_stalled(() => {
      for _ in 0..8 {
        expect bo.with_timeout(1s).get("/fragments?place=x").end is :gave_up
      }

      expect bo.with_timeout(2s).get("/me").end is :status(200)
    })

    for _ in 0..20 { expect bo.get("/fragments?place=x").status() == 200 }
  })
}

test "requests whose bodies are still arriving don't use up an account's turns" {
  with_server(() => {
    ann = scene.add_searcher("ann")
    (_, statuses) = tasks.all(
      () => {
        wait(10s)
        expect_prompt_answers(ann)
      },
      () => tasks.map_index(8, _ => {
        ann.with_slow_body(20s).post("/fragments", scene.fragment() + " ".repeat(9000)).status()
      }),
    )

    expect statuses.all(status => status == 201)
  })
}

test "a request is refused for its route, then its caller, and then its size" {
  with_server(() => {
    (ann, large) = (scene.add_searcher("ann"), " ".repeat(65_537))
    expect anonymous().post("/nowhere", large).status() == 404
    expect anonymous().post("/me", large).status() == 405
    expect anonymous().post("/accounts", large).status() == 401
    expect ann.post("/accounts", large).status() == 403
    expect officer().post("/accounts", large).status() == 413
  })
}
