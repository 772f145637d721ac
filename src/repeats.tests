// Writes that are sent again under the same idempotency key.
import keys
import server/scenarios { move_clock }
import ./scene { officer, with_server }

with scenarios
with Keys, keys.KeyChecks = scene.fake_keys()

test "a retry doesn't record a fragment twice, even if a reply is lost" {
  with_server(() => {
    ann = scene.add_searcher("ann").with_header("idempotency-key", "k")
    _ = simulate(only: [:lost_reply], () => ann.post("/fragments", scene.fragment()))
    expect ann.post("/fragments", scene.fragment()).status() == 201
    expect scene.ids(ann.get("/fragments")).size == 1
  })
}

test "a confirmation that's repeated under its key gets the same reply" {
  with_server(() => {
    (ann, _) = scene.record_matching_stoneware()
    _ = scene.propose(ann, (1, 1), (3, 1))
    keyed = officer().with_header("idempotency-key", "k")
    (first, second) = (keyed.post("/fits/1/confirm", ""), keyed.post("/fits/1/confirm", ""))
    expect first.status() == 200 and second.status() == 200 and second.body == first.body

    refusal = scene.confirm(1)
    expect refusal.status() == 409 and refusal.text_at("code") == "wrong_status"
  })
}

test "an account can't use a key for a different write until a day has passed" {
  with_server(() => {
    (ann, bo) = scene.record_matching_stoneware()
    (keyed, glass) = (ann.with_header("idempotency-key", "k"), scene.fragment(["glass"]))
    expect keyed.post("/fragments", scene.fragment()).status() == 201
    expect bo.with_header("idempotency-key", "k").post("/fragments", glass).status() == 201

    move_clock(23h)
    refusal = keyed.post("/fragments", glass)
    expect refusal.status() == 409 and refusal.text_at("code") == "key_reused"
    move_clock(2h)
    expect keyed.post("/fragments", glass).status() == 201
  })
}

test "a write that was refused is tried again under its key" {
  with_server(() => {
    ann = scene.add_searcher("ann")
    (keyed, body) = (ann.with_header("idempotency-key", "k"), `{"description":"rim"}`)
    expect keyed.patch("/fragments/1", body).status() == 404
    _ = scene.record(ann)
    expect keyed.patch("/fragments/1", body).text_at("description") == "rim"
  })
}

test "a request for a token ignores its key, and issues another" {
  with_server(() => {
    _ = scene.record_matching_stoneware()
    _ = scene.add_account("flo", "officer")
    keyed = officer().with_header("idempotency-key", "k")
    tokens = List.filled_by(2, _ => keyed.post("/accounts/4/token", "").text_at("token"))
    expect tokens[0] != tokens[1]
    expect tokens.map(token => scene.with_token("flo", token).get("/me").status()) == [401, 200]
    expect scene.all_pairs(officer(), "/token_issues", "account_id", "issued_by")
      == [(2, 1), (3, 1), (4, 1), (4, 1), (4, 1)]
  })
}
