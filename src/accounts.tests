import keys
import server/scenarios { anonymous }
import ./scene { officer, with_server }

with scenarios
with Keys, keys.KeyChecks = scene.fake_keys()

test "only an officer adds accounts" {
  with_server(() => {
    body = `{"name":"cy","role":"officer"}`
    expect anonymous().post("/accounts", body).status() == 401
    expect scene.add_account("ann", "searcher").post("/accounts", body).status() == 403
    expect scene.add_account("flo", "officer").post("/accounts", body).status() == 201
  })
}

test "only an officer hands out tokens, and a new token ends the last one" {
  with_server(() => {
    ann = scene.add_account("ann", "searcher")
    expect ann.post("/accounts/2/token", "").status() == 403
    expect officer().post("/accounts/2/token", "").status() == 201
    expect ann.post("/accounts/2/token", "").status() == 401
    expect officer().post("/accounts/9/token", "").status() == 404
  })
}
