import json
import keys
import tasks
import server/scenarios { Reply, TestClient, anonymous, move_clock, wait }
import ./scene { officer, with_server }

with scenarios
with Keys, keys.KeyChecks = scene.fake_keys()

test "only an officer adds accounts" {
  with_server(() => {
    body = `{"name":"cy","role":"officer"}`
    expect anonymous().post("/accounts", body).status() == 401
    expect scene.add_account("ann", "searcher").post("/accounts", body).status() == 403
    expect scene.add_account("flo", "officer").post("/accounts", body).status() == 201
  })
}

test "an account needs a name of 1 to 200 characters, and one of the two roles" {
  with_server(() => {
    bad: List<(Text, Str)> = [
      ("", "searcher"),
      (" ", "searcher"),
      ("🏺".repeat(201), "searcher"),
      ("cy", "admin"),
    ]
    for (name, role) in bad {
      body = json.object().put("name", name).put("role", role).finish()
      expect officer().post("/accounts", body).status() == 400
    }
  })
}

test "only an officer hands out tokens, and a new token ends the last one" {
  with_server(() => {
    ann = scene.add_account("ann", "searcher")
    expect ann.post("/accounts/2/token", "").status() == 403
    expect officer().post("/accounts/2/token", "").status() == 201
    expect ann.post("/accounts/2/token", "").status() == 401
    expect officer().post("/accounts/9/token", "").status() == 404
  })
}

test "no token is issued for the first officer, since it couldn't end ADMIN_TOKEN" {
  with_server(() => {
    flo = scene.add_account("flo", "officer")
    for caller in [flo, officer()] {
      reply = caller.post("/accounts/1/token", "")
      expect reply.status() == 409 and reply.text_at("code") == "token_is_a_setting"
    }

    expect officer().get("/me").int_at("id") == 1
  })
}

// Replaces the account's token half a second after the request has begun.
fn with_token_replaced_during(account_id: Int, request: fn() -> Reply) -> Reply {
  (reply, _) = tasks.all(request, () => {
    wait(500ms)
    expect officer().post("/accounts/{account_id}/token", "").status() == 201
  })

  reply
}

test "a token that has been ended can't get itself a new one by finishing a slow request" {
  with_server(() => {
    flo = scene.add_account("flo", "officer").with_slow_body(1s)
    expect with_token_replaced_during(2, () => flo.post("/accounts/2/token", `{ }`)).status() == 401
  })
}

test "no route serves a token that was ended while its request was arriving" {
  (role, method, path, body) = each(
    ("officer", "POST", "/accounts", `{"name":"cy","role":"officer"}`),
    ("officer", "GET", "/accounts", `{ }`),
    ("officer", "GET", "/fragments/1", `{ }`),
    ("officer", "POST", "/fits/1/confirm", `{ }`),
    ("searcher", "GET", "/fragments", `{ }`),
    ("searcher", "PUT", "/fragments/1/find_spot", `{"place":"Bankside","is_public":true}`),
    ("searcher", "POST", "/fragments", scene.fragment()[..]),
  )
  is_ended = each(false, true)
  with_server(() => {
    (ann, flo) = (scene.add_searcher("ann"), scene.add_account("flo", "officer"))
    _ = scene.propose(ann, (scene.record(ann), 1), (scene.record(ann), 1))
    (id, caller) = if role == "searcher" { (2, ann) } else { (3, flo) }
    _ = scene.add_account("bo", "searcher")
    reply = with_token_replaced_during(
      if is_ended { id } else { 4 },
      () => caller.with_slow_body(1s).call(method, path, body),
    )
    expect if is_ended { reply.status() == 401 } else { reply.status() < 300 }
  })
}

test "only an officer records a licence, and only for a searcher" {
  with_server(() => {
    ann = scene.add_searcher("ann")
    expect ann.put("/accounts/2/licence", `{"number":"1","expires_on":"2099-01-01"}`).status()
      == 403
    expect scene.set_licence(2, "2031-01-01").status() == 204
    expect ann.get("/me").json_at("licence") == `{"number":"PLA-2","expires_on":"2031-01-01"}`
    expect scene.set_licence(1, "2031-01-01").text_at("code") == "not_a_searcher"
    expect scene.set_licence(9, "2031-01-01").status() == 404
  })
}

test "a licence needs a number of 1 to 100 characters, and a real date" {
  with_server(() => {
    _ = scene.add_searcher("ann")
    licences: List<(Text, Str, Int)> = [
      (" ", "2035-12-31", 400),
      ("🏺".repeat(101), "2035-12-31", 400),
      ("PLA-2", "2035-02-30", 400),
      ("🏺".repeat(100), "2035-12-31", 204),
    ]
    for (number, expires_on, status) in licences {
      body = json.object().put("number", number).put("expires_on", expires_on).finish()
      expect officer().put("/accounts/2/licence", body).status() == status
    }
  })
}

test "searchers see each other's names, but not their licences" {
  with_server(() => {
    (_, bo) = (scene.add_searcher("ann"), scene.add_searcher("bo"))
    ann_in_public = `{"id":2,"name":"ann","role":"searcher"}`
    expect bo.get("/accounts/2").body == ann_in_public
    expect bo.get("/accounts").json_at("items.1") == ann_in_public
    expect officer().get("/accounts/2").text_at("licence.number") == "PLA-2"
  })
}

// ## The record of tokens

// Each issue's `account_id` and `issued_by`, from all the pages.
fn token_issues(query: Str = "") -> List<(Int, Int)> {
  scene.all_pairs(officer(), "/token_issues?{query}", "account_id", "issued_by")
}

fn issue_token(issuer: TestClient, account_id: Int) -> TestClient {
  scene.with_token(
    "account {account_id}",
    issuer.post("/accounts/{account_id}/token", "").text_at("token"),
  )
}

test "officers see who issued each token, oldest first, even once it's replaced" {
  with_server(() => {
    (ann, _) = (scene.add_searcher("ann"), scene.add_searcher("bo"))
    for _ in 4..=6 {
      _ = officer().post("/accounts", `{"name":"flo","role":"officer"}`)
    }

    sixth = issue_token(issue_token(issue_token(officer(), 4), 5), 6)
    move_clock(24h)
    _ = issue_token(sixth, 5)
    expect sixth.post("/accounts/1/token", "").status() == 409
    expect sixth.post("/accounts/99/token", "").status() == 404
    expect ann.post("/accounts/3/token", "").status() == 403

    for query in ["", "limit=1"] {
      expect token_issues(query) == [(2, 1), (3, 1), (4, 1), (5, 4), (6, 5), (5, 6)]
    }

    page = sixth.get("/token_issues")
    expect page.text_at("items.4.issued_at").starts_with("2027-03-01T09:")
    issued_at = page.text_at("items.5.issued_at")
    expect issued_at.starts_with("2027-03-02T09:")
    expect page.json_at("items.5")
      == `{"id":6,"account_id":5,"issued_by":6,"issued_at":` + "\"{issued_at}\"}"
    expect ann.get("/token_issues").status() == 403
    expect anonymous().get("/token_issues").status() == 401
  })
}

test "following the record finds every token that an officer could have got hold of" {
  with_server(() => {
    _ = scene.record(scene.add_searcher("ann"))
    rogue = scene.add_account("rogue", "officer")
    (_, _, honest) = (
      scene.add_account("flo", "officer"),
      scene.add_account("gus", "officer"),
      scene.add_account("hal", "officer"),
    )
    borrowed = issue_token(rogue, 4)
    held = [rogue, borrowed, issue_token(borrowed, 5), issue_token(borrowed, 2)]
    expect held.all(client => client.get("/fragments/1").contains("Queenhithe"))

    var reached = Set.of([3])
    for (account_id, issued_by) in token_issues() {
      if reached.has(issued_by) { reached.add(account_id) }
    }

    for id in reached { _ = issue_token(officer(), id) }
    expect held.all(client => client.get("/fragments/1").status() == 401)
    expect honest.get("/me").status() == 200
  })
}

test "a token that's being replaced can't issue another after that's on record" {
  with_server(() => {
    (_, rogue) = (scene.add_searcher("ann"), scene.add_account("rogue", "officer"))
    statuses = simulate(only: [], () => tasks.map_index(2, at => {
      if at == 0 { return officer().post("/accounts/3/token", "").status() }
      rogue.post("/accounts/2/token", "").status()
    }))

    expect statuses == [201, 201] or statuses == [201, 401]
    expect token_issues()[2..] == if statuses[1] == 201 { [(2, 3), (3, 1)] } else { [(3, 1)] }
  })
}
