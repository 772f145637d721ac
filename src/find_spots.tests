import keys
import server/scenarios { Reply, TestClient, anonymous }
import server/two_worlds
import ./scene { offered, officer, set_spot, with_server }

with scenarios
with Keys, keys.KeyChecks = scene.fake_keys()

test "a find spot is private until its holder says otherwise" {
  with_server(() => {
    (ann, bo) = (scene.add_searcher("ann"), scene.add_searcher("bo"))
    _ = scene.record(ann)
    paths = ["/fragments", "/fragments/1"]
    expect paths.all(path => ann.get(path).contains("Queenhithe"))
    expect paths.all(path => officer().get(path).contains("Queenhithe"))
    expect not paths.any(path => bo.get(path).contains("find_spot"))

    expect set_spot(bo, 1, "Bankside", true).status() == 404
    expect set_spot(officer(), 1, "Bankside", true).status() == 404
    expect set_spot(ann, 1, "Bankside", true).status() == 204
    expect paths.all(path => bo.get(path).contains("Bankside"))
  })
}

test "a searcher can hide a find spot after their licence has ended" {
  with_server(() => {
    (ann, bo) = (scene.add_searcher("ann"), scene.add_searcher("bo"))
    _ = scene.record(ann)
    expect set_spot(ann, 1, "Bankside", true).status() == 204
    _ = scene.set_licence(2, "2020-01-01")
    expect set_spot(ann, 1, "Bankside").status() == 204
    expect not bo.get("/fragments/1").contains("Bankside")
  })
}

// Only one of each pair of secret places has an "e", and the outsider's own place has one too. So a
// match would show in a page's items, or in whether it has a `next`.
fn searches(own_id: Int) -> List<Text> {
  [
    "/fragments?place=wapping",
    "/fragments?place=e&limit=1",
    "/fragments/{own_id}/edges/3/candidates?place=wapping",
    "/fragments/{own_id}/edges/3/candidates?place=e&limit=1",
  ]
}

test "someone whose piece is or was joined to it can tell nothing about a private find spot" {
  set_time_limit(5m)
  is_split = each(false, true)
  two_worlds.run(with_server, worlds => {
    (ann, bo) = (scene.add_searcher("ann"), scene.add_searcher("bo"))
    rim = worlds
      .secretly_either(
        owner: ann,
        outsiders: [bo],
        () => ann.post("/fragments", scene.fragment()),
        () => ann.post("/fragments", scene.fragment().replace("Queenhithe", "Wapping Old Stairs")),
      )
      .int_at("id")
    base = scene.record(bo)
    _ = set_spot(bo, base, "Bankside", true)
    fit = scene.join(bo, (base, 1), (rim, 1))
    if is_split { expect scene.withdraw(officer(), fit).status() == 200 }
    waiting = scene.propose(bo, (base, 2), (rim, 2)).int_at("id")
    _ = bo.post("/fits/{waiting}/reject", "")
    worlds.also_get(["/objects?shared=true", "/fragments?object_id={rim}"] + searches(base))
  })
}

// The fragment is joined to fragment 1 while its find spot is public.
fn publish_join_and_hide(holder: TestClient, id: Int, place: Str) -> Reply {
  expect set_spot(holder, id, place, true).status() == 204
  _ = scene.join(holder, (id, 1), (1, 1))
  set_spot(holder, id, place, false)
}

test "a find spot that was published and then hidden leaves no trace" {
  set_time_limit(5m)
  is_split = each(false, true)
  two_worlds.run(with_server, worlds => {
    (ann, bo) = (scene.add_searcher("ann"), scene.add_searcher("bo"))
    (base, rim) = (scene.record(bo), scene.record(ann))
    _ = worlds.secretly_either(
      owner: ann,
      outsiders: [bo, anonymous()],
      () => publish_join_and_hide(ann, rim, "Bankside"),
      () => publish_join_and_hide(ann, rim, "Wapping Old Stairs"),
    )
    if is_split { expect scene.withdraw(officer(), 1).status() == 200 }
    waiting = scene.propose(bo, (base, 2), (rim, 2)).int_at("id")
    for outsider in [bo, anonymous()] { _ = outsider.post("/fits/{waiting}/reject", "") }
    worlds.also_get(["/objects?shared=true", "/fragments?object_id={base}"] + searches(base))
  })
}

test "someone who saw a published find spot isn't shown it again once it's hidden" {
  with_server(() => {
    (ann, bo) = (scene.add_searcher("ann"), scene.add_searcher("bo"))
    _ = scene.join(ann, (scene.record(ann), 1), (scene.record(bo), 1))
    for is_public in [true, false] {
      expect set_spot(ann, 1, "Bankside", is_public).status() == 204
      for path in ["/fragments", "/fragments/1", "/fragments?object_id=1"] {
        expect bo.get(path).contains("Bankside") == is_public
      }
    }
  })
}

test "repeating a holder's request with their idempotency key doesn't get their find spot" {
  with_server(() => {
    (ann, bo) = (scene.add_searcher("ann"), scene.add_searcher("bo"))
    path = "/fragments/{scene.record(ann)}"
    expect ann.with_header("idempotency-key", "k").patch(path, `{}`).contains("Queenhithe")
    expect bo.with_header("idempotency-key", "k").patch(path, `{}`).status() == 404
  })
}

// The proved check would hide a slip in the query, so this stores a row that can't be read.
test "the query for find spots leaves out those that are private to someone else" {
  with_server(() => {
    (ann, bo) = (scene.add_searcher("ann"), scene.add_searcher("bo"))
    _ = scene.join(ann, (scene.record(ann), 1), (scene.record(bo), 1))
    scene.execute("update find_spot set place = '' where fragment_id = 1")
    expect ann.get("/fragments").status() == 500
    expect bo.get("/fragments").status() == 200
  })
}

// ## Searching by place

// Returns Ann, who holds fragment 1, and Bo, who holds 2 to 5.
fn record_fragments_with_public_spots() -> (TestClient, TestClient) {
  (ann, bo) = (scene.add_searcher("ann"), scene.add_searcher("bo"))
  finds: List<(Str, Str, Int, Int, Int)> = [
    ("stoneware", "Queenhithe, TQ 3225 8075", 2, 40, 6),
    ("stoneware", "Bankside", 2, 40, 6),
    ("stoneware", "Below QUEENHITHE dock", 2, 42, 7),
    ("glass", "Queenhithe", 1, 40, 6),
    ("stoneware", "Wapping, 50% mud", 1, 41, 6),
  ]
  for at, (material, place, edge_count, length_mm, thickness_mm) in finds {
    holder = if at == 0 { ann } else { bo }
    id = scene.record(holder, [material], edge_count: edge_count)
    expect set_spot(holder, id, place, true).status() == 204
    expect scene.measure(holder, (id, 1), length_mm, thickness_mm).status() == 204
  }

  (ann, bo)
}

// The fragments on all the pages.
fn listed(client: TestClient, query: Str) -> List<Int> {
  scene.all_ids(client, "/fragments?{query}")
}

const searchable_lists: List<Text> = ["/fragments", "/fragments/1/edges/1/candidates"]

test "fragments are found by any part of their place, with or without other filters" {
  with_server(() => {
    (ann, _) = record_fragments_with_public_spots()
    for query in ["place=queenhithe", "place=Hithe", "place=queenhithe&limit=1"] {
      expect listed(ann, query) == [1, 3, 4]
    }

    expect listed(ann, "place=tq%203225") == [1]
    expect listed(ann, "place=Deptford") == []
    expect listed(ann, "place=queenhithe&material=stoneware") == [1, 3]
    expect listed(ann, "place=queenhithe&material=stoneware&holder_id=3") == [3]
    expect listed(ann, "place=queenhithe&object_id=4&year=1700") == [4]
    expect listed(ann, "place=queenhithe&year=1701") == []
  })
}

test "candidates are found by the place of their own fragment" {
  with_server(() => {
    (ann, _) = record_fragments_with_public_spots()
    expect offered(ann, (1, 1)) == "2/1 5/1 3/1 2/2 3/2"
    expect offered(ann, (1, 1), "place=queenhithe") == "3/1 3/2"
    expect offered(ann, (1, 1), "place=queenhithe&limit=1") == "3/1 3/2"
    expect ann.get("{searchable_lists[1]}?place=queenhithe").int_at("items.0.difference_mm") == 3
    expect offered(ann, (1, 1), "place=queenhithe&within_mm=2") == "3/2"
    expect offered(ann, (1, 1), "place=bankside") == "2/1 2/2"
  })
}

test "only the letters A to Z match anything but themselves, and nothing is trimmed" {
  with_server(() => {
    (ann, bo) = record_fragments_with_public_spots()
    expect listed(ann, "place=%25") == [5]
    expect listed(ann, "place=_") == []
    expect listed(ann, "place=queenhithe%20") == [3]
    expect listed(ann, "place=%20queenhithe") == [3]

    expect set_spot(bo, 2, `Érith's a_b\c + Kew`, true).status() == 204
    for text in ["ÉRITH'S", "_", `\`, `B\C`, "+"] {
      expect listed(ann, "place={text.percent_encode()}") == [2]
    }

    // The last begins with the sign for kelvins, whose lower case is k.
    for text in ["érith", "erith", `\_`, `\\`, "a%c", "a.b", "\u{212A}ew"] {
      expect listed(ann, "place={text.percent_encode()}") == []
    }
  })
}

test "a fragment isn't found by the place of another piece of its object" {
  with_server(() => {
    (ann, bo) = record_fragments_with_public_spots()
    _ = scene.join(bo, (2, 2), (3, 2))
    expect listed(ann, "place=bankside") == [2]
    expect offered(ann, (1, 1), "place=queenhithe") == "3/1"
    expect ann.get("{searchable_lists[1]}?place=queenhithe").int_at("items.0.object_id") == 2
  })
}

test "a corrected find spot counts at once" {
  with_server(() => {
    (ann, bo) = record_fragments_with_public_spots()
    expect listed(ann, "place=bankside") == [2]
    expect set_spot(bo, 2, "Queenhithe stairs", true).status() == 204
    expect listed(ann, "place=bankside") == []
    expect offered(ann, (1, 1), "place=queenhithe") == "2/1 3/1 2/2 3/2"
  })
}

test "a place to search for has 1 to 500 characters, and isn't blank" {
  with_server(() => {
    (ann, _) = record_fragments_with_public_spots()
    for path in searchable_lists {
      for text in ["", "%20%20", "+", "%09", "a".repeat(501), "a%00", "%FF"] {
        expect ann.get("{path}?place={text}").status() == 400
      }

      expect ann.get("{path}?place").status() == 400
      for character in ["a", "🏺"] {
        page = ann.get("{path}?place={character.repeat(500).percent_encode()}")
        expect page.int_at("items.size") == 0
      }
    }

    expect listed(ann, "holder_id=&object_id=&material=&year=") == [1, 2, 3, 4, 5]
  })
}

test "a private find spot only matches for its holder and the officers" {
  with_server(() => {
    (ann, bo) = record_fragments_with_public_spots()
    _ = scene.join(ann, (1, 2), (3, 2))
    expect set_spot(ann, 1, "Queenhithe", false).status() == 204
    expect set_spot(bo, 3, "Queenhithe", false).status() == 204
    expect listed(ann, "place=queenhithe") == [1, 4]
    expect listed(bo, "place=queenhithe") == [3, 4]
    expect listed(officer(), "place=queenhithe") == [1, 3, 4]
    expect offered(ann, (1, 1), "place=queenhithe") == ""
    expect [bo, officer()].all(client => offered(client, (1, 1), "place=queenhithe") == "3/1")
    expect offered(ann, (1, 1)) == "2/1 5/1 3/1 2/2"
  })
}
