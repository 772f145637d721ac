// What all the lists have in common.
import keys
import server/scenarios { fill_in_path, served_routes }
import ./comparison { Comparison }
import ./model { Edges }
import ./scene { officer, with_server }

with scenarios
with Keys, keys.KeyChecks = scene.fake_keys()

// A list ignores the names that it doesn't know, so each is tried with them all.
test "every list takes an empty filter as left out, apart from a place" {
  with_server(() => {
    var both = Comparison()
    _ = both.act(2, :propose(Edges { one: (1, 1), other: (3, 1) }))
    names: List<Str> = [
      "after", "fragment_id", "holder_id", "material", "object_id", "shared", "status", "within_mm",
      "year",
    ]
    for (method, pattern) in served_routes() {
      if method != "GET" { continue }
      path = fill_in_path(pattern, ["1"])[0]
      whole = officer().get(path)
      expect whole.status() == 200
      for name in names { expect officer().get("{path}?{name}=").body == whole.body }
    }
  })
}

test "every list takes a limit from 1 to 100, which can't be empty" {
  with_server(() => {
    (ann, _) = scene.record_matching_stoneware()
    _ = scene.propose(ann, (1, 2), (3, 1))
    for path in [
      "/accounts",
      "/token_issues",
      "/fragments",
      "/fragments/1/edges",
      "/fragments/1/edges/1/candidates",
      "/fits",
      "/objects",
    ] {
      statuses =
        ["", "0", "101", "1", "100"].map(limit => officer().get("{path}?limit={limit}").status())
      expect statuses == [400, 400, 400, 200, 200]
    }
  })
}
