// Compares the whole server with a slow model that's written from SPEC.md, and shares no code with
// it.
import json
import keys
import server/scenarios { TestClient, kill, start }
import ./scene { officer, with_server }

with scenarios
with Keys, keys.KeyChecks = scene.fake_keys()

data Find { holder: Int, materials: List<Str>, earliest: Int, latest: Int }

// Most pairs of these agree, but some don't, and some only clash by way of a third.
const finds: List<Find> = [
  Find { holder: 0, materials: ["bone", "antler", "ivory"], earliest: 0, latest: 9 },
  Find { holder: 0, materials: ["bone", "antler"], earliest: 2, latest: 5 },
  Find { holder: 1, materials: ["antler", "ivory"], earliest: 5, latest: 8 },
  Find { holder: 1, materials: ["bone", "ivory"], earliest: 1, latest: 7 },
  Find { holder: 0, materials: ["bone", "antler", "ivory"], earliest: 6, latest: 9 },
]

type FindId = Int where 1 <= it <= 5
type EdgeNumber = Int where 1 <= it <= 3
data Fit { one: (FindId, EdgeNumber), other: (FindId, EdgeNumber) }

fn object_of(id: Int, fits: [Fit]) -> List<Int> {
  var ids = Set.of([id])
  for _ in finds {
    for fit in fits {
      if ids.has(fit.one.0) or ids.has(fit.other.0) { ids.extend([fit.one.0, fit.other.0]) }
    }
  }

  ids.keys().sorted()
}

fn common_materials(ids: [Int]) -> List<Str> {
  ["bone", "antler", "ivory"].filter(
    material => ids.all(id => finds[id - 1].materials.has(material))
  )
}

fn common_years(ids: [Int]) -> List<Int> {
  List
    .filled_by(10, year => year)
    .filter(year => ids.all(id => finds[id - 1].earliest <= year <= finds[id - 1].latest))
}

fn is_allowed(new: Fit, fits: [Fit]) -> Bool {
  ids = object_of(new.one.0, fits + [new])
  new.one.0 != new.other.0
    and not fits.any(fit => [fit.one, fit.other].any(edge => edge == new.one or edge == new.other))
    and not common_materials(ids).is_empty()
    and not common_years(ids).is_empty()
}

fn expect_objects_of(fits: [Fit]) {
  by_find = List.filled_by(finds.size, at => object_of(at + 1, fits))
  expect scene.object_ids() == by_find.map(ids => ids[0])

  expected = Set.of(by_find).keys()
  listed = officer().get("/objects")
  expect scene.ids(listed) == expected.map(ids => ids[0])
  for at, ids in expected {
    expect listed.int_at("items.{at}.fragment_count") == ids.size
    expect listed.json_at("items.{at}.attribution.materials") == json.encode(common_materials(ids))
    expect listed.int_at("items.{at}.attribution.earliest_year") == common_years(ids).first()
    expect listed.int_at("items.{at}.attribution.latest_year") == common_years(ids).last()
  }

  shared = expected.filter(ids => Set.of(ids.map(id => finds[id - 1].holder)).size > 1)
  expect scene.ids(officer().get("/objects?shared=true")) == shared.map(ids => ids[0])
  expect scene.ids(officer().get("/fragments"), "holder_id") == finds.map(find => find.holder + 2)
}

fn record_finds() -> List<TestClient> {
  searchers = ["ann", "bo"].map(name => scene.add_searcher(name))
  for find in finds {
    _ = scene.record(searchers[find.holder], find.materials, find.earliest, find.latest)
  }

  searchers
}

// Each round tries some fits, and then withdraws one of those that are confirmed.
data Round { tried: [Fit; 4], withdrawn: u8 }

test "the server agrees with the model as fits are made and withdrawn" (rounds: [Round; 4]) {
  set_time_limit(5m)
  with_server(() => {
    searchers = record_finds()
    var fits = List<Fit>(), fit_ids = List<Int>()
    for round in rounds {
      for fit in round.tried {
        reply = scene.propose(searchers[finds[fit.one.0 - 1].holder], fit.one, fit.other)
        expect reply.status() == if is_allowed(fit, fits) { 201 } else { 409 }
        if reply.status() == 201 {
          fit_ids.push(scene.confirm(reply.int_at("id")).int_at("id"))
          fits.push(fit)
        }
      }

      expect_objects_of(fits)
      if fits.is_empty() { continue }
      at = round.withdrawn % fits.size
      expect scene.withdraw(officer(), fit_ids.remove(at)).status() == 200
      fits.remove(at)
      expect_objects_of(fits)
    }
  })
}

test "a join or a split is saved whole or not at all, whatever fails" {
  set_time_limit(5m)
  action = each("2/confirm", "1/withdraw")
  with_server(() => {
    ann = record_finds()[0]
    fits = [Fit { one: (1, 1), other: (2, 1) }, Fit { one: (2, 2), other: (3, 1) }]
    _ = scene.join(ann, fits[0].one, fits[0].other)
    _ = scene.propose(ann, fits[1].one, fits[1].other)
    reply = simulate(() => officer().post("/fits/{action}", ""))
    kill()
    start([])

    confirmed = scene.ids(ann.get("/fits?status=confirmed"))
    if reply.end is :status(200) { expect confirmed != [1] }
    expect_objects_of(confirmed.map(id => fits[id - 1]))
  })
}
