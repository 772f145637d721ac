// Compares the whole server with the plain register in model.tests.
import keys
import random
import server/scenarios
import ./comparison { Comparison }
import ./histories { finds, pick, random_history, random_place }
import ./model { Edges, officer_id }
import ./scene { with_server }

with scenarios
with Keys, keys.KeyChecks = scene.fake_keys()

type FindId = Int where 1 <= it <= 6
type EdgeNumber = Int where 1 <= it <= 3
data Tried { one: (FindId, EdgeNumber), other: (FindId, EdgeNumber) }

// Each round tries some fits, and then withdraws one of those that are confirmed.
data Round { tried: [Tried; 4], withdrawn: u8 }

test "the server agrees with the model as fits are made and withdrawn" (rounds: [Round; 4]) {
  set_time_limit(5m)
  with_server(() => {
    var both = Comparison()
    for round in rounds {
      for Tried { one, other } in round.tried {
        if both.act(finds[one.0 - 1].holder_id, :propose(Edges { one, other })) == :created {
          _ = both.act(officer_id, :decide(both.register.fits.size, :confirm))
        }
      }

      both.expect_same_state()
      confirmed = both.register.fit_ids(:confirmed)
      if confirmed.is_empty() { continue }
      _ = both.act(officer_id, :decide(confirmed[round.withdrawn % confirmed.size], :withdraw))
      both.expect_same_state()
    }
  })
}

test "the server agrees with the model after each step of a random history" (seed: u64) {
  set_time_limit(5m)
  with_server(() => {
    var both = Comparison()
    for (caller, action) in random_history(seed) {
      _ = both.act(caller, action)
      both.expect_same_state()
    }
  })
}

test "edges and candidates agree with the model throughout a random history" (seed: u64) {
  set_time_limit(5m)
  with_server(() => {
    var both = Comparison(), rng = random.new(seed)
    for step, (caller, action) in random_history(seed) {
      _ = both.act(caller, action)
      side = pick(edit rng, both.register.sides())
      both.expect_same_edges(side.0)
      _ = both.expect_same_candidates(side, rng.below(7), pick(edit rng, [3, 100]))
      if step % 40 == 39 { both.expect_mutual_offers(rng.below(7)) }
    }
  })
}

test "the server accepts a proposal of each fit that it offers" (seed: u64) {
  set_time_limit(5m)
  with_server(() => {
    var both = Comparison(), rng = random.new(seed)
    for (caller, action) in random_history(seed) { _ = both.act(caller, action) }
    for _ in 0..3 {
      side = pick(edit rng, both.register.sides())
      for other in both.expect_same_candidates(side, 4000, 100) {
        expect both.act(finds[side.0 - 1].holder_id, :propose(Edges { one: side, other }))
          == :created
      }

      expect both.expect_same_candidates(side, 4000, 100).is_empty()
    }
  })
}

test "a search by place only narrows a list, to what the model finds" (seed: u64) {
  set_time_limit(5m)
  with_server(() => {
    var both = Comparison(), rng = random.new(seed)
    for (caller, action) in random_history(seed)[..40] {
      _ = both.act(caller, action)
      spot = model.Spot { place: random_place(edit rng, 12), is_public: rng.chance(0.5) }
      both.set_spot(1 + rng.below(finds.size), spot)

      (asker, text, limit) = (1 + rng.below(4), random_place(edit rng, 2), pick(edit rng, [2, 100]))
      filter = pick(edit rng, ["", "holder_id=2", "material=bone", "year=5", "object_id=1"])
      both.expect_narrowed(asker, "/fragments?{filter}", "id", text, limit)
      side = pick(edit rng, both.register.sides())
      if both.register.partner_of(side) is not none { continue }
      path = "{scene.candidates_path(side)}?within_mm={rng.below(7)}"
      both.expect_narrowed(asker, path, "fragment_id", text, limit)
    }
  })
}
