// Compares the whole server with the plain register in model.tests.
import json { Json }
import keys
import random { Rng }
import server/scenarios { Reply, TestClient, fill_in_path, kill, served_routes, start }
import ./model { Action, Attribution, Edges, Find, Object, Outcome, Register, officer_id }
import ./scene { officer, with_server }

with scenarios
with Keys, keys.KeyChecks = scene.fake_keys()

fn find(holder_id: Int, materials: List<Text>, earliest_year: Int, latest_year: Int) -> Find {
  Find { holder_id, attribution: Attribution { materials, earliest_year, latest_year } }
}

// Most pairs of these agree, but some don't, and some only clash by way of a third.
const finds: List<Find> = [
  find(2, ["bone", "antler", "ivory"], 0, 9),
  find(2, ["bone", "antler"], 2, 5),
  find(3, ["antler", "ivory"], 5, 8),
  find(3, ["bone", "ivory"], 1, 7),
  find(2, ["bone", "antler", "ivory"], 6, 9),
  find(4, ["bone", "antler", "ivory"], 3, 8),
]

// The running server, and the model that it has to agree with.
type Comparison {
  clients: List<TestClient>,
  register: Register,
  fit_ids: List<Int> = [],  // The server's numbers for the model's fits, which may have gaps.
}

fn Comparison.new(recorded: [Find] = finds) -> Comparison {
  var clients: List<TestClient> = [officer()]
  for Find { holder_id, attribution, .. } in recorded {
    if holder_id > clients.size { clients.push(scene.add_searcher("searcher {holder_id}")) }
    Attribution { materials, earliest_year, latest_year } = attribution
    _ = scene.record(
      clients[holder_id - 1],
      materials.map(name => name[..]),
      earliest_year,
      latest_year,
    )
  }

  Comparison { clients, register: Register { finds: recorded } }
}

fn Comparison.send(self, caller: Int, action: Action) -> Reply {
  client = @clients[caller - 1]
  match action {
    :propose(edges) => scene.propose(client, edges.one, edges.other)
    :decide(id, decision) => client.post("/fits/{@fit_ids[id - 1]}/{decision}", "")
    :correct(id, attribution) =>
      client.patch("/fragments/{id}", json.object().put("attribution", attribution).finish())
    :measure(side, some(new)) => scene.measure(client, side, new.length_mm, new.thickness_mm)
    :measure(side, none) => client.delete("/fragments/{side.0}/edges/{side.1}")
  }
}

// Takes the action on both, which have to give the same answer.
fn Comparison.act(edit self, caller: Int, action: Action) -> Outcome {
  reply = @send(caller, action)
  outcome = @register.apply(caller, action)
  expect reply.status() == outcome.status
  if outcome.status is 403 | 409 { expect reply.text_at("code") == outcome.name }
  if outcome == :created { @fit_ids.push(reply.int_at("id")) }
  outcome
}

fn items<T: Json + Owned>(page: Reply) -> List<T> { json.decode<List<T>>(page.json_at("items")) }

// The order of an object's holders is no part of the rules.
fn listed_objects(query: Str) -> List<Object> {
  var objects = items<Object>(officer().get("/objects{query}"))
  for edit object in objects { object.holder_ids.sort() }
  objects
}

data ListedFragment is Json { attribution: Attribution }
data ListedFit is Json { status: model.Status }

fn Comparison.expect_same_state(self) {
  objects = @register.objects()
  expect listed_objects("") == objects
  expect listed_objects("?shared=true") == objects.filter(object => object.holder_ids.size > 1)
  expect listed_objects("?shared=false") == objects.filter(object => object.holder_ids.size == 1)
  expect listed_objects("?holder_id=3") == objects.filter(object => object.holder_ids.has(3))

  fragments = officer().get("/fragments")
  expect scene.ids(fragments, "holder_id") == @register.finds.map(one => one.holder_id)
  expect items<ListedFragment>(fragments).map(one => one.attribution)
    == @register.finds.map(one => one.attribution)
  expect scene.ids(fragments, "object_id")
    == List.filled_by(@register.finds.size, at => @register.joined_to(at + 1)[0])
  expect items<ListedFit>(officer().get("/fits")).map(fit => fit.status)
    == @register.fits.map(fit => fit.status)
}

// Returns the edges that the server offers for this one.
fn Comparison.expect_same_candidates(
  self,
  side: (Int, Int),
  within_mm: Int,
  limit: Int,
) -> List<(Int, Int)> {
  path = "{scene.candidates_path(side)}?within_mm={within_mm}&limit={limit}"
  if @register.partner_of(side) is not none {
    expect officer().get(path).text_at("code") == "edge_taken"
    return []
  }

  listed = scene.pages(officer(), path).flat_map(page => items<model.Candidate>(page))
  expect listed == @register.candidates(side, within_mm)
  listed.map(candidate => (candidate.fragment_id, candidate.edge))
}

fn Comparison.expect_same_edges(self, id: Int) {
  expect items<model.ListedEdge>(officer().get("/fragments/{id}/edges")) == @register.edges_of(id)
}

type FindId = Int where 1 <= it <= 6
type EdgeNumber = Int where 1 <= it <= 3
data Tried { one: (FindId, EdgeNumber), other: (FindId, EdgeNumber) }

// Each round tries some fits, and then withdraws one of those that are confirmed.
data Round { tried: [Tried; 4], withdrawn: u8 }

test "the server agrees with the model as fits are made and withdrawn" (rounds: [Round; 4]) {
  set_time_limit(5m)
  with_server(() => {
    var both = Comparison()
    for round in rounds {
      for Tried { one, other } in round.tried {
        if both.act(finds[one.0 - 1].holder_id, :propose(Edges { one, other })) == :created {
          _ = both.act(officer_id, :decide(both.register.fits.size, :confirm))
        }
      }

      both.expect_same_state()
      confirmed = both.register.fit_ids(:confirmed)
      if confirmed.is_empty() { continue }
      _ = both.act(officer_id, :decide(confirmed[round.withdrawn % confirmed.size], :withdraw))
      both.expect_same_state()
    }
  })
}

fn pick<T: Copy>(edit rng: Rng, choices: [T]) -> T { choices[rng.below(choices.size)] }

// Now and then, this is an edge that the fragment doesn't have.
fn random_side(edit rng: Rng) -> (Int, Int) {
  (1 + rng.below(finds.size), if rng.chance(0.03) { 5 } else { 1 + rng.below(3) })
}

fn random_attribution(edit rng: Rng) -> Attribution {
  certain = pick(edit rng, model.materials)
  materials = model.materials.filter(material => material == certain or rng.chance(0.6))
  earliest_year = rng.below(7)
  Attribution { materials, earliest_year, latest_year: min(earliest_year + rng.below(12), 9) }
}

// Returns an action, and a caller who may take it. Decisions are mostly aimed at a fit that's open
// to them, or few objects would ever form.
fn random_action(edit rng: Rng, register: Register) -> (Int, Action) {
  waiting = rng.choice(register.fit_ids(:proposed))
  confirmed = rng.choice(register.fit_ids(:confirmed))
  match rng.below(20) {
    0..=4 if waiting is some(id) => (officer_id, :decide(id, :confirm))
    5 if waiting is some(id) => (officer_id, :decide(id, :reject))
    6 if waiting is some(id) =>
      (register.fits[id - 1].proposed_by, :decide(id, pick(edit rng, model.Decision.all)))
    7 if confirmed is some(id) => (officer_id, :decide(id, :withdraw))
    8 if not register.fits.is_empty() =>
      (officer_id, :decide(1 + rng.below(register.fits.size), pick(edit rng, model.Decision.all)))
    9 if rng.choice(register.fits) is some(fit) =>
      (fit.proposed_by, :propose(Edges { one: fit.edges.other, other: fit.edges.one }))
    10..=12 => {
      at = rng.below(finds.size)
      Find { holder_id, attribution, .. } = register.finds[at]
      sent = if rng.chance(0.2) { attribution } else { random_attribution(edit rng) }
      (if rng.chance(0.35) { officer_id } else { holder_id }, :correct(at + 1, sent))
    }
    else => {
      (one, other) = (random_side(edit rng), random_side(edit rng))
      (finds[one.0 - 1].holder_id, :propose(Edges { one, other }))
    }
  }
}

// These are close together, so that there are ties, and differences on each side of a limit.
fn random_measuring(edit rng: Rng) -> (Int, Action) {
  side = random_side(edit rng)
  measurement = model.Measurement { length_mm: 40 + rng.below(6), thickness_mm: 5 + rng.below(3) }
  (finds[side.0 - 1].holder_id, :measure(side, if rng.chance(0.8) { measurement } else { none }))
}

// Returns callers and their actions. Some are taken by just anyone.
fn random_history(seed: u64) -> List<(Int, Action)> {
  var rng = random.new(seed), register = Register { finds }, history = List<(Int, Action)>()
  for step in 0..120 {
    (entitled, action) = if step % 3 == 0 {
      random_measuring(edit rng)
    } else {
      random_action(edit rng, register)
    }

    caller = if rng.chance(0.15) { 1 + rng.below(4) } else { entitled }
    _ = register.apply(caller, action)
    history.push((caller, action))
  }

  history
}

test "the server agrees with the model after each step of a random history" (seed: u64) {
  set_time_limit(5m)
  with_server(() => {
    var both = Comparison()
    for (caller, action) in random_history(seed) {
      _ = both.act(caller, action)
      both.expect_same_state()
    }
  })
}

test "edges and candidates agree with the model throughout a random history" (seed: u64) {
  set_time_limit(5m)
  with_server(() => {
    var both = Comparison(), rng = random.new(seed)
    for step, (caller, action) in random_history(seed) {
      _ = both.act(caller, action)
      side = pick(edit rng, both.register.sides())
      both.expect_same_edges(side.0)
      _ = both.expect_same_candidates(side, rng.below(7), pick(edit rng, [3, 100]))
      if step % 40 == 39 { both.expect_mutual_offers(rng.below(7)) }
    }
  })
}

// If your edge is offered for mine, mine is offered for yours.
fn Comparison.expect_mutual_offers(self, within_mm: Int) {
  offers = @register.sides().flat_map(side => {
    @expect_same_candidates(side, within_mm, 100).map(other => (side, other))
  })

  expect offers.all(((mine, yours)) => offers.has((yours, mine)))
}

test "the server accepts a proposal of each fit that it offers" (seed: u64) {
  set_time_limit(5m)
  with_server(() => {
    var both = Comparison(), rng = random.new(seed)
    for (caller, action) in random_history(seed) { _ = both.act(caller, action) }
    for _ in 0..3 {
      side = pick(edit rng, both.register.sides())
      for other in both.expect_same_candidates(side, 4000, 100) {
        expect both.act(finds[side.0 - 1].holder_id, :propose(Edges { one: side, other }))
          == :created
      }

      expect both.expect_same_candidates(side, 4000, 100).is_empty()
    }
  })
}

// There are few characters, so that searches often match. Most mean something in a pattern, or have
// another case. Each place has one that isn't a space.
fn random_place(edit rng: Rng, most_characters: Int) -> Text {
  visible: List<Str> = ["a", "A", "z", "Z", "é", "É", "%", "_", `\`, "|"]
  var characters = List.filled_by(rng.below(most_characters), _ => pick(edit rng, visible + [" "]))
  characters.insert(rng.below(characters.size + 1), pick(edit rng, visible))
  characters.join("")
}

fn Comparison.set_spot(edit self, id: Int, spot: model.Spot) {
  holder = @clients[finds[id - 1].holder_id - 1]
  expect scene.set_spot(holder, id, spot.place, spot.is_public).status() == 204
  @register.finds[id - 1].spot = spot
}

// The list has to keep just the items that the model finds, byte for byte and in the same order.
fn Comparison.expect_narrowed(self, caller: Int, path: Str, id_field: Str, text: Str, limit: Int) {
  client = @clients[caller - 1]
  whole = client.get(path)
  kept = List
    .filled_by(whole.int_at("items.size"), at => at)
    .filter(at => @register.is_found_by(caller, text, whole.int_at("items.{at}.{id_field}")))
  pages = scene.pages(client, "{path}&place={text.percent_encode()}&limit={limit}")
  listed = pages.flat_map(page => {
    List.filled_by(page.int_at("items.size"), at => page.json_at("items.{at}"))
  })

  expect listed == kept.map(at => whole.json_at("items.{at}"))
}

test "a search by place only narrows a list, to what the model finds" (seed: u64) {
  set_time_limit(5m)
  with_server(() => {
    var both = Comparison(), rng = random.new(seed)
    for (caller, action) in random_history(seed)[..40] {
      _ = both.act(caller, action)
      spot = model.Spot { place: random_place(edit rng, 12), is_public: rng.chance(0.5) }
      both.set_spot(1 + rng.below(finds.size), spot)

      (asker, text, limit) = (1 + rng.below(4), random_place(edit rng, 2), pick(edit rng, [2, 100]))
      filter = pick(edit rng, ["", "holder_id=2", "material=bone", "year=5", "object_id=1"])
      both.expect_narrowed(asker, "/fragments?{filter}", "id", text, limit)
      side = pick(edit rng, both.register.sides())
      if both.register.partner_of(side) is not none { continue }
      path = "{scene.candidates_path(side)}?within_mm={rng.below(7)}"
      both.expect_narrowed(asker, path, "fragment_id", text, limit)
    }
  })
}

test "a few random histories reach every outcome, a split, and an object with three holders" {
  var outcomes = Set<Outcome>(), has_split = false, most_holders = 0
  for seed in 0..8 {
    var register = Register { finds }
    for (caller, action) in random_history(u64(seed)) {
      count_before = register.objects().size
      outcomes.add(register.apply(caller, action))
      if register.objects().size > count_before { has_split = true }
      for object in register.objects() { most_holders = max(most_holders, object.holder_ids.size) }
    }
  }

  expect outcomes == Set.of(Outcome.all) and has_split and most_holders == 3
}

// Takes the action under faults, when fit 1 is confirmed and fit 2 is waiting.
fn expect_saved_whole_or_not_at_all(action: Action) {
  with_server(() => {
    var both = Comparison(finds[..3])
    _ = both.act(2, :propose(Edges { one: (1, 1), other: (2, 1) }))
    _ = both.act(officer_id, :decide(1, :confirm))
    _ = both.act(2, :propose(Edges { one: (2, 2), other: (3, 1) }))
    before = officer().get("/fragments").body
    reply = simulate(() => both.send(officer_id, action))
    kill()
    start([])

    if reply.end is :status(200) or officer().get("/fragments").body != before {
      expect both.register.apply(officer_id, action) == :changed
    }

    both.expect_same_state()
  })
}

test "a join or a split is saved whole or not at all, whatever fails" {
  set_time_limit(5m)
  expect_saved_whole_or_not_at_all(each(Action.decide(2, :confirm), Action.decide(1, :withdraw)))
}

test "a correction is saved whole or not at all, whatever fails" {
  set_time_limit(5m)
  narrower = Attribution { materials: ["antler"], earliest_year: 4, latest_year: 5 }
  expect_saved_whole_or_not_at_all(:correct(1, narrower))
}

// A list ignores the names that it doesn't know, so each is tried with them all.
test "every list takes an empty filter as left out, apart from a place" {
  with_server(() => {
    var both = Comparison()
    _ = both.act(2, :propose(Edges { one: (1, 1), other: (3, 1) }))
    names: List<Str> = [
      "after", "fragment_id", "holder_id", "material", "object_id", "shared", "status", "within_mm",
      "year",
    ]
    for (method, pattern) in served_routes() {
      if method != "GET" { continue }
      path = fill_in_path(pattern, ["1"])[0]
      whole = officer().get(path)
      expect whole.status() == 200
      for name in names { expect officer().get("{path}?{name}=").body == whole.body }
    }
  })
}
