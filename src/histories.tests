// Draws random histories of a small register, to try on both the server and the model.
import random { Rng }
import ./model { Action, Attribution, Edges, Find, Outcome, Register, officer_id }

fn find(holder_id: Int, materials: List<Text>, earliest_year: Int, latest_year: Int) -> Find {
  Find { holder_id, attribution: Attribution { materials, earliest_year, latest_year } }
}

// Most pairs of these agree, but some don't, and some only clash by way of a third.
pub const finds: List<Find> = [
  find(2, ["bone", "antler", "ivory"], 0, 9),
  find(2, ["bone", "antler"], 2, 5),
  find(3, ["antler", "ivory"], 5, 8),
  find(3, ["bone", "ivory"], 1, 7),
  find(2, ["bone", "antler", "ivory"], 6, 9),
  find(4, ["bone", "antler", "ivory"], 3, 8),
]

pub fn pick<T: Copy>(edit rng: Rng, choices: [T]) -> T { choices[rng.below(choices.size)] }

// Now and then, this is an edge that the fragment doesn't have.
fn random_side(edit rng: Rng) -> (Int, Int) {
  (1 + rng.below(finds.size), if rng.chance(0.03) { 5 } else { 1 + rng.below(3) })
}

fn random_attribution(edit rng: Rng) -> Attribution {
  certain = pick(edit rng, model.materials)
  materials = model.materials.filter(material => material == certain or rng.chance(0.6))
  earliest_year = rng.below(7)
  Attribution { materials, earliest_year, latest_year: min(earliest_year + rng.below(12), 9) }
}

// Returns an action, and a caller who may take it. Decisions are mostly aimed at a fit that's open
// to them, or few objects would ever form.
fn random_action(edit rng: Rng, register: Register) -> (Int, Action) {
  waiting = rng.choice(register.fit_ids(:proposed))
  confirmed = rng.choice(register.fit_ids(:confirmed))
  match rng.below(20) {
    0..=4 if waiting is some(id) => (officer_id, :decide(id, :confirm))
    5 if waiting is some(id) => (officer_id, :decide(id, :reject))
    6 if waiting is some(id) =>
      (register.fits[id - 1].proposed_by, :decide(id, pick(edit rng, model.Decision.all)))
    7 if confirmed is some(id) => (officer_id, :decide(id, :withdraw))
    8 if not register.fits.is_empty() =>
      (officer_id, :decide(1 + rng.below(register.fits.size), pick(edit rng, model.Decision.all)))
    9 if rng.choice(register.fits) is some(fit) =>
      (fit.proposed_by, :propose(Edges { one: fit.edges.other, other: fit.edges.one }))
    10..=12 => {
      at = rng.below(finds.size)
      Find { holder_id, attribution, .. } = register.finds[at]
      sent = if rng.chance(0.2) { attribution } else { random_attribution(edit rng) }
      (if rng.chance(0.35) { officer_id } else { holder_id }, :correct(at + 1, sent))
    }
    else => {
      (one, other) = (random_side(edit rng), random_side(edit rng))
      (finds[one.0 - 1].holder_id, :propose(Edges { one, other }))
    }
  }
}

// These are close together, so that there are ties, and differences on each side of a limit.
fn random_measuring(edit rng: Rng) -> (Int, Action) {
  side = random_side(edit rng)
  measurement = model.Measurement { length_mm: 40 + rng.below(6), thickness_mm: 5 + rng.below(3) }
  (finds[side.0 - 1].holder_id, :measure(side, if rng.chance(0.8) { measurement } else { none }))
}

// Returns callers and their actions. Some are taken by just anyone.
pub fn random_history(seed: u64) -> List<(Int, Action)> {
  var rng = random.new(seed), register = Register { finds }, history = List<(Int, Action)>()
  for step in 0..120 {
    (entitled, action) = if step % 3 == 0 {
      random_measuring(edit rng)
    } else {
      random_action(edit rng, register)
    }

    caller = if rng.chance(0.15) { 1 + rng.below(4) } else { entitled }
    _ = register.apply(caller, action)
    history.push((caller, action))
  }

  history
}

// There are few characters, so that searches often match. Most mean something in a pattern, or have
// another case. Each place has one that isn't a space.
pub fn random_place(edit rng: Rng, most_characters: Int) -> Text {
  visible: List<Str> = ["a", "A", "z", "Z", "é", "É", "%", "_", `\`, "|"]
  var characters = List.filled_by(rng.below(most_characters), _ => pick(edit rng, visible + [" "]))
  characters.insert(rng.below(characters.size + 1), pick(edit rng, visible))
  characters.join("")
}

test "a few random histories reach every outcome, a split, and an object with three holders" {
  var outcomes = Set<Outcome>(), has_split = false, most_holders = 0
  for seed in 0..8 {
    var register = Register { finds }
    for (caller, action) in random_history(u64(seed)) {
      count_before = register.objects().size
      outcomes.add(register.apply(caller, action))
      if register.objects().size > count_before { has_split = true }
      for object in register.objects() { most_holders = max(most_holders, object.holder_ids.size) }
    }
  }

  expect outcomes == Set.of(Outcome.all) and has_split and most_holders == 3
}
