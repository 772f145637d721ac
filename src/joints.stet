// When two broken edges may be joined.
import json { Json }
import ./attribution { Material }
import ./objects { Object, Piece, all_allow }

pub data Edge { fragment_id: Int, number: Int }
pub Edge is Json { number as "edge" }

// Two edges that meet, or are said to.
pub data Joint is Json { first: Edge, second: Edge }

// A joint is the same either way round, and this is the way that it's stored.
pub fn Joint.with_lower_fragment_first(self) -> Joint {
  claim result.first.fragment_id <= result.second.fragment_id
  claim result == self or (result.first == @second and result.second == @first)

  if @first.fragment_id <= @second.fragment_id {
    self
  } else {
    Joint { first: @second, second: @first }
  }
}

pub table Refusal    | message: Literal {
  same_fragment      | "a fragment can't fit itself"
  no_such_edge       | "a fragment has no edge with that number"
  edge_taken         | "one of the edges already has a confirmed partner"
  no_common_material | "the object's fragments would have no material in common"
  no_common_date     | "the object's fragments would have no date in common"
}

spec fn Edge.is_on(self, pieces: [Piece]) -> Bool {
  any piece in pieces {
    piece.id == @fragment_id and 1 <= @number <= piece.edge_count
  }
}

spec fn Edge.partners(self, joints: [Joint]) -> Int {
  joints.count(joint => joint.first == self) + joints.count(joint => joint.second == self)
}

spec fn share_a_material(pieces: [Piece]) -> Bool {
  any material: Material {
    every piece in pieces { piece.attribution.materials.has(material) }
  }
}

spec fn share_a_year(pieces: [Piece]) -> Bool {
  any year: Int {
    every piece in pieces {
      piece.attribution.earliest_year <= year <= piece.attribution.latest_year
    }
  }
}

// Returns the object that a new joint would make. `pieces` and `confirmed` are all the fragments
// and joints of the objects on its two sides. Those are one object if the joint closes a ring.
pub fn join(pieces: [Piece], confirmed: [Joint], joint: Joint) -> Object fails Refusal {
  // No edge ever gets a second partner.
  claim every edge: Edge {
    if succeeds and edge.partners(confirmed) <= 1 { edge.partners(confirmed + [joint]) <= 1 }
  }

  claim if succeeds {
    result.describes(pieces)
      and joint.first.fragment_id != joint.second.fragment_id
      and joint.first.is_on(pieces)
      and joint.second.is_on(pieces)
      and joint.first.partners(confirmed) + joint.second.partners(confirmed) == 0
  }

  // A fit is only refused for a reason that's true.
  claim if fails :same_fragment { joint.first.fragment_id == joint.second.fragment_id }
  claim if fails :no_such_edge {
    not joint.first.is_on(pieces) or not joint.second.is_on(pieces)
  }

  claim if fails :edge_taken {
    joint.first.partners(confirmed) + joint.second.partners(confirmed) > 0
  }

  claim if fails :no_common_material { not share_a_material(pieces) }
  claim if fails :no_common_date { share_a_material(pieces) and not share_a_year(pieces) }

  if joint.first.fragment_id == joint.second.fragment_id { fail Refusal.same_fragment }
  if not has_edge(pieces, joint.first) or not has_edge(pieces, joint.second) {
    fail Refusal.no_such_edge
  }

  if is_taken(confirmed, joint.first) or is_taken(confirmed, joint.second) {
    fail Refusal.edge_taken
  }

  object_of(pieces)
}

fn has_edge(pieces: [Piece], edge: Edge) -> Bool {
  pieces.any(piece => piece.id == edge.fragment_id and 1 <= edge.number <= piece.edge_count)
}

fn is_taken(confirmed: [Joint], edge: Edge) -> Bool {
  confirmed.any(joint => joint.first == edge or joint.second == edge)
}

// Returns the object that the pieces make, after a join or a correction.
pub fn object_of(pieces: [Piece]) -> Object fails Refusal {
  require not pieces.is_empty()

  claim if succeeds { result.describes(pieces) }

  // A refusal names what's at fault, and if both are, the material.
  claim if not share_a_material(pieces) {
    fails :no_common_material
  } else if not share_a_year(pieces) {
    fails :no_common_date
  } else {
    succeeds
  }

  object = objects.assemble(pieces) else fail mismatch(pieces)

  // The object's own first material and year show that the pieces have some in common.
  spec common = object.attribution
  prove all_allow(pieces, common.materials.keys()[0], common.earliest_year)
  object
}

// Says why these pieces, which can't be of one object, can't be.
fn mismatch(pieces: [Piece]) -> Refusal {
  shares_material =
    Material.all.any(material => pieces.all(piece => piece.attribution.materials.has(material)))
  if shares_material { :no_common_date } else { :no_common_material }
}
