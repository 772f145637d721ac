// Which pieces stay together when a joint is undone.
import ./joints { Joint }
import ./objects { Piece }

// No joint leads out of the group.
spec fn is_whole(group: Set<Int>, joints: [Joint]) -> Bool {
  every joint in joints {
    group.has(joint.first.fragment_id) == group.has(joint.second.fragment_id)
  }
}

// Two fragments are connected if there's no way to part them without breaking a joint.
spec fn are_connected(joints: [Joint], one: Int, other: Int) -> Bool {
  every group: Set<Int> {
    if is_whole(group, joints) { group.has(one) == group.has(other) }
  }
}

spec fn is_between(joint: Joint, one: Int, other: Int) -> Bool {
  (joint.first.fragment_id == one and joint.second.fragment_id == other)
    or (joint.first.fragment_id == other and joint.second.fragment_id == one)
}

// Returns the fragments that each fragment touches.
fn neighbours_by_id(joints: [Joint]) -> Map<Int, List<Int>> {
  claim every id: Int, other: Int {
    (result.get(id) is some(neighbours) and neighbours.has(other))
      == any joint in joints { is_between(joint, id, other) }
  }

  var by_id = Map<Int, List<Int>>()
  for at, joint in joints {
    invariant every id: Int, other: Int {
      (by_id.get(id) is some(neighbours) and neighbours.has(other))
        == any earlier in joints[..at] { is_between(earlier, id, other) }
    }

    by_id.get_or_insert(joint.first.fragment_id, []).push(joint.second.fragment_id)
    by_id.get_or_insert(joint.second.fragment_id, []).push(joint.first.fragment_id)
  }

  by_id
}

fn connected_to(start: Int, joints: [Joint]) -> Set<Int> {
  claim result.has(start) and is_whole(result, joints)
  claim every id in result { are_connected(joints, start, id) }

  by_id = neighbours_by_id(joints)
  var found = Set.of([start]), waiting: List<Int> = [start]
  while waiting.pop() is some(next) {
    invariant found.has(start) and every id in waiting { found.has(id) }
    invariant every id in found { are_connected(joints, start, id) }
    invariant every id in found { waiting.has(id) or is_explored(id, by_id, found) }

    neighbours = by_id.get(next) else continue
    for at, neighbour in neighbours {
      invariant found.has(start) and found.has(next) and every id in waiting { found.has(id) }
      invariant every id in found { are_connected(joints, start, id) }
      invariant every id in found {
        id == next or waiting.has(id) or is_explored(id, by_id, found)
      }

      invariant every id in neighbours[..at] { found.has(id) }

      if found.add(neighbour) { waiting.push(neighbour) }
    }
  }

  found
}

spec fn is_explored(id: Int, by_id: Map<Int, List<Int>>, found: Set<Int>) -> Bool {
  every other: Int {
    if by_id.get(id) is some(neighbours) and neighbours.has(other) { found.has(other) }
  }
}

// The part has exactly the pieces that are connected to any one of its own, each as it was.
spec fn is_one_object(part: [Piece], pieces: [Piece], joints: [Joint]) -> Bool {
  not part.is_empty() and every one in part {
    every other: Piece {
      part.has(other) == (pieces.has(other) and are_connected(joints, one.id, other.id))
    }
  }
}

// Sorts the pieces into the parts that the joints hold together. Undoing a joint leaves two, unless
// others still connect its sides, as they do round the rim of a pot.
pub fn split(pieces: [Piece], joints: [Joint]) -> List<List<Piece>> {
  claim every part in result { is_one_object(part, pieces, joints) }

  // No piece is lost, or ends up in two parts.
  claim every piece in pieces { result.count(part => part.has(piece)) == 1 }

  var parts = List<List<Piece>>(), placed = Set<Int>()
  for at, next in pieces {
    invariant is_whole(placed, joints) and every piece in pieces[..at] { placed.has(piece.id) }
    invariant every part in parts { is_one_object(part, pieces, joints) }
    invariant every piece in pieces {
      parts.count(part => part.has(piece)) == if placed.has(piece.id) { 1 } else { 0 }
    }

    if placed.has(next.id) { continue }
    connected = connected_to(next.id, joints)
    parts.push(pieces.filter(piece => connected.has(piece.id)))
    placed.add_all(connected)
  }

  parts
}
