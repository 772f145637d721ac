// An object is the fragments that confirmed fits connect. A lone fragment is an object too.
import json { Json }
import sql { Row }
import ./attribution { Attribution, Material }

// What the rules need to know about a fragment. Its find spot is no part of that.
pub data Piece is Row { id: Int, holder_id: Int, edge_count: Int, attribution: Attribution }

// An object goes by the number of its first fragment, so undoing a join restores the old numbers.
pub data Object is Json, Row {
  id: Int,
  attribution: Attribution,
  fragment_count: Int,
  holder_ids: Set<Int>,
}

pub spec fn all_allow(pieces: [Piece], material: Material, year: Int) -> Bool {
  every piece in pieces { piece.attribution.allows(material, year) }
}

// The object says all that's known from these pieces, and nothing more.
pub spec fn Object.describes(self, pieces: [Piece]) -> Bool {
  @fragment_count == pieces.size
    and (any piece in pieces { piece.id == @id })
    and (every piece in pieces { @id <= piece.id })
    and (every piece in pieces { @holder_ids.has(piece.holder_id) })
    and (every holder_id in @holder_ids {
      any piece in pieces { piece.holder_id == holder_id }
    })
    and every material: Material, year: Int {
      @attribution.allows(material, year) == all_allow(pieces, material, year)
    }
}

// Returns the object that the pieces make, or none if they can't be of one object.
pub fn assemble(pieces: [Piece]) -> Object? {
  claim if result is some(object) { object.describes(pieces) }
  claim every material: Material, year: Int {
    if not pieces.is_empty() and all_allow(pieces, material, year) { result is not none }
  }

  first = try pieces.min_by(piece => piece.id)
  var attribution = copy first.attribution
  for at, piece in pieces {
    invariant every material: Material, year: Int {
      attribution.allows(material, year)
        == (first.attribution.allows(material, year) and all_allow(pieces[..at], material, year))
    }

    attribution = try attribution.narrowed_by(piece.attribution)
  }

  holder_ids = Set.of(pieces.map(piece => piece.holder_id))
  Object { id: first.id, attribution, fragment_count: pieces.size, holder_ids }
}
