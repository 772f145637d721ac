// Values for the tests of the rules.
import ./attribution { Attribution, Material, Year }
import ./joints { Edge, Joint }
import ./objects { Piece }

// A piece with four edges. Searcher 2 holds the even numbers, and searcher 3 the odd ones.
pub fn piece(id: Int, materials: [Material], earliest_year: Year, latest_year: Year) -> Piece {
  attribution = Attribution { materials: Set.of(materials), earliest_year, latest_year }
  Piece { id, holder_id: 2 + id % 2, edge_count: 4, attribution }
}

pub fn sherd(id: Int, earliest_year: Year = 1550, latest_year: Year = 1700) -> Piece {
  piece(id, [:stoneware], earliest_year, latest_year)
}

// Each side is a fragment's id and an edge's number.
pub fn joint(first: (Int, Int), second: (Int, Int)) -> Joint {
  Joint {
    first: Edge { fragment_id: first.0, number: first.1 },
    second: Edge { fragment_id: second.0, number: second.1 },
  }
}
