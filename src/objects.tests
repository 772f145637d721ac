import ./samples { piece, sherd }

test "each piece narrows the object's materials and dates" {
  pieces = [
    piece(7, [:earthenware, :stoneware], 1500, 1650),
    piece(4, [:stoneware, :porcelain, :earthenware], 1600, 1800),
    piece(5, [:stoneware, :porcelain], 1550, 1700),
  ]

  expect assemble(pieces) == Object {
    id: 4,
    attribution: sherd(4, 1600, 1650).attribution,
    fragment_count: 3,
    holder_ids: Set.of([2, 3]),
  }
}

test "one year in common is enough" {
  expect assemble([sherd(1, -50, 43), sherd(2, 43, 410)])?.attribution
    == sherd(1, 43, 43).attribution
  expect assemble([sherd(1, -50, 42), sherd(2, 43, 410)]) is none
}

test "it isn't enough for each pair to share a material" {
  expect assemble([
    piece(1, [:bone, :antler], 900, 1100),
    piece(2, [:antler, :ivory], 900, 1100),
    piece(3, [:ivory, :bone], 900, 1100),
  ]) is none
}

expect assemble([]) is none
