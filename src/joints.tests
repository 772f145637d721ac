import ./samples { joint, piece, sherd }

test "a fit needs an edge on each of two fragments" {
  pieces = [sherd(1), sherd(2)]
  expect join(pieces, [], joint((1, 1), (2, 4))).fragment_count == 2
  expect join(pieces, [], joint((1, 1), (1, 2))) fails :same_fragment
  expect join(pieces, [], joint((1, 1), (2, each(0, 5)))) fails :no_such_edge
  expect join(pieces, [], joint((3, 1), (2, 1))) fails :no_such_edge
}

test "an edge is taken whichever side of a fit it's on" {
  (pieces, confirmed) = ([sherd(1), sherd(2), sherd(3)], [joint((1, 1), (2, 1))])
  expect join(pieces, confirmed, joint((each(1, 2), 1), (3, 1))) fails :edge_taken
  expect join(pieces, confirmed, joint((3, 1), (each(1, 2), 1))) fails :edge_taken
  expect join(pieces, confirmed, joint((2, 2), (3, 1))).fragment_count == 3
}

test "two fragments may meet along more than one edge" {
  expect join([sherd(1), sherd(2)], [joint((1, 1), (2, 1))], joint((1, 2), (2, 2))).id == 1
}

test "a refusal says whether it's the material or the date" {
  fit = joint((1, 1), (2, 1))
  expect join([sherd(1), piece(2, [:glass], 1550, 1700)], [], fit) fails :no_common_material
  expect join([sherd(1), sherd(2, 1701, 1800)], [], fit) fails :no_common_date
  expect join([sherd(1), piece(2, [:glass], 1701, 1800)], [], fit) fails :no_common_material
}
