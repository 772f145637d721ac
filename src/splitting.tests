import ./samples { joint, sherd }

// Splits an object of the pieces 1 to 4.
fn ids_of_parts(joints: [Joint]) -> List<List<Int>> {
  split([1, 2, 3, 4].map(id => sherd(id)), joints).map(part => part.map(piece => piece.id))
}

test "a chain comes apart wherever a joint is missing" {
  (left, middle, right) = (joint((1, 1), (2, 2)), joint((2, 1), (3, 2)), joint((4, 2), (3, 1)))
  expect ids_of_parts([right, left, middle]) == [[1, 2, 3, 4]]
  expect ids_of_parts([left, right]) == [[1, 2], [3, 4]]
  expect ids_of_parts([right, middle]) == [[1], [2, 3, 4]]
  expect ids_of_parts([]) == [[1], [2], [3], [4]]
}

test "a ring is one part" {
  ring = [joint((1, 1), (3, 2)), joint((3, 1), (4, 2)), joint((4, 1), (1, 2))]
  expect ids_of_parts(ring) == [[1, 3, 4], [2]]
}
