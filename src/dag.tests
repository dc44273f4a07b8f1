test "each node comes after those that it points to" {
  expect Dag.of([[1, 2], [2], []]).order == [2, 1, 0]
  expect Dag.of([]).order.is_empty()
}

test "a numbering that's already in order is kept" {
  expect Dag.of([[], [], [1, 0], [], [0]]).order == [0, 1, 2, 3, 4]
}

test "a cycle is refused" {
  expect Dag.of([[1], [2], [1]]) fails Cycle { nodes: [1, 2] }
  expect Dag.of([[0]]) fails Cycle { nodes: [0] }
}

test "the cycle that's reported takes the short way round" {
  expect Dag.of([[1, 3], [2], [3], [0]]) fails Cycle { nodes: [0, 3] }
}
