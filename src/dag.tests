test "each node comes after those that it points to" {
  expect Dag.of([[1, 2], [2], []]).order == [2, 1, 0]
  expect Dag.of([]).order.is_empty()
}

test "a numbering that's already in order is kept" {
  expect Dag.of([[], [], [1, 0], [], [0]]).order == [0, 1, 2, 3, 4]
}

test "a cycle is refused" {
  expect Dag.of([[1], [2], [1]]) fails Cycle { nodes: [1, 2] }
  expect Dag.of([[0]]) fails Cycle { nodes: [0] }
}

test "the cycle that's reported takes the short way round" {
  expect Dag.of([[1, 3], [2], [3], [0]]) fails Cycle { nodes: [0, 3] }
}

test "the cycle that's reported is a shortest one, even if the first node that's met isn't on it" {
  expect Dag.of([[1], [2], [3], [0, 4], [3]]) fails Cycle { nodes: [3, 4] }
}

// Node 0 reaches node 3 by two routes, and node 4 stands alone.
fn diamond() -> Dag {
  Dag.of([[1, 2], [3], [3], [], []]) catch _ { panic("it has no cycle") }
}

test "a node reaches others indirectly too" {
  expect diamond().reachable().map(set => set.list()) == [[1, 2, 3], [3], [3], [], []]
}

test "in the reversed graph, a node reaches those that reached it" {
  expect diamond().reversed().reachable().map(set => set.list()) == [[], [0], [0], [0, 1, 2], []]
}

test "the heaviest path goes by weight, and not by length" {
  expect diamond().heaviest_path([1, 2, 5, 1, 0]) == [0, 2, 3]
  expect diamond().heaviest_path([1, 2, 5, 1, 8]) == [4]
  expect Dag.of([]).heaviest_path([]).is_empty()
}
