import ./examples { rivals }

test "graphs that agree need no rounds" {
  expect plan(Graphs([], [])) == []
  expect plan(Graphs([1, 2], [1, 2])) == []
}

test "changes that can't loop share a round, and a node that agrees is left out" {
  expect plan(Graphs([1, 2, 3], [3, 3, 3])) == [[0, 1]]
}

test "a chain is reversed one node at a time" {
  expect plan(Graphs([1, 2, 3, 4], [4, 0, 1, 2])) == [[0], [1], [2], [3]]
  expect plan(Graphs([4, 0, 1, 2], [1, 2, 3, 4])) == [[3], [2], [1], [0]]
}

test "of two changes that only loop together, the lower node goes first" {
  expect plan(rivals()) == [[0, 1, 3], [2]]
}

test "a route is built from its end, and taken down from its start" {
  // The hop 4 means absent.
  expect plan(Graphs([4, 4, 4], [1, 2, 3])) == [[2], [1], [0]]
  expect plan(Graphs([1, 2, 3], [4, 4, 4])) == [[0], [1], [2]]
}

test "urgent nodes lead their round by their first mention, and win its ties" {
  graphs = rivals()
  expect plan(graphs, [2]) == [[2, 1, 3], [0]]
  expect plan(graphs, [3, 2, 3]) == [[3, 2, 1], [0]]
}

test "an urgent node that agrees is left out, and so is the destination" {
  expect plan(Graphs([1, 2, 3], [3, 3, 3]), [2, 3, 1]) == [[1, 0]]
}

test "an urgent change still waits until it's safe" {
  expect plan(Graphs([1, 2, 3, 4], [4, 0, 1, 2]), [3, 2]) == [[0], [1], [2], [3]]
}
