import ./examples { rivals }

test "a node can't turn toward a neighbor until that neighbor's change has landed" {
  // 0 -> 1 -> destination becomes 1 -> 0 -> destination.
  graphs = Graphs([1, 2], [2, 0])
  var search = Search(graphs)
  expect search.find_loop(graphs, [:waiting, :waiting], 0) is :safe(_)
  expect search.find_loop(graphs, [:waiting, :waiting], 1) == :loops([0, 1])
  expect search.find_loop(graphs, [:changing, :waiting], 1) == :loops([0, 1])
  expect search.find_loop(graphs, [:changed, :waiting], 1) is :safe(_)
}

test "two changes that are each safe alone can loop together" {
  graphs = rivals()
  var search = Search(graphs)
  expect search.find_loop(graphs, [:waiting, :waiting, :waiting, :waiting], each(0, 2)) is :safe(_)
  expect search.find_loop(graphs, [:changing, :waiting, :waiting, :waiting], 2)
    == :loops([3, 0, 1, 2])
}

test "a node that joins or leaves makes no loop" {
  // Node 0 is replaced by node 1.
  graphs = Graphs([2, 3], [3, 2])
  var search = Search(graphs)
  expect search.find_loop(graphs, [:waiting, :waiting], each(0, 1)) is :safe(_)
}
