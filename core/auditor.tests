import ./examples { rivals }

// The chain 0 -> 1 -> 2 is reversed, and node 3 stays as it is.
fn reversal() -> Graphs { Graphs([1, 2, 4, 0], [4, 0, 1, 0]) }

test "a sound plan passes, even with empty rounds" {
  expect audit(reversal(), [[0], [1], [2]]) is none
  expect audit(reversal(), [[], [0], [1], [], [2], []]) is none
}

test "a plan may wait longer than it has to" {
  expect audit(Graphs([1, 2, 3], [3, 3, 3]), [[1], [0]]) is none
}

test "each node that differs has to change exactly once, and no other" {
  expect audit(reversal(), [[0, 3], [1], [2]]) == :unchanged(3)
  expect audit(reversal(), [[4]]) == :unchanged(4)
  expect audit(reversal(), [[0, 0], [1], [2]]) == :repeated(0)
  expect audit(reversal(), [[0], [1], [2], [1]]) == :repeated(1)
  expect audit(reversal(), [[0], [1]]) == :omitted(2)
  expect audit(reversal(), []) == :omitted(0)
}

test "a loop is shown with just the changes that it needs" {
  expect audit(reversal(), [[0], [1, 2]])
    == :loops(Loop { round_index: 1, landed: [2], cycle: [1, 2] })
  expect audit(rivals(), [[0, 1, 3, 2]])
    == :loops(Loop { round_index: 0, landed: [0, 2], cycle: [3, 0, 1, 2] })
}

test "a stranding is shown with the first sender that hasn't turned away" {
  // Nodes 0, 1 and 2 send through node 3, which node 4 replaces. The hop 6 means absent.
  graphs = Graphs([3, 3, 3, 5, 6], [4, 4, 4, 6, 5])
  expect audit(graphs, [[4], [0, 1, 2], [3]]) is none
  expect audit(graphs, [[4, 2]])
    == :strands(Stranding { round_index: 0, entry: 2, sender: 2, absent: 4 })
  expect audit(graphs, [[4], [0], [2, 1, 3]])
    == :strands(Stranding { round_index: 2, entry: 3, sender: 1, absent: 3 })
}
