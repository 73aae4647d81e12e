const destination = 3
const absent = 4

// Node 0 sends through node 1, which node 2 replaces.
fn replacement() -> Graphs { Graphs([1, destination, absent], [2, absent, destination]) }

test "a node can't turn toward one that's joining until that has landed" {
  graphs = replacement()
  var senders = Senders(graphs)
  expect not senders.could_strand(graphs, [:waiting, :waiting, :waiting], 2)
  expect senders.could_strand(graphs, [:waiting, :waiting, each(:waiting, :changing)], 0)
  senders.land(graphs, [:waiting, :waiting, :changing], 2)
  expect not senders.could_strand(graphs, [:waiting, :waiting, :changed], 0)
}

test "a node can't leave until the last of its senders has turned away" {
  graphs = Graphs([2, 2, destination], [destination, destination, absent])
  var senders = Senders(graphs)
  expect senders.could_strand(graphs, [:changing, :changing, :waiting], 2)
  senders.land(graphs, [:changing, :changing, :waiting], 0)
  expect senders.could_strand(graphs, [:changed, :changing, :waiting], 2)
  senders.land(graphs, [:changed, :changing, :waiting], 1)
  expect not senders.could_strand(graphs, [:changed, :changed, :waiting], 2)
}
