import reroute { BadGraph, Migration }
import ./helpers { migration }

test "a ring turns around one node at a time, and other changes don't wait for it" {
  ring = migration("a>b b>c c>gw x>a y>a", "a>gw b>a c>b x>c y>a")
  expect ring.plan() == [["a", "x"], ["b"], ["c"]]
}

test "there are no rounds if nothing differs" {
  expect migration("", "").plan() == []
  expect migration("a>b b>gw", "b>gw a>b").plan() == []
}

test "when two changes can't share a round, the earlier one in the old map goes first" {
  new_hops = "a>b b>gw c>d d>gw"
  expect migration("a>gw b>c c>gw d>a", new_hops).plan() == [["a", "b", "d"], ["c"]]
  expect migration("d>a c>gw b>c a>gw", new_hops).plan() == [["d", "c", "b"], ["a"]]
}

test "the destination may point at itself, but at no other node" {
  expect migration("gw>gw a>b b>gw", "a>gw b>gw").plan() == [["a"]]
  expect migration("a>gw", "a>gw gw>a") fails BadGraph {
    side: :new_graph,
    defect: :destination_forwards("a"),
  }
}

test "a graph that loops by itself is refused" {
  expect migration("a>a", "a>gw") fails BadGraph { side: :old_graph, defect: :cycle(["a"]) }
  expect migration("a>gw b>gw c>gw", "a>b b>c c>b") fails BadGraph {
    side: :new_graph,
    defect: :cycle(["b", "c"]),
  }
}

test "a graph with a dead end is refused" {
  expect migration("a>z", "a>gw") fails BadGraph { side: :old_graph, defect: :no_next_hop("z") }
  expect migration("a>gw", "a>z") fails BadGraph { side: :new_graph, defect: :no_next_hop("z") }
}

test "a node that's in only one graph is refused" {
  expect migration("a>gw", "a>gw b>a") fails BadGraph {
    side: :old_graph,
    defect: :no_next_hop("b"),
  }

  expect migration("a>gw b>a", "a>gw") fails BadGraph {
    side: :new_graph,
    defect: :no_next_hop("b"),
  }
}

test "the old graph's defect is reported before the new one's" {
  expect migration("a>a", "a>z") fails BadGraph { side: :old_graph, defect: :cycle(["a"]) }
}

test "one relay can replace another, if both are listed in both graphs" {
  relays = "retired>gw added>gw"
  expect migration("a>retired {relays}", "a>added {relays}").plan() == [["a"]]
}

data Port { rack: Int, slot: Int }

test "a node can be a record" {
  uplink = Port { rack: 0, slot: 0 }
  left = Port { rack: 1, slot: 0 }
  right = Port { rack: 1, slot: 1 }
  old_hops = Map.of_pairs([(left, uplink), (right, left)])
  new_hops = Map.of_pairs([(left, right), (right, uplink)])
  expect Migration(uplink, old_hops, new_hops).plan() == [[right], [left]]
}

// If each search ran on to the destination, this would take minutes.
test "local changes along a very long chain are planned and audited in time" {
  size = 300_000
  var old_hops = Map<Int, Int>(), new_hops = Map<Int, Int>()
  for node in 1..=size {
    old_hops[node] = node - 1
    new_hops[node] = if node % 2 == 1 { node + 1 } else { max(node - 3, 0) }
  }

  swaps = Migration(0, old_hops, new_hops)
  rounds = swaps.plan()
  expect rounds.map(round => round.size) == [size / 2, size / 2]
  expect swaps.audit(rounds) is none
}
