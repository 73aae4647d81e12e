// Checks graphs that share one destination, and numbers their nodes as the other modules expect.
import ../reroute { BadGraph, Defect, Side }
import ./names { name_all, name_of, numbers_of }
import ./routes { all_arrive, find_cycle, has_no_repeats, is_graph }

part proofs/one_destination

// Whether `numbers` is the same graph as `hops`, with each node replaced by its position.
pub spec fn stands_for<Node: Key + Copy + Owned>(
  nodes: Set<Node>,
  numbers: [Size],
  hops: Map<Node, Node>,
) -> Bool {
  nodes.size == numbers.size + 1
    and (every node, _ in hops { nodes.has(node) })
    and every n in 0..numbers.size {
      numbers[n] < nodes.size
        and hops.get(nodes.key_at(n)) is some(hop)
        and hop == nodes.key_at(numbers[n])
    }
}

// Whether traffic that has arrived goes no further. A graph in numbers takes that for granted.
pub spec fn stays_at<Node: Key + Copy + Owned>(destination: Node, hops: Map<Node, Node>) -> Bool {
  if hops.get(destination) is some(hop) { hop == destination } else { true }
}

spec fn is_named_cycle<Node: Key + Copy + Owned>(
  destination: Node,
  hops: Map<Node, Node>,
  cycle: [Node],
) -> Bool {
  cycle.size > 0 and every at in 0..cycle.size {
    cycle[at] != destination
      and hops.get(cycle[at]) is some(hop)
      and hop == cycle[if at + 1 < cycle.size { at + 1 } else { 0 }]
  }
}

// Whether a graph really has this defect, given the nodes that it's required to have.
pub spec fn has_defect<Node: Key + Copy + Owned>(
  destination: Node,
  hops: Map<Node, Node>,
  required: [Node],
  defect: Defect<Node>,
) -> Bool {
  match defect {
    :no_next_hop(node) => node != destination
      and not hops.has(node)
      and (required.has(node) or any _, hop in hops { hop == node })
    :cycle(cycle) => is_named_cycle(destination, hops, cycle)
    :destination_forwards(node) =>
      node != destination and hops.get(destination) is some(hop) and hop == node
    :listed_destination_forwards(_, _) => false  // Only whole tables have this.
  }
}

pub spec fn has_no_defect<Node: Key + Copy + Owned>(
  destination: Node,
  hops: Map<Node, Node>,
  required: [Node],
) -> Bool {
  every defect: Defect<Node> { not has_defect(destination, hops, required, defect) }
}

// Returns every node that either graph gives a hop, and then the destination. A node's position is
// its number.
pub fn list_nodes<Node: Key + Copy + Owned>(
  destination: Node,
  old_hops: Map<Node, Node>,
  new_hops: Map<Node, Node>,
) -> Set<Node> {
  claim result.size > 0 and result.key_at(result.size - 1) == destination
  claim every node: Node {
    result.has(node) == (node == destination or old_hops.has(node) or new_hops.has(node))
  }

  claim if every node, _ in new_hops { node == destination or old_hops.has(node) } {
    result.keys() == old_hops.keys().filter(node => node != destination) + [destination]
  }

  var nodes = Set<Node>()
  spec var visited = 0
  for node, _ in old_hops {
    invariant 0 <= visited <= old_hops.size and _rest.keys() == old_hops.keys()[visited..]
    invariant nodes.keys() == old_hops.keys()[..visited].filter(n => n != destination)
    invariant every n: Node {
      nodes.has(n) == (n != destination and old_hops.has(n) and not _rest.has(n))
    }

    if node != destination { nodes.add(node) }
    spec visited += 1
  }

  spec old_nodes = nodes
  for node, _ in new_hops {
    invariant if every n, _ in new_hops { n == destination or old_hops.has(n) } {
      identical(nodes, old_nodes)
    }

    invariant every n: Node {
      nodes.has(n)
        == (n != destination and (old_hops.has(n) or (new_hops.has(n) and not _rest.has(n))))
    }

    if node != destination { nodes.add(node) }
  }

  nodes.add(destination)
  nodes
}

// Returns a graph in numbers, given what `list_nodes` returned.
pub fn number_hops<Node: Key + Copy + Owned>(
  nodes: Set<Node>,
  hops: Map<Node, Node>,
  side: Side,
) -> List<Size> fails BadGraph<Node> {
  proved require nodes.size > 0 and every node, _ in hops { nodes.has(node) }
  claim if succeeds {
    stands_for(nodes, result, hops) and is_graph(result) and all_arrive(result)
  }

  claim if succeeds { stays_at(nodes.key_at(nodes.size - 1), hops) }
  claim if succeeds {
    has_no_defect(nodes.key_at(nodes.size - 1), hops, nodes.keys())
  }

  claim if fails BadGraph { side: blamed, defect } {
    blamed == side and has_defect(nodes.key_at(nodes.size - 1), hops, nodes.keys(), defect)
  }

  claim if fails BadGraph { defect: :cycle(cycle), .. } { has_no_repeats(cycle) }

  count = nodes.size - 1
  destination = name_of(nodes, count)

  // Many tables mark the destination by pointing it at itself, which does no harm.
  if hops.get(destination) is some(hop) and hop != destination {
    fail BadGraph<Node> { side, defect: :destination_forwards(hop) }
  }

  var numbers = List<Size>()
  for number in 0..count {
    node = name_of(nodes, number)
    hop = hops.get(node) else fail BadGraph<Node> { side, defect: :no_next_hop(node) }
    numbers.push(nodes.position(hop) else fail BadGraph<Node> { side, defect: :no_next_hop(hop) })
  }

  if find_cycle(numbers) is some(cycle) {
    names = name_all(nodes, cycle)
    proof cycle_is_named(nodes, numbers, hops, cycle, names)
    fail BadGraph<Node> { side, defect: :cycle(names) }
  }

  prove every defect: Defect<Node> { not has_defect(destination, hops, nodes.keys(), defect) } by {
    if defect is :cycle(cycle) { named_cycle_never_arrives(nodes, numbers, hops, cycle) }
  }

  numbers
}
