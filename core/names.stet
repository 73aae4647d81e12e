// Checks the caller's graphs, and numbers their nodes as the other modules expect.
import ../reroute { BadGraph, Defect, Flaw, Loop, Side, Stranding }
import ./routes { all_arrive, find_cycle, has_no_repeats, is_graph }

part proofs/names

// Whether `numbers` is the same graph as `hops`, with each node replaced by its position.
pub spec fn stands_for<Node: Key + Copy + Owned>(
  nodes: Set<Node>,
  numbers: [Size],
  hops: Map<Node, Node>,
) -> Bool {
  nodes.size == numbers.size + 1
    and (every node, _ in hops { nodes.has(node) })
    and every n in 0..numbers.size {
      numbers[n] < nodes.size
        and hops.get(nodes.key_at(n)) is some(hop)
        and hop == nodes.key_at(numbers[n])
    }
}

// Whether traffic that has arrived goes no further. A graph in numbers takes that for granted.
pub spec fn stays_at<Node: Key + Copy + Owned>(destination: Node, hops: Map<Node, Node>) -> Bool {
  if hops.get(destination) is some(hop) { hop == destination } else { true }
}

// A name that's unknown gets a number that no node has.
pub spec fn number_of<Node: Key + Copy + Owned>(nodes: Set<Node>, name: Node) -> Size {
  Size(nodes.position(name) else nodes.size)
}

pub spec fn numbers_of<Node: Key + Copy + Owned>(nodes: Set<Node>, names: [Node]) -> [Size] {
  names.map(name => number_of(nodes, name))
}

pub spec fn knows_all<Node: Key + Copy + Owned>(nodes: Set<Node>, rounds: [List<Node>]) -> Bool {
  every round in rounds {
    every name in round { nodes.has(name) }
  }
}

// Whether this is the first name in the plan that isn't a node.
pub spec fn is_first_unknown<Node: Key + Copy + Owned>(
  nodes: Set<Node>,
  rounds: [List<Node>],
  name: Node,
) -> Bool {
  not nodes.has(name) and any r in 0..rounds.size {
    knows_all(nodes, rounds[..r]) and any at in 0..rounds[r].size {
      rounds[r][at] == name and every earlier in rounds[r][..at] { nodes.has(earlier) }
    }
  }
}

spec fn is_named_cycle<Node: Key + Copy + Owned>(
  destination: Node,
  hops: Map<Node, Node>,
  cycle: [Node],
) -> Bool {
  cycle.size > 0 and every at in 0..cycle.size {
    cycle[at] != destination
      and hops.get(cycle[at]) is some(hop)
      and hop == cycle[if at + 1 < cycle.size { at + 1 } else { 0 }]
  }
}

// Whether a graph really has this defect, given the nodes that it's required to have.
pub spec fn has_defect<Node: Key + Copy + Owned>(
  destination: Node,
  hops: Map<Node, Node>,
  required: [Node],
  defect: Defect<Node>,
) -> Bool {
  match defect {
    :no_next_hop(node) => node != destination
      and not hops.has(node)
      and (required.has(node) or any _, hop in hops { hop == node })
    :cycle(cycle) => is_named_cycle(destination, hops, cycle)
    :destination_forwards(node) =>
      node != destination and hops.get(destination) is some(hop) and hop == node
    :listed_destination_forwards(_, _) => false  // Only whole tables have this.
  }
}

pub spec fn has_no_defect<Node: Key + Copy + Owned>(
  destination: Node,
  hops: Map<Node, Node>,
  required: [Node],
) -> Bool {
  every defect: Defect<Node> { not has_defect(destination, hops, required, defect) }
}

// Returns every node that either graph gives a hop, and then the destination. A node's position is
// its number.
pub fn list_nodes<Node: Key + Copy + Owned>(
  destination: Node,
  old_hops: Map<Node, Node>,
  new_hops: Map<Node, Node>,
) -> Set<Node> {
  claim result.size > 0 and result.key_at(result.size - 1) == destination
  claim every node: Node {
    result.has(node) == (node == destination or old_hops.has(node) or new_hops.has(node))
  }

  claim if every node, _ in new_hops { node == destination or old_hops.has(node) } {
    result.keys() == old_hops.keys().filter(node => node != destination) + [destination]
  }

  var nodes = Set<Node>()
  spec var visited = 0
  for node, _ in old_hops {
    invariant 0 <= visited <= old_hops.size and _rest.keys() == old_hops.keys()[visited..]
    invariant nodes.keys() == old_hops.keys()[..visited].filter(n => n != destination)
    invariant every n: Node {
      nodes.has(n) == (n != destination and old_hops.has(n) and not _rest.has(n))
    }

    if node != destination { nodes.add(node) }
    spec visited += 1
  }

  spec old_nodes = nodes
  for node, _ in new_hops {
    invariant if every n, _ in new_hops { n == destination or old_hops.has(n) } {
      identical(nodes, old_nodes)
    }

    invariant every n: Node {
      nodes.has(n)
        == (n != destination and (old_hops.has(n) or (new_hops.has(n) and not _rest.has(n))))
    }

    if node != destination { nodes.add(node) }
  }

  nodes.add(destination)
  nodes
}

// Returns a graph in numbers, given what `list_nodes` returned.
pub fn number_hops<Node: Key + Copy + Owned>(
  nodes: Set<Node>,
  hops: Map<Node, Node>,
  side: Side,
) -> List<Size> fails BadGraph<Node> {
  proved require nodes.size > 0 and every node, _ in hops { nodes.has(node) }
  claim if succeeds {
    stands_for(nodes, result, hops) and is_graph(result) and all_arrive(result)
  }

  claim if succeeds { stays_at(nodes.key_at(nodes.size - 1), hops) }
  claim if succeeds {
    has_no_defect(nodes.key_at(nodes.size - 1), hops, nodes.keys())
  }

  claim if fails BadGraph { side: blamed, defect } {
    blamed == side and has_defect(nodes.key_at(nodes.size - 1), hops, nodes.keys(), defect)
  }

  claim if fails BadGraph { defect: :cycle(cycle), .. } { has_no_repeats(cycle) }

  count = nodes.size - 1
  destination = name_of(nodes, count)

  // Many tables mark the destination by pointing it at itself, which does no harm.
  if hops.get(destination) is some(hop) and hop != destination {
    fail BadGraph<Node> { side, defect: :destination_forwards(hop) }
  }

  var numbers = List<Size>()
  for number in 0..count {
    node = name_of(nodes, number)
    hop = hops.get(node) else fail BadGraph<Node> { side, defect: :no_next_hop(node) }
    numbers.push(nodes.position(hop) else fail BadGraph<Node> { side, defect: :no_next_hop(hop) })
  }

  if find_cycle(numbers) is some(cycle) {
    fail BadGraph<Node> { side, defect: :cycle(name_all(nodes, cycle)) }
  }

  prove every defect: Defect<Node> { not has_defect(destination, hops, nodes.keys(), defect) } by {
    if defect is :cycle(cycle) { named_cycle_never_arrives(nodes, numbers, hops, cycle) }
  }

  numbers
}

// A caller's release checks generic code again without its `proved require` lines, and refuses an
// index that needs one. So this tests the number, though that's proved never to fail.
pub fn name_of<Node: Key + Copy + Owned>(nodes: Set<Node>, number: Int) -> read Node {
  proved require 0 <= number < nodes.size
  claim result == nodes.key_at(number)
  claim never panics

  if not (0 <= number < nodes.size) { panic("every number is a node's position") }
  nodes.key_at(number)
}

pub fn name_all<Node: Key + Copy + Owned>(nodes: Set<Node>, numbers: [Size]) -> List<Node> {
  proved require every number in numbers { number < nodes.size }
  claim numbers_of(nodes, result) == numbers

  numbers.map(number => copy name_of(nodes, number))
}

pub spec fn is_below(flaw: Flaw<Size>, limit: Int) -> Bool {
  match flaw {
    :unknown(n) | :unchanged(n) | :repeated(n) | :omitted(n) => n < limit
    :loops(state) => (every n in state.landed { n < limit })
      and every n in state.cycle { n < limit }
    :strands(state) => state.entry < limit and state.sender < limit and state.absent < limit
  }
}

pub spec fn number_flaw<Node: Key + Copy + Owned>(
  nodes: Set<Node>,
  flaw: Flaw<Node>,
) -> Flaw<Size> {
  match flaw {
    :unknown(name) => :unknown(number_of(nodes, name))
    :unchanged(name) => :unchanged(number_of(nodes, name))
    :repeated(name) => :repeated(number_of(nodes, name))
    :omitted(name) => :omitted(number_of(nodes, name))
    :loops(Loop { round_index, landed, cycle }) => :loops(Loop {
      round_index,
      landed: numbers_of(nodes, landed),
      cycle: numbers_of(nodes, cycle),
    })
    :strands(Stranding { round_index, entry, sender, absent }) => :strands(Stranding {
      round_index,
      entry: number_of(nodes, entry),
      sender: number_of(nodes, sender),
      absent: number_of(nodes, absent),
    })
  }
}

pub fn name_flaw<Node: Key + Copy + Owned>(nodes: Set<Node>, flaw: Flaw<Size>) -> Flaw<Node> {
  proved require is_below(flaw, nodes.size)
  claim number_flaw(nodes, result) == flaw

  match flaw {
    :unknown(number) => :unknown(name_of(nodes, number))
    :unchanged(number) => :unchanged(name_of(nodes, number))
    :repeated(number) => :repeated(name_of(nodes, number))
    :omitted(number) => :omitted(name_of(nodes, number))
    :loops(Loop { round_index, landed, cycle }) =>
      :loops(Loop { round_index, landed: name_all(nodes, landed), cycle: name_all(nodes, cycle) })
    :strands(Stranding { round_index, entry, sender, absent }) => :strands(Stranding<Node> {
      round_index,
      entry: name_of(nodes, entry),
      sender: name_of(nodes, sender),
      absent: name_of(nodes, absent),
    })
  }
}
