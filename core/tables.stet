// Checks graphs that each have their own destinations, and numbers their nodes as the other modules
// expect. Those know only one destination, so here that has no name, and each of the caller's
// destinations is a node that forwards to it.
//
// `stet prove` lists this file's invariants as not proved, "since this program doesn't build their
// code". That does no harm. The program is demo/main.stet, which makes no whole tables, and the
// same run proves them for proved.stet, which does.
import ../reroute { BadGraph, Defect, Side }
import ./names { name_all, name_of, number_of, numbers_of }
import ./routes {
  absence_for, absent_hop, all_arrive, destination_hop, destination_for, find_cycle, has_no_repeats,
  is_cycle, is_graph,
}

part proofs/tables

pub spec fn is_present<Node: Key + Copy + Owned>(
  destinations: [Node],
  hops: Map<Node, Node>,
  node: Node,
) -> Bool {
  destinations.has(node) or hops.has(node)
}

// Whether `numbers` is the same graph as the table, with each node replaced by its position.
pub spec fn stands_for_table<Node: Key + Copy + Owned>(
  nodes: Set<Node>,
  numbers: [Size],
  destinations: [Node],
  hops: Map<Node, Node>,
) -> Bool {
  nodes.size == numbers.size
    and (every node: Node { nodes.has(node) or not is_present(destinations, hops, node) })
    and every n in 0..numbers.size { is_entry(nodes, destinations, hops, n, numbers[n]) }
}

spec fn is_entry<Node: Key + Copy + Owned>(
  nodes: Set<Node>,
  destinations: [Node],
  hops: Map<Node, Node>,
  n: Int,
  number: Size,
) -> Bool {
  if not (0 <= n < nodes.size) { return false }
  if destinations.has(nodes.key_at(n)) { return number == destination_for(nodes.size) }
  hop = hops.get(nodes.key_at(n)) else return number == absence_for(nodes.size)
  number < nodes.size and nodes.key_at(number) == hop
}

spec fn is_table_cycle<Node: Key + Copy + Owned>(
  destinations: [Node],
  hops: Map<Node, Node>,
  cycle: [Node],
) -> Bool {
  cycle.size > 0 and every at in 0..cycle.size {
    not destinations.has(cycle[at])
      and hops.get(cycle[at]) is some(hop)
      and hop == cycle[if at + 1 < cycle.size { at + 1 } else { 0 }]
  }
}

// Whether a table really has this defect.
pub spec fn table_has_defect<Node: Key + Copy + Owned>(
  destinations: [Node],
  hops: Map<Node, Node>,
  defect: Defect<Node>,
) -> Bool {
  match defect {
    :no_next_hop(node) => not is_present(destinations, hops, node)
      and any _, hop in hops { hop == node }
    :cycle(cycle) => is_table_cycle(destinations, hops, cycle)
    :destination_forwards(_) => false  // A table's destination has to be named.
    :listed_destination_forwards(node, next) =>
      destinations.has(node) and next != node and hops.get(node) is some(hop) and hop == next
  }
}

pub spec fn table_has_no_defect<Node: Key + Copy + Owned>(
  destinations: [Node],
  hops: Map<Node, Node>,
) -> Bool {
  every defect: Defect<Node> { not table_has_defect(destinations, hops, defect) }
}

// The names without those that have come before.
pub spec fn first_mentions<Node: Key + Copy + Owned>(names: [Node]) -> [Node] {
  last = names.last() else return []
  before = names[..names.size - 1]
  if before.has(last) { first_mentions(before) } else { first_mentions(before) + [last] }
}

// Returns each node once, in the order of its first mention. A node's position is its number.
pub fn list_mentioned<Node: Key + Copy + Owned>(mentions: [Node]) -> Set<Node> {
  claim result.keys() == first_mentions(mentions)
  claim every node: Node { result.has(node) == mentions.has(node) }

  var nodes = Set<Node>()
  for at, node in mentions {
    invariant every n: Node { nodes.has(n) == mentions[..at].has(n) }

    nodes.add(node)
  }

  nodes
}

// Returns a graph in numbers, given what `list_mentioned` returned.
pub fn number_table<Node: Key + Copy + Owned>(
  nodes: Set<Node>,
  destinations: [Node],
  hops: Map<Node, Node>,
  side: Side,
) -> List<Size> fails BadGraph<Node> {
  proved require every node: Node { nodes.has(node) or not is_present(destinations, hops, node) }
  claim if succeeds {
    stands_for_table(nodes, result, destinations, hops) and is_graph(result) and all_arrive(result)
  }

  claim if succeeds { table_has_no_defect(destinations, hops) }
  claim if fails BadGraph { side: blamed, defect } {
    blamed == side and table_has_defect(destinations, hops, defect)
  }

  claim if fails BadGraph { defect: :cycle(cycle), .. } { has_no_repeats(cycle) }

  ends = Set.of(destinations)
  for n in 0..nodes.size {
    node = name_of(nodes, n)
    if ends.has(node) and hops.get(node) is some(hop) and hop != node {
      fail BadGraph<Node> { side, defect: :listed_destination_forwards(node, hop) }
    }
  }

  var numbers = List<Size>()
  for n in 0..nodes.size {
    invariant numbers.size == n and every earlier in 0..n {
      is_entry(nodes, destinations, hops, earlier, numbers[earlier])
        and (numbers[earlier] >= nodes.size
          or is_present(destinations, hops, nodes.key_at(numbers[earlier])))
    }

    node = name_of(nodes, n)
    if ends.has(node) {
      numbers.push(destination_hop(nodes.size))
    } else if hops.get(node) is some(hop) {
      if not (hops.has(hop) or ends.has(hop)) {
        fail BadGraph<Node> { side, defect: :no_next_hop(hop) }
      }

      numbers.push(nodes.position(hop) else panic("every node that's present has a number"))
    } else {
      numbers.push(absent_hop(nodes.size))
    }
  }

  if find_cycle(numbers) is some(cycle) {
    names = name_all(nodes, cycle)
    proof cycle_is_named(nodes, numbers, destinations, hops, cycle, names)
    fail BadGraph<Node> { side, defect: :cycle(names) }
  }

  proof sound_table_has_no_defect(nodes, numbers, destinations, hops)
  numbers
}
