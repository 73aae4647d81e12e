// Checks graphs that each have their own destinations, and numbers their nodes as the other modules
// expect. Those know only one destination, so here that has no name, and each of the caller's
// destinations is a node that forwards to it.
import ../reroute { BadGraph, Side }
import ./names { name_all }
import ./routes { find_cycle }

// Returns each node once, in the order of its first mention. A node's position is its number.
pub fn list_mentioned<Node: Key + Copy + Owned>(
  old_destinations: [Node],
  old_hops: Map<Node, Node>,
  new_destinations: [Node],
  new_hops: Map<Node, Node>,
) -> Set<Node> {
  Set.of(old_hops.keys() + old_destinations + new_hops.keys() + new_destinations)
}

// Returns a graph in numbers, given what `list_mentioned` returned.
pub fn number_table<Node: Key + Copy + Owned>(
  nodes: Set<Node>,
  destinations: [Node],
  hops: Map<Node, Node>,
  side: Side,
) -> List<Size> fails BadGraph<Node> {
  ends = Set.of(destinations)
  for node in nodes {
    if ends.has(node) and hops.get(node) is some(hop) and hop != node {
      fail BadGraph<Node> { side, defect: :listed_destination_forwards(node, hop) }
    }
  }

  var numbers = List<Size>()
  for node in nodes {
    if ends.has(node) {
      numbers.push(nodes.size)
    } else if hops.get(node) is some(hop) {
      if not (hops.has(hop) or ends.has(hop)) {
        fail BadGraph<Node> { side, defect: :no_next_hop(hop) }
      }

      numbers.push(nodes.position(hop) else panic("every node that's present has a number"))
    } else {
      numbers.push(nodes.size + 1)
    }
  }

  if find_cycle(numbers) is some(cycle) {
    fail BadGraph<Node> { side, defect: :cycle(name_all(nodes, cycle)) }
  }

  numbers
}
