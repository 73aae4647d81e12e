part of tables

// Whether this is a destination that forwards to another node.
spec fn is_leaky<Node: Key + Copy + Owned>(
  destinations: [Node],
  hops: Map<Node, Node>,
  node: Node,
) -> Bool {
  destinations.has(node) and hops.get(node) is some(hop) and hop != node
}

proof fn cycle_is_named<Node: Key + Copy + Owned>(
  nodes: Set<Node>,
  numbers: [Size],
  destinations: [Node],
  hops: Map<Node, Node>,
  cycle: [Size],
  names: [Node],
) {
  require stands_for_table(nodes, numbers, destinations, hops)
  require is_cycle(numbers, cycle), has_no_repeats(cycle), numbers_of(nodes, names) == cycle
  claim is_table_cycle(destinations, hops, names) and has_no_repeats(names)

  prove every at in 0..names.size { names[at] == nodes.key_at(cycle[at]) }
}

proof fn sound_table_has_no_defect<Node: Key + Copy + Owned>(
  nodes: Set<Node>,
  numbers: [Size],
  destinations: [Node],
  hops: Map<Node, Node>,
) {
  require stands_for_table(nodes, numbers, destinations, hops), all_arrive(numbers)
  require every n in 0..nodes.size { not is_leaky(destinations, hops, nodes.key_at(n)) }
  claim table_has_no_defect(destinations, hops)

  routes.dead_ends_never_arrive(numbers)
  prove every defect: Defect<Node> { not table_has_defect(destinations, hops, defect) } by {
    if defect is :cycle(cycle) and is_table_cycle(destinations, hops, cycle) {
      routes.cycle_never_arrives(numbers, numbers_of(nodes, cycle))
    }
  }
}
