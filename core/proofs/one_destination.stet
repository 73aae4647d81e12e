part of one_destination

proof fn cycle_is_named<Node: Key + Copy + Owned>(
  nodes: Set<Node>,
  numbers: [Size],
  hops: Map<Node, Node>,
  cycle: [Size],
  names: [Node],
) {
  require stands_for(nodes, numbers, hops)
  require routes.is_cycle(numbers, cycle), has_no_repeats(cycle), numbers_of(nodes, names) == cycle
  claim is_named_cycle(nodes.key_at(routes.destination_for(numbers.size)), hops, names)
  claim has_no_repeats(names)
}

proof fn named_cycle_never_arrives<Node: Key + Copy + Owned>(
  nodes: Set<Node>,
  numbers: [Size],
  hops: Map<Node, Node>,
  cycle: [Node],
) {
  require stands_for(nodes, numbers, hops)

  spec destination = nodes.key_at(routes.destination_for(numbers.size))
  claim if is_named_cycle(destination, hops, cycle) { not all_arrive(numbers) }

  if is_named_cycle(destination, hops, cycle) {
    routes.cycle_never_arrives(numbers, numbers_of(nodes, cycle))
  }
}
