part of proved

proof fn safe_rounds_deliver<Node: Key + Copy + Owned>(
  nodes: Set<Node>,
  graphs: Graphs,
  old_hops: Map<Node, Node>,
  new_hops: Map<Node, Node>,
  rounds: [List<Node>],
) {
  spec numbered = rounds.map(round => numbers_of(nodes, round))

  require stands_for(nodes, graphs.old_hops, old_hops), stands_for(nodes, graphs.new_hops, new_hops)
  require every_round_is_safe(graphs, numbered)

  claim always_delivers(nodes.key_at(graphs.node_count()), old_hops, new_hops, rounds)

  prove every r in 0..rounds.size {
    every hops: Map<Node, Node> {
      if is_partial_state(old_hops, new_hops, rounds[..r], rounds[r], hops) {
        every node, _ in old_hops { reaches(nodes.key_at(graphs.node_count()), hops, node) }
      }
    }
  } by {
    safe_state_delivers(nodes, graphs, old_hops, new_hops, rounds[..r], rounds[r], hops)
  }
}

proof fn safe_state_delivers<Node: Key + Copy + Owned>(
  nodes: Set<Node>,
  graphs: Graphs,
  old_hops: Map<Node, Node>,
  new_hops: Map<Node, Node>,
  earlier: [List<Node>],
  round: [Node],
  hops: Map<Node, Node>,
) {
  spec numbered = earlier.map(landed => numbers_of(nodes, landed))
  spec stages = stages_during(graphs, numbered, numbers_of(nodes, round))

  require stands_for(nodes, graphs.old_hops, old_hops), stands_for(nodes, graphs.new_hops, new_hops)
  require rollout.is_safe(graphs, stages),
    is_partial_state(old_hops, new_hops, earlier, round, hops)

  claim every node, _ in old_hops { reaches(nodes.key_at(graphs.node_count()), hops, node) }

  numbers = range_list(0, graphs.node_count()).map(n => hop_number(nodes, hops, n))
  prove every n in 0..numbers.size { rollout.may_step(graphs, stages, n, numbers[n]) } by {
    changed_by_name(nodes, earlier, n)
  }

  prove follows(nodes, numbers, hops)
  prove every node, _ in old_hops { reaches(nodes.key_at(numbers.size), hops, node) } by {
    prove every steps: Steps {
      if arrives_within(numbers, number_of(nodes, node), steps.count) {
        reaches_within(nodes.key_at(numbers.size), hops, node, steps.count)
      }
    } by {
      arrives_by_name(nodes, numbers, hops, number_of(nodes, node), steps.count)
    }

    prove routes.arrives(numbers, number_of(nodes, node))
  }
}

spec fn hop_number<Node: Key + Copy + Owned>(
  nodes: Set<Node>,
  hops: Map<Node, Node>,
  n: Int,
) -> Size {
  if 0 <= n < nodes.size and hops.get(nodes.key_at(n)) is some(hop) {
    number_of(nodes, hop)
  } else {
    0
  }
}

spec fn follows<Node: Key + Copy + Owned>(
  nodes: Set<Node>,
  numbers: [Size],
  hops: Map<Node, Node>,
) -> Bool {
  nodes.size == numbers.size + 1 and every n in 0..numbers.size {
    numbers[n] < nodes.size
      and hops.get(nodes.key_at(n)) is some(hop)
      and hop == nodes.key_at(numbers[n])
  }
}

proof fn changed_by_name<Node: Key + Copy + Owned>(nodes: Set<Node>, rounds: [List<Node>], n: Int) {
  require 0 <= n < nodes.size

  spec times = times_changed(rounds.map(round => numbers_of(nodes, round)), n)

  claim times >= 0 and (times > 0) == rounds.any(round => round.has(nodes.key_at(n)))
}

proof fn arrives_by_name<Node: Key + Copy + Owned>(
  nodes: Set<Node>,
  numbers: [Size],
  hops: Map<Node, Node>,
  n: Int,
  steps: Int,
) {
  require follows(nodes, numbers, hops), 0 <= n < nodes.size, arrives_within(numbers, n, steps)
  claim reaches_within(nodes.key_at(numbers.size), hops, nodes.key_at(n), steps)
  decreases max(steps, 0)

  if n < numbers.size { arrives_by_name(nodes, numbers, hops, numbers[n], steps - 1) }
}
