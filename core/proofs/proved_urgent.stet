part of proved

import ../planner { every_round_is_in_order, with_only_lower }
import ../rollout { can_occur }

proof fn same_changes_by_name<Node: Key + Copy + Owned>(
  nodes: Set<Node>,
  graphs: Graphs,
  usual: [List<Node>],
  rounds: [List<Node>],
) {
  require graphs.node_count() <= nodes.size
  require changes_each_once(graphs, usual.map(round => numbers_of(nodes, round)))
  require changes_each_once(graphs, rounds.map(round => numbers_of(nodes, round)))
  claim has_same_changes(usual, rounds)

  prove every node: Node { times_listed(rounds, node) == times_listed(usual, node) } by {
    times_by_name(nodes, graphs, usual, node)
    times_by_name(nodes, graphs, rounds, node)  // The count is the same for both plans.
  }
}

proof fn times_by_name<Node: Key + Copy + Owned>(
  nodes: Set<Node>,
  graphs: Graphs,
  rounds: [List<Node>],
  node: Node,
) {
  spec n = number_of(nodes, node)

  require graphs.node_count() <= nodes.size
  require changes_each_once(graphs, rounds.map(round => numbers_of(nodes, round)))

  claim times_listed(rounds, node)
    == if n < graphs.node_count() and graphs.old_hops[n] != graphs.new_hops[n] { 1 } else { 0 }

  if n < graphs.node_count() { counted_by_name(nodes, rounds, node) }
}

proof fn urgent_lead_by_name<Node: Key + Copy + Owned>(
  nodes: Set<Node>,
  graphs: Graphs,
  urgent: [Node],
  rounds: [List<Node>],
) {
  require every node in urgent { nodes.has(node) }
  require every_round_is_in_order(
    graphs,
    numbers_of(nodes, urgent),
    rounds.map(round => numbers_of(nodes, round)),
  )
  claim every round in rounds { urgent_lead(urgent, round) }

  prove every r in 0..rounds.size { urgent_lead(urgent, rounds[r]) }
}

proof fn urgent_go_first_by_name<Node: Key + Copy + Owned>(
  nodes: Set<Node>,
  graphs: Graphs,
  urgent: [Node],
  rounds: [List<Node>],
) {
  spec numbered = rounds.map(round => numbers_of(nodes, round))
  spec numbers = numbers_of(nodes, urgent)

  require every_round_is_in_order(graphs, numbers, numbered), changes_each_once(graphs, numbered)

  claim if is_safe(graphs, stages_during(graphs, [], numbers)) {
    every r in 1..rounds.size {
      every node in rounds[r] { not urgent.has(node) }
    }
  }

  if is_safe(graphs, stages_during(graphs, [], numbers)) {
    prove every r in 1..rounds.size {
      every at in 0..rounds[r].size { not numbers.has(numbered[r][at]) }
    } by {
      late_change_is_ordinary(graphs, numbers, numbered, r, at)
    }
  }
}

// An urgent change only waits for those of lower rank, which are all urgent too.
proof fn late_change_is_ordinary(
  graphs: Graphs,
  urgent: [Size],
  rounds: [List<Size>],
  r: Int,
  at: Int,
) {
  require 1 <= r < rounds.size, 0 <= at < rounds[r].size
  require every_round_is_in_order(graphs, urgent, rounds), changes_each_once(graphs, rounds)
  require is_safe(graphs, stages_during(graphs, [], urgent))
  claim not urgent.has(rounds[r][at])

  node = rounds[r][at]
  stages = stages_during(graphs, rounds[..0], rounds[0])
  prove times_changed(rounds[1..], node) > 0
  prove planner.is_pending(graphs, stages, node)
  if urgent.has(node) {
    prove every hops: List<Size> {
      if can_occur(graphs, with_only_lower(urgent, stages, node), hops) {
        can_occur(graphs, stages_during(graphs, [], urgent), hops)
      }
    }
  }
}
