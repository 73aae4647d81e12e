// Groups the changes into rounds, putting each in the first round that has room for it.
import ./rollout {
  Graphs, Stage, can_occur, changes_each_once, every_round_is_safe, is_safe, stages_during,
  times_changed,
}
import ./routes { Steps, absence_for, arrives, arrives_within, is_absent, slots_for }
import ./schedule { Schedule }
import ./search { is_closed }
import ./senders { still_sends, would_strand }

part proofs/planner

// Whether every change that's still waiting would make the round unsafe if it joined.
pub spec fn is_full(graphs: Graphs, stages: [Stage]) -> Bool {
  every node in 0..stages.size {
    if is_pending(graphs, stages, node) {
      not is_safe(graphs, stages.with_item_at(node, :changing))
    }
  }
}

pub spec fn is_pending(graphs: Graphs, stages: [Stage], node: Int) -> Bool {
  stages.size == graphs.node_count()
    and 0 <= node < stages.size
    and stages[node] == :waiting
    and graphs.old_hops[node] != graphs.new_hops[node]
}

pub spec fn every_round_is_full(graphs: Graphs, rounds: [List<Size>]) -> Bool {
  every r in 0..rounds.size {
    is_full(graphs, stages_during(graphs, rounds[..r], rounds[r]))
  }
}

// A node's turn in the queue for each round. Urgent nodes go by their first mention, and the
// others follow by their numbers.
pub spec fn rank(urgent: [Size], node: Int) -> Int {
  urgent.find_where(listed => listed == node) else (urgent.size + node)
}

pub spec fn is_in_order(urgent: [Size], nodes: [Size]) -> Bool {
  every j in 0..nodes.size {
    every i in 0..j { rank(urgent, nodes[i]) < rank(urgent, nodes[j]) }
  }
}

// The round that `node` would make with just those of its changes that have lower ranks.
pub spec fn with_only_lower(urgent: [Size], stages: [Stage], node: Int) -> [Stage] {
  range_list(0, stages.size).map(other => {
    if other == node { return Stage.changing }
    is_higher = rank(urgent, other) > rank(urgent, node)
    if is_higher and stages[other] == :changing { Stage.waiting } else { stages[other] }
  })
}

// Whether no change is kept waiting for the sake of one with a higher rank.
pub spec fn favors_lower(graphs: Graphs, urgent: [Size], stages: [Stage]) -> Bool {
  every node in 0..stages.size {
    if is_pending(graphs, stages, node) {
      not is_safe(graphs, with_only_lower(urgent, stages, node))
    }
  }
}

// Whether each round lists its nodes by rank, and the lower rank wins every tie.
pub spec fn every_round_is_in_order(graphs: Graphs, urgent: [Size], rounds: [List<Size>]) -> Bool {
  every r in 0..rounds.size {
    is_in_order(urgent, rounds[r])
      and favors_lower(graphs, urgent, stages_during(graphs, rounds[..r], rounds[r]))
  }
}

// An urgent change is tried before the others in each round, but still waits until it's safe.
pub fn plan(graphs: Graphs, urgent: [Size] = []) -> List<List<Size>> {
  claim every_round_is_safe(graphs, result)
  claim changes_each_once(graphs, result)
  claim every_round_is_full(graphs, result)
  claim every_round_is_in_order(graphs, urgent, result)
  claim every round in result { round.size > 0 }
  claim terminates

  var pending = changed_nodes(graphs, urgent), schedule = Schedule(graphs)
  while not pending.is_empty() {
    // `pending` is all that's left to do.
    invariant schedule.graphs == graphs and lists_pending(graphs, urgent, schedule.stages, pending)

    // A Schedule's own claims keep its rounds safe, and these keep them full and in order.
    invariant schedule.open_round == []
      and every_round_is_full(graphs, schedule.rounds)
      and every_round_is_in_order(graphs, urgent, schedule.rounds)
    invariant every round in schedule.rounds { round.size > 0 }
    decreases pending.size

    spec earlier = schedule.rounds
    proof some_change_fits(graphs, schedule.stages, pending[0])
    pending = fill_round(edit schedule, pending, proof_only(urgent))
    schedule.end_round()
    prove every r in 0..schedule.rounds.size { schedule.rounds[..r] == earlier[..r] }
  }

  schedule.rounds
}

// Returns the nodes that differ, by rank.
fn changed_nodes(graphs: Graphs, urgent: [Size]) -> List<Size> {
  claim lists_pending(graphs, urgent, stages_during(graphs, [], []), result)

  var nodes = List<Size>(), is_urgent = List.filled(graphs.node_count(), false)
  for at, node in urgent {
    invariant is_urgent.size == graphs.node_count()
      and every n in 0..is_urgent.size { is_urgent[n] == urgent[..at].has(n) }
    invariant is_in_order(urgent, nodes)
    invariant every n in nodes {
      n < is_urgent.size and graphs.differ_at(n) and rank(urgent, n) < at
    }

    invariant every n in 0..is_urgent.size {
      if is_urgent[n] and graphs.differ_at(n) { nodes.has(n) }
    }

    // The destination has a number too, and never changes.
    if not graphs.is_node(node) or is_urgent[node] { continue }
    is_urgent[node] = true
    if graphs.differ_at(node) { nodes.push(node) }
  }

  for node in 0..graphs.node_count() {
    invariant every n in nodes {
      n < is_urgent.size and graphs.differ_at(n) and rank(urgent, n) < urgent.size + node
    }

    if graphs.differ_at(node) and not is_urgent[node] { nodes.push(node) }
  }

  nodes
}

// Adds every change that fits to the open round, and returns the others. One pass is enough, since
// a change that doesn't fit in a round doesn't fit in a larger one either.
fn fill_round(edit schedule: Schedule, pending: [Size], urgent: ProofOnly<[Size]>) -> List<Size> {
  proved require lists_pending(schedule.graphs, urgent, schedule.stages, pending)
  proved require schedule.open_round == []
  spec graphs = old schedule.graphs

  claim schedule.graphs == graphs and schedule.rounds == old schedule.rounds
  claim lists_pending(graphs, urgent, schedule.stages, result) and is_full(graphs, schedule.stages)
  claim is_in_order(urgent, schedule.open_round) and favors_lower(graphs, urgent, schedule.stages)
  claim result.size + schedule.open_round.size == pending.size + old schedule.open_round.size

  var postponed = List<Size>()
  for at, node in pending {
    invariant postponed.size + schedule.open_round.size == at + old schedule.open_round.size
    invariant lists_pending(graphs, urgent, schedule.stages, postponed + pending[at..])
    invariant none_fits(graphs, schedule.stages, postponed)
    invariant is_in_order(urgent, schedule.open_round + pending[at..])
    invariant every n in postponed {
      not is_safe(graphs, with_only_lower(urgent, schedule.stages, n))
    }

    spec joined = schedule.stages.with_item_at(node, :changing)
    prove with_only_lower(urgent, schedule.stages, node) == joined
    prove every n in postponed {
      with_only_lower(urgent, joined, n) == with_only_lower(urgent, schedule.stages, n)
    }

    if schedule.try_add(node, pending[at + 1..]) is not none { postponed.push(node) }
  }

  postponed
}
