// Groups the changes into rounds, putting each in the first round that has room for it.
import ./rollout {
  Graphs, Stage, can_occur, changes_each_once, every_round_is_safe, is_safe, stages_during,
  times_changed,
}
import ./routes { Steps, arrives, arrives_within, is_absent }
import ./schedule { Schedule }
import ./search { is_closed }
import ./senders { still_sends, would_strand }

part proofs/planner

// Whether every change that's still waiting would make the round unsafe if it joined.
pub spec fn is_full(graphs: Graphs, stages: [Stage]) -> Bool {
  every node in 0..stages.size {
    if is_pending(graphs, stages, node) {
      not is_safe(graphs, stages.with_item_at(node, :changing))
    }
  }
}

pub spec fn is_pending(graphs: Graphs, stages: [Stage], node: Int) -> Bool {
  stages.size == graphs.node_count()
    and 0 <= node < stages.size
    and stages[node] == :waiting
    and graphs.old_hops[node] != graphs.new_hops[node]
}

pub spec fn every_round_is_full(graphs: Graphs, rounds: [List<Size>]) -> Bool {
  every r in 0..rounds.size {
    is_full(graphs, stages_during(graphs, rounds[..r], rounds[r]))
  }
}

pub spec fn is_ascending(nodes: [Size]) -> Bool {
  every j in 0..nodes.size {
    every i in 0..j { nodes[i] < nodes[j] }
  }
}

// The round that `node` would make with just those of its changes that have lower numbers.
pub spec fn with_only_lower(stages: [Stage], node: Int) -> [Stage] {
  range_list(0, stages.size).map(other => {
    if other == node { return Stage.changing }
    if other > node and stages[other] == :changing { Stage.waiting } else { stages[other] }
  })
}

// Whether no change is kept waiting for the sake of one with a higher number.
pub spec fn favors_lower(graphs: Graphs, stages: [Stage]) -> Bool {
  every node in 0..stages.size {
    if is_pending(graphs, stages, node) { not is_safe(graphs, with_only_lower(stages, node)) }
  }
}

// Whether each round lists its nodes in order, and the lower node wins every tie.
pub spec fn every_round_is_in_order(graphs: Graphs, rounds: [List<Size>]) -> Bool {
  every r in 0..rounds.size {
    is_ascending(rounds[r]) and favors_lower(graphs, stages_during(graphs, rounds[..r], rounds[r]))
  }
}

pub fn plan(graphs: Graphs) -> List<List<Size>> {
  claim every_round_is_safe(graphs, result)
  claim changes_each_once(graphs, result)
  claim every_round_is_full(graphs, result)
  claim every_round_is_in_order(graphs, result)
  claim every round in result { round.size > 0 }
  claim terminates

  var pending = changed_nodes(graphs), schedule = Schedule(graphs)
  while not pending.is_empty() {
    // `pending` is all that's left to do.
    invariant schedule.graphs == graphs and lists_pending(graphs, schedule.stages, pending)

    // A Schedule's own claims keep its rounds safe, and these keep them full and in order.
    invariant schedule.open_round == []
      and every_round_is_full(graphs, schedule.rounds)
      and every_round_is_in_order(graphs, schedule.rounds)
    invariant every round in schedule.rounds { round.size > 0 }
    decreases pending.size

    spec earlier = schedule.rounds
    proof some_change_fits(graphs, schedule.stages, pending[0])
    pending = fill_round(edit schedule, pending)
    schedule.end_round()
    prove every r in 0..schedule.rounds.size { schedule.rounds[..r] == earlier[..r] }
  }

  schedule.rounds
}

fn changed_nodes(graphs: Graphs) -> List<Size> {
  claim lists_pending(graphs, stages_during(graphs, [], []), result)

  var nodes = List<Size>()
  for node in 0..graphs.node_count() {
    invariant is_ascending(nodes)
    invariant every n in nodes { n < node and graphs.differ_at(n) }
    invariant every n in 0..node {
      if graphs.differ_at(n) { nodes.has(n) }
    }

    if graphs.differ_at(node) { nodes.push(node) }
  }

  nodes
}

// Adds every change that fits to the open round, and returns the others. One pass is enough, since
// a change that doesn't fit in a round doesn't fit in a larger one either.
fn fill_round(edit schedule: Schedule, pending: [Size]) -> List<Size> {
  proved require lists_pending(schedule.graphs, schedule.stages, pending)
  proved require schedule.open_round == []
  spec graphs = old schedule.graphs

  claim schedule.graphs == graphs and schedule.rounds == old schedule.rounds
  claim lists_pending(graphs, schedule.stages, result) and is_full(graphs, schedule.stages)
  claim is_ascending(schedule.open_round) and favors_lower(graphs, schedule.stages)
  claim result.size + schedule.open_round.size == pending.size + old schedule.open_round.size

  var postponed = List<Size>()
  for at, node in pending {
    invariant postponed.size + schedule.open_round.size == at + old schedule.open_round.size
    invariant lists_pending(graphs, schedule.stages, postponed + pending[at..])
    invariant none_fits(graphs, schedule.stages, postponed)
    invariant is_ascending(schedule.open_round + pending[at..])
    invariant every n in postponed { not is_safe(graphs, with_only_lower(schedule.stages, n)) }

    spec joined = schedule.stages.with_item_at(node, :changing)
    prove with_only_lower(schedule.stages, node) == joined
    prove every n in postponed {
      with_only_lower(joined, n) == with_only_lower(schedule.stages, n)
    }

    if schedule.try_add(node) is not none { postponed.push(node) }
  }

  postponed
}
