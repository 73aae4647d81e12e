part of auditor

import ../names { is_below }

proof fn entry_is_counted(rounds: [List<Size>], r: Size, at: Size) {
  require r < rounds.size, at < rounds[r].size

  spec node = rounds[r][at]

  claim times_changed(rounds[..r], node) >= 0
  claim times_changed(rounds, node)
    > times_changed(rounds[..r], node) + rounds[r][..at].count(member => member == node)
}

spec fn is_needed(graphs: Graphs, stages: [Stage], cycle: [Size], at: Int) -> Bool {
  0 <= at < cycle.size
    and cycle[at] < min(stages.size, graphs.node_count())
    and stages[cycle[at]] != :changed
    and following(cycle, at) != graphs.old_hops[cycle[at]]
}

// Whether `landed` has just those changes that the cycle's first `count` steps need.
spec fn lists_needed(
  graphs: Graphs,
  stages: [Stage],
  cycle: [Size],
  count: Int,
  landed: [Size],
) -> Bool {
  (every at in 0..count {
    if is_needed(graphs, stages, cycle, at) { landed.has(cycle[at]) }
  })
    and every node in landed {
      any at in 0..count { is_needed(graphs, stages, cycle, at) and cycle[at] == node }
    }
}

proof fn push_keeps_order(passed: [Size], landed: [Size], node: Size) {
  claim if not passed.has(node) {
    passed.filter(n => (landed + [node]).has(n)) == passed.filter(n => landed.has(n))
  }
}

proof fn landing_closes_cycle(
  graphs: Graphs,
  earlier: [List<Size>],
  round: [Size],
  added: Size,
  cycle: [Size],
  landed: [Size],
) {
  spec stages = stages_during(graphs, earlier, round)

  require added < stages.size, stages[added] == :waiting
  require is_loop(graphs, stages.with_item_at(added, :changing), cycle)
  require lists_needed(graphs, stages, cycle, cycle.size, landed)

  claim is_cycle(hops_after(graphs, earlier, landed), cycle)
  claim every node in landed { node == added or round.has(node) }

  hops = hops_after(graphs, earlier, landed)
  prove every at in 0..cycle.size {
    cycle[at] < hops.size and hops[cycle[at]] == following(cycle, at)
  } by {
    prove landed.has(cycle[at]) == is_needed(graphs, stages, cycle, at)
  }
}

proof fn landing_is_minimal(
  graphs: Graphs,
  earlier: [List<Size>],
  round: [Size],
  cycle: [Size],
  landed: [Size],
) {
  spec stages = stages_during(graphs, earlier, round)

  require is_safe(graphs, stages), is_cycle(hops_after(graphs, earlier, landed), cycle)
  require has_no_repeats(cycle), has_no_repeats(landed)
  require landed == cycle.filter(node => landed.has(node))
  require lists_needed(graphs, stages, cycle, cycle.size, landed)

  claim is_minimal(graphs, earlier, landed, cycle)

  // The state in which nothing has landed is safe, so it can't have the cycle.
  if landed.size == 0 {
    routes.cycle_never_arrives(hops_after(graphs, earlier, landed), cycle)
    prove can_occur(graphs, stages, hops_after(graphs, earlier, landed))
  }

  prove every at in 0..landed.size {
    not is_cycle(hops_after(graphs, earlier, landed.without(at)), cycle)
  } by {
    prove hops_after(graphs, earlier, landed.without(at))[landed[at]] == graphs.old_hops[landed[at]]
  }
}

proof fn fewer_changes_are_safe(
  graphs: Graphs,
  earlier: [List<Size>],
  round: [Size],
  added: Size,
  cycle: [Size],
  landed: [Size],
) {
  spec stages = stages_during(graphs, earlier, round)

  require added < stages.size, stages[added] == :waiting

  spec joined = stages.with_item_at(added, :changing)

  require is_loop(graphs, joined, cycle), has_no_shortcut(graphs, joined, cycle)
  require lists_needed(graphs, stages, cycle, cycle.size, landed), has_no_repeats(landed)
  require is_cycle(hops_after(graphs, earlier, landed), cycle)
  require every node in landed { node == added or round.has(node) }

  claim is_safe_with_fewer(graphs, earlier, landed)

  prove every at in 0..landed.size {
    is_safe(graphs, stages_during(graphs, earlier, landed.without(at)))
  } by {
    fewer = stages_during(graphs, earlier, landed.without(at))
    prove every hops: List<Size> {
      if can_occur(graphs, fewer, hops) { routes.all_arrive(hops) }
    } by {
      prove can_occur(graphs, joined, hops)
      prove search.follows_or_lags(graphs, hops, cycle)
      prove hops[landed[at]] == graphs.old_hops[landed[at]]
    }
  }
}

spec fn is_first_dead_end(
  graphs: Graphs,
  stages: [Stage],
  node: Size,
  sender: Size,
  absent: Size,
) -> Bool {
  if is_absent(graphs.new_hops, node) {
    absent == node
      and still_sends(graphs, stages, sender, node)
      and every lower in 0..sender { not still_sends(graphs, stages, lower, node) }
  } else {
    sender == node and graphs.new_hops.get(node) == absent
  }
}

proof fn dead_end_is_shown(graphs: Graphs, rounds: [List<Size>], at: Size, state: Stranding<Size>) {
  require state.round_index < rounds.size

  spec earlier = rounds[..state.round_index]
  spec round = rounds[state.round_index]

  require at < round.size, round[at] == state.entry

  spec stages = stages_during(graphs, earlier, round[..at])

  require is_safe(graphs, stages), would_strand(graphs, stages, state.entry)
  require stages[state.entry] == :waiting
  require is_first_dead_end(graphs, stages, state.entry, state.sender, state.absent)

  claim shows_stranding(graphs, rounds, state)
  claim shows_stranding(graphs, earlier + [round[..at + 1]], state)

  // Without the entry there's no dead end, so any that there is starts or ends with it.
  unlanded = hops_after(graphs, earlier, [])
  prove can_occur(graphs, stages, unlanded)
  routes.dead_ends_never_arrive(unlanded)
  routes.is_not_its_own_hop(graphs.old_hops, state.entry)
}

proof fn flaw_breaks_a_rule(graphs: Graphs, rounds: [List<Size>], flaw: Flaw<Size>) {
  require has_flaw(graphs, rounds, flaw)
  claim not (changes_each_once(graphs, rounds) and every_round_is_safe(graphs, rounds))

  if flaw is :loops(state) {
    earlier = rounds[..state.round_index]
    stages = stages_during(graphs, earlier, rounds[state.round_index])
    hops = hops_after(graphs, earlier, state.landed)
    routes.cycle_never_arrives(hops, state.cycle)
    prove can_occur(graphs, stages, hops)
  }

  if flaw is :strands(state) {
    earlier = rounds[..state.round_index]
    hops = hops_after(graphs, earlier, [state.entry])
    routes.dead_ends_never_arrive(hops)
    prove can_occur(graphs, stages_during(graphs, earlier, rounds[state.round_index]), hops)
  }
}

// A real flaw only mentions the graphs' nodes and the plan's entries, so all of them have names.
pub proof fn flaw_is_below(graphs: Graphs, rounds: [List<Size>], flaw: Flaw<Size>, limit: Int) {
  require has_flaw(graphs, rounds, flaw), graphs.node_count() <= limit
  require every round in rounds {
    every node in round { node < limit }
  }

  claim is_below(flaw, limit)
}

proof fn schedule_is_sound(schedule: Schedule) {
  spec rounds = schedule.rounds + [schedule.open_round]

  claim is_sound_so_far(schedule.graphs, rounds)
}
