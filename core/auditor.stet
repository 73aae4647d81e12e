// Checks a plan that someone else wrote.
import ../reroute { Flaw, Loop, Stranding }
import ./rollout {
  Graphs, Stage, can_occur, changes_each_once, every_round_is_safe, is_safe, never_strands,
  stages_during, times_changed,
}
import ./routes { has_no_repeats, is_absent, is_cycle }
import ./schedule { Schedule }
import ./search { following, has_no_shortcut, is_loop }
import ./senders { still_sends, would_strand }

part proofs/auditor

// The graph once the earlier rounds have landed, and these changes too.
pub spec fn hops_after(graphs: Graphs, earlier: [List<Size>], landed: [Size]) -> [Size] {
  range_list(0, graphs.node_count()).map(node => {
    has_landed = times_changed(earlier, node) > 0 or landed.any(member => member == node)
    if has_landed { graphs.new_hops[node] } else { graphs.old_hops[node] }
  })
}

// Whether `landed` is part of that round, and sends traffic around `cycle`.
pub spec fn shows_loop(
  graphs: Graphs,
  rounds: [List<Size>],
  round_index: Int,
  landed: [Size],
  cycle: [Size],
) -> Bool {
  0 <= round_index < rounds.size
    and (every node in landed { rounds[round_index].has(node) })
    and is_cycle(hops_after(graphs, rounds[..round_index], landed), cycle)
}

// Whether the cycle goes round once, and needs every one of the changes, which are listed once
// each and in its order.
pub spec fn is_minimal(
  graphs: Graphs,
  earlier: [List<Size>],
  landed: [Size],
  cycle: [Size],
) -> Bool {
  has_no_repeats(cycle)
    and landed.size > 0
    and has_no_repeats(landed)
    and landed == cycle.filter(node => landed.has(node))
    and every at in 0..landed.size {
      not is_cycle(hops_after(graphs, earlier, landed.without(at)), cycle)
    }
}

// Whether, without any one of these changes, the others can't lose traffic in any way.
pub spec fn is_safe_with_fewer(graphs: Graphs, earlier: [List<Size>], landed: [Size]) -> Bool {
  every at in 0..landed.size {
    is_safe(graphs, stages_during(graphs, earlier, landed.without(at)))
  }
}

// Whether the entry is part of that round, and leaves the sender forwarding to an absent node. No
// node with a lower number may be doing so.
pub spec fn shows_stranding(graphs: Graphs, rounds: [List<Size>], state: Stranding<Size>) -> Bool {
  if state.round_index >= rounds.size or state.sender >= graphs.node_count() { return false }
  hops = hops_after(graphs, rounds[..state.round_index], [state.entry])
  rounds[state.round_index].has(state.entry)
    and hops[state.sender] == state.absent
    and is_absent(hops, state.absent)
    and every lower in 0..state.sender { not is_absent(hops, hops[lower]) }
}

// Whether a plan really has this flaw.
pub spec fn has_flaw(graphs: Graphs, rounds: [List<Size>], flaw: Flaw<Size>) -> Bool {
  match flaw {
    :unknown(_) => false  // This is found while names are turned into numbers.
    :unchanged(node) => times_changed(rounds, node) > 0
      and (node >= graphs.node_count() or graphs.old_hops[node] == graphs.new_hops[node])
    :repeated(node) => node < graphs.node_count() and times_changed(rounds, node) > 1
    :omitted(node) => node < graphs.node_count()
      and times_changed(rounds, node) == 0
      and graphs.old_hops[node] != graphs.new_hops[node]
    :loops(state) => shows_loop(graphs, rounds, state.round_index, state.landed, state.cycle)
      and is_minimal(graphs, rounds[..state.round_index], state.landed, state.cycle)
      and is_safe_with_fewer(graphs, rounds[..state.round_index], state.landed)
    :strands(state) => shows_stranding(graphs, rounds, state)
  }
}

// Whether nothing is wrong with these rounds, though they may leave changes for later.
pub spec fn is_sound_so_far(graphs: Graphs, rounds: [List<Size>]) -> Bool {
  every_round_is_safe(graphs, rounds) and every round in rounds {
    every node in round {
      node < graphs.node_count()
        and graphs.old_hops[node] != graphs.new_hops[node]
        and times_changed(rounds, node) == 1
    }
  }
}

// Whether the plan is sound up to the entry `rounds[r][at]`, and has the flaw once that's added.
// A loop's cycle has to end with that entry, which mustn't be able to strand traffic.
pub spec fn goes_wrong_at(
  graphs: Graphs,
  rounds: [List<Size>],
  r: Int,
  at: Int,
  flaw: Flaw<Size>,
) -> Bool {
  0 <= r < rounds.size
    and 0 <= at < rounds[r].size
    and is_sound_so_far(graphs, rounds[..r] + [rounds[r][..at]])
    and has_flaw(graphs, rounds[..r] + [rounds[r][..at + 1]], flaw)
    and match flaw {
      :loops(state) => state.cycle.last() == rounds[r][at]
        and never_strands(graphs, stages_during(graphs, rounds[..r], rounds[r][..at + 1]))
      :strands(state) => state.round_index == r and state.entry == rounds[r][at]
      else => true
    }
}

// Whether the flaw is that of the first wrong entry, or if there's none, the lowest node left out.
pub spec fn is_first_flaw(graphs: Graphs, rounds: [List<Size>], flaw: Flaw<Size>) -> Bool {
  if flaw is :omitted(node) {
    is_sound_so_far(graphs, rounds) and every lower: Size {
      if lower < node { not has_flaw(graphs, rounds, :omitted(lower)) }
    }
  } else {
    any r in 0..rounds.size {
      any at in 0..rounds[r].size { goes_wrong_at(graphs, rounds, r, at, flaw) }
    }
  }
}

// Returns the first flaw in the plan's own order, or none if it has none.
pub fn audit(graphs: Graphs, rounds: [List<Size>]) -> Flaw<Size>? {
  claim (result is none)
    == (changes_each_once(graphs, rounds) and every_round_is_safe(graphs, rounds))
  claim if result is some(flaw) {
    has_flaw(graphs, rounds, flaw) and is_first_flaw(graphs, rounds, flaw)
  }

  claim if result is some(:loops(state)) {
    every_round_is_safe(graphs, rounds[..state.round_index])
  }

  claim if result is some(:strands(state)) {
    every_round_is_safe(graphs, rounds[..state.round_index])
  }

  claim terminates

  var schedule = Schedule(graphs)
  for round_index in 0..rounds.size {
    invariant schedule.graphs == graphs
    invariant schedule.rounds == rounds[..round_index] and schedule.open_round == []

    if replay_round(edit schedule, rounds, round_index) is some(flaw) {
      proof flaw_breaks_a_rule(graphs, rounds, flaw)
      return flaw
    }

    schedule.end_round()
  }

  for node, stage in schedule.stages {
    if stage == :waiting and graphs.differ_at(node) { return :omitted(node) }
  }

  none
}

fn replay_round(edit schedule: Schedule, rounds: [List<Size>], round_index: Size) -> Flaw<Size>? {
  proved require round_index < rounds.size
  proved require schedule.rounds == rounds[..round_index] and schedule.open_round == []
  claim schedule.graphs == old schedule.graphs and schedule.rounds == old schedule.rounds
  claim if result is some(flaw) {
    has_flaw(schedule.graphs, rounds, flaw) and is_first_flaw(schedule.graphs, rounds, flaw)
  } else {
    schedule.open_round == rounds[round_index]
  }

  claim if result is some(:loops(state)) { state.round_index == round_index }
  claim if result is some(:strands(state)) { state.round_index == round_index }

  round = rounds[round_index]
  for at, node in round {
    invariant schedule.open_round == round[..at]

    proof entry_is_counted(rounds, round_index, at)
    proof schedule_is_sound(schedule)
    if not schedule.graphs.is_node(node) or not schedule.graphs.differ_at(node) {
      prove goes_wrong_at(schedule.graphs, rounds, round_index, at, :unchanged(node))
      return :unchanged(node)
    }

    if schedule.stages[node] != :waiting {
      prove goes_wrong_at(schedule.graphs, rounds, round_index, at, :repeated(node))
      return :repeated(node)
    }

    obstacle = schedule.try_add(node, round[at + 1..])
    if obstacle is some(:strands) {
      (sender, absent) = find_dead_end(schedule.graphs, schedule.stages, node)
      state = Stranding { round_index, entry: node, sender, absent }
      proof dead_end_is_shown(schedule.graphs, rounds, at, state)
      prove goes_wrong_at(schedule.graphs, rounds, round_index, at, :strands(state))
      return :strands(state)
    }

    if obstacle is some(:loops(cycle)) {
      landed = changes_on_cycle(schedule.graphs, schedule.stages, cycle)
      proof landing_closes_cycle(
        schedule.graphs, schedule.rounds, schedule.open_round, node, cycle, landed,
      )
      proof landing_is_minimal(schedule.graphs, schedule.rounds, schedule.open_round, cycle, landed)
      proof fewer_changes_are_safe(
        schedule.graphs, schedule.rounds, schedule.open_round, node, cycle, landed,
      )
      prove stages_during(schedule.graphs, rounds[..round_index], round[..at + 1])
        == schedule.stages.with_item_at(node, :changing)
      prove (rounds[..round_index] + [round[..at + 1]])[..round_index] == rounds[..round_index]
      prove goes_wrong_at(schedule.graphs, rounds, round_index, at, :loops(Loop {
        round_index,
        landed,
        cycle,
      }))

      return :loops(Loop { round_index, landed, cycle })
    }
  }

  none
}

// Returns the first node that forwards to an absent one if this change lands first, and its hop.
fn find_dead_end(graphs: Graphs, stages: [Stage], node: Size) -> (Size, Size) {
  proved require would_strand(graphs, stages, node) and graphs.differ_at(node)
  claim is_first_dead_end(graphs, stages, node, result.0, result.1)
  claim never panics

  if not graphs.leaves(node) { return (node, graphs.new_hops[node]) }
  for sender, hop in graphs.old_hops {
    if hop == node and stages[sender] != :changed { return (sender, node) }
  }

  panic("a node that can't leave yet has a sender")
}

// The changes of the open round that have to land for traffic to take this cycle.
fn changes_on_cycle(graphs: Graphs, stages: [Stage], cycle: [Size]) -> List<Size> {
  proved require stages.size == graphs.node_count() and every node in cycle { node < stages.size }
  claim lists_needed(graphs, stages, cycle, cycle.size, result)
  claim if has_no_repeats(cycle) {
    has_no_repeats(result) and result == cycle.filter(node => result.has(node))
  }

  var landed = List<Size>()
  for at, node in cycle {
    invariant if has_no_repeats(cycle) { landed == cycle[..at].filter(n => landed.has(n)) }

    proof push_keeps_order(cycle[..at], landed, node)
    next = if at + 1 < cycle.size { cycle[at + 1] } else { cycle[0] }
    if stages[node] != :changed and next != graphs.old_hops[node] { landed.push(node) }
  }

  landed
}
