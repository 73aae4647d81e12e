part of proved

import ../auditor
import ../rollout { changes_each_once, every_round_is_safe }
import ../routes { Steps, arrives_within }

proof fn sound_plan_is_harmless<Node: Key + Copy + Owned>(
  nodes: Set<Node>,
  graphs: Graphs,
  move: Move<Node>,
  rounds: [List<Node>],
) {
  spec numbered = rounds.map(round => numbers_of(nodes, round))

  require stands_for_move(nodes, graphs, move)
  require every_round_is_safe(graphs, numbered), changes_each_once(graphs, numbered)

  claim is_harmless(move, rounds)

  prove every node: Node { times_listed(rounds, node) == changes_needed(move, node) } by {
    changes_once_by_name(nodes, graphs, move, rounds, node)
  }

  prove every r in 0..rounds.size {
    every table: Table<Node> {
      if is_partial_table(move, rounds[..r], rounds[r], table) { delivers_all(table) }
    }
  } by {
    safe_table_delivers(nodes, graphs, move, rounds[..r], rounds[r], table)
  }
}

proof fn changes_once_by_name<Node: Key + Copy + Owned>(
  nodes: Set<Node>,
  graphs: Graphs,
  move: Move<Node>,
  rounds: [List<Node>],
  node: Node,
) {
  require stands_for_move(nodes, graphs, move)
  require changes_each_once(graphs, rounds.map(round => numbers_of(nodes, round)))
  claim times_listed(rounds, node) == changes_needed(move, node)

  if nodes.has(node) { counted_by_name(nodes, rounds, node) }
}

proof fn safe_table_delivers<Node: Key + Copy + Owned>(
  nodes: Set<Node>,
  graphs: Graphs,
  move: Move<Node>,
  earlier: [List<Node>],
  round: [Node],
  table: Table<Node>,
) {
  spec numbered = earlier.map(landed => numbers_of(nodes, landed))
  spec stages = stages_during(graphs, numbered, numbers_of(nodes, round))

  require stands_for_move(nodes, graphs, move)
  require rollout.is_safe(graphs, stages), is_partial_table(move, earlier, round, table)

  claim delivers_all(table)

  numbers =
    range_list(0, graphs.node_count()).map(n => entry_in(nodes, graphs, move.before(), table, n))
  prove every n in 0..numbers.size { rollout.may_step(graphs, stages, n, numbers[n]) } by {
    changed_by_name(nodes, earlier, n)
  }

  prove has_roles(nodes, numbers, table)
  prove every node: Node { role_in(table, node) is :absent or delivers(table, node) } by {
    if role_in(table, node) is not :absent {
      n = number_of(nodes, node)
      prove every steps: Steps {
        if arrives_within(numbers, n, steps.count) { delivers_within(table, node, steps.count) }
      } by {
        delivers_by_name(nodes, numbers, table, n, steps.count)
      }

      prove routes.arrives(numbers, n)
    }
  }
}

// The entry that a node has in a table that's between the two graphs.
spec fn entry_in<Node: Key + Copy + Owned>(
  nodes: Set<Node>,
  graphs: Graphs,
  before: Table<Node>,
  table: Table<Node>,
  n: Int,
) -> Size {
  if not (0 <= n < min(nodes.size, graphs.node_count())) { return 0 }
  is_old = role_in(table, nodes.key_at(n)) == role_in(before, nodes.key_at(n))
  if is_old { graphs.old_hops[n] } else { graphs.new_hops[n] }
}

proof fn delivers_by_name<Node: Key + Copy + Owned>(
  nodes: Set<Node>,
  numbers: [Size],
  table: Table<Node>,
  n: Int,
  steps: Int,
) {
  require has_roles(nodes, numbers, table), 0 <= n < nodes.size, arrives_within(numbers, n, steps)
  claim delivers_within(table, nodes.key_at(n), steps)
  decreases max(steps, 0)

  if n < numbers.size and numbers[n] < nodes.size {
    delivers_by_name(nodes, numbers, table, numbers[n], steps - 1)
  }
}

proof fn stranding_by_name<Node: Key + Copy + Owned>(
  nodes: Set<Node>,
  graphs: Graphs,
  move: Move<Node>,
  rounds: [List<Node>],
  state: Stranding<Node>,
) {
  spec numbered = rounds.map(round => numbers_of(nodes, round))

  require stands_for_move(nodes, graphs, move)
  require names.knows_all(nodes, rounds)
  require auditor.has_flaw(graphs, numbered, names.number_flaw(nodes, :strands(state)))

  claim can_happen(move, rounds, state)

  earlier = rounds[..state.round_index]
  sender = number_of(nodes, state.sender)
  absent = number_of(nodes, state.absent)
  prove numbered[..state.round_index] == earlier.map(round => numbers_of(nodes, round))
  prove sender < nodes.size and nodes.key_at(sender) == state.sender
  prove absent < nodes.size and nodes.key_at(absent) == state.absent
  changed_by_name(nodes, earlier, sender)
  changed_by_name(nodes, earlier, absent)
  prove rounds[state.round_index].has(state.entry)
}
