// Ties the caller's names to core's numbers, for either way of making a migration.
part of proved

import ../names { number_of }
import ../rollout { Graphs, times_changed }
import ../routes { destination_for }

// What a node does if this is its hop in `numbers`.
spec fn role_of_hop<Node: Key + Copy + Owned>(
  nodes: Set<Node>,
  numbers: [Size],
  hop: Size,
) -> Role<Node> {
  if hop < nodes.size { return :forwards(nodes.key_at(hop)) }
  if hop == destination_for(numbers.size) { :destination } else { :absent }
}

// Whether each node does in `numbers` what it does in the table. The one destination that's given
// to `Migration.new` is the last of `nodes`, and has no hop.
spec fn has_roles<Node: Key + Copy + Owned>(
  nodes: Set<Node>,
  numbers: [Size],
  table: Table<Node>,
) -> Bool {
  numbers.size <= nodes.size <= numbers.size + 1
    and (every n in 0..numbers.size {
      role_in(table, nodes.key_at(n)) == role_of_hop(nodes, numbers, numbers[n])
    })
    and (nodes.size == numbers.size
      or role_in(table, nodes.key_at(destination_for(numbers.size))) is :destination)
    and every node: Node { nodes.has(node) or role_in(table, node) is :absent }
}

spec fn stands_for_move<Node: Key + Copy + Owned>(
  nodes: Set<Node>,
  graphs: Graphs,
  move: Move<Node>,
) -> Bool {
  has_roles(nodes, graphs.old_hops, move.before())
    and has_roles(nodes, graphs.new_hops, move.after())
}

proof fn changed_by_name<Node: Key + Copy + Owned>(nodes: Set<Node>, rounds: [List<Node>], n: Int) {
  require 0 <= n < nodes.size

  spec times = times_changed(rounds.map(round => numbers_of(nodes, round)), n)

  claim times >= 0 and (times > 0) == rounds.any(round => round.has(nodes.key_at(n)))
}

proof fn counted_by_name<Node: Key + Copy + Owned>(
  nodes: Set<Node>,
  rounds: [List<Node>],
  node: Node,
) {
  require nodes.has(node)
  claim times_changed(rounds.map(round => numbers_of(nodes, round)), number_of(nodes, node))
    == times_listed(rounds, node)
}
