part of proved

import ../search

proof fn safe_rounds_protect_packets<Node: Key + Copy + Owned>(
  nodes: Set<Node>,
  graphs: Graphs,
  move: Move<Node>,
  rounds: [List<Node>],
) {
  require stands_for_move(nodes, graphs, move)
  require every_round_is_safe(graphs, rounds.map(round => numbers_of(nodes, round)))
  claim protects_packets(move, rounds)

  prove every r in 0..rounds.size {
    every path: List<Node> {
      if is_flight(move, rounds[..r], rounds[r], path) {
        is_unharmed(move, rounds[..r], rounds[r], path)
      }
    }
  } by {
    flight_is_safe(nodes, graphs, move, rounds[..r], rounds[r], path)
  }
}

proof fn flight_is_safe<Node: Key + Copy + Owned>(
  nodes: Set<Node>,
  graphs: Graphs,
  move: Move<Node>,
  earlier: [List<Node>],
  round: [Node],
  path: [Node],
) {
  spec numbered = earlier.map(landed => numbers_of(nodes, landed))
  spec stages = stages_during(graphs, numbered, numbers_of(nodes, round))

  require stands_for_move(nodes, graphs, move)
  require is_safe(graphs, stages), is_flight(move, earlier, round, path)

  claim is_unharmed(move, earlier, round, path)

  walk = numbers_of(nodes, path)
  prove every i in 1..walk.size {
    nodes.has(path[i]) and rollout.may_step(graphs, stages, walk[i - 1], walk[i])
  } by {
    changed_by_name(nodes, earlier, walk[i - 1])
  }

  search.walk_is_path(graphs, stages, walk)
  prove every i in 1..path.size { not may_have_role(move, earlier, round, path[i], :absent) } by {
    search.hop_stays_present(graphs, stages, walk[i - 1], walk[i])
  }
}
