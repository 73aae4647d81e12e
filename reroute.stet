// Plans rounds of changes from one next-hop graph to another, so that traffic never circles or gets
// stranded, whichever changes in a round land first.

pub module

must only panic explicitly

import ./core/auditor
import ./core/names {
  is_first_unknown, knows_all, name_all, name_flaw, number_all, number_flaw, number_rounds,
  numbers_of,
}
import ./core/one_destination {
  has_defect, has_no_defect, list_nodes, number_hops, stands_for, stays_at,
}
import ./core/planner { every_round_is_full, every_round_is_in_order }
import ./core/rollout { Graphs, changes_each_once, every_round_is_safe }
import ./core/routes { destination_for, has_no_repeats }
import ./core/tables {
  first_mentions, is_present, list_mentioned, number_table, stands_for_table, table_has_defect,
  table_has_no_defect,
}

// Callers' types are declared in parts of this module, and not given aliases here, because `catch`
// can't name a generic type by an alias.
part core/bad_graph, core/flaw, core/unknown_node

// A move from an old graph to a new one. A node can be anything that a Map can have as its key.
pub type Migration<Node: Key + Copy + Owned> {
  internal readonly nodes: Set<Node>,
  internal readonly graphs: Graphs,
}
  // The destination's number has a name only if `new` made the migration.
  claim @graphs.node_count() <= @nodes.size <= @graphs.node_count() + 1

spec fn Migration.numbered(self, rounds: [List<Node>]) -> [List<Size>] {
  rounds.map(round => numbers_of(@nodes, round))
}

// Each map gives every node's next hop. The destination needs none. This fails unless the graphs
// have the same nodes, and in each of them every node reaches the destination.
pub fn Migration.new(
  destination: Node,
  old_hops: Map<Node, Node>,
  new_hops: Map<Node, Node>,
) -> Migration<Node> fails BadGraph<Node> {
  claim if succeeds {
    result.nodes.key_at(destination_for(result.graphs.node_count())) == destination
      and stands_for(result.nodes, result.graphs.old_hops, old_hops)
      and stands_for(result.nodes, result.graphs.new_hops, new_hops)
  }

  // Nodes are numbered in the old map's order, so that's the order that plans and audits go by.
  claim if succeeds {
    result.nodes.keys() == old_hops.keys().filter(node => node != destination) + [destination]
  }

  claim if succeeds {
    stays_at(destination, old_hops) and stays_at(destination, new_hops)
  }

  claim if succeeds {
    has_no_defect(destination, old_hops, new_hops.keys())
      and has_no_defect(destination, new_hops, old_hops.keys())
  }

  claim if fails BadGraph { side, defect } {
    match side {
      :old_graph => has_defect(destination, old_hops, new_hops.keys(), defect)
      :new_graph => has_defect(destination, new_hops, old_hops.keys(), defect)
        and has_no_defect(destination, old_hops, new_hops.keys())
    }
  }

  claim if fails BadGraph { defect: :cycle(cycle), .. } { has_no_repeats(cycle) }
  claim terminates

  nodes = list_nodes(destination, old_hops, new_hops)
  graphs =
    Graphs(number_hops(nodes, old_hops, :old_graph), number_hops(nodes, new_hops, :new_graph))
  Migration { nodes, graphs }
}

// In each graph a node is one of its destinations, or forwards to its hop, or else is absent. This
// fails unless, in each of them, every node that's present reaches a destination and stays there.
pub fn Migration.of_tables(
  old_destinations: [Node],
  old_hops: Map<Node, Node>,
  new_destinations: [Node],
  new_hops: Map<Node, Node>,
) -> Migration<Node> fails BadGraph<Node> {
  claim if succeeds {
    stands_for_table(result.nodes, result.graphs.old_hops, old_destinations, old_hops)
      and stands_for_table(result.nodes, result.graphs.new_hops, new_destinations, new_hops)
  }

  // This is the order that plans and audits go by.
  claim if succeeds {
    result.nodes.keys()
      == first_mentions(old_hops.keys() + old_destinations + new_hops.keys() + new_destinations)
  }

  claim if succeeds {
    every node: Node {
      result.nodes.has(node)
        == (is_present(old_destinations, old_hops, node)
          or is_present(new_destinations, new_hops, node))
    }
  }

  claim if succeeds {
    table_has_no_defect(old_destinations, old_hops)
      and table_has_no_defect(new_destinations, new_hops)
  }

  claim if fails BadGraph { side, defect } {
    match side {
      :old_graph => table_has_defect(old_destinations, old_hops, defect)
      :new_graph => table_has_defect(new_destinations, new_hops, defect)
        and table_has_no_defect(old_destinations, old_hops)
    }
  }

  claim if fails BadGraph { defect: :cycle(cycle), .. } { has_no_repeats(cycle) }
  claim terminates

  nodes = list_mentioned(old_hops.keys() + old_destinations + new_hops.keys() + new_destinations)
  old_numbers = number_table(nodes, old_destinations, old_hops, :old_graph)
  new_numbers = number_table(nodes, new_destinations, new_hops, :new_graph)
  Migration { nodes, graphs: Graphs(old_numbers, new_numbers) }
}

// Returns the nodes to change to what the new graph says, round by round. A round's changes may
// land in any order. Before the next round starts, all of them have to land, and then the traffic
// that's in flight has to drain. A packet that's in flight during two rounds can be lost.
pub fn Migration.plan(self) -> List<List<Node>> {
  claim every_round_is_safe(@graphs, @numbered(result))
  claim changes_each_once(@graphs, @numbered(result))
  claim every_round_is_full(@graphs, @numbered(result))
  claim every_round_is_in_order(@graphs, [], @numbered(result))
  claim every round in result { round.size > 0 }
  claim terminates

  planner.plan(@graphs).map(round => name_all(@nodes, round))
}

// Like `plan`, but each round tries the urgent nodes first, in the list's order. An urgent change
// misses the first round only if it isn't safe there, alone or with those that come before it. This
// fails if a name is in neither graph, and ignores a node that has nothing to change.
pub fn Migration.plan_urgent(self, urgent: [Node]) -> List<List<Node>> fails UnknownNode<Node> {
  claim fails == urgent.any(node => not @nodes.has(node))
  claim if fails UnknownNode { node } {
    urgent.find(node) == urgent.find_where(name => not @nodes.has(name)) and urgent.has(node)
  }

  claim if succeeds { every_round_is_safe(@graphs, @numbered(result)) }
  claim if succeeds { changes_each_once(@graphs, @numbered(result)) }
  claim if succeeds { every_round_is_full(@graphs, @numbered(result)) }
  claim if succeeds {
    every_round_is_in_order(@graphs, numbers_of(@nodes, urgent), @numbered(result))
  }

  claim if succeeds {
    every round in result { round.size > 0 }
  }

  claim terminates

  planner.plan(@graphs, number_all(@nodes, urgent)).map(round => name_all(@nodes, round))
}

// Checks a plan in the form that `plan` returns. It gives none if the plan is safe and complete,
// even if it waits longer than it has to.
pub fn Migration.audit(self, rounds: [List<Node>]) -> Flaw<Node>? {
  claim (result is none)
    == (changes_each_once(@graphs, @numbered(rounds))
      and every_round_is_safe(@graphs, @numbered(rounds)))
  claim (result is some(:unknown(_))) == not knows_all(@nodes, rounds)
  claim match result {
    none => true
    some(:unknown(node)) => is_first_unknown(@nodes, rounds, node)
    some(found) => auditor.has_flaw(@graphs, @numbered(rounds), number_flaw(@nodes, found))
      and auditor.is_first_flaw(@graphs, @numbered(rounds), number_flaw(@nodes, found))
  }

  // No round before the one that's shown can lose traffic.
  claim if result is some(:loops(state)) {
    every_round_is_safe(@graphs, @numbered(rounds)[..state.round_index])
  }

  claim if result is some(:strands(state)) {
    every_round_is_safe(@graphs, @numbered(rounds)[..state.round_index])
  }

  claim terminates

  numbered = number_rounds(@nodes, rounds) catch UnknownNode(slip) { return :unknown(slip.node) }
  flaw = try auditor.audit(@graphs, numbered)
  proof auditor.flaw_is_below(@graphs, numbered, flaw, @nodes.size)
  name_flaw(@nodes, flaw)
}
