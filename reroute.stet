// Plans rounds of changes from one next-hop graph to another, so that traffic never circles or gets
// stranded, whichever changes in a round land first.

pub module

import ./core/auditor
import ./core/flaw
import ./core/names { list_nodes, name_all, name_flaw, number_hops }
import ./core/planner
import ./core/rollout { Graphs }

pub type BadGraph<Node: Owned> = names.BadGraph<Node>
pub type Defect<Node: Owned> = names.Defect<Node>
pub type Side = names.Side
pub type Flaw<Node: Owned> = flaw.Flaw<Node>
pub type Loop<Node: Owned> = flaw.Loop<Node>

// A move from an old graph to a new one. A node can be anything that a Map can have as its key.
pub type Migration<Node: Key + Copy + Owned> { nodes: Set<Node>, graphs: Graphs }

// Each map gives every node's next hop. The destination needs none. This fails unless the graphs
// have the same nodes, and in each of them every node reaches the destination.
pub fn Migration.new(
  destination: Node,
  old_hops: Map<Node, Node>,
  new_hops: Map<Node, Node>,
) -> Migration<Node> fails BadGraph<Node> {
  nodes = list_nodes(destination, old_hops, new_hops)
  graphs =
    Graphs(number_hops(nodes, old_hops, :old_graph), number_hops(nodes, new_hops, :new_graph))
  Migration { nodes, graphs }
}

// Returns the nodes to switch to their new hops, round by round. A round's changes may land in any
// order, but all of them have to land before the next round starts.
pub fn Migration.plan(self) -> List<List<Node>> {
  planner.plan(@graphs).map(round => name_all(@nodes, round))
}

// Checks a plan in the form that `plan` returns. It gives none if the plan is safe and complete,
// even if it waits longer than it has to.
pub fn Migration.audit(self, rounds: [List<Node>]) -> Flaw<Node>? {
  var numbered = List<List<Size>>()
  for round in rounds {
    var numbers = List<Size>()
    for node in round {
      numbers.push(@nodes.position(node) else return :unknown(node))
    }

    numbered.push(numbers)
  }

  name_flaw(@nodes, try auditor.audit(@graphs, numbered))
}
