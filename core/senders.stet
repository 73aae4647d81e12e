// Decides whether one more change could strand traffic.
//
// That can happen in two ways. The node's new hop may not have joined yet, or the node may be
// leaving while another still forwards to it. Neither needs any other change of the round to land.
import ./rollout { Graphs, Stage }

pub type Senders {
  // For each hop, the number of nodes that may still be using it as their old hop. With these, a
  // node that's leaving needs no search for its senders.
  counts: List<Size>,
  // If no node is ever absent, each try can skip its tests, which saves up to a tenth of the time.
  has_absent: Bool,
}

pub fn Senders.new(graphs: Graphs) -> Senders {
  absent = graphs.node_count() + 1
  var counts = List.filled(absent + 1, Size(0))
  for hop in graphs.old_hops { counts[hop] += 1 }
  Senders { counts, has_absent: graphs.old_hops.has(absent) or graphs.new_hops.has(absent) }
}

// Records that a node's change has landed.
pub fn Senders.land(edit self, graphs: Graphs, node: Size) { @counts[graphs.old_hops[node]] -= 1 }

// Whether traffic could be stranded if `node` joined the round.
pub fn Senders.could_strand(self, graphs: Graphs, stages: [Stage], node: Size) -> Bool {
  if not @has_absent { return false }
  if graphs.leaves(node) { return @counts[node] > 0 }
  hop = graphs.new_hops[node]
  graphs.joins(hop) and stages[hop] != :changed
}
