// Decides whether one more change could strand traffic.
//
// That can happen in two ways. The node's new hop may not have joined yet, or the node may be
// leaving while another still forwards to it. Neither needs any other change of the round to land.
import ./rollout { Graphs, Stage, can_occur, is_safe, never_strands }
import ./routes { has_no_dead_end, is_absent, slots_for }

part proofs/senders

pub type Senders {
  // For each hop, the number of nodes that may still be using it as their old hop. With these, a
  // node that's leaving needs no search for its senders.
  counts: List<Size>,
  // If no node is ever absent, each try can skip its tests, which saves up to a tenth of the time.
  has_absent: Bool,
}

pub spec fn Senders.suits(self, graphs: Graphs, stages: [Stage]) -> Bool {
  @counts.size == slots_for(graphs.node_count())
    and (every hop in 0..@counts.size { @counts[hop] == count_senders(graphs, stages, hop) })
    and every node in 0..graphs.node_count() {
      @has_absent or not (is_absent(graphs.old_hops, node) or is_absent(graphs.new_hops, node))
    }
}

spec fn count_senders(graphs: Graphs, stages: [Stage], hop: Int) -> Int {
  range_list(0, graphs.node_count()).count(node => still_sends(graphs, stages, node, hop))
}

// Whether this is the node's old hop, and it may still be using it.
pub spec fn still_sends(graphs: Graphs, stages: [Stage], node: Int, hop: Int) -> Bool {
  0 <= node < min(stages.size, graphs.node_count())
    and stages[node] != :changed
    and graphs.old_hops[node] == hop
}

pub spec fn would_strand(graphs: Graphs, stages: [Stage], node: Int) -> Bool {
  if stages.size != graphs.node_count() or not (0 <= node < stages.size) { return false }
  if is_absent(graphs.new_hops, node) {
    any sender in 0..stages.size { still_sends(graphs, stages, sender, node) }
  } else {
    is_absent(graphs.old_hops, graphs.new_hops[node]) and stages[graphs.new_hops[node]] != :changed
  }
}

pub fn Senders.new(graphs: Graphs) -> Senders {
  claim result.suits(graphs, rollout.stages_during(graphs, [], []))

  spec stages = rollout.stages_during(graphs, [], [])
  var counts = List.filled(graphs.slot_count(), Size(0))
  for at, hop in graphs.old_hops {
    invariant counts.size == slots_for(graphs.node_count()) and every other in 0..counts.size {
      counts[other] == range_list(0, at).count(node => still_sends(graphs, stages, node, other))
    }

    counts[hop] += 1
  }

  absent = graphs.absent_hop()
  Senders { counts, has_absent: graphs.old_hops.has(absent) or graphs.new_hops.has(absent) }
}

// Records that a node's change has landed.
pub fn Senders.land(edit self, graphs: Graphs, stages: [Stage], node: Size) {
  proved require stages.size == graphs.node_count() and @suits(graphs, stages)
  proved require node < stages.size and stages[node] != :changed
  claim @suits(graphs, stages.with_item_at(node, :changed))

  proof landing_drops_a_sender(graphs, stages, node)
  @counts[graphs.old_hops[node]] -= 1
}

// Whether traffic could be stranded if `node` joined the round.
pub fn Senders.could_strand(self, graphs: Graphs, stages: [Stage], node: Size) -> Bool {
  proved require stages.size == graphs.node_count() and @suits(graphs, stages)
  proved require node < stages.size and graphs.differ_at(node)
  claim result == would_strand(graphs, stages, node)

  if not @has_absent { return false }
  if graphs.leaves(node) { return @counts[node] > 0 }
  hop = graphs.new_hops[node]
  graphs.joins(hop) and stages[hop] != :changed
}
