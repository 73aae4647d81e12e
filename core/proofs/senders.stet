part of senders

proof fn landing_drops_a_sender(graphs: Graphs, stages: [Stage], node: Size) {
  require stages.size == graphs.node_count(), node < stages.size, stages[node] != :changed

  spec landed = stages.with_item_at(node, :changed)

  claim every hop in 0..slots_for(graphs.node_count()) {
    count_senders(graphs, landed, hop)
      == count_senders(graphs, stages, hop) - if hop == graphs.old_hops[node] { 1 } else { 0 }
  }
}

// The state in which this change has landed, and no other of its round.
spec fn with_only(graphs: Graphs, stages: [Stage], node: Int) -> [Size] {
  range_list(0, min(stages.size, graphs.node_count())).map(n => {
    if n == node or stages[n] == :changed { graphs.new_hops[n] } else { graphs.old_hops[n] }
  })
}

pub proof fn stranding_is_unsafe(graphs: Graphs, stages: [Stage], node: Size) {
  require node < stages.size, stages[node] == :waiting, would_strand(graphs, stages, node)
  claim not is_safe(graphs, stages.with_item_at(node, :changing))

  routes.is_not_its_own_hop(graphs.old_hops, node)
  hops = with_only(graphs, stages, node)
  routes.dead_ends_never_arrive(hops)
}

pub proof fn joins_without_stranding(graphs: Graphs, stages: [Stage], node: Size) {
  require stages.size == graphs.node_count(), is_safe(graphs, stages)
  require node < stages.size, stages[node] == :waiting, not would_strand(graphs, stages, node)
  claim never_strands(graphs, stages.with_item_at(node, :changing))

  prove every hops: List<Size> {
    if can_occur(graphs, stages.with_item_at(node, :changing), hops) { has_no_dead_end(hops) }
  } by {
    unlanded = hops.with_item_at(node, graphs.old_hops[node])
    prove can_occur(graphs, stages, unlanded)
  }
}
