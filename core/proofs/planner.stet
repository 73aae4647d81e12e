part of planner

// Whether these are all of the changes that are still waiting, in order.
spec fn lists_pending(graphs: Graphs, stages: [Stage], nodes: [Size]) -> Bool {
  is_ascending(nodes)
    and (every node in nodes { is_pending(graphs, stages, node) })
    and every node in 0..graphs.node_count() {
      if is_pending(graphs, stages, node) { nodes.has(node) }
    }
}

spec fn none_fits(graphs: Graphs, stages: [Stage], nodes: [Size]) -> Bool {
  every node in nodes {
    node < stages.size and not is_safe(graphs, stages.with_item_at(node, :changing))
  }
}

// An empty round always has room for a change. Follow the new graph from any pending node: the last
// pending node on that route forwards only to nodes that are already in their final state.
proof fn some_change_fits(graphs: Graphs, stages: [Stage], node: Size) {
  require is_safe(graphs, stages), is_pending(graphs, stages, node)
  require every n in 0..stages.size { stages[n] != :changing }
  claim not is_full(graphs, stages)

  prove every steps: Steps {
    if is_full(graphs, stages) and arrives_within(graphs.new_hops, node, steps.count) { false }
  } by {
    route_is_settled(graphs, stages, node, steps.count)
  }
}

// Whether traffic from `node` is at `other` at some time in its first steps.
spec fn passes(hops: [Size], node: Int, steps: Int, other: Int) -> Bool {
  decreases max(steps, 0)

  node == other
    or (steps > 0 and 0 <= node < hops.size and passes(hops, hops[node], steps - 1, other))
}

spec fn new_route(graphs: Graphs, node: Int, steps: Int) -> [Bool] {
  range_list(0, graphs.node_count() + 1).map(other => passes(graphs.new_hops, node, steps, other))
}

proof fn route_is_settled(graphs: Graphs, stages: [Stage], node: Size, steps: Int) {
  require stages.size == graphs.node_count(), is_safe(graphs, stages), is_full(graphs, stages)
  require every n in 0..stages.size { stages[n] != :changing }
  require arrives_within(graphs.new_hops, node, steps)

  spec route = new_route(graphs, node, steps)

  claim is_closed(graphs, stages, route) and route[node]
  claim every n in 0..stages.size {
    if route[n] { not is_pending(graphs, stages, n) }
  }

  decreases max(steps, 0)

  if node < stages.size {
    next = graphs.new_hops[node]
    rest = new_route(graphs, next, steps - 1)
    route_is_settled(graphs, stages, next, steps - 1)
    if is_pending(graphs, stages, node) { search.joins_safely(graphs, stages, node, rest) }
  }
}
