part of planner

// Whether these are all of the changes that are still waiting, in order.
spec fn lists_pending(graphs: Graphs, urgent: [Size], stages: [Stage], nodes: [Size]) -> Bool {
  is_in_order(urgent, nodes)
    and (every node in nodes { is_pending(graphs, stages, node) })
    and every node in 0..graphs.node_count() {
      if is_pending(graphs, stages, node) { nodes.has(node) }
    }
}

spec fn none_fits(graphs: Graphs, stages: [Stage], nodes: [Size]) -> Bool {
  every node in nodes {
    node < stages.size and not is_safe(graphs, stages.with_item_at(node, :changing))
  }
}

// An empty round always has room for a change. Follow the new graph from any pending node that's in
// it: the last pending node on that route forwards only to nodes that are in their final state. If
// all that are pending are leaving, the one with the longest old route has no sender.
proof fn some_change_fits(graphs: Graphs, stages: [Stage], node: Size) {
  require is_safe(graphs, stages), is_pending(graphs, stages, node)
  require every n in 0..stages.size { stages[n] != :changing }
  claim not is_full(graphs, stages)

  if is_full(graphs, stages) {
    prove every n in 0..stages.size {
      if is_pending(graphs, stages, n) { is_absent(graphs.new_hops, n) }
    } by {
      prove every steps: Steps {
        if arrives_within(graphs.new_hops, n, steps.count) { false }
      } by {
        route_is_settled(graphs, stages, n, steps.count)
      }
    }

    prove every n in 0..stages.size {
      if is_pending(graphs, stages, n) { would_strand(graphs, stages, n) }
    } by {
      if not would_strand(graphs, stages, n) {
        senders.joins_without_stranding(graphs, stages, n)
        search.joins_safely(graphs, stages, n, new_route(graphs, absence_for(stages.size), 0))
      }
    }

    routes.routes_have_a_limit(graphs.old_hops, stages.size)
    prove every steps: Steps {
      if routes.all_arrive_within(graphs.old_hops, stages.size, steps.count) { false }
    } by {
      senders_run_out(graphs, stages, node, steps.count)
    }
  }
}

// If each pending node had a sender that's pending too, some old route would be too long.
proof fn senders_run_out(graphs: Graphs, stages: [Stage], node: Size, steps: Int) {
  require every n in 0..stages.size { stages[n] != :changing }
  require is_pending(graphs, stages, node),
    every n in 0..stages.size {
      if is_pending(graphs, stages, n) {
        is_absent(graphs.new_hops, n)
          and would_strand(graphs, stages, n)
          and arrives_within(graphs.old_hops, n, steps)
      }
    }

  claim false
  decreases max(steps, 0)

  // Each pending node is a step nearer the destination than its sender.
  if steps > 0 { senders_run_out(graphs, stages, node, steps - 1) }
}

// Whether traffic from `node` is at `other` at some time in its first steps.
spec fn passes(hops: [Size], node: Int, steps: Int, other: Int) -> Bool {
  decreases max(steps, 0)

  node == other
    or (steps > 0 and 0 <= node < hops.size and passes(hops, hops[node], steps - 1, other))
}

spec fn new_route(graphs: Graphs, node: Int, steps: Int) -> [Bool] {
  range_list(0, slots_for(graphs.node_count()))
    .map(other => passes(graphs.new_hops, node, steps, other))
}

proof fn route_is_settled(graphs: Graphs, stages: [Stage], node: Size, steps: Int) {
  require stages.size == graphs.node_count(), is_safe(graphs, stages), is_full(graphs, stages)
  require every n in 0..stages.size { stages[n] != :changing }
  require arrives_within(graphs.new_hops, node, steps)

  spec route = new_route(graphs, node, steps)

  claim is_closed(graphs, stages, route) and route[node]
  claim every n in 0..stages.size {
    if route[n] { not is_pending(graphs, stages, n) }
  }

  decreases max(steps, 0)

  if node < stages.size {
    next = graphs.new_hops[node]
    rest = new_route(graphs, next, steps - 1)
    route_is_settled(graphs, stages, next, steps - 1)
    if is_pending(graphs, stages, node) {
      senders.joins_without_stranding(graphs, stages, node)
      search.joins_safely(graphs, stages, node, rest)
    }
  }
}
