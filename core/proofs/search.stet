part of search

// A cycle in the union of the possible steps is a cycle in some state that can occur.
pub proof fn loop_is_unsafe(graphs: Graphs, stages: [Stage], cycle: [Size]) {
  require is_loop(graphs, stages, cycle)
  claim not is_safe(graphs, stages)

  hops = range_list(0, stages.size).map(node => hop_along(graphs, stages, cycle, node))
  routes.cycle_never_arrives(hops, cycle)
}

pub spec fn following(cycle: [Size], at: Int) -> Size {
  require 0 <= at < cycle.size

  if at + 1 < cycle.size { cycle[at + 1] } else { cycle[0] }
}

spec fn hop_along(graphs: Graphs, stages: [Stage], cycle: [Size], node: Int) -> Size {
  if cycle.find_where(n => n == node) is some(at) { return following(cycle, at) }
  if not (0 <= node < min(stages.size, graphs.node_count())) { return 0 }
  if stages[node] == :changed { graphs.new_hops[node] } else { graphs.old_hops[node] }
}

// Whether no possible step leaves the region, which has a flag for each node and the destination.
pub spec fn is_closed(graphs: Graphs, stages: [Stage], region: [Bool]) -> Bool {
  stages.size == graphs.node_count()
    and region.size == stages.size + 1
    and every node in 0..stages.size {
      if region[node] {
        (stages[node] == :changed or region[graphs.old_hops[node]])
          and (stages[node] == :waiting or region[graphs.new_hops[node]])
      }
    }
}

// A node can join the round if its new hop is in a closed region that the node itself is outside.
pub proof fn joins_safely(graphs: Graphs, stages: [Stage], node: Size, region: [Bool]) {
  require is_safe(graphs, stages), is_closed(graphs, stages, region)
  require node < stages.size, stages[node] == :waiting
  require region[graphs.new_hops[node]], not region[node]
  claim is_safe(graphs, stages.with_item_at(node, :changing))

  prove every hops: List<Size> {
    if can_occur(graphs, stages.with_item_at(node, :changing), hops) { all_arrive(hops) }
  } by {
    // Without this change the state could already occur, so all of its nodes arrive.
    unlanded = hops.with_item_at(node, graphs.old_hops[node])
    if hops[node] != graphs.old_hops[node] { redirect_arrives(unlanded, hops, node, region) }
  }
}

spec fn differ_only_at(a: [Size], b: [Size], moved: Int) -> Bool {
  a.size == b.size
    and 0 <= moved < a.size
    and every node in 0..a.size { node == moved or a[node] == b[node] }
}

spec fn stays_inside(hops: [Size], region: [Bool]) -> Bool {
  region.size == hops.size + 1 and every node in 0..hops.size {
    hops[node] <= hops.size and (not region[node] or region[hops[node]])
  }
}

proof fn redirect_arrives(a: [Size], b: [Size], moved: Int, region: [Bool]) {
  require differ_only_at(a, b, moved), all_arrive(a), stays_inside(a, region)
  require b[moved] <= b.size, region[b[moved]], not region[moved]
  claim all_arrive(b)

  prove every steps: Steps {
    if arrives_within(a, b[moved], steps.count) { arrives(b, b[moved]) }
  } by {
    arrives_inside(a, b, moved, region, b[moved], steps.count)
  }

  routes.arrives_by_next_hop(b, moved)
  prove every node in 0..b.size { arrives(b, node) } by {
    prove every steps: Steps {
      if arrives_within(a, node, steps.count) { arrives(b, node) }
    } by {
      arrives_through(a, b, moved, node, steps.count)
    }
  }
}

// Traffic inside the region never meets the node that moved.
proof fn arrives_inside(a: [Size], b: [Size], moved: Int, region: [Bool], node: Int, steps: Int) {
  require differ_only_at(a, b, moved), stays_inside(a, region), not region[moved]
  require 0 <= node <= a.size, region[node], arrives_within(a, node, steps)
  claim arrives(b, node)
  decreases max(steps, 0)

  if node < a.size {
    arrives_inside(a, b, moved, region, a[node], steps - 1)
    routes.arrives_by_next_hop(b, node)
  }
}

// Other traffic goes as it did, until it arrives or meets the node that moved.
proof fn arrives_through(a: [Size], b: [Size], moved: Int, node: Int, steps: Int) {
  require differ_only_at(a, b, moved), arrives(b, moved), arrives_within(a, node, steps)
  claim arrives(b, node)
  decreases max(steps, 0)

  if node != a.size and node != moved {
    arrives_through(a, b, moved, a[node], steps - 1)
    routes.arrives_by_next_hop(b, node)
  }
}
