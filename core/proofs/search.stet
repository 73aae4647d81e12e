part of search

import ../routes { absence_for, destination_for }

// A cycle in the union of the possible steps is a cycle in some state that can occur.
pub proof fn loop_is_unsafe(graphs: Graphs, stages: [Stage], cycle: [Size]) {
  require is_loop(graphs, stages, cycle)
  claim not is_safe(graphs, stages)

  hops = range_list(0, stages.size).map(node => hop_along(graphs, stages, cycle, node))
  routes.cycle_never_arrives(hops, cycle)
}

pub spec fn following(cycle: [Size], at: Int) -> Size {
  require 0 <= at < cycle.size

  if at + 1 < cycle.size { cycle[at + 1] } else { cycle[0] }
}

spec fn hop_along(graphs: Graphs, stages: [Stage], cycle: [Size], node: Int) -> Size {
  if cycle.find_where(n => n == node) is some(at) { return following(cycle, at) }
  if not (0 <= node < min(stages.size, graphs.node_count())) { return 0 }
  if stages[node] == :changed { graphs.new_hops[node] } else { graphs.old_hops[node] }
}

// Whether no possible step leaves the region, which has a flag for each number that a hop can be.
pub spec fn is_closed(graphs: Graphs, stages: [Stage], region: [Bool]) -> Bool {
  stages.size == graphs.node_count()
    and region.size == slots_for(graphs.node_count())
    and every node in 0..stages.size {
      if region[node] {
        (stages[node] == :changed or region[graphs.old_hops[node]])
          and (stages[node] == :waiting or region[graphs.new_hops[node]])
      }
    }
}

// A node can join the round if its new hop is in a closed region that the node itself is outside.
pub proof fn joins_safely(graphs: Graphs, stages: [Stage], node: Size, region: [Bool]) {
  require is_safe(graphs, stages), is_closed(graphs, stages, region)
  require node < stages.size, stages[node] == :waiting
  require region[graphs.new_hops[node]], not region[node]
  require never_strands(graphs, stages.with_item_at(node, :changing))
  claim is_safe(graphs, stages.with_item_at(node, :changing))

  prove every hops: List<Size> {
    if can_occur(graphs, stages.with_item_at(node, :changing), hops) { all_arrive(hops) }
  } by {
    // Without this change the state could already occur, so all of its nodes arrive.
    unlanded = hops.with_item_at(node, graphs.old_hops[node])
    if hops[node] != graphs.old_hops[node] { redirect_arrives(unlanded, hops, node, region) }
  }
}

spec fn differ_only_at(a: [Size], b: [Size], moved: Int) -> Bool {
  a.size == b.size
    and 0 <= moved < a.size
    and every node in 0..a.size { node == moved or a[node] == b[node] }
}

spec fn stays_inside(hops: [Size], region: [Bool]) -> Bool {
  region.size == slots_for(hops.size) and every node in 0..hops.size {
    hops[node] < slots_for(hops.size) and (not region[node] or region[hops[node]])
  }
}

proof fn redirect_arrives(a: [Size], b: [Size], moved: Int, region: [Bool]) {
  require differ_only_at(a, b, moved), all_arrive(a), stays_inside(a, region)
  require b[moved] < slots_for(b.size), region[b[moved]], not region[moved], has_no_dead_end(b)
  claim all_arrive(b)

  if not is_absent(b, moved) {
    prove every steps: Steps {
      if arrives_within(a, b[moved], steps.count) { arrives(b, b[moved]) }
    } by {
      arrives_inside(a, b, moved, region, b[moved], steps.count)
    }

    routes.arrives_by_next_hop(b, moved)
  }

  prove every node in 0..b.size {
    if not is_absent(b, node) { arrives(b, node) }
  } by {
    prove every steps: Steps {
      if arrives_within(a, node, steps.count) { arrives(b, node) }
    } by {
      arrives_through(a, b, moved, node, steps.count)
    }
  }
}

// Traffic inside the region never meets the node that moved.
proof fn arrives_inside(a: [Size], b: [Size], moved: Int, region: [Bool], node: Int, steps: Int) {
  require differ_only_at(a, b, moved), stays_inside(a, region), not region[moved]
  require 0 <= node <= destination_for(a.size), region[node], arrives_within(a, node, steps)
  claim arrives(b, node)
  decreases max(steps, 0)

  if node < a.size {
    arrives_inside(a, b, moved, region, a[node], steps - 1)
    routes.arrives_by_next_hop(b, node)
  }
}

// Other traffic goes as it did, until it arrives or meets the node that moved.
proof fn arrives_through(a: [Size], b: [Size], moved: Int, node: Int, steps: Int) {
  require differ_only_at(a, b, moved), is_absent(b, moved) or arrives(b, moved)
  require has_no_dead_end(b), not is_absent(b, node), arrives_within(a, node, steps)
  claim arrives(b, node)
  decreases max(steps, 0)

  if node != destination_for(a.size) and node != moved {
    arrives_through(a, b, moved, a[node], steps - 1)
    routes.arrives_by_next_hop(b, node)
  }
}

// The nodes that a search has finished with, or has no need to visit.
spec fn Search.ruled_out(self, path: [Size], floor: u32) -> [Bool] {
  range_list(0, min(@marks.size, @levels.size)).map(n => {
    (@marks[n] == @number and not path.has(n)) or @levels[n] < floor
  })
}

// Whether each old hop that the path could have taken, and didn't, is in the region.
spec fn skips_only(graphs: Graphs, stages: [Stage], path: [Size], region: [Bool]) -> Bool {
  stages.size == graphs.node_count()
    and region.size == slots_for(graphs.node_count())
    and every i in 1..path.size {
      path[i - 1] < stages.size
        and (stages[path[i - 1]] == :changed
          or path[i] == graphs.old_hops[path[i - 1]]
          or region[graphs.old_hops[path[i - 1]]])
    }
}

proof fn never_steps_back(graphs: Graphs, stages: [Stage], path: [Size]) {
  require is_safe(graphs, stages), is_path(graphs, stages, path)
  claim every at in 0..path.size {
    not may_step(graphs, stages, path[path.size - 1], path[at])
  } by {
    if may_step(graphs, stages, path[path.size - 1], path[at]) {
      loop_is_unsafe(graphs, stages, path[at..])
    }
  }
}

proof fn path_has_no_shortcut(graphs: Graphs, stages: [Stage], path: [Size], region: [Bool]) {
  require path.size > 0

  spec node = path[path.size - 1]

  require is_safe(graphs, stages), is_closed(graphs, stages, region)
  require is_path(graphs, stages, path), skips_only(graphs, stages, path, region)
  require node < stages.size, stages[node] == :waiting, not region[node]
  require path[0] == graphs.new_hops[node], region.size <= Size.max_items()

  spec joined = stages.with_item_at(node, :changing)

  require never_strands(graphs, joined)

  claim has_no_shortcut(graphs, joined, path)

  prove every hops: List<Size> {
    if can_occur(graphs, joined, hops) and follows_or_lags(graphs, hops, path) {
      is_cycle(hops, path) or all_arrive(hops)
    }
  } by {
    unlanded = hops.with_item_at(node, graphs.old_hops[node])
    if hops[node] != graphs.old_hops[node] and first_exit(hops, path) is some(exit) {
      // Traffic follows the path this far, and then enters the region for good.
      prove region[hops[path[exit]]]
      detour_arrives(unlanded, hops, node, path[..exit + 1], region)
    }
  }
}

// The position of the first node that doesn't forward to the path's next one.
spec fn first_exit(hops: [Size], path: [Size]) -> Int? {
  claim every i in 1..=(result else (path.size - 1)) {
    i < path.size and hops.get(path[i - 1]) == path[i]
  }

  claim if result is some(at) {
    0 <= at < path.size - 1 and hops.get(path[at]) != path[at + 1]
  }

  if path.size < 2 { return none }
  last = path.size - 2
  if first_exit(hops, path[..last + 1]) is some(at) { return at }
  if hops.get(path[last]) != path[last + 1] { last } else { none }
}

// A node can be sent along a walk that ends in the region, if it's outside them both.
proof fn detour_arrives(a: [Size], b: [Size], moved: Int, walk: [Size], region: [Bool]) {
  require differ_only_at(a, b, moved), all_arrive(a), stays_inside(a, region), not region[moved]
  require walk.size > 0, every node in walk { node < a.size and node != moved }
  require every i in 1..walk.size { a[walk[i - 1]] == walk[i] }
  require b[moved] == walk[0], region[a[walk[walk.size - 1]]], region.size <= Size.max_items()
  require has_no_dead_end(b)

  claim all_arrive(b)

  redirect_arrives(a, b, moved, range_list(0, region.size).map(n => region[n] or walk.has(n)))
}

// In a safe round, possible steps never come back to a node, even if no one state has them all.
pub proof fn walk_is_path(graphs: Graphs, stages: [Stage], walk: [Size]) {
  require is_safe(graphs, stages)
  require every i in 1..walk.size { may_step(graphs, stages, walk[i - 1], walk[i]) }
  claim is_path(graphs, stages, walk)
  decreases walk.size

  if walk.size > 1 {
    walk_is_path(graphs, stages, walk[..walk.size - 1])
    never_steps_back(graphs, stages, walk[..walk.size - 1])
  }
}

// If a node can be a hop at some time in a safe round, it's present for all of that round.
pub proof fn hop_stays_present(graphs: Graphs, stages: [Stage], node: Size, hop: Size) {
  require is_safe(graphs, stages), may_step(graphs, stages, node, hop), node != hop
  claim not may_step(graphs, stages, hop, absence_for(stages.size))

  if may_step(graphs, stages, hop, absence_for(stages.size)) {
    hops = range_list(0, stages.size)
      .map(n => hop_along(graphs, stages, [node, hop, Size(absence_for(stages.size))], n))
    prove is_absent(hops, hops[node])  // So that state would strand traffic.
  }
}
