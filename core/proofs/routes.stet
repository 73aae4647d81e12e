part of routes

// Whether each node of the path forwards to the next, and the last to `end`.
spec fn is_walk(hops: [Size], path: [Size], end: Int) -> Bool {
  (every i in 0..path.size { path[i] < hops.size })
    and (every i in 1..path.size { hops[path[i - 1]] == path[i] })
    and (path.size == 0 or hops[path[path.size - 1]] == end)
}

proof fn arrives_in_time(hops: [Size], node: Int, steps: Steps) {
  require arrives_within(hops, node, steps.count)
  claim arrives(hops, node)
}

pub proof fn arrives_by_next_hop(hops: [Size], node: Int) {
  require 0 <= node < hops.size, arrives(hops, hops[node])
  claim arrives(hops, node)

  prove every steps: Steps {
    if arrives_within(hops, hops[node], steps.count) { arrives(hops, node) }
  } by {
    prove arrives_within(hops, hops[node], max(steps.count, 0))
    arrives_in_time(hops, node, Steps { count: max(steps.count, 0) + 1 })
  }
}

proof fn walk_arrives(hops: [Size], path: [Size], end: Int) {
  require is_walk(hops, path, end), end == destination_for(hops.size) or arrives(hops, end)
  claim every node in path { arrives(hops, node) }
  decreases path.size

  if path.last() is some(last) {
    arrives_by_next_hop(hops, last)
    walk_arrives(hops, path[..path.size - 1], last)
  }
}

proof fn stays_on_cycle(hops: [Size], cycle: [Size], at: Int, steps: Int) {
  require is_cycle(hops, cycle), 0 <= at < cycle.size
  claim not arrives_within(hops, cycle[at], steps)
  decreases max(steps, 0)

  if steps > 0 {
    stays_on_cycle(hops, cycle, if at + 1 < cycle.size { at + 1 } else { 0 }, steps - 1)
  }
}

pub proof fn cycle_never_arrives(hops: [Size], cycle: [Size]) {
  require is_cycle(hops, cycle)
  claim not all_arrive(hops)

  prove every steps: Steps { not arrives_within(hops, cycle[0], steps.count) } by {
    stays_on_cycle(hops, cycle, 0, steps.count)
  }
}

pub proof fn is_not_its_own_hop(hops: [Size], node: Size) {
  require all_arrive(hops), node < hops.size
  claim hops[node] != node

  if hops[node] == node { cycle_never_arrives(hops, [node]) }
}

pub proof fn dead_ends_never_arrive(hops: [Size]) {
  claim if all_arrive(hops) { has_no_dead_end(hops) }
}

// Whether each of the first `count` nodes is absent, or arrives in this many steps.
pub spec fn all_arrive_within(hops: [Size], count: Int, steps: Int) -> Bool {
  every node in 0..count { is_absent(hops, node) or arrives_within(hops, node, steps) }
}

proof fn arrives_with_more(hops: [Size], node: Int, steps: Int, more: Int) {
  require steps <= more
  claim if arrives_within(hops, node, steps) { arrives_within(hops, node, more) }
  decreases max(steps, 0)

  if steps > 0 and 0 <= node < hops.size {
    arrives_with_more(hops, hops[node], steps - 1, more - 1)
  }
}

spec fn has_limit(hops: [Size], count: Int) -> Bool {
  any steps: Steps { all_arrive_within(hops, count, steps.count) }
}

pub proof fn routes_have_a_limit(hops: [Size], count: Int) {
  require all_arrive(hops), 0 <= count <= hops.size
  claim has_limit(hops, count)
  decreases count

  if count > 0 {
    last = count - 1
    routes_have_a_limit(hops, last)
    prove every limit: Steps {
      if all_arrive_within(hops, last, limit.count) { has_limit(hops, count) }
    } by {
      prove every steps: Steps {
        if arrives_within(hops, last, steps.count) { has_limit(hops, count) }
      } by {
        longer = max(limit.count, steps.count)
        arrives_with_more(hops, last, steps.count, longer)
      }
    }
  }
}
