// Decides whether one more change could make a round loop.
//
// A loop uses one hop of each node on it, so some subset of a round can loop exactly when the union
// of the possible steps has a cycle. If that union has none yet, a node's new hop adds one exactly
// when it leads back to the node.
import graph
import ./rollout { Graphs, Stage, can_occur, is_safe, may_step, never_strands }
import ./routes {
  Steps, all_arrive, arrives, arrives_within, has_no_dead_end, is_absent, is_cycle, slots_for,
}

part proofs/search

pub type Search {
  // No hop of either graph goes up a level, so a search can skip all that's below where it began.
  levels: List<u32>,
  // A node has been seen if its mark is the current search's number, so nothing needs clearing.
  marks: List<Int>,
  number: Int,
}
  claim every node in 0..@marks.size { @marks[node] <= @number }

pub spec fn Search.suits(self, graphs: Graphs) -> Bool {
  @marks.size == slots_for(graphs.node_count()) and never_climbs(graphs, @levels)
}

spec fn never_climbs(graphs: Graphs, levels: [u32]) -> Bool {
  levels.size == slots_for(graphs.node_count()) and every node in 0..graphs.node_count() {
    levels[graphs.old_hops[node]] <= levels[node] and levels[graphs.new_hops[node]] <= levels[node]
  }
}

pub fn Search.new(graphs: Graphs) -> Search {
  claim result.suits(graphs)

  Search { levels: find_levels(graphs), marks: List.filled(graphs.slot_count(), 0), number: 0 }
}

// The levels are the strongly connected components of the two graphs together.
fn find_levels(graphs: Graphs) -> List<u32> {
  claim never_climbs(graphs, result)

  both = graph.Graph.filled_by(graphs.slot_count(), (edit edges, node) => {
    if graphs.is_node(node) {
      edges.add(graphs.old_hops[node])
      edges.add(graphs.new_hops[node])
    }
  })

  // The library documents this numbering, but doesn't claim it, and every round's safety needs it.
  levels = both.strongly_connected_components().labels
  for node in 0..graphs.node_count() {
    if max(levels[graphs.old_hops[node]], levels[graphs.new_hops[node]]) > levels[node] {
      panic("a component is numbered after all that it leads to")
    }
  }

  levels
}

// Whether these nodes are all different, and each may be forwarding to the next.
pub spec fn is_path(graphs: Graphs, stages: [Stage], path: [Size]) -> Bool {
  (every i in 1..path.size { may_step(graphs, stages, path[i - 1], path[i]) })
    and every j in 0..path.size {
      every i in 0..j { path[i] != path[j] }
    }
}

pub spec fn is_loop(graphs: Graphs, stages: [Stage], cycle: [Size]) -> Bool {
  cycle.size > 0
    and is_path(graphs, stages, cycle)
    and may_step(graphs, stages, cycle[cycle.size - 1], cycle[0])
}

// Whether each node of the cycle either follows it or still uses its old hop.
pub spec fn follows_or_lags(graphs: Graphs, hops: [Size], cycle: [Size]) -> Bool {
  hops.size == graphs.node_count() and every at, node in cycle {
    node < hops.size and (hops[node] == following(cycle, at) or hops[node] == graphs.old_hops[node])
  }
}

// Whether all traffic arrives as long as any change that the cycle needs hasn't landed.
pub spec fn has_no_shortcut(graphs: Graphs, stages: [Stage], cycle: [Size]) -> Bool {
  every hops: List<Size> {
    if can_occur(graphs, stages, hops) and follows_or_lags(graphs, hops, cycle) {
      is_cycle(hops, cycle) or all_arrive(hops)
    }
  }
}

pub type Finding =
  | loops(List<Size>)
  | safe(Size)  // The search had to visit this many nodes to be sure.

// Looks for a loop that could form if `node` joined the round.
pub fn Search.find_loop(edit self, graphs: Graphs, stages: [Stage], node: Size) -> Finding {
  proved require @suits(graphs) and stages.size == graphs.node_count()
  proved require node < stages.size and stages[node] == :waiting and is_safe(graphs, stages)
  spec joined = stages.with_item_at(node, :changing)

  proved require never_strands(graphs, joined)

  claim (result is :safe(_)) == is_safe(graphs, joined)
  claim if result is :loops(cycle) { is_loop(graphs, joined, cycle) and cycle.last() == node }
  claim if result is :loops(cycle) { has_no_shortcut(graphs, joined, cycle) }
  claim @suits(graphs)
  claim terminates

  start = graphs.new_hops[node]
  floor = @levels[node]
  @number += 1
  @marks[start] = @number
  var path: List<Size> = [start], visits: Size = 0
  while path.last() is some(last) {
    // Every node on the path is marked, so the search never adds one twice.
    invariant is_path(graphs, stages, path) and (path.size == 0 or path[0] == start)
    invariant every i in 0..path.size { path[i] < @marks.size and @marks[path[i]] == @number }
    invariant every n in 0..stages.size {
      if @marks[n] == @number and not path.has(n) {
        n != node and @next_step(graphs, stages, n, floor) is none
      }
    }

    invariant is_closed(graphs, stages, @ruled_out(path, floor))
    invariant skips_only(graphs, stages, path, @ruled_out(path, floor))
    decreases (@marks.count(mark => mark != @number), path.size)

    if last == node {
      proof loop_is_unsafe(graphs, joined, path)
      proof path_has_no_shortcut(graphs, stages, path, @ruled_out(path, floor))
      return :loops(path)
    }

    proof never_steps_back(graphs, stages, path)
    if @next_step(graphs, stages, last, floor) is some(next) {
      @marks[next] = @number
      visits += 1
      path.push(next)
    } else {
      _ = path.pop()
    }
  }

  proof joins_safely(
    graphs,
    stages,
    node,
    range_list(0, @marks.size).map(n => @marks[n] == @number or @levels[n] < floor),
  )
  :safe(visits)
}

// The old hop is tried first, so that a loop takes a new hop only where the old one leads to none.
fn Search.next_step(self, graphs: Graphs, stages: [Stage], node: Size, floor: u32) -> Size? {
  proved require @suits(graphs) and stages.size == graphs.node_count()

  if not graphs.is_node(node) { return none }
  old_hop = graphs.old_hops[node]
  if stages[node] != :changed and @needs_visit(old_hop, floor) { return old_hop }
  new_hop = graphs.new_hops[node]
  if stages[node] != :waiting and @needs_visit(new_hop, floor) { return new_hop }
  none
}

fn Search.needs_visit(self, node: Size, floor: u32) -> Bool {
  proved require node < @marks.size and node < @levels.size

  @marks[node] != @number and @levels[node] >= floor
}
