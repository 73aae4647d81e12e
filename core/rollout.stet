// The states between an old graph and a new one, and which of them are safe. Nodes are numbered as
// in routes.stet.
import ./routes { all_arrive, has_no_dead_end, is_absent, is_graph }

// Two graphs with the same numbering, in each of which every node that's present reaches the
// destination.
pub type Graphs { pub readonly old_hops: List<Size>, pub readonly new_hops: List<Size> }
  claim @old_hops.size == @new_hops.size
  claim is_graph(@old_hops) and is_graph(@new_hops)
  claim all_arrive(@old_hops) and all_arrive(@new_hops)
  claim has_no_dead_end(@old_hops) and has_no_dead_end(@new_hops)

pub fn Graphs.new(take old_hops: List<Size>, take new_hops: List<Size>) -> Graphs {
  proved require old_hops.size == new_hops.size
  proved require is_graph(old_hops) and is_graph(new_hops)
  proved require all_arrive(old_hops) and all_arrive(new_hops)

  proof routes.dead_ends_never_arrive(old_hops)
  proof routes.dead_ends_never_arrive(new_hops)
  Graphs { old_hops, new_hops }
}

// The number of nodes, apart from the destination.
pub fn Graphs.node_count(self) -> Size { @old_hops.size }

pub fn Graphs.absent_hop(self) -> Size { routes.absent_hop(@node_count()) }
pub fn Graphs.slot_count(self) -> Size { routes.slot_count(@node_count()) }

// Whether this number is a node with hops of its own, and not the destination or absence.
pub fn Graphs.is_node(self, number: Size) -> Bool { number < @node_count() }

pub fn Graphs.differ_at(self, node: Size) -> Bool {
  require node < @node_count()

  @old_hops[node] != @new_hops[node]
}

// Whether this is a node that only the new graph has.
pub fn Graphs.joins(self, node: Size) -> Bool {
  @is_node(node) and @old_hops[node] == @absent_hop() and @differ_at(node)
}

// Whether this is a node that only the old graph has.
pub fn Graphs.leaves(self, node: Size) -> Bool {
  @is_node(node) and @new_hops[node] == @absent_hop() and @differ_at(node)
}

// A node is changing while its round is under way, and may then be using either of its hops.
pub type Stage = waiting | changing | changed

// Whether a node may be forwarding to this hop.
pub spec fn may_step(graphs: Graphs, stages: [Stage], node: Int, hop: Int) -> Bool {
  0 <= node < stages.size
    and stages.size == graphs.node_count()
    and ((stages[node] != :changed and hop == graphs.old_hops[node])
      or (stages[node] != :waiting and hop == graphs.new_hops[node]))
}

// Whether `hops` is the graph that results when some subset of the changing nodes has landed.
pub spec fn can_occur(graphs: Graphs, stages: [Stage], hops: [Size]) -> Bool {
  hops.size == graphs.node_count()
    and every node in 0..hops.size { may_step(graphs, stages, node, hops[node]) }
}

// Whether every node that's present reaches the destination, whichever changes have landed.
pub spec fn is_safe(graphs: Graphs, stages: [Stage]) -> Bool {
  every hops: List<Size> {
    if can_occur(graphs, stages, hops) { all_arrive(hops) }
  }
}

// Whether no node forwards to an absent one, whichever changes have landed.
pub spec fn never_strands(graphs: Graphs, stages: [Stage]) -> Bool {
  every hops: List<Size> {
    if can_occur(graphs, stages, hops) { has_no_dead_end(hops) }
  }
}

// How many times these rounds change a node.
pub spec fn times_changed(rounds: [List<Size>], node: Int) -> Int {
  rounds.sum(round => round.count(member => member == node))
}

// Each node's stage while `round` is under way, once the earlier rounds have landed.
pub spec fn stages_during(graphs: Graphs, earlier: [List<Size>], round: [Size]) -> [Stage] {
  range_list(0, graphs.node_count()).map(node => stage_during(earlier, round, node))
}

pub spec fn stage_during(earlier: [List<Size>], round: [Size], node: Int) -> Stage {
  if times_changed(earlier, node) > 0 { return :changed }
  if round.any(member => member == node) { :changing } else { :waiting }
}

pub spec fn every_round_is_safe(graphs: Graphs, rounds: [List<Size>]) -> Bool {
  every r in 0..rounds.size {
    is_safe(graphs, stages_during(graphs, rounds[..r], rounds[r]))
  }
}

// Whether each node that differs changes exactly once, and nothing else is touched.
pub spec fn changes_each_once(graphs: Graphs, rounds: [List<Size>]) -> Bool {
  (every round in rounds {
    every node in round { node < graphs.node_count() }
  })
    and every node in 0..graphs.node_count() {
      times_changed(rounds, node)
        == if graphs.old_hops[node] == graphs.new_hops[node] { 0 } else { 1 }
    }
}
