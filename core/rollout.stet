// The states between an old graph and a new one, and which of them are safe. Nodes are numbered as
// in routes.stet.
import ./routes { all_arrive, is_graph }

// Two graphs on the same nodes, in each of which every node reaches the destination.
pub type Graphs { pub readonly old_hops: List<Size>, pub readonly new_hops: List<Size> }
  claim @old_hops.size == @new_hops.size
  claim is_graph(@old_hops) and is_graph(@new_hops)
  claim all_arrive(@old_hops) and all_arrive(@new_hops)

pub fn Graphs.new(take old_hops: List<Size>, take new_hops: List<Size>) -> Graphs {
  proved require old_hops.size == new_hops.size
  proved require is_graph(old_hops) and is_graph(new_hops)
  proved require all_arrive(old_hops) and all_arrive(new_hops)

  Graphs { old_hops, new_hops }
}

// The number of nodes, apart from the destination.
pub fn Graphs.node_count(self) -> Size { @old_hops.size }

pub fn Graphs.differ_at(self, node: Size) -> Bool { @old_hops[node] != @new_hops[node] }

// A node is changing while its round is under way, and may then be using either of its hops.
pub type Stage = waiting | changing | changed

// Whether a node may be forwarding to this hop.
pub spec fn may_step(graphs: Graphs, stages: [Stage], node: Int, hop: Int) -> Bool {
  0 <= node < stages.size
    and stages.size == graphs.node_count()
    and ((stages[node] != :changed and hop == graphs.old_hops[node])
      or (stages[node] != :waiting and hop == graphs.new_hops[node]))
}

// Whether `hops` is the graph that results when some subset of the changing nodes has landed.
pub spec fn can_occur(graphs: Graphs, stages: [Stage], hops: [Size]) -> Bool {
  hops.size == graphs.node_count()
    and every node in 0..hops.size { may_step(graphs, stages, node, hops[node]) }
}

// Whether every node reaches the destination, whichever changes have landed.
pub spec fn is_safe(graphs: Graphs, stages: [Stage]) -> Bool {
  every hops: List<Size> {
    if can_occur(graphs, stages, hops) { all_arrive(hops) }
  }
}
