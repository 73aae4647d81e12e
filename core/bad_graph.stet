// Why a pair of graphs can be refused.
part of reroute

pub table Side | word: Str {
  old_graph    | "old"
  new_graph    | "new"
}

pub type Defect<Node: Owned> =
  | no_next_hop(Node)  // One of the graphs mentions this node, and this one gives it no hop.
  | cycle(List<Node>)  // Each of these nodes forwards to the next, and the last to the first.
  | destination_forwards(Node)  // The destination would pass its traffic on to this node.
  | listed_destination_forwards(Node, Node)  // The first is a destination, and the second its hop.

// One of the graphs loses traffic by itself, so no plan could be safe.
pub data BadGraph<Node: Owned> { side: Side, defect: Defect<Node> }

BadGraph<Node: Owned + Shown> is Shown {
  fn text(self) -> Text {
    match @defect {
      :no_next_hop(node) => "the {@side.word} graph has no next hop for {node}"
      :cycle(nodes) => "the {@side.word} graph has a loop: {describe_cycle(nodes)}"
      :destination_forwards(hop) => "in the {@side.word} graph, the destination forwards to {hop}"
      :listed_destination_forwards(node, hop) =>
        "in the {@side.word} graph, the destination {node} forwards to {hop}"
    }
  }
}
