// Why a list of urgent nodes can be refused.
part of reroute

// The list has a name that's in neither graph, which is probably a slip.
pub data UnknownNode<Node: Owned> { node: Node }

UnknownNode<Node: Owned + Shown> is Shown {
  fn text(self) -> Text { "{@node} isn't in the graphs" }
}
