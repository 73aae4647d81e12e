// What an audit can find wrong with a plan.
part of reroute

pub type Flaw<Node: Owned> =
  | unknown(Node)    // The plan names a node that's in neither graph.
  | unchanged(Node)  // The plan touches a node that's the same in both graphs.
  | repeated(Node)   // It changes a node more than once.
  | omitted(Node)    // It never changes a node that differs.
  | loops(Loop<Node>)
  | strands(Stranding<Node>)

// A partial state that breaks a plan. Every earlier round has landed in full, and of the round at
// `round_index`, which counts from 0, only the changes in `landed` have. Each node of `cycle` then
// forwards to the next, and the last to the first.
pub data Loop<Node: Owned> { round_index: Size, landed: List<Node>, cycle: List<Node> }

// Another such state. Every earlier round has landed in full, and of the round at `round_index`,
// only the change to `entry` has. Then `sender` forwards to a node that's absent.
pub data Stranding<Node: Owned> { round_index: Size, entry: Node, sender: Node, absent: Node }

Flaw<Node: Owned + Shown> is Shown {
  fn text(self) -> Text {
    match self {
      :unknown(node) => "{node} isn't in the graphs"
      :unchanged(node) => "{node} is in the plan, but has nothing to change"
      :repeated(node) => "{node} is in the plan more than once"
      :omitted(node) => "{node} has to change, but isn't in the plan"
      :loops(state) => "{state}"
      :strands(state) => "{state}"
    }
  }
}

// People count rounds from 1.
Loop<Node: Owned + Shown> is Shown {
  fn text(self) -> Text {
    landed = @landed.map(node => "{node}").join(" and ")
    verb = if @landed.size == 1 { "changes" } else { "change" }
    "round {@round_index + 1} loops if {landed} {verb} first: {describe_cycle(@cycle)}"
  }
}

Stranding<Node: Owned + Shown> is Shown {
  fn text(self) -> Text {
    dead_end = "{@sender} -> {@absent}, which is absent"
    "round {@round_index + 1} strands traffic if {@entry} changes first: {dead_end}"
  }
}

fn describe_cycle<Node: Shown>(nodes: [Node]) -> Text {
  names = nodes.map(node => "{node}")
  (names + names.first_items(1)).join(" -> ")
}
