// What an audit can find wrong with a plan.

pub type Flaw<Node: Owned> =
  | unknown(Node)    // The plan names a node that's in neither graph.
  | unchanged(Node)  // The plan touches a node that's the same in both graphs.
  | repeated(Node)   // It changes a node more than once.
  | omitted(Node)    // It never changes a node that differs.
  | loops(Loop<Node>)

// A partial state that breaks a plan. Every earlier round has landed in full, and of the round at
// `round_index`, which counts from 0, only the changes in `landed` have. Each node of `cycle` then
// forwards to the next, and the last to the first.
pub data Loop<Node: Owned> { round_index: Size, landed: List<Node>, cycle: List<Node> }
