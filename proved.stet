// Rules that take several of the package's calls. Generic code is proved only for the types that
// it's given, so this file also has every claim proved for each kind of node in README.md.
import ./core/names { number_of, numbers_of, stands_for }
import ./core/rollout { Graphs, can_occur, every_round_is_safe, stages_during, times_changed }
import ./core/routes { Steps, arrives_within }
import ./reroute { Migration }

part core/proofs/proved

pub data Port { device: Text, slot: Int }

pub fn holds_for_ints(destination: Int, old_hops: Map<Int, Int>, new_hops: Map<Int, Int>) -> Bool {
  _ = plan_delivers_traffic(destination, old_hops, new_hops)
  plan_passes_audit(destination, old_hops, new_hops)
}

pub fn holds_for_texts(
  destination: Text,
  old_hops: Map<Text, Text>,
  new_hops: Map<Text, Text>,
) -> Bool {
  _ = plan_delivers_traffic(destination, old_hops, new_hops)
  plan_passes_audit(destination, old_hops, new_hops)
}

pub fn holds_for_records(
  destination: Port,
  old_hops: Map<Port, Port>,
  new_hops: Map<Port, Port>,
) -> Bool {
  _ = plan_delivers_traffic(destination, old_hops, new_hops)
  plan_passes_audit(destination, old_hops, new_hops)
}

fn plan_passes_audit<Node: Key + Copy + Owned>(
  destination: Node,
  old_hops: Map<Node, Node>,
  new_hops: Map<Node, Node>,
) -> Bool {
  claim if succeeds { result }

  migration = Migration<Node>(destination, old_hops, new_hops)
  migration.audit(migration.plan()) is none
}

// The harm that must never happen, in the caller's own names. It shares no definition with the
// other claims, so a slip in how they number nodes or describe a round can't hide a loss of
// traffic.
fn plan_delivers_traffic<Node: Key + Copy + Owned>(
  destination: Node,
  old_hops: Map<Node, Node>,
  new_hops: Map<Node, Node>,
) -> List<List<Node>> {
  claim if succeeds { always_delivers(destination, old_hops, new_hops, result) }

  migration = Migration<Node>(destination, old_hops, new_hops)
  rounds = migration.plan()
  proof safe_rounds_deliver(migration.nodes, migration.graphs, old_hops, new_hops, rounds)
  rounds
}

spec fn always_delivers<Node: Key + Copy + Owned>(
  destination: Node,
  old_hops: Map<Node, Node>,
  new_hops: Map<Node, Node>,
  rounds: [List<Node>],
) -> Bool {
  every r in 0..rounds.size {
    every hops: Map<Node, Node> {
      if is_partial_state(old_hops, new_hops, rounds[..r], rounds[r], hops) {
        every node, _ in old_hops { reaches(destination, hops, node) }
      }
    }
  }
}

// Whether `hops` is the graph once the earlier rounds have landed, and any part of this one.
spec fn is_partial_state<Node: Key + Copy + Owned>(
  old_hops: Map<Node, Node>,
  new_hops: Map<Node, Node>,
  earlier: [List<Node>],
  round: [Node],
  hops: Map<Node, Node>,
) -> Bool {
  every node, _ in old_hops {
    if earlier.any(landed => landed.has(node)) {
      hops.get(node) == new_hops.get(node)
    } else {
      hops.get(node) == old_hops.get(node)
        or (round.has(node) and hops.get(node) == new_hops.get(node))
    }
  }
}

spec fn reaches<Node: Key + Copy + Owned>(
  destination: Node,
  hops: Map<Node, Node>,
  node: Node,
) -> Bool {
  any steps: Steps { reaches_within(destination, hops, node, steps.count) }
}

spec fn reaches_within<Node: Key + Copy + Owned>(
  destination: Node,
  hops: Map<Node, Node>,
  node: Node,
  steps: Int,
) -> Bool {
  decreases max(steps, 0)

  node == destination
    or (steps > 0
      and hops.get(node) is some(hop)
      and reaches_within(destination, hops, hop, steps - 1))
}
