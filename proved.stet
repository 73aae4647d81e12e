// Rules that take several of the package's calls. Generic code is proved only for the types that
// it's given, so this file also has every claim proved for each kind of node in README.md.
import ./reroute { Migration }

pub data Port { device: Text, slot: Int }

pub fn holds_for_ints(destination: Int, old_hops: Map<Int, Int>, new_hops: Map<Int, Int>) -> Bool {
  plan_passes_audit(destination, old_hops, new_hops)
}

pub fn holds_for_texts(
  destination: Text,
  old_hops: Map<Text, Text>,
  new_hops: Map<Text, Text>,
) -> Bool {
  plan_passes_audit(destination, old_hops, new_hops)
}

pub fn holds_for_records(
  destination: Port,
  old_hops: Map<Port, Port>,
  new_hops: Map<Port, Port>,
) -> Bool {
  plan_passes_audit(destination, old_hops, new_hops)
}

fn plan_passes_audit<Node: Key + Copy + Owned>(
  destination: Node,
  old_hops: Map<Node, Node>,
  new_hops: Map<Node, Node>,
) -> Bool {
  claim if succeeds { result }

  migration = Migration<Node>(destination, old_hops, new_hops)
  migration.audit(migration.plan()) is none
}
