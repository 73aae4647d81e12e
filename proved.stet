// Rules that take several of the package's calls. Generic code is proved only for the types that
// it's given, so this file also has every claim proved for each kind of node in README.md.
import ./core/auditor
import ./core/names { number_of, numbers_of, stands_for }
import ./core/planner { every_round_is_in_order, with_only_lower }
import ./core/rollout {
  Graphs, can_occur, changes_each_once, every_round_is_safe, is_safe, stages_during, times_changed,
}
import ./core/routes { Steps, arrives_within, has_no_repeats }
import ./core/tables { stands_for_table }
import ./reroute { Flaw, Migration, Stranding }

part core/proofs/proved
part core/proofs/proved_packets
part core/proofs/proved_tables
part core/proofs/proved_urgent

pub data Port { device: Text, slot: Int }

pub fn holds_for_ints(destination: Int, old_hops: Map<Int, Int>, new_hops: Map<Int, Int>) -> Bool {
  _ = plan_delivers_traffic(destination, old_hops, new_hops)
  plan_passes_audit(destination, old_hops, new_hops)
}

pub fn holds_for_texts(
  destination: Text,
  old_hops: Map<Text, Text>,
  new_hops: Map<Text, Text>,
) -> Bool {
  _ = plan_delivers_traffic(destination, old_hops, new_hops)
  plan_passes_audit(destination, old_hops, new_hops)
}

pub fn holds_for_records(
  destination: Port,
  old_hops: Map<Port, Port>,
  new_hops: Map<Port, Port>,
) -> Bool {
  _ = plan_delivers_traffic(destination, old_hops, new_hops)
  plan_passes_audit(destination, old_hops, new_hops)
}

fn plan_passes_audit<Node: Key + Copy + Owned>(
  destination: Node,
  old_hops: Map<Node, Node>,
  new_hops: Map<Node, Node>,
) -> Bool {
  claim if succeeds { result }

  migration = Migration<Node>(destination, old_hops, new_hops)
  migration.audit(migration.plan()) is none
}

// The harm that must never happen, in the caller's own names. It shares no definition with the
// other claims, so a slip in how they number nodes or describe a round can't hide a loss of
// traffic.
fn plan_delivers_traffic<Node: Key + Copy + Owned>(
  destination: Node,
  old_hops: Map<Node, Node>,
  new_hops: Map<Node, Node>,
) -> List<List<Node>> {
  spec before = Table<Node> { destinations: [destination], hops: old_hops }
  spec after = Table<Node> { destinations: [destination], hops: new_hops }

  claim if succeeds { is_harmless(before, after, result) }

  // No node joins or leaves, so none is let off for being absent.
  claim if succeeds {
    every node: Node {
      (role_in(before, node) is :absent) == (role_in(after, node) is :absent)
    }
  }

  migration = Migration<Node>(destination, old_hops, new_hops)
  rounds = migration.plan()
  proof graph_has_roles(migration.nodes, migration.graphs.old_hops, before)
  proof graph_has_roles(migration.nodes, migration.graphs.new_hops, after)
  proof sound_plan_is_harmless(migration.nodes, migration.graphs, before, after, rounds)
  rounds
}

pub data Table<Node: Key + Copy + Owned> { destinations: List<Node>, hops: Map<Node, Node> }

pub fn holds_for_int_tables(before: Table<Int>, after: Table<Int>, rounds: [List<Int>]) -> Bool {
  _ = table_plan_is_harmless(before, after)
  table_audit_is_right(before, after, rounds) is none
}

pub fn holds_for_text_tables(
  before: Table<Text>,
  after: Table<Text>,
  rounds: [List<Text>],
) -> Bool {
  _ = table_plan_is_harmless(before, after)
  table_audit_is_right(before, after, rounds) is none
}

pub fn holds_for_record_tables(
  before: Table<Port>,
  after: Table<Port>,
  rounds: [List<Port>],
) -> Bool {
  _ = table_plan_is_harmless(before, after)
  table_audit_is_right(before, after, rounds) is none
}

// The harm that must never happen to whole tables, again in the caller's own names.
fn table_plan_is_harmless<Node: Key + Copy + Owned>(
  before: Table<Node>,
  after: Table<Node>,
) -> List<List<Node>> {
  claim if succeeds { is_harmless(before, after, result) }

  migration =
    Migration<Node>.of_tables(before.destinations, before.hops, after.destinations, after.hops)
  proof table_has_roles(migration.nodes, migration.graphs.old_hops, before)
  proof table_has_roles(migration.nodes, migration.graphs.new_hops, after)
  rounds = migration.plan()
  proof sound_plan_is_harmless(migration.nodes, migration.graphs, before, after, rounds)
  rounds
}

// A plan that passes does no harm, and a stranding that's shown is real.
fn table_audit_is_right<Node: Key + Copy + Owned>(
  before: Table<Node>,
  after: Table<Node>,
  rounds: [List<Node>],
) -> Flaw<Node>? {
  claim if succeeds and result is none { is_harmless(before, after, rounds) }
  claim if succeeds and result is none { protects_packets(before, after, rounds) }
  claim if succeeds and result is some(:strands(state)) { can_happen(before, after, rounds, state) }

  migration =
    Migration<Node>.of_tables(before.destinations, before.hops, after.destinations, after.hops)
  proof table_has_roles(migration.nodes, migration.graphs.old_hops, before)
  proof table_has_roles(migration.nodes, migration.graphs.new_hops, after)
  verdict = migration.audit(rounds)
  if verdict is none {
    proof sound_plan_is_harmless(migration.nodes, migration.graphs, before, after, rounds)
    proof safe_rounds_protect_packets(migration.nodes, migration.graphs, before, after, rounds)
  }

  if verdict is some(:strands(state)) {
    proof stranding_by_name(migration.nodes, migration.graphs, before, after, rounds, state)
  }

  verdict
}

type Role<Node: Owned> = destination | forwards(Node) | absent

spec fn role_in<Node: Key + Copy + Owned>(table: Table<Node>, node: Node) -> Role<Node> {
  if table.destinations.has(node) { return :destination }
  if table.hops.get(node) is some(hop) { :forwards(hop) } else { :absent }
}

// Whether the plan changes just the nodes that differ, once each, and never loses traffic.
spec fn is_harmless<Node: Key + Copy + Owned>(
  before: Table<Node>,
  after: Table<Node>,
  rounds: [List<Node>],
) -> Bool {
  (every node: Node {
    rounds.sum(round => round.count(entry => entry == node))
      == if role_in(before, node) == role_in(after, node) { 0 } else { 1 }
  })
    and every r in 0..rounds.size {
      every table: Table<Node> {
        if is_partial_table(before, after, rounds[..r], rounds[r], table) { delivers_all(table) }
      }
    }
}

// Whether this is the table once the earlier rounds have landed, and any part of this one.
spec fn is_partial_table<Node: Key + Copy + Owned>(
  before: Table<Node>,
  after: Table<Node>,
  earlier: [List<Node>],
  round: [Node],
  table: Table<Node>,
) -> Bool {
  every node: Node {
    if earlier.any(landed => landed.has(node)) {
      role_in(table, node) == role_in(after, node)
    } else {
      role_in(table, node) == role_in(before, node)
        or (round.has(node) and role_in(table, node) == role_in(after, node))
    }
  }
}

// Traffic that's sent to an absent node is never delivered, so this rules that out too.
spec fn delivers_all<Node: Key + Copy + Owned>(table: Table<Node>) -> Bool {
  every node: Node { role_in(table, node) is :absent or delivers(table, node) }
}

spec fn delivers<Node: Key + Copy + Owned>(table: Table<Node>, node: Node) -> Bool {
  any steps: Steps { delivers_within(table, node, steps.count) }
}

spec fn delivers_within<Node: Key + Copy + Owned>(
  table: Table<Node>,
  node: Node,
  steps: Int,
) -> Bool {
  decreases max(steps, 0)

  match role_in(table, node) {
    :destination => true
    :forwards(hop) => steps > 0 and delivers_within(table, hop, steps - 1)
    :absent => false
  }
}

spec fn can_happen<Node: Key + Copy + Owned>(
  before: Table<Node>,
  after: Table<Node>,
  rounds: [List<Node>],
  state: Stranding<Node>,
) -> Bool {
  if state.round_index >= rounds.size { return false }
  earlier = rounds[..state.round_index]
  rounds[state.round_index].has(state.entry)
    and role_after(before, after, earlier, state.entry, state.sender) == :forwards(state.absent)
    and role_after(before, after, earlier, state.entry, state.absent) is :absent
}

// What a node does once the earlier rounds have landed, and just this entry.
spec fn role_after<Node: Key + Copy + Owned>(
  before: Table<Node>,
  after: Table<Node>,
  earlier: [List<Node>],
  entry: Node,
  node: Node,
) -> Role<Node> {
  has_landed = node == entry or earlier.any(landed => landed.has(node))
  if has_landed { role_in(after, node) } else { role_in(before, node) }
}

pub fn holds_for_urgent_ints(migration: Migration<Int>, urgent: [Int]) -> Bool {
  _ = urgent_plan_is_right(migration, urgent)
  empty_list_changes_nothing(migration) and urgent_plan_passes_audit(migration, urgent)
}

pub fn holds_for_urgent_texts(migration: Migration<Text>, urgent: [Text]) -> Bool {
  _ = urgent_plan_is_right(migration, urgent)
  empty_list_changes_nothing(migration) and urgent_plan_passes_audit(migration, urgent)
}

pub fn holds_for_urgent_records(migration: Migration<Port>, urgent: [Port]) -> Bool {
  _ = urgent_plan_is_right(migration, urgent)
  empty_list_changes_nothing(migration) and urgent_plan_passes_audit(migration, urgent)
}

fn empty_list_changes_nothing<Node: Key + Copy + Owned>(migration: Migration<Node>) -> Bool {
  claim succeeds and result

  migration.plan_urgent([]) == migration.plan()
}

// So all that's proved of a plan that passes an audit holds for this one too.
fn urgent_plan_passes_audit<Node: Key + Copy + Owned>(
  migration: Migration<Node>,
  urgent: [Node],
) -> Bool {
  claim if succeeds { result }

  migration.audit(migration.plan_urgent(urgent)) is none
}

// What a list of urgent nodes does to a plan, in the caller's own names and with no talk of ranks.
fn urgent_plan_is_right<Node: Key + Copy + Owned>(
  migration: Migration<Node>,
  urgent: [Node],
) -> (List<List<Node>>, List<List<Node>>) {
  claim if succeeds { has_same_changes(result.0, result.1) }
  claim if succeeds {
    every round in result.1 { urgent_lead(urgent, round) }
  }

  // If the urgent changes are safe together, none of them is left for a later round.
  claim if succeeds
      and is_safe(
        migration.graphs,
        stages_during(migration.graphs, [], numbers_of(migration.nodes, urgent)),
      ) {
    every r in 1..result.1.size {
      every node in result.1[r] { not urgent.has(node) }
    }
  }

  usual = migration.plan()
  rounds = migration.plan_urgent(urgent)
  proof same_changes_by_name(migration.nodes, migration.graphs, usual, rounds)
  proof urgent_lead_by_name(migration.nodes, migration.graphs, urgent, rounds)
  proof urgent_go_first_by_name(migration.nodes, migration.graphs, urgent, rounds)
  (usual, rounds)
}

spec fn has_same_changes<Node: Key + Copy + Owned>(
  usual: [List<Node>],
  rounds: [List<Node>],
) -> Bool {
  every node: Node {
    rounds.sum(round => round.count(entry => entry == node))
      == usual.sum(round => round.count(entry => entry == node))
  }
}

// Whether all that's ahead of an urgent node in the round was mentioned before it in the list.
spec fn urgent_lead<Node: Key + Copy + Owned>(urgent: [Node], round: [Node]) -> Bool {
  every at in 0..round.size {
    every mention in 0..urgent.size {
      if urgent[mention] == round[at] {
        every ahead in 0..at { urgent[..mention].has(round[ahead]) }
      }
    }
  }
}

pub fn holds_for_int_packets(
  destination: Int,
  old_hops: Map<Int, Int>,
  new_hops: Map<Int, Int>,
  rounds: [List<Int>],
) -> Bool {
  audit_protects_packets(destination, old_hops, new_hops, rounds) is none
}

pub fn holds_for_text_packets(
  destination: Text,
  old_hops: Map<Text, Text>,
  new_hops: Map<Text, Text>,
  rounds: [List<Text>],
) -> Bool {
  audit_protects_packets(destination, old_hops, new_hops, rounds) is none
}

pub fn holds_for_record_packets(
  destination: Port,
  old_hops: Map<Port, Port>,
  new_hops: Map<Port, Port>,
  rounds: [List<Port>],
) -> Bool {
  audit_protects_packets(destination, old_hops, new_hops, rounds) is none
}

// The harm that must never happen to a packet, though changes land while it's on its way.
// `table_audit_is_right` claims the same of whole tables.
fn audit_protects_packets<Node: Key + Copy + Owned>(
  destination: Node,
  old_hops: Map<Node, Node>,
  new_hops: Map<Node, Node>,
  rounds: [List<Node>],
) -> Flaw<Node>? {
  spec before = Table<Node> { destinations: [destination], hops: old_hops }
  spec after = Table<Node> { destinations: [destination], hops: new_hops }

  claim if succeeds and result is none { protects_packets(before, after, rounds) }

  migration = Migration<Node>(destination, old_hops, new_hops)
  verdict = migration.audit(rounds)
  if verdict is none {
    proof graph_has_roles(migration.nodes, migration.graphs.old_hops, before)
    proof graph_has_roles(migration.nodes, migration.graphs.new_hops, after)
    proof safe_rounds_protect_packets(migration.nodes, migration.graphs, before, after, rounds)
  }

  verdict
}

// Whether a packet that's in flight during only one round never passes a node twice, and is never
// sent to one that's absent at any time in that round.
spec fn protects_packets<Node: Key + Copy + Owned>(
  before: Table<Node>,
  after: Table<Node>,
  rounds: [List<Node>],
) -> Bool {
  every r in 0..rounds.size {
    every path: List<Node> {
      if is_flight(before, after, rounds[..r], rounds[r], path) {
        has_no_repeats(path) and every i in 1..path.size {
          not may_have_role(before, after, rounds[..r], rounds[r], path[i], :absent)
        }
      }
    }
  }
}

// Whether a packet could pass these nodes during the round, finding each one changed or not.
spec fn is_flight<Node: Key + Copy + Owned>(
  before: Table<Node>,
  after: Table<Node>,
  earlier: [List<Node>],
  round: [Node],
  path: [Node],
) -> Bool {
  every i in 1..path.size {
    may_have_role(before, after, earlier, round, path[i - 1], :forwards(path[i]))
  }
}

spec fn may_have_role<Node: Key + Copy + Owned>(
  before: Table<Node>,
  after: Table<Node>,
  earlier: [List<Node>],
  round: [Node],
  node: Node,
  role: Role<Node>,
) -> Bool {
  if earlier.any(landed => landed.has(node)) { return role == role_in(after, node) }
  role == role_in(before, node) or (round.has(node) and role == role_in(after, node))
}
