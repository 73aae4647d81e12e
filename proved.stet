// The package's promises that take several calls, in the caller's own names. The words in which
// they speak of harm are defined here, and share nothing with core's. So a slip in how core numbers
// nodes or describes a round can't hide a loss of traffic.
import ./core/names { numbers_of }
import ./core/rollout { is_safe, stages_during }
import ./reroute { Flaw, Migration, Stranding }

part core/proofs/proved
part core/proofs/proved_packets
part core/proofs/proved_traffic
part core/proofs/proved_urgent

// The promises

// A plan changes just the nodes that differ, once each, and never loses traffic.
fn plan_is_harmless<Node: Key + Copy + Owned>(move: Move<Node>) -> List<List<Node>> {
  claim if succeeds { is_harmless(move, result) }

  // With one destination no node joins or leaves, so none is let off for being absent.
  claim if succeeds and move is :one_destination(_, _, _) { keeps_its_nodes(move) }

  migration = move.migration()
  rounds = migration.plan()
  proof sound_plan_is_harmless(migration.nodes, migration.graphs, move, rounds)
  rounds
}

// Every plan passes an audit, with or without urgent nodes, so the next two promises cover it.
fn plan_passes_audit<Node: Key + Copy + Owned>(
  migration: Migration<Node>,
  urgent: List<Node>?,
) -> Bool {
  claim if succeeds { result }

  rounds = if urgent is some(names) { migration.plan_urgent(names) } else { migration.plan() }
  migration.audit(rounds) is none
}

// A plan that passes an audit is as harmless as the package's own.
fn passed_plan_is_harmless<Node: Key + Copy + Owned>(
  move: Move<Node>,
  rounds: [List<Node>],
) -> Flaw<Node>? {
  claim if succeeds and result is none { is_harmless(move, rounds) }

  migration = move.migration()
  verdict = migration.audit(rounds)
  if verdict is none {
    proof sound_plan_is_harmless(migration.nodes, migration.graphs, move, rounds)
  }

  verdict
}

// Nor does it harm a packet, though a round's changes land while the packet is on its way.
fn passed_plan_protects_packets<Node: Key + Copy + Owned>(
  move: Move<Node>,
  rounds: [List<Node>],
) -> Flaw<Node>? {
  claim if succeeds and result is none { protects_packets(move, rounds) }

  migration = move.migration()
  verdict = migration.audit(rounds)
  if verdict is none {
    proof safe_rounds_protect_packets(migration.nodes, migration.graphs, move, rounds)
  }

  verdict
}

// A stranding that an audit shows is real.
fn stranding_is_real<Node: Key + Copy + Owned>(
  move: Move<Node>,
  rounds: [List<Node>],
) -> Flaw<Node>? {
  claim if succeeds and result is some(:strands(state)) { can_happen(move, rounds, state) }

  migration = move.migration()
  verdict = migration.audit(rounds)
  if verdict is some(:strands(state)) {
    proof stranding_by_name(migration.nodes, migration.graphs, move, rounds, state)
  }

  verdict
}

// An empty list of urgent nodes gives the same plan as no list.
fn empty_list_changes_nothing<Node: Key + Copy + Owned>(migration: Migration<Node>) -> Bool {
  claim succeeds and result

  migration.plan_urgent([]) == migration.plan()
}

// A list of urgent nodes adds no change and drops none, and its nodes lead their rounds.
fn urgent_plan_is_right<Node: Key + Copy + Owned>(
  migration: Migration<Node>,
  urgent: [Node],
) -> (List<List<Node>>, List<List<Node>>) {
  claim if succeeds { has_same_changes(result.0, result.1) }
  claim if succeeds {
    every round in result.1 { urgent_lead(urgent, round) }
  }

  // If the urgent changes are safe together, none of them is left for a later round. This alone
  // takes core's word for what's safe.
  claim if succeeds
      and is_safe(
        migration.graphs,
        stages_during(migration.graphs, [], numbers_of(migration.nodes, urgent)),
      ) {
    every r in 1..result.1.size {
      every node in result.1[r] { not urgent.has(node) }
    }
  }

  usual = migration.plan()
  rounds = migration.plan_urgent(urgent)
  proof same_changes_by_name(migration.nodes, migration.graphs, usual, rounds)
  proof urgent_lead_by_name(migration.nodes, migration.graphs, urgent, rounds)
  proof urgent_go_first_by_name(migration.nodes, migration.graphs, urgent, rounds)
  (usual, rounds)
}

// What a caller gives

pub data Table<Node: Key + Copy + Owned> { destinations: List<Node>, hops: Map<Node, Node> }

// The arguments of either way of making a migration, with the old graph before the new.
pub type Move<Node: Key + Copy + Owned> =
  | one_destination(Node, Map<Node, Node>, Map<Node, Node>)
  | whole_tables(Table<Node>, Table<Node>)

fn Move.migration(self) -> Migration<Node> {
  claim if succeeds { stands_for_move(result.nodes, result.graphs, self) }

  match self {
    :one_destination(destination, old_hops, new_hops) =>
      Migration<Node>(destination, old_hops, new_hops)
    :whole_tables(before, after) =>
      Migration<Node>.of_tables(before.destinations, before.hops, after.destinations, after.hops)
  }
}

spec fn Move.before(self) -> Table<Node> {
  match self {
    :one_destination(destination, hops, _) => Table<Node> { destinations: [destination], hops }
    :whole_tables(table, _) => table
  }
}

spec fn Move.after(self) -> Table<Node> {
  match self {
    :one_destination(destination, _, hops) => Table<Node> { destinations: [destination], hops }
    :whole_tables(_, table) => table
  }
}

// What a node may be doing

type Role<Node: Owned> = destination | forwards(Node) | absent

spec fn role_in<Node: Key + Copy + Owned>(table: Table<Node>, node: Node) -> Role<Node> {
  if table.destinations.has(node) { return :destination }
  if table.hops.get(node) is some(hop) { :forwards(hop) } else { :absent }
}

// Whether a node may have this role once the earlier rounds have landed, and any part of this one.
spec fn may_have_role<Node: Key + Copy + Owned>(
  move: Move<Node>,
  earlier: [List<Node>],
  round: [Node],
  node: Node,
  role: Role<Node>,
) -> Bool {
  is_new = role == role_in(move.after(), node)
  if earlier.any(landed => landed.has(node)) { return is_new }
  role == role_in(move.before(), node) or (round.has(node) and is_new)
}

spec fn keeps_its_nodes<Node: Key + Copy + Owned>(move: Move<Node>) -> Bool {
  every node: Node {
    (role_in(move.before(), node) is :absent) == (role_in(move.after(), node) is :absent)
  }
}

// Harm to traffic

spec fn is_harmless<Node: Key + Copy + Owned>(move: Move<Node>, rounds: [List<Node>]) -> Bool {
  (every node: Node { times_listed(rounds, node) == changes_needed(move, node) })
    and every r in 0..rounds.size { always_delivers(move, rounds[..r], rounds[r]) }
}

spec fn times_listed<Node: Key + Copy + Owned>(rounds: [List<Node>], node: Node) -> Int {
  rounds.sum(round => round.count(entry => entry == node))
}

spec fn changes_needed<Node: Key + Copy + Owned>(move: Move<Node>, node: Node) -> Int {
  if role_in(move.before(), node) == role_in(move.after(), node) { 0 } else { 1 }
}

// Whether all traffic is delivered, whichever of this round's changes have landed.
spec fn always_delivers<Node: Key + Copy + Owned>(
  move: Move<Node>,
  earlier: [List<Node>],
  round: [Node],
) -> Bool {
  every table: Table<Node> {
    if is_partial_table(move, earlier, round, table) { delivers_all(table) }
  }
}

spec fn is_partial_table<Node: Key + Copy + Owned>(
  move: Move<Node>,
  earlier: [List<Node>],
  round: [Node],
  table: Table<Node>,
) -> Bool {
  every node: Node {
    may_have_role(move, earlier, round, node, role_in(table, node))
  }
}

// Traffic that's sent to an absent node is never delivered, so this rules that out too.
spec fn delivers_all<Node: Key + Copy + Owned>(table: Table<Node>) -> Bool {
  every node: Node { role_in(table, node) is :absent or delivers(table, node) }
}

spec data HopLimit { count: Int }

spec fn delivers<Node: Key + Copy + Owned>(table: Table<Node>, node: Node) -> Bool {
  any limit: HopLimit { delivers_within(table, node, limit.count) }
}

spec fn delivers_within<Node: Key + Copy + Owned>(
  table: Table<Node>,
  node: Node,
  steps: Int,
) -> Bool {
  decreases max(steps, 0)

  match role_in(table, node) {
    :destination => true
    :forwards(hop) => steps > 0 and delivers_within(table, hop, steps - 1)
    :absent => false
  }
}

// Whether the sender forwards to an absent node once the earlier rounds and just the entry have
// landed. With no round under way, each node has only one role that it may have.
spec fn can_happen<Node: Key + Copy + Owned>(
  move: Move<Node>,
  rounds: [List<Node>],
  state: Stranding<Node>,
) -> Bool {
  if state.round_index >= rounds.size { return false }
  landed = rounds[..state.round_index] + [[state.entry]]
  rounds[state.round_index].has(state.entry)
    and may_have_role(move, landed, [], state.sender, :forwards(state.absent))
    and may_have_role(move, landed, [], state.absent, :absent)
}

// Harm to a packet in flight

// Whether a packet that's in flight during only one round never passes a node twice, and is never
// sent to one that's absent at any time in that round.
spec fn protects_packets<Node: Key + Copy + Owned>(move: Move<Node>, rounds: [List<Node>]) -> Bool {
  every r in 0..rounds.size {
    every path: List<Node> {
      if is_flight(move, rounds[..r], rounds[r], path) {
        is_unharmed(move, rounds[..r], rounds[r], path)
      }
    }
  }
}

// Whether a packet could pass these nodes during the round, finding each one changed or not.
spec fn is_flight<Node: Key + Copy + Owned>(
  move: Move<Node>,
  earlier: [List<Node>],
  round: [Node],
  path: [Node],
) -> Bool {
  every i in 1..path.size {
    may_have_role(move, earlier, round, path[i - 1], :forwards(path[i]))
  }
}

spec fn is_unharmed<Node: Key + Copy + Owned>(
  move: Move<Node>,
  earlier: [List<Node>],
  round: [Node],
  path: [Node],
) -> Bool {
  every i in 1..path.size {
    not path[..i].has(path[i]) and not may_have_role(move, earlier, round, path[i], :absent)
  }
}

// Urgent nodes

spec fn has_same_changes<Node: Key + Copy + Owned>(
  usual: [List<Node>],
  rounds: [List<Node>],
) -> Bool {
  every node: Node { times_listed(rounds, node) == times_listed(usual, node) }
}

// Whether all that's ahead of an urgent node in the round was mentioned before it in the list.
spec fn urgent_lead<Node: Key + Copy + Owned>(urgent: [Node], round: [Node]) -> Bool {
  every at in 0..round.size {
    every mention in 0..urgent.size {
      if urgent[mention] == round[at] {
        every ahead in 0..at { urgent[..mention].has(round[ahead]) }
      }
    }
  }
}

// The kinds of node

pub data Port { device: Text, slot: Int }

pub data Request<Node: Key + Copy + Owned> {
  move: Move<Node>,
  rounds: List<List<Node>>,
  urgent: List<Node>,
}

// Generic code is proved only for the types that it's given. These have each promise, and the
// claims of all that it calls, proved for the three kinds of node in README.md.
pub fn holds_for_ints(request: Request<Int>) { call_each_promise(request) }
pub fn holds_for_texts(request: Request<Text>) { call_each_promise(request) }
pub fn holds_for_records(request: Request<Port>) { call_each_promise(request) }

fn call_each_promise<Node: Key + Copy + Owned>(request: Request<Node>) {
  migration = request.move.migration()
  _ = plan_is_harmless(request.move)
  _ = plan_passes_audit(migration, request.urgent)
  _ = passed_plan_is_harmless(request.move, request.rounds)
  _ = passed_plan_protects_packets(request.move, request.rounds)
  _ = stranding_is_real(request.move, request.rounds)
  _ = empty_list_changes_nothing(migration)
  _ = urgent_plan_is_right(migration, request.urgent)
}
