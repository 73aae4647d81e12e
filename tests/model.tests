// Holds the package to the spec's own words, by trying every subset of every round. The model uses
// none of the package's code.
import random
import reroute { BadGraph, Flaw, Loop, Migration, Stranding, UnknownNode }

const destination = 0

type Hops = Map<Int, Int>
type Rounds = List<List<Int>>
data Table { destinations: List<Int>, hops: Hops }

// A node with no entry is absent, and `order` has every name that isn't unknown.
data Model { old_hops: Hops, new_hops: Hops, order: List<Int>, migration: Migration<Int> }

fn Model.new(old_hops: Hops, new_hops: Hops) -> Model {
  migration = Migration(destination, old_hops, new_hops)
  Model { old_hops, new_hops, order: old_hops.keys() + [destination], migration }
}

fn Model.of_tables(before: Table, after: Table) -> Model {
  var order = List<Int>()
  for node in before.hops.keys() + before.destinations + after.hops.keys() + after.destinations {
    order.push_unique(node)
  }

  migration = Migration.of_tables(before.destinations, before.hops, after.destinations, after.hops)
  Model { old_hops: before.entries(), new_hops: after.entries(), order, migration }
}

// No table has a node 0, so an entry with that hop can mean that its node is a destination.
fn Table.entries(self) -> Hops {
  var entries = copy @hops
  for node in @destinations { entries[node] = destination }
  entries
}

fn reaches_destination(hops: Hops, start: Int) -> Bool {
  var node = start
  for _ in 0..=hops.size {
    if node == destination { return true }
    node = hops.get(node) else return false
  }

  false
}

fn is_sound(hops: Hops) -> Bool { hops.all((node, _) => reaches_destination(hops, node)) }

fn Model.differing(self) -> List<Int> {
  @order.filter(node => @old_hops.get(node) != @new_hops.get(node))
}

fn Model.state_after(self, landed: [Int]) -> Hops {
  var hops = copy @old_hops
  for node in landed {
    if @new_hops.get(node) is some(hop) { hops[node] = hop } else { _ = hops.swap_remove(node) }
  }

  hops
}

fn Model.survives_any_subset(self, landed: [Int], round: [Int]) -> Bool {
  first = round.first() else return is_sound(@state_after(landed))
  @survives_any_subset(landed, round[1..]) and @survives_any_subset(landed + [first], round[1..])
}

fn Model.strands_in_some_subset(self, landed: [Int], round: [Int]) -> Bool {
  first = round.first() else return @first_stranded(@state_after(landed)) is not none
  @strands_in_some_subset(landed, round[1..])
    or @strands_in_some_subset(landed + [first], round[1..])
}

// The first node that forwards to an absent one.
fn Model.first_stranded(self, hops: Hops) -> Int? {
  @order.first_where(
    node => hops.get(node) is some(hop) and hop != destination and not hops.has(hop)
  )
}

fn flatten(rounds: [List<Int>]) -> List<Int> { rounds.flat_map(round => round) }

fn Model.accepts(self, rounds: Rounds) -> Bool {
  if flatten(rounds).sorted() != @differing().sorted() { return false }
  for index, round in rounds {
    if not @survives_any_subset(flatten(rounds[..index]), round) { return false }
  }

  true
}

// The nodes that differ and are listed, by their first mention.
fn Model.urgent_changes(self, urgent: [Int]) -> List<Int> {
  var changes = List<Int>()
  for node in urgent {
    if @differing().has(node) { changes.push_unique(node) }
  }

  changes
}

// Each round takes the changes that fit: the urgent ones, and then the others in order.
fn Model.plan(self, urgent: [Int] = []) -> Rounds {
  queue = @urgent_changes(urgent) + @differing().filter(node => not urgent.has(node))
  var rounds = Rounds()
  loop {
    landed = flatten(rounds)
    var round = List<Int>()
    for node in queue {
      if not landed.has(node) and @survives_any_subset(landed, round + [node]) { round.push(node) }
    }

    if round.is_empty() { return rounds }
    rounds.push(round)
  }
}

fn Model.check_plan(self) {
  rounds = @migration.plan()
  expect rounds == @plan() and @migration.plan_urgent([]) == rounds
  @check_rounds(rounds)
}

fn Model.check_urgent_plan(self, urgent: [Int]) {
  if urgent.first_where(node => not @order.has(node)) is some(stranger) {
    expect @migration.plan_urgent(urgent) fails UnknownNode { node: stranger }
    return
  }

  rounds = @migration.plan_urgent(urgent)
  expect rounds == @plan(urgent)
  @check_rounds(rounds)

  // The urgent changes head the first round whenever that's safe.
  head = @urgent_changes(urgent)
  if not head.is_empty() {
    expect (rounds[0].first_items(head.size) == head) == @survives_any_subset([], head)
  }
}

fn Model.check_rounds(self, rounds: Rounds) {
  expect @accepts(rounds) and @migration.audit(rounds) is none
  for index, round in rounds {
    expect not round.is_empty()
    for postponed in flatten(rounds[index + 1..]) {
      expect not @survives_any_subset(flatten(rounds[..index]), round + [postponed])
    }
  }
}

fn Model.check_audit(self, rounds: Rounds) {
  verdict = @migration.audit(rounds)
  expect (verdict is none) == @accepts(rounds)
  if verdict is some(flaw) {
    @check_flaw(rounds, flaw)
    @check_is_first(rounds, flaw)
  }
}

fn Model.check_flaw(self, rounds: Rounds, flaw: Flaw<Int>) {
  listed = flatten(rounds)
  match flaw {
    :unknown(node) => expect listed.has(node) and not @order.has(node)
    :unchanged(node) => expect listed.has(node) and not @differing().has(node)
    :repeated(node) => expect listed.count(other => other == node) > 1
    :omitted(node) => expect @differing().has(node) and not listed.has(node)
    :loops(state) => @check_loop(rounds, state)
    :strands(state) => @check_stranding(rounds, state)
  }
}

fn Model.check_stranding(self, rounds: Rounds, state: Stranding<Int>) {
  expect rounds[state.round_index].has(state.entry)
  hops = @state_after(flatten(rounds[..state.round_index]) + [state.entry])
  expect @first_stranded(hops) == state.sender and hops[state.sender] == state.absent
}

fn Model.check_loop(self, rounds: Rounds, state: Loop<Int>) {
  earlier = flatten(rounds[..state.round_index])
  expect state.landed.all(node => rounds[state.round_index].has(node) and state.cycle.has(node))
  hops = @state_after(earlier + state.landed)
  expect not is_sound(hops) and not state.cycle.is_empty()
  for at, node in state.cycle {
    expect hops[node] == state.cycle[(at + 1) % state.cycle.size]
  }

  // The cycle goes round once, and the changes are listed once each, in its order.
  expect Set.of(state.cycle).size == state.cycle.size
  expect state.landed == state.cycle.filter(node => state.landed.has(node))

  // Without any one of the changes, the others can't make this loop or any other.
  expect not state.landed.is_empty()
  for spared in state.landed {
    expect @survives_any_subset(earlier, state.landed.filter(node => node != spared))
  }
}

// The first unknown name is reported, or else the first wrong entry, or else the first omission.
fn Model.check_is_first(self, rounds: Rounds, flaw: Flaw<Int>) {
  listed = flatten(rounds)
  if listed.first_where(node => not @order.has(node)) is some(node) {
    expect flaw == :unknown(node)
  } else if @first_wrong_entry(rounds) is some((index, at)) {
    node = rounds[index][at]
    if not @differing().has(node) {
      expect flaw == :unchanged(node)
    } else if flatten(rounds[..index]).has(node) or rounds[index][..at].has(node) {
      expect flaw == :repeated(node)
    } else if @strands_in_some_subset(flatten(rounds[..index]), rounds[index][..at + 1]) {
      expect flaw is :strands(state) and state.round_index == index and state.entry == node
    } else {
      expect flaw is :loops(state)
        and state.round_index == index
        and state.landed.last() == node
        and state.cycle.last() == node
        and state.landed.all(member => rounds[index][..at + 1].has(member))
    }
  } else {
    expect flaw is :omitted(node)
      and @differing().first_where(other => not listed.has(other)) == node
  }
}

// Returns the entry's round, and its position there.
fn Model.first_wrong_entry(self, rounds: Rounds) -> (Int, Int)? {
  var pending = Set.of(@differing())
  for index, round in rounds {
    for at, node in round {
      if not pending.swap_remove(node) { return (index, at) }
      if not @survives_any_subset(flatten(rounds[..index]), round[..at + 1]) { return (index, at) }
    }
  }

  none
}

// Every way to give the nodes from 1 to `size` a value below `base`.
fn all_maps(size: Int, base: Int) -> List<Hops> {
  List.filled_by(base.pow(size), code => {
    Map.of_pairs(List.filled_by(size, digit => (digit + 1, code / base.pow(digit) % base)))
  })
}

fn all_models(size: Int) -> List<Model> {
  graphs = all_maps(size, size + 1).filter(is_sound)
  graphs.flat_map(old_hops => graphs.map(new_hops => Model(old_hops, new_hops)))
}

// Each node forwards to one of the last few that were added, so a short reach makes long routes.
fn random_graph(edit rng: random.Rng, size: Int) -> Hops {
  var order = List.filled_by(size + 1, node => node), hops = Hops()
  rng.shuffle(edit order[1..])
  reach = 1 + rng.below(size)
  for at in 1..=size { hops[order[at]] = order[at - 1 - rng.below(min(at, reach))] }
  rng.shuffle(edit order[1..])
  Map.of(order[1..], node => (node, hops[node]))
}

fn random_model(edit rng: random.Rng) -> Model {
  size = 5 + rng.below(5)
  Model(random_graph(edit rng, size), random_graph(edit rng, size))
}

// A sound plan with a few slips in it, so that flaws compete, and some come late.
fn spoiled_plan(edit rng: random.Rng, model: Model) -> Rounds {
  var rounds = model.plan()
  rounds.push([])
  for _ in 0..rng.below(5) {
    at = rng.below(rounds.size)
    match rng.below(4) {
      0 => rounds[at].push(rng.below(model.order.size + 2))
      1 => _ = rounds[at].pop()
      else => if at > 0 {
        hurried = rounds.remove(at)
        rounds[at - 1].append(hurried)
      }
    }
  }

  for edit round in rounds { rng.shuffle(edit round) }
  rounds
}

test "the plan is right for every pair of graphs of up to four nodes" {
  set_time_limit(120s)
  expect all_models(4).size == 125 * 125
  for size in 0..=4 {
    for model in all_models(size) { model.check_plan() }
  }
}

test "the plan is right for larger random graphs" (seed: u64) {
  var rng = random.new(seed)
  random_model(edit rng).check_plan()
}

test "the audit is right however three nodes are put in rounds or left out" {
  set_time_limit(120s)
  for model in all_models(3) + all_table_models(3) {
    for turns in all_maps(3, 4) {
      model.check_audit(List.filled_by(3, index => turns.filter((_, turn) => turn == index).keys()))
    }
  }
}

test "the audit is right for random plans, with or without a stray entry" (
  seed: u64,
  has_stray: Bool,
) {
  var rng = random.new(seed)
  model = random_model(edit rng)
  var rounds = List.filled(1 + rng.below(6), List<Int>())
  var nodes = model.differing()
  if has_stray { nodes.push(rng.below(11)) }
  rng.shuffle(edit nodes)
  for node in nodes { rounds[rng.below(rounds.size)].push(node) }
  model.check_audit(rounds)
}

// The names are the destination, the two nodes and two strangers.
test "the audit is right for any three names in two rounds" {
  for model in all_models(2) {
    for entries in all_maps(3, 5) {
      names = entries.values()
      for cut in 0..=3 { model.check_audit([names[..cut], names[cut..]]) }
    }
  }
}

test "the audit is right for plans with several slips" (seed: u64) {
  var rng = random.new(seed)
  model = random_model(edit rng)
  for _ in 0..20 { model.check_audit(spoiled_plan(edit rng, model)) }
}

data Port { device: Text, slot: Int }

// Neither field tells the ports apart by itself.
fn port_of(node: Int) -> Port { Port { device: "switch {node / 3}", slot: node % 3 } }

fn port_hops(hops: Hops) -> Map<Port, Port> {
  Map.of_pairs(hops.map((node, hop) => (port_of(node), port_of(hop))))
}

fn port_rounds(rounds: Rounds) -> List<List<Port>> { rounds.map(round => round.map(port_of)) }

fn port_flaw(flaw: Flaw<Int>) -> Flaw<Port> {
  match flaw {
    :unknown(node) => :unknown(port_of(node))
    :unchanged(node) => :unchanged(port_of(node))
    :repeated(node) => :repeated(port_of(node))
    :omitted(node) => :omitted(port_of(node))
    :loops(state) => :loops(Loop<Port> {
      round_index: state.round_index,
      landed: state.landed.map(port_of),
      cycle: state.cycle.map(port_of),
    })
    :strands(state) => :strands(Stranding<Port> {
      round_index: state.round_index,
      entry: port_of(state.entry),
      sender: port_of(state.sender),
      absent: port_of(state.absent),
    })
  }
}

fn check_records(edit rng: random.Rng, model: Model, ports: Migration<Port>) {
  expect ports.plan() == port_rounds(model.plan())
  urgent = random_urgent(edit rng, model)
  expect ports.plan_urgent(urgent.map(port_of)) == port_rounds(model.plan(urgent))
  for _ in 0..10 {
    rounds = spoiled_plan(edit rng, model)
    expect ports.audit(port_rounds(rounds)) == model.migration.audit(rounds).map(port_flaw)
  }
}

test "records get the same plans and verdicts as numbers, in graphs and in tables" (seed: u64) {
  var rng = random.new(seed)
  model = random_model(edit rng)
  graphs = Migration(port_of(destination), port_hops(model.old_hops), port_hops(model.new_hops))
  check_records(edit rng, model, graphs)

  (before, after) = random_tables(edit rng)
  tables = Migration.of_tables(
    before.destinations.map(port_of),
    port_hops(before.hops),
    after.destinations.map(port_of),
    port_hops(after.hops),
  )
  check_records(edit rng, Model.of_tables(before, after), tables)
}

// Of the destination and two nodes, each points at one of those, at a stranger, or has no entry.
fn untidy_graphs() -> List<Hops> {
  all_maps(3, 5).map(
    hops => Map.of_pairs(hops.filter((_, hop) => hop != 4).map((node, hop) => (node - 1, hop)))
  )
}

test "graphs are refused exactly when some node wouldn't reach the destination and stay there" {
  graphs = untidy_graphs()
  for old_hops in graphs {
    for new_hops in graphs {
      nodes = old_hops.keys() + new_hops.keys()
      is_usable = [old_hops, new_hops].all(hops => {
        (hops.get(destination) else destination) == destination
          and nodes.all(node => reaches_destination(hops, node))
      })

      if is_usable {
        _ = Migration(destination, old_hops, new_hops)
      } else {
        expect Migration(destination, old_hops, new_hops) fails _
      }
    }
  }
}

fn table_of(entries: Hops) -> Table {
  Table {
    destinations: entries.filter((_, hop) => hop == destination).keys(),
    hops: entries.filter((_, hop) => hop != destination),
  }
}

// Each of the nodes is a destination, forwards to another or is absent.
fn all_table_models(size: Int) -> List<Model> {
  graphs = all_maps(size, size + 2).map(hops => hops.filter((_, hop) => hop <= size))
  tables = graphs.filter(is_sound).map(table_of)
  tables.flat_map(before => tables.map(after => Model.of_tables(before, after)))
}

// Some nodes are absent, and some destinations point at themselves or are listed twice.
fn random_table(edit rng: random.Rng, size: Int) -> Table {
  var names = List.filled_by(size, at => at + 1), table = Table { destinations: [], hops: Hops() }
  rng.shuffle(edit names)
  for node, hop in random_graph(edit rng, size - rng.below(size / 2 + 1)) {
    name = names[node - 1]
    if hop != destination and rng.below(8) > 0 {
      table.hops[name] = names[hop - 1]
    } else {
      for _ in 0..=rng.below(2) { table.destinations.insert(0, name) }
      if rng.below(2) == 0 { table.hops[name] = name }
    }
  }

  table
}

fn random_tables(edit rng: random.Rng) -> (Table, Table) {
  size = 5 + rng.below(5)
  (random_table(edit rng, size), random_table(edit rng, size))
}

test "the plan is right for every pair of tables of up to four nodes" {
  set_time_limit(120s)
  models = all_table_models(4)
  expect models.size == 212 * 212
  for model in models { model.check_plan() }
}

test "the plan and the audit are right for larger random tables" (seed: u64) {
  var rng = random.new(seed)
  (before, after) = random_tables(edit rng)
  model = Model.of_tables(before, after)
  model.check_plan()
  for _ in 0..20 { model.check_audit(spoiled_plan(edit rng, model)) }
}

// Each of two nodes may be a destination, and points at a node or a stranger, or has no entry.
fn untidy_tables() -> List<Table> {
  lists: Rounds = [[], [1], [2], [2, 1]]
  graphs = all_maps(2, 4).map(hops => hops.filter((_, hop) => hop > 0))
  lists.flat_map(destinations => graphs.map(hops => Table { destinations, hops }))
}

fn Table.is_usable(self) -> Bool {
  @destinations.all(node => (@hops.get(node) else node) == node) and is_sound(@entries())
}

test "tables are refused exactly when some node wouldn't reach a destination and stay there" {
  for before in untidy_tables() {
    for after in untidy_tables() {
      if not before.is_usable() {
        expect Model.of_tables(before, after) fails BadGraph { side: :old_graph, .. }
      } else if not after.is_usable() {
        expect Model.of_tables(before, after) fails BadGraph { side: :new_graph, .. }
      } else {
        Model.of_tables(before, after).check_plan()
      }
    }
  }
}

// The names are the nodes, a stranger, and 0, which is a stranger only to whole tables.
test "the plan is right for any three urgent names, with every pair of graphs of three nodes" {
  set_time_limit(120s)
  lists = all_maps(3, 5).map(entries => entries.values())
  for model in all_models(3) + all_table_models(3) {
    for urgent in lists { model.check_urgent_plan(urgent) }
  }
}

// It may be empty, or have repeats.
fn random_urgent(edit rng: random.Rng, model: Model) -> List<Int> {
  var urgent = List<Int>()
  for _ in 0..rng.below(model.order.size + 3) {
    urgent.push(model.order[rng.below(model.order.size)])
  }

  urgent
}

test "the plan is right for random urgent nodes in larger graphs and tables" (seed: u64) {
  var rng = random.new(seed)
  (before, after) = random_tables(edit rng)
  for model in [random_model(edit rng), Model.of_tables(before, after)] {
    for _ in 0..5 { model.check_urgent_plan(random_urgent(edit rng, model)) }
  }
}
