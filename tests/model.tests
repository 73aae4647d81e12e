// Holds the package to the spec's own words, by trying every subset of every round. The model works
// out its answers with none of the package's code, and its `check_` methods compare the two.
import random
import reroute { Flaw, Loop, Migration, Stranding, UnknownNode }

pub const destination = 0

pub type Hops = Map<Int, Int>
pub type Rounds = List<List<Int>>
pub data Table { destinations: List<Int>, hops: Hops }

// A node with no entry is absent, and `order` has every name that isn't unknown.
pub data Model { old_hops: Hops, new_hops: Hops, order: List<Int>, migration: Migration<Int> }

pub fn Model.new(old_hops: Hops, new_hops: Hops) -> Model {
  migration = Migration(destination, old_hops, new_hops)
  Model { old_hops, new_hops, order: old_hops.keys() + [destination], migration }
}

pub fn Model.of_tables(before: Table, after: Table) -> Model {
  var order = List<Int>()
  for node in before.hops.keys() + before.destinations + after.hops.keys() + after.destinations {
    order.push_unique(node)
  }

  migration = Migration.of_tables(before.destinations, before.hops, after.destinations, after.hops)
  Model { old_hops: before.entries(), new_hops: after.entries(), order, migration }
}

// No table has a node 0, so an entry with that hop can mean that its node is a destination.
fn Table.entries(self) -> Hops {
  var entries = copy @hops
  for node in @destinations { entries[node] = destination }
  entries
}

pub fn reaches_destination(hops: Hops, start: Int) -> Bool {
  var node = start
  for _ in 0..=hops.size {
    if node == destination { return true }
    node = hops.get(node) else return false
  }

  false
}

pub fn is_sound(hops: Hops) -> Bool { hops.all((node, _) => reaches_destination(hops, node)) }

pub fn Table.is_usable(self) -> Bool {
  @destinations.all(node => (@hops.get(node) else node) == node) and is_sound(@entries())
}

pub fn Model.differing(self) -> List<Int> {
  @order.filter(node => @old_hops.get(node) != @new_hops.get(node))
}

fn Model.state_after(self, landed: [Int]) -> Hops {
  var hops = copy @old_hops
  for node in landed {
    if @new_hops.get(node) is some(hop) { hops[node] = hop } else { _ = hops.swap_remove(node) }
  }

  hops
}

fn Model.survives_any_subset(self, landed: [Int], round: [Int]) -> Bool {
  first = round.first() else return is_sound(@state_after(landed))
  @survives_any_subset(landed, round[1..]) and @survives_any_subset(landed + [first], round[1..])
}

fn Model.strands_in_some_subset(self, landed: [Int], round: [Int]) -> Bool {
  first = round.first() else return @first_stranded(@state_after(landed)) is not none
  @strands_in_some_subset(landed, round[1..])
    or @strands_in_some_subset(landed + [first], round[1..])
}

// The first node that forwards to an absent one.
fn Model.first_stranded(self, hops: Hops) -> Int? {
  @order.first_where(
    node => hops.get(node) is some(hop) and hop != destination and not hops.has(hop)
  )
}

fn flatten(rounds: [List<Int>]) -> List<Int> { rounds.flat_map(round => round) }

fn Model.accepts(self, rounds: Rounds) -> Bool {
  if flatten(rounds).sorted() != @differing().sorted() { return false }
  for index, round in rounds {
    if not @survives_any_subset(flatten(rounds[..index]), round) { return false }
  }

  true
}

// The nodes that differ and are listed, by their first mention.
fn Model.urgent_changes(self, urgent: [Int]) -> List<Int> {
  var changes = List<Int>()
  for node in urgent {
    if @differing().has(node) { changes.push_unique(node) }
  }

  changes
}

// Each round takes the changes that fit: the urgent ones, and then the others in order.
pub fn Model.plan(self, urgent: [Int] = []) -> Rounds {
  queue = @urgent_changes(urgent) + @differing().filter(node => not urgent.has(node))
  var rounds = Rounds()
  loop {
    landed = flatten(rounds)
    var round = List<Int>()
    for node in queue {
      if not landed.has(node) and @survives_any_subset(landed, round + [node]) { round.push(node) }
    }

    if round.is_empty() { return rounds }
    rounds.push(round)
  }
}

pub fn Model.check_plan(self) {
  rounds = @migration.plan()
  expect rounds == @plan() and @migration.plan_urgent([]) == rounds
  @check_rounds(rounds)
}

pub fn Model.check_urgent_plan(self, urgent: [Int]) {
  if urgent.first_where(node => not @order.has(node)) is some(stranger) {
    expect @migration.plan_urgent(urgent) fails UnknownNode { node: stranger }
    return
  }

  rounds = @migration.plan_urgent(urgent)
  expect rounds == @plan(urgent)
  @check_rounds(rounds)

  // The urgent changes head the first round whenever that's safe.
  head = @urgent_changes(urgent)
  if not head.is_empty() {
    expect (rounds[0].first_items(head.size) == head) == @survives_any_subset([], head)
  }
}

fn Model.check_rounds(self, rounds: Rounds) {
  expect @accepts(rounds) and @migration.audit(rounds) is none
  for index, round in rounds {
    expect not round.is_empty()
    for postponed in flatten(rounds[index + 1..]) {
      expect not @survives_any_subset(flatten(rounds[..index]), round + [postponed])
    }
  }
}

pub fn Model.check_audit(self, rounds: Rounds) {
  verdict = @migration.audit(rounds)
  expect (verdict is none) == @accepts(rounds)
  if verdict is some(flaw) {
    @check_flaw(rounds, flaw)
    @check_is_first(rounds, flaw)
  }
}

fn Model.check_flaw(self, rounds: Rounds, flaw: Flaw<Int>) {
  listed = flatten(rounds)
  match flaw {
    :unknown(node) => expect listed.has(node) and not @order.has(node)
    :unchanged(node) => expect listed.has(node) and not @differing().has(node)
    :repeated(node) => expect listed.count(other => other == node) > 1
    :omitted(node) => expect @differing().has(node) and not listed.has(node)
    :loops(state) => @check_loop(rounds, state)
    :strands(state) => @check_stranding(rounds, state)
  }
}

fn Model.check_stranding(self, rounds: Rounds, state: Stranding<Int>) {
  expect rounds[state.round_index].has(state.entry)
  hops = @state_after(flatten(rounds[..state.round_index]) + [state.entry])
  expect @first_stranded(hops) == state.sender and hops[state.sender] == state.absent
}

fn Model.check_loop(self, rounds: Rounds, state: Loop<Int>) {
  earlier = flatten(rounds[..state.round_index])
  expect state.landed.all(node => rounds[state.round_index].has(node) and state.cycle.has(node))
  hops = @state_after(earlier + state.landed)
  expect not is_sound(hops) and not state.cycle.is_empty()
  for at, node in state.cycle {
    expect hops[node] == state.cycle[(at + 1) % state.cycle.size]
  }

  // The cycle goes round once, and the changes are listed once each, in its order.
  expect Set.of(state.cycle).size == state.cycle.size
  expect state.landed == state.cycle.filter(node => state.landed.has(node))

  // Without any one of the changes, the others can't make this loop or any other.
  expect not state.landed.is_empty()
  for spared in state.landed {
    expect @survives_any_subset(earlier, state.landed.filter(node => node != spared))
  }
}

// The first unknown name is reported, or else the first wrong entry, or else the first omission.
fn Model.check_is_first(self, rounds: Rounds, flaw: Flaw<Int>) {
  listed = flatten(rounds)
  if listed.first_where(node => not @order.has(node)) is some(node) {
    expect flaw == :unknown(node)
  } else if @first_wrong_entry(rounds) is some((index, at)) {
    node = rounds[index][at]
    if not @differing().has(node) {
      expect flaw == :unchanged(node)
    } else if flatten(rounds[..index]).has(node) or rounds[index][..at].has(node) {
      expect flaw == :repeated(node)
    } else if @strands_in_some_subset(flatten(rounds[..index]), rounds[index][..at + 1]) {
      expect flaw is :strands(state) and state.round_index == index and state.entry == node
    } else {
      expect flaw is :loops(state)
        and state.round_index == index
        and state.landed.last() == node
        and state.cycle.last() == node
        and state.landed.all(member => rounds[index][..at + 1].has(member))
    }
  } else {
    expect flaw is :omitted(node)
      and @differing().first_where(other => not listed.has(other)) == node
  }
}

// Returns the entry's round, and its position there.
fn Model.first_wrong_entry(self, rounds: Rounds) -> (Int, Int)? {
  var pending = Set.of(@differing())
  for index, round in rounds {
    for at, node in round {
      if not pending.swap_remove(node) { return (index, at) }
      if not @survives_any_subset(flatten(rounds[..index]), round[..at + 1]) { return (index, at) }
    }
  }

  none
}
