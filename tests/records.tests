// The model's nodes are numbers. This checks that records get the same answers.
import random
import reroute { Flaw, Loop, Migration, Stranding }
import ./generators { random_model, random_tables, random_urgent, spoiled_plan }
import ./model { Hops, Model, Rounds, destination }

data Port { device: Text, slot: Int }

// Neither field tells the ports apart by itself.
fn port_of(node: Int) -> Port { Port { device: "switch {node / 3}", slot: node % 3 } }

fn port_hops(hops: Hops) -> Map<Port, Port> {
  Map.of_pairs(hops.map((node, hop) => (port_of(node), port_of(hop))))
}

fn port_rounds(rounds: Rounds) -> List<List<Port>> { rounds.map(round => round.map(port_of)) }

fn port_flaw(flaw: Flaw<Int>) -> Flaw<Port> {
  match flaw {
    :unknown(node) => :unknown(port_of(node))
    :unchanged(node) => :unchanged(port_of(node))
    :repeated(node) => :repeated(port_of(node))
    :omitted(node) => :omitted(port_of(node))
    :loops(state) => :loops(Loop<Port> {
      round_index: state.round_index,
      landed: state.landed.map(port_of),
      cycle: state.cycle.map(port_of),
    })
    :strands(state) => :strands(Stranding<Port> {
      round_index: state.round_index,
      entry: port_of(state.entry),
      sender: port_of(state.sender),
      absent: port_of(state.absent),
    })
  }
}

fn check_records(edit rng: random.Rng, model: Model, ports: Migration<Port>) {
  expect ports.plan() == port_rounds(model.plan())
  urgent = random_urgent(edit rng, model)
  expect ports.plan_urgent(urgent.map(port_of)) == port_rounds(model.plan(urgent))
  for _ in 0..10 {
    rounds = spoiled_plan(edit rng, model)
    expect ports.audit(port_rounds(rounds)) == model.migration.audit(rounds).map(port_flaw)
  }
}

test "records get the same plans and verdicts as numbers, in graphs and in tables" (seed: u64) {
  var rng = random.new(seed)
  model = random_model(edit rng)
  graphs = Migration(port_of(destination), port_hops(model.old_hops), port_hops(model.new_hops))
  check_records(edit rng, model, graphs)

  (before, after) = random_tables(edit rng)
  tables = Migration.of_tables(
    before.destinations.map(port_of),
    port_hops(before.hops),
    after.destinations.map(port_of),
    port_hops(after.hops),
  )
  check_records(edit rng, Model.of_tables(before, after), tables)
}
