// Compares the package's refusals, plans and audits with the model's.
import random
import reroute { BadGraph, Migration }
import ./generators {
  all_maps, all_models, all_table_models, random_model, random_tables, random_urgent, spoiled_plan,
  untidy_graphs, untidy_tables,
}
import ./model { Model, destination, reaches_destination }

test "graphs are refused exactly when some node wouldn't reach the destination and stay there" {
  graphs = untidy_graphs()
  for old_hops in graphs {
    for new_hops in graphs {
      nodes = old_hops.keys() + new_hops.keys()
      is_usable = [old_hops, new_hops].all(hops => {
        (hops.get(destination) else destination) == destination
          and nodes.all(node => reaches_destination(hops, node))
      })

      if is_usable {
        _ = Migration(destination, old_hops, new_hops)
      } else {
        expect Migration(destination, old_hops, new_hops) fails _
      }
    }
  }
}

test "tables are refused exactly when some node wouldn't reach a destination and stay there" {
  for before in untidy_tables() {
    for after in untidy_tables() {
      if not before.is_usable() {
        expect Model.of_tables(before, after) fails BadGraph { side: :old_graph, .. }
      } else if not after.is_usable() {
        expect Model.of_tables(before, after) fails BadGraph { side: :new_graph, .. }
      } else {
        Model.of_tables(before, after).check_plan()
      }
    }
  }
}

test "the plan is right for every pair of graphs of up to four nodes" {
  set_time_limit(120s)
  expect all_models(4).size == 125 * 125
  for size in 0..=4 {
    for model in all_models(size) { model.check_plan() }
  }
}

test "the plan is right for every pair of tables of up to four nodes" {
  set_time_limit(120s)
  models = all_table_models(4)
  expect models.size == 212 * 212
  for model in models { model.check_plan() }
}

test "the plan is right for larger random graphs" (seed: u64) {
  var rng = random.new(seed)
  random_model(edit rng).check_plan()
}

// The names are the nodes, a stranger, and 0, which is a stranger only to whole tables.
test "the plan is right for any three urgent names, with every pair of graphs of three nodes" {
  set_time_limit(120s)
  lists = all_maps(3, 5).map(entries => entries.values())
  for model in all_models(3) + all_table_models(3) {
    for urgent in lists { model.check_urgent_plan(urgent) }
  }
}

test "the plan is right for random urgent nodes in larger graphs and tables" (seed: u64) {
  var rng = random.new(seed)
  (before, after) = random_tables(edit rng)
  for model in [random_model(edit rng), Model.of_tables(before, after)] {
    for _ in 0..5 { model.check_urgent_plan(random_urgent(edit rng, model)) }
  }
}

test "the plan and the audit are right for larger random tables" (seed: u64) {
  var rng = random.new(seed)
  (before, after) = random_tables(edit rng)
  model = Model.of_tables(before, after)
  model.check_plan()
  for _ in 0..20 { model.check_audit(spoiled_plan(edit rng, model)) }
}

test "the audit is right however three nodes are put in rounds or left out" {
  set_time_limit(120s)
  for model in all_models(3) + all_table_models(3) {
    for turns in all_maps(3, 4) {
      model.check_audit(List.filled_by(3, index => turns.filter((_, turn) => turn == index).keys()))
    }
  }
}

// The names are the destination, the two nodes and two strangers.
test "the audit is right for any three names in two rounds" {
  for model in all_models(2) {
    for entries in all_maps(3, 5) {
      names = entries.values()
      for cut in 0..=3 { model.check_audit([names[..cut], names[cut..]]) }
    }
  }
}

test "the audit is right for random plans, with or without a stray entry" (
  seed: u64,
  has_stray: Bool,
) {
  var rng = random.new(seed)
  model = random_model(edit rng)
  var rounds = List.filled(1 + rng.below(6), List<Int>())
  var nodes = model.differing()
  if has_stray { nodes.push(rng.below(11)) }
  rng.shuffle(edit nodes)
  for node in nodes { rounds[rng.below(rounds.size)].push(node) }
  model.check_audit(rounds)
}

test "the audit is right for plans with several slips" (seed: u64) {
  var rng = random.new(seed)
  model = random_model(edit rng)
  for _ in 0..20 { model.check_audit(spoiled_plan(edit rng, model)) }
}
