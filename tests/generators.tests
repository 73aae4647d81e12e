// Inputs for the model: first all of the small ones, and then larger ones that are drawn at random.
import random
import ./model { Hops, Model, Rounds, Table, destination, is_sound }

// Every way to give the nodes from 1 to `size` a value below `base`.
pub fn all_maps(size: Int, base: Int) -> List<Hops> {
  List.filled_by(base.pow(size), code => {
    Map.of_pairs(List.filled_by(size, digit => (digit + 1, code / base.pow(digit) % base)))
  })
}

pub fn all_models(size: Int) -> List<Model> {
  graphs = all_maps(size, size + 1).filter(is_sound)
  graphs.flat_map(old_hops => graphs.map(new_hops => Model(old_hops, new_hops)))
}

// Each of the nodes is a destination, forwards to another or is absent.
pub fn all_table_models(size: Int) -> List<Model> {
  graphs = all_maps(size, size + 2).map(hops => hops.filter((_, hop) => hop <= size))
  tables = graphs.filter(is_sound).map(table_of)
  tables.flat_map(before => tables.map(after => Model.of_tables(before, after)))
}

fn table_of(entries: Hops) -> Table {
  Table {
    destinations: entries.filter((_, hop) => hop == destination).keys(),
    hops: entries.filter((_, hop) => hop != destination),
  }
}

// Of the destination and two nodes, each points at one of those, at a stranger, or has no entry.
pub fn untidy_graphs() -> List<Hops> {
  all_maps(3, 5).map(
    hops => Map.of_pairs(hops.filter((_, hop) => hop != 4).map((node, hop) => (node - 1, hop)))
  )
}

// Each of two nodes may be a destination, and points at a node or a stranger, or has no entry.
pub fn untidy_tables() -> List<Table> {
  lists: Rounds = [[], [1], [2], [2, 1]]
  graphs = all_maps(2, 4).map(hops => hops.filter((_, hop) => hop > 0))
  lists.flat_map(destinations => graphs.map(hops => Table { destinations, hops }))
}

// Each node forwards to one of the last few that were added, so a short reach makes long routes.
fn random_graph(edit rng: random.Rng, size: Int) -> Hops {
  var order = List.filled_by(size + 1, node => node), hops = Hops()
  rng.shuffle(edit order[1..])
  reach = 1 + rng.below(size)
  for at in 1..=size { hops[order[at]] = order[at - 1 - rng.below(min(at, reach))] }
  rng.shuffle(edit order[1..])
  Map.of(order[1..], node => (node, hops[node]))
}

pub fn random_model(edit rng: random.Rng) -> Model {
  size = 5 + rng.below(5)
  Model(random_graph(edit rng, size), random_graph(edit rng, size))
}

// Some nodes are absent, and some destinations point at themselves or are listed twice.
fn random_table(edit rng: random.Rng, size: Int) -> Table {
  var names = List.filled_by(size, at => at + 1), table = Table { destinations: [], hops: Hops() }
  rng.shuffle(edit names)
  for node, hop in random_graph(edit rng, size - rng.below(size / 2 + 1)) {
    name = names[node - 1]
    if hop != destination and rng.below(8) > 0 {
      table.hops[name] = names[hop - 1]
    } else {
      for _ in 0..=rng.below(2) { table.destinations.insert(0, name) }
      if rng.below(2) == 0 { table.hops[name] = name }
    }
  }

  table
}

pub fn random_tables(edit rng: random.Rng) -> (Table, Table) {
  size = 5 + rng.below(5)
  (random_table(edit rng, size), random_table(edit rng, size))
}

// It may be empty, or have repeats.
pub fn random_urgent(edit rng: random.Rng, model: Model) -> List<Int> {
  var urgent = List<Int>()
  for _ in 0..rng.below(model.order.size + 3) {
    urgent.push(model.order[rng.below(model.order.size)])
  }

  urgent
}

// A sound plan with a few slips in it, so that flaws compete, and some come late.
pub fn spoiled_plan(edit rng: random.Rng, model: Model) -> Rounds {
  var rounds = model.plan()
  rounds.push([])
  for _ in 0..rng.below(5) {
    at = rng.below(rounds.size)
    match rng.below(4) {
      0 => rounds[at].push(rng.below(model.order.size + 2))
      1 => _ = rounds[at].pop()
      else => if at > 0 {
        hurried = rounds.remove(at)
        rounds[at - 1].append(hurried)
      }
    }
  }

  for edit round in rounds { rng.shuffle(edit round) }
  rounds
}
