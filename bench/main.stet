// Times a plan and its audit. The arguments are a shape and a number of nodes, as in "grid 90000".
// With "urgent" after them, every node is listed as urgent, last first.
import random
import reroute { Migration }

type Shape =
  | grid      // Two sets of shortest routes across a square grid.
  | swaps     // A long chain, in which each pair of neighbors trades places.
  | sections  // A long chain, in which each section of a fixed length turns around.
  | trees     // Two unrelated random trees.
  | chains    // Two unrelated random chains.
  | reversal  // A chain that turns around, which takes a round for each node.
  | hub       // A chain whose far half turns around, while the near half waits to send through it.
  | spokes    // Nodes that all send through one hub, and then bypass it.
  | tiers     // Tiers that each send to the one below, and one late change that tangles them all.
  | site      // Whole tables, in which every page is renamed, and a third of the old nodes leave.
  | relays    // Whole tables, in which all of a random tree leaves, and another joins.

type Hops = Map<Int, Int>

const destination = 0
const section_size = 100
const tier_count = 40

fn make_graph(edit rng: random.Rng, shape: Shape, size: Int, is_new: Bool) -> Hops {
  var order = List.filled_by(size + 1, node => node)
  match shape {
    :grid => return grid_routes(edit rng, size)
    :hub => return hub_routes(size, is_new)
    :spokes => return spoke_routes(size, is_new)
    :tiers => return tier_routes(size, is_new)
    :swaps => if is_new {
      for at in 1..size by 2 { order.swap(at, at + 1) }
    }
    :sections => if is_new {
      for at in 1..size by section_size { order[at..min(at + section_size, order.size)].reverse() }
    }
    :site => return site_routes(size, is_new)
    :relays => return relay_routes(edit rng, size, is_new)
    :trees | :chains => rng.shuffle(edit order[1..])
    :reversal => if is_new { order[1..].reverse() }
  }

  var hops = Hops()
  for at in 1..=size {
    hops[order[at]] = order[if shape == :trees { rng.below(at) } else { at - 1 }]
  }

  hops
}

fn grid_routes(edit rng: random.Rng, size: Int) -> Hops {
  width = size.isqrt()
  var hops = Hops()
  for node in 1..=size {
    goes_left = node < width or (node % width > 0 and rng.below(2) == 0)
    hops[node] = if goes_left { node - 1 } else { node - width }
  }

  hops
}

// The hub is the last node to turn. Until then, every round finds a long loop for each node that
// waits, so planning takes cubic time.
fn hub_routes(size: Int, is_new: Bool) -> Hops {
  hub = size / 2 + 1
  var hops = Hops()
  for node in 1..=size {
    new_hop = if node < hub { hub } else if node < size { node + 1 } else { destination }
    hops[node] = if is_new { new_hop } else { node - 1 }
  }

  hops
}

fn spoke_routes(size: Int, is_new: Bool) -> Hops {
  hub = size + 1
  var hops = Hops()
  for node in 1..=size {
    hops[node] = if is_new { destination } else { hub }
  }

  hops[hub] = destination
  hops
}

// The lowest tier sends through a hub, which turns toward a node that used to send to the highest.
fn tier_routes(size: Int, is_new: Bool) -> Hops {
  width = size.ceil_div(tier_count)
  hub = size + 1
  edge = size + 2
  var hops = Hops()
  for node in reverse 1..=size {
    tier = node.ceil_div(width)
    shift = if is_new { tier.pow(3) } else { 0 }
    hops[node] = if tier > 1 { (tier - 2) * width + (node + shift) % width + 1 } else { hub }
  }

  hops[hub] = if is_new { edge } else { destination }
  hops[edge] = if is_new { destination } else { size }
  hops
}

// The nodes come in fours: a page's old name, its new name, and two redirects to it.
fn site_routes(size: Int, is_new: Bool) -> Hops {
  var hops = Hops()
  for page in 0..size by 4 {
    hops[page] = if is_new { page + 1 } else { page }
    if is_new { hops[page + 1] = page + 1 } else { hops[page + 2] = page }
    hops[page + 3] = if is_new { page + 1 } else { page + 2 }
  }

  hops
}

fn relay_routes(edit rng: random.Rng, size: Int, is_new: Bool) -> Hops {
  root = if is_new { size / 2 } else { 0 }
  var hops = Hops()
  for at in 0..size / 2 { hops[root + at] = root + rng.below(max(at, 1)) }
  hops
}

// In these tables, each destination points at itself.
fn destinations_of(hops: Hops) -> List<Int> { hops.filter((node, hop) => node == hop).keys() }

fn usage() -> u8 {
  Log.line("usage: bench SHAPE NODES [urgent]")
  Log.line("shapes: grid swaps sections trees chains reversal hub spokes tiers site relays")
  2
}

fn main() -> u8 {
  args = Env.args()
  [shape_name, count, ..] = args else return usage()
  is_urgent = args[2..] is ["urgent"]
  if args.size > 2 and not is_urgent { return usage() }
  shape = Shape.from_name(shape_name) else return usage()
  size = count.to_int() else return usage()
  if size < 1 { return usage() }

  var rng = random.new(1)
  old_hops = make_graph(edit rng, shape, size, is_new: false)
  new_hops = make_graph(edit rng, shape, size, is_new: true)
  urgent: List<Int> = if is_urgent { (old_hops.keys() + new_hops.keys()).reversed() } else { [] }

  started = Clock.monotonic()
  migration = if shape is :site | :relays {
    Migration.of_tables(destinations_of(old_hops), old_hops, destinations_of(new_hops), new_hops)
  } else {
    Migration(destination, old_hops, new_hops)
  }

  rounds = if is_urgent { migration.plan_urgent(urgent) } else { migration.plan() }
  planned = Clock.monotonic()
  if migration.audit(rounds) is some(flaw) { panic("the plan fails its own audit: {flaw}") }
  audit_time = Clock.monotonic() - planned
  Console.print(
    "{rounds.size.with_noun("round", "rounds")}, planned in {(planned - started).ms()} ms, audited in {audit_time.ms()} ms"
  )
  0
}
