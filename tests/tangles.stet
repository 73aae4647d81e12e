// Draws a large tangle in which only a few changes have to wait, and plans and audits it in a drawn
// order. It panics if an answer is wrong or slow. The argument is a seed. It times an optimized
// build, so test/large_tangles.sh builds and runs it.
import random
import reroute { Migration }

type Hops = Map<Int, Int>

const destination = 0
const size = 400_000
const time_limit = 10s

// In any order, the hubs wait for the second round, and all other changes fit in the first.
type Tangle { old_hops: Hops, new_hops: Hops, hubs: Set<Int> }

// Each node sends to any in the tier below, so narrow tiers make long routes.
fn draw_tiers(edit rng: random.Rng, width: Int) -> Hops {
  var hops = Hops()
  for node in 1..=size {
    tier = (node - 1) / width
    hops[node] = if tier == 0 { destination } else { (tier - 1) * width + 1 + rng.below(width) }
  }

  hops
}

// Each hub turns toward an extra node, whose old route goes down from the top and through that hub.
fn draw_tangle(edit rng: random.Rng) -> Tangle {
  width = 2.pow(1 + rng.below(13))
  var old_hops = draw_tiers(edit rng, width), new_hops = draw_tiers(edit rng, width)
  var hubs = Set<Int>()
  for extra in size + 1..=size + 1 + rng.below(10) {
    top = size - rng.below(width)
    lowest = width + rng.below(size / 4)
    var hub = top
    while hub > lowest { hub = old_hops[hub] }
    old_hops[extra] = top
    new_hops[extra] = destination
    new_hops[hub] = extra
    hubs.add(hub)
  }

  Tangle { old_hops, new_hops, hubs }
}

// Returns the nodes from the bottom up, from the top down or shuffled, with each hub anywhere.
fn Tangle.draw_order(self, edit rng: random.Rng, nodes: [Int]) -> List<Int> {
  var order = nodes.filter(node => not @hubs.has(node)).sorted()
  match rng.below(3) {
    0 => order.reverse()
    1 => rng.shuffle(edit order)
    else => {}
  }

  for hub in nodes.filter(node => @hubs.has(node)) { order.insert(rng.below(order.size + 1), hub) }
  order
}

fn check<E>(job: Str, is_right: fn() -> Bool fails E) {
  started = Clock.monotonic()
  was_right = is_right()
  elapsed = Clock.monotonic() - started
  Console.print("{job}: {elapsed.ms()} ms")
  if not was_right { panic("that answer is wrong") }
  if elapsed > time_limit { panic("that answer took too long") }
}

fn check_plans(edit rng: random.Rng, tangle: Tangle, migration: Migration<Int>, order: [Int]) {
  urgent = tangle.draw_order(edit rng, order)
  check("a plan", () => migration.plan() == tangle.plan(order))
  check("an urgent plan", () => migration.plan_urgent(urgent) == tangle.plan(urgent))
}

fn Tangle.plan(self, order: [Int]) -> List<List<Int>> {
  changes = order.filter(node => @old_hops[node] != @new_hops[node])
  [changes.filter(node => not @hubs.has(node)), changes.filter(node => @hubs.has(node))]
}

fn check_audits(edit rng: random.Rng, tangle: Tangle, migration: Migration<Int>) {
  rounds = tangle.plan(tangle.draw_order(edit rng, tangle.old_hops.keys()))
  others = rounds[0]
  hubs = rounds[1]
  cut = others.size - 1 - rng.below(others.size / 2)
  early = copy others[..cut]
  late = copy others[cut..]

  check("a sound plan's audit", () => migration.audit([early, late, hubs]) is none)
  check("an omission", () => migration.audit([others, hubs[1..]]) == :omitted(hubs[0]))
  check("a repeat", () => migration.audit([others + others + hubs]) == :repeated(others[0]))

  // The entries after the one that loops are wrong too, which mustn't slow the audit.
  check("a loop", () => {
    migration.audit([early + hubs + [destination] + others]) is some(:loops(state))
      and state.cycle.last() == hubs[0]
  })
}

fn main() -> u8 {
  seed = Env.args().first()?.to_u64() else {
    Log.line("usage: tangles SEED")
    return 2
  }

  var rng = random.new(seed)
  tangle = draw_tangle(edit rng)
  order = tangle.draw_order(edit rng, tangle.old_hops.keys())
  old_hops = Map.of(order, node => (node, tangle.old_hops[node]))
  migration = if rng.below(2) == 0 {
    Migration(destination, old_hops, tangle.new_hops)
  } else {
    Migration.of_tables([destination], old_hops, [destination], tangle.new_hops)
  }

  check_plans(edit rng, tangle, migration, order)
  check_audits(edit rng, tangle, migration)
  0
}
