import random
import ./schedule { Obstacle, Schedule }

fn random_chain(edit rng: random.Rng, size: Size) -> List<Size> {
  var order = List.filled_by(size, node => Size(node)), hops = List.filled(size, size)
  rng.shuffle(edit order)
  for at in 1..size { hops[order[at]] = order[at - 1] }
  hops
}

fn cycle_in(finding: search.Finding) -> List<Size>? {
  if finding is :loops(cycle) { cycle } else { none }
}

// Graphs this small seldom need a sort, so the test makes its own.
test "a sort changes no answer, and saves every search up to the next loop" (seed: u64) {
  var rng = random.new(seed)
  size = Size(2 + rng.below(60))
  graphs = Graphs(random_chain(edit rng, size), random_chain(edit rng, size))
  var schedule = Schedule(graphs), finder = LoopFinder(graphs), plain = Search(graphs)
  var pending = List.filled_by(size, node => Size(node)).filter(node => graphs.differ_at(node))
  while not pending.is_empty() {
    rng.shuffle(edit pending)
    var is_sorted = false
    for at, node in pending {
      if rng.below(8) == 0 {
        finder.placement = Placement.sorted(graphs, schedule.stages, pending[at..])
        is_sorted = true
      }

      cycle = cycle_in(plain.find_loop(graphs, schedule.stages, node))
      if cycle is not none { is_sorted = false }
      if is_sorted {
        expect finder.placement.admits(graphs, proof_only(schedule.stages), node)
      }

      expect finder.find(graphs, schedule.stages, node) == cycle
      expect schedule.try_add(node, pending[at + 1..]) == cycle.map(nodes => Obstacle.loops(nodes))
      finder.look_ahead(graphs, schedule.stages, pending[at + 1..])
    }

    schedule.end_round()
    finder.end_round()
    pending.retain(node => schedule.stages[node] == :waiting)
  }
}
