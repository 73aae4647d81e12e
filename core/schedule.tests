import random

test "a change that's refused leaves the round alone, and fits in the next" {
  var schedule = Schedule(Graphs([1, 2], [2, 0]))
  expect schedule.try_add(0, [1]) is none
  expect schedule.try_add(1, []) == :loops([0, 1])
  expect schedule.open_round == [0] and schedule.stages == [:changing, :waiting]

  schedule.end_round()
  expect schedule.try_add(1, []) is none
  schedule.end_round()
  expect schedule.rounds == [[0], [1]] and schedule.stages == [:changed, :changed]
}

fn random_chain(edit rng: random.Rng, size: Size) -> List<Size> {
  var order = List.filled_by(size, node => Size(node)), hops = List.filled(size, size)
  rng.shuffle(edit order)
  for at in 1..size { hops[order[at]] = order[at - 1] }
  hops
}

// Graphs this small seldom need a sort, so the test makes its own.
test "a sort changes no answer, and saves every search up to the next loop" (seed: u64) {
  var rng = random.new(seed)
  size = Size(2 + rng.below(60))
  graphs = Graphs(random_chain(edit rng, size), random_chain(edit rng, size))
  var schedule = Schedule(graphs), plain = Search(graphs)
  var pending = List.filled_by(size, node => Size(node)).filter(node => graphs.differ_at(node))
  while not pending.is_empty() {
    rng.shuffle(edit pending)
    var is_sorted = false
    for at, node in pending {
      if rng.below(8) == 0 {
        schedule.placement = Placement.sorted(graphs, schedule.stages, pending[at..])
        is_sorted = true
      }

      cycle = plain.find_loop(graphs, schedule.stages, node)
      if cycle is not none { is_sorted = false }
      if is_sorted {
        expect schedule.placement.admits(graphs, proof_only(schedule.stages), node)
      }

      expect schedule.try_add(node, pending[at + 1..]) == cycle.map(nodes => Obstacle.loops(nodes))
    }

    schedule.end_round()
    pending.retain(node => schedule.stages[node] == :waiting)
  }
}
