part of placement

spec fn count_leading_to(steps: [Size?], node: Int) -> Int {
  steps.count(step => step is some(hop) and hop == node)
}

// Whether the step at this index can't end up going back. Either it still keeps its hop from being
// placed, or its node was placed first.
spec fn Sort.respects(self, at: Int, hop: Size) -> Bool {
  0 <= at < @steps.size
    and hop < @places.size
    and (@steps[at] == hop or (@places[at / 2] != unplaced and @places[at / 2] <= @places[hop]))
}

spec fn Sort.respects_all(self, graphs: Graphs, stages: [Stage]) -> Bool {
  stages.size == graphs.node_count()
    and @places.size == slots_for(graphs.node_count())
    and every node in 0..stages.size {
      (stages[node] == :changed or @respects(2 * node, graphs.old_hops[node]))
        and (stages[node] == :waiting or @respects(2 * node + 1, graphs.new_hops[node]))
    }
}

spec fn Sort.still_respects(self, before: Sort) -> Bool {
  @places.size == before.places.size and every at in 0..@steps.size {
    every hop: Size {
      if before.respects(at, hop) { @respects(at, hop) }
    }
  }
}
