// Shows that many changes can't loop, with one pass over the graphs in place of a search for each.
//
// If the nodes can be placed in a line so that every possible step goes forward, a new hop that
// also goes forward can't close a cycle. A topological sort finds such places.
import ./rollout { Graphs, Stage, is_safe, never_strands }
import ./routes { has_no_repeats, slots_for }
import ./search

part proofs/placement

// Each node's place in the line. A placement that's unsorted has no places, and admits no change.
pub type Placement { places: List<Int> }

pub spec fn Placement.suits(self, graphs: Graphs, stages: [Stage]) -> Bool {
  @places.size == 0 or never_goes_back(graphs, stages, @places)
}

spec fn never_goes_back(graphs: Graphs, stages: [Stage], places: [Int]) -> Bool {
  stages.size == graphs.node_count()
    and places.size == slots_for(graphs.node_count())
    and every node in 0..stages.size {
      (stages[node] == :changed or places[node] <= places[graphs.old_hops[node]])
        and (stages[node] == :waiting or places[node] <= places[graphs.new_hops[node]])
    }
}

pub fn Placement.unsorted() -> Placement { Placement { places: [] } }

// Returns a placement that admits the upcoming changes, up to the first that could loop together
// with those before it. It takes linear time, and ignores any entry that isn't a waiting node.
pub fn Placement.sorted(graphs: Graphs, stages: [Stage], upcoming: [Size]) -> Placement {
  proved require stages.size == graphs.node_count()
  claim result.suits(graphs, stages)
  claim terminates

  var trial = copy stages, added = List<Size>()
  for node in upcoming {
    invariant trial.size == stages.size and every n in 0..stages.size {
      trial[n] == stages[n] or (stages[n] == :waiting and trial[n] == :changing)
    }

    invariant every n in added { n < stages.size and stages[n] == :waiting }

    if node < trial.size and trial[node] == :waiting {
      trial[node] = :changing
      added.push(node)
    }
  }

  // Only a cycle can hold the sort up. So if changes are given up from the last one back, it ends
  // as soon as the first that could loop has gone, while all the earlier ones are still in it.
  var sort = Sort(graphs, trial)
  sort.place_free_nodes()
  for node in reverse added {
    invariant sort.respects_all(graphs, stages)

    sort.drop_step(2 * node + 1)
    sort.place_free_nodes()
  }

  Placement { places: sort.places }
}

// Whether the node's new hop goes forward. If it doesn't, only a search can tell whether it loops.
pub fn Placement.admits(self, graphs: Graphs, stages: ProofOnly<[Stage]>, node: Size) -> Bool {
  proved require @suits(graphs, stages) and stages.size == graphs.node_count()
  proved require node < stages.size and stages[node] == :waiting and is_safe(graphs, stages)
  spec joined = stages.with_item_at(node, :changing)

  proved require never_strands(graphs, joined)

  claim if result { is_safe(graphs, joined) and @suits(graphs, joined) }

  if @places.is_empty() or @places[graphs.new_hops[node]] <= @places[node] { return false }
  proof search.joins_safely(graphs, stages, node, @places.map(place => place > @places[node]))
  true
}

const unplaced = Int.max_value()

// Kahn's algorithm, which places a node once no step leads to it, and then drops its own steps.
type Sort {
  // Node n's old hop is at 2n, and its new hop at 2n + 1.
  steps: List<Size?>,
  // For each node, the number of steps that lead to it.
  counts: List<Size>,
  // The nodes that no step leads to, and that have no place yet.
  free: List<Size>,
  places: List<Int>,
  placed_count: Int,
}
  claim @steps.size == 2 * @counts.size and @places.size == @counts.size
  claim every step in @steps { (step else 0) < @counts.size }
  claim every node in 0..@counts.size { @counts[node] == count_leading_to(@steps, node) }
  claim every node in 0..@counts.size {
    @places[node] == unplaced or (@places[node] < @placed_count and @counts[node] == 0)
  }
  claim has_no_repeats(@free) and every node in @free {
    node < @counts.size and @counts[node] == 0 and @places[node] == unplaced
  }

fn Sort.new(graphs: Graphs, stages: [Stage]) -> Sort {
  proved require stages.size == graphs.node_count()
  claim result.respects_all(graphs, stages)

  size = graphs.slot_count()
  var steps = List<Size?>.filled(2 * size, none), counts = List.filled(size, Size(0))
  for node, stage in stages {
    invariant every n in 0..node {
      (stages[n] == :changed or steps[2 * n] == graphs.old_hops[n])
        and (stages[n] == :waiting or steps[2 * n + 1] == graphs.new_hops[n])
    }

    if stage != :changed { steps[2 * node] = graphs.old_hops[node] }
    if stage != :waiting { steps[2 * node + 1] = graphs.new_hops[node] }
  }

  for at, step in steps {
    invariant counts.size == size
      and every n in 0..size { counts[n] == count_leading_to(steps[..at], n) }

    if step is some(hop) { counts[hop] += 1 }
  }

  var free = List<Size>()
  for node, count in counts {
    invariant has_no_repeats(free) and every n in free { n < node and counts[n] == 0 }

    if count == 0 { free.push(node) }
  }

  Sort { steps, counts, free, places: List.filled(size, unplaced), placed_count: 0 }
}

fn Sort.place_free_nodes(edit self) {
  claim @still_respects(old self)
  claim terminates

  while @free.pop() is some(node) {
    decreases @free.size + @steps.count(step => step is not none)

    @places[node] = @placed_count
    @placed_count += 1
    @drop_step(2 * node)
    @drop_step(2 * node + 1)
  }
}

fn Sort.drop_step(edit self, at: Size) {
  proved require at < @steps.size
  claim @steps == (old @steps).with_item_at(at, none)
  claim @places == old @places and @placed_count == old @placed_count

  hop = @steps[at].take() else return
  @counts[hop] -= 1
  if @counts[hop] == 0 { @free.push(hop) }
}
