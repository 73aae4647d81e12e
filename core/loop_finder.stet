// Gives the same answers as a Search, but skips the searches that a sort shows aren't needed.
import ./placement { Placement }
import ./rollout { Graphs, Stage, is_safe, never_strands }
import ./search { Search, has_no_shortcut, is_loop }
import ./sort_budget { SortBudget }

pub type LoopFinder { search: Search, placement: Placement, budget: SortBudget }

pub spec fn LoopFinder.suits(self, graphs: Graphs, stages: [Stage]) -> Bool {
  @search.suits(graphs) and @placement.suits(graphs, stages)
}

pub fn LoopFinder.new(graphs: Graphs) -> LoopFinder {
  claim result.suits(graphs, rollout.stages_during(graphs, [], []))

  LoopFinder {
    search: Search(graphs),
    placement: Placement.unsorted(),
    budget: SortBudget(graphs.node_count()),
  }
}

// Returns a loop that could form if `node` joined the round. If there's none, it's taken to join.
pub inline fn LoopFinder.find(
  edit self,
  graphs: Graphs,
  stages: [Stage],
  node: Size,
) -> List<Size>? {
  proved require stages.size == graphs.node_count() and @suits(graphs, stages)
  proved require node < stages.size and stages[node] == :waiting and is_safe(graphs, stages)
  spec joined = stages.with_item_at(node, :changing)

  proved require never_strands(graphs, joined)

  claim (result is none) == is_safe(graphs, joined)
  claim if result is some(cycle) { is_loop(graphs, joined, cycle) and cycle.last() == node }
  claim if result is some(cycle) { has_no_shortcut(graphs, joined, cycle) }
  claim if result is none { @suits(graphs, joined) } else { @suits(graphs, stages) }

  if @placement.admits(graphs, proof_only(stages), node) { return none }
  match take @search.find_loop(graphs, stages, node) {
    :loops(cycle) => cycle  // No sort could have saved this search, so it isn't counted.
    :safe(visits) => {
      @placement = Placement.unsorted()  // One that didn't admit this change no longer holds.
      @budget.spend(visits)
      none
    }
  }
}

// `upcoming` has the entries that will be tried next in this round. A sort clears them up to the
// next that doesn't fit, so a round takes linear time, and that again for each that's refused.
pub inline fn LoopFinder.look_ahead(edit self, graphs: Graphs, stages: [Stage], upcoming: [Size]) {
  proved require stages.size == graphs.node_count() and @suits(graphs, stages)
  claim @suits(graphs, stages)

  if not @budget.is_sort_due() { return }
  @placement = Placement.sorted(graphs, stages, upcoming)
  @budget.record_sort()
}

// A sort only clears changes of its own round, so earlier rounds' searches don't count toward one.
pub fn LoopFinder.end_round(edit self) { @budget.refill() }
