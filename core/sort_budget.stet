// Decides when searches have done enough work to be worth a sort. It only affects speed.
//
// A sort costs about as much as a few visits to each node. The first ones come soon, since they're
// all that it takes if few changes wait. If many do, each sort helps less, so the allowance grows
// until sorts are a small part of the time.
import ./routes { NodeCount }

// The first allowance has one visit for this many nodes.
const nodes_per_visit = 2

// Each sort adds the first allowance again, until it's this many times as large.
const max_growth = 32

pub type SortBudget {
  node_count: NodeCount,
  sort_count: Size,
  // This is none once searches have gone over the allowance.
  visits_left: Size?,
}

pub fn SortBudget.new(node_count: NodeCount) -> SortBudget {
  SortBudget { node_count, sort_count: 0, visits_left: allowance(node_count, 0) }
}

pub fn SortBudget.spend(edit self, visits: Size) {
  if @visits_left is some(left) { @visits_left = Size.of(left - visits) }
}

pub fn SortBudget.is_sort_due(self) -> Bool { @visits_left is none }

pub fn SortBudget.record_sort(edit self) {
  @sort_count += 1
  @refill()
}

pub fn SortBudget.refill(edit self) { @visits_left = allowance(@node_count, @sort_count) }

fn allowance(node_count: NodeCount, sort_count: Size) -> Size {
  node_count * min(sort_count + 1, max_growth) / nodes_per_visit
}
