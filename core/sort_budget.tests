// The most visits that can be spent with no sort falling due.
fn visits_allowed(take budget: SortBudget) -> Int {
  var visits = 0
  loop {
    budget.spend(1)
    if budget.is_sort_due() { return visits }
    visits += 1
  }
}

test "the allowance grows with each sort, up to a limit" {
  (sort_count, visits) = each((0, 50), (1, 100), (31, 1600), (40, 1600))
  var budget = SortBudget(100)
  for _ in 0..sort_count { budget.record_sort() }
  expect visits_allowed(budget) == visits
}

test "a refill forgets what was spent, but not the sorts" {
  var budget = SortBudget(100)
  budget.record_sort()
  budget.spend(70)
  expect visits_allowed(budget) == 30
  budget.refill()
  expect visits_allowed(budget) == 100
}
