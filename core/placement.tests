import ./examples { rivals }

fn admits_after_sort(upcoming: [Size], node: Size) -> Bool {
  stages = List.filled(4, Stage.waiting)
  Placement.sorted(rivals(), stages, upcoming).admits(rivals(), proof_only(stages), node)
}

test "a placement that's unsorted admits no change" {
  stages = List.filled(4, Stage.waiting)
  expect not Placement.unsorted().admits(rivals(), proof_only(stages), each(0..4))
}

test "of two changes that loop together, a sort admits the earlier" {
  expect admits_after_sort([1, 0, 3, 2], each(1, 0, 3)) and not admits_after_sort([1, 0, 3, 2], 2)
  expect admits_after_sort([2, 0, 1], 2) and not admits_after_sort([2, 0, 1], 0)
}

test "a sort goes by a node's first mention, and ignores the destination" {
  expect admits_after_sort([0, 4, 2, 0], 0)
}

test "a sort doesn't admit a change that loops with the open round" {
  stages: List<Stage> = [:changing, :waiting, :waiting, :waiting]
  expect not Placement.sorted(rivals(), stages, [2, 0]).admits(rivals(), proof_only(stages), 2)
}
