test "a change that's refused leaves the round alone, and fits in the next" {
  var schedule = Schedule(Graphs([1, 2], [2, 0]))
  expect schedule.try_add(0, [1]) is none
  expect schedule.try_add(1, []) == :loops([0, 1])
  expect schedule.open_round == [0] and schedule.stages == [:changing, :waiting]

  schedule.end_round()
  expect schedule.try_add(1, []) is none
  schedule.end_round()
  expect schedule.rounds == [[0], [1]] and schedule.stages == [:changed, :changed]
}
