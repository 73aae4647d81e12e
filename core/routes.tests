test "a graph whose nodes all arrive has no cycle" {
  expect find_cycle([]) is none
  expect find_cycle([1, 2, 3]) is none
  expect find_cycle([4, 0, 0, 2]) is none
}

test "a cycle is given in the order that traffic takes, without what leads into it" {
  expect find_cycle([0]) == [0]
  expect find_cycle([3, 2, 3, 1]) == [3, 1, 2]
  expect find_cycle([4, 0, 3, 2]) == [2, 3]
}

test "a node that's absent is on no cycle, and hides none" {
  expect find_cycle([2]) is none
  expect find_cycle([4, 3, 1]) is none
  expect find_cycle([4, 2, 1]) == [1, 2]
}
