import reroute { Loop, Migration }
import ./helpers { migration }

fn ring() -> Migration<Text> { migration("a>b b>c c>gw y>a", "a>gw b>a c>b y>a") }

test "the planner's own plan passes" { expect ring().audit(ring().plan()) is none }

test "a hasty plan is shown the state that breaks it" {
  expect ring().audit([["a"], ["b", "c"]])
    == :loops(Loop<Text> { round_index: 1, landed: ["c"], cycle: ["b", "c"] })
}

test "a slip in a plan is reported with its node" {
  expect ring().audit([["a"], ["b"], ["see"]]) == :unknown("see")
  expect ring().audit([["a", "y"], ["b"], ["c"]]) == :unchanged("y")
  expect ring().audit([["a", "gw"], ["b"], ["c"]]) == :unchanged("gw")
  expect ring().audit([["a"], ["b"], ["c", "a"]]) == :repeated("a")
  expect ring().audit([["a"], ["b"]]) == :omitted("c")
}

test "an unknown name is reported first, an omission last, and the rest in the plan's order" {
  expect ring().audit([["c"], ["typo"]]) == :unknown("typo")
  expect ring().audit([["c", "y"]]) is some(:loops(_))
  expect ring().audit([["y", "c"]]) == :unchanged("y")
}
