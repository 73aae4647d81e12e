import reroute { Loop, Migration }
import ./helpers { migration, verdict }

fn ring() -> Migration<Text> { migration("a>b b>c c>gw y>a", "a>gw b>a c>b y>a") }

test "the planner's own plan passes" { expect ring().audit(ring().plan()) is none }

test "a hasty plan is shown the state that breaks it" {
  expect ring().audit([["a"], ["b", "c"]])
    == :loops(Loop<Text> { round_index: 1, landed: ["c"], cycle: ["b", "c"] })
}

test "a loop's changes are listed in the cycle's order, and not the round's" {
  change = migration("a>gw b>c c>gw d>e e>gw f>a", "a>b b>gw c>d d>gw e>f f>gw")
  expect change.plan() == [["a", "b", "c", "d", "f"], ["e"]]
  expect verdict(change, [["e", "c", "a"]])
    == "round 1 loops if c and e and a change first: b -> c -> d -> e -> f -> a -> b"
}

test "empty rounds are counted, from 1 in a message and from 0 in its state" {
  change = migration("a>gw b>a", "a>b b>gw")
  rounds: List<List<Text>> = [[], [], ["a", "b"]]
  expect verdict(change, rounds) == "round 3 loops if a changes first: b -> a -> b"
  expect change.audit(rounds) is some(:loops(state)) and state.round_index == 2
}

test "a slip in a plan is reported with its node" {
  expect ring().audit([["a"], ["b"], ["see"]]) == :unknown("see")
  expect ring().audit([["a", "y"], ["b"], ["c"]]) == :unchanged("y")
  expect ring().audit([["a", "gw"], ["b"], ["c"]]) == :unchanged("gw")
  expect ring().audit([["a"], ["b"], ["c", "a"]]) == :repeated("a")
  expect ring().audit([["a"], ["b"]]) == :omitted("c")
}

test "an unknown name is reported first, an omission last, and the rest in the plan's order" {
  expect ring().audit([["c"], ["typo"]]) == :unknown("typo")
  expect ring().audit([["c", "y"]]) is some(:loops(_))
  expect ring().audit([["y", "c"]]) == :unchanged("y")
}
