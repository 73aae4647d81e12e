import ./helpers { migration, refusal, verdict }

test "a refusal says which graph is at fault, and where" {
  expect refusal(() => migration("a>z", "a>gw")) == "the old graph has no next hop for z"
  expect refusal(() => migration("a>gw b>gw", "a>b b>a")) == "the new graph has a loop: a -> b -> a"
  expect refusal(() => migration("a>gw gw>a", "a>gw"))
    == "in the old graph, the destination forwards to a"
}

test "a destination that forwards is refused before a missing hop, and that before a loop" {
  new_hops = "a>gw b>gw"
  expect refusal(() => migration("gw>a a>a b>z", new_hops))
    == "in the old graph, the destination forwards to a"
  expect refusal(() => migration("a>a b>z", new_hops)) == "the old graph has no next hop for z"
  expect refusal(() => migration("a>a", new_hops)) == "the old graph has no next hop for b"
}

test "of two loops, a refusal shows the one that the first node leads into" {
  expect refusal(() => migration("x>c a>b b>a c>d d>c", "x>gw a>gw b>gw c>gw d>gw"))
    == "the old graph has a loop: c -> d -> c"
}

test "each flaw is described in words" {
  change = migration("a>gw b>c c>gw d>a", "a>b b>gw c>d d>gw")
  expect verdict(change, [["z"]]) == "z isn't in the graphs"
  expect verdict(change, [["gw"]]) == "gw is in the plan, but has nothing to change"
  expect verdict(change, [["b"], ["b"]]) == "b is in the plan more than once"
  expect verdict(change, []) == "a has to change, but isn't in the plan"
  expect verdict(change, [["a", "c"]])
    == "round 1 loops if a and c change first: d -> a -> b -> c -> d"
  expect verdict(change, [["a"], ["b", "c"]])
    == "round 2 loops if c changes first: d -> a -> b -> c -> d"
}
