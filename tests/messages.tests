import ./helpers { migration }

fn refusal(old_hops: Str, new_hops: Str) -> Text {
  _ = migration(old_hops, new_hops) catch e { return "{e}" }
  "accepted"
}

test "a refusal says which graph is at fault, and where" {
  expect refusal("a>z", "a>gw") == "the old graph has no next hop for z"
  expect refusal("a>gw b>gw", "a>b b>a") == "the new graph has a loop: a -> b -> a"
  expect refusal("a>gw gw>a", "a>gw") == "in the old graph, the destination forwards to a"
}

test "a destination that forwards is refused before a missing hop, and that before a loop" {
  new_hops = "a>gw b>gw"
  expect refusal("gw>a a>a b>z", new_hops) == "in the old graph, the destination forwards to a"
  expect refusal("a>a b>z", new_hops) == "the old graph has no next hop for z"
  expect refusal("a>a", new_hops) == "the old graph has no next hop for b"
}

test "of two loops, a refusal shows the one that the first node leads into" {
  expect refusal("x>c a>b b>a c>d d>c", "x>gw a>gw b>gw c>gw d>gw")
    == "the old graph has a loop: c -> d -> c"
}

fn verdict(rounds: [List<Text>]) -> Text {
  flaw = migration("a>gw b>c c>gw d>a", "a>b b>gw c>d d>gw").audit(rounds) else return "passed"
  "{flaw}"
}

test "each flaw is described in words" {
  expect verdict([["z"]]) == "z isn't in the graphs"
  expect verdict([["gw"]]) == "gw is in the plan, but has nothing to change"
  expect verdict([["b"], ["b"]]) == "b is in the plan more than once"
  expect verdict([]) == "a has to change, but isn't in the plan"
  expect verdict([["a", "c"]]) == "round 1 loops if a and c change first: d -> a -> b -> c -> d"
  expect verdict([["a"], ["b", "c"]]) == "round 2 loops if c changes first: d -> a -> b -> c -> d"
}
