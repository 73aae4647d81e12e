// A caller has failures of its own, so it has to be able to pick out the package's by their type.
import reroute { BadGraph }
import ./helpers { migration }

type NotAllowed {}

fn plan_change(old_hops: Str, new_hops: Str, is_allowed: Bool) -> List<List<Text>> {
  if not is_allowed { fail NotAllowed {} }
  migration(old_hops, new_hops).plan()
}

fn describe_change(old_hops: Str, new_hops: Str, is_allowed: Bool) -> Text {
  rounds = plan_change(old_hops, new_hops, is_allowed) catch BadGraph(bad) { return "{bad}" }
  rounds.size.with_noun("round", "rounds")
}

test "a caller can catch a bad graph, and let its own failures pass" {
  expect describe_change("a>a", "a>gw", is_allowed: true) == "the old graph has a loop: a -> a"
  expect describe_change("a>a", "a>gw", is_allowed: false) fails NotAllowed {}
}
