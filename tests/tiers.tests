// A table of 400,002 nodes with short routes, in which just one change has to wait. Most of it is
// one tangle, so these would take minutes if each change had to search all that it leads to.
import random
import reroute { Migration }
import ./helpers { verdict }

const tier_count = 40
const width = 10_000

fn name(tier: Int, at: Int) -> Text { "n{tier}_{at}" }

// Every n in this tier or a higher one, in the reverse of the maps' order.
fn from_tier(lowest: Int) -> List<Text> {
  List.filled_by((tier_count - lowest + 1) * width, at => {
    name(lowest + at / width, width - 1 - at % width)
  })
}

// Each test runs with both ways of making a migration.
fn tiered(is_old_reversed: Bool = false) -> Migration<Text> {
  var old_rows = List<(Text, Text)>(), new_rows = List<(Text, Text)>()
  for tier in reverse 1..=tier_count {
    for at in 0..width {
      shifted = (at + tier.pow(3)) % width
      old_rows.push((name(tier, at), if tier > 1 { name(tier - 1, at) } else { "hub" }))
      new_rows.push((name(tier, at), if tier > 1 { name(tier - 1, shifted) } else { "hub" }))
    }
  }

  old_rows += [("hub", "gw"), ("edge", "n40_0")]
  new_rows += [("hub", "edge"), ("edge", "gw")]
  if is_old_reversed { old_rows.reverse() }
  old_hops = Map.of_pairs(old_rows)
  new_hops = Map.of_pairs(new_rows)
  if each(false, true) {
    Migration<Text>.of_tables(["gw"], old_hops, ["gw"], new_hops)
  } else {
    Migration<Text>("gw", old_hops, new_hops)
  }
}

test "the tiers are planned and audited in time with every node urgent, last first" {
  set_time_limit(60s)
  change = tiered()
  rounds = change.plan_urgent(from_tier(1))
  expect rounds == [from_tier(2) + ["edge"], ["hub"]]
  expect change.audit(rounds) is none
}

test "the tiers are planned and audited in time with a shuffled list" {
  set_time_limit(60s)
  var rng = random.new(1), urgent = from_tier(1) + ["hub"]
  rng.shuffle(edit urgent)
  change = tiered()
  rounds = change.plan_urgent(urgent)
  differing = urgent.filter(node => node != "hub" and not node.starts_with("n1_"))
  expect rounds == [differing + ["edge"], ["hub"]]
  expect change.audit(rounds) is none
}

test "the tiers are planned in time with the old map reversed" {
  set_time_limit(60s)
  expect tiered(is_old_reversed: true).plan() == [["edge"] + from_tier(2), ["hub"]]
}

test "a loop at the end of a very long round is found in time" {
  set_time_limit(60s)
  route = List.filled_by(tier_count, at => name(tier_count - at, 0)).join(" -> ")
  expect verdict(tiered(), [from_tier(2) + ["edge", "hub"]])
    == "round 1 loops if hub changes first: edge -> {route} -> hub -> edge"
}

test "a change that's left out after a very long round is found in time" {
  set_time_limit(60s)
  expect verdict(tiered(), [from_tier(2) + ["edge"]]) == "hub has to change, but isn't in the plan"
}

// This would take an hour if every round began with a pass over the whole table.
test "a plan with a round for each node is audited in time" {
  set_time_limit(60s)
  rounds: List<List<Text>> =
    (from_tier(2).reversed() + ["edge", "hub"]).map(node => List.filled(1, node))
  expect tiered().audit(rounds) is none
}
