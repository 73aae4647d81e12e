// Three routers form a ring with a gateway. The link from cork to the gateway is about to be taken
// down, so traffic has to go around the other way.
import reroute { Migration }

fn main() {
  old_hops = Map<Text, Text>.of_pairs([
    ("ayr", "bath"),
    ("bath", "cork"),
    ("cork", "gateway"),
    ("office", "cork"),
  ])
  new_hops = Map<Text, Text>.of_pairs([
    ("ayr", "gateway"),
    ("bath", "ayr"),
    ("cork", "bath"),
    ("office", "ayr"),
  ])
  migration = Migration<Text>("gateway", old_hops, new_hops)

  // Send a round's changes in any order. Before starting the next, wait until all have landed, and
  // then let the traffic that's in flight drain.
  for index, round in migration.plan() {
    changes = round.map(node => "{node} -> {new_hops[node]}")
    Console.print("round {index + 1}: {changes.join(", ")}")
  }

  match migration.audit([["ayr", "office"], ["bath", "cork"]]) {
    some(flaw) => Console.print("my shorter plan is broken: {flaw}")
    none => Console.print("my shorter plan is safe")
  }
}
