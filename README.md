# reroute
Forwarding tables, redirects and escalation chains give each node one next hop toward a destination. Nodes don't all change at the same instant, so moving to new hops can briefly send traffic in a loop, or strand it at a node that isn't there.

This Stet package groups the changes into rounds that are safe whichever of a round's changes land first. It also audits a plan that you wrote yourself, and shows a state that breaks it.

## Planning and auditing a change
Add the package to your program with `stet add DIR net/reroute`, where DIR is this folder. Then make a `Migration` from the destination and each node's old and new hop. Both maps need the same nodes, and a node can be anything that a Map can have as its key.

```stet
import net/reroute { Migration }

fn main() {
  old_hops = Map<Text, Text>.of_pairs([("a", "b"), ("b", "gateway"), ("c", "b")])
  new_hops = Map<Text, Text>.of_pairs([("a", "gateway"), ("b", "a"), ("c", "a")])
  migration = Migration<Text>("gateway", old_hops, new_hops)

  for round in migration.plan() { Console.print("switch {round.join(" and ")}") }
  if migration.audit([["a", "b", "c"]]) is some(flaw) { Console.print("{flaw}") }
}
```
```text
switch a and c
switch b
round 1 loops if b changes first: a -> b -> a
```

`plan()` returns a list of rounds, each of which lists the nodes to switch to their new hops. `audit(rounds)` takes a plan in that form, and returns its first flaw, or none if it passes.

**After each round, wait until all of its changes have landed, and then let traffic drain, before you start the next.** Traffic has drained once every packet that was on its way when the last change landed has arrived. New traffic can keep flowing. Without that wait you can lose packets, since one that's in flight during two rounds may pass a node twice, or reach a node that has left.

### What an audit can find
You can match on a `Flaw`. Like the package's failures, it also prints as a sentence if your nodes can be printed.

| Flaw | What the plan does |
|-|-|
| `:loops(state)` | It sends traffic around `state.cycle`, once the earlier rounds and just `state.landed` of `rounds[state.round_index]` have landed. |
| `:strands(state)` | It leaves `state.sender` forwarding to `state.absent`, once the earlier rounds and just `state.entry` of `rounds[state.round_index]` have landed. |
| `:omitted(node)` | It never changes a node that differs. |
| `:repeated(node)` | It changes a node more than once. |
| `:unchanged(node)` | It touches a node that does the same in both graphs. |
| `:unknown(node)` | It names a node that's in neither graph. |

### Graphs that are refused
Making a migration fails if either graph loses traffic by itself. Catch that with `catch BadGraph(bad) { … }`. Its `side` is `:old_graph` or `:new_graph`, and its `defect` is `:cycle(nodes)`, `:no_next_hop(node)` or `:destination_forwards(hop)`. A destination needs no entry in a map, but may point at itself.

## Whole tables
If there are several destinations, or nodes join or leave, use `Migration.of_tables(old_destinations, old_hops, new_destinations, new_hops)`. In each graph, a node is a destination, forwards to its hop, or is absent. Going from one of those to another is one change, which has to land at one instant.

A destination may be listed twice, and a graph may be empty. A destination that forwards is refused with `:listed_destination_forwards(destination, hop)`.

Here the page /old is renamed to /new, and leaves a redirect behind:

```stet
import net/reroute { Migration }

fn main() {
  old_hops = Map<Text, Text>.of_pairs([("/a", "/old")])
  new_hops = Map<Text, Text>.of_pairs([("/a", "/new"), ("/old", "/new")])
  migration = Migration<Text>.of_tables(["/old"], old_hops, ["/new"], new_hops)

  for round in migration.plan() { Console.print("change {round.join(" and ")}") }
  if migration.audit([["/new", "/a", "/old"]]) is some(flaw) { Console.print("{flaw}") }
}
```
```text
change /new
change /a and /old
round 1 strands traffic if /a changes first: /a -> /new, which is absent
```

**Midway, traffic may arrive at a destination that's neither its old nor its new one.** Any destination counts as safe, so an audit doesn't report it. Say that `a -> b -> p` becomes `a -> p` and `b -> q`. Both changes share a round, and if b's lands first, a's traffic arrives at q.

### Routers' tables
A router has a next hop for each destination, so make a node for each pair of a router and a destination. One plan then covers all of the tables. No hop leads to another destination's pairs, so traffic can't arrive at the wrong one.

```stet
import net/reroute { Migration }

data Entry { router: Text, destination: Text }

// Each row has a router, a destination and the next router toward it.
fn hops_of(rows: [(Str, Str, Str)]) -> Map<Entry, Entry> {
  Map.of(rows, ((router, destination, next)) => {
    (Entry { router, destination }, Entry { router: next, destination })
  })
}

fn main() {
  ends = [Entry { router: "x", destination: "x" }, Entry { router: "y", destination: "y" }]
  old_hops = hops_of([("a", "x", "b"), ("b", "x", "x"), ("a", "y", "y"), ("b", "y", "a")])
  new_hops = hops_of([("a", "x", "x"), ("b", "x", "a"), ("a", "y", "b"), ("b", "y", "y")])

  for round in Migration<Entry>.of_tables(ends, old_hops, ends, new_hops).plan() {
    routes = round.map(entry => "{entry.router}'s route to {entry.destination}")
    Console.print("change {routes.join(" and ")}")
  }
}
```
```text
change a's route to x and b's route to y
change b's route to x and a's route to y
```

## Urgent nodes
Each round considers and lists its changes in the nodes' *order*, so of two that can't share a round, the earlier goes first. With one destination, that's the old map's order. With whole tables, it goes by each node's first mention among the old map's keys, the old destinations, the new map's keys and the new destinations.

`plan_urgent(urgent)` moves the listed nodes to the front of that order, by their first mention in the list. It ignores a node that has nothing to change, and fails with an `UnknownNode` if a name is in neither graph. Here a and b can't share a round, and a would usually go first:

```stet
import net/reroute { Migration, UnknownNode }

fn main() {
  old_hops = Map<Text, Text>.of_pairs([("a", "gateway"), ("b", "gateway"), ("c", "b")])
  new_hops = Map<Text, Text>.of_pairs([("a", "c"), ("b", "a"), ("c", "gateway")])
  migration = Migration<Text>("gateway", old_hops, new_hops)

  for round in migration.plan_urgent(["b"]) { Console.print("switch {round.join(" and ")}") }
  _ = migration.plan_urgent(["b", "zz"]) catch UnknownNode(slip) { Console.print("{slip}") }
}
```
```text
switch b and c
switch a
zz isn't in the graphs
```

**An urgent change still waits if it could loop or strand traffic,** alone or with the urgent ones before it, and the changes that it waits for aren't hurried. You get no warning, so look for it in the first round.

**A list can make a plan worse.** It can add many rounds: in one graph of 39 changes, it turns 2 rounds into 20. It can even make its own first node change later than it would with no list. So compare `plan_urgent(urgent)` with `plan()`, and use the better one.

## Speed
Memory is linear in the number of nodes. Planning is quick if few changes have to wait, and an audit is quick if the plan has few rounds, in any order of the maps, the urgent list and the rounds. A round takes linear time at most, and in planning, that again for each change that waits.

Otherwise, time depends on the largest *tangle*, which is a set of nodes that can all reach each other by a mix of old and new hops. With small tangles and short routes, time is linear. A long route whose nodes all turn around, join or leave takes quadratic time, and planning a large tangle takes cubic time at worst. An urgent list can change how many changes wait, and so make planning faster or slower.

**Planning can take minutes even if all routes are short.** Two unrelated random trees have routes of only tens of hops, but they make a large tangle in which thousands of changes wait. At 400,000 nodes, they took over ten minutes.

bench/main.stet, which has more shapes to try, measured these times. They can be several times longer on a busy machine.

| Migration | Nodes | Rounds | Plan | Audit |
|-|-:|-:|-:|-:|
| Other shortest routes across a grid | 1,000,000 | 1 | 0.25 s | 0.04 s |
| A site whose pages are all renamed | 1,000,000 | 3 | 0.4 s | 0.05 s |
| A large tangle in which all are urgent, and one change waits | 400,002 | 2 | 0.2 s | 0.06 s |
| One random tree to another | 10,000 | 3 | 0.05 s | 0.001 s |
| | 200,000 | 4 | 120 s | 0.07 s |
| A chain that's reversed | 10,000 | 10,000 | 0.7 s | 0.15 s |
| | 100,000 | 100,000 | 63 s | 16 s |

## What's proved, and what's only tested
It's proved, for graphs of any size and both ways of making a migration, that every plan is safe and complete, and that an audit passes exactly the plans that are both.
- A plan is *safe* if every node that's present reaches a destination, whichever of a round's changes have landed.
- It's *complete* if each node that differs changes exactly once, and no other is touched.

### Only tested
- The wording of messages is only tested, and so is which defect is reported if a graph has several.
- Speed is only tested, on tables of up to a million nodes. The bounds on time and memory above aren't proved.
- The proofs cover nodes that are Ints, Texts, or records of a Text and an Int. Other types run the same code, and tuples and variants have a short test.
- A script tests that a program can add the package, catch its failures and be released, and that these examples run as shown.

The tests also compare plans and flaws with those of a slow model that tries every subset, on all very small graphs and on random larger ones.

### Also proved
- **Plans.** Planning ends, and no round is empty. A change waits only if adding it would make the round unsafe, though another plan may have fewer rounds. Each round lists its nodes in order, and never keeps one out to make room for a later one.
- **Packets.** Under a plan that passes an audit, a packet that's in flight during only one round never reaches an absent node or passes a node twice.
- **Urgent nodes.** If the urgent changes are safe together as a first round, they all go in it. A list never adds or drops a change, and an empty one gives the same plan as none. A list is refused exactly when it has an unknown name, and the failure's `node` is the first such name.
- **Refusals.** Graphs are refused exactly when one has a loop, a missing hop or a destination that forwards. The defect that's reported is real, and is the old graph's if that has one. A loop lists each node once.
- **Flaws.** The flaw that an audit reports is real. It's the first unknown name, or else the plan's first wrong entry, or else the first node in order that's left out. The rounds before a loop or a stranding are safe.
- **Strandings.** An entry that could both strand and loop is reported as a stranding. Its `sender` is the first node in order that then forwards to an absent one.
- **Loops.** A `cycle` lists each node once, and ends with the wrong entry. `landed` has at least one change, and lists each once, in the cycle's order. No smaller set of them makes any loop.

The proofs don't rule out a panic, and they assume the claims of Stet's standard and graph libraries. They also rely on how the graph library numbers components. Every plan and audit checks that, and panics if it's wrong.
