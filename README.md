# reroute
Plans rounds of changes from one next-hop graph to another, so that traffic never circles or gets stranded, whichever changes in a round land first. It also audits a plan that you wrote yourself, and shows a partial state that breaks it. It suits forwarding tables, redirects and escalation chains.

## Using it
Add it to a Stet program with `stet add DIR net/reroute`, where DIR is this folder.

```stet
import net/reroute { Migration }

fn main() {
  old_hops = Map<Text, Text>.of_pairs([("a", "b"), ("b", "gateway"), ("c", "b")])
  new_hops = Map<Text, Text>.of_pairs([("a", "gateway"), ("b", "a"), ("c", "a")])
  migration = Migration<Text>("gateway", old_hops, new_hops)

  for round in migration.plan() { Console.print("switch {round.join(" and ")}") }
  if migration.audit([["a", "b", "c"]]) is some(flaw) { Console.print("{flaw}") }
}
```
```text
switch a and c
switch b
round 1 loops if b changes first: a -> b -> a
```

demo/main.stet is a slightly longer example.

**After each round, wait until all of its changes have landed, and then let the traffic that's in flight drain, before you start the next.** Waiting for the changes alone can lose packets, since one that's in flight across rounds may reach a node that has left, or pass a node twice. Say that ann turns from bob to cy in one round, and bob leaves in the next. A packet that she sends just before her change lands can reach bob after he has gone.

Draining means waiting until each packet that was on its way when the round's last change landed has arrived. New traffic can keep flowing. Every packet is then in flight during at most one round, so it **never reaches an absent node or passes a node twice**. That holds for any plan that passes an audit, as all of this package's plans do.

| Call | What it does |
|-|-|
| `Migration(destination, old_hops, new_hops)` | Takes each node's next hop, before and after. A node can be anything that a Map can have as its key, such as a Text, an integer or a record. It fails with a `BadGraph` if either graph loses traffic by itself. Both graphs need the same nodes. |
| `Migration.of_tables(old_destinations, old_hops, new_destinations, new_hops)` | The same for [whole tables](#whole-tables), which each have their own destinations and nodes. |
| `migration.plan()` | Returns a list of rounds, each a list of the nodes to change to what the new graph says. No round has room for another change, but another plan may have fewer rounds. |
| `migration.plan_urgent(urgent)` | The same, with the listed [urgent nodes](#urgent-nodes) first. It fails with an `UnknownNode` if a name is in neither graph. |
| `migration.audit(rounds)` | Returns a `Flaw`, or none if the plan is safe and complete. |

A `Flaw`, a `BadGraph` and an `UnknownNode` all print as a sentence, if your nodes can be printed, and you can match on them too.

| Flaw | The plan |
|-|-|
| `:loops(state)` | Sends traffic around `state.cycle`, when the earlier rounds and just `state.landed` of `rounds[state.round_index]` have landed |
| `:strands(state)` | Leaves `state.sender` forwarding to `state.absent`, when the earlier rounds and just `state.entry` of `rounds[state.round_index]` have landed |
| `:omitted(node)` | Never changes a node that differs |
| `:repeated(node)` | Changes a node more than once |
| `:unchanged(node)` | Touches a node that does the same in both graphs, such as a destination that stays one |
| `:unknown(node)` | Names a node that's in neither graph |

Catch a refusal with `catch BadGraph(bad) { … }`. It has a `side`, which is `:old_graph` or `:new_graph`, and a `defect`, which is `:cycle(nodes)`, `:no_next_hop(node)` or `:destination_forwards(hop)`. For whole tables, that last one is `:listed_destination_forwards(destination, hop)`. A destination needs no entry, but may point at itself.

## Whole tables
With `Migration.of_tables`, each graph has its own list of destinations and its own map of next hops. In each, a node is a destination, forwards to its hop, or is absent. A destination may be listed twice, and a graph may be empty. Getting another hop, joining, leaving, becoming a destination and ceasing to be one are each one change, which has to land at one instant.

Here the page /old is renamed to /new, and leaves a redirect behind:

```stet
import net/reroute { Migration }

fn main() {
  old_hops = Map<Text, Text>.of_pairs([("/a", "/old")])
  new_hops = Map<Text, Text>.of_pairs([("/a", "/new"), ("/old", "/new")])
  migration = Migration<Text>.of_tables(["/old"], old_hops, ["/new"], new_hops)

  for round in migration.plan() { Console.print("change {round.join(" and ")}") }
  if migration.audit([["/new", "/a", "/old"]]) is some(flaw) { Console.print("{flaw}") }
}
```
```text
change /new
change /a and /old
round 1 strands traffic if /a changes first: /a -> /new, which is absent
```

**Midway, traffic may arrive at a destination that's neither its old nor its new one.** Any destination counts as safe, so an audit doesn't report it. Say that `a -> b -> p` becomes `a -> p` and `b -> q`. Both changes share a round, and if b's lands first, a's traffic arrives at q.

### Routers' tables
A router has a next hop for each destination, so make a node for each pair of a router and a destination. A pair forwards to the next router's pair for the same destination, and the pair of the router that delivers it is a destination. One plan then covers all of the tables in shared rounds. No hop leads to another destination's pairs, so traffic can't arrive at the wrong one.

```stet
import net/reroute { Migration }

data Entry { router: Text, destination: Text }

// Each row has a router, a destination and the next router toward it.
fn hops_of(rows: [(Str, Str, Str)]) -> Map<Entry, Entry> {
  Map.of(rows, ((router, destination, next)) => {
    (Entry { router, destination }, Entry { router: next, destination })
  })
}

fn main() {
  ends = [Entry { router: "x", destination: "x" }, Entry { router: "y", destination: "y" }]
  old_hops = hops_of([("a", "x", "b"), ("b", "x", "x"), ("a", "y", "y"), ("b", "y", "a")])
  new_hops = hops_of([("a", "x", "x"), ("b", "x", "a"), ("a", "y", "b"), ("b", "y", "y")])

  for round in Migration<Entry>.of_tables(ends, old_hops, ends, new_hops).plan() {
    routes = round.map(entry => "{entry.router}'s route to {entry.destination}")
    Console.print("change {routes.join(" and ")}")
  }
}
```
```text
change a's route to x and b's route to y
change b's route to x and a's route to y
```

## Urgent nodes
To favor some changes, list their nodes when you ask for a plan, whichever way the migration was made. Here a and b can't share a round, and a would usually go first:

```stet
import net/reroute { Migration, UnknownNode }

fn main() {
  old_hops = Map<Text, Text>.of_pairs([("a", "gateway"), ("b", "gateway"), ("c", "b")])
  new_hops = Map<Text, Text>.of_pairs([("a", "c"), ("b", "a"), ("c", "gateway")])
  migration = Migration<Text>("gateway", old_hops, new_hops)

  for round in migration.plan_urgent(["b"]) { Console.print("switch {round.join(" and ")}") }
  _ = migration.plan_urgent(["b", "zz"]) catch UnknownNode(slip) { Console.print("{slip}") }
}
```
```text
switch b and c
switch a
zz isn't in the graphs
```

The urgent changes head the first round, in the list's order, and the others are fitted around them. A node that's listed twice counts at its first mention, and one that has nothing to change is ignored. An `UnknownNode`'s `node` is the first name in the list that's in neither graph.

**An urgent change still waits if it could loop or strand traffic,** alone or with the urgent ones before it. It's then tried ahead of the ordinary changes in each later round, but those that it waits for aren't hurried. The request doesn't fail or warn, so to see whether it had to wait, look for it in the first round.

**A list can make a plan worse,** in two ways:
- It can add many rounds. In one graph of 39 changes, a list turns 2 rounds into 20, and a larger graph can fare worse.
- It can delay an urgent node, even its own first one. Say that `d -> b -> c -> gateway` and `a -> c` become `b -> a -> d -> gateway` and `c -> a`. With no list, c changes in round 2. With the list `["c", "b"]`, it changes in round 3.

So compare `plan_urgent(urgent)` with `plan()` before you start, by how many rounds each has and when your urgent nodes change, and use the better one.

## What's proved
These hold for graphs of any size, and both ways of making a migration.

**Every plan,** with or without urgent nodes:
- It's *safe*. Whichever of a round's changes have landed, every node that's present reaches a destination. So none forwards to an absent node.
- It's *complete*. Each node that differs changes exactly once, and no other is touched.
- A change waits only if adding it to the round would make the round unsafe.
- Each round lists its nodes in order, and never keeps a change out to make room for one that's later in that order.
- Planning ends, with no empty round, and the plan passes an audit.

The order starts with any urgent nodes, by their first mention in the list. With one destination, the others follow in the old map's order. With whole tables, they go by their first mention among the old map's keys, the old destinations, the new map's keys and the new destinations.

**Urgent nodes:**
- If the urgent changes are safe together as a first round, they all go in the first round. If they aren't, some have to wait, and even the first in the list may land later than it would with no list.
- An empty list gives exactly the plan that you get without a list.
- A list never adds a change to the plan, or drops one.
- A list is refused exactly when it has a name that's in neither graph, and the first such name is reported.

**Refused graphs:**
- Graphs are refused exactly when one of them has a loop, a node that's missing its next hop, or a destination that forwards to another node.
- The defect that's reported is real, and is the old graph's if that has one. If it's a loop, it lists each node once.

**Audits:**
- An audit passes a plan exactly when it's safe and complete.
- The flaw that it reports is real, and names the right node. It's the first unknown name, or else the plan's first wrong entry, or else the first node in order that's left out.
- If it shows a stranding or a loop, all of the earlier rounds are safe. An entry that could cause both is reported as a stranding.
- A stranding really happens once the earlier rounds and just the wrong entry have landed. Its `sender` is the first node in order that then forwards to an absent one.
- A loop really forms once the earlier rounds and just the changes in `landed` have landed. Its `cycle` lists each node once, and ends with the wrong entry.
- A loop's `landed` has at least one change, and lists each once, in the cycle's order. All of them are needed: no smaller set of them makes any loop.

**Packets in flight:** Under a plan that passes an audit, a packet that's in flight during only one round never reaches an absent node or passes a node twice, whenever that round's changes land.

**Where the proofs stop:**
- They're about one round at a time. A packet that's in flight across rounds may still pass a node twice, or reach one that has just left, so letting traffic drain is up to you.
- They're checked for three types of node, which proved.stet lists: Int, Text, and a record of a Text and an Int. Other types run the same code, with no proof here.
- They say nothing of time or memory, and don't rule out a panic.
- They assume the claims of Stet's standard library and its graph library. They also rely on the order in which the graph library numbers components. Every plan and audit checks that order before it uses it, and panics if it's wrong.

Only tested: the messages, which defect is reported if a graph has several, and that a program can add the package, catch its failures and be released.

The tests also compare the package with a model that tries every subset, and expect its exact plan and its first flaw. They do so, for both ways, on all pairs of graphs with up to four nodes for plans and three for audits, and on random larger ones, where records have to get the same answers as numbers. Urgent nodes are compared too, with every list of three names on graphs of three nodes, and with random lists on larger ones.

## Speed
Memory is linear in the number of nodes. In any order of the maps, the urgent list and the rounds:
- **Planning is quick if few changes have to wait.** A round takes linear time at most, and that again for each change that has to wait. Tables of 400,000 nodes in which up to ten wait took under 3 s.
- **An audit is quick if the plan has few rounds,** whether it passes or not. Each round takes linear time at most.

If many changes wait, time depends on the largest *tangle*: a set of nodes that can all reach each other by a mix of old and new hops, which is a strongly connected component of the two graphs together. If tangles stay small, time is linear in the number of nodes. That holds however many join or leave, as long as routes are short. In a large tangle, a single round can take quadratic time, and there can be a round for each node, so planning takes cubic time at worst.

**Planning can take minutes even if all routes are short.** Two unrelated random trees have routes of only tens of hops, but they make a large tangle in which thousands of changes wait. They took one to two minutes to plan at 200,000 nodes, and over ten at 400,000.

Nor do short cycles make a tangle small, since they can link up. A reversed chain has only cycles of two nodes, but it's all one tangle, and takes quadratic time. So does a long route whose nodes all join or all leave, since that needs a round for each.

A list of urgent nodes costs one lookup for each name, and these bounds hold with any list. But a list can change how many changes wait, just as reordering the maps can, and so make planning faster or slower.

None of that is proved. test/programs/tangles.stet tests the two rules at the top, and bench/main.stet measured these, which take longer on a busy machine:

| Migration | Nodes | Rounds | Plan | Audit |
|-|-:|-:|-:|-:|
| Other shortest routes across a grid | 1,000,000 | 1 | 0.25 s | 0.04 s |
| Local changes all along a chain | 1,000,000 | 2 | 0.23 s | 0.05 s |
| A chain that's reversed in sections of 100 | 100,000 | 100 | 0.08 s | 0.02 s |
| | 1,000,000 | 100 | 0.9 s | 0.3 s |
| One random tree to another | 10,000 | 3 | 0.05 s | 0.001 s |
| | 100,000 | 4 | 16 s | 0.02 s |
| | 200,000 | 4 | 120 s | 0.07 s |
| A chain that's reversed | 10,000 | 10,000 | 0.7 s | 0.15 s |
| | 100,000 | 100,000 | 63 s | 16 s |
| Half of a chain is reversed, and the rest waits to send through it | 1,000 | 501 | 0.12 s | 0.001 s |
| | 8,000 | 4,001 | 61 s | 0.03 s |
| Whole tables, in which every page of a site is renamed | 1,000,000 | 3 | 0.4 s | 0.05 s |
| Whole tables, in which all of a random tree leaves, and another joins | 1,000,000 | 30 | 0.3 s | 0.06 s |
| Nodes bypass their hub, and all are urgent | 1,000,000 | 1 | 0.2 s | 0.03 s |
| 40 tiers in a large tangle, with one change that waits, and all are urgent, last first | 400,002 | 2 | 0.2 s | 0.06 s |
