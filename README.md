# reroute
Plans rounds of changes from one next-hop graph to another, so that traffic never circles or gets stranded, whichever changes in a round land first. It also audits a plan that you wrote yourself, and shows a partial state that breaks it. It suits forwarding tables, redirects and escalation chains.

## Using it
Add it to a Stet program with `stet add DIR net/reroute`, where DIR is this folder.

```stet
import net/reroute { Migration }

fn main() {
  old_hops = Map<Text, Text>.of_pairs([("a", "b"), ("b", "gateway"), ("c", "b")])
  new_hops = Map<Text, Text>.of_pairs([("a", "gateway"), ("b", "a"), ("c", "a")])
  migration = Migration<Text>("gateway", old_hops, new_hops)

  for round in migration.plan() { Console.print("switch {round.join(" and ")}") }
  if migration.audit([["a", "b", "c"]]) is some(flaw) { Console.print("{flaw}") }
}
```
```text
switch a and c
switch b
round 1 loops if b changes first: a -> b -> a
```

**Wait until all of a round's changes have landed before you start the next.** The guarantee is about the graph at each instant, so a packet that's in flight across several rounds may still pass a node twice. demo/main.stet is a slightly longer example.

| Call | What it does |
|-|-|
| `Migration(destination, old_hops, new_hops)` | Takes each node's next hop, before and after. A node can be anything that a Map can have as its key, such as a Text, an integer or a record. It fails with a `BadGraph` if either graph loses traffic by itself. |
| `migration.plan()` | Returns a list of rounds, each a list of the nodes to switch to their new hops. No round has room for another change, but another plan may have fewer rounds. |
| `migration.audit(rounds)` | Returns a `Flaw`, or none if the plan is safe and complete. |

A `Flaw` and a `BadGraph` both print as a sentence, if your nodes can be printed, and you can match on them too.

| Flaw | The plan |
|-|-|
| `:loops(state)` | Sends traffic around `state.cycle`, when the earlier rounds and just `state.landed` of `rounds[state.round_index]` have landed |
| `:omitted(node)` | Never changes a node that differs |
| `:repeated(node)` | Changes a node more than once |
| `:unchanged(node)` | Touches the destination, or a node that's the same in both graphs |
| `:unknown(node)` | Names a node that's in neither graph |

Catch a refusal with `catch BadGraph(bad) { … }`. It has a `side`, which is `:old_graph` or `:new_graph`, and a `defect`, which is `:cycle(nodes)`, `:no_next_hop(node)` or `:destination_forwards(hop)`. The destination needs no entry, but may point at itself.

Both graphs need the same nodes. To add a node, set it up first, and list it in both with its new hop. To retire one, list it in both with its old hop, and take it down after the last round.

## What's proved
For graphs of any size:
- Every node reaches the destination, under any subset of any round's changes.
- Each node that differs changes exactly once, and no other is touched.
- A change is postponed only if, with it in the round, some subset would keep traffic from arriving.
- A round lists its nodes in the old map's order, and never keeps a change out for the sake of one that comes later in that order.
- Planning ends, with no empty round, and the plan passes an audit.
- Graphs are refused exactly when one of them has a defect, so in those that are accepted the destination forwards to no other node. The defect that's reported is real, and is the old graph's if that has one. A cycle in it goes round once.
- An audit passes a plan exactly when the first two of these hold.
- The flaw that an audit reports is real, and names the right node. It's the first unknown name, or else the plan's first wrong entry, or else the first node in the old map that's left out.
- A loop that's shown is a real cycle, in a state that the plan can reach, and no earlier round can lose traffic. Its `cycle` goes round once, and ends with the entry that's wrong. Its `landed` isn't empty, has no repeats and is in the cycle's order. Without any one of those changes, no subset of the others makes that loop or any other.

Where the proofs stop:
- They're checked for three types of node, which proved.stet lists: Int, Text, and a record of a Text and an Int. Other types run the same code, with no proof here.
- They rely on the order in which Stet's graph library numbers components. That's checked on every call, which panics if it's wrong. They assume that library's claims, and std's.
- They're about calls that return, and say nothing of time or memory.

Only tested: the messages, and that a program can add the package, catch its failures and be released.

The tests also compare the package with a model that tries every subset, and expect its exact plan and its first flaw. They do so on all pairs of graphs with up to four nodes for plans and three for audits, and on random larger ones, where records have to get the same answers as numbers.

## Speed
Memory is linear in the number of nodes. Time depends on the largest *tangle*: a set of nodes that can all reach each other by a mix of old and new hops, which is a strongly connected component of the two graphs together. If tangles stay small, time is linear in the number of nodes. In a large one, a single round can take quadratic time, and there can be a round for each node, so **planning takes cubic time at worst**.

Short cycles don't make a tangle small, since they can link up. A reversed chain has only cycles of two nodes, but it's all one tangle, and takes quadratic time.

None of that is proved. bench/main.stet measured these:

| Migration | Nodes | Rounds | Plan | Audit |
|-|-:|-:|-:|-:|
| Other shortest routes across a grid | 1,000,000 | 1 | 0.25 s | 0.04 s |
| Local changes all along a chain | 1,000,000 | 2 | 0.23 s | 0.05 s |
| A chain that's reversed in sections of 100 | 100,000 | 100 | 0.08 s | 0.02 s |
| | 1,000,000 | 100 | 0.9 s | 0.3 s |
| One random tree to another | 10,000 | 3 | 0.03 s | 0.03 s |
| | 100,000 | 4 | 11 s | 9 s |
| A chain that's reversed | 10,000 | 10,000 | 0.7 s | 0.15 s |
| | 100,000 | 100,000 | 62 s | 18 s |
| Half of a chain is reversed, and the rest waits to send through it | 1,000 | 501 | 0.12 s | 0.001 s |
| | 8,000 | 4,001 | 57 s | 0.07 s |
