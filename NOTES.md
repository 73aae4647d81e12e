# Notes

## Open questions about the spec
None.

## Rules that must always hold
1. Whichever of a round's changes have landed, no node forwards to an absent one, and every node that's present reaches a destination.
2. Each node that differs changes exactly once, and no other node is touched. A node differs if it gets another hop, joins, leaves, becomes a destination or stops being one.
3. A change waits only if adding it to the round could create a loop or strand traffic.
4. If both of my graphs are sound, I get a plan. If either isn't, they're refused.
5. An audit passes my plan exactly when it keeps rules 1 and 2, even if it's slower than it need be.
6. When an audit shows me a loop or a stranding, my plan can really get into that state, and traffic really circles or is stranded there.
7. Any other flaw that an audit reports is really in my plan, at the node that it names.
8. With an empty list of urgent nodes, I get exactly the plan that I get with no list.
9. Calling a node urgent never adds a change to the plan, or drops one.
10. No order of my maps, list or rounds makes a large table slow to plan when only a handful of changes wait, or slow to audit when the plan has only a handful of rounds.
11. Under a plan that passes an audit, a packet that's in flight during only one round never reaches an absent node, or passes a node twice.

## Other rules
- Nodes have an order. With one destination it's the old map's. With whole tables it goes by each node's first mention among the old map's keys, the old destinations, the new map's keys and the new destinations. A destination that points at itself is one of its map's keys.
- In every round, changes are considered and listed with the urgent ones first, by their first mention in my list, and then the others in the nodes' order. So of two that can't share a round, the earlier goes first, and the same graphs and list always give the same plan.
- A list of urgent nodes counts for that one request. A listed node with nothing to change is ignored. The first name that's in neither graph fails the request, even if the graphs agree.
- Graphs that agree get a plan with no rounds.
- An audit reports one flaw: the first unknown name if there is one, or else the first entry of the plan that's wrong, or else the first node in order that's left out.
- An entry that could both strand and loop is reported as stranding. Of several senders that it strands, the first in order is named.
- A loop's `cycle` goes round once, and ends with the entry that's wrong. Its `landed` is in the cycle's order, and no smaller part of it makes any loop.
- An audit accepts empty rounds.
- If both graphs have a defect, the old graph's is reported.
- Of several defects in one graph, a destination that forwards is reported first, then a missing hop, and then a loop. Of several of one kind, it's the first that's met by taking the nodes in order.
- A large table with short routes and small tangles is planned and audited quickly, however many nodes join, leave or are urgent. Long routes and large tangles may be slow to plan if many changes wait, and to audit if there are many rounds.
- Messages count rounds from 1, and `round_index` counts from 0.
