# Notes

## Open questions about the spec
None.

## Rules that must always hold
1. Whichever of a round's changes have landed, no node forwards to an absent one, and every node that's present reaches a destination.
2. Each node that differs changes exactly once, and no other node is touched, whichever nodes I call urgent. A node differs if it gets another hop, joins, leaves, becomes a destination or stops being one.
3. A change waits only if adding it to the round could create a loop or strand traffic.
4. If both of my graphs are sound, I get a plan. If either isn't, they're refused.
5. An audit passes my plan exactly when it keeps rules 1 and 2, even if it's slower than it need be.
6. A flaw that an audit reports is really in my plan, at the nodes that it names. If it's a loop or a stranding, my plan can really get into that state, and traffic really circles or is stranded there.
7. Under a plan that passes an audit, a packet that's in flight during only one round never reaches an absent node, or passes a node twice.
8. With an empty list of urgent nodes, I get exactly the plan that I get with no list.
9. A large table is quick to plan if only a handful of changes wait, and quick to audit if the plan has only a handful of rounds, in any order of my maps, list or rounds. If its routes are short and its tangles are small, both are quick however many nodes join, leave or are urgent.

## Other rules
- The same graphs and urgent list always give the same plan, and a list counts for that one request.
- Graphs that agree get a plan with no rounds, though an unknown urgent name still fails the request.
- In the nodes' order for whole tables, a destination that points at itself is one of its map's keys.
- An audit accepts empty rounds, and counts them. Messages count rounds from 1, and `round_index` counts from 0.
- Of several defects in one graph, a destination that forwards is reported first, then a missing hop, and then a loop. Of several of one kind, it's the first that's met by taking the nodes in order.
