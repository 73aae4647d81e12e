# Notes

## Open questions about the spec
- **May a node be in only one of the two graphs?** Decided: no. While it had no next hop it wouldn't reach the destination, and other changes would have to wait for it with no loop in sight. Such graphs are refused, and the node is named.
- **Should an audit object to a plan that's safe, but slower than it need be?** Decided: no. Rule 3 binds the planner, and a person may have other reasons to wait.
- **Does a plan need the fewest rounds?** Decided: no. The spec asks only that no round has room for one more change.
- **How large a graph has to be planned quickly?** The spec gives no size. Decided: keep one plain search for each change in each round, whose worst cases are in README.md. If routes can be thousands of hops long, or 100,000 nodes can all get unrelated hops, searches would have to share their work, which means a new algorithm and proof.

## Rules that must always hold
1. My traffic reaches the destination from every node, whichever of a round's changes have landed.
2. Each node whose next hop differs changes exactly once, and no other node is touched.
3. A change waits only if adding it to the round could create a loop.
4. If both of my graphs are sound, I get a plan. If either isn't, they're refused.
5. An audit passes my plan exactly when it keeps rules 1 and 2.
6. When an audit shows me a loop, my plan can really get into that state, and traffic really circles there.
7. Any other flaw that an audit reports is really in my plan, at the node that it names.

## Other rules
- Changes are considered, and listed within a round, in the old map's order. So of two that can't share a round, the earlier goes first, and the same maps always give the same plan.
- Graphs that agree get a plan with no rounds.
- An audit reports one flaw: the first unknown name if there is one, or else the first entry of the plan that's wrong, or else the first node in the old map that's left out.
- A loop's `cycle` goes round once, and ends with the entry that's wrong. Its `landed` is in the cycle's order, and no smaller part of it makes any loop.
- An audit accepts empty rounds.
- If both graphs have a defect, the old graph's is reported.
- Messages count rounds from 1, and `round_index` counts from 0.
