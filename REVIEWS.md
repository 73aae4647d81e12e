# Reviews

## 2027-01-08, at d92a1a9
I found one bug, of speed, and no wrong plan, verdict or refusal.

### What I tried
All of it ran in programs that add the package.
- 40,000 random cases of up to 8 nodes, against a model of my own that tries every subset. They had both kinds of migration, odd Text names, urgent lists, handwritten plans and graphs with several defects. Every plan, flaw and message agreed.
- A released program with 17 types of node, among them optionals, lists, Decimals, IP addresses and a record that can't be printed. All worked.
- Tables of 200,000 to 500,000 nodes: the ticket's case 7, one urgent name listed two million times, 200,000 ties, all nodes leaving, a million empty rounds, a loop through every node, and Int names that differ only in their high bits. No call that I timed took over 0.2 s.
- The same large table with its urgent list in different orders, which found the bug.

### Bug: a long urgent list makes a large table with short routes take minutes
**Input.** There are 40 tiers of 10,000 nodes, and no route has more than 42 hops. The destination is gw. Both maps list `n{t}_{i}` for t from 40 down to 1, and i from 0 to 9,999 within each, and then hub and edge.

| Node | Old hop | New hop |
|-|-|-|
| `n{t}_{i}`, for t > 1 | `n{t - 1}_{i}` | `n{t - 1}_{(i + t * t * t) % 10000}` |
| `n1_{i}` | hub | hub |
| hub | gw | edge |
| edge | `n40_0` | gw |

Call `plan_urgent` with every n, last first, as in the ticket's case 7.

**The right answer** is two rounds, the second just hub, within seconds. The ticket says "A long list mustn't make a large table slow". These urgent changes are all safe together, and the rounds hold the same nodes as with no list.

**What it did.** It gave that plan after nearly four minutes. These were timed with up to four runs at once, on four cores:

| List | Plan | Audit of that plan |
|-|-:|-:|
| None | 0.07 s | 0.2 s |
| Every n, in the maps' order | 0.13 s | 0.1 s |
| Every n, shuffled | 93 s | 82 s |
| Every n, last first | 230 s | 280 s |

README.md warns that a list can slow a large tangle, and this table has one. But its example is 3 s for a route of 40,000 hops, and the ticket makes no exception for tangles. These routes have the "tens of hops" that the ticket on whole tables calls real. With no list, reversing the old map's order is as slow (277 s), which that ticket accepts.

### For the owner to decide
README.md or NOTES.md names each of these gaps, so I don't count them as bugs.
1. **An urgent change can miss the first round with no warning,** though the ticket says that it goes there. Old: a>gw, b>gw, c>b. New: a>c, b>a, c>gw. The list [a, b] gives [[a, c], [b]], just as no list does. Waiting is the safe choice, but a caller learns of it only by searching the plan. Should the request say so, or fail? This is the open question in NOTES.md.
2. **A list can make its own first node later than it would be with no list.** Old: a>c, b>c, c>gw, d>b. New: a>d, b>a, c>a, d>gw. With no list, the plan is [[a, d], [b, c]]. With [c, b], it's [[b, d], [a], [c]], so the most urgent change slips from round 2 to round 3. Should the changes that an urgent one waits for be hurried too?
