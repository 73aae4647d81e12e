# Reviews

## 2027-01-08, at d92a1a9
I found one bug, of speed, and no wrong plan, verdict or refusal.

### What I tried
All of it ran in programs that add the package.
- 40,000 random cases of up to 8 nodes, against a model of my own that tries every subset. They had both kinds of migration, odd Text names, urgent lists, handwritten plans and graphs with several defects. Every plan, flaw and message agreed.
- A released program with 17 types of node, among them optionals, lists, Decimals, IP addresses and a record that can't be printed. All worked.
- Tables of 200,000 to 500,000 nodes: the ticket's case 7, one urgent name listed two million times, 200,000 ties, all nodes leaving, a million empty rounds, a loop through every node, and Int names that differ only in their high bits. No call that I timed took over 0.2 s.
- The same large table with its urgent list in different orders, which found the bug.

### Bug: a long urgent list makes a large table with short routes take minutes
**Input.** There are 40 tiers of 10,000 nodes, and no route has more than 42 hops. The destination is gw. Both maps list `n{t}_{i}` for t from 40 down to 1, and i from 0 to 9,999 within each, and then hub and edge.

| Node | Old hop | New hop |
|-|-|-|
| `n{t}_{i}`, for t > 1 | `n{t - 1}_{i}` | `n{t - 1}_{(i + t * t * t) % 10000}` |
| `n1_{i}` | hub | hub |
| hub | gw | edge |
| edge | `n40_0` | gw |

Call `plan_urgent` with every n, last first, as in the ticket's case 7.

**The right answer** is two rounds, the second just hub, within seconds. The ticket says "A long list mustn't make a large table slow". These urgent changes are all safe together, and the rounds hold the same nodes as with no list.

**What it did.** It gave that plan after nearly four minutes. These were timed with up to four runs at once, on four cores:

| List | Plan | Audit of that plan |
|-|-:|-:|
| None | 0.07 s | 0.2 s |
| Every n, in the maps' order | 0.13 s | 0.1 s |
| Every n, shuffled | 93 s | 82 s |
| Every n, last first | 230 s | 280 s |

README.md warns that a list can slow a large tangle, and this table has one. But its example is 3 s for a route of 40,000 hops, and the ticket makes no exception for tangles. These routes have the "tens of hops" that the ticket on whole tables calls real. With no list, reversing the old map's order is as slow (277 s), which that ticket accepts.

### For the owner to decide
README.md or NOTES.md names each of these gaps, so I don't count them as bugs.
1. **An urgent change can miss the first round with no warning,** though the ticket says that it goes there. Old: a>gw, b>gw, c>b. New: a>c, b>a, c>gw. The list [a, b] gives [[a, c], [b]], just as no list does. Waiting is the safe choice, but a caller learns of it only by searching the plan. Should the request say so, or fail? This is the open question in NOTES.md.
2. **A list can make its own first node later than it would be with no list.** Old: a>c, b>c, c>gw, d>b. New: a>d, b>a, c>a, d>gw. With no list, the plan is [[a, d], [b, c]]. With [c, b], it's [[b, d], [a], [c]], so the most urgent change slips from round 2 to round 3. Should the changes that an urgent one waits for be hurried too?

## 2027-01-08, second review, at d2c20a3
I found no new bug. The code hasn't changed since the review above, so its bug and its two questions are still open.

### What I tried
I looked where that review didn't, through programs that add the package and through bench/main.stet.
- **Graphs of middle size.** 3,000 random cases of up to 80 nodes and 60 rounds, against a model of my own that sorts the union of possible steps. They had both kinds of migration, urgent lists, and good plans with one entry moved. Every plan and verdict agreed. Each of the 1,292 loops was real and needed all of its `landed`, and each of the 409 strandings named the right sender.
- **The tickets' promises that old calls stay the same.** 20,000 cases against the code before whole tables (f8edd12), and 20,000 against the code before urgent nodes (3938d4b). Every plan, flaw and refusal printed the same. On three of the bench's shapes, today's code runs at most about 4% more instructions.
- **Networks like real ones.** Shortest routes in two networks of 400,000 routers, with the gateway moved or every link given a new cost, and the full tables of 700 routers. Making, planning and auditing each took at most 1.2 s, even with every node urgent and shuffled. So the bug above didn't show on these.
- **Names that might hash badly,** in ten tables of 400,000 nodes: pairs and records with equal fields, lists, nested variants, and 400-byte Texts that differ only in the middle. None took over 2.2 s.
- **Other ways to call it.** Eight parallel requests on one migration, each with its own list, got the same plans as they did in turn. A migration works as a `const`, and `stet prove deps` passes in a caller.

### For the owner to decide
README.md names each of these gaps, and the ticket on whole tables accepts all but the first, so I don't count them as bugs.
1. **A packet in flight can be lost, even if the caller waits for each round as README.md says.** Old: {boss} ann>bob, bob>boss. New: {boss} ann>cy, cy>boss. The plan is [[cy], [ann], [bob]]. Followed by hand, a packet that ann sends just before her change lands can reach bob after he has left. Only "Where the proofs stop" says so, and the warning under "Using it" speaks just of passing a node twice. Should it tell callers to let traffic drain before a round in which a node leaves?
2. **Traffic can arrive at the wrong destination where another plan would avoid it.** Both graphs have the destinations {p, q}. Old: a>b, b>p. New: a>p, b>q. The plan is [[a, b]], so a's visitors may get page q, though both graphs send them to p. With [[a], [b]] they never would. An audit passes even [[b], [a]], in which they're sure to. Should a caller be able to have that reported?
3. **A plan can have ten times the rounds that it needs, and an urgent list can cause that.** The destination is gw. Old, in this order: x1>gw, `x{i}>x{i - 1}` for i from 2 to 20, and `y{i}>gw` for i from 1 to 19. New: `x{i}>y{i}` and `y{i}>x{i + 1}` for i from 1 to 19, and x20>gw. With no list there are 2 rounds, every x and then every y. With every y urgent, or with the y's first in the old map, there are 20, and each after the first has one change. With 50,000 x's, the list turns 2 rounds into 50,000. README.md says only that "another plan may have fewer rounds". Should it say that a list can lengthen the rollout this much?
4. **Two unrelated random trees take minutes, though their routes are short.** `bench trees 400000` hadn't finished its plan and audit when I stopped it after 560 s, with another job running for the first 85 s. README.md's table stops at 100,000 nodes and 20 s for both. The ticket accepts the worst case "since real routes have tens of hops", but short routes don't prevent it. Is it still acceptable?
