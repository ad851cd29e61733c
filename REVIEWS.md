# Reviews

## 2027-01-07, of commit 7c85626
I found no invalid plan, changed kept route, wrong total or floor, false "impossible" or panic. I
found three bugs of cost, each of which takes minutes on a small problem. Edges below go both ways,
a huge budget is 2^56, and times are from `stet build`.

### Bugs
**1. `plan_with_slack` finds no plan for ten carts in a line that only have to wait.**
- Input: nodes 0 to n in a line, with mover i going from node i to node i + 1, for i below n. Node n
  is closed from tick 0 until tick 5. The slack is 1,000, and there's no starting plan.
- Right answer: a plan, at once. Everyone stays put until tick 4 and then steps forward, for a total
  of 5n, which `find_fault` accepts. Nobody has to pass anybody. README.md offers this call to those
  who'd "rather have a slower plan than none", and says that "a generous slack is quick". It only
  warns of single file for `plan`.
- What it did: `:out_of_budget` on the default budget for n = 9 (which `plan` settles in 0.1 s), and
  for every larger n that I tried, up to 200. With a huge budget, n = 10 took 4 s and n = 12 took
  52 s and 1 GB. I stopped n = 14 after 5 minutes and 6.7 GB, with no answer.
- Ten carts also get no plan if they're listed in reverse, if each goes ten nodes, if the edge ahead
  is closed in place of the node, or along the top aisle of the 34 × 16 warehouse.

**2. The ticket's case 5 takes eight minutes if it's given a huge budget.**
- Input: case 5 of TICKET.md (ten movers at a door, with 9 and 0 kept), slack 0, a huge budget.
- Right answer: the total 355, in seconds. The ticket says that the call gets the least total "and
  doesn't then use up the rest of a huge budget". The default budget gives 355 in 0.6 s.
- What it did: it gave the same total after 471 s and 2 GB. The same queue takes 2 s with eight
  movers and 22 s with nine. README.md admits this gap, but the ticket doesn't allow for it.

**3. Keeping a cart that's nowhere near the others makes improving them 160 times slower.**
- Input: nodes 0 to 99 in a line, and a siding, node 100, joined to node 1. Mover 0 goes from 98 to
  99, and mover 1 from 99 to 98. Nodes 101 to 301 are another line, not joined to the first, and
  mover 2 goes from 101 to 301. The slack is 0, and the starting plan, whose total is 602, is:
  - mover 0: 98 four times, 97 down to 1, 100 twice, and 1 up to 99
  - mover 1: 99 four times, 98 down to 1, 0 twice, and 1 up to 98
  - mover 2: 101 up to 301
- Right answer: the total 594, as quickly with mover 2 kept as with nobody kept, since its path is
  already its quickest and can't meet the others. README.md says that the call usually stops soon if
  only a few movers are left, and that a kept mover "costs 14 steps for each move".
- What it did: with nobody kept, 594 on the default budget, and in 0.5 s and 18 MB on a huge one.
  With mover 2 kept, the default budget gave 602, and a huge one took 81 s and 1.2 GB to give 594.

### For the owner to decide
README.md or NOTES.md names each of these gaps. I tried them, and they could hurt a user.
- **Should an answer say that it's the best that the kept paths allow?** In bug 3, the 602 that ran
  out of budget and the 594 that's the least both come back unmarked, with a floor of 202. A caller
  can't tell whether a larger budget would help.
- **Should kept movers cost as much to set out as free ones?** On an open 400 × 400 floor, I kept
  199 of 200 carts, and the free one had a needless wait of 1,000 ticks. The default budget gave the
  starting plan back, with a floor of 0. On 256 × 256 it took the wait out in 0.14 s.

### What I tried
- About 290,000 random problems, with one-way, repeated and looping edges, closures, and slacks up
  to the largest Int. Each went to both planning calls on 11 or 12 budgets from 0 up, and was
  checked against rules 1, 2 and 9 to 12 of NOTES.md by a checker of my own.
- The 190,000 of those with up to seven nodes were also compared with a brute-force planner of my
  own. Those with kept movers were asked again with the list reversed and doubled. Five,
  with nobody kept, ran out of the default budget. The three that I looked at were four movers on
  five nodes, and `plan` settled them, which rule 10 allows.
- `find_fault` on starting plans with one position changed.
- The ticket's way of working, on 30 warehouse problems with closures: keep one more cart each
  round, and hand the answer back. With two to six of 30 carts free, 200 calls on a huge budget all
  stopped within 0.4 s.
- No nodes, 2^56 nodes, an empty path, waits of 4 million and 2^56 ticks, 3,000 movers at one door,
  and a complete graph of 1,000 nodes.
- README.md's list of what's proved, against the claims. One thing was overstated: in a scratch
  copy where `plan_with_slack` gives up after one turn, whatever its budget, every claim is still
  proved. So it's only tested that the call doesn't give up early.
