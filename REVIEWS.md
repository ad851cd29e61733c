# Reviews

## 2027-01-07, of commit 7c85626
I found no invalid plan, changed kept route, wrong total or floor, false "impossible" or panic. I
found three bugs of cost, each of which takes minutes on a small problem. Edges below go both ways,
a huge budget is 2^56, and times are from `stet build`.

### Bugs
**1. `plan_with_slack` finds no plan for ten carts in a line that only have to wait.**
- Input: nodes 0 to n in a line, with mover i going from node i to node i + 1, for i below n. Node n
  is closed from tick 0 until tick 5. The slack is 1,000, and there's no starting plan.
- Right answer: a plan, at once. Everyone stays put until tick 4 and then steps forward, for a total
  of 5n, which `find_fault` accepts. Nobody has to pass anybody. README.md offers this call to those
  who'd "rather have a slower plan than none", and says that "a generous slack is quick". It only
  warns of single file for `plan`.
- What it did: `:out_of_budget` on the default budget for n = 9 (which `plan` settles in 0.1 s), and
  for every larger n that I tried, up to 200. With a huge budget, n = 10 took 4 s and n = 12 took
  52 s and 1 GB. I stopped n = 14 after 5 minutes and 6.7 GB, with no answer.
- Ten carts also get no plan if they're listed in reverse, if each goes ten nodes, if the edge ahead
  is closed in place of the node, or along the top aisle of the 34 × 16 warehouse.

**2. The ticket's case 5 takes eight minutes if it's given a huge budget.**
- Input: case 5 of TICKET.md (ten movers at a door, with 9 and 0 kept), slack 0, a huge budget.
- Right answer: the total 355, in seconds. The ticket says that the call gets the least total "and
  doesn't then use up the rest of a huge budget". The default budget gives 355 in 0.6 s.
- What it did: it gave the same total after 471 s and 2 GB. The same queue takes 2 s with eight
  movers and 22 s with nine. README.md admits this gap, but the ticket doesn't allow for it.

**3. Keeping a cart that's nowhere near the others makes improving them 160 times slower.**
- Input: nodes 0 to 99 in a line, and a siding, node 100, joined to node 1. Mover 0 goes from 98 to
  99, and mover 1 from 99 to 98. Nodes 101 to 301 are another line, not joined to the first, and
  mover 2 goes from 101 to 301. The slack is 0, and the starting plan, whose total is 602, is:
  - mover 0: 98 four times, 97 down to 1, 100 twice, and 1 up to 99
  - mover 1: 99 four times, 98 down to 1, 0 twice, and 1 up to 98
  - mover 2: 101 up to 301
- Right answer: the total 594, as quickly with mover 2 kept as with nobody kept, since its path is
  already its quickest and can't meet the others. README.md says that the call usually stops soon if
  only a few movers are left, and that a kept mover "costs 14 steps for each move".
- What it did: with nobody kept, 594 on the default budget, and in 0.5 s and 18 MB on a huge one.
  With mover 2 kept, the default budget gave 602, and a huge one took 81 s and 1.2 GB to give 594.

### For the owner to decide
README.md or NOTES.md names each of these gaps. I tried them, and they could hurt a user.
- **Should an answer say that it's the best that the kept paths allow?** In bug 3, the 602 that ran
  out of budget and the 594 that's the least both come back unmarked, with a floor of 202. A caller
  can't tell whether a larger budget would help.
- **Should kept movers cost as much to set out as free ones?** On an open 400 × 400 floor, I kept
  199 of 200 carts, and the free one had a needless wait of 1,000 ticks. The default budget gave the
  starting plan back, with a floor of 0. On 256 × 256 it took the wait out in 0.14 s.

### What I tried
- About 290,000 random problems, with one-way, repeated and looping edges, closures, and slacks up
  to the largest Int. Each went to both planning calls on 11 or 12 budgets from 0 up, and was
  checked against rules 1, 2 and 9 to 12 of NOTES.md by a checker of my own.
- The 190,000 of those with up to seven nodes were also compared with a brute-force planner of my
  own. Those with kept movers were asked again with the list reversed and doubled. Five,
  with nobody kept, ran out of the default budget. The three that I looked at were four movers on
  five nodes, and `plan` settled them, which rule 10 allows.
- `find_fault` on starting plans with one position changed.
- The ticket's way of working, on 30 warehouse problems with closures: keep one more cart each
  round, and hand the answer back. With two to six of 30 carts free, 200 calls on a huge budget all
  stopped within 0.4 s.
- No nodes, 2^56 nodes, an empty path, waits of 4 million and 2^56 ticks, 3,000 movers at one door,
  and a complete graph of 1,000 nodes.
- README.md's list of what's proved, against the claims. One thing was overstated: in a scratch
  copy where `plan_with_slack` gives up after one turn, whatever its budget, every claim is still
  proved. So it's only tested that the call doesn't give up early.

## 2027-01-07, a second review, of commit e8e3133
I looked at long closures, dead ends, merges and problems with no plan. I found no invalid plan,
changed kept route, wrong total, false "impossible" or panic. I found three more bugs of cost, none
of which needs a closure or a kept mover, and numbered them on from those above.

Unless I say otherwise, edges go both ways, the slack is 1,000,000, so that any plan will do, and
there's no starting plan. A huge budget is 2^56. Times are from `stet build`, with four runs at once.

### Bugs
**4. `plan_with_slack` can't get a cart out from behind eight that are parked in a dead-end lane.**
- Input: nodes 0 to 24 are an open 5 × 5 floor, numbered by rows. Nodes 25 to 33 are a line, and 25
  is joined to 2. Mover i, for i from 0 to 7, has node 25 + i as both its start and its goal. Mover 8
  goes from 33 to 24.
- Right answer: a plan, in seconds. All nine drive out in file, the first eight along 2, 1, 0, 5, 10,
  15, 20, 21, 22. Those stop at tick 9, wait one tick and go back the same way, while mover 8 takes
  2, 3, 4, 9, 14, 19, 24. `find_fault` accepts that, and its total is 167. README.md says that "a
  generous slack is quick", and doesn't warn of dead ends.
- What it did: `:out_of_budget` on the default budget. With a huge one, I stopped it after 4 minutes
  and 1.2 GB, with no answer. Lanes with six and seven parked carts also get no plan on the default
  budget, though a huge one finds theirs within 3 s. Five take 40 ms.

**5. It can't merge two queues of seven carts that only have to take turns.**
- Input: nodes 0 to 6, 7 to 13 and 14 to 28 are three lines, and 6 and 13 are both joined to 14. For
  i from 0 to 6, mover i goes from i to 15 + 2i, and mover 7 + i from 7 + i to 16 + 2i.
- Right answer: a plan, in seconds. The mover whose goal is g waits at its start, and then drives
  without stopping, so that it's on node 14 at tick 29 − g. Nobody backs up or leaves a shortest
  route. `find_fault` accepts that, and everyone arrives at tick 15, for a total of 210.
- What it did: `:out_of_budget` on the default budget, as it did for two queues of five or six. With
  a huge one, five took 3 s, and six took 61 s and 1.3 GB. I stopped seven after 209 s and 5 GB.

**6. It takes minutes to find that three carts can't change their order on a one-way loop.**
- Input: nodes 0 to 99, with a one-way edge from each to the next, and from 99 to 0. Mover 0 goes
  from 0 to 34. Movers 1 and 2 start on their goals, which are 33 and 66.
- Right answer: `:impossible`, in seconds. Nobody can overtake, and the goals are in another order
  round the loop than the starts. One mistaken goal is enough to give a user this problem.
- What it did: both calls gave `:out_of_budget` on the default budget, and README.md's examples then
  say to try a larger one. With a huge one they gave the deadlock, `plan_with_slack` after 145 s and
  `plan` after 41 s, each with nearly 1 GB.
- Two movers that trade ends of a line of 1,000 nodes took `plan` 25 s and 1.8 GB, and I stopped
  `plan_with_slack`, with a slack of 0, after 4 minutes. The default budget doesn't settle 300 nodes
  in `plan`, or 100 in `plan_with_slack`. README.md only warns of such a corridor "if there are a
  thousand closures".

### For the owner to decide
README.md or NOTES.md names each of these gaps. I tried them, and they could hurt a user.
- **Should a huge budget be able to end the caller's program?** Take two joined nodes, one mover from
  0 to 1, and node 1 closed until tick 2^50, as someone might write for "until further notice". With
  a huge budget, either call ends the program with "out of memory". The default budget gives
  `:out_of_budget`. The ticket expects callers to use huge budgets.
- **Should `plan_with_slack` give nothing where `plan` gives the best plan on the same budget?**
  Rule 10 allows it, but this is the call for those who'd "rather have a slower plan than none". Take
  the ticket's junction and its two movers, and close node 3 by 3,000 closures of one tick each, from
  tick 0. On the default budget `plan` gives the total 6,003 in 0.2 s, and a slack of 0 or 1,000 gives
  `:out_of_budget`. With a single closure until tick 10,000, both calls plan it within 20 ms.

### What I tried
All but the last of these went through a program that added the package as README.md says.
- About 120,000 problems built from a known valid plan, with two to nine movers on grids, trees and
  loops of up to 64 nodes. They had waits of up to 200 ticks, and up to 100 closures, which started
  or ended as late as 2^56. None was called impossible, and no total of `plan` was above the known
  plan's. About 500 got no plan from `plan_with_slack` on the default budget, with any total allowed.
- For the 113,000 that `plan` settled in 200,000 steps, I renumbered the nodes and shuffled every
  list, which never changed a total. Rule 10 held at exactly ten times `plan`'s least budget.
- Each problem with some movers kept, on budgets from one step below the cost of writing out.
- "Answered as before, and as quickly": with nobody kept, each problem got the same paths, floor and
  mark from `plan_with_slack` as at commit 620c9d3, before the ticket, in about the same time in all.
- Work that the budget might not count: a hub with 200,000 edges, a random graph of 300,000 nodes,
  19 million unused nodes, a full loop of 2,500 movers, 1,000 separate jams, and 100,000 closures.
  No call on the default budget took over 5 s or 900 MB.
- demo/, which runs, and bench/, whose counts and percentages match both of README.md's tables.

I didn't go through README.md's list of what's proved again.
