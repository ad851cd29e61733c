# Notes

## Open questions about the spec
None.

## Rules that must always hold
1. No two movers are on one node at the same tick, or swap across an edge, even if one has parked.
2. Every mover goes from its start to its goal along edges, and keeps out of whatever is closed.
3. No plan has a smaller total arrival time than the one that `plan` gives me.
4. I'm only told "impossible" if no plan exists, and never because the budget ran out.
5. The checker accepts a plan made elsewhere if it keeps rules 1 and 2, and otherwise names a fault
   that's really in it.
6. Both planning calls stop when their budget is spent, however hard the problem is.
7. No valid plan has a total below the floor that `plan_with_slack` gives me, even one that reroutes
   a kept mover. That floor is at least the sum of what each mover would need alone, unless I gave a
   starting plan and the budget is too small to work the sum out. My plan is marked close enough
   exactly when 100 × total ≤ (100 + slack) × floor, so a marked plan is never more than my slack
   above the best.
8. If my starting plan has a fault, I'm given the checker's fault, whatever the budget. Otherwise I
   get a plan whose total is no greater, provided that the budget covers writing mine out.
9. With no starting plan, whatever `plan` settles on a tenth of a budget, `plan_with_slack` settles
   on the whole of it, as close enough or impossible.
10. The same request always gives the same answer. A larger budget never changes a plan from `plan`,
    a marked plan or an obstacle. Nor does it lose any other plan or its "known best", raise the
    total or lower the floor.
11. A kept mover is at every tick where my starting plan has it, whatever the slack or the budget.
    It stays parked once it has arrived, and its arrival counts in the total.
12. A plan is called known best only if the kept paths allow no smaller total, and always if its
    total equals the floor. The call stops once its plan is known best or close enough, so if it's
    neither, the budget ran out. With a slack of 0 and enough budget, I therefore get the least
    total that the kept paths allow, even if that plan isn't marked.
13. Movers that only have to take turns in a queue, a merge or a dead-end lane get a plan from
    `plan_with_slack` on the default budget, in whatever order I list them. README.md has the
    limits.
14. A kept mover that can't be in anybody's way costs little more than reading its path.

## Other rules
- A shared start or goal is `:impossible` whatever the budget, and not a mistake in the problem. Any
  starting plan for it has a fault, so that request is refused instead.
- A deadlock may name more movers than it needs to, and the two planning calls may name different
  obstacles for one problem.
- Whatever the budget, a request is refused for the first of these that it has: a mistake in the
  problem, a kept index that isn't a mover's (the first in the list), a kept mover with no starting
  plan, and a fault in the starting plan.
- Ticks that a starting plan lists after its last arrival are left out of the answer.
- Which of several equally quick plans is returned may change between versions.
- If two movers are on one node at a tick, the checker names them before two that set off head-on at
  that tick. If a path ignores several closures, its fault may name any of them.
- Repeated edges count as one. An edge from a node to itself does nothing, and nor does closing it.
- A closure whose `until` equals its `from` is allowed, and closes nothing.
