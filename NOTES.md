# Notes

## Open questions about the spec
- **May a mover enter a node on the tick that another leaves it?** The spec only forbids sharing a
  node and swapping, so it may, and three or more movers may all step round a full ring at once.
  Carts that need a gap between them would need a stricter rule.
- **When has a mover arrived, if it leaves its goal to let another pass?** When it gets there for
  the last time. The ticks that it spent there earlier count as travel.
- **Do edges have lengths?** Each takes one tick, since everyone is on a node at every tick.
- **How much should the default budget settle?** The spec names conflict-based search and allows
  `:out_of_budget`, so the small, everyday jams that README.md lists are left undecided. Settling
  them would take special rules for queues and crossings, or a plan that needn't be the quickest.
- **Should memory have a limit of its own?** Only the budget limits it, so a caller who passes a huge
  one can run out. A second limit could give `:out_of_budget` instead, but would refuse some plans.

## Rules that must always hold
1. No two movers are on one node at the same tick, or swap across an edge, even if one has parked.
2. Every mover goes from its start to its goal along edges, and keeps out of whatever is closed.
3. No plan has a smaller total arrival time than the one that I'm given.
4. I'm only told "impossible" if no plan exists, and never because the budget ran out.
5. The checker accepts a plan made elsewhere if it keeps rules 1 and 2, and otherwise names a fault
   that's really in it.
6. The planner stops when its budget is spent, however hard the problem is.

## Other rules
- A shared start or goal is `:impossible`, and not a mistake in the problem. It's reported whatever
  the budget.
- The movers that an obstacle names would be stuck even without the others. A deadlock may name more
  movers than it needs to.
- A larger budget never changes an answer, and only settles problems that were `:out_of_budget`.
- Which of several equally quick plans is returned may change between versions.
- The checker reports one fault. It looks at each path alone, in order, and then for the earliest clash.
  Two movers on one node at a tick come before two that set off head-on at that tick.
- If a path ignores several closures, the fault may name any of them.
- Repeated edges count as one. An edge from a node to itself does nothing, and nor does closing it.
- A closure whose `until` equals its `from` is allowed, and closes nothing.
