# routes

A Stet package that plans timed paths for several movers on one graph, such as carts on a warehouse
floor. It adds waits and detours so that they never share a node or meet head-on, and it finds the
plan with the least total arrival time, or one that's as close to that as you ask. It can also check
a plan that was made elsewhere.

## Using it
Add this folder to your project with `stet add FOLDER local/routes`.

```stet
import local/routes { Closure, Edge, Mover, Problem }

fn main() {
  // 0 - 1 - 2, with a passing place, 3, beside 1. The way to it is closed until tick 2.
  problem = Problem {
    node_count: 4,
    edges: [Edge { from: 0, to: 1 }, Edge { from: 1, to: 2 }, Edge { from: 1, to: 3 }],
    movers: [Mover { start: 0, goal: 2 }, Mover { start: 2, goal: 0 }],
    closures: [Closure { place: :edge(1, 3), from: 0, until: 2 }],
  }

  match routes.plan(problem) {
    :planned(plan) => Console.print("{plan.paths}")
    :impossible(obstacle) => Console.print("no plan exists: {obstacle}")
    :out_of_budget => Console.print("undecided, so try a larger budget")
  }

  if routes.find_fault(problem, [[0, 1, 2], [2, 1, 0]]) is some(fault) { Console.print("{fault}") }
}
```
```text
[[0, 1, 1, 3, 1, 2], [2, 2, 2, 1, 0, 0]]
movers 0 and 1 are both on node 1 at tick 1
```
demo/ is a longer program, which turns a drawing of a floor into a graph and draws each tick. Build
it with `stet build demo/main.stet -o tmp/demo`, and run `tmp/demo`.

| Call | What it gives |
|-|-|
| `plan(problem, budget)` | `:planned(plan)`, `:impossible(obstacle)` or `:out_of_budget`. The budget may be left out. |
| `plan_with_slack(problem, slack, budget, starting_plan, kept_movers)` | `:found(rated)`, `:impossible(obstacle)` or `:out_of_budget`. The last three arguments may be left out. |
| `rated.plan`, `rated.floor`, `rated.is_close_enough` | A plan, a total that no valid plan is below, and whether this plan's is within the slack of that. |
| `rated.is_known_best` | Whether the call has shown that no plan has a smaller total, given the paths of any kept movers. |
| `plan.paths[mover][tick]` | A node, for each tick up to `plan.last_tick()`. |
| `plan.position(mover, tick)` | The same, for any tick however late. |
| `plan.arrival_time(mover)`, `plan.total_arrival_time()` | When a mover reaches its goal for the last time, and the sum of those. |
| `find_fault(problem, paths)` | none if the paths are a valid plan, even a slow one, and otherwise a `Fault`. A mover stays on its last node, so paths may differ in length. |

All three calls fail with `InvalidProblem` if the problem names a node or an edge that it doesn't
have, or a closure ends before it starts. `plan_with_slack` fails with the checker's `Fault` if a
starting plan has one, and with `InvalidKeptMovers` for a mistake in `kept_movers`.

## Which call to use
Use `plan` if only the least total will do, and movers seldom get in one another's way. It gives the
best plan or nothing, and on a busy floor that's often nothing.

Use `plan_with_slack` if you'd rather have a slower plan than none, or already have one to improve.
The slack is a whole percentage.

```stet
match routes.plan_with_slack(problem, 25) {
  :found(rated) => Console.print("{rated.plan.total_arrival_time()}, and none is below {rated.floor}")
  :impossible(obstacle) => Console.print("no plan exists: {obstacle}")
  :out_of_budget => Console.print("no plan yet, so try a larger budget")
}
```
- It stops once 100 × total ≤ (100 + slack) × floor, and marks that plan close enough. If the budget
  runs out first, you get its best plan, unmarked. So a generous slack is quick, and a slack of 0
  gives the best plan that the budget can find.
- The floor is the sum of what each mover would need alone, until the call has found the least
  total, and then it's that. On a busy floor the best plan is itself well above that sum, so an
  unmarked plan may be much better than it looks.
- A starting plan is in the form that `find_fault` takes, such as an earlier `rated.plan.paths`. You
  get one that's no slower, if the budget has a step for each mover at each tick up to that plan's
  last arrival, and otherwise `:out_of_budget`. If too little is left to plan each mover alone, the
  floor is 0.
- It shares its budget between two searches, so to be sure of settling what `plan` does, give it ten
  times as much.

### Would a larger budget help?
```stet
if routes.plan_with_slack(problem, 25) is :found(rated) {
  if rated.is_known_best {
    Console.print("no budget can better this")
  } else if rated.is_close_enough {
    Console.print("only a smaller slack might better this")
  } else {
    Console.print("the budget ran out, so a larger one might better this")
  }
}
```
A plan is known best only if no valid plan in which the kept movers keep their paths has a smaller
total. With nobody kept, that's the least total of all. A plan whose total equals the floor is
always known best. A larger budget never takes the word away, and a plan that lacks it may still be
the best, since showing that can take far longer than finding it.

### On busy floors
This is what bench/ measures on ten random problems, with the default budget. No call took over 2
seconds. The last two columns are the median and the worst of the plans that were found.

| Floor | Movers | Planned | Marked with slack 0 | Marked with slack 50 | Above the floor with slack 0 | At worst |
|-|-:|-:|-:|-:|-:|-:|
| 34 × 16, aisles one cart wide | 15 | 10 | 1 | 10 | 12% | 21% |
| | 20 | 10 | 1 | 10 | 13% | 24% |
| | 30 | 10 | 0 | 10 | 27% | 44% |
| | 50 | 10 | 0 | 2 | 58% | 72% |
| | 60 | 7 | 0 | 0 | 77% | 96% |
| | 70 | 0 | 0 | 0 | | |
| 100 × 100, aisles one cart wide | 150 | 10 | 0 | 10 | 5% | 6% |
| 32 × 32, open | 300 | 10 | 0 | 10 | 11% | 13% |
| 32 × 32, a fifth of it walls | 40 | 10 | 6 | 10 | 0% | 6% |
| | 200 | 10 | 0 | 10 | 24% | 32% |
| 6 × 6, a fifth of it walls | 14 | 9 | 1 | 5 | 46% | 82% |
| 256 × 256, a fifth of it walls | 200 | 10 | 0 | 10 | 1% | 2% |

With 30 carts on the first floor and a slack of 50, the median call takes 10 ms.

### In queues and lanes
With a generous slack, movers that only have to take turns usually get a plan within milliseconds,
in whatever order they're listed. That covers a queue that waits for a closure, queues that merge,
and a cart that has to get past others that are parked in a dead end. It has planned a line of
4,000, two queues of 200, and a lane with 100 parked carts, each on the default budget.

It can still run out if a long lane opens onto a crowded floor, or if the cart that's bound for the
back of a lane starts on its mouth, and so has to back away first.

## Keeping routes that you've already sent
List those movers by index in `kept_movers`. Each is then at every tick where the starting plan has
it, and stays parked once it has arrived. The others are improved around them. With the problem from
the first example:

```stet
sent: List<List<Int>> = [[0, 0, 0, 0, 1, 2], [2, 2, 1, 3, 3, 3, 3, 3, 1, 0]]
if routes.plan_with_slack(problem, 0, starting_plan: sent, kept_movers: [0]) is :found(rated) {
  Console.print("{rated.plan.paths}")
}
```
```text
[[0, 0, 0, 0, 1, 2, 2], [2, 1, 1, 3, 3, 1, 0]]
```
- With a slack of 0 and enough budget, you get the least total that the kept paths allow. Their
  arrivals count in it. The call stops once it knows that it has that total, which is usually soon
  if only a few movers are left to plan. If those are in a jam that `plan` couldn't settle, such as
  eight at one door, it goes on trying until the budget is spent.
- **The floor and the mark still compare your plan with every valid plan,** even one that reroutes a
  kept mover. The floor stays at the sum of what each mover would need alone. So the best plan that
  the kept paths allow may be unmarked, as this one is. Look at `is_known_best`, which is true
  here, before you retry.
- A kept mover that nobody runs into costs little more than reading its path. Beyond setting out and
  writing out, that's 14 steps for each move that it makes while the others could still be moving.
- The list's order and any repeats make no difference, and an empty list is the same as none.
- The call fails with `:no_such_mover(index)` for the first index that isn't a mover's, and otherwise
  with `:no_starting_plan` if you keep a mover without one. Whatever the budget, those come after a
  mistake in the problem and before a fault in the starting plan.

## The rules
- Nodes are numbered from 0, and a mover is known by its index. At each tick a mover waits or
  crosses one edge. An edge goes both ways unless it has `is_one_way: true`.
- A mover may enter a node as another leaves it, but two may not trade nodes.
- A mover that has arrived stays on its goal, in the way of others. It may step off to let one pass,
  and then it hasn't arrived until it's back.
- A closure lasts from the tick `from` up to, but not including, `until`, or for good without one.
  Nobody may be on a closed `:node(n)`, even parked, or set off along a closed `:edge(a, b)`.
  `:direction(a, b)` closes an edge one way.

## The budget
`plan` plans each mover separately, finds the first clash, and branches on who gives way. Movers
that keep clashing are planned together as a team, which is also how it finds a deadlock.
`plan_with_slack` takes turns between that search and one that plans a few movers again at a time,
around all the others. That one plans a whole queue in an order that it works out from who starts
and ends in whose way.

That can take exponential time, so a budget limits it. The budget counts steps of work and not
seconds, so the outcome is the same on every machine. The default of 20 million steps usually runs
out within 3 seconds and 500 MB.

Within the default budget, `plan` decides this many of ten random problems in bench/:

| Floor | Movers | Decided | Median time |
|-|-:|-:|-:|
| 32 × 32, open | 60 | 10 | 60 ms |
| 32 × 32, a fifth of it walls | 20 | 10 | 2 ms |
| | 40 | 8 | 150 ms |
| 34 × 16, aisles one cart wide | 15 | 1 | 1 s |
| 100 × 100, aisles one cart wide | 20 | 10 | 3 ms |
| | 40 | 5 | 1 s |
| 256 × 256, a fifth of it walls | 100 | 10 | 250 ms |

What costs `plan` most is movers that have many equally quick ways to clash. Each of these can use
up its default budget:
- Four movers that all queue at one door, or twelve that are held up in single file.
- Two movers that cross an open 40 × 40 floor diagonally, and clash on every shortest path.
- Two movers that can't pass in a corridor, if there are a thousand closures, even somewhere else.

In either call, so can merely setting out, which takes a step for each node for each mover, or
writing out the plan, which takes one for each tick for each mover. If a mover has to wait for a
long closure, each clash costs `plan` steps for every tick of that wait.

The budget is also the only limit on memory. With a huge one, a hard problem or a wait of billions
of ticks can use it all, and that ends your program.

`find_fault` needs no budget, since its time goes with the size of the problem and the paths.

## What's proved and what's tested
**Proved.** rules.stet and clash.stet have the definitions, and routes.stet has the claims.

Of `plan`:
- No valid plan has a smaller total arrival time than the one that it returns, and
  `total_arrival_time()` gives that total.
- It answers `:out_of_budget` exactly when its next piece of work would have gone over your budget.
  So running out is never reported as impossibility, and never gives a plan.
- It charges the budget for setting out, for the positions that it searches, and for the paths that
  it writes out or looks through for a clash.

Of `plan_with_slack`:
- No valid plan has a total below its floor. Its plan is marked exactly when
  100 × total ≤ (100 + slack) × floor, so a marked plan is never more than the slack above the best.
- A valid starting plan gets you one that's no slower, whoever is kept, if the budget covers writing
  it out.
- A kept mover is at every tick where the starting plan has it, whatever the slack or the budget.
- A plan is called known best only if the kept paths allow no smaller total, whatever the budget,
  and always if its total equals the floor.
- If its search finishes, you get `:impossible`, or a plan that's marked or known best. With a slack
  of 0, a finished search's plan is always known best.
  **It's only tested that nothing but a spent budget stops the search from finishing.**
- If the problem has no mistake, a list of kept movers is refused exactly when it has an index that
  isn't a mover's, or keeps a mover with no starting plan.
- If the request has no other mistake, a starting plan is refused exactly when it isn't valid,
  whatever the budget, and with a fault that's really there.

Of both planning calls:
- They answer `:impossible` only if there's no valid plan. The movers that the obstacle names would
  have none even without the others.

Of `find_fault`:
- It accepts exactly the plans in which every mover goes from its start to its goal along edges,
  keeps out of closures, and never shares a node or trades nodes with another, even when parked.
- Any fault that it names is really there. It names the first path that has a fault of its own, or
  else the earliest clash.

Of all three calls:
- They refuse a problem exactly when it names a node or an edge that it doesn't have, or a closure
  ends before it starts.
- They always end, though with a huge budget that may take longer than you can wait.

**Where the proofs stop.** They don't rule out a panic, or running out of memory. They say nothing
of a plan that's too long for any list to hold. They count steps and not seconds, and don't say that
any budget is enough.

**Checked on every call:** that a returned plan is valid. Neither search is proved to keep the
rules, so a plan goes through the proved checker, and the package would panic instead of returning a
bad one.

**Only tested:**
- That the planning calls come to an answer, and don't panic. Both are compared with a brute-force
  planner on random problems of up to four movers and seven nodes, with one-way edges and closures.
  Larger floors have cases that were worked out by hand.
- That a step takes a short time, and that `find_fault` is quick. tests/sizes.tests has 200,000
  closures on one node, paths that come back to a node as often, and 100,000 movers.
- That the search doesn't waste its budget. Tests have goals that open late, busy nodes, a long wait
  beside easy jams, and closures until tick 2^56 that no best plan waits for.
- That a larger budget never changes an answer of `plan`. The search can't read its limit, and
  tests/budgets.tests tries budgets on both sides of the least one, on jams that need a team.
- That `plan_with_slack` finds plans on busy floors (tests/jams.tests) and in queues and lanes
  (tests/queues.tests), that its floor is at least what the movers would need alone, and that it
  stops as soon as a plan is close enough.
- That a kept mover that nobody runs into costs little (tests/far_off.tests).
- That a larger budget never makes its answer worse or takes "known best" away, and that it settles
  whatever `plan` does on a tenth of the budget. search/slack.stet has the arithmetic, and
  tests/budgets.tests tries them all.
- That with kept movers it stops early on a huge budget, on small problems and in a warehouse with
  five carts left to plan (tests/keeping.tests). Some small jams take minutes, as REVIEWS.md shows.
- That the kept movers' order and repeats make no difference, and which mistake is named in a list
  or a problem.
- That `plan_with_slack` charges all its work to your budget. Its time for each step was only
  measured by hand.
