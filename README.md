# routes

This Stet package plans timed paths for several movers on one graph, such as carts in a warehouse.
It adds waits and detours so that they never share a node or meet head-on. It finds the plan with
the least total arrival time, or one that's as close to that as you ask, and it can check a plan
that was made elsewhere.

## A first plan
Add this folder to your project with `stet add FOLDER local/routes`, and run this program.

```stet
import local/routes { Closure, Edge, Mover, Problem }

fn main() {
  // 0 - 1 - 2, with a passing place, 3, beside 1. The way to it is closed until tick 2.
  problem = Problem {
    node_count: 4,
    edges: [Edge { from: 0, to: 1 }, Edge { from: 1, to: 2 }, Edge { from: 1, to: 3 }],
    movers: [Mover { start: 0, goal: 2 }, Mover { start: 2, goal: 0 }],
    closures: [Closure { place: :edge(1, 3), from: 0, until: 2 }],
  }

  match routes.plan(problem) {
    :planned(plan) => Console.print("{plan.paths}, total {plan.total_arrival_time()}")
    :impossible(obstacle) => Console.print("no plan exists: {obstacle}")
    :out_of_budget => Console.print("undecided, so try a larger budget")
  }

  if routes.find_fault(problem, [[0, 1, 2], [2, 1, 0]]) is some(fault) { Console.print("{fault}") }
}
```
```text
[[0, 1, 1, 3, 1, 2], [2, 2, 2, 1, 0, 0]], total 9
movers 0 and 1 are both on node 1 at tick 1
```
Each path lists a mover's node at each tick, up to `plan.last_tick()`. Here mover 0 steps aside to
node 3 and arrives at tick 5, while mover 1 arrives at tick 4. You can also ask for
`plan.arrival_time(mover)`, or for `plan.position(mover, tick)` at any tick, however late.

`find_fault` checks paths of your own, and returns none if they're a valid plan, even a slow one.
They may differ in length, since a mover stays on its last node.

For a longer program, which turns a drawing into a graph and draws each tick, run
`stet build demo/main.stet -o tmp/demo` and then `tmp/demo`.

## How movers move
- Nodes are numbered from 0, and a mover is known by its index. At each tick a mover waits or
  crosses one edge. An edge goes both ways unless it has `is_one_way: true`.
- A mover may enter a node as another leaves it, but two may not trade nodes.
- A mover that has arrived stays on its goal, in the way of others. It may step off to let one pass,
  and then it hasn't arrived until it's back.
- A closure lasts from the tick `from` up to, but not including, `until`, or for good without one.
  Nobody may be on a closed `:node(n)`, even parked, or set off along a closed `:edge(a, b)`.
  `:direction(a, b)` closes an edge one way.

Every call fails with `InvalidProblem` if the problem names a node or an edge that it doesn't have,
or if a closure ends before it starts.

## When the best plan takes too long
Planning can take exponential time, so both planning calls take an optional `budget`. It counts
steps of work and not seconds, so the answer is the same on every machine. The default of 20 million
steps usually runs out within 3 seconds and 500 MB.

`plan` gives the best plan or nothing, and in a busy warehouse that's often nothing. If you'd rather
have a slower plan than none, call `plan_with_slack`. Its slack is the whole percentage by which the
total may exceed the least. To try it, add these lines to the end of `main`.

```stet
  match routes.plan_with_slack(problem, 25) {
    :found(rated) => Console.print("total {rated.plan.total_arrival_time()}, floor {rated.floor}")
    :impossible(obstacle) => Console.print("no plan exists: {obstacle}")
    :out_of_budget => Console.print("no plan yet, so try a larger budget")
  }
```
```text
total 9, floor 9
```
The *floor* is a total that no valid plan is below. It's the sum of what each mover would need
alone, until the call has found the least total, and then it's that. In a crowd even the best plan
is well above that sum, so yours may be much better than it looks.

The call stops as soon as its plan is close enough or known best. So a generous slack is quick, and
a slack of 0 gives the best plan that the budget can find.
- `rated.is_close_enough` means that 100 × total ≤ (100 + slack) × floor. A larger budget won't
  change this plan, though a smaller slack might.
- `rated.is_known_best` means that the call has shown that no plan has a smaller total, given any
  routes that you keep. A plan without it may still be the best, since showing that can take far
  longer than finding it.
- If neither is true, the budget ran out, and a larger one might give a better plan.

## Improving a plan, and keeping routes that you've sent
Give `plan_with_slack` a `starting_plan`, such as an earlier `rated.plan.paths`, and you get one
that's no slower. List in `kept_movers` those whose routes mustn't change, and the others are
improved around them. These lines go at the end of `main` too.

```stet
  sent: List<List<Int>> = [[0, 0, 0, 0, 1, 2], [2, 2, 1, 3, 3, 3, 3, 3, 1, 0]]
  if routes.plan_with_slack(problem, 0, starting_plan: sent, kept_movers: [0]) is :found(rated) {
    Console.print("{rated.plan.paths}")
    Console.print("close enough: {rated.is_close_enough}, known best: {rated.is_known_best}")
  }
```
```text
[[0, 0, 0, 0, 1, 2, 2], [2, 1, 1, 3, 3, 1, 0]]
close enough: false, known best: true
```
The kept movers' arrivals count in the total. But the floor still covers plans that reroute them,
and stays at the sum of what each mover would need alone. So the best plan that the kept routes
allow may not be close enough, as here. Look at `is_known_best` before you retry.

The call fails with the checker's `Fault` if the starting plan has one. It fails with
`InvalidKeptMovers` if you keep an index that isn't a mover's, or keep a mover with no starting
plan. An empty list keeps nobody.

## What's proved and what's tested
rules.stet and clash.stet define a valid plan, and routes.stet has the claims.

**These are proved.**
- No valid plan has a smaller total than the one that `plan` returns, and `total_arrival_time()`
  gives that total.
- Both planning calls answer `:impossible` only if there's no valid plan. The movers that the
  obstacle names would have none even without the others.
- `plan` answers `:out_of_budget` exactly when its next piece of work would go over the budget. It
  charges for setting out, for the positions that it searches, and for the paths that it writes out
  or looks through for a clash.
- No valid plan has a total below the floor. A plan is called close enough exactly when it's within
  the slack of that, so it's never more than the slack above the best.
- A plan is called known best only if the kept routes allow no smaller total, and always if its
  total equals the floor.
- A valid starting plan gets you one that's no slower, if the budget covers writing it out. A kept
  mover is at every tick where the starting plan has it, whatever the slack or the budget.
- If the search with slack finishes, you get `:impossible`, or a plan that's close enough or known
  best. With a slack of 0, that plan is always known best.
- `find_fault` accepts exactly the valid plans, and any fault that it names is really there. It
  names the first path that has a fault of its own, or else the earliest clash.
- Each call refuses a request exactly when it has one of the mistakes above, whatever the budget. A
  fault that it names in a starting plan is really there.
- Each call ends, though with a huge budget that may take longer than you can wait.

The proofs don't rule out a panic or running out of memory, and they say nothing of a plan that's
too long for any list to hold. They count steps and not seconds, and don't say that any budget is
enough.

**One rule is checked on every call.** Neither search is proved to make a valid plan, so each plan
goes through the proved checker, and the package would panic instead of returning a bad one.

**These are only tested.**
- The planning calls come to an answer and don't panic. They're compared with a brute-force planner
  on random problems of up to four movers and seven nodes, and larger cases were worked out by hand.
- `plan_with_slack` finds plans in crowds, queues and lanes. It stops as soon as it may, and
  otherwise only when its budget is spent. Its floor is at least what the movers would need alone,
  if the budget covers working that out.
- A larger budget never changes a plan or an obstacle from `plan`. Nor does it make an answer of
  `plan_with_slack` worse, or take "known best" away.
- Steps are quick, and aren't wasted on late goals, long waits or distant closures. The time for a
  step of `plan_with_slack`, and so that it charges for all its work, was only measured by hand.
- `find_fault` needs no budget, since its time goes with the size of the problem and the paths.
- The right mistake is named in a problem or a list of kept movers, and that list's order and
  repeats make no difference.

## Limits
These are measured or tested, and not proved. The budget is the default unless a line gives another.

### Size and memory
- Setting out takes a step for each node for each mover, and kept movers cost as much to set out as
  free ones. Writing out a plan takes a step for each mover at each tick, up to the last arrival.
  Either can use up a budget by itself.
- If the budget doesn't cover writing out your starting plan, you get `:out_of_budget`, even if a
  shorter plan could have been found. If too little is left to plan each mover alone, the floor
  is 0.
- The budget is the only limit on memory. With a huge one, a hard problem or a wait of billions of
  ticks can use it all, and that ends your program.

### Crowds
bench/ tries ten random problems for each row of these tables. This is how many `plan` decides.

| Grid | Movers | Decided | Median time |
|-|-:|-:|-:|
| 32 × 32, open | 60 | 10 | 60 ms |
| 32 × 32, a fifth of it walls | 20 | 10 | 2 ms |
| | 40 | 8 | 150 ms |
| 34 × 16, aisles one cart wide | 15 | 1 | 1 s |
| 100 × 100, aisles one cart wide | 20 | 10 | 3 ms |
| | 40 | 5 | 1 s |
| 256 × 256, a fifth of it walls | 100 | 10 | 250 ms |

This is how `plan_with_slack` does. The last two columns say how far its totals are above their
floors with a slack of 0. No call took over 2 seconds, and 30 carts on the first grid take about
10 ms with a slack of 50.

| Grid | Movers | Planned | Close enough with slack 0 | With slack 50 | Median excess | Worst excess |
|-|-:|-:|-:|-:|-:|-:|
| 34 × 16, aisles one cart wide | 15 | 10 | 1 | 10 | 12% | 21% |
| | 20 | 10 | 1 | 10 | 13% | 24% |
| | 30 | 10 | 0 | 10 | 27% | 44% |
| | 50 | 10 | 0 | 2 | 58% | 72% |
| | 60 | 7 | 0 | 0 | 77% | 96% |
| | 70 | 0 | 0 | 0 | | |
| 100 × 100, aisles one cart wide | 150 | 10 | 0 | 10 | 5% | 6% |
| 32 × 32, open | 300 | 10 | 0 | 10 | 11% | 13% |
| 32 × 32, a fifth of it walls | 40 | 10 | 6 | 10 | 0% | 6% |
| | 200 | 10 | 0 | 10 | 24% | 32% |
| 6 × 6, a fifth of it walls | 14 | 9 | 1 | 5 | 46% | 82% |
| 256 × 256, a fifth of it walls | 200 | 10 | 0 | 10 | 1% | 2% |

`plan_with_slack` shares its budget between two searches. With no starting plan, give it ten times
as much to be sure of settling what `plan` does.

### Queues and lanes
`plan` is slowest when movers have many equally quick ways to clash. It can run out with four movers
that queue at one door, twelve that are held up in single file, or two that cross an open 40 × 40
grid diagonally. If a mover waits for a long closure, each clash costs steps for every tick of that
wait.

With a generous slack, movers that only have to take turns usually get a plan within milliseconds,
in whatever order they're listed. `plan_with_slack` has planned a line of 4,000 behind a closure,
two merging queues of 200, and a cart that had to get past 100 parked in a dead-end lane.

It can still run out if a long lane opens onto a crowd. It often runs out if a cart starts on a
lane's mouth and is bound for its back, with only four parked carts, and it did in every trial with
five or more. Starting one node further out, that cart got a plan at once.

### Problems with no plan
Showing that there's no plan can be slow, even with no closures. Three carts that are out of order
on a one-way loop of 30 nodes use up the budget in both calls. Two that trade ends of a corridor use
it up at 100 nodes in `plan_with_slack`, and at 300 in `plan`. A thousand closures, even somewhere
else, can make `plan` run out in a shorter corridor.

### Kept movers
Beyond setting out and writing out, a kept mover that nobody runs into costs 14 steps for each move
that it makes while the others could still be moving.

With a slack of 0, the call usually stops soon if only a few movers are left to plan. If those are
in a jam that `plan` couldn't settle, such as eight at one door, it goes on until the budget is
spent. On a huge budget, even a small jam can take minutes.
