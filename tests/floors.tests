// Tests on floors that are too large for the model, by rules that every best plan has to keep.

import random
import routes { Closure, Mover, Problem }
import ./problems { open_floor }

// One of the random floors below is a jam that takes more than the default budget.
fn total_for(problem: Problem) -> Int {
  :planned(plan) = routes.plan(problem, 1_000_000_000) else panic("expected a plan")
  plan.total_arrival_time()
}

test "the total doesn't depend on the movers' order, and opening a closure never adds to it" {
  set_time_limit(120s)
  var rng = random.new(u64(each(0..30)))
  nodes = List.filled_by(36, node => Int(node))
  starts = rng.sample(nodes, 8)
  goals = rng.sample(nodes, 8)
  movers = List.filled_by(8, i => Mover { start: starts[i], goal: goals[i] })
  closures = rng.sample(nodes, 6).map(node => Closure { place: :node(node), from: 3, until: 7 })

  total = total_for(open_floor(6, movers, closures))
  expect total_for(open_floor(6, movers.reversed(), closures)) == total
  expect total_for(open_floor(6, movers)) <= total
}

// Every pair of their shortest paths clashes, and there are too many to try one by one.
test "two movers that cross a wide floor lose just one tick" {
  movers: List<Mover> = [
    Mover { start: 1, goal: 19 * 20 + 18 },
    Mover { start: 20, goal: 18 * 20 + 19 },
  ]
  expect total_for(open_floor(20, movers)) == 36 + 36 + 1
}

test "a hundred movers cross a large floor in lanes" {
  movers = List.filled_by(100, x => Mover { start: x, goal: 99 * 100 + x })
  expect total_for(open_floor(100, movers)) == 100 * 99
}

// Setting out and looking everywhere once take about 40,000 steps.
test "a lone mover whose goal opens late doesn't search the floor again and again" {
  goal = 64 * 64 - 1
  problem = open_floor(
    64,
    [Mover { start: 0, goal }],
    [
      Closure { place: :node(goal), until: 1_000 },
      Closure { place: :node(goal - 1), until: 2_000 },
      Closure { place: :node(goal - 64), until: 2_000 },
    ],
  )

  expect routes.plan(problem, 100_000) is :planned(plan) and plan.total_arrival_time() == 2_001
}
