// Everyday jams that `plan` doesn't settle on its default budget, and that slack is meant for.

import random
import routes { Closure, Edge, Mover, Problem }
import ./answers { Rating, rating }
import ./problems {
  add_beside, busy_warehouse, corridor, junction, open_floor, queue_at_door, warehouse,
}

test "two movers cross an open floor within 1% of the best" {
  movers: List<Mover> = [
    Mover { start: 40, goal: 38 * 40 + 39 },
    Mover { start: 1, goal: 39 * 40 + 38 },
  ]

  Rating { total, floor, is_close_enough, .. } =
    rating(routes.plan_with_slack(open_floor(40, movers), 1))
  expect is_close_enough and 152 <= floor <= 153 <= total <= 154
}

test "ten movers queue at a door within 15% of the best" {
  Rating { floor, is_close_enough, .. } = rating(routes.plan_with_slack(queue_at_door(), 15))
  expect is_close_enough and 310 <= floor <= 355
}

test "thirty carts cross a warehouse within 50% of the best" {
  Rating { floor, is_close_enough, .. } = rating(routes.plan_with_slack(busy_warehouse(), 50))
  expect is_close_enough and 540 <= floor <= 693
}

// A plan that's found with any slack is found with every other, and is then only improved.
test "thirty carts that are placed at random in a warehouse get a plan" {
  var rng = random.new(each(0..20))
  nodes = List.filled_by(244, node => Int(node))
  starts = rng.sample(nodes, 30)
  goals = rng.sample(nodes, 30)
  movers = List.filled_by(30, i => Mover { start: starts[i], goal: goals[i] })
  expect routes.plan_with_slack(warehouse(movers), 1_000) is :found(_)
}

test "with no slack, a queue gets its best plan, which is marked only if that's known" {
  set_time_limit(120s)
  Rating { total, floor, is_close_enough, .. } = rating(routes.plan_with_slack(queue_at_door(), 0))
  expect total == 355 and is_close_enough == (floor == 355)
}

test "with no slack, a warehouse's first plan is improved" {
  set_time_limit(120s)
  total = rating(routes.plan_with_slack(busy_warehouse(), 0)).total
  first_total = rating(routes.plan_with_slack(busy_warehouse(), 1_000)).total
  expect total <= 750 and total < first_total
}

test "plan is still out of budget in that warehouse" {
  set_time_limit(120s)
  expect routes.plan(busy_warehouse()) == :out_of_budget
}

test "an earlier answer can be improved further" {
  :found(first) = routes.plan_with_slack(busy_warehouse(), 1_000) else panic("expected a plan")
  second = rating(routes.plan_with_slack(busy_warehouse(), 0, 500_000, first.plan.paths))
  expect second.total < first.plan.total_arrival_time() and second.floor >= 540
}

// The first is through the door at tick 101, and each of the others a tick after the one in front.
test "twenty movers that are held up in single file go through in order" {
  var rng = random.new(each(0..3))
  trips = rng.sample(List.filled_by(20, i => (Int(i), i + 40)), 20)
  closures: List<Closure> = [Closure { place: :edge(29, 30), until: 100 }]
  outcome = routes.plan_with_slack(Problem { ..corridor(60, [], trips), closures }, 10)
  expect rating(outcome).total == 20 * 130
}

// The busy warehouse, with a small problem apart from it.
fn warehouse_beside(small: Problem) -> Problem {
  var problem = busy_warehouse()
  add_beside(edit problem, small)
  problem
}

test "a warehouse gets a plan though neither mover at a junction can simply go first" {
  problem = warehouse_beside(junction())
  Rating { floor, is_close_enough, .. } = rating(routes.plan_with_slack(problem, 50))
  expect is_close_enough and 544 <= floor <= 700
}

test "two carts come out of a dead end into a busy aisle to change places" {
  var problem = warehouse_beside(corridor(4, [], [(0, 3), (3, 0)]))
  problem.edges.push(Edge { from: 16, to: 244 })
  expect routes.plan_with_slack(problem, 50) is :found(rated) and rated.is_close_enough
}

test "a deadlock is found beside a jam that's too hard to settle" {
  problem = warehouse_beside(corridor(5, [], [(0, 4), (4, 0)]))
  expect routes.plan_with_slack(problem, 0, 1_000_000) == :impossible(:deadlock([30, 31]))
}
