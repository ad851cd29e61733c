// Tests of keeping some movers on their paths from a starting plan.

import routes { Edge, Mover, Problem }
import ./answers { Rating, at_floor, expect_kept, paths_in, rating }
import ./model { least_total, total_alone }
import ./problems {
  Request, busy_warehouse, corridor, junction, open_floor, queue_at_door, small_request,
}

// A call that went on until it had spent this would never end.
const huge_budget = 1 << 56

fn junction_start() -> List<List<Int>> { [[0, 0, 1, 2], [2, 1, 3, 3, 3, 1, 0]] }

test "a mover is improved around a kept one at a junction" {
  outcome = routes.plan_with_slack(junction(), 0, starting_plan: junction_start(), kept_movers: [0])
  expect paths_in(outcome) == [[0, 0, 1, 2], [2, 1, 3, 1, 0]] and rating(outcome).total == 7
}

test "keeping a mover adds nothing to the cost of writing out a starting plan" {
  outcome = routes.plan_with_slack(junction(), 0, 14, junction_start(), [0])
  expect paths_in(outcome)[0] == [0, 0, 1, 2] and rating(outcome).total <= 9
  expect routes.find_fault(junction(), paths_in(outcome)) is none
  expect routes.plan_with_slack(junction(), 0, 13, junction_start(), [each(0, 1)]) == :out_of_budget
}

test "the other mover at the junction can be kept instead" {
  start: List<List<Int>> = [[0, 1, 3, 3, 3, 1, 2], [2, 2, 1, 0]]
  outcome = routes.plan_with_slack(junction(), 0, starting_plan: start, kept_movers: [1])
  expect paths_in(outcome) == [[0, 1, 3, 1, 2], [2, 2, 1, 0]] and rating(outcome).total == 7
}

test "a plan can be known best without being close enough" {
  start: List<List<Int>> = [[0, 0, 0, 0, 1, 2], [2, 2, 1, 3, 3, 3, 3, 3, 1, 0]]
  outcome = routes.plan_with_slack(junction(), 0, starting_plan: start, kept_movers: [0])
  Rating { total, floor, is_close_enough, is_known_best } = rating(outcome)
  expect total == 11 and is_known_best and 4 <= floor <= 7 and not is_close_enough

  hurried = rating(routes.plan_with_slack(junction(), 0, 20, start, [0]))
  expect hurried.total <= 14 and (hurried.total == 11 or not hurried.is_known_best)
}

test "a mover is improved around a kept one and a closure together" {
  problem = Problem { ..junction(), closures: [routes.Closure { place: :node(3), until: 4 }] }
  start: List<List<Int>> = [[0, 0, 0, 0, 0, 1, 2], [2, 2, 2, 1, 3, 3, 3, 3, 1, 0]]
  outcome = routes.plan_with_slack(problem, 0, starting_plan: start, kept_movers: [0])
  expect paths_in(outcome)[0] == start[0]
  expect outcome is :found(rated) and rated.plan.arrival_time(1) == 7
  expect rating(outcome)
    == Rating { total: 13, floor: 4, is_close_enough: false, is_known_best: true }
}

fn crossroads() -> Problem { corridor(1, [0, 0, 0, 0], [(1, 2), (3, 4)]) }

fn crossroads_start() -> List<List<Int>> { [[1, 1, 1, 1, 0, 2], [3, 3, 0, 4]] }

test "a mover may be listed twice, and an empty list is the same as none" {
  start = crossroads_start()
  outcome = routes.plan_with_slack(crossroads(), 0, starting_plan: start, kept_movers: [1, 1])
  expect paths_in(outcome) == [[1, 0, 2], [3, 3, 0, 4]] and rating(outcome).total == 5
  expect routes.plan_with_slack(crossroads(), 0, starting_plan: start, kept_movers: [])
    == routes.plan_with_slack(crossroads(), 0, starting_plan: start)
}

// A plan with a total of 5 exists, so a floor of 7 would be false.
test "a slow kept mover doesn't raise the floor, and the call stops with an unmarked plan" {
  outcome = routes.plan_with_slack(crossroads(), 0, huge_budget, crossroads_start(), [0])
  expect paths_in(outcome) == [[1, 1, 1, 1, 0, 2], [3, 0, 4]]
  expect rating(outcome) is Rating { total: 7, floor: 4, is_close_enough: false, .. }
  expect rating(routes.plan_with_slack(crossroads(), 75, huge_budget, crossroads_start(), [0]))
    is Rating { total: 7, floor: 4, is_close_enough: true, .. }
  expect rating(routes.plan_with_slack(crossroads(), 100, huge_budget, crossroads_start(), [0]))
    is Rating { total: 8, floor: 4, is_close_enough: true, .. }
}

test "a kept mover that's parked from the start is never asked to step aside" {
  var ring = corridor(4, [], [(1, 1), (0, 2)])
  ring.edges.push(Edge { from: 3, to: 0 })
  outcome = routes.plan_with_slack(ring, 0, starting_plan: [[1], [0, 0, 0, 3, 2]], kept_movers: [0])
  expect paths_in(outcome) == [[1], [0, 3, 2]] and rating(outcome) == at_floor(2)
}

test "a queue fills the gap between two kept movers" {
  set_time_limit(120s)
  start = List.filled_by(10, mover => {
    turn = match mover {
      0 => 39
      9 => 30
      else => 40 + mover
    }

    List.filled(turn, Int(mover)) + [10, mover + 11]
  })

  outcome = routes.plan_with_slack(queue_at_door(), 0, starting_plan: start, kept_movers: [9, 0])
  paths = paths_in(outcome)
  expect paths[9] == start[9] and paths[0] == start[0] and rating(outcome).total == 355
}

test "if everyone is kept, the starting plan comes back with its floor" {
  start: List<List<Int>> = [[0, 0, 1, 2], [2, 1, 3, 1, 0]]
  budget = each(routes.default_budget, huge_budget)
  outcome = routes.plan_with_slack(junction(), 0, budget, start, [0, 1])
  expect paths_in(outcome) == start
  expect rating(outcome)
    == Rating { total: 7, floor: 4, is_close_enough: false, is_known_best: true }
}

test "if everyone is kept, the plan is known best even with no budget left for a floor" {
  start: List<List<Int>> = [[0, 0, 1, 2], [2, 1, 3, 1, 0]]
  outcome = routes.plan_with_slack(junction(), 0, 10, start, [0, 1])
  expect rating(outcome)
    == Rating { total: 7, floor: 0, is_close_enough: false, is_known_best: true }
  expect routes.plan_with_slack(junction(), 0, 9, start, [0, 1]) == :out_of_budget
}

test "a mistake in the list is refused whatever the budget" {
  budget = each(0, routes.default_budget)
  start = junction_start()
  expect routes.plan_with_slack(junction(), 0, budget, start, [0, 2, -1]) fails :no_such_mover(2)
  expect routes.plan_with_slack(junction(), 0, budget, start, [-1]) fails :no_such_mover(-1)
  expect routes.plan_with_slack(junction(), 0, budget, none, [0]) fails :no_starting_plan
  expect routes.plan_with_slack(junction(), 0, budget, none, [0, 2]) fails :no_such_mover(2)
}

test "a mistake in the list comes after one in the problem, and before a fault" {
  budget = each(0, routes.default_budget)
  faulty: List<List<Int>> = [[0, 1, 2], [2, 1, 0]]
  clash = routes.Clash { first: 0, second: 1, tick: 1, kind: :same_node(1) }
  expect routes.plan_with_slack(junction(), 0, budget, faulty, [0]) fails routes.Fault.clash(clash)
  expect routes.plan_with_slack(junction(), 0, budget, faulty, [2]) fails :no_such_mover(2)

  mistaken = corridor(2, [], [(0, 2)])
  expect routes.plan_with_slack(mistaken, 0, budget, none, [each(0, 2)]) fails :mover_off_graph(0)
}

test "a mistake in the list says what's wrong" {
  expect routes.InvalidKeptMovers.no_such_mover(-1).text() == "there's no mover -1 to keep"
  expect routes.InvalidKeptMovers.no_starting_plan.text()
    == "there's no starting plan to keep a mover's path from"
}

test "with no slack, the total is the least that the model finds around the kept paths" (
  seed: u64,
) {
  set_time_limit(120s)
  Request { problem, start, kept } = small_request(seed, each(2, 3, 4))
  outcome = routes.plan_with_slack(problem, 0, huge_budget, start, kept)
  expect_kept(outcome, start, kept)
  expect routes.find_fault(problem, paths_in(outcome)) is none

  Rating { total, floor, is_close_enough, is_known_best } = rating(outcome)
  expect total == least_total(problem, kept.map(mover => (mover, start[mover])))
  expect least_total(problem) is some(least) and total_alone(problem) <= floor <= least
  expect is_close_enough == (total == floor) and is_known_best
}

test "the list's order and repeats make no difference, whatever the budget" (seed: u64) {
  Request { problem, start, kept } = small_request(seed, 4)
  budget = each(50, 150, 400, 5_000)
  expect routes.plan_with_slack(problem, 0, budget, start, kept.reversed() + kept)
    == routes.plan_with_slack(problem, 0, budget, start, kept)
}

// Mover 1 has the furthest to go, and has to lose a tick to save mover 2 four.
test "a kept mover stays parked if the quicker plan ends later than the starting one" {
  problem = Problem {
    ..corridor(7, [1, 1, 6], [(9, 9), (0, 6), (7, 8)]),
    closures: [routes.Closure { place: :edge(7, 1), from: 1, until: 4 }],
  }

  start: List<List<Int>> = [[9], [0, 1, 2, 3, 4, 5, 6], [7, 7, 7, 7, 7, 1, 8]]
  expect routes.plan_with_slack(problem, 0, huge_budget, start, [0]) is :found(rated)
    and rated.plan.paths == [List.filled(8, 9), [0, 0, 1, 2, 3, 4, 5, 6], [7, 1, 8, 8, 8, 8, 8, 8]]
}

fn quick_warehouse_plan() -> routes.Plan {
  :found(rated) = routes.plan_with_slack(busy_warehouse(), 1_000) else panic("expected a plan")
  rated.plan
}

test "a warehouse's quick plan is improved around the carts that have their routes" {
  quick = quick_warehouse_plan()
  kept = List.filled_by(each(3, 15), i => 2 * i)
  outcome = routes.plan_with_slack(busy_warehouse(), 0, 500_000, quick.paths, kept)
  expect_kept(outcome, quick.paths, kept)
  expect rating(outcome).total < quick.total_arrival_time() and rating(outcome).floor == 540
}

test "the call stops in a warehouse that's too busy to settle, if most carts are kept" {
  quick = quick_warehouse_plan()
  first = each(0..30)
  kept = List.filled_by(25, i => (first + i) % 30)
  outcome = routes.plan_with_slack(busy_warehouse(), 0, huge_budget, quick.paths, kept)
  expect_kept(outcome, quick.paths, kept)
}

// Working out everyone's distances takes about 150,000 steps, so there's no room to do it twice.
test "keeping a mover doesn't double the cost of setting out" {
  movers = List.filled_by(50, x => Mover { start: x, goal: x + 50 })
  start: List<List<Int>> = movers.map(mover => [mover.start, mover.start, mover.goal])
  expect rating(routes.plan_with_slack(open_floor(50, movers), 0, 200_000, start, [0]))
    is Rating { total: 51, floor: 50, is_close_enough: false, .. }
}
