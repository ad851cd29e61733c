// Tests of keeping some movers on their paths from a starting plan.

import routes { Edge, Problem, SlackOutcome }
import ./jams { queue_at_door }
import ./model { corridor }
import ./slack { junction, rating }

// A call that went on until it had spent this would never end.
const huge_budget = 1 << 56

fn junction_start() -> List<List<Int>> { [[0, 0, 1, 2], [2, 1, 3, 3, 3, 1, 0]] }

// An answer's paths, each up to its arrival.
fn paths_in(outcome: SlackOutcome) -> List<List<Int>> {
  :found(rated) = outcome else panic("expected a plan")
  plan = rated.plan
  List.filled_by(plan.paths.size, mover => copy plan.paths[mover][..plan.arrival_time(mover) + 1])
}

test "a mover is improved around a kept one at a junction" {
  outcome = routes.plan_with_slack(junction(), 0, starting_plan: junction_start(), kept_movers: [0])
  expect paths_in(outcome) == [[0, 0, 1, 2], [2, 1, 3, 1, 0]] and rating(outcome).0 == 7
}

test "keeping a mover adds nothing to the cost of writing out a starting plan" {
  outcome = routes.plan_with_slack(junction(), 0, 14, junction_start(), [0])
  expect paths_in(outcome)[0] == [0, 0, 1, 2] and rating(outcome).0 <= 9
  expect routes.find_fault(junction(), paths_in(outcome)) is none
  expect routes.plan_with_slack(junction(), 0, 13, junction_start(), [each(0, 1)]) == :out_of_budget
}

test "the other mover at the junction can be kept instead" {
  start: List<List<Int>> = [[0, 1, 3, 3, 3, 1, 2], [2, 2, 1, 0]]
  outcome = routes.plan_with_slack(junction(), 0, starting_plan: start, kept_movers: [1])
  expect paths_in(outcome) == [[0, 1, 3, 1, 2], [2, 2, 1, 0]] and rating(outcome).0 == 7
}

fn crossroads() -> Problem { corridor(1, [0, 0, 0, 0], [(1, 2), (3, 4)]) }

fn crossroads_start() -> List<List<Int>> { [[1, 1, 1, 1, 0, 2], [3, 3, 0, 4]] }

test "a mover may be listed twice, and an empty list is the same as none" {
  start = crossroads_start()
  outcome = routes.plan_with_slack(crossroads(), 0, starting_plan: start, kept_movers: [1, 1])
  expect paths_in(outcome) == [[1, 0, 2], [3, 3, 0, 4]] and rating(outcome).0 == 5
  expect routes.plan_with_slack(crossroads(), 0, starting_plan: start, kept_movers: [])
    == routes.plan_with_slack(crossroads(), 0, starting_plan: start)
}

// A plan with a total of 5 exists, so a floor of 7 would be false.
test "a slow kept mover doesn't raise the floor, and the call stops with an unmarked plan" {
  outcome = routes.plan_with_slack(crossroads(), 0, huge_budget, crossroads_start(), [0])
  expect paths_in(outcome) == [[1, 1, 1, 1, 0, 2], [3, 0, 4]] and rating(outcome) == (7, 4, false)
  expect rating(routes.plan_with_slack(crossroads(), 75, huge_budget, crossroads_start(), [0]))
    == (7, 4, true)
  expect rating(routes.plan_with_slack(crossroads(), 100, huge_budget, crossroads_start(), [0]))
    == (8, 4, true)
}

test "a kept mover that's parked from the start is never asked to step aside" {
  var ring = corridor(4, [], [(1, 1), (0, 2)])
  ring.edges.push(Edge { from: 3, to: 0 })
  outcome = routes.plan_with_slack(ring, 0, starting_plan: [[1], [0, 0, 0, 3, 2]], kept_movers: [0])
  expect paths_in(outcome) == [[1], [0, 3, 2]] and rating(outcome) == (2, 2, true)
}

test "a queue fills the gap between two kept movers" {
  set_time_limit(120s)
  start = List.filled_by(10, mover => {
    turn = match mover {
      0 => 39
      9 => 30
      else => 40 + mover
    }

    List.filled(turn, Int(mover)) + [10, mover + 11]
  })

  outcome = routes.plan_with_slack(queue_at_door(), 0, starting_plan: start, kept_movers: [9, 0])
  paths = paths_in(outcome)
  expect paths[9] == start[9] and paths[0] == start[0] and rating(outcome).0 == 355
}

test "if everyone is kept, the starting plan comes back with its floor" {
  start: List<List<Int>> = [[0, 0, 1, 2], [2, 1, 3, 1, 0]]
  budget = each(routes.default_budget, huge_budget)
  outcome = routes.plan_with_slack(junction(), 0, budget, start, [0, 1])
  expect paths_in(outcome) == start and rating(outcome) == (7, 4, false)
}

test "a mistake in the list is refused whatever the budget" {
  budget = each(0, routes.default_budget)
  start = junction_start()
  expect routes.plan_with_slack(junction(), 0, budget, start, [0, 2, -1]) fails :no_such_mover(2)
  expect routes.plan_with_slack(junction(), 0, budget, start, [-1]) fails :no_such_mover(-1)
  expect routes.plan_with_slack(junction(), 0, budget, none, [0]) fails :no_starting_plan
  expect routes.plan_with_slack(junction(), 0, budget, none, [0, 2]) fails :no_such_mover(2)
}

test "a mistake in the list comes after one in the problem, and before a fault" {
  budget = each(0, routes.default_budget)
  faulty: List<List<Int>> = [[0, 1, 2], [2, 1, 0]]
  clash = routes.Clash { first: 0, second: 1, tick: 1, kind: :same_node(1) }
  expect routes.plan_with_slack(junction(), 0, budget, faulty, [0]) fails routes.Fault.clash(clash)
  expect routes.plan_with_slack(junction(), 0, budget, faulty, [2]) fails :no_such_mover(2)

  mistaken = corridor(2, [], [(0, 2)])
  expect routes.plan_with_slack(mistaken, 0, budget, none, [each(0, 2)]) fails :mover_off_graph(0)
}

test "a mistake in the list says what's wrong" {
  expect routes.InvalidKeptMovers.no_such_mover(-1).text() == "there's no mover -1 to keep"
  expect routes.InvalidKeptMovers.no_starting_plan.text()
    == "there's no starting plan to keep a mover's path from"
}
