// Tests of planning with slack, on problems that are small enough to know the least total.

import routes { Closure, Edge, Mover, Problem, RatedPlan }
import ./answers { Rating, at_floor, rating }
import ./model { least_total, total_alone }
import ./problems { corridor, junction, only, small_problem }

fn slow_start() -> List<List<Int>> { [[0, 0, 0, 1, 3, 1, 2], [2, 2, 2, 2, 1, 0]] }

test "two movers pass at a junction" {
  expect rating(routes.plan_with_slack(junction(), 0)) == at_floor(7)
  Rating { floor, is_close_enough, .. } = rating(routes.plan_with_slack(junction(), 100))
  expect is_close_enough and 4 <= floor <= 7
  expect routes.plan_with_slack(junction(), 0, 0) == :out_of_budget
}

test "no slack gets two movers past each other in a corridor" {
  problem = corridor(3, [], [(0, 2), (2, 0)])
  slack = each(0, 1_000)
  expect routes.plan_with_slack(problem, slack) == :impossible(:deadlock([0, 1]))
  expect routes.plan_with_slack(problem, slack, 0) == :out_of_budget
}

// Each node has a one-way edge to the next, and the last has one to the first.
fn one_way_loop(length: Size, trips: [(Int, Int)]) -> Problem {
  edges = List.filled_by(length, from => Edge { from, to: (from + 1) % length, is_one_way: true })
  Problem { ..corridor(length, [], trips), edges }
}

test "a full ring turns, in both calls" {
  problem = one_way_loop(3, [(0, 1), (1, 2), (2, 0)])
  :planned(plan) = routes.plan(problem) else panic("expected a plan")
  expect plan.paths == [[0, 1], [1, 2], [2, 0]] and plan.total_arrival_time() == 3
  expect routes.plan_with_slack(problem, 0)
    == :found(RatedPlan { plan, floor: 3, is_close_enough: true, is_known_best: true })
}

test "movers that are out of order on a one-way loop are a deadlock, in both calls" {
  problem = one_way_loop(6, [(0, 3), (2, 2), (4, 4)])
  expect routes.plan(problem) == :impossible(:deadlock([0, 1, 2]))
  expect routes.plan_with_slack(problem, 0) == :impossible(:deadlock([0, 1, 2]))
}

test "a mover backs away first to let a parked one out, in both calls" {
  problem = Problem {
    node_count: 5,
    edges: [(0, 1), (0, 2), (0, 3), (3, 4)].map(((from, to)) => Edge { from, to }),
    movers: [Mover { start: 3, goal: 3 }, Mover { start: 0, goal: 4 }],
  }

  :planned(plan) = routes.plan(problem) else panic("expected a plan")
  expect (plan.arrival_time(0), plan.arrival_time(1), plan.total_arrival_time()) == (4, 4, 8)
  expect rating(routes.plan_with_slack(problem, 0)) == at_floor(8)
}

test "what plan settles with no budget at all is settled here too" {
  expect routes.plan_with_slack(corridor(3, [], [(0, 1), (0, 2)]), 5, 0)
    == :impossible(:same_start(0, 1))
  expect rating(routes.plan_with_slack(Problem { node_count: 0, edges: [], movers: [] }, 0, 0))
    == at_floor(0)
}

test "a slow starting plan is improved, or given back if that's all the budget covers" {
  expect rating(routes.plan_with_slack(junction(), 0, starting_plan: slow_start())) == at_floor(7)
  hurried = rating(routes.plan_with_slack(junction(), 0, 14, slow_start()))
  expect hurried.total <= 11 and hurried.floor <= 7
  expect hurried.total == 7 or not hurried.is_known_best
  expect routes.plan_with_slack(junction(), 0, 13, slow_start()) == :out_of_budget
}

test "the ticks after a starting plan's last arrival cost nothing" {
  padded = slow_start().map(path => path + List.filled(1_000, path[path.size - 1]))
  expect routes.plan_with_slack(junction(), 0, 14, padded) is :found(rated)
    and rated.plan.paths == [[0, 0, 0, 1, 3, 1, 2], [2, 2, 2, 2, 1, 0, 0]]
}

// 11 is 175% above 4.
test "a starting plan that's close enough is kept, however large the slack" {
  slack = each(175, Int.max_value())
  expect rating(routes.plan_with_slack(junction(), slack, starting_plan: slow_start()))
    is Rating { total: 11, floor: 4, is_close_enough: true, .. }
  expect rating(routes.plan_with_slack(junction(), 174, starting_plan: slow_start())).total < 11
}

test "a plan can be close enough without being known best" {
  outcome = routes.plan_with_slack(junction(), 175, starting_plan: slow_start())
  expect rating(outcome)
    == Rating { total: 11, floor: 4, is_close_enough: true, is_known_best: false }
}

test "a shared start is impossible, unless a starting plan shows it as a fault" {
  problem = corridor(3, [1], [(0, 2), (0, 3)])
  expect routes.plan_with_slack(problem, 0, 0) == :impossible(:same_start(0, 1))

  start: List<List<Int>> = [[0, 1, 2], [0, 0, 1, 3]]
  clash = routes.Clash { first: 0, second: 1, tick: 0, kind: :same_node(0) }
  expect routes.plan_with_slack(problem, 0, 0, start) fails routes.Fault.clash(clash)
  expect routes.Fault.clash(clash).text() == "movers 0 and 1 are both on node 0 at tick 0"
}

test "a starting plan's fault is reported whatever the budget" {
  budget = each(0, routes.default_budget)
  clash = routes.Clash { first: 0, second: 1, tick: 1, kind: :same_node(1) }
  expect routes.plan_with_slack(junction(), 0, budget, [
    [0, 1, 2],
    [2, 1, 0],
  ]) fails routes.Fault.clash(clash)
  expect routes.plan_with_slack(junction(), 0, budget, []) fails :wrong_path_count
}

test "a mistake in the problem is reported before any fault" {
  problem = corridor(2, [], [(0, 2)])
  expect routes.plan_with_slack(problem, 0) fails :mover_off_graph(0)
  expect routes.plan_with_slack(problem, 0, 0, []) fails :mover_off_graph(0)
}

test "every small problem gets a plan within the slack of the model's, or has none" (seed: u64) {
  set_time_limit(120s)
  problem = small_problem(seed, each(2, 3, 4))
  slack = [0, 10, 50, 1_000][Int(seed % 4)]
  match routes.plan_with_slack(problem, slack, 10_000_000_000) {
    :found(rated) => {
      least = least_total(problem) else panic("the model has no plan")
      expect routes.find_fault(problem, rated.plan.paths) is none
      expect total_alone(problem) <= rated.floor <= least
      expect rated.is_close_enough
        and 100 * rated.plan.total_arrival_time() <= (100 + slack) * least
      expect rated.plan.total_arrival_time() == least or not rated.is_known_best
    }
    :impossible(:no_route(mover)) => expect least_total(only(problem, [mover])) is none
    :impossible(:deadlock(movers)) => expect least_total(only(problem, movers)) is none
    else => panic("these problems are small, and their starts and goals are distinct")
  }
}

test "a plan that's too long to write out is out of budget, however many movers would wait" {
  count = each(1, 140)
  trips = List.filled_by(count, i => (Int(i), i + count + 1))
  closures: List<Closure> = [Closure { place: :node(count), until: 1 << 56 }]
  problem = Problem { ..corridor(2 * count + 1, [], trips), closures }
  expect routes.plan_with_slack(problem, Int.max_value(), 2_000_000) == :out_of_budget
}

test "a closure that needn't be waited for doesn't defeat the search, however long" (seed: u64) {
  problem = small_problem(seed, each(2, 3))
  for edge in problem.edges {
    door = Closure { place: :direction(edge.from, edge.to), from: 1 + Int(seed % 5) }
    total = least_total(Problem { ..problem, closures: problem.closures + [door] }) else continue
    closures = problem.closures + [Closure { ..door, until: 1 << 56 }]
    expect rating(routes.plan_with_slack(Problem { ..problem, closures }, 0, 10_000_000_000))
      == at_floor(total)
  }
}

// The budget covers writing out this starting plan, but not looking through it again.
test "a very slow starting plan doesn't keep an easy problem from being settled" {
  dithering = List.filled_by(100_000, tick => tick % 2)
  expect rating(routes.plan_with_slack(corridor(2, [], [(0, 1)]), 0, 101_000, [dithering]))
    == at_floor(1)
}
