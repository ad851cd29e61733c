// Tests of what a budget may and may not change.

import routes { Closure, Mover, Outcome, Problem, Slack, SlackOutcome }
import ./answers { Rating, expect_kept, rating }
import ./model { total_alone }
import ./problems { Request, busy_warehouse, corridor, small_problem, small_request }

// Finds the least budget that settles a problem, and tries others on both sides of it.
fn least_budget(problem: Problem) -> Int {
  answer = routes.plan(problem, 1 << 56)
  var too_few = 0, enough = 1
  while not settles(problem, enough, answer) { (too_few, enough) = (enough, 2 * enough) }
  while too_few + 1 < enough {
    middle = (too_few + enough) / 2
    if settles(problem, middle, answer) { enough = middle } else { too_few = middle }
  }

  for eighths in 0..8 { expect not settles(problem, enough * eighths / 8, answer) }
  for eighths in [9, 10, 12, 16, 64] { expect settles(problem, enough * eighths / 8, answer) }
  enough
}

fn settles(problem: Problem, budget: Size, answer: Outcome) -> Bool {
  outcome = routes.plan(problem, budget)
  expect outcome == answer or outcome == :out_of_budget
  outcome == answer
}

// A team is first tried after 10,000 steps.
fn each_team_jam() -> Problem {
  door: List<Closure> = [Closure { place: :edge(3, 4), until: 20 }]
  each(
    corridor(5, [], [(0, 4), (4, 0)]),
    corridor(7, [], [(0, 6), (1, 5), (6, 0)]),
    corridor(14, [1], [(0, 13), (13, 0)]),
    corridor(6, [1, 4], [(0, 5), (1, 4), (5, 0), (4, 1)]),
    Problem { ..corridor(7, [2, 5], [(0, 6), (1, 8), (8, 0)]), closures: door },
  )
}

test "a larger budget never changes an answer that it took a team to find" {
  expect least_budget(each_team_jam()) > 10_000
}

test "a larger budget never changes the answer to a small problem" {
  _ = least_budget(small_problem(u64(each(0..40)), 3))
}

fn is_settled(outcome: SlackOutcome) -> Bool {
  outcome is :impossible(_) or (outcome is :found(rated) and rated.is_close_enough)
}

// No slack is the hardest to meet.
fn settles_with_tenfold_budget(problem: Problem) -> Bool {
  is_settled(routes.plan_with_slack(problem, 0, 10 * least_budget(problem)))
}

test "ten times the budget that plan needs settles a jam that takes a team" {
  set_time_limit(120s)
  expect settles_with_tenfold_budget(each_team_jam())
}

test "ten times the budget that plan needs settles a small problem" {
  set_time_limit(120s)
  expect settles_with_tenfold_budget(small_problem(u64(each(0..40)), each(1, 2, 3)))
}

// Writing out is nearly all the work here. If the last two movers are in a deadlock, there's none.
test "ten times the budget that plan needs is enough when many movers wait for one" {
  bays: List<Int> = each([103], [])
  var problem = corridor(105, bays, List.filled_by(100, node => (Int(node), Int(node))))
  problem.edges.retain(edge => edge.from == 100 or edge.from >= 102)
  problem.movers.extend([(100, 101), (102, 104), (104, 102)].map(((start, goal)) => Mover {
    start,
    goal,
  }))

  problem.closures.push(Closure { place: :node(101), until: 5_000 })
  expect settles_with_tenfold_budget(problem)
}

// Tries budgets from 0 to `largest`, each about a tenth more than the last. Returns the last
// answer.
fn expect_steady_gains(
  problem: Problem,
  slack: Slack,
  largest: Int,
  starting_plan: [List<Int>]? = none,
  kept: [Int] = [],
) -> SlackOutcome {
  var earlier = SlackOutcome.out_of_budget, budget = 0
  while budget <= largest {
    outcome = routes.plan_with_slack(problem, slack, budget, starting_plan, kept)
    if is_settled(earlier) { expect outcome == earlier }
    if earlier is :found(_) {
      (before, after) = (rating(earlier), rating(outcome))
      expect after.total <= before.total and after.floor >= before.floor
      if before.is_known_best { expect after.is_known_best and after.total == before.total }
    }

    if outcome is :found(_) {
      Rating { total, floor, is_close_enough, is_known_best } = rating(outcome)
      expect is_close_enough == (100 * total <= (100 + slack) * floor)
      if total == floor { expect is_known_best }
      if starting_plan is some(start) { expect_kept(outcome, start, kept) }
    }

    earlier = outcome
    budget += 1 + budget / 10
  }

  earlier
}

test "with slack, a larger budget never makes the answer to a small problem worse" (seed: u64) {
  _ = expect_steady_gains(small_problem(seed, 3), each(0, 20), 20_000)
}

test "with slack, a larger budget never makes the answer in a warehouse worse" {
  set_time_limit(120s)
  outcome = expect_steady_gains(busy_warehouse(), 0, 1_000_000)
  expect outcome is :found(rated) and rated.floor >= 540
}

// Without its closures, a problem's plan is still valid, but may be slow.
test "a starting plan is never lost or made slower, once the budget covers it" (seed: u64) {
  closed = small_problem(seed, 3)
  :planned(start) = routes.plan(closed, 100_000) else return
  problem = Problem { ..closed, closures: [] }
  cost = 3 * (start.last_tick() + 1)
  expect routes.plan_with_slack(problem, 0, cost - 1, start.paths) == :out_of_budget
  expect rating(routes.plan_with_slack(problem, 0, cost, start.paths)).total
    == start.total_arrival_time()
  outcome = expect_steady_gains(problem, each(0, 1_000), 20_000, start.paths)
  expect rating(outcome).floor >= total_alone(problem)
}

test "no slack or budget changes a kept path, and a larger budget never hurts" (seed: u64) {
  set_time_limit(120s)
  Request { problem, start, kept } = small_request(seed, 4)
  outcome = expect_steady_gains(problem, each(0, 50, 1_000), 20_000, start, kept)
  expect rating(outcome).floor >= total_alone(problem)
}
