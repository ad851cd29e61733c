// Plans timed paths for several movers on one graph, so that they never share a node or meet
// head-on, and checks plans that were made elsewhere.

pub module

import ./checker
import ./clash
import ./plan as output
import ./problem as input
import ./rules {
  arrival_of, can_keep, is_floor, is_valid_plan, is_well_formed, keeps_routes, total_arrival,
  total_duration, trimmed, trimming_keeps_valid, valid_for_any,
}
import ./search/budget { Budget, OutOfBudget, has_run_out }
import ./search/itinerary { Itinerary, paths_of }
import ./search/kept { Kept, total_splits, zero_is_free_floor }
import ./search/planner
import ./search/progress { Progress, is_close_enough }
import ./search/slack as slack_search

pub type Problem = input.Problem
pub type Edge = input.Edge
pub type Mover = input.Mover
pub type Closure = input.Closure
pub type Place = input.Place
pub type InvalidProblem = input.InvalidProblem
pub type InvalidKeptMovers = input.InvalidKeptMovers
pub type Fault = checker.Fault
pub type Clash = clash.Clash
pub type ClashKind = clash.ClashKind
pub type Plan = output.Plan
pub type Obstacle = planner.Obstacle

// `:out_of_budget` says nothing about whether a plan exists. A larger budget may settle it.
pub type Outcome = planned(Plan) | impossible(Obstacle) | out_of_budget

// How far above the least total a plan's may be, as a percentage.
pub type Slack = progress.Slack

// No valid plan has a total arrival time below `floor`, even one that reroutes a kept mover. The
// plan is close enough if its own total is within the slack of that. It's known best only if no
// valid plan that has the kept paths has a smaller total. If it's neither, the budget ran out.
pub data RatedPlan { plan: Plan, floor: Int, is_close_enough: Bool, is_known_best: Bool }

// Unlike an Outcome's, this plan needn't have the least total. `:out_of_budget` means that there's
// no valid plan to give yet.
pub type SlackOutcome = found(RatedPlan) | impossible(Obstacle) | out_of_budget

pub const default_budget = 20_000_000

// Finds a valid plan with the least total arrival time, in at most `budget` steps of work. The same
// problem and budget always give the same outcome.
pub fn plan(problem: Problem, budget: Size = default_budget) -> Outcome fails InvalidProblem {
  claim terminates
  claim succeeds == is_well_formed(problem)
  claim if succeeds and result is :planned(made) { is_valid_plan(problem, made.paths) }

  // Whatever `is_valid_plan` says, movers that go where the plan tells them never touch.
  claim if succeeds and result is :planned(made) { keeps_apart(made, problem.movers.size) }

  // No valid plan has a smaller total.
  claim if succeeds and result is :planned(made) { is_least(problem, made.paths) }

  // An obstacle is real, and a problem that has a plan is never called impossible.
  claim if succeeds and result is :impossible(obstacle) {
    planner.is_real_obstacle(problem, obstacle)
  }

  claim every paths: List<List<Int>> {
    if succeeds and is_valid_plan(problem, paths) { result is not :impossible(_) }
  } by {
    if succeeds and result is :impossible(obstacle) {
      valid_for_any(problem, paths, obstacle.movers())
    }
  }

  // Running out of budget is reported as just that, and nothing else is.
  claim if succeeds { (result is :out_of_budget) == has_run_out() }

  // All the work is charged to one budget, which is the caller's.
  claim Budget.new.calls.size <= 1
  claim before Budget.new(steps) { steps == budget }

  problem.validate()
  plan_within(problem, budget) catch OutOfBudget(_) { :out_of_budget }
}

fn plan_within(problem: Problem, steps: Size) -> Outcome {
  claim if succeeds and result is :planned(made) { is_least(problem, made.paths) }

  var budget = Budget.new(steps)
  made = match planner.search(problem, edit budget) {
    :paths(paths) => output.from_paths(paths, edit budget)
    :impossible(obstacle) => return :impossible(obstacle)
  }

  check_own_plan(problem, made)
  prove every rival: List<List<Int>> {
    if is_valid_plan(problem, rival) { total_arrival(made.paths) <= total_arrival(rival) }
  } by {
    trimming_keeps_valid(problem, rival)
    prove total_arrival(made.paths) <= total_duration(trimmed(rival))
  }

  :planned(made)
}

// The searches aren't proved to keep the rules, so their answers go through the checker.
fn check_own_plan(problem: Problem, made: Plan) {
  claim is_valid_plan(problem, made.paths)

  if checker.find_fault(problem, made.paths) is some(fault) {
    panic("the search made an invalid plan: {fault}")
  }
}

// Finds a valid plan whose total arrival time is at most `slack` percent above the least, or else
// the best that it can in `budget` steps of work. A starting plan is in the form that `find_fault`
// takes. The call fails with its fault if it has one, and otherwise never gives a slower plan.
// The movers whose indexes are in `kept_movers` stay on their paths from the starting plan.
pub fn plan_with_slack(
  problem: Problem,
  slack: Slack,
  budget: Size = default_budget,
  starting_plan: [List<Int>]? = none,
  kept_movers: [Int] = [],
) -> SlackOutcome fails InvalidProblem | InvalidKeptMovers | Fault {
  // Refusals. It fails just for a mistake, and names the first that there is.
  spec may_keep = can_keep(problem, kept_movers, starting_plan is not none)
  claim (fails InvalidProblem) == not is_well_formed(problem)
  claim (fails InvalidKeptMovers) == (is_well_formed(problem) and not may_keep)
  claim if is_well_formed(problem) and may_keep {
    fails == (starting_plan is some(paths) and not is_valid_plan(problem, paths))
  }

  claim if fails Fault(fault) {
    starting_plan is some(paths)
      and checker.is_real_fault(problem, paths, fault)
      and checker.is_first_fault(problem, paths, fault)
  }

  // Obstacles. They're real, and a problem that has a plan is never called impossible.
  claim if succeeds and result is :impossible(obstacle) {
    planner.is_real_obstacle(problem, obstacle)
  }

  claim every paths: List<List<Int>> {
    if succeeds and is_valid_plan(problem, paths) { result is not :impossible(_) }
  } by {
    if succeeds and result is :impossible(obstacle) {
      valid_for_any(problem, paths, obstacle.movers())
    }
  }

  // The plan and its mark. Whatever the floor is, a marked plan is within the slack of any other.
  spec answer = if succeeds and result is :found(rated) { some(rated) } else { none }
  spec total = if answer is some(rated) { total_arrival(rated.plan.paths) } else { 0 }
  claim if answer is some(rated) {
    is_valid_plan(problem, rated.plan.paths) and keeps_apart(rated.plan, problem.movers.size)
  }

  claim if answer is some(rated) { is_floor(problem, rated.floor) }
  claim if answer is some(rated) {
    rated.is_close_enough == (100 * total <= (100 + slack) * rated.floor)
  }

  claim every rival: List<List<Int>> {
    if answer is some(rated) and rated.is_close_enough and is_valid_plan(problem, rival) {
      100 * total <= (100 + slack) * total_arrival(rival)
    }
  }

  // The starting plan. It's never lost or made slower, if the budget covers writing it out. A kept
  // mover follows it at every tick, and nobody else is sent to its node, even after it has parked.
  claim if succeeds and starting_plan is some(paths) and covers(budget, paths) {
    result is :found(_) and total <= total_arrival(paths)
  }

  claim if answer is some(rated) and starting_plan is some(paths) {
    keeps_routes(rated.plan.paths, paths, kept_movers)
  }

  claim if answer is some(rated) and starting_plan is some(paths) {
    every sent in kept_movers { gives_way_to(rated.plan, sent, paths[sent]) }
  }

  // Known best. It's always said at the floor, and only if the kept paths allow no smaller total.
  // With nobody kept, a user who stops at that word never misses a quicker plan of any kind.
  claim if answer is some(rated) and total == rated.floor { rated.is_known_best }
  claim if answer is some(rated) and rated.is_known_best and starting_plan is some(paths) {
    is_least_keeping(problem, total, paths, kept_movers)
  }

  claim if answer is some(rated) and rated.is_known_best and kept_movers.is_empty() {
    is_least(problem, rated.plan.paths)
  }

  // The budget. There's only the caller's, and an answer falls short only if the search ran out.
  claim terminates
  claim Budget.new.calls.size <= 1
  claim before Budget.new(steps) { steps == budget }
  claim if succeeds and falls_short(result, slack, kept_movers) {
    search_within failed OutOfBudget {}
  }

  check_request(problem, starting_plan, kept_movers)
  var so_far = Progress.new(slack, kept_from(problem, starting_plan, kept_movers))
  obstacle = search_within(problem, budget, starting_plan, edit so_far) catch OutOfBudget(_) {
    none
  }

  if obstacle is some(found) { return :impossible(found) }
  if so_far.best is none { return :out_of_budget }
  :found(rate_best(problem, so_far))
}

// Fails at a request's first mistake, which takes no budget.
fn check_request(problem: Problem, starting_plan: [List<Int>]?, kept_movers: [Int]) {
  problem.validate()
  problem.validate_kept(kept_movers, starting_plan is not none)
  if starting_plan is some(paths) and checker.find_fault(problem, paths) is some(fault) {
    fail fault
  }
}

fn kept_from(problem: Problem, starting_plan: [List<Int>]?, kept_movers: [Int]) -> Kept {
  claim if starting_plan is none or kept_movers.is_empty() { result.count() == 0 }

  paths = starting_plan else return Kept.nobody(problem.movers.size)
  Kept.new(paths, kept_movers)
}

fn search_within(
  problem: Problem,
  steps: Size,
  starting_plan: [List<Int>]?,
  edit so_far: Progress,
) -> Obstacle? {
  proved require so_far.best is none
    and so_far.paid_ticks == 0
    and so_far.floor == so_far.free_floor == 0
  proved require so_far.kept.paths.size == problem.movers.size
  proved require if starting_plan is some(paths) { so_far.kept.is_kept_by(paths) }
  claim so_far.slack == old so_far.slack and identical(so_far.kept, old so_far.kept)
  claim so_far.has_true_floors(problem)
  claim if succeeds and result is some(obstacle) { planner.is_real_obstacle(problem, obstacle) }
  claim if succeeds and result is none { so_far.is_done() }
  claim if succeeds and result is none and so_far.kept.count() == 0 {
    is_close_enough(so_far.total, so_far.floor, so_far.slack)
  }

  claim if starting_plan is some(paths) and covers(steps, paths) {
    so_far.best is not none and so_far.total <= total_arrival(paths)
  }

  prove is_floor(problem, 0)
  proof zero_is_free_floor(problem, so_far.kept)
  var budget = Budget.new(steps)
  if starting_plan is some(paths) {
    free_plan = so_far.kept.free_movers.map(mover => Itinerary.of(paths[mover]))
    proof total_splits(so_far.kept, paths)
    prove every index, path in paths_of(free_plan) {
      path.size == arrival_of(so_far.kept.free_part(paths)[index]) + 1
    }

    prove total_duration(paths_of(free_plan)) == total_arrival(so_far.kept.free_part(paths))
    so_far.offer(free_plan, edit budget)
  }

  slack_search.search(problem, edit so_far, edit budget)
}

// Writes out the best plan, with the kept movers' paths, and compares its total with the floors.
fn rate_best(problem: Problem, so_far: Progress) -> RatedPlan {
  proved require so_far.has_true_floors(problem)
  claim total_arrival(result.plan.paths) <= so_far.total
  claim every rival: List<List<Int>> {
    if result.is_known_best and is_valid_plan(problem, rival) and so_far.kept.is_kept_by(rival) {
      total_arrival(result.plan.paths) <= total_arrival(rival)
    }
  }

  claim if so_far.is_done() { result.is_close_enough or result.is_known_best }

  best = so_far.best else panic("there's a plan to rate")
  free_paths = best.map(itinerary => itinerary.nodes())
  prove free_paths == paths_of(best)
  made = output.from_paid_paths(so_far.kept.joined_with(free_paths))
  check_own_plan(problem, made)
  total = made.total_arrival_time()
  RatedPlan {
    plan: made,
    floor: Int(so_far.floor),
    is_close_enough: is_close_enough(total, so_far.floor, so_far.slack),
    is_known_best: so_far.is_known_best(total),
  }
}

// Checks a plan that was made elsewhere. It returns none if the plan is valid, even if a quicker
// one exists. `paths[mover][tick]` is a node, and a mover stays on its last node for good, so the
// paths may differ in length.
pub fn find_fault(problem: Problem, paths: [List<Int>]) -> Fault? fails InvalidProblem {
  claim terminates
  claim succeeds == is_well_formed(problem)
  claim if succeeds { (result is none) == is_valid_plan(problem, paths) }
  claim if succeeds and result is some(fault) { checker.is_real_fault(problem, paths, fault) }
  claim if succeeds and result is some(fault) { checker.is_first_fault(problem, paths, fault) }

  problem.validate()
  checker.find_fault(problem, paths)
}

spec fn keeps_apart(made: Plan, mover_count: Size) -> Bool {
  made.paths.size == mover_count and every a in 0..mover_count {
    every b in 0..mover_count {
      every tick in 0..1 << 56 {
        a == b
          or (made.position(a, tick) != made.position(b, tick)
            and (made.position(a, tick), made.position(a, tick + 1))
              != (made.position(b, tick + 1), made.position(b, tick)))
      }
    }
  }
}

spec fn gives_way_to(made: Plan, mover: Int, route: [Int]) -> Bool {
  every other in 0..made.paths.size {
    every tick in 0..1 << 56 {
      other == mover or made.position(other, tick) != clash.node_at(route, tick)
    }
  }
}

spec fn is_least(problem: Problem, paths: [List<Int>]) -> Bool {
  every rival: List<List<Int>> {
    if is_valid_plan(problem, rival) { total_arrival(paths) <= total_arrival(rival) }
  }
}

// Whether no valid plan that keeps some movers to a starting plan has a total below this.
spec fn is_least_keeping(problem: Problem, total: Int, start: [List<Int>], movers: [Int]) -> Bool {
  every rival: List<List<Int>> {
    if is_valid_plan(problem, rival) and keeps_routes(rival, start, movers) {
      total <= total_arrival(rival)
    }
  }
}

// Whether an answer is less than a finished search gives. A plan may go without its mark only if
// some movers are kept and it's known best, and a marked one has to be known best if it had no
// slack.
spec fn falls_short(outcome: SlackOutcome, slack: Int, kept_movers: [Int]) -> Bool {
  match outcome {
    :found(rated) if rated.is_close_enough => slack == 0 and not rated.is_known_best
    :found(rated) => kept_movers.is_empty() or not rated.is_known_best
    :impossible(_) => false
    :out_of_budget => true
  }
}

// Whether a budget has a step for each mover at each tick, up to a plan's last arrival.
spec fn covers(budget: Int, paths: [List<Int>]) -> Bool {
  every path in paths { paths.size * (arrival_of(path) + 1) <= budget }
}
