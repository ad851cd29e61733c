// The whole search for a plan that's close enough. Two searches take turns, which double in length.
// A draft soon comes to a valid plan, but can't show that it's the best. The planner starts afresh
// at each turn, and settles the problem once a turn is long enough.

import ../problem { Problem }
import ../rules { are_stuck, is_floor, total_duration }
import ./budget { Budget }
import ./draft { Draft }
import ./itinerary { Itinerary, longest_of, total_of }
import ./kept { floor_carries_over, zero_is_free_floor }
import ./layout { Layout }
import ./planner { Answer, Obstacle, is_real_obstacle }
import ./progress { Progress, is_close_enough }
import ./setup { Setup, set_out }
import ./timetable { forever }

// One round of both searches. The planner gets `length` steps.
type Turn { length: Int, is_first: Bool }

fn Turn.next(self) -> Turn { Turn { length: 2 * @length, is_first: false } }

fn Turn.drafts_steps(self) -> Int { @length + @length / 2 }

// The latest arrival that mending may choose. Without one, a mover might avoid a clash by a wait
// that no budget could write out. This adds at most half the turn's length to writing out.
fn Turn.horizon(self, alone: [Itinerary]) -> Int {
  longest_of(alone) - 1 + @length / 2 / max(alone.size, 1)
}

// A new draft would repeat the last one's choices if it had the same seed. Any number would do that
// differs from turn to turn, and doesn't depend on how much budget is left.
fn Turn.seed(self) -> Int { @length }

// Lining up makes a slower plan where there's room to go round, and one turn is enough there.
fn Turn.lines_up(self) -> Bool { not @is_first }

// Works until `progress` is done, or returns why there's no plan. If it runs out of budget,
// `progress` still has what it found. The problem has to be valid.
//
// If nobody is kept, this takes at most ten times the steps of `planner.search`. If that takes n,
// the last turn is under 2n. So the draft's turns come to under 6n, the planner's earlier ones to
// under 2n and its last to n, and the draft's horizon adds under n to the cost of writing out.
pub fn search(problem: Problem, edit progress: Progress, edit budget: Budget) -> Obstacle? {
  proved require progress.floor == progress.free_floor == 0
    and progress.kept.paths.size == problem.movers.size
  claim progress.is_as_good_as(old progress)
  claim progress.has_true_floors(problem)
  claim if succeeds and result is some(obstacle) { is_real_obstacle(problem, obstacle) }
  claim if succeeds and result is none { progress.is_done() }
  claim if succeeds and result is none and progress.kept.count() == 0 {
    is_close_enough(progress.total, progress.floor, progress.slack)
  }

  prove is_floor(problem, 0)
  proof zero_is_free_floor(problem, progress.kept)
  prove if progress.kept.count() == 0 { progress.kept.total == 0 }
  if planner.find_twins(problem) is some(obstacle) { return obstacle }

  spent_before = budget.spent
  var setup = match take set_out(Layout.new(problem, edit budget), edit budget) {
    :ready(ready) => ready
    :impossible(obstacle) => return obstacle
  }

  progress.raise_floor(total_of(setup.alone))
  if progress.is_done() { return none }
  if progress.kept.count() > 0 {
    // In any plan that's no slower, the free movers have all parked by the tick of their total.
    // From then on they're where the starting plan has them, which is in no kept mover's way.
    last_tick = progress.total - progress.kept.total
    setup = setup.around(progress.kept, last_tick, problem.closures, edit budget)
    record_floor(problem, setup, total_of(setup.alone), edit progress)
  }

  // The first turn is as long as setting out took, whatever a starting plan cost.
  first_turn = Turn { length: max(budget.spent - spent_before, 1), is_first: true }
  answer = try take_turns(edit setup, first_turn, edit progress, edit budget)
  match take answer {
    :paths(paths) => finish_with(problem, setup, paths, edit progress, edit budget)
    :impossible(obstacle) if progress.kept.count() == 0 => return obstacle
    :impossible(_) => panic("the starting plan gets them all past one another")
  }

  none
}

// Returns paths with the least total, or why there are none. Returns none if a draft will do.
fn take_turns(
  edit setup: Setup,
  first_turn: Turn,
  edit progress: Progress,
  edit budget: Budget,
) -> Answer? {
  proved require first_turn.length > 0
  spec problem = (old setup).layout.problem
  claim setup.layout.problem == problem
  claim progress.is_as_good_as(old progress) and progress.has_floors_of(old progress)
  claim if succeeds and result is none { progress.is_done() }
  claim if succeeds and result is some(:impossible(obstacle)) {
    is_real_obstacle(problem, obstacle)
  }

  claim if succeeds and result is some(:paths(paths)) { is_floor(problem, total_duration(paths)) }

  var turn = first_turn
  while not progress.is_done() {
    invariant turn.length > 0 and setup.layout.problem == problem
    invariant progress.is_as_good_as(old progress) and progress.has_floors_of(old progress)
    decreases budget.steps_left()

    if take_drafts_turn(setup, turn, edit progress, edit budget) is some(stuck) {
      return :impossible(:deadlock(stuck))
    }

    if progress.is_done() { break }
    answer = budget.within(turn.length, portion => setup.search(edit portion))
    if answer is not none { return answer }
    turn = turn.next()
  }

  none
}

// Mends a draft if there's no plan yet, and improves the best one with the steps that are left.
// Returns some movers if it finds that they're stuck.
fn take_drafts_turn(
  setup: Setup,
  turn: Turn,
  edit progress: Progress,
  edit budget: Budget,
) -> List<Int>? {
  claim progress.is_as_good_as(old progress) and progress.has_floors_of(old progress)
  claim if succeeds { budget.has_paid(old budget, 0) }
  claim if succeeds and result is some(movers) { are_stuck(setup.layout.problem, movers) }

  end = budget.spent + turn.drafts_steps()
  if progress.best is none {
    horizon = turn.horizon(setup.alone)
    mended = budget.within(turn.drafts_steps(), portion => {
      var draft = Draft.new(setup.layout, setup.alone, setup.alone, turn.seed(), edit portion)
      if turn.lines_up() { draft.line_up(horizon, edit portion) }
      draft.mend(horizon, edit portion)
    })

    match take (try mended) {
      :plan(plan) => progress.offer(plan, edit budget)
      :stuck(movers) => return movers
    }
  }

  if progress.is_done() or budget.spent >= end { return none }
  _ = budget.within(end - budget.spent, portion => {
    best = progress.best else panic("there's a plan by now")
    var draft = Draft.new(setup.layout, setup.alone, best, turn.seed(), edit portion)
    if turn.lines_up() {
      draft.line_up(forever, edit portion)
      draft.offer(edit progress, edit portion)
    }

    draft.improve(edit progress, edit portion)
  })

  none
}

// Takes the planner's paths, whose total is the least that there is.
fn finish_with(
  problem: Problem,
  setup: Setup,
  paths: [List<Int>],
  edit progress: Progress,
  edit budget: Budget,
) {
  proved require setup.is_for(problem, progress.kept) and progress.has_true_floors(problem)
  proved require is_floor(setup.layout.problem, total_duration(paths))
  claim progress.is_as_good_as(old progress) and progress.has_true_floors(problem)
  claim if succeeds { progress.is_done() }
  claim if succeeds and progress.kept.count() == 0 { progress.total <= progress.floor }
  claim if progress.kept.count() > 0 { progress.floor == old progress.floor }

  quickest = paths.map(path => Itinerary.of(path))
  progress.offer(quickest, edit budget)
  record_floor(problem, setup, total_of(quickest), edit progress)
}

// Records that no plan for a setup's movers has a total below this. If some movers are kept, that
// says nothing of plans that reroute them, so it only raises the free movers' floor.
fn record_floor(problem: Problem, setup: Setup, floor: i128, edit progress: Progress) {
  proved require setup.is_for(problem, progress.kept) and is_floor(setup.layout.problem, floor)
  proved require progress.has_true_floors(problem)
  claim progress.has_true_floors(problem)
  claim if progress.kept.count() > 0 { progress.floor == old progress.floor }

  if progress.kept.count() == 0 {
    progress.raise_floor(floor)
  } else {
    proof floor_carries_over(problem, setup.layout.problem, progress.kept, floor)
    progress.raise_free_floor(floor)
  }
}
