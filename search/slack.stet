// The whole search for a plan that's close enough. Two searches take turns, which double in length.
// A draft soon comes to a valid plan, but can't show that it's the best. The planner starts afresh
// at each turn, and settles the problem once a turn is long enough.

part proofs/slack

import ../problem { Problem }
import ../rules { are_stuck, durations_give_floor, is_floor, is_valid_for, total_duration }
import ./budget { Budget }
import ./draft { Draft }
import ./fleet { Fleet }
import ./itinerary { Itinerary, longest_of, paths_of, total_of }
import ./kept { floor_carries_over, is_free_floor, zero_is_free_floor }
import ./layout { Layout }
import ./planner { Obstacle, is_real_obstacle }
import ./progress { Progress, is_close_enough }
import ./reservations { Reservations }
import ./timetable { forever }
import ./totals { size_of }

// One round of both searches. The planner gets `length` steps.
type Turn { length: Int, is_first: Bool }

fn Turn.next(self) -> Turn { Turn { length: 2 * @length, is_first: false } }

fn Turn.drafts_steps(self) -> Int { @length + @length / 2 }

// The latest arrival that mending may choose. Without one, a mover might avoid a clash by a wait
// that no budget could write out. This adds at most half the turn's length to writing out.
fn Turn.horizon(self, alone: [Itinerary]) -> Int {
  longest_of(alone) - 1 + @length / 2 / max(alone.size, 1)
}

// A new draft would repeat the last one's choices if it had the same seed. Any number would do that
// differs from turn to turn, and doesn't depend on how much budget is left.
fn Turn.seed(self) -> Int { @length }

// Lining up makes a slower plan where there's room to go round, and one turn is enough there.
fn Turn.lines_up(self) -> Bool { not @is_first }

// Works until `progress` is done, or returns why there's no plan. If it runs out of budget,
// `progress` still has what it found. The problem has to be valid.
//
// If nobody is kept, this takes at most ten times the steps of `planner.search`. If that takes n,
// the last turn is under 2n. So the draft's turns come to under 6n, the planner's earlier ones to
// under 2n and its last to n, and the draft's horizon adds under n to the cost of writing out.
pub fn search(problem: Problem, edit progress: Progress, edit budget: Budget) -> Obstacle? {
  proved require progress.floor == progress.free_floor == 0
    and progress.kept.paths.size == problem.movers.size
  claim progress.is_as_good_as(old progress)
  claim is_floor(problem, progress.floor)
    and is_free_floor(problem, progress.kept, progress.free_floor)
  claim if succeeds and result is some(obstacle) { is_real_obstacle(problem, obstacle) }
  claim if succeeds and result is none { progress.is_done() }
  claim if succeeds and result is none and progress.kept.count() == 0 {
    is_close_enough(progress.total, progress.floor, progress.slack)
  }

  prove is_floor(problem, 0)
  proof zero_is_free_floor(problem, progress.kept)
  if planner.find_twins(problem) is some(obstacle) { return obstacle }
  spent_at_start = budget.spent
  layout = Layout.new(problem, edit budget)
  var fleet = Fleet.new(layout)
  if planner.plan_alone(edit fleet, edit budget) is some(obstacle) { return obstacle }
  alone = copy fleet.traffic.itineraries
  proof alone_gives_floor(problem, alone)
  progress.raise_floor(total_of(alone))

  if progress.kept.count() > 0 {
    if not progress.is_done() {
      search_around_kept(problem, layout, alone, spent_at_start, edit progress, edit budget)
    }

    return none
  }

  // Everyone is free, so a floor for the free movers is one for every plan.
  prove every path in progress.kept.paths { path.size == 0 }
  prove progress.kept.total == 0
  var reservations = Reservations.new(problem.closures, [])
  obstacle =
    take_turns(layout, edit reservations, alone, spent_at_start, edit progress, edit budget)
  progress.raise_floor(progress.free_floor)
  obstacle
}

// Searches a smaller problem, which has only the free movers, and closures where the kept ones go.
// Its least total says nothing of plans that reroute a kept mover, so it never raises the floor.
// `unhindered` has the path that each mover of the whole layout would take alone.
fn search_around_kept(
  problem: Problem,
  take whole: Layout,
  unhindered: [Itinerary],
  spent_at_start: Int,
  edit progress: Progress,
  edit budget: Budget,
) {
  proved require whole.problem == problem and progress.kept.paths.size == problem.movers.size
  proved require progress.free_floor == 0
  claim progress.is_as_good_as(old progress) and progress.floor == old progress.floor
  claim is_free_floor(problem, progress.kept, progress.free_floor)
  claim if succeeds { progress.is_done() }

  proof zero_is_free_floor(problem, progress.kept)

  // In any plan that's no slower, the free movers have all parked by the tick of their total. From
  // then on they're where the starting plan has them, which is in no kept mover's way.
  reserved = progress.kept.closures(progress.total - progress.kept.total, edit budget)
  layout = whole.narrowed(progress.kept.free_movers, reserved + problem.closures, edit budget)

  // A kept mover that's plainly in the way is heeded at once, since a jam may be harder without it.
  var reservations = Reservations.new(problem.closures, reserved)
  direct = progress.kept.free_movers.map(mover => unhindered[mover].write_out(edit budget))
  _ = reservations.heed_along(direct, layout.closures, edit budget)

  var fleet = Fleet.new(layout)
  if planner.plan_alone(edit fleet, edit budget) is not none {
    panic("the starting plan has a path for each")
  }

  alone = fleet.traffic.itineraries
  proof alone_gives_floor(layout.problem, alone)

  // The budget may run out with any floor.
  prove every floor: i128 {
    if is_floor(layout.problem, floor) { is_free_floor(problem, progress.kept, floor) }
  } by {
    floor_carries_over(problem, layout.problem, progress.kept, floor)
  }

  if take_turns(layout, edit reservations, alone, spent_at_start, edit progress, edit budget)
      is not none {
    panic("the starting plan gets them all past one another")
  }
}

// The layout has the free movers, and `alone` has the quickest path for each of them.
fn take_turns(
  layout: Layout,
  edit reservations: Reservations,
  alone: [Itinerary],
  spent_at_start: Int,
  edit progress: Progress,
  edit budget: Budget,
) -> Obstacle? {
  proved require progress.free_floor == 0
    and is_floor(layout.problem, total_duration(paths_of(alone)))
  proved require every closure in reservations.closures { layout.problem.closures.has(closure) }
  claim progress.is_as_good_as(old progress) and progress.floor == old progress.floor
  claim is_floor(layout.problem, progress.free_floor)
  claim if succeeds and result is some(obstacle) { is_real_obstacle(layout.problem, obstacle) }
  claim if succeeds and result is none { progress.is_done() }

  progress.raise_free_floor(total_of(alone))

  // The first turn is as long as setting out took, whatever a starting plan cost.
  var turn = Turn { length: max(budget.spent - spent_at_start, 1), is_first: true }
  while not progress.is_done() {
    invariant turn.length > 0 and progress.is_as_good_as(old progress)
    invariant progress.floor == old progress.floor and is_floor(layout.problem, progress.free_floor)
    decreases budget.steps_left()

    if take_drafts_turn(layout, alone, turn, edit progress, edit budget) is some(stuck) {
      return :deadlock(stuck)
    }

    if progress.is_done() { break }
    match budget.within(turn.length, portion => reservations.search(layout, edit portion)) {
      some(:impossible(obstacle)) => return obstacle
      some(:paths(paths)) => {
        proof durations_give_floor(layout.problem, total_duration(paths))
        finish_with(paths, edit progress, edit budget)
        break
      }
      none => turn = turn.next()
    }
  }

  none
}

// Mends a draft if there's no plan yet, and improves the best one with the steps that are left.
// Returns some movers if it finds that they're stuck.
fn take_drafts_turn(
  layout: Layout,
  alone: [Itinerary],
  turn: Turn,
  edit progress: Progress,
  edit budget: Budget,
) -> List<Int>? {
  claim progress.is_as_good_as(old progress) and progress.has_floors_of(old progress)
  claim if succeeds { budget.has_paid(old budget, 0) }
  claim if succeeds and result is some(movers) { are_stuck(layout.problem, movers) }

  end = budget.spent + turn.drafts_steps()
  if progress.best is none {
    horizon = turn.horizon(alone)
    mended = budget.within(turn.drafts_steps(), portion => {
      var draft = Draft.new(layout, alone, alone, turn.seed(), edit portion)
      if turn.lines_up() { draft.line_up(horizon, edit portion) }
      draft.mend(horizon, edit portion)
    })

    match take (try mended) {
      :plan(plan) => progress.offer(plan, edit budget)
      :stuck(movers) => return movers
    }
  }

  if progress.is_done() or budget.spent >= end { return none }
  _ = budget.within(end - budget.spent, portion => {
    best = progress.best else panic("there's a plan by now")
    var draft = Draft.new(layout, alone, best, turn.seed(), edit portion)
    if turn.lines_up() {
      draft.line_up(forever, edit portion)
      draft.offer(edit progress, edit portion)
    }

    draft.improve(edit progress, edit portion)
  })

  none
}

// Takes the planner's paths, whose total is the least that there is.
fn finish_with(paths: [List<Int>], edit progress: Progress, edit budget: Budget) {
  claim progress.is_as_good_as(old progress) and progress.floor == old progress.floor
  claim progress.free_floor <= max(old progress.free_floor, total_duration(paths))
  claim if succeeds { progress.is_done() }

  quickest = paths.map(path => Itinerary.of(path))
  progress.offer(quickest, edit budget)
  progress.raise_free_floor(total_of(quickest))
}
