// The whole search for a plan that's close enough. Two searches take turns, which double in length.
// A draft soon comes to a valid plan, but can't show that it's the best. The planner starts afresh
// at each turn, and settles the problem once a turn is long enough.

import ../problem { Problem }
import ../rules { are_stuck, is_floor, is_valid_plan, sizes_give_floor, valid_for_any }
import ./budget { Budget }
import ./draft { Draft }
import ./fleet { Fleet }
import ./itinerary { Itinerary, longest_of, total_of }
import ./layout { Layout }
import ./planner { Obstacle, is_real_obstacle }
import ./progress { Progress }

// Works until `progress` is done, or returns why there's no plan. If it runs out of budget,
// `progress` still has what it found. The problem has to be valid.
//
// If nobody is kept, this takes at most ten times the steps of `planner.search`. If that takes n,
// the last turn is under 2n. So the draft's turns come to under 6n, the planner's earlier ones to
// under 2n and its last to n, and the draft's horizon adds under n to the cost of writing out.
pub fn search(problem: Problem, edit progress: Progress, edit budget: Budget) -> Obstacle? {
  claim progress.is_as_good_as(old progress)
  claim if is_floor(problem, old progress.floor) { is_floor(problem, progress.floor) }
  claim if succeeds and result is some(obstacle) { is_real_obstacle(problem, obstacle) }
  claim if succeeds and result is none { progress.is_done() }

  if planner.find_twins(problem) is some(obstacle) { return obstacle }
  spent_at_start = budget.spent
  layout = Layout.new(problem, edit budget)
  var fleet = Fleet.new(layout)
  if planner.plan_alone(edit fleet, edit budget) is some(obstacle) { return obstacle }
  alone = copy fleet.traffic.itineraries
  floor = total_of(alone)
  prove every rival: List<List<Int>> {
    if is_valid_plan(problem, rival) { floor + problem.movers.size <= rival.sum(path => path.size) }
  } by {
    valid_for_any(problem, rival, range_list(0, problem.movers.size))
    prove fleet.paths().size == rival.size
    prove every mover in 0..rival.size { fleet.paths()[mover].size <= rival[mover].size }
  }

  proof sizes_give_floor(problem, floor)
  progress.raise_floor(floor)

  if progress.kept.count() > 0 {
    if not progress.is_done() {
      search_around_kept(problem, layout, spent_at_start, edit progress, edit budget)
    }

    return none
  }

  // Everyone is free, so a floor for the free movers is one for every plan.
  obstacle = take_turns(layout, alone, spent_at_start, edit progress, edit budget)
  progress.raise_floor(progress.free_floor)
  obstacle
}

// Searches a smaller problem, which has only the free movers, and closures where the kept ones go.
// Its least total says nothing of plans that reroute a kept mover, so it never raises the floor.
fn search_around_kept(
  problem: Problem,
  take whole: Layout,
  spent_at_start: Int,
  edit progress: Progress,
  edit budget: Budget,
) {
  closures = progress.kept.closures(edit budget) + problem.closures
  layout = whole.narrowed(progress.kept.free_movers, closures, edit budget)
  var fleet = Fleet.new(layout)
  obstacle = planner.plan_alone(edit fleet, edit budget)
    else take_turns(layout, fleet.traffic.itineraries, spent_at_start, edit progress, edit budget)
  if obstacle is not none {
    panic("the starting plan gets the free movers past the kept ones")
  }
}

// The layout has the free movers, and `alone` has the quickest path for each of them.
fn take_turns(
  layout: Layout,
  alone: [Itinerary],
  spent_at_start: Int,
  edit progress: Progress,
  edit budget: Budget,
) -> Obstacle? {
  progress.raise_free_floor(total_of(alone))

  // The first turn is as long as setting out took, whatever a starting plan cost.
  var turn = max(budget.spent - spent_at_start, 1)
  while not progress.is_done() {
    invariant turn > 0 and progress.is_as_good_as(old progress)
    invariant if is_floor(layout.problem, old progress.free_floor) {
      is_floor(layout.problem, progress.free_floor)
    }

    decreases budget.steps_left()

    if take_drafts_turn(layout, alone, turn, edit progress, edit budget) is some(stuck) {
      return :deadlock(stuck)
    }

    if progress.is_done() { break }
    match budget.within(turn, portion => planner.search_layout(layout, edit portion)) {
      some(:impossible(obstacle)) => return obstacle
      some(:paths(paths)) => {
        proof sizes_give_floor(layout.problem, paths.sum(path => path.size) - paths.size)
        finish_with(paths, edit progress, edit budget)
        break
      }
      none => turn *= 2
    }
  }

  none
}

// Mends a draft if there's no plan yet, and improves the best one with the steps that are left.
// Returns some movers if it finds that they're stuck.
fn take_drafts_turn(
  layout: Layout,
  alone: [Itinerary],
  turn: Int,
  edit progress: Progress,
  edit budget: Budget,
) -> List<Int>? {
  claim progress.is_as_good_as(old progress) and progress.floor == old progress.floor
  claim if succeeds { budget.has_paid(old budget, 0) }
  claim if succeeds and result is some(movers) { are_stuck(layout.problem, movers) }

  steps = turn + turn / 2
  end = budget.spent + steps
  if progress.best is none {
    // Without a horizon, a mover might avoid a clash by a wait that no budget could write out.
    horizon = longest_of(alone) - 1 + turn / 2 / max(alone.size, 1)
    mended = budget.within(steps, portion => {
      var draft = Draft.new(layout, alone, alone, turn, edit portion)
      draft.mend(horizon, edit portion)
    })

    match take (try mended) {
      :plan(plan) => progress.offer(plan, edit budget)
      :stuck(movers) => return movers
    }
  }

  if progress.is_done() or budget.spent >= end { return none }
  _ = budget.within(end - budget.spent, portion => {
    best = progress.best else panic("there's a plan by now")
    var draft = Draft.new(layout, alone, best, turn, edit portion)
    draft.improve(edit progress, edit portion)
  })

  none
}

// Takes the planner's paths, whose total is the least that there is.
fn finish_with(paths: [List<Int>], edit progress: Progress, edit budget: Budget) {
  claim progress.is_as_good_as(old progress)
  claim progress.free_floor
    <= max(old progress.free_floor, paths.sum(path => path.size) - paths.size)
  claim if succeeds { progress.is_done() }

  quickest = paths.map(path => Itinerary.of(path))
  progress.offer(quickest, edit budget)
  progress.raise_free_floor(total_of(quickest))
}
