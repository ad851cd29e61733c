// The movers that a search with slack has to plan, set out for a draft and the planner to share.

part proofs/setup

import ../problem { Closure, Problem }
import ../rules { durations_give_floor, is_floor, is_valid_for, total_duration }
import ./budget { Budget }
import ./fleet { Fleet }
import ./itinerary { Itinerary, paths_of }
import ./kept { Kept, is_free_problem }
import ./layout { Layout }
import ./planner { Answer, Obstacle, is_real_obstacle }
import ./reservations { Reservations }
import ./totals { size_of }

pub type Setup {
  pub readonly layout: Layout,
  pub readonly alone: List<Itinerary>,  // Each mover's quickest path.
  reservations: Reservations?,          // There are none unless some movers are kept.
}
  claim is_floor(@layout.problem, total_duration(paths_of(@alone)))
  claim if @reservations is some(reservations) {
    every closure in reservations.closures { @layout.problem.closures.has(closure) }
  }

pub type SettingOut = ready(Setup) | impossible(Obstacle)

// Plans each of a layout's movers alone. No two may share a start or a goal.
pub fn set_out(take layout: Layout, edit budget: Budget) -> SettingOut {
  spec problem = (old layout).problem
  claim if succeeds and result is :ready(setup) { setup.layout.problem == problem }
  claim if succeeds and result is :impossible(obstacle) { is_real_obstacle(problem, obstacle) }

  var fleet = Fleet.new(layout)
  if planner.plan_alone(edit fleet, edit budget) is some(obstacle) { return :impossible(obstacle) }
  alone = copy fleet.traffic.itineraries
  proof alone_gives_floor(problem, alone)
  :ready(Setup { layout, alone, reservations: none })
}

// Narrows a whole problem's setup to the free movers, with closures where the kept ones go until
// `last_tick`. `closures` are the problem's own. The free movers have to have a plan.
pub fn Setup.around(
  take self,
  kept: Kept,
  last_tick: i128,
  closures: [Closure],
  edit budget: Budget,
) -> Setup {
  spec whole = (old self).layout.problem
  proved require kept.paths.size == @layout.movers.size and closures == @layout.problem.closures
  claim if succeeds { is_free_problem(whole, result.layout.problem, kept) }

  Setup { layout, alone, .. } = take self
  reserved = kept.closures(last_tick, edit budget)
  narrow = layout.narrowed(kept.free_movers, reserved + closures, edit budget)

  // A kept mover that's plainly in the way is heeded at once, since a jam may be harder without it.
  var reservations = Reservations.new(closures, reserved)
  direct = kept.free_movers.map(mover => alone[mover].write_out(edit budget))
  _ = reservations.heed_along(direct, narrow.closures, edit budget)

  :ready(free) =
    take set_out(narrow, edit budget) else panic("the starting plan has a path for each")
  Setup { ..free, reservations }
}

// Runs the planner from the start.
pub fn Setup.search(edit self, edit budget: Budget) -> Answer {
  spec problem = (old self).layout.problem
  claim @layout.problem == problem
  claim if succeeds and result is :impossible(obstacle) { is_real_obstacle(problem, obstacle) }
  claim if succeeds and result is :paths(paths) { is_floor(problem, total_duration(paths)) }

  answer = if edit @reservations is some(reservations) {
    reservations.search(@layout, edit budget)
  } else {
    planner.search_layout(@layout, edit budget)
  }

  prove if answer is :paths(paths) { is_floor(problem, total_duration(paths)) } by {
    if answer is :paths(paths) { durations_give_floor(problem, total_duration(paths)) }
  }

  answer
}

// Whether this has just the movers of a problem that aren't kept.
pub spec fn Setup.is_for(self, problem: Problem, kept: Kept) -> Bool {
  if kept.count() == 0 {
    @layout.problem == problem
  } else {
    is_free_problem(problem, @layout.problem, kept)
  }
}
