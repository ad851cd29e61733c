// Ways for tests to read plans, and the answers of `plan_with_slack`.

import routes { RatedPlan, SlackOutcome }

// A RatedPlan, with its total in place of its plan.
pub data Rating { total: Int, floor: Int, is_close_enough: Bool, is_known_best: Bool }

pub fn rating(outcome: SlackOutcome) -> Rating {
  :found(rated) = outcome else panic("expected a plan")
  RatedPlan { plan, floor, is_close_enough, is_known_best } = rated
  Rating { total: plan.total_arrival_time(), floor, is_close_enough, is_known_best }
}

// The rating of a plan whose total is its floor.
pub fn at_floor(total: Int) -> Rating {
  Rating { total, floor: total, is_close_enough: true, is_known_best: true }
}

// An answer's paths, each up to its arrival.
pub fn paths_in(outcome: SlackOutcome) -> List<List<Int>> {
  :found(rated) = outcome else panic("expected a plan")
  plan = rated.plan
  List.filled_by(plan.paths.size, mover => copy plan.paths[mover][..plan.arrival_time(mover) + 1])
}

// The total of paths that each end on arrival. Tests can't run the spec function of this name.
pub fn total_duration(paths: [List<Int>]) -> Int { paths.sum(path => path.size - 1) }

// Compares positions until after both plans have ended.
pub fn expect_kept(outcome: SlackOutcome, start: [List<Int>], kept: [Int]) {
  :found(rated) = outcome else panic("expected a plan")
  for mover in kept {
    path = start[mover]
    for tick in 0..=path.size + rated.plan.last_tick() {
      expect rated.plan.position(mover, tick) == path[min(tick, path.size - 1)]
    }
  }
}
