// Ways for tests to read the answers of `plan_with_slack`.

import routes { SlackOutcome }

// An answer's total, floor and mark.
pub fn rating(outcome: SlackOutcome) -> (Int, Int, Bool) {
  :found(rated) = outcome else panic("expected a plan")
  (rated.plan.total_arrival_time(), rated.floor, rated.is_close_enough)
}

pub fn is_known_best(outcome: SlackOutcome) -> Bool {
  outcome is :found(rated) and rated.is_known_best
}

// An answer's paths, each up to its arrival.
pub fn paths_in(outcome: SlackOutcome) -> List<List<Int>> {
  :found(rated) = outcome else panic("expected a plan")
  plan = rated.plan
  List.filled_by(plan.paths.size, mover => copy plan.paths[mover][..plan.arrival_time(mover) + 1])
}

// Compares positions until after both plans have ended.
pub fn expect_kept(outcome: SlackOutcome, start: [List<Int>], kept: [Int]) {
  :found(rated) = outcome else panic("expected a plan")
  for mover in kept {
    path = start[mover]
    for tick in 0..=path.size + rated.plan.last_tick() {
      expect rated.plan.position(mover, tick) == path[min(tick, path.size - 1)]
    }
  }
}
