// The whole search for a plan that's close enough.

import ../problem { Problem }
import ./budget { Budget }
import ./fleet { Fleet }
import ./itinerary { Itinerary, total_of }
import ./layout { Layout }
import ./planner { Obstacle }
import ./progress { Progress }

// Works until it has a plan that's close enough, or returns why there's none. If it runs out of
// budget, `progress` still has what it found. The problem has to be valid.
pub fn search(problem: Problem, edit progress: Progress, edit budget: Budget) -> Obstacle? {
  if planner.find_twins(problem) is some(obstacle) { return obstacle }
  layout = Layout.new(problem, edit budget)
  var alone = Fleet.new(layout)
  if planner.plan_alone(edit alone, edit budget) is some(obstacle) { return obstacle }
  progress.raise_floor(alone.total())
  if progress.is_done() { return none }

  match planner.search_layout(layout, edit budget) {
    :impossible(obstacle) => obstacle
    :paths(paths) => {
      quickest = paths.map(path => Itinerary.of(path))
      progress.offer(quickest, edit budget)
      progress.raise_floor(total_of(quickest))
      none
    }
  }
}
