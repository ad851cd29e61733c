// The paths of a starting plan that mustn't change. The search never has them, and only plans the
// other movers, which are called free. To those, a kept mover is a closure wherever it goes.

import ../problem { Closure }
import ./budget { Budget }
import ./itinerary { arrival_in }

pub type Kept {
  pub readonly paths: List<List<Int>>,  // For each mover, until it arrives. A free one's is empty.
  pub readonly free_movers: List<Int>,
  pub readonly total: i128,      // The sum of the kept movers' arrivals.
  pub readonly tick_count: Int,  // The longest kept path's.
}

// Making a move's two closures and listing them takes about as much memory as this many steps.
const steps_per_move = 12

pub fn Kept.nobody(mover_count: Size) -> Kept { from_paths(List.filled(mover_count, List<Int>())) }

// The movers may be in any order, and may repeat.
pub fn Kept.new(plan: [List<Int>], movers: [Int]) -> Kept {
  var paths = List.filled(plan.size, List<Int>())
  for mover in movers {
    if paths[mover].is_empty() { paths[mover] = plan[mover][..arrival_in(plan[mover]) + 1] }
  }

  from_paths(paths)
}

fn from_paths(take paths: List<List<Int>>) -> Kept {
  everyone = List.filled_by(paths.size, mover => Int(mover))
  free_movers = everyone.filter(mover => paths[mover].is_empty())
  total = paths.sum(path => i128(path.size)) - (paths.size - free_movers.size)
  tick_count = paths.map(path => path.size).max() else 0
  Kept { paths, free_movers, total, tick_count }
}

pub fn Kept.count(self) -> Int { @paths.size - @free_movers.size }

// A free mover keeps out of these exactly if it never clashes with a kept one.
pub fn Kept.closures(self, edit budget: Budget) -> List<Closure> {
  var closures = List<Closure>()
  for path in @paths {
    if not path.is_empty() { close_path(path, edit closures, edit budget) }
  }

  closures
}

// Closes each node for as long as the mover is there, and the way back as it crosses each edge.
fn close_path(path: [Int], edit closures: List<Closure>, edit budget: Budget) {
  var since: Size = 0
  for tick in 0..path.size - 1 {
    (here, next) = (path[tick], path[tick + 1])
    if here == next { continue }
    budget.spend(steps_per_move)
    closures.push(Closure { place: :node(here), from: since, until: tick + 1 })
    closures.push(Closure { place: :direction(next, here), from: tick, until: tick + 1 })
    since = tick + 1
  }

  closures.push(Closure { place: :node(path[path.size - 1]), from: since })
}

// Everyone's paths, given those of the free movers.
pub fn Kept.joined_with(self, take free_paths: List<List<Int>>) -> List<List<Int>> {
  var paths = copy @paths
  for index, path in take free_paths { paths[@free_movers[index]] = path }
  paths
}
