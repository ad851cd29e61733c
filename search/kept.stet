// The paths of a starting plan that mustn't change. The search never has them, and only plans the
// other movers, which are called free. To those, a kept mover is a closure wherever it goes.

part proofs/kept

import ../clash { collide_at, node_at }
import ../problem { Closure, Problem }
import ../rules {
  arrival_of, is_floor, is_same_route, is_valid_path, is_valid_plan, keeps_routes, total_arrival,
  total_duration, trespasses,
}
import ./budget { Budget }
import ./itinerary { arrival_in }
import ./layout { all_movers, is_narrowed }

pub type Kept {
  pub readonly paths: List<List<Int>>,  // For each mover, until it arrives. A free one's is empty.
  pub readonly free_movers: List<Int>,
  pub readonly total: i128,      // The sum of the kept movers' arrivals.
  pub readonly tick_count: Int,  // The longest kept path's.
}
  claim @free_movers == range_list(0, @paths.size).filter(mover => @paths[mover].size == 0)
  claim @total == total_duration(@paths) + @free_movers.size  // An empty path counts as -1.
  claim @tick_count == (@paths.map(path => path.size).max() else 0)

// Making a move's two closures and listing them takes about as much memory as this many steps.
const steps_per_move = 12

pub fn Kept.nobody(mover_count: Size) -> Kept {
  from_trimmed(List.filled(mover_count, List<Int>()))
}

// The movers may be in any order, and may repeat.
pub fn Kept.new(plan: [List<Int>], movers: [Int]) -> Kept {
  claim keeps_routes(result.paths, plan, movers) and result.is_kept_by(plan)
  claim if movers.is_empty() { result.count() == 0 }
  claim every rival: List<List<Int>> {
    if keeps_routes(rival, plan, movers) { result.is_kept_by(rival) }
  } by {
    prove every mover in movers { arrival_of(rival[mover]) == arrival_of(plan[mover]) } by {
      same_arrival(rival[mover], plan[mover])
    }
  }

  var paths = List.filled(plan.size, List<Int>())
  for done, mover in movers {
    invariant paths.size == plan.size
      and every seen in movers[..done] { 0 <= seen < plan.size and paths[seen].size > 0 }
    invariant every other in 0..plan.size {
      paths[other].size == 0 or (movers.has(other) and is_trimmed_from(paths[other], plan[other]))
    }

    if paths[mover].is_empty() { paths[mover] = plan[mover][..arrival_in(plan[mover]) + 1] }
  }

  from_trimmed(paths)
}

// Each kept path has to end at its arrival, and each free one has to be empty.
fn from_trimmed(take paths: List<List<Int>>) -> Kept {
  claim result.paths == old paths

  free_movers = all_movers(paths.size).filter(mover => paths[mover].is_empty())
  total = paths.sum(path => i128(path.size)) - (paths.size - free_movers.size)
  tick_count = paths.map(path => path.size).max() else 0
  Kept { paths, free_movers, total, tick_count }
}

pub fn Kept.count(self) -> Int { @paths.size - @free_movers.size }

// Up to `last_tick`, a free mover keeps out of these exactly if it never clashes with a kept one.
pub fn Kept.closures(self, last_tick: i128, edit budget: Budget) -> List<Closure> {
  claim if succeeds {
    every closure in result { @justifies(closure) }
  }

  var closures = List<Closure>()
  for path in @paths {
    if not path.is_empty() { close_path(path, last_tick, edit closures, edit budget) }
  }

  closures
}

// Closes each node for as long as the mover is there, and the way back as it crosses each edge.
fn close_path(path: [Int], last_tick: i128, edit closures: List<Closure>, edit budget: Budget) {
  claim if succeeds {
    every closure in closures { (old closures).has(closure) or is_in_way(path, closure) }
  }

  var since: Size = 0
  for tick in 0..path.size - 1 {
    invariant since <= tick and every stayed in since..tick { path[stayed] == path[tick] }

    (here, next) = (path[tick], path[tick + 1])
    if here == next { continue }
    budget.spend(steps_per_move)
    closures.push(Closure { place: :node(here), from: since, until: tick + 1 })
    closures.push(Closure { place: :direction(next, here), from: tick, until: tick + 1 })
    since = tick + 1
    if since > last_tick { return }
  }

  closures.push(Closure { place: :node(path[path.size - 1]), from: since })
}

// Everyone's paths, given those of the free movers.
pub fn Kept.joined_with(self, take free_paths: List<List<Int>>) -> List<List<Int>> {
  require free_paths.size == @free_movers.size
  spec given = old free_paths
  claim result.size == @paths.size and every mover, path in @paths {
    if path.size == 0 { given.has(result[mover]) } else { result[mover] == path }
  }

  claim result.sum(path => path.size)
    == @paths.sum(path => path.size) + given.sum(path => path.size)

  var paths = copy @paths
  for index, path in take free_paths {
    invariant paths.size == @paths.size and every mover in 0..paths.size {
      if @free_movers[..index].has(mover) {
        given.has(paths[mover])
      } else {
        paths[mover] == @paths[mover]
      }
    }

    invariant paths.sum(joined => joined.size)
      == @paths.sum(kept => kept.size) + given[..index].sum(free => free.size)

    paths[@free_movers[index]] = path
  }

  paths
}

pub spec fn Kept.is_kept_by(self, plan: [List<Int>]) -> Bool {
  plan.size == @paths.size
    and every mover, path in @paths { path.size == 0 or is_trimmed_from(path, plan[mover]) }
}

spec fn is_trimmed_from(path: [Int], whole: [Int]) -> Bool {
  is_same_route(path, whole) and path.size == arrival_of(whole) + 1
}

pub spec fn Kept.free_part(self, plan: [List<Int>]) -> [List<Int>] {
  @free_movers.map(mover => if 0 <= mover < plan.size { plan[mover] } else { [] })
}

// Whether a closure only stops movers from clashing with a kept one.
pub spec fn Kept.justifies(self, closure: Closure) -> Bool {
  any path in @paths { path.size > 0 and is_in_way(path, closure) }
}

spec fn is_in_way(path: [Int], closure: Closure) -> Bool {
  every other: List<Int> {
    every tick: Int {
      if trespasses(closure, other, tick) { collide_at(path, other, tick) }
    }
  }
}

// Whether the free movers take at least this long in every valid plan that has the kept paths.
pub spec fn is_free_floor(problem: Problem, kept: Kept, floor: Int) -> Bool {
  every plan: List<List<Int>> {
    if is_valid_plan(problem, plan) and kept.is_kept_by(plan) {
      kept.total + floor <= total_arrival(plan)
    }
  }
}
