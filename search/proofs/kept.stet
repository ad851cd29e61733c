// Why the free movers lose no plan when the kept ones are turned into closures.

part of kept

// Whether a small problem is a whole one with closures in place of its kept movers.
pub spec fn is_free_problem(whole: Problem, small: Problem, kept: Kept) -> Bool {
  is_narrowed(small, whole, kept.free_movers, small.closures)
    and every closure in small.closures { whole.closures.has(closure) or kept.justifies(closure) }
}

pub proof fn floor_carries_over(whole: Problem, small: Problem, kept: Kept, floor: Int) {
  require is_free_problem(whole, small, kept) and is_floor(small, floor)
  claim is_free_floor(whole, kept, floor)

  prove every plan: List<List<Int>> {
    if is_valid_plan(whole, plan) and kept.is_kept_by(plan) {
      kept.total + floor <= total_arrival(plan)
    }
  } by {
    free_part_is_valid(whole, small, kept, plan)
    total_splits(kept, plan)
  }
}

pub proof fn zero_is_free_floor(problem: Problem, kept: Kept) {
  claim is_free_floor(problem, kept, 0)

  prove every plan: List<List<Int>> {
    if is_valid_plan(problem, plan) and kept.is_kept_by(plan) { kept.total <= total_arrival(plan) }
  } by {
    total_splits(kept, plan)
  }
}

proof fn free_part_is_valid(whole: Problem, small: Problem, kept: Kept, plan: List<List<Int>>) {
  require is_free_problem(whole, small, kept)
    and is_valid_plan(whole, plan)
    and kept.is_kept_by(plan)

  // A proof's lists have no limits, and `is_in_way` only covers those that code can hold.
  require every path in plan {
    path.size <= 1 << 56 and every node in path { Int.min_value() <= node <= Int.max_value() }
  }

  claim is_valid_plan(small, kept.free_part(plan))

  prove every mover in kept.free_movers { 0 <= mover < plan.size and kept.paths[mover].size == 0 }
  prove every mover in kept.free_movers {
    every path in kept.paths {
      every tick: Int {
        path.size == 0 or tick < 0 or not collide_at(path, plan[mover], tick)
      }
    }
  }

  prove every mover in kept.free_movers {
    every closure in small.closures {
      every tick: Int { not trespasses(closure, plan[mover], tick) }
    }
  }

  // So each free path is valid by itself in the small problem.
  prove every index, mover in kept.free_movers {
    is_valid_path(small, small.movers[index], plan[mover])
  }

  prove every later, mover in kept.free_movers {
    every earlier in 0..later { kept.free_movers[earlier] < mover }
  }
}

pub proof fn total_splits(kept: Kept, plan: [List<Int>]) {
  require kept.is_kept_by(plan)
  claim total_arrival(plan) == kept.total + total_arrival(kept.free_part(plan))
  claim total_arrival(plan) >= kept.total

  everyone = range_list(0, plan.size)
  prove total_arrival(plan) == everyone.sum(mover => arrival_of(plan[mover]))
  prove total_arrival(kept.free_part(plan))
    == kept.free_movers.sum(mover => arrival_of(plan[mover]))
  prove kept.paths.sum(path => path.size) == everyone.sum(mover => kept.paths[mover].size)
}

proof fn same_arrival(a: [Int], b: [Int]) {
  require is_same_route(a, b) and max(a.size, b.size) <= 1 << 56
  claim arrival_of(a) == arrival_of(b)
}
