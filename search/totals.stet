// Words for the claims about the least total. Nothing here is compiled.
//
// In the search, a path ends on the tick that its mover parks, so plans are compared by their
// sizes.

import ../problem { Problem }
import ../rules { is_valid_for }

pub spec fn size_of(paths: [List<Int>], mover: Int) -> Int {
  if 0 <= mover < paths.size { paths[mover].size } else { 0 }
}

pub spec fn total_size(paths: [List<Int>], movers: [Int]) -> Int {
  movers.sum(mover => size_of(paths, mover))
}

// Whether these are some of a problem's movers, in order.
pub spec fn are_movers(problem: Problem, movers: [Int]) -> Bool {
  (every mover in movers { 0 <= mover < problem.movers.size }) and every later in 0..movers.size {
    every earlier in 0..later { movers[earlier] < movers[later] }
  }
}

pub spec fn ends_at_goal(problem: Problem, paths: [List<Int>], mover: Int) -> Bool {
  0 <= mover < paths.size == problem.movers.size
    and paths[mover].last() == problem.movers[mover].goal
}

pub proof fn valid_for_fewer(problem: Problem, paths: [List<Int>], movers: [Int], fewer: [Int]) {
  require is_valid_for(problem, paths, movers) and every mover in fewer { movers.has(mover) }
  claim is_valid_for(problem, paths, fewer)
}
