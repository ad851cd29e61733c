// Words for the claims about the least total. Nothing here is compiled.
//
// In the search, a path ends on the tick that its mover parks, so plans are compared by their
// sizes.

import ../problem { Problem }
import ../rules { is_valid_for }
import ./partition { Partition }

pub spec fn size_of(paths: [List<Int>], mover: Int) -> Int {
  if 0 <= mover < paths.size { paths[mover].size } else { 0 }
}

pub spec fn total_size(paths: [List<Int>], movers: [Int]) -> Int {
  movers.sum(mover => size_of(paths, mover))
}

// Whether these are some of a problem's movers, in order.
pub spec fn are_movers(problem: Problem, movers: [Int]) -> Bool {
  (every mover in movers { 0 <= mover < problem.movers.size }) and every later in 0..movers.size {
    every earlier in 0..later { movers[earlier] < movers[later] }
  }
}

pub spec fn ends_at_goal(problem: Problem, paths: [List<Int>], mover: Int) -> Bool {
  0 <= mover < paths.size == problem.movers.size
    and paths[mover].last() == problem.movers[mover].goal
}

pub proof fn valid_for_fewer(problem: Problem, paths: [List<Int>], movers: [Int], fewer: [Int]) {
  require is_valid_for(problem, paths, movers) and every mover in fewer { movers.has(mover) }
  claim is_valid_for(problem, paths, fewer)
}

// The total size of those of some movers that share a part with one.
pub spec fn part_total(parts: Partition, paths: [List<Int>], movers: [Int], member: Int) -> Int {
  movers.sum(mover => if parts.joins(mover, member) { size_of(paths, mover) } else { 0 })
}

// Whether no part of some movers would be any quicker in a rival plan.
pub spec fn is_as_quick_by_part(
  parts: Partition,
  paths: [List<Int>],
  rival: [List<Int>],
  movers: [Int],
) -> Bool {
  every member in movers {
    part_total(parts, paths, movers, member) <= part_total(parts, rival, movers, member)
  }
}

pub spec fn differs_only_in(after: [List<Int>], before: [List<Int>], movers: [Int]) -> Bool {
  after.size == before.size
    and every mover in 0..after.size { movers.has(mover) or after[mover] == before[mover] }
}

pub proof fn part_is_in_order(
  problem: Problem,
  parts: Partition,
  part: [Int],
  member: Int,
  movers: [Int],
) {
  require parts.is_part(part, member, movers) and are_movers(problem, movers)
  claim are_movers(problem, part)
}

pub proof fn part_has_total(
  parts: Partition,
  part: [Int],
  member: Int,
  movers: [Int],
  paths: [List<Int>],
) {
  require parts.is_part(part, member, movers)
  claim every other in movers {
    if parts.joins(other, member) {
      part_total(parts, paths, movers, other) == total_size(paths, part)
    }
  }

  claim part_total(parts, paths, movers, member) == total_size(paths, part)
}

pub proof fn other_parts_are_unchanged(
  parts: Partition,
  part: [Int],
  member: Int,
  movers: [Int],
  after: [List<Int>],
  before: [List<Int>],
) {
  require parts.is_part(part, member, movers) and differs_only_in(after, before, part)
  claim every other in movers {
    parts.joins(other, member)
      or part_total(parts, after, movers, other) == part_total(parts, before, movers, other)
  }

  claim total_size(after, movers) - total_size(before, movers)
    == total_size(after, part) - total_size(before, part)

  prove every mover in movers {
    parts.joins(mover, member) or size_of(after, mover) == size_of(before, mover)
  }
}

// If each part is as quick as in a rival plan, so is the whole.
pub proof fn parts_add_up(parts: Partition, paths: [List<Int>], rival: [List<Int>], movers: [Int]) {
  require is_as_quick_by_part(parts, paths, rival, movers)
  claim total_size(paths, movers) <= total_size(rival, movers)

  first_parts_add_up(parts, paths, rival, movers, movers.size)
}

spec fn joins_any(parts: Partition, mover: Int, members: [Int]) -> Bool {
  any member in members { parts.joins(mover, member) }
}

spec fn parts_total(parts: Partition, paths: [List<Int>], movers: [Int], members: [Int]) -> Int {
  movers.sum(mover => if joins_any(parts, mover, members) { size_of(paths, mover) } else { 0 })
}

proof fn first_parts_add_up(
  parts: Partition,
  paths: [List<Int>],
  rival: [List<Int>],
  movers: [Int],
  count: Int,
) {
  require is_as_quick_by_part(parts, paths, rival, movers) and 0 <= count <= movers.size
  claim parts_total(parts, paths, movers, movers[..count])
    <= parts_total(parts, rival, movers, movers[..count])
  decreases count

  if count > 0 {
    first_parts_add_up(parts, paths, rival, movers, count - 1)
    one_more_part(parts, paths, movers, count - 1)
    one_more_part(parts, rival, movers, count - 1)  // The same part is added on both sides.
  }
}

proof fn one_more_part(parts: Partition, paths: [List<Int>], movers: [Int], at: Int) {
  require 0 <= at < movers.size
  claim parts_total(parts, paths, movers, movers[..at + 1])
    == parts_total(parts, paths, movers, movers[..at])
      + if joins_any(parts, movers[at], movers[..at]) {
        0
      } else {
        part_total(parts, paths, movers, movers[at])
      }

  prove every mover in movers {
    joins_any(parts, mover, movers[..at + 1])
      == (joins_any(parts, mover, movers[..at]) or parts.joins(mover, movers[at]))
  }
}
