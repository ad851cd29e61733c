// Why resolving one group at a time gives the least total for everyone.

part of planner

// Whether no group would be any quicker in another plan.
spec fn is_least_by_group(
  problem: Problem,
  groups: Partition,
  paths: [List<Int>],
  everyone: [Int],
) -> Bool {
  every rival: List<List<Int>> {
    if is_valid_for(problem, rival, everyone) {
      totals.is_as_quick_by_part(groups, paths, rival, everyone)
    }
  }
}

proof fn whole_is_least(problem: Problem, groups: Partition, paths: [List<Int>], everyone: [Int]) {
  require everyone == range_list(0, problem.movers.size) and paths.size == problem.movers.size
  require is_least_by_group(problem, groups, paths, everyone)
  claim every rival: List<List<Int>> {
    if is_valid_plan(problem, rival) {
      paths.sum(path => path.size) <= rival.sum(path => path.size)
    }
  } by {
    valid_for_any(problem, rival, everyone)
    totals.parts_add_up(groups, paths, rival, everyone)
  }
}

proof fn resolving_keeps_least(
  problem: Problem,
  groups: Partition,
  earlier_groups: Partition,
  paths: [List<Int>],
  earlier_paths: [List<Int>],
  everyone: [Int],
  member: Int,
  group: [Int],
) {
  require is_least_by_group(problem, earlier_groups, earlier_paths, everyone)
  require groups.is_part(group, member, everyone)
    and totals.differs_only_in(paths, earlier_paths, group)
  require conflicts.is_right(:resolved, problem, paths, group)
  require every a in everyone {
    every b in everyone {
      groups.joins(b, member) or groups.joins(a, b) == earlier_groups.joins(a, b)
    }
  }

  claim is_least_by_group(problem, groups, paths, everyone)

  totals.other_parts_are_unchanged(groups, group, member, everyone, paths, earlier_paths)
  totals.part_has_total(groups, group, member, everyone, paths)
  prove every rival: List<List<Int>> {
    if is_valid_for(problem, rival, everyone) {
      totals.is_as_quick_by_part(groups, paths, rival, everyone)
    }
  } by {
    totals.valid_for_fewer(problem, rival, everyone, group)
    totals.part_has_total(groups, group, member, everyone, rival)
  }
}
