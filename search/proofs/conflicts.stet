// Why conflict-based search finds a group's least total.
//
// Every rival plan is admitted by some leaf that's still open: it keeps that leaf's concessions,
// and none of its teams is quicker than the leaf's. So the cheapest leaf is as quick as any rival,
// and if no leaf is left, there's no plan.

part of conflicts

spec fn admits(case: Case, teams: Partition, group: [Int], rival: [List<Int>]) -> Bool {
  (every made in case.made { obeys(rival, made) })
    and totals.is_as_quick_by_part(teams, case.paths, rival, group)
}

spec fn is_admitted(cases: [Case], teams: Partition, group: [Int], rival: [List<Int>]) -> Bool {
  any case in cases { admits(case, teams, group, rival) }
}

// Whether a group's paths lead to its goals, and everyone else's are as they were.
spec fn is_sound(paths: [List<Int>], problem: Problem, group: [Int], before: [List<Int>]) -> Bool {
  totals.differs_only_in(paths, before, group)
    and every mover in group { totals.ends_at_goal(problem, paths, mover) }
}

spec fn are_sound(cases: [Case], problem: Problem, group: [Int], before: [List<Int>]) -> Bool {
  every case in cases { is_sound(case.paths, problem, group, before) }
}

spec fn is_at_leaf(fleet: Fleet, tree: Tree, leaf: Leaf, group: [Int]) -> Bool {
  totals.are_movers(fleet.layout.problem, group)
    and tree.group == group
    and tree.owns(leaf)
    and fleet.paths() == tree.case_of(leaf).paths
    and every mover in group {
      totals.ends_at_goal(fleet.layout.problem, fleet.paths(), mover)
    }
}

// Whether a tree has only gained sound branches of one leaf.
spec fn has_grown(tree: Tree, before: Tree, leaf: Leaf, problem: Problem) -> Bool {
  tree.group == before.group
    and tree.owns(leaf)
    and tree.case_of(leaf) == before.case_of(leaf)
    and (every case in before.open_cases() { tree.open_cases().has(case) })
    and every case in tree.open_cases() {
      before.open_cases().has(case)
        or is_sound(case.paths, problem, tree.group, tree.case_of(leaf).paths)
    }
}

// Whether a mover's path leads to its goal, and its team is as quick as in any plan for the group.
spec fn is_planned(
  problem: Problem,
  teams: Partition,
  group: [Int],
  paths: [List<Int>],
  mover: Int,
) -> Bool {
  totals.ends_at_goal(problem, paths, mover) and every rival: List<List<Int>> {
    if is_valid_for(problem, rival, group) {
      totals.part_total(teams, paths, group, mover) <= totals.part_total(teams, rival, group, mover)
    }
  }
}

proof fn cheapest_is_least(
  cases: [Case],
  cheapest: Case,
  teams: Partition,
  group: [Int],
  rival: [List<Int>],
) {
  require is_admitted(cases, teams, group, rival)
  require every case in cases {
    totals.total_size(cheapest.paths, group) <= totals.total_size(case.paths, group)
  }

  claim totals.total_size(cheapest.paths, group) <= totals.total_size(rival, group)

  if cases.first_where(case => admits(case, teams, group, rival)) is some(case) {
    totals.parts_add_up(teams, case.paths, rival, group)
  }
}

// What becomes of a group when one of its teams takes a proposal.
proof fn proposal_fits(
  problem: Problem,
  teams: Partition,
  group: [Int],
  mover: Int,
  team: [Int],
  paths: [List<Int>],
  proposal: Proposal,
) {
  require totals.are_movers(problem, team) and teams.is_part(team, mover, group)
  require paths.size == problem.movers.size and is_proposal_for(problem, paths, team, proposal)

  spec after = with_routes(paths, proposal.routes)
  claim agrees_with(proposal.routes, after) and totals.differs_only_in(after, paths, team)
  claim every member in team { totals.ends_at_goal(problem, after, member) }
  claim proposal.added_ticks == totals.total_size(after, group) - totals.total_size(paths, group)
  claim every other in group {
    totals.part_total(teams, after, group, other)
      == if teams.joins(other, mover) {
        proposal.routes.sum(route => route.path().size)
      } else {
        totals.part_total(teams, paths, group, other)
      }
  }

  prove agrees_with(proposal.routes, after) and totals.differs_only_in(after, paths, team)
  prove totals.total_size(after, team) == proposal.routes.sum(route => route.path().size)
  totals.part_has_total(teams, team, mover, group, after)
  totals.other_parts_are_unchanged(teams, team, mover, group, after, paths)
}

proof fn team_is_planned(
  problem: Problem,
  teams: Partition,
  group: [Int],
  mover: Int,
  team: [Int],
  paths: [List<Int>],
  proposal: Proposal,
) {
  require totals.are_movers(problem, team) and teams.is_part(team, mover, group)
  require paths.size == problem.movers.size and is_proposal_for(problem, paths, team, proposal)
  require every rival: List<List<Int>> {
    if is_rival(problem, rival, team, []) {
      proposal.routes.sum(route => route.path().size) <= totals.total_size(rival, team)
    }
  }

  spec after = with_routes(paths, proposal.routes)
  claim agrees_with(proposal.routes, after) and totals.differs_only_in(after, paths, group)
  claim every other in group {
    if teams.joins(other, mover) or is_planned(problem, teams, group, paths, other) {
      is_planned(problem, teams, group, after, other)
    }
  }

  proposal_fits(problem, teams, group, mover, team, paths, proposal)
  prove every rival: List<List<Int>> {
    if is_valid_for(problem, rival, group) {
      every other in group {
        if teams.joins(other, mover) {
          totals.part_total(teams, after, group, other)
            <= totals.part_total(teams, rival, group, other)
        }
      }
    }
  } by {
    totals.valid_for_fewer(problem, rival, group, team)
    totals.part_has_total(teams, team, mover, group, rival)
  }
}

// A plan that's valid for a group, cut down to the group's paths, is one that a clash's split
// covers.
proof fn group_plan(problem: Problem, paths: [List<Int>], rival: [List<Int>], group: [Int]) {
  require totals.are_movers(problem, group)
    and is_valid_for(problem, rival, group)
    and rival.size == problem.movers.size
  require every mover in group { totals.ends_at_goal(problem, paths, mover) }
  claim has_same_goals(group.map(mover => rival[mover]), group.map(mover => paths[mover]))
  claim never_collide(group.map(mover => rival[mover]))
}
