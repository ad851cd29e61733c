// Conflict-based search, for one group of movers. Each branch of its tree has some concessions, and
// each team's quickest routes under them. So no plan that keeps those concessions beats the
// branch's total, and if branches are taken cheapest first, the first with no clash is the best.
//
// Two movers can have endless ways to clash, as they do if they can't pass at all. So each time the
// work doubles, it tries planning the two that have clashed most as one team, and starts again if
// that was cheap. With enough budget, it therefore always comes to an answer.

part proofs/conflicts

import ../clash { Clash, first_clash, is_real_clash, never_collide }
import ../problem { Problem }
import ../rules { are_stuck, is_valid_for }
import ./budget { Budget, has_run_out }
import ./fleet { Fleet, Proposal, agrees_with, is_proposal_for, is_rival, with_routes }
import ./giving_way { Concession, concessions, has_same_goals, obeys }
import ./partition { Partition }
import ./totals
import ./tree { Case, Leaf, Tree }

// A team is first tried after this many steps, and may take this fraction of the work so far. Both
// were tuned on the benchmark, and neither affects a plan's total.
const steps_before_trial = 10_000
const work_per_trial_step = 8

// The movers that are stuck have no plan even without the others.
pub type Resolution = resolved | stuck(List<Int>)

// Gives a group paths that never clash with one another and have the least total.
pub fn resolve(group: [Int], edit fleet: Fleet, edit budget: Budget) -> Resolution {
  proved require totals.are_movers(fleet.layout.problem, group)
  claim fails == has_run_out()
  claim if succeeds { budget.has_paid(old budget, 0) }
  claim if succeeds {
    moves_only(fleet, old fleet, group)
      and is_right(result, fleet.layout.problem, fleet.paths(), group)
  }

  loop {
    decreases budget.steps_left()

    if search_tree(group, edit fleet, edit budget) is some(resolution) { return resolution }
  }
}

// Returns none if it joined two teams, which makes its tree out of date.
fn search_tree(group: [Int], edit fleet: Fleet, edit budget: Budget) -> Resolution? {
  proved require totals.are_movers(fleet.layout.problem, group)
  claim fails == has_run_out()
  claim if succeeds { budget.has_paid(old budget, Int(result is none)) }
  claim if succeeds { moves_only(fleet, old fleet, group) }
  claim if succeeds and result is some(resolution) {
    is_right(resolution, fleet.layout.problem, fleet.paths(), group)
  }

  spec problem = fleet.layout.problem
  plan_separately(group, edit fleet, edit budget)
  var tree = Tree.new(group, fleet)
  var clash_counts = Map<(Int, Int), Int>(), next_trial = steps_before_trial
  spent_at_start = budget.spent
  loop {
    invariant moves_only(fleet, old fleet, group) and tree.group == group
    invariant are_sound(tree.open_cases(), problem, group, (old fleet).paths())
    invariant every rival: List<List<Int>> {
      if is_valid_for(problem, rival, group) {
        is_admitted(tree.open_cases(), fleet.teams, group, rival)
      }
    }

    decreases budget.steps_left()

    spec cases = tree.open_cases()
    leaf = tree.next_leaf() else return :stuck(group)
    spec taken = tree.case_of(leaf)
    prove every rival: List<List<Int>> {
      if is_valid_for(problem, rival, group) {
        totals.total_size(taken.paths, group) <= totals.total_size(rival, group)
      }
    } by {
      cheapest_is_least(cases, taken, fleet.teams, group, rival)
    }

    fleet.follow(tree.routes(leaf), edit budget)
    prove fleet.paths() == taken.paths
    pair = branch(group, leaf, edit tree, edit fleet, edit budget) else return :resolved
    clash_counts.increment(pair)

    work = budget.spent - spent_at_start
    if work < next_trial { continue }
    next_trial = 2 * work
    (a, b) = most_frequent(clash_counts)
    team = group.filter(
      mover => fleet.teams.are_together(mover, a) or fleet.teams.are_together(mover, b)
    )
    prove totals.are_movers(problem, team)
    match fleet.try_team(team, work / work_per_trial_step, edit budget) {
      :paths(_) => {
        fleet.teams.join(a, b)
        return none
      }
      :no_paths => return :stuck(team)
      :gave_up => {}
    }
  }
}

// Gives each team of a group the paths that it would take if it were alone.
fn plan_separately(group: [Int], edit fleet: Fleet, edit budget: Budget) {
  proved require totals.are_movers(fleet.layout.problem, group)
  claim fails == has_run_out()
  claim if succeeds { budget.has_paid(old budget, 0) }
  claim if succeeds {
    moves_only(fleet, old fleet, group) and identical(fleet.teams, old fleet.teams)
  }

  claim if succeeds {
    every mover in group {
      is_planned(fleet.layout.problem, fleet.teams, group, fleet.paths(), mover)
    }
  }

  spec problem = fleet.layout.problem
  for done, mover in group {
    invariant moves_only(fleet, old fleet, group) and identical(fleet.teams, old fleet.teams)
    invariant every other in group {
      if any earlier in group[..done] { fleet.teams.joins(other, earlier) } {
        is_planned(problem, fleet.teams, group, fleet.paths(), other)
      }
    }

    team = fleet.teams.part_of(mover, group)
    if team[0] < mover { continue }  // It was planned with its team.
    spec before = fleet.paths()
    proof totals.part_is_in_order(problem, fleet.teams, team, mover, group)
    proposal = fleet.propose(team, [], edit budget) else panic("a team had routes when it formed")
    fleet.follow(proposal.routes, edit budget)
    proof team_is_planned(problem, fleet.teams, group, mover, team, before, proposal)
    prove fleet.paths() == with_routes(before, proposal.routes)
  }
}

// Finds the first clash at a leaf whose routes the fleet is following, and adds a branch for each
// mover that can give way. Returns the two that clashed, or none if nobody did.
fn branch(
  group: [Int],
  leaf: Leaf,
  edit tree: Tree,
  edit fleet: Fleet,
  edit budget: Budget,
) -> (Int, Int)? {
  proved require is_at_leaf(fleet, tree, leaf, group)
  claim fails == has_run_out()
  claim if succeeds { budget.has_paid(old budget, Int(result is not none)) }
  claim if succeeds {
    fleet.is_like(old fleet) and has_grown(tree, old tree, leaf, fleet.layout.problem)
  }

  // Every plan that the leaf admitted is admitted by one of its branches.
  claim every rival: List<List<Int>> {
    if succeeds
        and result is not none
        and is_valid_for(fleet.layout.problem, rival, group)
        and admits((old tree).case_of(leaf), fleet.teams, group, rival) {
      is_admitted(tree.open_cases(), fleet.teams, group, rival)
    }
  }

  // A clash and its concessions name movers by their index in these paths.
  paths = fleet.write_out(group, edit budget)
  clash = try find_clash(paths, edit budget)
  offers = concessions(paths, clash)
  first = Concession { ..offers[0], mover: group[offers[0].mover] }
  second = Concession { ..offers[1], mover: group[offers[1].mover] }
  prove every rival: List<List<Int>> {
    if is_valid_for(fleet.layout.problem, rival, group) {
      obeys(rival, first) or obeys(rival, second)
    }
  } by {
    plan = group.map(mover => rival[mover])
    group_plan(fleet.layout.problem, fleet.paths(), rival, group)
    prove obeys(plan, offers[0]) or obeys(plan, offers[1])
  }

  give_way(group, leaf, first, edit tree, edit fleet, edit budget)
  give_way(group, leaf, second, edit tree, edit fleet, edit budget)
  (group[clash.first], group[clash.second])
}

// Adds the branch in which one more concession is made, unless that leaves its team with no routes.
fn give_way(
  group: [Int],
  leaf: Leaf,
  concession: Concession,
  edit tree: Tree,
  edit fleet: Fleet,
  edit budget: Budget,
) {
  proved require is_at_leaf(fleet, tree, leaf, group)
  claim fails == has_run_out()
  claim if succeeds { budget.has_paid(old budget, 0) }
  claim if succeeds {
    fleet.is_like(old fleet) and has_grown(tree, old tree, leaf, fleet.layout.problem)
  }

  claim every rival: List<List<Int>> {
    if succeeds
        and is_valid_for(fleet.layout.problem, rival, group)
        and admits((old tree).case_of(leaf), fleet.teams, group, rival)
        and obeys(rival, concession) {
      is_admitted(tree.open_cases(), fleet.teams, group, rival)
    }
  }

  spec problem = fleet.layout.problem
  spec case = tree.case_of(leaf)
  team = fleet.teams.part_of(concession.mover, group)
  made = tree.concessions(leaf) + [concession]
  proof totals.part_is_in_order(problem, fleet.teams, team, concession.mover, group)
  prove every rival: List<List<Int>> {
    if is_valid_for(problem, rival, group)
        and admits(case, fleet.teams, group, rival)
        and obeys(rival, concession) {
      is_rival(problem, rival, team, made)
    }
  } by {
    totals.valid_for_fewer(problem, rival, group, team)
  }

  proposal = fleet.propose(team, made, edit budget) else return
  proof proposal_fits(problem, fleet.teams, group, concession.mover, team, case.paths, proposal)
  prove every rival: List<List<Int>> {
    if is_valid_for(problem, rival, group)
        and admits(case, fleet.teams, group, rival)
        and obeys(rival, concession) {
      admits(case.after(concession, proposal), fleet.teams, group, rival)
    }
  } by {
    totals.part_has_total(fleet.teams, team, concession.mover, group, rival)
  }

  tree.grow(leaf, concession, proposal)
}

// Pays for looking at each mover until it has parked.
pub fn find_clash(paths: [List<Int>], edit budget: Budget) -> Clash? {
  claim if succeeds and result is some(clash) { is_real_clash(paths, clash) }
  claim if succeeds { budget.has_paid(old budget, Int(result is not none)) }

  // It takes a step for each position that there is to look at, and no more.
  spec positions = paths.sum(path => path.size)
  claim if succeeds { budget.steps_left() == (old budget).steps_left() - positions }
  claim if fails { (old budget).steps_left() < positions }

  budget.spend(paths.sum(path => path.size))
  first_clash(paths)
}

fn most_frequent(counts: Map<(Int, Int), Int>) -> (Int, Int) {
  counts.entry_list().max_by(entry => entry.value)?.key else panic("a clash has been counted")
}

pub spec fn moves_only(fleet: Fleet, before: Fleet, group: [Int]) -> Bool {
  identical(fleet.layout, before.layout)
    and totals.differs_only_in(fleet.paths(), before.paths(), group)
}

pub spec fn is_right(
  resolution: Resolution,
  problem: Problem,
  paths: [List<Int>],
  group: [Int],
) -> Bool {
  match resolution {
    :resolved => every rival: List<List<Int>> {
      if is_valid_for(problem, rival, group) {
        totals.total_size(paths, group) <= totals.total_size(rival, group)
      }
    }
    :stuck(movers) => are_stuck(problem, movers)
  }
}
