// Conflict-based search, for one group of movers. Each branch of its tree has some concessions, and
// each team's quickest routes under them. So no plan that keeps those concessions beats the
// branch's total, and if branches are taken cheapest first, the first with no clash is the best.
//
// Two movers can have endless ways to clash, as they do if they can't pass at all. So each time the
// work doubles, it tries planning the two that have clashed most as one team, and starts again if
// that was cheap. With enough budget, it therefore always comes to an answer.

import ../clash { Clash, first_clash }
import ./budget { Budget, has_run_out }
import ./fleet { Fleet, Route }
import ./giving_way { Concession, concessions }
import ./tree { Leaf, Tree }

// A team is first tried after this many steps, and may take this fraction of the work so far. Both
// were tuned on the benchmark, and neither affects a plan's total.
const steps_before_trial = 10_000
const work_per_trial_step = 8

// The movers that are stuck have no plan even without the others.
pub type Resolution = resolved | stuck(List<Int>)

// Gives a group paths that never clash with one another and have the least total.
pub fn resolve(group: [Int], edit fleet: Fleet, edit budget: Budget) -> Resolution {
  claim fails == has_run_out()
  claim if succeeds { budget.has_paid(old budget, 0) }

  loop {
    decreases budget.steps_left()

    if search_tree(group, edit fleet, edit budget) is some(resolution) { return resolution }
  }
}

// Returns none if it joined two teams, which makes its tree out of date.
fn search_tree(group: [Int], edit fleet: Fleet, edit budget: Budget) -> Resolution? {
  claim fails == has_run_out()
  claim if succeeds { budget.has_paid(old budget, Int(result is none)) }

  var tree = plan_separately(group, edit fleet, edit budget)
  var clash_counts = Map<(Int, Int), Int>(), next_trial = steps_before_trial
  spent_at_start = budget.spent
  while tree.next_leaf() is some(leaf) {
    decreases budget.steps_left()

    fleet.follow(tree.routes(leaf), edit budget)
    pair = branch(group, leaf, edit tree, edit fleet, edit budget) else return :resolved
    clash_counts.increment(pair)

    work = budget.spent - spent_at_start
    if work < next_trial { continue }
    next_trial = 2 * work
    (a, b) = most_frequent(clash_counts)
    team = group.filter(
      mover => fleet.teams.are_together(mover, a) or fleet.teams.are_together(mover, b)
    )
    match fleet.try_team(team, work / work_per_trial_step, edit budget) {
      :paths(_) => {
        fleet.teams.join(a, b)
        return none
      }
      :no_paths => return :stuck(team)
      :gave_up => {}
    }
  }

  :stuck(group)
}

// Makes the root of the tree, where nobody has given way.
fn plan_separately(group: [Int], edit fleet: Fleet, edit budget: Budget) -> Tree {
  claim fails == has_run_out()
  claim if succeeds { budget.has_paid(old budget, 0) }

  var routes = List<Route>()
  for mover in group {
    if routes.any(route => route.mover == mover) { continue }  // It was planned with its team.
    proposal = fleet.propose(fleet.teams.part_of(mover, group), [], edit budget)
      else panic("a team had routes when it formed")
    fleet.follow(proposal.routes, edit budget)
    routes.extend(proposal.routes)
  }

  Tree.new(routes)
}

// Finds the first clash at a leaf whose routes the fleet is following, and adds a branch for each
// mover that can give way. Returns the two that clashed, or none if nobody did.
fn branch(
  group: [Int],
  leaf: Leaf,
  edit tree: Tree,
  edit fleet: Fleet,
  edit budget: Budget,
) -> (Int, Int)? {
  claim fails == has_run_out()
  claim if succeeds { budget.has_paid(old budget, Int(result is not none)) }

  // A clash and its concessions name movers by their index in these paths.
  paths = group.map(mover => fleet.paths()[mover])
  clash = try find_clash(paths, edit budget)
  for offered in concessions(paths, clash) {
    concession = Concession { ..offered, mover: group[offered.mover] }
    made = tree.concessions(leaf) + [concession]
    proposal =
      fleet.propose(fleet.teams.part_of(concession.mover, group), made, edit budget) else continue
    tree.grow(leaf, concession, proposal)
  }

  (group[clash.first], group[clash.second])
}

// Pays for looking at every mover until the last has parked.
pub fn find_clash(paths: [List<Int>], edit budget: Budget) -> Clash? {
  claim if succeeds {
    budget.has_paid(old budget, Int(result is not none))
      and every path in paths { budget.has_paid(old budget, paths.size * path.size) }
  }

  budget.spend(paths.size * (paths.map(path => path.size).max() else 0))
  first_clash(paths)
}

fn most_frequent(counts: Map<(Int, Int), Int>) -> (Int, Int) {
  counts.entry_list().max_by(entry => entry.value)?.key else panic("a clash has been counted")
}
