// The whole search: it plans each mover separately, and then resolves their clashes.
//
// Movers are only put in one group once their paths clash, so jams that have nothing to do with one
// another add to the work, and don't multiply it. Each group has the least total that it could have
// alone, so once no groups clash, the whole plan has the least total too.

part proofs/planner

import ../problem { Problem }
import ../rules { are_stuck, is_valid_for, is_valid_plan, valid_for_any }
import ./budget { Budget, has_run_out }
import ./conflicts
import ./fleet { Fleet, is_rival }
import ./layout { Layout, all_movers }
import ./partition { Partition }
import ./totals

// Why no plan exists. The movers that it names would be stuck even if the others weren't there.
pub type Obstacle = same_start(Int, Int) | same_goal(Int, Int) | no_route(Int) | deadlock(List<Int>)

Obstacle is Shown {
  fn text(self) -> Text {
    match self {
      :same_start(a, b) => "movers {a} and {b} have the same start"
      :same_goal(a, b) => "movers {a} and {b} have the same goal"
      :no_route(mover) => "mover {mover} has no way to reach its goal and stay there"
      :deadlock(movers) => "movers {movers} can't all get past one another"
    }
  }
}

// Each path ends on the tick that its mover parks.
pub type Answer = paths(List<List<Int>>) | impossible(Obstacle)

// The problem has to be valid.
pub fn search(problem: Problem, edit budget: Budget) -> Answer {
  claim fails == has_run_out()
  claim if succeeds and result is :impossible(obstacle) { is_real_obstacle(problem, obstacle) }
  claim if succeeds and result is :paths(paths) { paths.size == problem.movers.size }
  claim every rival: List<List<Int>> {
    if succeeds and result is :paths(paths) and is_valid_plan(problem, rival) {
      paths.sum(path => path.size) <= rival.sum(path => path.size)
    }
  }

  if find_twins(problem) is some(obstacle) { return :impossible(obstacle) }
  layout = Layout.new(problem, edit budget)
  search_layout(layout, edit budget)
}

// The rest of `search`, for a problem in which no two movers share a start or a goal.
pub fn search_layout(layout: Layout, edit budget: Budget) -> Answer {
  spec problem = layout.problem
  claim fails == has_run_out()
  claim if succeeds { budget.has_paid(old budget, 0) }
  claim if succeeds and result is :impossible(obstacle) { is_real_obstacle(problem, obstacle) }
  claim if succeeds and result is :paths(paths) { paths.size == problem.movers.size }
  claim every rival: List<List<Int>> {
    if succeeds and result is :paths(paths) and is_valid_plan(problem, rival) {
      paths.sum(path => path.size) <= rival.sum(path => path.size)
    }
  }

  var fleet = Fleet.new(layout)
  if plan_alone(edit fleet, edit budget) is some(obstacle) { return :impossible(obstacle) }
  everyone = all_movers(layout.movers.size)
  prove everyone == range_list(0, problem.movers.size) and totals.are_movers(problem, everyone)
  var groups = Partition.new(layout.movers.size)
  loop {
    invariant identical(fleet.layout, layout)
    invariant is_least_by_group(problem, groups, fleet.paths(), everyone)
    decreases budget.steps_left()

    paths = fleet.write_out(everyone, edit budget)
    prove paths == fleet.paths()
    proof whole_is_least(problem, groups, paths, everyone)
    clash = conflicts.find_clash(paths, edit budget) else return :paths(paths)
    spec (earlier_groups, earlier_paths) = (groups, fleet.paths())
    groups.join(clash.first, clash.second)
    group = groups.part_of(clash.first, everyone)
    proof totals.part_is_in_order(problem, groups, group, clash.first, everyone)
    if conflicts.resolve(group, edit fleet, edit budget) is :stuck(movers) {
      return :impossible(:deadlock(movers))
    }

    proof resolving_keeps_least(
      problem,
      groups,
      earlier_groups,
      fleet.paths(),
      earlier_paths,
      everyone,
      clash.first,
      group,
    )
  }
}

// Finds two movers that share a start or a goal.
pub fn find_twins(problem: Problem) -> Obstacle? {
  claim if result is some(obstacle) { is_real_obstacle(problem, obstacle) }

  if first_repeat(problem.movers.map(mover => mover.start)) is some((a, b)) {
    return :same_start(a, b)
  }

  (a, b) = try first_repeat(problem.movers.map(mover => mover.goal))
  :same_goal(a, b)
}

// Gives each mover the quickest path that it would have alone, unless one of them has none.
pub fn plan_alone(edit fleet: Fleet, edit budget: Budget) -> Obstacle? {
  spec problem = (old fleet).layout.problem
  spec everyone = range_list(0, problem.movers.size)
  claim fails == has_run_out()
  claim if succeeds { budget.has_paid(old budget, 0) }
  claim identical(fleet.layout, old fleet.layout)
  claim if succeeds and result is some(obstacle) { is_real_obstacle(problem, obstacle) }
  claim every rival: List<List<Int>> {
    if succeeds and result is none and is_valid_for(problem, rival, everyone) {
      every mover in everyone {
        totals.size_of(fleet.paths(), mover) <= totals.size_of(rival, mover)
      }
    }
  }

  for mover in 0..fleet.layout.movers.size {
    invariant identical(fleet.layout, old fleet.layout)
    invariant every rival: List<List<Int>> {
      if is_valid_for(problem, rival, everyone) {
        every planned in 0..mover {
          totals.size_of(fleet.paths(), planned) <= totals.size_of(rival, planned)
        }
      }
    }

    prove every rival: List<List<Int>> {
      if is_valid_for(problem, rival, everyone) { is_rival(problem, rival, [mover], []) }
    } by {
      totals.valid_for_fewer(problem, rival, everyone, [mover])
    }

    proposal = fleet.propose([mover], [], edit budget) else return :no_route(mover)
    fleet.follow(proposal.routes, edit budget)
  }

  none
}

// The indexes of two equal nodes, if there are any.
fn first_repeat(nodes: [Int]) -> (Int, Int)? {
  claim if result is some((a, b)) { 0 <= a < b < nodes.size and nodes[a] == nodes[b] }

  var seen = Map<Int, Int>()
  for index, node in nodes {
    if seen.put(node, index) is some(earlier) { return (earlier, index) }
  }

  none
}

pub spec fn is_real_obstacle(problem: Problem, obstacle: Obstacle) -> Bool {
  movers = problem.movers
  are_stuck(problem, obstacle.movers()) and match obstacle {
    :same_start(a, b) => 0 <= a < b < movers.size and movers[a].start == movers[b].start
    :same_goal(a, b) => 0 <= a < b < movers.size and movers[a].goal == movers[b].goal
    :no_route(_) | :deadlock(_) => true
  }
}

pub spec fn Obstacle.movers(self) -> [Int] {
  match self {
    :same_start(a, b) | :same_goal(a, b) => [a, b]
    :no_route(mover) => [mover]
    :deadlock(movers) => movers
  }
}
