// The whole search: it plans each mover separately, and then resolves their clashes.
//
// Movers are only put in one group once their paths clash, so jams that have nothing to do with one
// another add to the work, and don't multiply it. Each group has the least total that it could have
// alone, so once no groups clash, the whole plan has the least total too.

import ../problem { Problem }
import ./budget { Budget, has_run_out }
import ./conflicts
import ./fleet { Fleet }
import ./layout { Layout }
import ./partition { Partition }

// Why no plan exists. The movers that it names would be stuck even if the others weren't there.
pub type Obstacle = same_start(Int, Int) | same_goal(Int, Int) | no_route(Int) | deadlock(List<Int>)

Obstacle is Shown {
  fn text(self) -> Text {
    match self {
      :same_start(a, b) => "movers {a} and {b} have the same start"
      :same_goal(a, b) => "movers {a} and {b} have the same goal"
      :no_route(mover) => "mover {mover} has no way to reach its goal and stay there"
      :deadlock(movers) => "movers {movers} can't all get past one another"
    }
  }
}

// Each path ends on the tick that its mover parks.
pub type Answer = paths(List<List<Int>>) | impossible(Obstacle)

// The problem has to be valid.
pub fn search(problem: Problem, edit budget: Budget) -> Answer {
  claim fails == has_run_out()

  if first_repeat(problem.movers.map(mover => mover.start)) is some((a, b)) {
    return :impossible(:same_start(a, b))
  }

  if first_repeat(problem.movers.map(mover => mover.goal)) is some((a, b)) {
    return :impossible(:same_goal(a, b))
  }

  layout = Layout.new(problem, edit budget)
  var fleet = Fleet.new(layout)
  for mover in 0..problem.movers.size {
    proposal = fleet.propose([mover], [], edit budget) else return :impossible(:no_route(mover))
    fleet.follow(proposal.routes, edit budget)
  }

  everyone = List.filled_by(problem.movers.size, mover => Int(mover))
  var groups = Partition.new(problem.movers.size)
  loop {
    decreases budget.steps_left()

    clash = conflicts.find_clash(fleet.paths(), edit budget) else return :paths(fleet.paths())
    groups.join(clash.first, clash.second)
    if conflicts.resolve(groups.part_of(clash.first, everyone), edit fleet, edit budget)
        is :stuck(movers) {
      return :impossible(:deadlock(movers))
    }
  }
}

// The indexes of two equal nodes, if there are any.
fn first_repeat(nodes: [Int]) -> (Int, Int)? {
  var seen = Map<Int, Int>()
  for index, node in nodes {
    if seen.put(node, index) is some(earlier) { return (earlier, index) }
  }

  none
}
