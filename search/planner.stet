// The whole search: it plans each mover separately, and then resolves their clashes.
//
// Movers are only put in one group once their paths clash, so jams that have nothing to do with one
// another add to the work, and don't multiply it. Each group has the least total that it could have
// alone, so once no groups clash, the whole plan has the least total too.

import ../clash { first_clash }
import ../problem { Problem }
import ./access { Access }
import ./budget { Budget }
import ./conflicts
import ./layout { Layout }
import ./partition { Partition }
import ./solo { quickest_path }
import ./traffic { Traffic }

// Why no plan exists. The movers that it names would be stuck even if the others weren't there.
pub type Obstacle = same_start(Int, Int) | same_goal(Int, Int) | no_route(Int) | deadlock(List<Int>)

Obstacle is Shown {
  fn text(self) -> Text {
    match self {
      :same_start(a, b) => "movers {a} and {b} have the same start"
      :same_goal(a, b) => "movers {a} and {b} have the same goal"
      :no_route(mover) => "mover {mover} has no way to reach its goal and stay there"
      :deadlock(movers) => "movers {movers} can't all get past one another"
    }
  }
}

// Each path ends on the tick that its mover parks.
pub type Answer = paths(List<List<Int>>) | impossible(Obstacle)

// The problem has to be valid.
pub fn search(problem: Problem, edit budget: Budget) -> Answer {
  if first_repeat(problem.movers.map(mover => mover.start)) is some((a, b)) {
    return :impossible(:same_start(a, b))
  }

  if first_repeat(problem.movers.map(mover => mover.goal)) is some((a, b)) {
    return :impossible(:same_goal(a, b))
  }

  layout = Layout.new(problem, edit budget)
  var traffic = Traffic.new(problem.node_count, problem.movers.size)
  for mover in 0..problem.movers.size {
    path = quickest_path(layout, Access.new(layout, mover, []), traffic, edit budget)
    traffic.set_path(mover, path else return :impossible(:no_route(mover)))
  }

  var groups = Partition.new(problem.movers.size)
  loop {
    budget.spend(traffic.paths.sum(path => path.size))
    clash = first_clash(traffic.paths) else return :paths(traffic.paths)
    groups.join(clash.first, clash.second)
    group = groups.part_of(clash.first)
    if not conflicts.resolve(layout, group, edit traffic, edit budget) {
      return :impossible(:deadlock(group))
    }
  }
}

// The indexes of two equal nodes, if there are any.
fn first_repeat(nodes: [Int]) -> (Int, Int)? {
  var seen = Map<Int, Int>()
  for index, node in nodes {
    if seen.put(node, index) is some(earlier) { return (earlier, index) }
  }

  none
}
