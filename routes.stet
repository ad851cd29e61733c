// Plans timed paths for several movers on one graph, so that they never share a node or meet
// head-on, and checks plans that were made elsewhere.

pub module

import ./checker
import ./clash
import ./problem as input
import ./rules { is_valid_plan }

pub type Problem = input.Problem
pub type Edge = input.Edge
pub type Mover = input.Mover
pub type Closure = input.Closure
pub type Place = input.Place
pub type InvalidProblem = input.InvalidProblem
pub type Fault = checker.Fault
pub type Clash = clash.Clash
pub type ClashKind = clash.ClashKind

// Checks a plan that was made elsewhere. It returns none if the plan is valid, even if a quicker
// one exists. `paths[mover][tick]` is a node, and a mover stays on its last node for good, so the
// paths may differ in length.
pub fn find_fault(problem: Problem, paths: [List<Int>]) -> Fault? fails InvalidProblem {
  claim if succeeds { (result is none) == is_valid_plan(problem, paths) }
  claim if succeeds and result is some(fault) { checker.is_real_fault(problem, paths, fault) }

  problem.validate()
  checker.find_fault(problem, paths)
}
