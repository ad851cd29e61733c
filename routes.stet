// Plans timed paths for several movers on one graph, so that they never share a node or meet
// head-on, and checks plans that were made elsewhere.

pub module

import ./problem as input

pub type Problem = input.Problem
pub type Edge = input.Edge
pub type Mover = input.Mover
pub type Closure = input.Closure
pub type Place = input.Place
pub type InvalidProblem = input.InvalidProblem
