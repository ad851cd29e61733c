// What a user asks for: a graph, the movers on it, and the times when parts of it are closed.

import ./rules { can_keep, has_edge, is_well_formed }

// Nodes are numbered from 0, and a mover is known by its index in `movers`.
pub data Problem {
  node_count: Size,
  edges: List<Edge>,
  movers: List<Mover>,
  closures: List<Closure> = [],
}

// Crossing an edge takes one tick. It can be crossed in either direction, unless it's one-way.
pub data Edge { from: Int, to: Int, is_one_way: Bool = false }

// A mover is at its start at tick 0, and parks at its goal for good.
pub data Mover { start: Int, goal: Int }

// Closes a place from the tick `from`. It's open again at `until`, or never if that's none.
pub data Closure { place: Place, from: Size = 0, until: Size? = none }

// Nobody may be on a closed node, or set off along a closed edge. `:edge(a, b)` closes both
// directions, and `:direction(a, b)` only the one from a to b.
pub type Place = node(Int) | edge(Int, Int) | direction(Int, Int)

// A mistake in a Problem. Each case holds the index of the edge, mover or closure that has it.
pub type InvalidProblem =
  | edge_off_graph(Int)
  | mover_off_graph(Int)
  | closure_off_graph(Int)
  | closure_ends_before_it_starts(Int)

InvalidProblem is Shown {
  fn text(self) -> Text {
    match self {
      :edge_off_graph(i) => "edge {i} names a node that isn't in the graph"
      :mover_off_graph(i) => "mover {i} has a start or a goal that isn't in the graph"
      :closure_off_graph(i) => "closure {i} names a place that isn't in the graph"
      :closure_ends_before_it_starts(i) => "closure {i} ends before it starts"
    }
  }
}

// Fails at the first mistake. A closure of a place that doesn't exist is one, since ignoring it
// would send movers through the place that the user meant to close.
pub fn Problem.validate(self) fails InvalidProblem {
  claim succeeds == is_well_formed(self)

  for index, edge in @edges {
    if not (@has_node(edge.from) and @has_node(edge.to)) { fail :edge_off_graph(index) }
  }

  for index, mover in @movers {
    if not (@has_node(mover.start) and @has_node(mover.goal)) { fail :mover_off_graph(index) }
  }

  moves = allowed_moves(@edges)
  for index, closure in @closures {
    exists = match closure.place {
      :node(node) => @has_node(node)
      :edge(a, b) => moves.has((a, b)) or moves.has((b, a))
      :direction(a, b) => moves.has((a, b))
    }

    if not exists { fail :closure_off_graph(index) }
    if closure.until is some(until) and until < closure.from {
      fail :closure_ends_before_it_starts(index)
    }
  }
}

fn Problem.has_node(self, node: Int) -> Bool { 0 <= node < @node_count }

// A mistake in a list of kept movers. `:no_such_mover` holds the number that isn't a mover's index.
pub type InvalidKeptMovers = no_such_mover(Int) | no_starting_plan

InvalidKeptMovers is Shown {
  fn text(self) -> Text {
    match self {
      :no_such_mover(index) => "there's no mover {index} to keep"
      :no_starting_plan => "there's no starting plan to keep a mover's path from"
    }
  }
}

pub fn Problem.validate_kept(self, kept_movers: [Int], has_starting_plan: Bool)
    fails InvalidKeptMovers {
  claim succeeds == can_keep(self, kept_movers, has_starting_plan)

  for index in kept_movers {
    if not 0 <= index < @movers.size { fail :no_such_mover(index) }
  }

  if not (has_starting_plan or kept_movers.is_empty()) { fail :no_starting_plan }
}

// Every (from, to) that some edge allows, once each.
pub fn allowed_moves(edges: [Edge]) -> Set<(Int, Int)> {
  claim every from: Int {
    every to: Int { result.has((from, to)) == has_edge(edges, from, to) }
  }

  var moves = Set<(Int, Int)>()
  for edge in edges {
    moves.add((edge.from, edge.to))
    if not edge.is_one_way { moves.add((edge.to, edge.from)) }
  }

  moves
}
