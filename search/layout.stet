// A problem, arranged for searching.

import ../problem { Closure, Edge, Mover, Problem, allowed_moves }
import ../rules { has_edge, is_valid_path }
import ./budget { Budget, has_run_out }
import ./timetable { Timetable }
import ./totals { are_movers }

pub type Layout {
  pub readonly movers: List<Mover>,
  pub readonly successors: List<List<Int>>,
  pub readonly closures: Timetable,
  distances: List<List<Int>>,  // For each mover, from each node to its goal.
  pub readonly problem: ProofOnly<Problem>,
}
  claim @movers == @problem.movers and @closures.closures == @problem.closures
  claim lists_every_edge(@successors, @problem.edges, false)
  claim @distances.size == @movers.size and every mover, distances in @distances {
    never_overestimates(distances, @problem.edges, @movers[mover].goal)
  }

const unreachable = -1

// Looking along this many edges takes about as long as a step of a search.
const edges_per_step = 16

// So does copying this many distances.
const distances_per_step = 16

// The problem has to be valid.
pub fn Layout.new(problem: Problem, edit budget: Budget) -> Layout {
  claim fails == has_run_out()
  claim if succeeds { result.problem == problem }
  claim if succeeds {
    budget.has_paid(
      old budget,
      (problem.movers.size + 1) * problem.node_count + problem.edges.size + problem.closures.size,
    )
  }

  budget.spend(problem.node_count + problem.edges.size + problem.closures.size)
  var successors = List.filled(problem.node_count, List<Int>())
  var predecessors = List.filled(problem.node_count, List<Int>())
  moves = allowed_moves(problem.edges)
  for (from, to) in moves {
    invariant every move in moves {
      _rest.has(move) or (links(successors, move.0, move.1) and links(predecessors, move.1, move.0))
    }

    if from == to { continue }  // That's only a wait, which every node allows.
    successors[from].push(to)
    predecessors[to].push(from)
  }

  prove lists_every_edge(predecessors, problem.edges, true)
  var distances = List<List<Int>>()
  for index, mover in problem.movers {
    invariant distances.size == index
    invariant every done in 0..index {
      never_overestimates(distances[done], problem.edges, problem.movers[done].goal)
    }

    // It has paid for the graph, and for each mover's distances so far.
    invariant budget.has_paid(
      old budget,
      (index + 1) * problem.node_count + problem.edges.size + problem.closures.size,
    )

    budget.spend(problem.node_count + problem.edges.size / edges_per_step)
    distances.push(distances_to(mover.goal, predecessors))
  }

  Layout {
    movers: problem.movers,
    successors,
    closures: Timetable.new(problem.closures),
    distances,
    problem: proof_only(problem),
  }
}

// The layout of the same graph with only some of the movers, and with these closures in place of
// its own. It keeps those movers' distances, which can take most of a budget to work out.
pub fn Layout.narrowed(
  take self,
  movers: [Int],
  closures: [Closure],
  edit budget: Budget,
) -> Layout {
  proved require are_movers(@problem, movers)
  claim if succeeds {
    is_narrowed(result.problem, (old self).problem, movers, closures)
  }

  budget.spend(movers.size + closures.size)
  chosen = movers.map(mover => @movers[mover])
  spec problem = Problem { ..@problem, movers: chosen, closures }
  spec whole = @distances
  var distances = List<List<Int>>(), rest = take @distances
  for done, mover in movers {
    invariant rest.size == whole.size
      and every later in done..movers.size { rest[movers[later]] == whole[movers[later]] }

    distances.push(replace(edit rest[mover], []))
  }

  Layout {
    movers: chosen,
    successors: take @successors,
    closures: Timetable.new(closures),
    distances,
    problem: proof_only(problem),
  }
}

// A copy of the layout, with these closures in place of its own.
pub fn Layout.with_closures(self, closures: [Closure], edit budget: Budget) -> Layout {
  claim if succeeds {
    result.problem == Problem { ..@problem, closures } and budget.has_paid(old budget, 1)
  }

  budget.spend(1 + closures.size + @successors.sum(next => 1 + next.size / edges_per_step))
  for _ in @movers { budget.spend(@successors.size / distances_per_step) }
  spec problem = Problem { ..@problem, closures }
  Layout { ..self, closures: Timetable.new(closures), problem: proof_only(problem) }
}

// The index of each of this many movers, in order.
pub fn all_movers(count: Size) -> List<Int> {
  claim result == range_list(0, count)

  List.filled_by(count, mover => Int(mover))
}

// The fewest moves from a node to a mover's goal if nothing were closed, or none if there's no way.
pub fn Layout.distance(self, mover: Int, node: Int) -> Int? {
  claim (result else -1) == @moves_to_goal(mover, node)
  claim if result is some(moves) { moves >= 0 }

  distance = @distances[mover][node]
  if distance == unreachable { none } else { distance }
}

fn distances_to(goal: Int, predecessors: [List<Int>]) -> List<Int> {
  claim result.size == predecessors.size and 0 <= goal < result.size and result[goal] == 0
  claim every distance in result { distance >= unreachable }
  claim every node in 0..result.size {
    result[node] == unreachable or is_settled(result, node, predecessors[node])
  }

  // The nodes before `next` have been looked behind, and the rest are waiting, nearest first.
  var distances = List.filled(predecessors.size, unreachable), found: List<Int> = [goal], next = 0
  distances[goal] = 0
  while next < found.size {
    invariant is_nearest_first(distances, found, next)

    // Once every node is settled, no edge is a shortcut, so no distance is too long.
    invariant every done in 0..next {
      is_settled(distances, found[done], predecessors[found[done]])
    }

    decreases found.size - next + distances.count_of(unreachable)

    node = found[next]
    spec total = found.size + distances.count_of(unreachable)
    for at, previous in predecessors[node] {
      invariant distances.size == predecessors.size and distances[goal] == 0
      invariant every distance in distances { distance >= unreachable }
      invariant is_nearest_first(distances, found, next)
      invariant every done in 0..next {
        is_settled(distances, found[done], predecessors[found[done]])
      }

      invariant is_settled(distances, node, predecessors[node][..at])
      invariant found.size + distances.count_of(unreachable) == total

      if distances[previous] == unreachable {
        distances[previous] = distances[node] + 1
        found.push(previous)
      }
    }

    next += 1
  }

  distances
}

pub spec fn is_narrowed(
  small: Problem,
  whole: Problem,
  movers: [Int],
  closures: [Closure],
) -> Bool {
  small.edges == whole.edges
    and small.closures == closures
    and small.movers.size == movers.size
    and every index, mover in movers { whole.movers.get(mover) == small.movers[index] }
}

// What `distance` gives, or -1 for none.
pub spec fn Layout.moves_to_goal(self, mover: Int, node: Int) -> Int {
  if 0 <= mover < @distances.size and 0 <= node < @distances[mover].size {
    @distances[mover][node]
  } else {
    unreachable
  }
}

// No path gets from a node to its goal in fewer moves than the layout says.
pub proof fn distance_is_least(layout: Layout, mover: Int, path: [Int], tick: Int) {
  require 0 <= mover < layout.movers.size and 0 <= tick < path.size
  require is_valid_path(layout.problem, layout.movers[mover], path)
  claim 0 <= layout.moves_to_goal(mover, path[tick]) <= path.size - 1 - tick
  decreases path.size - tick

  if tick + 1 < path.size { distance_is_least(layout, mover, path, tick + 1) }
}

pub spec fn links(neighbors: [List<Int>], from: Int, to: Int) -> Bool {
  from == to or (0 <= from < neighbors.size and neighbors[from].has(to))
}

spec fn lists_every_edge(neighbors: [List<Int>], edges: [Edge], is_backward: Bool) -> Bool {
  every from: Int {
    every to: Int {
      if has_edge(edges, from, to) {
        if is_backward { links(neighbors, to, from) } else { links(neighbors, from, to) }
      }
    }
  }
}

spec fn never_overestimates(distances: [Int], edges: [Edge], goal: Int) -> Bool {
  0 <= goal < distances.size
    and distances[goal] == 0
    and (every distance in distances { distance >= unreachable })
    and every from: Int {
      every to in 0..distances.size {
        if has_edge(edges, from, to) and distances[to] >= 0 {
          0 <= from < distances.size and 0 <= distances[from] <= distances[to] + 1
        }
      }
    }
}

// Whether each of these neighbors is at most one move further away than a node.
spec fn is_settled(distances: [Int], node: Int, neighbors: [Int]) -> Bool {
  0 <= node < distances.size and every neighbor in neighbors {
    0 <= neighbor < distances.size and 0 <= distances[neighbor] <= distances[node] + 1
  }
}

// Whether `found` has just the nodes that have a distance, in its order, and none is more than one
// move beyond those that are waiting.
spec fn is_nearest_first(distances: [Int], found: [Int], next: Int) -> Bool {
  (every node in found { 0 <= node < distances.size and distances[node] >= 0 })
    and (every node in 0..distances.size { distances[node] == unreachable or found.has(node) })
    and every a in 0..found.size {
      every b in 0..found.size {
        (b < a or distances[found[a]] <= distances[found[b]])
          and (a < next or distances[found[b]] <= distances[found[a]] + 1)
      }
    }
}
