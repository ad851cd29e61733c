// What makes a problem and a plan valid, in words that claims can use. Nothing here is compiled,
// and nothing here calls the code that it judges.

import ./clash { collide_at, never_collide, node_at }
import ./problem { Closure, Edge, Mover, Place, Problem }

// Whether a problem names only places that it has, and its closures run forward.
pub spec fn is_well_formed(problem: Problem) -> Bool {
  count = problem.node_count
  (every edge in problem.edges { 0 <= edge.from < count and 0 <= edge.to < count })
    and (every mover in problem.movers { 0 <= mover.start < count and 0 <= mover.goal < count })
    and every closure in problem.closures {
      has_place(problem, closure.place) and closure.from <= (closure.until else closure.from)
    }
}

spec fn has_place(problem: Problem, place: Place) -> Bool {
  match place {
    :node(node) => 0 <= node < problem.node_count
    :edge(a, b) => has_edge(problem.edges, a, b) or has_edge(problem.edges, b, a)
    :direction(a, b) => has_edge(problem.edges, a, b)
  }
}

// Whether a list names only movers that the problem has, and there's a plan to keep them to.
pub spec fn can_keep(problem: Problem, movers: [Int], has_starting_plan: Bool) -> Bool {
  every mover in movers { 0 <= mover < problem.movers.size and has_starting_plan }
}

pub spec fn is_valid_plan(problem: Problem, paths: [List<Int>]) -> Bool {
  paths.size == problem.movers.size
    and (every i in 0..paths.size { is_valid_path(problem, problem.movers[i], paths[i]) })
    and never_collide(paths)
}

// Whether a plan would be valid if only these movers were there. The others' paths don't matter.
pub spec fn is_valid_for(problem: Problem, paths: [List<Int>], movers: [Int]) -> Bool {
  opaque
  paths.size == problem.movers.size
    and (every i in movers {
      0 <= i < paths.size and is_valid_path(problem, problem.movers[i], paths[i])
    })
    and every a in movers {
      every b in movers {
        every tick: Int {
          a == b or tick < 0 or not collide_at(paths[a], paths[b], tick)
        }
      }
    }
}

// Whether some of a problem's movers would have no plan even if the others weren't there.
pub spec fn are_stuck(problem: Problem, movers: [Int]) -> Bool {
  (every i in movers { 0 <= i < problem.movers.size })
    and every paths: List<List<Int>> { not is_valid_for(problem, paths, movers) }
}

// Whether a path would do for a mover that had the graph to itself.
pub spec fn is_valid_path(problem: Problem, mover: Mover, path: [Int]) -> Bool {
  path.size > 0
    and path[0] == mover.start
    and path[path.size - 1] == mover.goal
    and (every tick in 0..path.size - 1 {
      path[tick] == path[tick + 1] or has_edge(problem.edges, path[tick], path[tick + 1])
    })
    and every tick: Int { tick < 0 or keeps_out(problem.closures, path, tick) }
}

pub spec fn has_edge(edges: [Edge], from: Int, to: Int) -> Bool {
  any edge in edges {
    (edge.from == from and edge.to == to)
      or (edge.from == to and edge.to == from and not edge.is_one_way)
  }
}

pub spec fn keeps_out(closures: [Closure], path: [Int], tick: Int) -> Bool {
  every i in 0..closures.size { not trespasses(closures[i], path, tick) }
}

// Whether a mover is on a closed node at this tick, or sets off along a closed edge.
pub spec fn trespasses(closure: Closure, path: [Int], tick: Int) -> Bool {
  if tick < closure.from or (closure.until is some(until) and tick >= until) { return false }
  here = node_at(path, tick)
  next = node_at(path, tick + 1)
  match closure.place {
    :node(node) => here == node
    :edge(a, b) => here != next and ((here == a and next == b) or (here == b and next == a))
    :direction(a, b) => here != next and here == a and next == b
  }
}

// The tick from which a path stays on its last node.
pub spec fn arrival_of(path: [Int]) -> Int {
  claim path.size == 0 or 0 <= result < path.size
  claim every tick in 0..path.size {
    if tick >= result { path[tick] == path[path.size - 1] }
  }

  claim if 0 < result < path.size { path[result - 1] != path[path.size - 1] }

  if path.size <= 1 { return 0 }
  if path[path.size - 2] == path[path.size - 1] {
    arrival_of(path[..path.size - 1])
  } else {
    path.size - 1
  }
}

pub spec fn total_arrival(paths: [List<Int>]) -> Int { paths.sum(path => arrival_of(path)) }

// The sum of some paths' last ticks. A search ends each path on the tick that its mover parks, so
// this is how it counts a total.
pub spec fn total_duration(paths: [List<Int>]) -> Int { paths.sum(path => path.size) - paths.size }

// Whether no valid plan has a total below this.
pub spec fn is_floor(problem: Problem, floor: Int) -> Bool {
  every paths: List<List<Int>> {
    if is_valid_plan(problem, paths) { floor <= total_arrival(paths) }
  }
}

// Whether some movers are at every tick where a starting plan has them.
pub spec fn keeps_routes(paths: [List<Int>], start: [List<Int>], movers: [Int]) -> Bool {
  paths.size == start.size and every mover in movers {
    0 <= mover < paths.size and is_same_route(paths[mover], start[mover])
  }
}

pub spec fn is_same_route(a: [Int], b: [Int]) -> Bool {
  a.size > 0 and b.size > 0 and every tick: Int { node_at(a, tick) == node_at(b, tick) }
}

// A plan's paths, each cut off at its arrival.
pub spec fn trimmed(paths: [List<Int>]) -> [List<Int>] {
  paths.map(path => path[..min(path.size, arrival_of(path) + 1)])
}

pub proof fn trimming_keeps_valid(problem: Problem, paths: [List<Int>]) {
  require is_valid_plan(problem, paths)
  claim is_valid_plan(problem, trimmed(paths))
  claim total_duration(trimmed(paths)) == total_arrival(paths)

  prove every i in 0..paths.size {
    every tick: Int {
      node_at(trimmed(paths)[i], tick) == node_at(paths[i], tick)
        and node_at(trimmed(paths)[i], tick + 1) == node_at(paths[i], tick + 1)
    }
  }
}

// A search compares plans by their durations, and any plan can be cut off at its arrivals.
pub proof fn durations_give_floor(problem: Problem, floor: Int) {
  require every paths: List<List<Int>> {
    if is_valid_plan(problem, paths) { floor <= total_duration(paths) }
  }

  claim is_floor(problem, floor)

  prove every paths: List<List<Int>> {
    if is_valid_plan(problem, paths) { floor <= total_arrival(paths) }
  } by {
    trimming_keeps_valid(problem, paths)
    prove floor <= total_duration(trimmed(paths))
  }
}

pub proof fn valid_for_any(problem: Problem, paths: [List<Int>], movers: [Int]) {
  require is_valid_plan(problem, paths) and every i in movers { 0 <= i < problem.movers.size }
  claim is_valid_for(problem, paths, movers)
}
