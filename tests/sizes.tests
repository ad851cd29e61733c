// Problems that are large in one way. Work that grew with the square of their size would take many
// minutes, so each of these tests would run out of time.

import routes { Closure, Edge, Mover, Problem }
import ./model { corridor }

// Two nodes that take turns to close, so that a mover has to cross between them at every tick.
fn seesaw(turns: Size) -> Problem {
  var closures = List<Closure>()
  for turn in 0..turns {
    closures.push(Closure { place: :node(1), from: 2 * turn, until: 2 * turn + 1 })
    closures.push(Closure { place: :node(0), from: 2 * turn + 1, until: 2 * turn + 2 })
  }

  edges: List<Edge> = [Edge { from: 0, to: 1 }]
  Problem { node_count: 2, edges, movers: [Mover { start: 0, goal: 1 }], closures }
}

test "a place may have very many closures" {
  set_time_limit(60s)
  problem = seesaw(200_000)
  var path = List.filled_by(400_000, tick => tick % 2)
  expect routes.plan(problem) is :planned(plan) and plan.paths == [path]
  expect routes.find_fault(problem, [path]) is none
  path[399_998] = 1
  expect routes.find_fault(problem, [path]) == :closed(0, 399_998, 399_998)
}

test "the budget stops a search among paths that come to the same nodes very often" {
  set_time_limit(60s)
  var problem = seesaw(200_000)
  problem.node_count = 3
  problem.edges.extend([
    Edge { from: 2, to: 0, is_one_way: true },
    Edge { from: 2, to: 1, is_one_way: true },
  ])
  problem.movers.push(Mover { start: 2, goal: 0 })
  expect routes.plan(problem, 4_000_000) == :out_of_budget
}

test "movers that have parked don't slow the checking of one that goes far" {
  set_time_limit(60s)
  size = 100_000
  trips = List.filled_by(size, i => (size + i, size + i)) + [(0, size - 1)]
  var paths: List<List<Int>> = List.filled_by(size, i => [size + i])
  paths.push(List.filled_by(size, tick => Int(tick)))
  expect routes.find_fault(corridor(2 * size, [], trips), paths) is none
}
