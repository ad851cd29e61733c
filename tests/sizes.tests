// Problems that are large in one way. Work that grew with the square of their size would take many
// minutes, so each of these tests would run out of time.

import routes { Closure, Edge, Mover, Problem }
import ./problems { corridor }

// Two nodes that take turns to close, so that a mover has to cross between them at every tick.
fn seesaw(turns: Size) -> Problem {
  var closures = List<Closure>()
  for turn in 0..turns {
    closures.push(Closure { place: :node(1), from: 2 * turn, until: 2 * turn + 1 })
    closures.push(Closure { place: :node(0), from: 2 * turn + 1, until: 2 * turn + 2 })
  }

  edges: List<Edge> = [Edge { from: 0, to: 1 }]
  Problem { node_count: 2, edges, movers: [Mover { start: 0, goal: 1 }], closures }
}

test "a place may have very many closures" {
  set_time_limit(60s)
  problem = seesaw(200_000)
  var path = List.filled_by(400_000, tick => tick % 2)
  expect routes.plan(problem) is :planned(plan) and plan.paths == [path]
  expect routes.find_fault(problem, [path]) is none
  path[399_998] = 1
  expect routes.find_fault(problem, [path]) == :closed(0, 399_998, 399_998)
}

// A second mover has to wait outside until the seesaw has stopped.
fn seesaw_with_onlooker(turns: Size) -> Problem {
  var problem = seesaw(turns)
  problem.node_count = 3
  problem.edges.extend([
    Edge { from: 2, to: 0, is_one_way: true },
    Edge { from: 2, to: 1, is_one_way: true },
  ])
  problem.movers.push(Mover { start: 2, goal: 0 })
  problem
}

test "the budget stops a search among paths that come to the same nodes very often" {
  set_time_limit(60s)
  expect routes.plan(seesaw_with_onlooker(200_000), 4_000_000) == :out_of_budget
}

test "a mover is planned beside one that comes to the same nodes very often" {
  set_time_limit(60s)
  expect routes.plan(seesaw_with_onlooker(50_000)) is :planned(plan)
    and plan.total_arrival_time() == 99_999 + 100_000
}

test "movers that have parked don't slow the checking of one that goes far" {
  set_time_limit(60s)
  size = 100_000
  trips = List.filled_by(size, i => (size + i, size + i)) + [(0, size - 1)]
  var paths: List<List<Int>> = List.filled_by(size, i => [size + i])
  paths.push(List.filled_by(size, tick => Int(tick)))
  expect routes.find_fault(corridor(2 * size, [], trips), paths) is none
}

// There are as many nodes, edges, movers, closures and ticks, so work that went with the product of
// any two would be far too much. A row of movers all take one step and park, and much later another
// comes up behind them, having waited or walked.
test "checking takes time in proportion to what's given, though it's large in every way" {
  set_time_limit(60s)
  size = 60_000
  (is_waiting, is_listed_first, runs_into_row) =
    each((false, false, false), (true, true, false), (false, true, true), (true, false, true))

  late = List.filled_by(size, tick => if is_waiting { size - 1 } else { Int(tick) })
    + if runs_into_row { [size, size + 1, size] } else { [size, size, size] }
  var paths: List<List<Int>> = List.filled_by(size, i => [size + i, size + i + 1])
  paths.insert(if is_listed_first { 0 } else { size }, late)
  problem = Problem {
    ..corridor(2 * size + 1, [], paths.map(path => (path[0], path[path.size - 1]))),
    closures: List.filled_by(size, i => Closure {
      place: :node(0),
      from: 2 * i + 1,
      until: 2 * i + 2,
    }),
  }

  fault = routes.find_fault(problem, paths)
  if runs_into_row {
    expect fault is some(:clash(clash))
      and (clash.tick, clash.kind) == (size + 1, :same_node(size + 1))
  } else {
    expect fault is none
  }
}

test "a kept mover may have a very long path, and be listed very often" {
  set_time_limit(60s)
  dithering = List.filled_by(200_000, tick => tick % 2)
  start: List<List<Int>> = [dithering, [3, 3, 3, 2]]
  problem = corridor(4, [], [(0, 1), (3, 2)])
  expect routes.plan_with_slack(
    problem,
    0,
    starting_plan: start,
    kept_movers: List.filled(200_000, 0),
  ) is :found(rated)
    and rated.plan.paths[0] == dithering
    and rated.plan.arrival_time(1) == 1
}
