import random
import ../checker { find_fault }
import ../clash { first_clash, position }
import ../problem { Closure, Edge, Place, Problem }
import ../tests/model { least_total }
import ../tests/problems { corridor, locked_floor, small_problem }
import ./access { Ban }
import ./budget { OutOfBudget }
import ./itinerary { itinerary_of }

// The problem's mover is number 0, and the others are in its traffic.
fn scene_for(problem: Problem, others: [List<Int>], edit budget: Budget) -> (Layout, Traffic) {
  layout = Layout.new(problem, edit budget)
  var traffic = Traffic.new(problem.node_count, others.size + 1)
  for index, path in others {
    traffic.set_itinerary(index + 1, itinerary_of(path), edit budget)
  }

  (layout, traffic)
}

fn path_for(
  problem: Problem,
  bans: [Ban] = [],
  steps: Size = 10_000,
  others: [List<Int>] = [],
) -> List<Int>? {
  var budget = Budget.new(steps)
  (layout, traffic) = scene_for(problem, others, edit budget)
  found = try quickest_path(layout, Access.new(layout, 0, bans), traffic, edit budget)
  found.write_out(edit budget)
}

fn with_closure(closure: Closure) -> Problem {
  Problem { ..corridor(4, [], [(0, 3)]), closures: [closure] }
}

test "a path is valid, and as quick as the model's in any traffic" (
  seed: u64,
  walks: List<List<u8>>,
) {
  problem = small_problem(seed, 1)
  others = walks.map(walk => walk.map(node => Int(node) % problem.node_count))
  path = path_for(problem, steps: 1_000_000, others: others)
  expect path.map(nodes => nodes.size - 1) == least_total(problem)
  if path is some(nodes) { expect find_fault(problem, [nodes]) is none }
}

test "a ban works like a closure" (seed: u64) {
  problem = small_problem(seed, 1)
  bans = problem.closures.map(closure => Ban.keep_out(closure))
  expect path_for(Problem { ..problem, closures: [] }, bans) == path_for(problem)
}

test "a mover waits for a door to open" {
  expect path_for(with_closure(Closure { place: :node(2), until: 4 })) == [0, 1, 1, 1, 2, 3]
}

test "of two equally quick paths, a mover takes the one that's clear" {
  row = corridor(4, [], [(0, 2)])
  ring = Problem { ..row, edges: row.edges + [Edge { from: 3, to: 0 }] }
  (taken, clear) = each((1, 3), (3, 1))
  expect path_for(ring, others: [[taken]]) == [0, clear, 2]
  expect path_for(ring, others: [[taken, 0]]) == [0, clear, 2]
}

test "a mover doesn't park until it may stay" {
  expect path_for(with_closure(Closure { place: :node(3), from: 5, until: 6 }))?.size == 7
  expect path_for(corridor(4, [], [(0, 3)]), [:park_after(5)])?.size == 7
  expect path_for(with_closure(Closure { place: :node(3), from: 1 << 56 })) is none
}

test "a long wait costs a step for each tick of the path, and little else" {
  problem = with_closure(Closure { place: :edge(1, 2), until: 100_000 })
  expect path_for(problem, steps: 100_100)?.size == 100_003
  expect path_for(problem, steps: 100_000) fails OutOfBudget {}
}

// Node 2 is three moves away by 0-4-5-2, and two by 0-1-2, where another mover is in the way. The
// goal opens late, so the two ways seem as good, and the clear one is tried first.
test "a late, clear way into a window doesn't hide an early one that has a clash" {
  var problem = corridor(4, [0], [(0, 3)])
  problem.node_count = 6
  problem.edges.extend([Edge { from: 4, to: 5 }, Edge { from: 5, to: 2 }])
  problem.closures.push(Closure { place: :edge(2, 3), from: 3 })
  expect path_for(problem, [:park_after(8)], others: [[1]])?.size == 10
}

// Setting out takes 612 steps. The search takes one for each of 199 nodes, and for each way out of
// one.
test "a search pays for everywhere that it looks, even if it finds no path" {
  problem = Problem {
    ..corridor(200, [], [(0, 199)]),
    closures: [Closure { place: :edge(198, 199) }],
  }

  expect path_for(problem, steps: 612 + 199 + 397) is none
  expect path_for(problem, steps: 612 + 199 + 396) fails OutOfBudget {}
}

// There's a step for each node and one for each way out of it, and it may take them all twice.
test "a lone mover's search is in proportion to the floor, however late it may park" (
  seed: u64,
  late: u16,
) {
  problem = locked_floor(seed, 24, 1)
  size = problem.node_count + 2 * problem.edges.size
  setting_out = 2 * problem.node_count + 2 * problem.edges.size
  expect path_for(problem, [:park_after(late)], steps: setting_out + 2 * size) is none
}

// A long run of the first test ran out of budget on problem 1024, with 8,000 ticks of traffic.
test "a search's steps are in proportion to the traffic, however often it comes back" {
  set_time_limit(60s)
  seed = u64(each(1020..1030))
  problem = small_problem(seed, 1)
  var rng = random.new(seed)
  (count, ticks) = each((1, 20_000), (2, 4_000), (100, 100))
  others =
    List.filled_by(count, _ => List.filled_by(ticks, _ => Int(rng.below(problem.node_count))))
  path = path_for(problem, steps: 50 * count * ticks, others: others)
  expect path.map(nodes => nodes.size - 1) == least_total(problem)
}

fn clearest_for(
  problem: Problem,
  others: [List<Int>],
  limits: Limits = Limits { clashes: 99, arrival: 99 },
) -> List<Int>? {
  var budget = Budget.new(1_000_000)
  (layout, traffic) = scene_for(problem, others, edit budget)
  found = try clearest_path(layout, 0, traffic, limits, edit budget)
  found.write_out(edit budget)
}

test "the clearest path steps aside, unless that would arrive too late" {
  problem = corridor(4, [1], [(0, 3)])
  others: List<List<Int>> = [[3, 2, 1, 0]]
  expect clearest_for(problem, [[3, 3, 2, 1, 0]]) == [0, 1, 4, 4, 1, 2, 3]
  expect clearest_for(problem, others, Limits { clashes: 0, arrival: 5 }) == [0, 1, 4, 1, 2, 3]
  expect clearest_for(problem, others, Limits { clashes: 1, arrival: 4 }) == [0, 1, 2, 3]
  expect clearest_for(problem, others, Limits { clashes: 0, arrival: 4 }) is none
}

test "the clearest path stays at its start until it may leave" {
  problem = corridor(3, [], [(0, 2)])
  limits = Limits { clashes: 0, arrival: forever, departure: 2 }
  expect clearest_for(problem, [], limits) == [0, 0, 0, 1, 2]
  expect clearest_for(problem, [], Limits { ..limits, departure: 1 << 57 }) is none
}

test "the clearest path ends on arrival, even if another mover then has to run into it" {
  problem = Problem { ..corridor(3, [], [(1, 1)]), edges: [] }
  expect clearest_for(problem, [[0, 0, 0, 1, 2]]) == [1]
}

// The model is given the other mover as closures.
test "a path with no clashes is found if there is one, and is as quick as the model's" (seed: u64) {
  pair = small_problem(seed, 2)
  other = path_for(Problem { ..pair, movers: [pair.movers[1]] }) else return
  var problem = Problem { ..pair, movers: [pair.movers[0]] }
  path = clearest_for(problem, [other], Limits { clashes: 0, arrival: 99 })
  if path is some(nodes) {
    expect find_fault(problem, [nodes]) is none and first_clash([nodes, other]) is none
  }

  for tick, node in other {
    until: Size? = if tick + 1 < other.size { tick + 1 } else { none }
    problem.closures.push(Closure { place: :node(node), from: tick, until })
    back = Place.direction(position(other, tick + 1), node)
    problem.closures.push(Closure { place: back, from: tick, until: tick + 1 })
  }

  expect path.map(nodes => nodes.size - 1) == least_total(problem)
}
