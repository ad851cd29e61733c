// A slow, plain planner that's written from the spec's words. It calls nothing of the package's.

import ../problem { Place, Problem }
import ./problems { corridor }

// Ticks are counted only up to the last one that a closure or a kept path names, since the rest are
// all alike.
type World { tick: Int, nodes: List<Int>, has_parked: List<Bool> }

// Tries everything that the movers could do together, cheapest first. Each tick costs one for every
// mover that hasn't parked. Returns none if there's no plan. `kept` has some movers, each with the
// path that it has to follow.
pub fn least_total(problem: Problem, kept: [(Int, List<Int>)] = []) -> Int? {
  last_tick = max(
    problem.closures.map(closure => closure.until else closure.from).max() else 0,
    kept.map(((_, path)) => path.size).max() else 0,
  )
  starts = problem.movers.map(mover => mover.start)
  if Set.of(starts).size < starts.size or starts.any(node => is_closed(problem, :node(node), 0)) {
    return none
  }

  var seen = Set<World>(), queue = Heap<(Int, World)>()
  queue.push((0, World { tick: 0, nodes: starts, has_parked: starts.map(_ => false) }), is_cheaper)
  while queue.pop(is_cheaper) is some((total, world)) {
    if seen.has(world) { continue }
    seen.add(world)
    moving = world.has_parked.count(has_parked => not has_parked)
    if moving == 0 { return total }

    for i, mover in problem.movers {
      if kept.any(((other, path)) => other == i and moves_after(path, world.tick)) { continue }
      if world.nodes[i] == mover.goal and stays_open(problem, mover.goal, world.tick, last_tick) {
        var parked = world
        parked.has_parked[i] = true
        queue.push((total, parked), is_cheaper)
      }
    }

    for nodes in next_nodes(problem, world) {
      if kept.any(((mover, path)) => nodes[mover] != path[min(world.tick + 1, path.size - 1)]) {
        continue
      }

      next = World { ..world, tick: min(world.tick + 1, last_tick), nodes }
      if not seen.has(next) { queue.push((total + moving, next), is_cheaper) }
    }
  }

  none
}

// What the model says that the movers would need if each were alone.
pub fn total_alone(problem: Problem) -> Int {
  problem.movers.sum(mover => {
    least_total(Problem { ..problem, movers: [mover] }) else panic("each mover has a route")
  })
}

fn is_cheaper(a: (Int, World), b: (Int, World)) -> Bool { a.0 < b.0 }

fn moves_after(path: [Int], tick: Int) -> Bool {
  tick < path.size and path[tick..].any(node => node != path[tick])
}

// Every way to place the movers at the next tick.
fn next_nodes(problem: Problem, world: World) -> List<List<Int>> {
  var ways: List<List<Int>> = [[]]
  for i, from in world.nodes {
    var longer = List<List<Int>>()
    for to in 0..problem.node_count {
      if is_closed(problem, :node(to), world.tick + 1) { continue }
      if to != from and (world.has_parked[i] or not can_cross(problem, from, to, world.tick)) {
        continue
      }

      for way in ways {
        swaps = world.nodes[..i].find(to) is some(other) and way[other] == from
        if not way.has(to) and not swaps { longer.push(way + [to]) }
      }
    }

    ways = longer
  }

  ways
}

fn can_cross(problem: Problem, from: Int, to: Int, tick: Int) -> Bool {
  problem.edges.any(edge => {
    (edge.from, edge.to) == (from, to)
      or (not edge.is_one_way and (edge.to, edge.from) == (from, to))
  })
    and not is_closed(problem, :direction(from, to), tick)
    and not is_closed(problem, :edge(from, to), tick)
    and not is_closed(problem, :edge(to, from), tick)
}

fn stays_open(problem: Problem, node: Int, from: Int, last_tick: Int) -> Bool {
  for tick in from..=last_tick {
    if is_closed(problem, :node(node), tick) { return false }
  }

  true
}

fn is_closed(problem: Problem, place: Place, tick: Int) -> Bool {
  problem.closures.any(closure => {
    closure.place == place and closure.from <= tick < (closure.until else tick + 1)
  })
}

test "the model agrees with cases that were worked out by hand" {
  expect least_total(corridor(4, [], [(0, 3)])) == 3
  expect least_total(corridor(3, [], [(0, 2), (2, 0)])) is none
  expect least_total(corridor(3, [1], [(0, 2), (2, 0)])) == 3 + 4
  expect least_total(corridor(4, [2], [(0, 3), (2, 2)])) == 3 + 3
}

test "the model holds a kept mover to its path, and counts its arrival" {
  junction = corridor(3, [1], [(0, 2), (2, 0)])
  expect least_total(junction, [(0, [0, 0, 1, 2, 2, 2])]) == 3 + 4
  expect least_total(junction, [(0, [0, 0, 0, 0, 1, 2])]) == 5 + 6
  expect least_total(junction, [(0, [0, 1, 2])]) is none
  expect least_total(corridor(2, [], [(0, 1)]), [(0, [0, 1, 0, 1])]) == 3
  expect least_total(corridor(4, [2], [(0, 3), (2, 2)]), [(1, [2])]) is none
}
