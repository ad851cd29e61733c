// Times the planner on random floors, and counts how many it solves within the default budget.

import graph
import random
import routes { Edge, Mover, Outcome, Problem }

const floors_per_row = 10

table Floor | side: Int | mover_counts: List<Int> {
  cramped   | 6         | [4, 6, 8]
  open      | 32        | [20, 40, 60]
  cluttered | 32        | [10, 20, 30, 40]
  warehouse | 100       | [20, 40, 60]
  large     | 256       | [25, 50, 100]
}

fn is_wall(floor: Floor, x: Int, y: Int, edit rng: random.Rng) -> Bool {
  match floor {
    :open => false
    :cramped | :cluttered | :large => rng.chance(0.2)
    :warehouse => y % 3 != 0 and x % 11 != 0  // Shelves, with aisles that are one cart wide.
  }
}

// The movers are all put in the largest connected area, so that each has a route.
fn random_problem(floor: Floor, mover_count: Size, seed: u64) -> Problem {
  var rng = random.new(seed), edges = List<Edge>(), areas = graph.UnionFind.new()
  side = floor.side
  walls = List.filled_by(side * side, node => is_wall(floor, node % side, node / side, edit rng))
  for node in 0..walls.size {
    for next in [node + 1, node + side] {
      is_adjacent = next < walls.size and (next == node + side or next % side != 0)
      if is_adjacent and not walls[node] and not walls[next] {
        edges.push(Edge { from: node, to: next })
        _ = areas.union(node, next)
      }
    }
  }

  labels = areas.labels(walls.size)
  by_area = List.filled_by(walls.size, node => Int(node)).group_by(node => labels[node]).values()
  nodes = by_area.max_by(area => area.size) else panic("a floor has nodes")
  starts = rng.sample(nodes, mover_count)
  goals = rng.sample(nodes, mover_count)
  movers = List.filled_by(mover_count, i => Mover { start: starts[i], goal: goals[i] })
  Problem { node_count: walls.size, edges, movers }
}

fn main() {
  for floor in Floor.all {
    for mover_count in floor.mover_counts {
      var outcomes = List<Outcome>(), times = List<Int>()
      for seed in 0..floors_per_row {
        problem = random_problem(floor, mover_count, u64(seed))
        start = Clock.monotonic()
        outcomes.push(routes.plan(problem))
        times.push((Clock.monotonic() - start).ms())
      }

      times.sort()
      decided = outcomes.count(outcome => outcome is not :out_of_budget)
      name = "{floor.name} {floor.side}x{floor.side}, {mover_count} movers:"
      timing = "median {times[times.size / 2]} ms, longest {times[times.size - 1]} ms"
      Console.print("{name.pad_end(32)} {decided} of {floors_per_row} decided, {timing}")
    }
  }
}
