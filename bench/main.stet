// Times both planning calls on random floors, and counts how many each solves within the default
// budget.

import graph
import random
import routes { Edge, Mover, Outcome, Problem, RatedPlan }

const floors_per_row = 10

// `plan` is timed with each of the `mover_counts`, and `plan_with_slack` with each of the `crowds`.
table Floor | width: Int | height: Int | mover_counts: List<Int> | crowds: List<Int> {
  cramped   | 6          | 6           | [4, 6, 8]               | [8, 14]
  open      | 32         | 32          | [20, 40, 60]            | [60, 300]
  cluttered | 32         | 32          | [10, 20, 30, 40]        | [40, 100, 200]
  stockroom | 34         | 16          | [15, 20, 30]            | [15, 20, 30, 50, 60, 70]
  warehouse | 100        | 100         | [20, 40, 60]            | [40, 150]
  large     | 256        | 256         | [25, 50, 100]           | [100, 200]
}

fn is_wall(floor: Floor, x: Int, y: Int, edit rng: random.Rng) -> Bool {
  match floor {
    :open => false
    :cramped | :cluttered | :large => rng.chance(0.2)
    :stockroom | :warehouse => y % 3 != 0 and x % 11 != 0  // Shelves, with aisles one cart wide.
  }
}

// The movers are all put in the largest connected area, so that each has a route.
fn random_problem(floor: Floor, mover_count: Size, seed: u64) -> Problem {
  var rng = random.new(seed), edges = List<Edge>(), areas = graph.UnionFind.new()
  width = floor.width
  walls = List.filled_by(
    width * floor.height,
    node => is_wall(floor, node % width, node / width, edit rng),
  )
  for node in 0..walls.size {
    for next in [node + 1, node + width] {
      is_adjacent = next < walls.size and (next == node + width or next % width != 0)
      if is_adjacent and not walls[node] and not walls[next] {
        edges.push(Edge { from: node, to: next })
        _ = areas.union(node, next)
      }
    }
  }

  labels = areas.labels(walls.size)
  by_area = List.filled_by(walls.size, node => Int(node)).group_by(node => labels[node]).values()
  nodes = by_area.max_by(area => area.size) else panic("a floor has nodes")
  starts = rng.sample(nodes, mover_count)
  goals = rng.sample(nodes, mover_count)
  movers = List.filled_by(mover_count, i => Mover { start: starts[i], goal: goals[i] })
  Problem { node_count: walls.size, edges, movers }
}

fn time_plan(floor: Floor, mover_count: Size) -> Text {
  var outcomes = List<Outcome>(), times = List<Int>()
  for seed in 0..floors_per_row {
    problem = random_problem(floor, mover_count, u64(seed))
    start = Clock.monotonic()
    outcomes.push(routes.plan(problem))
    times.push((Clock.monotonic() - start).ms())
  }

  decided = outcomes.count(outcome => outcome is not :out_of_budget)
  "{decided} of {floors_per_row} decided, {spread(times, "ms")}"
}

fn time_plan_with_slack(floor: Floor, mover_count: Size, slack: routes.Slack) -> Text {
  var found = List<RatedPlan>(), times = List<Int>()
  for seed in 0..floors_per_row {
    problem = random_problem(floor, mover_count, u64(seed))
    start = Clock.monotonic()
    if routes.plan_with_slack(problem, slack) is :found(rated) { found.push(rated) }
    times.push((Clock.monotonic() - start).ms())
  }

  marked = found.count(rated => rated.is_close_enough)
  gaps = found.map(
    rated => (100 * (rated.plan.total_arrival_time() - rated.floor)).ceil_div(rated.floor)
  )
  "slack {slack}: {found.size} planned, {marked} marked, {spread(gaps, "% above")}, {spread(times, "ms")}"
}

fn spread(values: [Int], unit: Str) -> Text {
  in_order = values.sorted()
  most = in_order.last() else return "none"
  "median {in_order[in_order.size / 2]} and at most {most} {unit}"
}

fn print_row(floor: Floor, mover_count: Size, figures: Str) {
  name = "{floor.name} {floor.width}x{floor.height}, {mover_count} movers:"
  Console.print("{name.pad_end(32)} {figures}")
}

fn main() {
  for floor in Floor.all {
    for count in floor.mover_counts { print_row(floor, count, time_plan(floor, count)) }
  }

  for floor in Floor.all {
    for count in floor.crowds {
      for slack in [0, 50] {
        print_row(floor, count, time_plan_with_slack(floor, count, slack))
      }
    }
  }
}
