// A program that uses the package. Carts A and B trade ends of an aisle, where C is already parked.
// The door at + is closed until tick 4.

import routes { Closure, Mover, Plan, Problem }
import ./floor { Floor }

const drawing = """
  ###.###
  .....+.
  ##.####
  """

const frames_per_line = 6

fn main() -> u8 {
  floor = Floor.new(drawing)
  problem = Problem {
    node_count: floor.node_count(),
    edges: floor.edges(),
    movers: [
      Mover { start: floor.node(0, 1), goal: floor.node(6, 1) },
      Mover { start: floor.node(6, 1), goal: floor.node(0, 1) },
      Mover { start: floor.node(3, 1), goal: floor.node(3, 1) },
    ],
    closures: [Closure { place: :node(floor.node(5, 1)), until: 4 }],
  }

  plan = match routes.plan(problem) {
    :planned(plan) => plan
    :impossible(obstacle) => {
      Log.line("there's no plan: {obstacle}")
      return 1
    }
    :out_of_budget => {
      Log.line("there may be a plan, but it would take a larger budget to tell")
      return 1
    }
  }

  print_frames(floor, plan)
  arrivals = List.filled_by(problem.movers.size, mover => plan.arrival_time(mover))
  Console.print("They arrive at ticks {arrivals}, for a total of {plan.total_arrival_time()}.")

  // A plan from elsewhere can be checked. In this one, C doesn't make way.
  var paths = plan.paths
  paths[2] = [problem.movers[2].start]
  if routes.find_fault(problem, paths) is some(fault) { Console.print("If C stays put, {fault}.") }
  0
}

fn print_frames(floor: Floor, plan: Plan) {
  for ticks in List.filled_by(plan.last_tick() + 1, tick => tick).chunks(frames_per_line) {
    print_columns(ticks.map(tick => "tick {tick}"))
    for y in 0..floor.height() {
      print_columns(ticks.map(tick => floor.draw_row(plan, y, tick)))
    }

    Console.print("")
  }
}

fn print_columns(cells: [Text]) {
  Console.print(cells.map(cell => cell.pad_end(10)).join("").trim_end())
}
