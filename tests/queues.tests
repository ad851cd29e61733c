// Queues and lanes that are too long to untangle by chance, though their movers only have to take
// turns.

import random
import routes { Closure, Edge, Mover, Problem }
import ./floors { open_floor }
import ./model { corridor }
import ./slack { rating }

// Each mover has `distance` nodes to go, and the node ahead of the line is closed until tick 5.
fn held_up_line(count: Size, distance: Size) -> Problem {
  trips = List.filled_by(count, i => (Int(i), i + distance))
  Problem {
    ..corridor(count + distance, [], trips),
    closures: [Closure { place: :node(count), until: 5 }],
  }
}

// Adds a row of nodes whose first is joined to an old node, and returns them.
fn add_lane(edit problem: Problem, joined_to: Int, length: Size) -> List<Int> {
  lane = List.filled_by(length, i => problem.node_count + i)
  problem.node_count += length
  for i, node in lane {
    problem.edges.push(Edge { from: if i == 0 { joined_to } else { node - 1 }, to: node })
  }

  lane
}

fn two_queues() -> Problem {
  firsts = List.filled_by(7, i => (Int(i), 15 + 2 * i))
  seconds = List.filled_by(7, i => (7 + i, 16 + 2 * i))
  var problem = corridor(29, [], firsts + seconds)
  problem.edges[6].to = 14
  problem
}

fn dead_end() -> Problem {
  var problem = open_floor(5, [])
  lane = add_lane(edit problem, 2, 9)
  problem.movers = lane.map(node => Mover { start: node, goal: if node == 33 { 24 } else { node } })
  problem
}

// Each comes with a total that's worked out by hand. Those of the lines are the least.
fn each_queue() -> (Problem, Int) {
  each(
    (held_up_line(10, 1), 50),
    (held_up_line(200, 1), 1_000),
    (held_up_line(10, 10), 140),
    (two_queues(), 210),
    (dead_end(), 167),
  )
}

// As they are, in reverse, and shuffled in three ways.
fn in_each_order(take movers: List<Mover>) -> List<Mover> {
  order = each(0..5)
  var rng = random.new(order)
  if order == 1 { movers.reverse() }
  if order > 1 { rng.shuffle(edit movers) }
  movers
}

// Slack 0 goes on until its budget is spent, and a larger budget never raises the total. So this
// shows as much as the default budget would, and sooner.
const small_budget = 400_000

test "queues and a dead end get a plan, however their movers are listed" {
  set_time_limit(120s)
  (listed, total) = each_queue()
  problem = Problem { ..listed, movers: in_each_order(listed.movers) }

  expect routes.plan_with_slack(problem, 10_000) is :found(_)
  expect rating(routes.plan_with_slack(problem, 0, small_budget)).0 <= total
}
