// Queues and lanes that are too long to untangle by chance, though their movers only have to take
// turns.

import random
import routes { Closure, Edge, Mover, Problem }
import ./answers { rating, total_duration }
import ./problems { busy_warehouse, corridor, ending_with, open_floor }

// Each mover has `distance` nodes to go, and the node ahead of the line is closed until tick 5.
fn held_up_line(count: Size, distance: Size) -> Problem {
  trips = List.filled_by(count, i => (Int(i), i + distance))
  Problem {
    ..corridor(count + distance, [], trips),
    closures: [Closure { place: :node(count), until: 5 }],
  }
}

// Adds a row of nodes whose first is joined to an old node, and returns them.
fn add_lane(edit problem: Problem, joined_to: Int, length: Size) -> List<Int> {
  lane = List.filled_by(length, i => problem.node_count + i)
  problem.node_count += length
  for i, node in lane {
    problem.edges.push(Edge { from: if i == 0 { joined_to } else { node - 1 }, to: node })
  }

  lane
}

// Adds a lane that's full of parked movers, but for its last node. One more mover goes from there
// to a node outside, or the other way.
fn add_dead_end(edit problem: Problem, mouth: Int, parked: Size, outside: Int, is_leaving: Bool) {
  lane = add_lane(edit problem, mouth, parked + 1)
  for node in lane[..parked] { problem.movers.push(Mover { start: node, goal: node }) }
  (start, goal) = if is_leaving { (lane[parked], outside) } else { (outside, lane[parked]) }
  problem.movers.push(Mover { start, goal })
}

fn two_queues() -> Problem {
  firsts = List.filled_by(7, i => (Int(i), 15 + 2 * i))
  seconds = List.filled_by(7, i => (7 + i, 16 + 2 * i))
  var problem = corridor(29, [], firsts + seconds)
  problem.edges[6].to = 14
  problem
}

fn dead_end() -> Problem {
  var problem = open_floor(5, [])
  add_dead_end(edit problem, 2, 8, 24, is_leaving: true)
  problem
}

// Each comes with a total that's worked out by hand. Those of the lines are the least.
fn each_queue() -> (Problem, Int) {
  each(
    (held_up_line(10, 1), 50),
    (held_up_line(200, 1), 1_000),
    (held_up_line(10, 10), 140),
    (two_queues(), 210),
    (dead_end(), 167),
  )
}

// As they are, in reverse, and shuffled in three ways.
fn in_each_order(take movers: List<Mover>) -> List<Mover> {
  order = each(0..5)
  var rng = random.new(order)
  if order == 1 { movers.reverse() }
  if order > 1 { rng.shuffle(edit movers) }
  movers
}

// Slack 0 goes on until its budget is spent, and a larger budget never raises the total. So this
// shows as much as the default budget would, and sooner.
const small_budget = 400_000

test "queues and a dead end get a plan, however their movers are listed" {
  set_time_limit(120s)
  (listed, total) = each_queue()
  problem = Problem { ..listed, movers: in_each_order(listed.movers) }

  expect routes.plan_with_slack(problem, 10_000) is :found(_)
  expect rating(routes.plan_with_slack(problem, 0, small_budget)).total <= total
}

// The problem of following some paths, which have to be a valid plan on a floor.
fn problem_for(floor: Problem, take paths: List<List<Int>>, edit rng: random.Rng) -> Problem {
  rng.shuffle(edit paths)
  var problem = ending_with(floor, paths)
  rng.shuffle(edit problem.edges)
  expect routes.find_fault(problem, paths) is none
  problem
}

fn expect_as_quick_as(floor: Problem, paths: [List<Int>], edit rng: random.Rng) {
  outcome = routes.plan_with_slack(problem_for(floor, paths, edit rng), 0, small_budget)
  expect rating(outcome).total <= total_duration(paths)
}

// Some of the places in a row of this length, in order.
fn scattered(count: Size, length: Size, edit rng: random.Rng) -> List<Int> {
  rng.sample(List.filled_by(length, place => Int(place)), count).sorted()
}

// Up to three queues, with gaps in them, feed one lane through node 0, which may be closed at
// first. Each mover waits at its start and then drives without stopping, and the first goes
// furthest.
test "queues that only have to take turns are planned as well as by hand" (seed: u64) {
  set_time_limit(120s)
  var rng = random.new(seed), floor = corridor(1, [], [])
  opening = rng.between(0, 30)
  floor.closures.push(Closure { place: :node(0), until: opening })
  var queues = List<List<List<Int>>>()
  for _ in 0..rng.between(1, 3) {
    count = rng.between(1, 12)
    lane = add_lane(edit floor, 0, count + rng.below(4))
    places = scattered(count, lane.size, edit rng)
    queues.push(places.reversed().map(place => lane[..place + 1].reversed()))
  }

  count = queues.sum(queue => queue.size)
  exit = add_lane(edit floor, 0, count + rng.below(4))
  var paths = List<List<Int>>(), tick = opening
  for goal in reverse scattered(count, exit.size, edit rng) {
    queues.retain(queue => not queue.is_empty())
    way_in = queues[rng.below(queues.size)].pop() else panic("a queue has a mover")
    tick = max(tick, way_in.size)
    paths.push(List.filled(tick - way_in.size, way_in[0]) + way_in + [0] + exit[..goal + 1])
    tick += 1
  }

  expect_as_quick_as(floor, paths, edit rng)
}

// Everyone drives out in file. The parked ones go on round the side of the floor until the last
// mover is out, and then go back the same way.
test "a mover gets out from behind any that are parked, as quickly as by hand" (seed: u64) {
  set_time_limit(120s)
  var rng = random.new(seed), floor = open_floor(5, [])
  count = rng.between(1, 12)
  lane = add_lane(edit floor, 2, count + 1 + rng.below(3))
  side: List<Int> = [2, 1, 0, 5, 10, 15, 20, 21, 22, 17, 16, 11, 6, 7, 12, 13]
  var paths = scattered(count, lane.size - 1, edit rng).map(place => {
    out = (lane[..place + 1].reversed() + side)[..lane.size + 1]
    out + out.reversed()
  })

  paths.push(lane.reversed() + [2, 3, 4, 9, 14, 19, 24])
  expect_as_quick_as(floor, paths, edit rng)
}

// No one order for everybody gets through the jams below.

fn expect_planned(take problem: Problem, edit rng: random.Rng) {
  rng.shuffle(edit problem.movers)
  expect routes.plan_with_slack(problem, 10_000) is :found(_)
}

// Those at the back cross the goals of those in front, but mustn't go first.
test "a queue waits at a closed door, and then spreads out over a floor" {
  set_time_limit(120s)
  var rng = random.new(each(0..5)), problem = open_floor(8, [])
  lane = add_lane(edit problem, 3, each(13, 21))
  goals = rng.sample(List.filled_by(64, node => Int(node)), lane.size - 1)
  problem.movers = List.filled_by(goals.size, i => Mover { start: lane[i + 1], goal: goals[i] })
  problem.closures.push(Closure { place: :node(lane[0]), until: 20 })
  expect_planned(problem, edit rng)
}

test "a mover gets into or out of the back of a dead end, even one that's closed at first" {
  set_time_limit(120s)
  var rng = random.new(each(0..3)), problem = open_floor(5, [])
  add_dead_end(edit problem, 2, each(6, 8, 12), 24, each(true, false))
  problem.closures.push(Closure { place: :node(2), until: each(0, 7, 100) })
  expect_planned(problem, edit rng)
}

test "movers get into and out of several dead ends at once" {
  set_time_limit(120s)
  var rng = random.new(each(0..5)), problem = open_floor(8, [])
  add_dead_end(edit problem, 2, 8, 63, false)
  add_dead_end(edit problem, 5, 8, 56, true)
  add_dead_end(edit problem, 60, 8, 0, false)
  expect_planned(problem, edit rng)
}

test "a mover gets out of a dead end that opens onto a busy warehouse" {
  set_time_limit(120s)
  var rng = random.new(each(0..5)), problem = busy_warehouse()
  add_dead_end(edit problem, 11, 8, 200, true)
  expect_planned(problem, edit rng)
}
