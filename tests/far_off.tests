// Tests that a kept mover which nobody runs into costs little more than reading its path.

import routes { Edge, Problem }
import ./answers { expect_kept, rating, total_duration }
import ./problems { corridor, ending_with }

// The nodes from one to another, up or down.
fn drive(from: Int, to: Int) -> List<Int> {
  List.filled_by((to - from).abs() + 1, moves => if from < to {
    from + moves
  } else {
    from - moves
  })
}

// A line with a siding at its second node, and apart from it an annex, which is another line.
fn siding_and_annex(length: Size, annex_length: Size) -> Problem {
  var floor = corridor(length, [1], [])
  floor.node_count += annex_length
  for node in length + 2..floor.node_count { floor.edges.push(Edge { from: node - 1, to: node }) }
  floor
}

// Two movers at the end of that line trade places at the siding, and each wastes four ticks.
fn slow_trade(length: Size) -> List<List<Int>> {
  last = length - 1
  [
    List.filled(3, last - 1) + drive(last - 1, 1) + [length, length] + drive(1, last),
    List.filled(3, last) + drive(last, 0) + drive(0, last - 1),
  ]
}

test "keeping a far-off mover doesn't spoil the rest, even on one floor" {
  set_time_limit(120s)
  var floor = siding_and_annex(100, 201)
  if each(false, true) { floor.edges.push(Edge { from: 0, to: 101 }) }
  start = slow_trade(100) + [drive(101, 301)]
  problem = ending_with(floor, start)
  expect total_duration(start) == 602

  outcome = routes.plan_with_slack(problem, 0, starting_plan: start, kept_movers: [2])
  expect_kept(outcome, start, [2])
  expect rating(outcome).total == 594

  // A huge budget gives the same as this one, so it stops within a few seconds too.
  settled = rating(routes.plan_with_slack(problem, 0, 100_000_000, start, [2]))
  expect settled.total == 594 and settled.is_known_best
}

// The first budget, doubling from 1,000, on which a plan is known best, and its total.
fn cost_of_settling(floor: Problem, start: [List<Int>], kept: [Int]) -> (Int, Int) {
  var budget = 1_000
  loop {
    outcome = routes.plan_with_slack(ending_with(floor, start), 0, budget, start, kept)
    if outcome is :found(rated) and rated.is_known_best { return (budget, rating(outcome).total) }
    budget *= 2
  }
}

// The line is nodes 0 to 29 and the siding is 30. The annex is 31 to 130, and is joined to node 0.
fn each_harmless_path() -> List<Int> {
  each(
    drive(31, 130),
    drive(130, 31),  // The others could get to it in time, but have no reason to.
    drive(24, 0) + drive(31, 130),  // It leaves by the same line, ahead of them.
    List.filled(27, 0) + drive(31, 130),  // It gets out of the way just in time.
    List.filled_by(300_000, tick => 33 + tick % 2),
  )
}

test "a kept mover that's in nobody's way costs little more than reading its path" {
  set_time_limit(120s)
  var floor = siding_and_annex(30, 100), start = slow_trade(30), kept = List<Int>()
  floor.edges.push(Edge { from: 0, to: 31 })

  // Another kept mover may be holding them up.
  if each(false, true) {
    floor.edges.push(Edge { from: 26, to: 131 })
    floor.node_count += 1
    start.push([26, 26, 26, 26, 131])
    kept.push(2)
  }

  (budget, total) = cost_of_settling(floor, start, kept)
  path = each_harmless_path()
  kept.push(start.size)
  start.push(path)

  // It takes a step for each mover at each tick to write a plan out, and the search's turns double.
  allowed = 2 * budget + start.size * path.size
  outcome = routes.plan_with_slack(ending_with(floor, start), 0, allowed, start, kept)
  expect rating(outcome).is_known_best and rating(outcome).total == total + path.size - 1
}
