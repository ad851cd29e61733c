// Tests that a kept mover which nobody runs into costs little more than reading its path.

import routes { Edge, Problem }
import ./keeping { ending_with, expect_kept }
import ./model { corridor }
import ./slack { is_known_best, rating }

// The nodes from one to another, up or down.
fn drive(from: Int, to: Int) -> List<Int> {
  List.filled_by((to - from).abs() + 1, moves => if from < to {
    from + moves
  } else {
    from - moves
  })
}

// A line with a siding at its second node, and apart from it an annex, which is another line.
fn siding_and_annex(length: Size, annex_length: Size) -> Problem {
  var floor = corridor(length, [1], [])
  floor.node_count += annex_length
  for node in length + 2..floor.node_count { floor.edges.push(Edge { from: node - 1, to: node }) }
  floor
}

// Two movers at the end of that line trade places at the siding, and each wastes four ticks.
fn slow_trade(length: Size) -> List<List<Int>> {
  last = length - 1
  [
    List.filled(3, last - 1) + drive(last - 1, 1) + [length, length] + drive(1, last),
    List.filled(3, last) + drive(last, 0) + drive(0, last - 1),
  ]
}

test "keeping a far-off mover doesn't spoil the rest, even on one floor" {
  set_time_limit(120s)
  var floor = siding_and_annex(100, 201)
  if each(false, true) { floor.edges.push(Edge { from: 0, to: 101 }) }
  start = slow_trade(100) + [drive(101, 301)]
  problem = ending_with(floor, start)
  expect start.sum(path => path.size - 1) == 602

  outcome = routes.plan_with_slack(problem, 0, starting_plan: start, kept_movers: [2])
  expect_kept(outcome, start, [2])
  expect rating(outcome).0 == 594

  // A huge budget gives the same as this one, so it stops within a few seconds too.
  settled = routes.plan_with_slack(problem, 0, 100_000_000, start, [2])
  expect rating(settled).0 == 594 and is_known_best(settled)
}
