// Tests of what a budget may and may not change.

import routes { Closure, Mover, Outcome, Problem }
import ./model { corridor, small_problem }

// Finds the least budget that settles a problem, and tries others on both sides of it.
fn least_budget(problem: Problem) -> Int {
  answer = routes.plan(problem, 1 << 56)
  var too_few = 0, enough = 1
  while not settles(problem, enough, answer) { (too_few, enough) = (enough, 2 * enough) }
  while too_few + 1 < enough {
    middle = (too_few + enough) / 2
    if settles(problem, middle, answer) { enough = middle } else { too_few = middle }
  }

  for eighths in 0..8 { expect not settles(problem, enough * eighths / 8, answer) }
  for eighths in [9, 10, 12, 16, 64] { expect settles(problem, enough * eighths / 8, answer) }
  enough
}

fn settles(problem: Problem, budget: Size, answer: Outcome) -> Bool {
  outcome = routes.plan(problem, budget)
  expect outcome == answer or outcome == :out_of_budget
  outcome == answer
}

// A team is first tried after 10,000 steps.
test "a larger budget never changes an answer that it took a team to find" {
  door: List<Closure> = [Closure { place: :edge(3, 4), until: 20 }]
  problem = each(
    corridor(5, [], [(0, 4), (4, 0)]),
    corridor(7, [], [(0, 6), (1, 5), (6, 0)]),
    corridor(14, [1], [(0, 13), (13, 0)]),
    corridor(6, [1, 4], [(0, 5), (1, 4), (5, 0), (4, 1)]),
    Problem { ..corridor(7, [2, 5], [(0, 6), (1, 8), (8, 0)]), closures: door },
  )

  expect least_budget(problem) > 10_000
}

test "a larger budget never changes the answer to a small problem" {
  _ = least_budget(small_problem(u64(each(0..40)), 3))
}
