import routes { Closure, Edge, Mover, Problem }
import ./answers { at_floor, rating }

test "the examples in README.md give what they show" {
  problem = Problem {
    node_count: 4,
    edges: [Edge { from: 0, to: 1 }, Edge { from: 1, to: 2 }, Edge { from: 1, to: 3 }],
    movers: [Mover { start: 0, goal: 2 }, Mover { start: 2, goal: 0 }],
    closures: [Closure { place: :edge(1, 3), from: 0, until: 2 }],
  }

  expect routes.plan(problem) is :planned(plan)
    and plan.paths == [[0, 1, 1, 3, 1, 2], [2, 2, 2, 1, 0, 0]]
    and (plan.arrival_time(0), plan.arrival_time(1), plan.total_arrival_time()) == (5, 4, 9)
  expect routes.find_fault(problem, [[0, 1, 2], [2, 1, 0]])?.text()
    == "movers 0 and 1 are both on node 1 at tick 1"
  expect rating(routes.plan_with_slack(problem, 25)) == at_floor(9)

  sent: List<List<Int>> = [[0, 0, 0, 0, 1, 2], [2, 2, 1, 3, 3, 3, 3, 3, 1, 0]]
  expect routes.plan_with_slack(problem, 0, starting_plan: sent, kept_movers: [0])
      is :found(improved)
    and improved.plan.paths == [[0, 0, 0, 0, 1, 2, 2], [2, 1, 1, 3, 3, 1, 0]]
    and not improved.is_close_enough
    and improved.is_known_best
}
