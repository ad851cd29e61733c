import ../problem { Edge }
import ./budget { OutOfBudget }

test "distances follow the direction of edges, and loops and repeats are dropped" {
  edges: List<Edge> = [
    Edge { from: 0, to: 1 },
    Edge { from: 1, to: 0 },
    Edge { from: 1, to: 1 },
    Edge { from: 1, to: 2, is_one_way: true },
    Edge { from: 2, to: 3, is_one_way: true },
  ]

  var budget = Budget.new(100)
  layout =
    Layout.new(Problem { node_count: 4, edges, movers: [Mover { start: 0, goal: 2 }] }, edit budget)
  expect List.filled_by(4, node => layout.distance(0, node)) == [2, 1, 0, none]
  expect layout.successors[1] == [0, 2]
}

test "a graph that's too large for the budget is never allocated" {
  var budget = Budget.new(100)
  problem = Problem { node_count: 1 << 56, edges: [], movers: [] }
  expect Layout.new(problem, edit budget) fails OutOfBudget {}
}

test "every mover pays for looking along a dense graph's edges" {
  edges = List.filled_by(10_000, i => Edge { from: i / 100, to: i % 100 })
  movers = List.filled_by(100, node => Mover { start: node, goal: node })
  var budget = Budget.new(50_000)
  expect Layout.new(Problem { node_count: 100, edges, movers }, edit budget) fails OutOfBudget {}
}

test "a narrowed layout has its movers' distances, and doesn't pay for them again" {
  problem = Problem {
    node_count: 100,
    edges: List.filled_by(99, node => Edge { from: node, to: node + 1 }),
    movers: List.filled_by(3, i => Mover { start: i, goal: 10 * i + 10 }),
    closures: [Closure { place: :node(5) }],
  }

  var budget = Budget.new(1_000), rest = Budget.new(3)
  whole = Layout.new(problem, edit budget)
  layout = whole.narrowed([0, 2], [Closure { place: :node(6) }], edit rest)
  expect layout.movers == [problem.movers[0], problem.movers[2]]
  expect layout.distance(0, 0) == 10 and layout.distance(1, 0) == 30
  expect layout.closures.node_at(6, 0).is_closed and not layout.closures.node_at(5, 0).is_closed
}
