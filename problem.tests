// The nodes 0, 1 and 2 in a row, with no way back from 2.
fn ramp(take closures: List<Closure> = []) -> Problem {
  Problem {
    node_count: 3,
    edges: [Edge { from: 0, to: 1 }, Edge { from: 1, to: 2, is_one_way: true }],
    movers: [Mover { start: 0, goal: 2 }],
    closures,
  }
}

test "a one-way edge gives one move, and any other gives two" {
  expect allowed_moves(ramp().edges) == Set.of([(0, 1), (1, 0), (1, 2)])
}

test "an edge or a mover has to be on the graph" {
  outside = each(-1, 3)
  (a, b) = each((0, outside), (outside, 0))
  edges = ramp().edges + [Edge { from: a, to: b }]
  expect Problem { ..ramp(), edges }.validate() fails :edge_off_graph(2)
  movers = ramp().movers + [Mover { start: a, goal: b }]
  expect Problem { ..ramp(), movers }.validate() fails :mover_off_graph(1)
}

test "a closure has to name a place that exists" {
  real: Place = each(:node(2), :edge(2, 1), :edge(1, 2), :direction(1, 0))
  unreal: Place = each(:node(3), :node(-1), :edge(0, 2), :direction(2, 1))
  problem = ramp([Closure { place: real }, Closure { place: unreal }])
  expect problem.validate() fails :closure_off_graph(1)
}

test "a closure may be empty, but may not run backward" {
  ramp([Closure { place: :node(1), from: 4, until: 4 }]).validate()
  backward = ramp([Closure { place: :node(1), from: 4, until: 3 }])
  expect backward.validate() fails :closure_ends_before_it_starts(0)
}
