import ./problem { Edge, Mover }

// 0 - 1 - 2, and a one-way bypass from 0 through 3 to 2. Mover 1 is parked out of the way, on 4.
fn yard(take closures: List<Closure> = []) -> Problem {
  Problem {
    node_count: 5,
    edges: [
      Edge { from: 0, to: 1 },
      Edge { from: 2, to: 1 },
      Edge { from: 0, to: 3, is_one_way: true },
      Edge { from: 3, to: 2, is_one_way: true },
      Edge { from: 4, to: 1 },
    ],
    movers: [Mover { start: 0, goal: 2 }, Mover { start: 4, goal: 4 }],
    closures,
  }
}

test "a plan may be slow, and its paths may differ in length" {
  expect find_fault(yard(), [[0, 0, 1, 0, 3, 2, 2], [4]]) is none
}

test "every mover needs a path from its start to its goal" {
  expect find_fault(yard(), [[0, 1, 2]]) == :wrong_path_count
  expect find_fault(yard(), [[0, 1, 2], []]) == :wrong_start(1)
  expect find_fault(yard(), [[1, 2], [4]]) == :wrong_start(0)
  expect find_fault(yard(), [[0, 1, 2, 1], [4]]) == :wrong_goal(0)
}

test "a mover can't jump, leave the graph or go the wrong way" {
  expect find_fault(yard(), [[0, 2], [4]]) == :no_edge(0, 0)
  expect find_fault(yard(), [[0, 1, 2], [4, 4, -7, 4]]) == :no_edge(1, 1)
  expect find_fault(yard(), [[0, 3, 2, 3, 2], [4]]) == :no_edge(0, 2)
}

test "a closure holds from its first tick, and not at its last" {
  (from, until, fault) = each(
    (0, 1, none),
    (0, 2, some(Fault.closed(0, 1, 0))),
    (2, 9, some(Fault.closed(0, 2, 0))),
    (2, 2, none),
    (3, 9, none),
  )

  expect find_fault(yard([Closure { place: :node(1), from, until }]), [[0, 1, 1, 2], [4]]) == fault
}

test "an edge can be closed both ways or just one" {
  paths: List<List<Int>> = [[0, 1, 2], [4]]
  place: Place = each(:edge(1, 2), :edge(2, 1), :direction(1, 2))
  expect find_fault(yard([Closure { place, from: 1, until: 2 }]), paths) == :closed(0, 1, 0)
  expect find_fault(yard([Closure { place, from: 2 }]), paths) is none
  expect find_fault(yard([Closure { place: :direction(2, 1) }]), paths) is none
}

test "a mover can't stay parked on a node that closes long after" {
  late = yard([Closure { place: :node(3), until: 1 }, Closure { place: :node(4), from: 1 << 50 }])
  expect find_fault(late, [[0, 1, 2], [4]]) == :closed(1, 1 << 50, 1)
}

test "paths that are valid alone can still clash" {
  fault = find_fault(yard(), [[0, 1, 2], [4, 1, 4]])
  expect fault?.text() == "movers 0 and 1 are both on node 1 at tick 1"
}

test "a short closure doesn't hide a long one round it, whichever is listed first" {
  long = Closure { place: :node(1), from: 0, until: 9 }
  short = Closure { place: :node(1), from: 1, until: 2 }
  paths: List<List<Int>> = [[0, 0, 0, 0, 1, 2], [4]]
  expect find_fault(yard([long, short]), paths) == :closed(0, 4, 0)
  expect find_fault(yard([short, long]), paths) == :closed(0, 4, 1)
}

test "the first path's fault comes before a later path's, and both before any clash" {
  expect find_fault(yard(), [[0, 1, 1, 0, 2], [1, 1, 4]]) == :no_edge(0, 3)
  expect find_fault(yard(), [[0, 1, 2], [4, 1, 4, 0, 4]]) == :no_edge(1, 2)
}
