import ../checker
import ../clash { first_clash }
import ../problem { Edge, Mover, Problem }

test "kept paths end at their arrivals, and the free movers' go between them" {
  kept = Kept.new([[0, 1], [2, 3, 2, 2], [4], [5, 5]], [3, 1, 3])
  expect (kept.count(), kept.total, kept.tick_count) == (2, 2, 3)
  expect kept.free_movers == [0, 2]
  expect kept.joined_with([[6], [7, 8]]) == [[6], [2, 3, 2], [7, 8], [5]]
  expect Kept.nobody(2).joined_with([[6], [7, 8]]) == [[6], [7, 8]]
}

type Node = Int where 0 <= it < 4
type Walk = List<Node> where 1 <= it.size <= 5

test "a path keeps out of a kept one's closures exactly if they don't clash" (a: Walk, b: Walk) {
  kept_path = a.map(node => Int(node))
  path = b.map(node => Int(node))
  var budget = Budget.new(1_000)
  problem = Problem {
    node_count: 4,
    edges: List.filled_by(16, i => Edge { from: i / 4, to: i % 4 }),
    movers: [Mover { start: path[0], goal: path[path.size - 1] }],
    closures: Kept.new([kept_path], [0]).closures(4, edit budget),
  }

  expect (checker.find_fault(problem, [path]) is none) == (first_clash([kept_path, path]) is none)
}

test "a wait is one closure, however long it lasts" {
  var budget = Budget.new(100)
  expect Kept.new([List.filled(1_000, 0) + [1]], [0]).closures(1_000, edit budget) == [
    Closure { place: :node(0), until: 1_000 },
    Closure { place: :direction(1, 0), from: 999, until: 1_000 },
    Closure { place: :node(1), from: 1_000 },
  ]
}

test "nothing is closed or paid for after the last tick" {
  var budget = Budget.new(2 * steps_per_move)
  expect Kept.new([[0, 1, 1, 2, 3, 4]], [0]).closures(1, edit budget) == [
    Closure { place: :node(0), until: 1 },
    Closure { place: :direction(1, 0), until: 1 },
    Closure { place: :node(1), from: 1, until: 3 },
    Closure { place: :direction(2, 1), from: 2, until: 3 },
  ]
}
