fn order_of(paths: [List<Int>]) -> List<Int> {
  var budget = Budget.new(1_000)
  everyone = List.filled_by(paths.size, mover => Int(mover))
  in_order(everyone, paths.map(path => Itinerary.of(path)), edit budget)
}

test "the front of a queue goes first, and so does the one that has furthest to go in a lane" {
  expect order_of([[0, 1, 2, 3], [2, 4], [1, 2, 5]]) == [1, 2, 0]
  expect order_of([[0, 3, 4], [1, 3, 4, 5, 6], [2, 3, 4, 5]]) == [1, 2, 0]
}

test "a mover goes before those that are parked in its way, and the nearest of them next" {
  expect order_of([[2], [3], [0, 1, 2, 3, 4], [1]]) == [2, 3, 0, 1]
}

type Node = Int where 0 <= it < 6
type Walk = List<Node> where 1 <= it.size <= 5

test "everyone is placed once, however their paths cross" (walks: [Walk; 5]) {
  expect order_of(walks.map(walk => walk.map(node => Int(node)))).sorted() == [0, 1, 2, 3, 4]
}
