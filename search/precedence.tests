import ./layout { all_movers }

fn slots_for(paths: [List<Int>], tactic: Tactic, pause: Int) -> List<Slot> {
  var budget = Budget.new(1_000)
  slots(all_movers(paths.size), paths.map(path => Itinerary.of(path)), tactic, pause, edit budget)
}

fn order_of(paths: [List<Int>], tactic: Tactic = :push) -> List<Int> {
  slots_for(paths, tactic, 0).map(slot => slot.mover)
}

test "the front of a queue goes first, and so does the one that has furthest to go in a lane" {
  expect order_of([[0, 1, 2, 3], [2, 4], [1, 2, 5]]) == [1, 2, 0]
  expect order_of([[0, 3, 4], [1, 3, 4, 5, 6], [2, 3, 4, 5]]) == [1, 2, 0]
}

test "a mover goes before those that are parked in its way, and the nearest of them next" {
  expect order_of([[2], [3], [0, 1, 2, 3, 4], [1]]) == [2, 3, 0, 1]
}

test "a mover that lets others out waits a tick for each, and the furthest is planned next" {
  expect slots_for([[1], [0, 1, 2, 3], [2]], :let_out, 5) == [
    Slot { mover: 1, departure: 7 },
    Slot { mover: 2, departure: 5 },
    Slot { mover: 0, departure: 5 },
  ]
}

test "a mover that follows goes after the one ahead, though it crosses that one's goal" {
  expect order_of([[0, 1, 2, 3], [1, 2]], :follow) == [1, 0]
}

type Node = Int where 0 <= it < 6
type Walk = List<Node> where 1 <= it.size <= 5

test "everyone is placed once, however their paths cross" (walks: [Walk; 5]) {
  paths = walks.map(walk => walk.map(node => Int(node)))
  expect order_of(paths, each(Tactic.all)).sorted() == [0, 1, 2, 3, 4]
}
