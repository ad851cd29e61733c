import ../clash { first_clash }
import ./itinerary { itinerary_of }

type Node = Int where 0 <= it < 4
type Path = List<Node> where it.size > 0

test "a path has clashes exactly when the checker finds one" (a: Path, b: Path, earlier: Path) {
  paths = [a, b, earlier].map(path => path.map(node => Int(node)))
  var traffic = Traffic.new(4, 2), budget = Budget.new(1_000_000)
  traffic.set_itinerary(1, itinerary_of(paths[2]), edit budget)
  traffic.set_itinerary(0, itinerary_of(paths[2]), edit budget)
  traffic.set_itinerary(0, itinerary_of([]), edit budget)
  traffic.set_itinerary(1, itinerary_of(paths[1]), edit budget)
  count = traffic.clash_count(itinerary_of(paths[0]), edit budget)
  expect (count == 0) == (first_clash(paths[..2]) is none)

  traffic.set_itinerary(1, itinerary_of(paths[0]), edit budget)
  expect traffic.clash_count(itinerary_of(paths[1]), edit budget) == count
}

test "a crowd lasts until another mover comes or goes" {
  var traffic = Traffic.new(3, 2), budget = Budget.new(1_000_000)
  traffic.set_itinerary(0, itinerary_of([0, 0, 1, 1, 1, 2]), edit budget)
  expect traffic.crowd_at(1, 0, edit budget) == Crowd { count: 0, until: 2 }
  expect traffic.crowd_at(1, 2, edit budget) == Crowd { count: 1, until: 5 }
  expect traffic.crowd_at(1, 5, edit budget) == Crowd { count: 0, until: forever }
  expect traffic.crowd_at(2, 99, edit budget) == Crowd { count: 1, until: forever }
  traffic.set_itinerary(0, itinerary_of([]), edit budget)
  expect traffic.crowd_at(1, 2, edit budget) == Crowd { count: 0, until: forever }
}

test "every look at a node that's often visited is paid for" {
  var traffic = Traffic.new(2, 1), budget = Budget.new(1_000_000)
  traffic.set_itinerary(
    0,
    itinerary_of(List.filled_by(20 * stays_per_step, tick => tick % 2)),
    edit budget,
  )
  _ = traffic.crowd_at(0, 5, edit budget)
  expect budget.spent == 10
  _ = traffic.oncoming(0, 1, 5, edit budget)
  expect budget.spent == 20
  _ = traffic.clash_count(itinerary_of([1]), edit budget)
  expect budget.spent == 30
  traffic.set_itinerary(0, itinerary_of([]), edit budget)
  expect budget.spent > 30 + 20 * stays_per_step
}
