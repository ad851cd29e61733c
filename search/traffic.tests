import ../clash { first_clash, position }
import ./itinerary { itinerary_of }

type Node = Int where 0 <= it < 4
type Path = List<Node> where it.size > 0

test "a path has clashes exactly when the checker finds one" (a: Path, b: Path, earlier: Path) {
  paths = [a, b, earlier].map(path => path.map(node => Int(node)))
  var traffic = Traffic.new(4, 2), budget = Budget.new(1_000_000)
  traffic.set_itinerary(1, itinerary_of(paths[2]), edit budget)
  traffic.set_itinerary(0, itinerary_of(paths[2]), edit budget)
  traffic.set_itinerary(0, itinerary_of([]), edit budget)
  traffic.set_itinerary(1, itinerary_of(paths[1]), edit budget)
  count = traffic.clash_count(itinerary_of(paths[0]))
  expect (count == 0) == (first_clash(paths[..2]) is none)

  traffic.set_itinerary(1, itinerary_of(paths[0]), edit budget)
  expect traffic.clash_count(itinerary_of(paths[1])) == count
}

test "a crowd lasts until another mover comes or goes" {
  var traffic = Traffic.new(3, 2), budget = Budget.new(1_000_000)
  traffic.set_itinerary(0, itinerary_of([0, 0, 1, 1, 1, 2]), edit budget)
  expect traffic.crowd_at(1, 0) == Crowd { count: 0, until: 2 }
  expect traffic.crowd_at(1, 2) == Crowd { count: 1, until: 5 }
  expect traffic.crowd_at(1, 5) == Crowd { count: 0, until: forever }
  expect traffic.crowd_at(2, 99) == Crowd { count: 1, until: forever }
  traffic.set_itinerary(0, itinerary_of([]), edit budget)
  expect traffic.crowd_at(1, 2) == Crowd { count: 0, until: forever }
}

// The long path has 1,280 stays at each node. The short one's first stay moves both entries of
// each, and its last moves all but one of the arrivals.
test "moving the entries of a node that's often visited is paid for" {
  var traffic = Traffic.new(2, 2), budget = Budget.new(1_000_000)
  long = itinerary_of([0, 0, 0] + List.filled_by(10 * entries_per_step, tick => tick % 2))
  traffic.set_itinerary(0, long, edit budget)
  expect budget.spent == 0
  traffic.set_itinerary(1, itinerary_of([1, 0]), edit budget)
  added = budget.spent
  expect added == 10 + 4
  traffic.set_itinerary(1, Itinerary.empty(), edit budget)
  expect budget.spent == 2 * added
}

test "crowds and oncoming movers are those that the paths have" (paths: List<Path>, gone: Path) {
  var traffic = Traffic.new(4, paths.size + 1), budget = Budget.new(1 << 56)
  traffic.set_itinerary(paths.size, itinerary_of(gone.map(node => Int(node))), edit budget)
  walks = paths.map(path => path.map(node => Int(node)))
  for mover, walk in walks {
    traffic.set_itinerary(mover, itinerary_of(walk), edit budget)
  }

  traffic.set_itinerary(paths.size, Itinerary.empty(), edit budget)
  for tick in 0..8 {
    for node in 0..4 {
      here = walks.filter(walk => position(walk, tick) == node)
      expect traffic.crowd_at(node, tick).count == here.size
      from = (node + 1) % 4
      expect traffic.oncoming(from, node, tick)
        == here.count(walk => position(walk, tick + 1) == from)
    }
  }
}

test "a path meets just the movers that it clashes with, if those keep clear of one another" (
  nodes: Path,
  paths: List<Path>,
) {
  var traffic = Traffic.new(4, paths.size), budget = Budget.new(1 << 56)
  var walks = List<List<Int>>()
  for path in paths {
    walk = path.map(node => Int(node))
    if first_clash(walks + [walk]) is not none { continue }
    traffic.set_itinerary(walks.size, itinerary_of(walk), edit budget)
    walks.push(walk)
  }

  own = nodes.map(node => Int(node))
  met = traffic.movers_met(itinerary_of(own), edit budget)
  expect met.size == traffic.clash_count(itinerary_of(own))
  for mover, walk in walks {
    expect met.has(mover) == (first_clash([own, walk]) is not none)
  }
}

test "of two movers that come to a node together, the one that's left is the one that's met" {
  var traffic = Traffic.new(1, 2), budget = Budget.new(100)
  for mover in 0..2 { traffic.set_itinerary(mover, itinerary_of([0]), edit budget) }
  gone = each(0, 1)
  traffic.set_itinerary(gone, Itinerary.empty(), edit budget)
  expect traffic.movers_met(itinerary_of([0]), edit budget) == [1 - gone]
}

// A draft relies on this to know that it's valid.
test "a mover in any traffic meets another exactly when it clashes with one" (paths: List<Path>) {
  var traffic = Traffic.new(4, paths.size), budget = Budget.new(1 << 56)
  walks = paths.first_items(4).map(path => path.map(node => Int(node)))
  for mover, walk in walks {
    traffic.set_itinerary(mover, itinerary_of(walk), edit budget)
  }

  for mover, walk in walks {
    others = walks[..mover] + walks[mover + 1..]
    expect traffic.movers_met(itinerary_of(walk), edit budget).any(met => met != mover)
      == others.any(other => first_clash([walk, other]) is not none)
  }
}
