// A path in which a long wait takes no more room than a short one. The search keeps its paths like
// this, since it considers many that it never takes, and those may wait for any length of time.

import ./budget { Budget, has_run_out }

// A mover is on a node from the end of its previous stop until just before the tick `until`.
pub data Stop { node: Int, until: Int }

// Each stop is at a different node from the one before.
pub type Itinerary { pub readonly stops: List<Stop> }
  claim are_in_order(@stops)

// The itinerary of a mover that hasn't been planned.
pub fn Itinerary.empty() -> Itinerary {
  claim result.path() == []

  Itinerary { stops: [] }
}

// Takes the stops last first, as a search traces them. They may repeat a node.
pub fn Itinerary.from_trail(trail: [Stop]) -> Itinerary {
  require trail.size > 0
  claim result.path().size == trail[0].until and result.path().last() == trail[0].node

  var stops = List<Stop>()
  for done, stop in reverse trail {
    invariant are_in_order(stops) and (done == trail.size or stops.last() == trail[done])

    if stop.until <= (stops.last()?.until else 0) { panic("a trail goes back in time") }
    if stops.last()?.node == stop.node { _ = stops.pop() }
    stops.push(stop)
  }

  Itinerary { stops }
}

pub fn Itinerary.tick_count(self) -> Int {
  claim result == @path().size

  @stops.last()?.until else 0
}

// The mover's node at each tick.
pub fn Itinerary.write_out(self, edit budget: Budget) -> List<Int> {
  claim fails == has_run_out()
  claim if succeeds {
    result == @path() and budget.has_paid(old budget, result.size)
  }

  budget.spend(@tick_count())
  var path = List<Int>()
  path.reserve(@tick_count())
  for stop in @stops { path.grow_to(stop.until, stop.node) }

  path
}

// What `write_out` gives.
pub spec fn Itinerary.path(self) -> [Int] { path_through(@stops) }

pub spec fn paths_of(itineraries: [Itinerary]) -> [List<Int>] {
  itineraries.map(itinerary => itinerary.path())
}

spec fn path_through(stops: [Stop]) -> [Int] {
  claim if are_in_order(stops) and stops.last() is some(last) {
    result.size == last.until and result.last() == last.node
  }

  last = stops.last() else return []
  earlier = path_through(stops[..stops.size - 1])
  earlier + range_list(earlier.size, last.until).map(_ => last.node)
}

spec fn are_in_order(stops: [Stop]) -> Bool {
  every later in 0..stops.size {
    stops[later].until > 0
      and every earlier in 0..later { stops[earlier].until < stops[later].until }
  }
}
