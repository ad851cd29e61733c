// A path in which a long wait takes no more room than a short one. The search keeps its paths like
// this, since it considers many that it never takes, and those may wait for any length of time.

import ../rules { arrival_of, total_duration }
import ./budget { Budget, has_run_out }

// A mover is on a node from the end of its previous stop until just before the tick `until`.
pub data Stop { node: Int, until: Int }

// Each stop is at a different node from the one before.
pub type Itinerary { pub readonly stops: List<Stop> }
  claim are_in_order(@stops)

// The itinerary of a mover that hasn't been planned.
pub fn Itinerary.empty() -> Itinerary {
  claim result.path() == []

  Itinerary { stops: [] }
}

// Takes the stops last first, as a search traces them. They may repeat a node.
pub fn Itinerary.from_trail(trail: [Stop]) -> Itinerary {
  require trail.size > 0
  claim result.path().size == trail[0].until and result.path().last() == trail[0].node

  var stops = List<Stop>()
  for done, stop in reverse trail {
    invariant are_in_order(stops) and (done == trail.size or stops.last() == trail[done])

    if stop.until <= (stops.last()?.until else 0) { panic("a trail goes back in time") }
    if stops.last()?.node == stop.node { _ = stops.pop() }
    stops.push(stop)
  }

  Itinerary { stops }
}

// A path's itinerary, up to the tick on which its mover arrives.
pub fn Itinerary.of(path: [Int]) -> Itinerary {
  require path.size > 0
  claim result.path().size == arrival_of(path) + 1

  arrival = arrival_in(path)
  var trail: List<Stop> = [Stop { node: path[arrival], until: arrival + 1 }]
  for tick in reverse 0..arrival {
    if path[tick] != path[tick + 1] { trail.push(Stop { node: path[tick], until: tick + 1 }) }
  }

  Itinerary.from_trail(trail)
}

// The tick from which a path stays on its last node.
pub fn arrival_in(path: [Int]) -> Int {
  require path.size > 0
  claim result == arrival_of(path)

  path.find_last_where(node => node != path[path.size - 1]).map(tick => tick + 1) else 0
}

pub fn Itinerary.tick_count(self) -> Int {
  claim result == @path().size

  @stops.last()?.until else 0
}

// The mover's node at each tick.
pub fn Itinerary.write_out(self, edit budget: Budget) -> List<Int> {
  claim fails == has_run_out()
  claim if succeeds {
    result == @path() and budget.has_paid(old budget, result.size)
  }

  budget.spend(@tick_count())
  @nodes()
}

// The same, for a caller that has already paid a step for each tick.
pub fn Itinerary.nodes(self) -> List<Int> {
  claim result == @path()

  var path = List<Int>()
  path.reserve(@tick_count())
  for stop in @stops { path.grow_to(stop.until, stop.node) }

  path
}

// The sum of the ticks on which some movers park.
pub fn total_of(itineraries: [Itinerary]) -> i128 {
  claim result == total_duration(paths_of(itineraries))

  itineraries.sum(itinerary => i128(itinerary.tick_count()) - 1)
}

// How many ticks the longest of some itineraries has.
pub fn longest_of(itineraries: [Itinerary]) -> Int {
  itineraries.map(itinerary => itinerary.tick_count()).max() else 0
}

// What `write_out` gives.
pub spec fn Itinerary.path(self) -> [Int] { path_through(@stops) }

pub spec fn paths_of(itineraries: [Itinerary]) -> [List<Int>] {
  itineraries.map(itinerary => itinerary.path())
}

spec fn path_through(stops: [Stop]) -> [Int] {
  claim if are_in_order(stops) and stops.last() is some(last) {
    result.size == last.until and result.last() == last.node
  }

  last = stops.last() else return []
  earlier = path_through(stops[..stops.size - 1])
  earlier + range_list(earlier.size, last.until).map(_ => last.node)
}

spec fn are_in_order(stops: [Stop]) -> Bool {
  every later in 0..stops.size {
    stops[later].until > 0
      and every earlier in 0..later { stops[earlier].until < stops[later].until }
  }
}
