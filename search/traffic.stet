// Where the movers are planning to be. A search uses this only to choose among equally quick paths,
// so it affects how much work a plan takes, and never its total.

import ./budget { Budget, has_run_out }
import ./itinerary { Itinerary }
import ./timetable { forever }

pub type Traffic {
  pub readonly itineraries: List<Itinerary>,  // A mover that's being planned has an empty one.
  stays: List<List<Stay>>,                    // For each node.
}

// A mover is on a node for the ticks `from..until`, and then on `next`, unless it has parked.
type Stay { node: Int, from: Int, until: Int, next: Int? }

// This many movers are on a node, and none comes or goes before `until`.
pub data Crowd { count: Int, until: Int }

// Looking through this many stays takes about as long as a step of a search.
const stays_per_step = 64

pub fn Traffic.new(node_count: Size, mover_count: Size) -> Traffic {
  Traffic {
    itineraries: List.filled(mover_count, Itinerary.empty()),
    stays: List.filled(node_count, List<Stay>()),
  }
}

pub fn Traffic.set_itinerary(edit self, mover: Int, itinerary: Itinerary, edit budget: Budget) {
  claim fails == has_run_out()
  claim if succeeds { budget.has_paid(old budget, 0) }
  claim if succeeds {
    0 <= mover < @itineraries.size
      and @itineraries == (old @itineraries).with_item_at(mover, itinerary)
  }

  if @itineraries[mover] == itinerary { return }
  for stay in stays_of(@itineraries[mover]) {
    at = @stays_at(stay.node, edit budget).find(stay)
      else panic("a path's stays were added with it")
    _ = @stays[stay.node].swap_remove(at)
  }

  for stay in stays_of(itinerary) { @stays[stay.node].push(stay) }
  @itineraries[mover] = itinerary
}

pub fn Traffic.crowd_at(self, node: Int, tick: Int, edit budget: Budget) -> Crowd {
  claim if succeeds and tick < forever { tick < result.until }

  var crowd = Crowd { count: 0, until: forever }
  for stay in @stays_at(node, edit budget) {
    if stay.until <= tick { continue }
    is_there = stay.from <= tick
    crowd.count += Int(is_there)
    crowd.until = min(crowd.until, if is_there { stay.until } else { stay.from })
  }

  crowd
}

// How many movers one would meet head-on by setting off from one node to another at this tick.
pub fn Traffic.oncoming(self, from: Int, to: Int, tick: Int, edit budget: Budget) -> Int {
  @stays_at(to, edit budget).count(stay => stay.until == tick + 1 and stay.next == from)
}

// Counts the times that a path runs into a mover, however long each one lasts.
pub fn Traffic.clash_count(self, itinerary: Itinerary, edit budget: Budget) -> Int {
  claim fails == has_run_out()
  claim if succeeds { budget.has_paid(old budget, 0) }

  var count = 0
  for stay in stays_of(itinerary) {
    others = @stays_at(stay.node, edit budget)
    count += others.count(other => other.from < stay.until and stay.from < other.until)

    if stay.next is some(next) {
      count += @oncoming(stay.node, next, stay.until - 1, edit budget)
    }
  }

  count
}

// Pays for looking through a node's stays. There's one for each time that any mover comes to it.
fn Traffic.stays_at(self, node: Int, edit budget: Budget) -> [Stay] {
  claim if succeeds { budget.has_paid(old budget, result.size / stays_per_step) }

  budget.spend(@stays[node].size / stays_per_step)
  @stays[node]
}

fn stays_of(itinerary: Itinerary) -> List<Stay> {
  var stays = List<Stay>(), from = 0
  for index, stop in itinerary.stops {
    next = itinerary.stops.get(index + 1).map(after => after.node)
    stays.push(Stay {
      node: stop.node,
      from,
      until: if next is none { forever } else { stop.until },
      next,
    })

    from = stop.until
  }

  stays
}
