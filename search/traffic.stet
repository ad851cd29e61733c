// Where the movers are planning to be. A search for the least total uses this only to choose among
// equally quick paths, so it affects how much work that takes, and never the total.

import ./budget { Budget, has_run_out }
import ./itinerary { Itinerary }
import ./timetable { forever }

pub type Traffic {
  pub readonly itineraries: List<Itinerary>,  // A mover that's being planned has an empty one.
  logs: List<NodeLog>,                        // For each node.
}

// A mover is on a node for the ticks `from..until`, and then on `next`. If it has parked, `until`
// is forever and `next` is the same node.
type Stay { node: Int, from: Int, until: Int, next: Int }

// The `(from, mover)` of each stay at a node, and the `(until, next)` of each. Both lists are in
// order of time, so a binary search counts the movers that have come or gone, however busy the node
// is.
type NodeLog { arrivals: List<(Int, Int)> = [], departures: List<(Int, Int)> = [] }

// This many movers are on a node, and none comes or goes before `until`.
pub data Crowd { count: Int, until: Int }

// Moving this many entries of a log takes about as long as a step of a search.
const entries_per_step = 256

pub fn Traffic.new(node_count: Size, mover_count: Size) -> Traffic {
  Traffic {
    itineraries: List.filled(mover_count, Itinerary.empty()),
    logs: List.filled(node_count, NodeLog {}),
  }
}

pub fn Traffic.set_itinerary(edit self, mover: Int, itinerary: Itinerary, edit budget: Budget) {
  claim fails == has_run_out()
  claim if succeeds { budget.has_paid(old budget, 0) }
  claim if succeeds {
    0 <= mover < @itineraries.size
      and @itineraries == (old @itineraries).with_item_at(mover, itinerary)
  }

  if @itineraries[mover] == itinerary { return }

  // Stays are removed last first and added in order, so that one mover's never move one another.
  for stay in reverse stays_of(@itineraries[mover]) {
    @logs[stay.node].remove(mover, stay, edit budget)
  }

  for stay in stays_of(itinerary) { @logs[stay.node].add(mover, stay, edit budget) }
  @itineraries[mover] = itinerary
}

pub fn Traffic.crowd_at(self, node: Int, tick: Int) -> Crowd {
  claim tick >= forever or tick < result.until

  log = @logs[node]
  arrived = log.arrived_by(tick)
  gone = log.gone_by(tick)
  next_arrival = log.arrivals.get(arrived).map(((from, _)) => from) else forever
  next_departure = log.departures.get(gone).map(((until, _)) => until) else forever
  Crowd { count: arrived - gone, until: min(next_arrival, next_departure) }
}

// Nobody is on a node from this tick on.
pub fn Traffic.last_departure(self, node: Int) -> Int {
  @logs[node].departures.last().map(((until, _)) => until) else 0
}

// How many movers one would meet head-on by setting off from one node to another at this tick.
pub fn Traffic.oncoming(self, from: Int, to: Int, tick: Int) -> Int {
  departures = @logs[to].departures
  departures.partition_point(other => other <= (tick + 1, from))
    - departures.partition_point(other => other < (tick + 1, from))
}

// Counts the times that a path runs into a mover, however long each one lasts.
pub fn Traffic.clash_count(self, itinerary: Itinerary) -> Int {
  var count = 0
  for stay in stays_of(itinerary) {
    log = @logs[stay.node]
    count += log.arrived_by(stay.until - 1) - log.gone_by(stay.from)
    if stay.until < forever { count += @oncoming(stay.node, stay.next, stay.until - 1) }
  }

  count
}

// The movers that a path runs into, once for each time. Those who are on a node when it gets there
// are taken to be the last that came, which is right unless they clash there with one another.
pub fn Traffic.movers_met(self, itinerary: Itinerary, edit budget: Budget) -> List<Int> {
  claim if succeeds { budget.has_paid(old budget, 0) }

  var met = List<Int>()
  for stay in stays_of(itinerary) {
    log = @logs[stay.node]
    overlapping = log.arrivals[log.gone_by(stay.from)..log.arrived_by(stay.until - 1)]
    budget.spend(1 + overlapping.size)
    for (_, mover) in overlapping { met.push(mover) }
    if stay.until < forever and @oncoming(stay.node, stay.next, stay.until - 1) > 0 {
      ahead = @logs[stay.next]
      met.push(ahead.arrivals[ahead.arrived_by(stay.until - 1) - 1].1)
    }
  }

  met
}

fn NodeLog.arrived_by(self, tick: Int) -> Int {
  @arrivals.partition_point(((from, _)) => from <= tick)
}

fn NodeLog.gone_by(self, tick: Int) -> Int {
  @departures.partition_point(((until, _)) => until <= tick)
}

fn NodeLog.add(edit self, mover: Int, stay: Stay, edit budget: Budget) {
  (arrival, departure) = @pay_to_reach(stay, edit budget)
  @arrivals.insert(arrival, (stay.from, mover))
  @departures.insert(departure, (stay.until, stay.next))
}

fn NodeLog.remove(edit self, mover: Int, stay: Stay, edit budget: Budget) {
  (arrival, departure) = @pay_to_reach(stay, edit budget)
  index = @arrivals[..arrival].find_last_where(((_, other)) => other == mover)
  _ = @arrivals.remove(index else panic("only a stay that was added is removed"))
  _ = @departures.remove(departure - 1)
}

// Finds where the entries that come after a stay's begin in each list, and pays for moving them.
fn NodeLog.pay_to_reach(self, stay: Stay, edit budget: Budget) -> (Int, Int) {
  claim if succeeds {
    budget.has_paid(
      old budget,
      (@arrivals.size - result.0 + @departures.size - result.1) / entries_per_step,
    )
  }

  arrival = @arrived_by(stay.from)
  departure = @departures.partition_point(other => other <= (stay.until, stay.next))
  budget.spend((@arrivals.size - arrival + @departures.size - departure) / entries_per_step)
  (arrival, departure)
}

fn stays_of(itinerary: Itinerary) -> List<Stay> {
  var stays = List<Stay>(), from = 0
  for index, stop in itinerary.stops {
    stays.push(
      if itinerary.stops.get(index + 1) is some(after) {
        Stay { node: stop.node, from, until: stop.until, next: after.node }
      } else {
        Stay { node: stop.node, from, until: forever, next: stop.node }
      }
    )
    from = stop.until
  }

  stays
}
