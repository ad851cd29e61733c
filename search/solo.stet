// Finds the path on which one mover parks soonest, and prefers one that's clear of other movers.
// With those two aims the other way round, it finds the clearest path.
//
// This is A* over windows and not ticks, which is known as safe-interval path planning. A window is
// a run of ticks in which nothing changes at a node. A mover can wait there, so only its earliest
// entry matters, and a closure costs the same to plan around however long it lasts.

part proofs/solo

import ../problem { Closure, Mover }
import ./access { Access, Ban }
import ./budget { Budget, has_run_out }
import ./itinerary { Itinerary, Stop }
import ./layout { Layout }
import ./timetable { forever }
import ./traffic { Traffic }

// The mover is on a node from `tick`, in a window that ends just before `until`. `clashes` counts
// those on its way there.
type Visit { node: Int, tick: Int, until: Int, clashes: Int, previous: Int? }

// `estimate` is never later than the mover could really park by way of this visit. `return_tick` is
// the visit's tick if its window has already been expanded, and otherwise 0.
type Candidate { estimate: Int, clashes: Int, return_tick: Int, distance: Int, visit: Int }

// The most clashes and the latest arrival that would be of any use, and the first tick at which the
// mover may leave its start.
pub data Limits { clashes: Int, arrival: Int, departure: Int = 0 }

// The earliest tick and the fewest clashes among a window's expanded visits.
type Best { tick: Int, clashes: Int }

type Search {
  layout: read Layout,
  access: read Access,
  traffic: read Traffic,
  puts_clashes_first: Bool = false,
  visits: List<Visit> = [],
  queue: Heap<Candidate> = Heap(),
  expanded: Map<(Int, Int), Best> = Map(),  // By node and `until`.
}
  claim every index, visit in @visits { (visit.previous else -1) < index }
  claim is_ranked(@layout, @access, @visits, @queue.items())
  claim @puts_clashes_first or is_heap(@queue.items(), is_better)
  claim every window, best in @expanded {
    every tick in best.tick..window.1 { reaches(@visits, window.0, tick) }
  }

// Returns where the mover goes until it parks, or none if it has no path at all.
pub fn quickest_path(
  layout: Layout,
  access: Access,
  traffic: Traffic,
  edit budget: Budget,
) -> Itinerary? {
  claim fails == has_run_out()
  claim if succeeds { budget.has_paid(old budget, 0) }
  claim if succeeds and result is some(found) {
    found.path().last() == layout.movers[access.mover].goal
  }

  // If the mover has any path, it's given one that's as quick.
  claim every rival: List<Int> {
    if succeeds and access.allows(layout, rival) {
      result is some(found) and found.path().size <= rival.size
    }
  }

  if access.earliest_parking == forever { return none }
  mover = layout.movers[access.mover]
  var search = Search { layout, access, traffic }
  _ = search.enter(mover.start, 0, 0, none)
  loop {
    // The search has reached the start, and each visit is either waiting or has been expanded.
    invariant identical(search.layout, layout) and identical(search.access, access)
    invariant not search.puts_clashes_first
    invariant is_covered(layout, access, search.visits, mover.start, 0)
    invariant search.has_finished_windows()
    invariant every index in 0..search.visits.size {
      search.is_queued(index) or search.has_finished(index)
    }

    decreases (budget.steps_left(), search.queue.size)

    spec queued = search.queue.items()
    prove every rival: List<Int> {
      if access.allows(layout, rival) {
        any waiting in queued { waiting.estimate < rival.size }
      }
    } by {
      rival_is_queued(search, rival, 0)
    }

    candidate = try search.queue.pop(is_better)
    prove every waiting in queued { candidate.estimate <= waiting.estimate }  // No rival is sooner.
    visit = search.visits[candidate.visit]
    if visit.node == mover.goal and visit.until > access.earliest_parking {
      return search.trace_back(candidate.visit, max(visit.tick, access.earliest_parking))
    }

    spec visits = search.visits
    if not search.is_dominated(visit) { search.expand(candidate.visit, edit budget) }
    proof finished_stays_finished(layout, access, visits, search.visits)
  }
}

// Of the paths that run into the traffic least often, returns the one that soonest has its goal to
// itself, or none if there's no path within the limits. It ends on the tick that the mover arrives.
pub fn clearest_path(
  layout: Layout,
  mover: Int,
  traffic: Traffic,
  limits: Limits,
  edit budget: Budget,
) -> Itinerary? {
  claim if succeeds { budget.has_paid(old budget, 0) }

  Mover { start, goal } = layout.movers[mover]
  var bans = List<Ban>()
  if limits.departure > 0 {
    until = Size.of(limits.departure)  // No budget could write out a longer wait.
    budget.spend(layout.successors[start].size)
    for next in layout.successors[start] {
      bans.push(:keep_out(Closure { place: :direction(start, next), until }))
    }
  }

  // The search goes on until the last mover has left the goal, so that it counts those clashes too.
  var access = Access.new(layout, mover, bans)
  access.put_off_parking(traffic.last_departure(goal))
  var search = Search { layout, access, traffic, puts_clashes_first: true }
  _ = search.enter(start, 0, 0, none)
  loop {
    invariant search.has_finished_windows()
    decreases (budget.steps_left(), search.queue.size)

    candidate = try search.queue.pop(is_clearer)
    if candidate.clashes > limits.clashes { return none }
    if candidate.estimate > limits.arrival { continue }
    visit = search.visits[candidate.visit]
    if visit.node == goal and visit.until > access.earliest_parking {
      arrival = search.start_of_stay(candidate.visit)
      return search.trace_back(arrival, search.visits[arrival].tick)
    }

    if not search.is_dominated(visit) { search.expand(candidate.visit, edit budget) }
  }
}

// If the mover can't park until late, all the estimates tie. It then heads for its goal, which may
// take it into a window by a slow way. Quicker ways in wait until last and go earliest first, or
// each small gain would have all that lies beyond expanded again.
fn is_better(a: Candidate, b: Candidate) -> Bool {
  (a.estimate, a.clashes, a.return_tick, a.distance, a.visit)
    < (b.estimate, b.clashes, b.return_tick, b.distance, b.visit)
}

fn is_clearer(a: Candidate, b: Candidate) -> Bool {
  (a.clashes, a.estimate, a.return_tick, a.distance, a.visit)
    < (b.clashes, b.estimate, b.return_tick, b.distance, b.visit)
}

fn Search.is_dominated(self, visit: Visit) -> Bool {
  best = @expanded.get((visit.node, visit.until)) else return false
  best.tick <= visit.tick and best.clashes <= visit.clashes
}

// Queues the earliest entry to each window that can be reached from a visit.
fn Search.expand(edit self, index: Int, edit budget: Budget) {
  proved require 0 <= index < @visits.size and @has_finished_windows()
  proved require not can_park(@layout, @access, @visits[index].node, @visits[index].until)
  claim fails == has_run_out()
  claim if succeeds {
    @extends(old self) and @has_finished_windows() and @has_finished(index)
  }

  // It pays for itself, and for each visit that it keeps.
  claim if succeeds {
    budget.has_paid(old budget, max(1, @visits.size - old @visits.size))
  }

  Visit { node, tick, until, clashes, .. } = @visits[index]
  budget.spend(1)
  edit best = @expanded.get_or_insert((node, until), Best { tick, clashes })
  best = Best { tick: min(best.tick, tick), clashes: min(best.clashes, clashes) }

  spec noted = self
  if until < forever { _ = @enter(node, until, clashes, index) }
  for done, next in @layout.successors[node] {
    invariant budget.has_paid(old budget, max(1, @visits.size - old @visits.size))
    invariant @extends(noted) and identical(@expanded, noted.expanded)
    invariant until >= forever or is_covered(@layout, @access, @visits, node, until)
    invariant every tried in @layout.successors[node][..done] {
      covers_moves(@layout, @access, @visits, node, tried, tick, until)
    }

    var arrival = tick + 1
    spec earlier = @visits
    while arrival <= until and arrival < forever {
      // Visits are only added, each is paid for, and they cover the moves before `arrival`.
      invariant budget.has_paid(old budget, max(1, @visits.size - old @visits.size))
      invariant @extends(noted)
        and identical(@expanded, noted.expanded)
        and earlier.is_prefix_of(@visits)
      invariant covers_moves(@layout, @access, @visits, node, next, tick, arrival - 1)
      decreases budget.steps_left()

      budget.spend(1)
      move = @access.move_at(node, next, arrival - 1)
      if move.is_closed {
        arrival = move.until + 1
      } else {
        oncoming = @traffic.oncoming(node, next, arrival - 1)
        arrival = @enter(next, arrival, clashes + oncoming, index)
      }
    }
  }

  prove @has_finished(index)
  proof finished_stays_finished(@layout, @access, old @visits, @visits)
}

// Queues a visit if it's allowed and could be of use. Returns the next tick that's worth trying.
fn Search.enter(edit self, node: Int, tick: Int, clashes: Int, previous: Int?) -> Int {
  proved require (previous else -1) < @visits.size
  claim @extends(old self) and identical(@expanded, old @expanded)
  claim @visits.size <= old @visits.size + 1
  claim if tick < forever {
    tick < result and every at in tick..result { is_covered(@layout, @access, @visits, node, at) }
  }

  distance = @layout.distance(@access.mover, node) else return forever
  stretch = @access.node_at(node, tick)
  if stretch.is_closed { return stretch.until }

  crowd = @traffic.crowd_at(node, tick)
  until = min(stretch.until, crowd.until)
  visit = Visit { node, tick, until, clashes: clashes + crowd.count, previous }
  if not @is_dominated(visit) {
    estimate = max(tick + distance, @access.earliest_parking)
    return_tick = if @expanded.has((node, until)) { tick } else { 0 }
    candidate = Candidate {
      estimate,
      clashes: visit.clashes,
      return_tick,
      distance,
      visit: @visits.size,
    }

    if @puts_clashes_first {
      @queue.push(candidate, is_clearer)
    } else {
      @queue.push(candidate, is_better)
    }

    @visits.push(visit)
  }

  until
}

// The visit by which the mover came to the node that this one is on.
fn Search.start_of_stay(self, index: Int) -> Int {
  var first = index
  while @visits[first].previous is some(previous)
      and @visits[previous].node == @visits[first].node {
    decreases first

    first = previous
  }

  first
}

fn Search.trace_back(self, last: Int, parking: Int) -> Itinerary {
  claim result.path().size == parking + 1 and result.path().last() == @visits[last].node

  var visit = @visits[last]
  var trail: List<Stop> = [Stop { node: visit.node, until: parking + 1 }]
  while visit.previous is some(previous) {
    decreases (visit.previous else -1) + 1

    trail.push(Stop { node: @visits[previous].node, until: visit.tick })
    visit = @visits[previous]
  }

  Itinerary.from_trail(trail)
}
