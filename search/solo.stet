// Finds the path on which one mover parks soonest.
//
// This is A* over windows and not ticks, which is known as safe-interval path planning. A window is
// a run of ticks in which nothing changes at a node. A mover can wait there, so only its earliest
// entry matters, and a closure costs the same to plan around however long it lasts.

import ./access { Access }
import ./budget { Budget, has_run_out }
import ./layout { Layout }
import ./timetable { forever }

// The mover is on a node from `tick`, in a window that ends just before `until`.
type Visit { node: Int, tick: Int, until: Int, previous: Int? }

// `estimate` is never later than the mover could really park by way of this visit.
type Candidate { estimate: Int, distance: Int, visit: Int }

type Search {
  layout: read Layout,
  access: read Access,
  visits: List<Visit> = [],
  queue: Heap<Candidate> = Heap(),
  expanded: Map<(Int, Int), Int> = Map(),  // The earliest tick for each node and `until`.
}

// Returns the mover's node at each tick until it parks, or none if it has no path at all.
pub fn quickest_path(layout: Layout, access: Access, edit budget: Budget) -> List<Int>? {
  claim fails == has_run_out()

  if access.earliest_parking == forever { return none }
  mover = layout.movers[access.mover]
  var search = Search { layout, access }
  _ = search.enter(mover.start, 0, none)
  while search.queue.pop(is_better) is some(candidate) {
    visit = search.visits[candidate.visit]
    if visit.node == mover.goal and visit.until > access.earliest_parking {
      return search.path_to(candidate.visit, max(visit.tick, access.earliest_parking), edit budget)
    }

    if search.is_dominated(visit) { continue }
    search.expanded[(visit.node, visit.until)] = visit.tick
    search.expand(candidate.visit, edit budget)
  }

  none
}

fn is_better(a: Candidate, b: Candidate) -> Bool {
  (a.estimate, a.distance, a.visit) < (b.estimate, b.distance, b.visit)
}

fn Search.is_dominated(self, visit: Visit) -> Bool {
  @expanded.get((visit.node, visit.until)) is some(earliest) and earliest <= visit.tick
}

// Queues the earliest entry to each window that can be reached from a visit.
fn Search.expand(edit self, index: Int, edit budget: Budget) {
  claim fails == has_run_out()

  visit = @visits[index]
  budget.spend(1)
  if visit.until < forever { _ = @enter(visit.node, visit.until, index) }

  for next in @layout.successors[visit.node] {
    var arrival = visit.tick + 1
    while arrival <= visit.until and arrival < forever {
      budget.spend(1)
      move = @access.move_at(visit.node, next, arrival - 1)
      arrival = if move.is_closed { move.until + 1 } else { @enter(next, arrival, index) }
    }
  }
}

// Queues a visit if it's allowed and could be of use. Returns the next tick that's worth trying.
fn Search.enter(edit self, node: Int, tick: Int, previous: Int?) -> Int {
  distance = @layout.distance(@access.mover, node) else return forever
  window = @access.node_at(node, tick)
  visit = Visit { node, tick, until: window.until, previous }
  if not window.is_closed and not @is_dominated(visit) {
    estimate = max(tick + distance, @access.earliest_parking)
    @queue.push(Candidate { estimate, distance, visit: @visits.size }, is_better)
    @visits.push(visit)
  }

  window.until
}

fn Search.path_to(self, last: Int, parking: Int, edit budget: Budget) -> List<Int> {
  budget.spend(parking + 1)
  var path = List.filled(parking + 1, 0), end = parking + 1, index: Int? = last
  while index is some(at) {
    visit = @visits[at]
    path[visit.tick..end].fill(visit.node)
    end = visit.tick
    index = visit.previous
  }

  path
}
