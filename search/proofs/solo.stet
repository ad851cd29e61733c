// Why the search for one mover misses no quicker path.
//
// Every visit is either queued or finished, which means that each step out of its window leads into
// another visit. So any rival path starts in a visit, and goes from one to the next until it's in
// one that's queued, whose estimate is no later than the rival parks. The search takes the least
// estimate.

part of solo

spec fn estimate_for(layout: Layout, access: Access, visit: Visit) -> Int {
  max(visit.tick + layout.moves_to_goal(access.mover, visit.node), access.earliest_parking)
}

spec fn is_ranked(layout: Layout, access: Access, visits: [Visit], queued: [Candidate]) -> Bool {
  every candidate in queued {
    0 <= candidate.visit < visits.size
      and layout.moves_to_goal(access.mover, visits[candidate.visit].node) >= 0
      and candidate.estimate == estimate_for(layout, access, visits[candidate.visit])
  }
}

spec fn reaches(visits: [Visit], node: Int, tick: Int) -> Bool {
  any visit in visits { visit.node == node and visit.tick <= tick < visit.until }
}

// Whether some visit has the mover on a node at a tick, if any path could.
spec fn is_covered(layout: Layout, access: Access, visits: [Visit], node: Int, tick: Int) -> Bool {
  layout.moves_to_goal(access.mover, node) < 0
    or access.forbids_node(node, tick)
    or reaches(visits, node, tick)
}

// The same for each move along an edge that sets off in the ticks `from..until`.
spec fn covers_moves(
  layout: Layout,
  access: Access,
  visits: [Visit],
  node: Int,
  next: Int,
  from: Int,
  until: Int,
) -> Bool {
  every tick in from..min(until, forever - 1) {
    access.forbids_move(node, next, tick) or is_covered(layout, access, visits, next, tick + 1)
  }
}

spec fn can_park(layout: Layout, access: Access, node: Int, until: Int) -> Bool {
  0 <= access.mover < layout.movers.size
    and node == layout.movers[access.mover].goal
    and until > access.earliest_parking
}

// Whether the mover can't park in a window, and every way out of it is covered.
spec fn is_finished(
  layout: Layout,
  access: Access,
  visits: [Visit],
  node: Int,
  from: Int,
  until: Int,
) -> Bool {
  not can_park(layout, access, node, until)
    and (until >= forever or is_covered(layout, access, visits, node, until))
    and 0 <= node < layout.successors.size
    and every next in layout.successors[node] {
      covers_moves(layout, access, visits, node, next, from, until)
    }
}

spec fn Search.has_finished(self, index: Int) -> Bool {
  0 <= index < @visits.size
    and is_finished(
      @layout,
      @access,
      @visits,
      @visits[index].node,
      @visits[index].tick,
      @visits[index].until,
    )
}

spec fn Search.has_finished_windows(self) -> Bool {
  every window, best in @expanded {
    is_finished(@layout, @access, @visits, window.0, best.tick, window.1)
  }
}

spec fn Search.is_queued(self, index: Int) -> Bool {
  any candidate in @queue.items() { candidate.visit == index }
}

// Whether a search has only gained visits since an earlier state, and has queued them all.
spec fn Search.extends(self, earlier: Search) -> Bool {
  identical(@layout, earlier.layout)
    and identical(@access, earlier.access)
    and @puts_clashes_first == earlier.puts_clashes_first
    and earlier.visits.is_prefix_of(@visits)
    and every index in 0..@visits.size {
      if index >= earlier.visits.size or earlier.is_queued(index) { @is_queued(index) }
    }
}

proof fn finished_stays_finished(layout: Layout, access: Access, visits: [Visit], more: [Visit]) {
  require visits.is_prefix_of(more)
  claim every node: Int {
    every tick: Int {
      if reaches(visits, node, tick) { reaches(more, node, tick) }
    }
  }

  claim every node: Int {
    every from: Int {
      every until: Int {
        if is_finished(layout, access, visits, node, from, until) {
          is_finished(layout, access, more, node, from, until)
        }
      }
    }
  }
}

proof fn rival_is_queued(search: Search, rival: [Int], tick: Int) {
  require search.access.allows(search.layout, rival) and 0 <= tick < rival.size
  require every index in 0..search.visits.size {
    search.is_queued(index) or search.has_finished(index)
  }

  require is_covered(search.layout, search.access, search.visits, rival[tick], tick)
  claim any candidate in search.queue.items() { candidate.estimate < rival.size }
  decreases rival.size - tick

  prove search.access.allows_at(search.layout, rival, tick)

  if search.visits.find_where(
    visit => visit.node == rival[tick] and visit.tick <= tick < visit.until
  ) is some(index) {
    if not search.is_queued(index) { rival_is_queued(search, rival, tick + 1) }
  }
}
