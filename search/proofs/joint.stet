// Why the search for a team misses no quicker plan.
//
// Every state is either queued or finished. A finished one has had all its choices offered, or is a
// whole state that another stands in for. So the search can follow any rival plan, a turn at a
// time, until it comes to a queued state, whose estimate is no more than the rival's total. A
// stand-in may be at an earlier tick than the rival, and then it catches up at the end of the era.

part of joint

// What the search keeps true.

spec fn share_of(layout: Layout, team: [Access], state: State, member: Int) -> Int {
  if not (0 <= member < team.size and member < state.spots.size) { return 0 }
  spot = state.spots[member]
  if spot.parked_at is some(parking) { return parking }
  tick = state.tick + Int(member < state.turn)
  max(tick + layout.moves_to_goal(team[member].mover, spot.node), team[member].earliest_parking)
}

spec fn estimate_for(layout: Layout, team: [Access], state: State) -> Int {
  range_list(0, team.size).sum(member => share_of(layout, team, state, member))
}

spec fn is_ranked(layout: Layout, team: [Access], states: [State], queued: [Candidate]) -> Bool {
  is_heap(queued, is_better)
    and (every state in states { state.spots.size == team.size })
    and every candidate in queued {
      0 <= candidate.state < states.size
        and candidate.estimate == estimate_for(layout, team, states[candidate.state])
    }
}

spec fn parked_total_of(spots: [Spot]) -> Int { spots.sum(spot => spot.parked_at else 0) }

// Whether whatever a member may do late in these ticks, it may also do earlier in them.
spec fn is_era(team: [Access], start: Int, end: Int) -> Bool {
  end <= start + 1 or every access in team { access.gains_nothing(start, min(end + 1, forever)) }
}

spec fn is_choice(layout: Layout, access: Access, from: Spot, tick: Int, to: Spot) -> Bool {
  if from.parked_at is not none { return to == from }
  if to.parked_at is some(parking) {
    return parking == tick >= access.earliest_parking
      and 0 <= access.mover < layout.movers.size
      and to.node == from.node == layout.movers[access.mover].goal
  }

  links(layout.successors, from.node, to.node)
    and not access.forbids_node(to.node, tick + 1)
    and (to.node == from.node or not access.forbids_move(from.node, to.node, tick))
}

spec fn would_clash(before: [Spot], state: State, to: Int) -> Bool {
  0 <= state.turn < before.size and any other, spot in state.spots {
    if other < state.turn {
      spot.node == to or (spot.node == before[state.turn].node and before[other].node == to)
    } else {
      other > state.turn and spot.parked_at is not none and spot.node == to
    }
  }
}

// How many edges leave the node of the member whose turn it is.
spec fn Search.ways_out(self, index: Int) -> Int {
  state = @states.get(index) else return 0
  spot = state.spots.get(state.turn) else return 0
  @layout.successors.get(spot.node)?.size else 0
}

spec fn Search.is_queued(self, index: Int) -> Bool {
  any candidate in @queue.items() { candidate.state == index }
}

// Whether there's such a state, unless some member has no way to its goal from there.
spec fn Search.has_offered(self, spots: [Spot], tick: Int, turn: Int, previous: Int) -> Bool {
  (any member, spot in spots {
    member < @team.size and @layout.moves_to_goal(@team[member].mover, spot.node) < 0
  })
    or any state in @states {
      state.spots == spots
        and state.tick == tick
        and state.turn == turn
        and (state.previous else -1) == previous
    }
}

// The index of the state that a state's tick began with.
spec fn Search.whole_of(self, index: Int) -> Int {
  if 0 <= index < @states.size and @states[index].turn != 0 {
    @states[index].previous else -1
  } else {
    index
  }
}

spec fn Search.has_tried(self, index: Int, spot: Spot) -> Bool {
  whole = @whole_of(index)
  if not 0 <= whole <= index < @states.size { return false }
  state = @states[index]
  if not 0 <= state.turn < state.spots.size { return false }
  spots = state.spots.with_item_at(state.turn, spot)
  would_clash(@states[whole].spots, state, spot.node)
    or if state.turn + 1 == @team.size {
      @has_offered(spots, state.tick + 1, 0, whole)
    } else {
      @has_offered(spots, state.tick, state.turn + 1, whole)
    }
}

spec fn Search.has_taken_turn(self, index: Int) -> Bool {
  opaque
  if not 0 <= index < @states.size { return false }
  state = @states[index]
  0 <= state.turn < @team.size
    and state.spots.size == @team.size
    and (any spot in state.spots { spot.parked_at is none })
    and every spot: Spot {
      if is_choice(@layout, @team[state.turn], state.spots[state.turn], state.tick, spot) {
        @has_tried(index, spot)
      }
    }
}

// Whether a whole state has taken its turn, and has tried standing still for the rest of its era.
spec fn Search.has_opened(self, index: Int, era_end: Int) -> Bool {
  if not 0 <= index < @states.size { return false }
  state = @states[index]
  state.turn == 0
    and @has_taken_turn(index)
    and is_era(@team, state.tick, era_end)
    and if state.tick + 1 < era_end < forever { @has_offered(state.spots, era_end, 0, index) }
}

spec fn has_key(spots: [Spot], key: Key) -> Bool {
  spots.size == key.spots.size and every member, spot in spots {
    key.spots[member].0 == spot.node and key.spots[member].1 == (spot.parked_at is not none)
  }
}

spec fn is_score_of(state: State, key: Key, score: Score) -> Bool {
  has_key(state.spots, key)
    and score.tick == state.tick
    and score.parked_total == parked_total_of(state.spots)
}

spec fn Search.has_real_scores(self) -> Bool {
  every key, scores in @expanded {
    every score in scores {
      any index, state in @states {
        @has_opened(index, key.era_end) and is_score_of(state, key, score)
      }
    }
  }
}

spec fn is_as_good(state: State, other: State) -> Bool {
  state.tick <= other.tick
    and parked_total_of(state.spots) <= parked_total_of(other.spots)
    and state.spots.size == other.spots.size
    and every member, spot in state.spots {
      spot.node == other.spots[member].node
        and (spot.parked_at is none) == (other.spots[member].parked_at is none)
    }
}

spec fn Search.stands_in(self, stand_in: Int, era_end: Int, index: Int) -> Bool {
  0 <= index < @states.size
    and @has_opened(stand_in, era_end)
    and is_as_good(@states[stand_in], @states[index])
    and (@states[index].tick >= forever or @states[index].tick < era_end)
}

spec fn Search.has_finished(self, index: Int) -> Bool {
  if not 0 <= index < @states.size { return false }
  if @states[index].turn != 0 { return @has_taken_turn(index) }
  any stand_in in 0..@states.size {
    any era_end: Int { @stands_in(stand_in, era_end, index) }
  }
}

spec fn Search.has_states_of(self, earlier: Search) -> Bool {
  identical(@layout, earlier.layout)
    and identical(@team, earlier.team)
    and earlier.states.is_prefix_of(@states)
}

// Whether a search has only gained states since an earlier one, and has queued them all.
spec fn Search.extends(self, earlier: Search) -> Bool {
  @has_states_of(earlier) and every index in 0..@states.size {
    if index >= earlier.states.size or earlier.is_queued(index) { @is_queued(index) }
  }
}

proof fn work_is_kept(earlier: Search, later: Search) {
  require later.has_states_of(earlier)
  claim every index in 0..earlier.states.size {
    every spot: Spot {
      if earlier.has_tried(index, spot) { later.has_tried(index, spot) }
    }
  }

  claim every index in 0..earlier.states.size {
    if earlier.has_taken_turn(index) { later.has_taken_turn(index) }
  }

  claim every index in 0..earlier.states.size {
    every era_end: Int {
      if earlier.has_opened(index, era_end) { later.has_opened(index, era_end) }
    }
  }

  claim every index in 0..earlier.states.size {
    if earlier.has_finished(index) { later.has_finished(index) }
  }
}

proof fn parked_estimate(layout: Layout, team: [Access], state: State) {
  require state.spots.size == team.size and every spot in state.spots { spot.parked_at is not none }
  claim estimate_for(layout, team, state) == parked_total_of(state.spots)
}

// How it follows a rival.

spec fn Search.is_complete(self) -> Bool {
  opaque
  every index in 0..@states.size { @is_queued(index) or @has_finished(index) }
}

spec fn Search.has_queued_for(self, rival: [List<Int>]) -> Bool {
  any candidate in @queue.items() { candidate.estimate + @team.size <= team_total(@team, rival) }
}

// How much later than in the rival plan a member has parked, if it has.
spec fn lateness(team: [Access], rival: [List<Int>], spots: [Spot], member: Int) -> Int {
  if 0 <= member < spots.size and spots[member].parked_at is some(parking) {
    parking + 1 - path_of(team, rival, member).size
  } else {
    0
  }
}

spec fn total_lateness(team: [Access], rival: [List<Int>], spots: [Spot]) -> Int {
  range_list(0, team.size).sum(member => lateness(team, rival, spots, member))
}

spec fn is_on(spot: Spot, path: [Int], tick: Int) -> Bool {
  spot.node == node_at(path, tick) and (spot.parked_at is not none) == (path.size <= tick)
}

// Whether the members before `turn` are where the rival has them at the tick `to`, and the rest at
// the tick `from`, and have paid no more for parking.
spec fn follows(
  team: [Access],
  rival: [List<Int>],
  spots: [Spot],
  turn: Int,
  from: Int,
  to: Int,
) -> Bool {
  spots.size == team.size
    and (every member, spot in spots {
      is_on(spot, path_of(team, rival, member), if member < turn { to } else { from })
    })
    and total_lateness(team, rival, spots) <= 0
}

// Whether the team may go from where the rival is at `from` to where it is at `to`, during `tick`.
spec fn may_copy(team: [Access], rival: [List<Int>], tick: Int, from: Int, to: Int) -> Bool {
  0 <= from <= to <= from + 1 and tick < to < forever and every member, access in team {
    path = path_of(team, rival, member)
    not access.forbids_node(node_at(path, to), tick + 1)
      and (node_at(path, from) == node_at(path, to)
        or not access.forbids_move(node_at(path, from), node_at(path, to), tick))
      and if from < path.size <= to { tick >= access.earliest_parking }
  }
}

// Whether the team may stand where the rival is at `now`, from the tick `since` until then.
spec fn may_stand(team: [Access], rival: [List<Int>], since: Int, now: Int) -> Bool {
  0 <= since <= now < forever and every member, access in team {
    every tick in since..now + 1 {
      not access.forbids_node(node_at(path_of(team, rival, member), now), tick)
    }
  }
}

proof fn path_is_allowed(
  layout: Layout,
  team: [Access],
  rival: [List<Int>],
  member: Int,
  tick: Int,
) {
  require allows_plan(layout, team, rival) and 0 <= member < team.size and 0 <= tick < forever

  spec path = path_of(team, rival, member)
  claim team[member].allows_at(layout, path, tick)
  claim 0 < path.size < forever and path.size > team[member].earliest_parking
  claim 0 <= team[member].mover < layout.movers.size
    and path[0] == layout.movers[team[member].mover].start
    and path[path.size - 1] == layout.movers[team[member].mover].goal
  claim every other in 0..team.size {
    other == member or not collide_at(path, path_of(team, rival, other), tick)
  }
}

proof fn estimate_is_low(
  layout: Layout,
  team: [Access],
  rival: [List<Int>],
  state: State,
  from: Int,
  to: Int,
) {
  require allows_plan(layout, team, rival)
    and follows(team, rival, state.spots, state.turn, from, to)
  require 0 <= from <= to < forever and state.tick <= from and (state.turn <= 0 or state.tick < to)
  claim estimate_for(layout, team, state) + team.size <= team_total(team, rival)

  prove every member in 0..team.size {
    share_of(layout, team, state, member) + 1
      <= path_of(team, rival, member).size + lateness(team, rival, state.spots, member)
  } by {
    path_is_allowed(layout, team, rival, member, from)
    path_is_allowed(layout, team, rival, member, to)
  }
}

// Spots on the rival's paths all have a way to their goals, so an offer of them made a state.
proof fn offer_was_kept(
  search: Search,
  rival: [List<Int>],
  spots: [Spot],
  tick: Int,
  turn: Int,
  previous: Int,
  from: Int,
  to: Int,
) {
  require allows_plan(search.layout, search.team, rival) and 0 <= from <= to < forever
  require follows(search.team, rival, spots, turn, from, to)
    and search.has_offered(spots, tick, turn, previous)
  claim any state in search.states {
    state.spots == spots
      and state.tick == tick
      and state.turn == turn
      and (state.previous else -1) == previous
  }

  prove every member, spot in spots {
    search.layout.moves_to_goal(search.team[member].mover, spot.node) >= 0
  } by {
    path_is_allowed(search.layout, search.team, rival, member, from)
    path_is_allowed(search.layout, search.team, rival, member, to)
  }
}

spec fn Search.has_state_on(self, rival: [List<Int>], tick: Int, now: Int) -> Bool {
  any state in @states {
    state.turn == 0 and state.tick == tick and follows(@team, rival, state.spots, 0, now, now)
  }
}

// The rest of the members take their turns as the rival does, unless a state on the way is queued.
proof fn follow_turns(search: Search, rival: [List<Int>], index: Int, from: Int, to: Int) {
  require allows_plan(search.layout, search.team, rival) and search.is_complete()
  require 0 <= search.whole_of(index) <= index < search.states.size and search.has_taken_turn(index)

  spec team = search.team
  spec state = search.states[index]
  spec whole = search.whole_of(index)

  require follows(team, rival, state.spots, state.turn, from, to)
  require follows(team, rival, search.states[whole].spots, 0, from, from)
  require state.tick >= 0 and may_copy(team, rival, state.tick, from, to)

  claim search.has_queued_for(rival) or search.has_state_on(rival, state.tick + 1, to)

  decreases team.size - state.turn

  path_is_allowed(search.layout, team, rival, state.turn, from)
  path_is_allowed(search.layout, team, rival, state.turn, to)
  path = path_of(team, rival, state.turn)
  spot = if path.size <= from {
    state.spots[state.turn]
  } else if path.size <= to {
    Spot { node: node_at(path, to), parked_at: state.tick }
  } else {
    Spot { node: node_at(path, to) }
  }

  prove not would_clash(search.states[whole].spots, state, spot.node)
  spots = state.spots.with_item_at(state.turn, spot)

  prove follows(team, rival, spots, state.turn + 1, from, to)
  if state.turn + 1 == team.size {
    offer_was_kept(search, rival, spots, state.tick + 1, 0, whole, to, to)
  } else {
    offer_was_kept(search, rival, spots, state.tick, state.turn + 1, whole, from, to)
    prove every next, made in search.states {
      if made.spots == spots
          and made.tick == state.tick
          and made.turn == state.turn + 1
          and (made.previous else -1) == whole {
        search.has_queued_for(rival) or search.has_state_on(rival, state.tick + 1, to)
      }
    } by {
      estimate_is_low(search.layout, team, rival, made, from, to)
      if not search.is_queued(next) { follow_turns(search, rival, next, from, to) }
    }
  }
}

proof fn stand_in_follows(
  team: [Access],
  rival: [List<Int>],
  stand_in: State,
  state: State,
  now: Int,
) {
  require is_as_good(stand_in, state) and follows(team, rival, state.spots, 0, now, now)
  claim follows(team, rival, stand_in.spots, 0, now, now)

  prove total_lateness(team, rival, stand_in.spots) - total_lateness(team, rival, state.spots)
    == parked_total_of(stand_in.spots) - parked_total_of(state.spots)
}

// From any whole state that's on the rival's paths, they lead to a queued state.
proof fn follow_rival(search: Search, rival: [List<Int>], tick: Int, now: Int) {
  require allows_plan(search.layout, search.team, rival) and search.is_complete()
  require search.has_state_on(rival, tick, now) and may_stand(search.team, rival, tick, now)
  claim search.has_queued_for(rival)
  decreases (forever - now, now - tick, 1)

  prove every index, state in search.states {
    if state.turn == 0
        and state.tick == tick
        and follows(search.team, rival, state.spots, 0, now, now) {
      search.has_queued_for(rival)
    }
  } by {
    estimate_is_low(search.layout, search.team, rival, state, now, now)
    prove every stand_in in 0..search.states.size {
      every era_end: Int {
        if search.stands_in(stand_in, era_end, index) { search.has_queued_for(rival) }
      }
    } by {
      stand_in_follows(search.team, rival, search.states[stand_in], state, now)
      follow_era(search, rival, stand_in, era_end, tick, now)
    }
  }
}

// An opened state copies the rival's next move if that's in its era, and otherwise waits the era
// out.
proof fn follow_era(
  search: Search,
  rival: [List<Int>],
  index: Int,
  era_end: Int,
  tick: Int,
  now: Int,
) {
  require allows_plan(search.layout, search.team, rival) and search.is_complete()
  require search.has_opened(index, era_end)

  spec team = search.team
  spec state = search.states[index]

  require follows(team, rival, state.spots, 0, now, now)
  require 0 <= state.tick <= tick < era_end and may_stand(team, rival, tick, now)

  claim search.has_queued_for(rival)

  decreases (forever - now, now - tick, 0)

  if now < era_end {
    prove every member, spot in state.spots {
      if spot.parked_at is none { now + 1 < forever }
    }

    // The era allows the rival's move at this state's own tick, which leads to one a tick further
    // on.
    era_allows_move(search.layout, team, rival, state.tick, era_end, now)
    follow_turns(search, rival, index, now, now + 1)  // Each member copies its part of that move.

    // Then the rest of the rival is followed from there.
    if not search.has_queued_for(rival) { follow_rival(search, rival, state.tick + 1, now + 1) }
  } else {
    if state.tick + 1 < era_end {
      offer_was_kept(search, rival, state.spots, era_end, 0, index, now, now)
    } else {
      follow_turns(search, rival, index, now, now)
    }

    if not search.has_queued_for(rival) { follow_rival(search, rival, era_end, now) }
  }
}

proof fn era_allows_move(
  layout: Layout,
  team: [Access],
  rival: [List<Int>],
  tick: Int,
  era_end: Int,
  now: Int,
) {
  require allows_plan(layout, team, rival) and is_era(team, tick, era_end)
  require 0 <= tick <= now < era_end and now + 1 < forever
  claim may_copy(team, rival, tick, now, now + 1) and may_stand(team, rival, tick + 1, now + 1)

  prove every member, access in team {
    path = path_of(team, rival, member)
    access.allows_at(layout, path, now)
      and access.allows_at(layout, path, now + 1)
      and path.size > access.earliest_parking
  }
}

proof fn rival_is_queued(search: Search, rival: [List<Int>], starts: [Spot]) {
  require allows_plan(search.layout, search.team, rival) and search.is_complete()
  require search.has_offered(starts, 0, 0, -1) and starts.size == search.team.size
  require every member, access in search.team {
    0 <= access.mover < search.layout.movers.size
      and starts[member].node == search.layout.movers[access.mover].start
      and starts[member].parked_at is none
  }

  claim search.has_queued_for(rival)

  prove every member, access in search.team {
    path = path_of(search.team, rival, member)
    is_on(starts[member], path, 0) and access.allows_at(search.layout, path, 0)
  }

  // The first state is where every rival starts.
  offer_was_kept(search, rival, starts, 0, 0, -1, 0, 0)
  follow_rival(search, rival, 0, 0)
}
