// Plans a few movers as one team, by A* over all of their positions at once. That grows quickly
// with the team, but it has only so many states, so it can show that movers will never get past one
// another.
//
// A tick is split into a turn for each member, which keeps a state's successors few. An era is a
// run of ticks in which nothing opens or closes. The team can stand still for the rest of one, so
// an early state is as good as a later one, and a long closure costs no more than a short one.

part proofs/joint

import ../clash { collide_at, node_at }
import ../rules { total_duration }
import ./access { Access }
import ./budget { Budget, has_run_out }
import ./itinerary { Itinerary, Stop, paths_of }
import ./layout { Layout, links }
import ./timetable { forever }
import ./traffic { Traffic }

// `:gave_up` says nothing about whether there are paths.
pub type Verdict = paths(List<Itinerary>) | no_paths | gave_up

type Tick = Int where it >= 0
type Spot { node: Int, parked_at: Tick? = none }

// The members before `turn` have already moved on to `tick + 1`. A state is whole if that's none of
// them, and `previous` is the last whole state before this one.
type State { spots: List<Spot>, tick: Tick, turn: Int, clashes: Int, previous: Int? }

// `estimate` is never more than the team's total could really be by way of this state.
// `return_tick` is the state's tick if it's whole and its key has been expanded, and otherwise 0.
type Candidate { estimate: i128, clashes: Int, return_tick: Int, distance: Int, state: Int }

// Whole states that share a key have the same choices ahead of them.
type Key { era_end: Int, spots: List<(Int, Bool)> }

// Of two such states, one that's no later and has paid no more for its parked members is as good.
type Score { tick: Int, parked_total: i128 }

type Search {
  layout: read Layout,
  team: [Access],
  traffic: read Traffic,
  states: List<State> = [],
  queue: Heap<Candidate> = Heap(),
  expanded: Map<Key, List<Score>> = Map(),
}
  claim every index, state in @states { (state.previous else -1) < index }
  claim is_ranked(@layout, @team, @states, @queue.items())

// A state takes about this many times the memory and time of a step in the other searches, for each
// member.
const steps_per_spot = 2

// Finds paths that never clash and have the least total, or gives up after about `allowance` steps.
// No two members may share a start.
pub fn quickest_paths(
  layout: Layout,
  team: [Access],
  traffic: Traffic,
  allowance: Int,
  edit budget: Budget,
) -> Verdict {
  claim fails == has_run_out()
  claim if succeeds { budget.has_paid(old budget, 0) }
  claim if succeeds and result is :paths(found) { end_at_goals(layout, team, paths_of(found)) }

  // If the team has any plan, it isn't told that it has none, or given a slower one.
  claim every rival: List<List<Int>> {
    if succeeds and allows_plan(layout, team, rival) {
      result is not :no_paths
        and if result is :paths(found) {
          paths_of(found).sum(path => path.size) <= team_total(team, rival)
        }
    }
  }

  spent_at_start = budget.spent
  var search = Search { layout, team, traffic }
  spots = team.map(access => Spot { node: layout.movers[access.mover].start })
  for member, access in team {
    if access.node_at(spots[member].node, 0).is_closed {
      prove every rival: List<List<Int>> { not allows_plan(layout, team, rival) } by {
        path_is_allowed(layout, team, rival, member, 0)
      }

      return :no_paths
    }
  }

  spec starts = spots
  search.offer(State { spots, tick: 0, turn: 0, clashes: 0, previous: none }, edit budget)
  loop {
    invariant identical(search.layout, layout) and identical(search.team, team)
    invariant search.has_offered(starts, 0, 0, -1) and search.has_real_scores()
    invariant every index in 0..search.states.size {
      search.is_queued(index) or search.has_finished(index)
    }

    decreases (budget.steps_left(), search.queue.size)

    spec earlier = search
    prove every rival: List<List<Int>> {
      if allows_plan(layout, team, rival) { earlier.has_queued_for(rival) }
    } by {
      rival_is_queued(search, rival, starts)
    }

    candidate = search.queue.pop(is_better) else return :no_paths
    prove every waiting in earlier.queue.items() { candidate.estimate <= waiting.estimate }
    if search.states[candidate.state].spots.all(spot => spot.parked_at is not none) {
      proof parked_estimate(layout, team, search.states[candidate.state])
      return :paths(search.trace_back(candidate.state))
    }

    if budget.spent - spent_at_start > allowance { return :gave_up }
    proof work_is_kept(earlier, search)
    search.expand(candidate.state, edit budget)
    proof work_is_kept(earlier, search)
  }
}

// Returns wait until last and go earliest first, for the same reason as in solo.stet.
fn is_better(a: Candidate, b: Candidate) -> Bool {
  (a.estimate, a.clashes, a.return_tick, a.distance, b.state)
    < (b.estimate, b.clashes, b.return_tick, b.distance, a.state)
}

fn Search.expand(edit self, index: Int, edit budget: Budget) {
  proved require 0 <= index < @states.size and @has_real_scores()
  proved require any spot in @states[index].spots { spot.parked_at is none }
  claim fails == has_run_out()
  claim if succeeds {
    @extends(old self) and @has_real_scores() and @has_finished(index)
  }

  // It pays for each state that it keeps.
  claim if succeeds { budget.has_paid(old budget, @states.size - old @states.size) }
  claim if succeeds {
    @queue.size - old @queue.size == @states.size - old @states.size
  }

  state = @states[index]
  if state.turn != 0 {
    @take_turn(index, edit budget)
    proof work_is_kept(old self, self)
    return
  }

  era_end = @era_end(state.tick)
  if not @record(state, era_end) {
    proof work_is_kept(old self, self)
    return
  }

  if state.tick + 1 < era_end < forever {
    @offer(State { ..state, tick: era_end, previous: index }, edit budget)
  }

  spec waited = self
  @take_turn(index, edit budget)
  proof work_is_kept(waited, self)
  proof work_is_kept(old self, self)
  prove @has_opened(index, era_end)
}

// Offers a state for each choice that the member whose turn it is has.
fn Search.take_turn(edit self, index: Int, edit budget: Budget) {
  proved require 0 <= index < @states.size
  proved require any spot in @states[index].spots { spot.parked_at is none }
  claim fails == has_run_out()
  claim if succeeds {
    @extends(old self) and identical(@expanded, old @expanded) and @has_taken_turn(index)
  }

  // It pays for each way out of the member's node, even one that's closed, and for each new state.
  spec ways_out = (old self).ways_out(index)
  claim if succeeds {
    budget.has_paid(old budget, 1 + ways_out + @states.size - old @states.size)
  }

  claim if succeeds {
    @queue.size - old @queue.size == @states.size - old @states.size
  }

  state = @states[index]
  whole = if state.turn == 0 { index } else { state.previous else panic("a search starts whole") }
  from = state.spots[state.turn].node
  budget.spend(1 + @layout.successors[from].size)
  choices = @choices(state)
  for done, spot in choices {
    invariant @extends(old self) and identical(@expanded, old @expanded)
    invariant every tried in choices[..done] { @has_tried(index, tried) }

    if is_blocked(@states[whole].spots, state, spot.node) { continue }
    var next = State { ..state, turn: (state.turn + 1) % @team.size, previous: whole }
    next.spots[state.turn] = spot
    next.clashes += @traffic.crowd_at(spot.node, state.tick + 1).count
      + @traffic.oncoming(from, spot.node, state.tick)
    if next.turn == 0 { next.tick += 1 }
    spec earlier = self
    @offer(next, edit budget)
    proof work_is_kept(earlier, self)
  }
}

// The first tick whose choices may differ from this one's. A move depends on whether its edge is
// open when it starts and its node when it ends, so an era ends a tick before anything changes.
fn Search.era_end(self, tick: Int) -> Int {
  claim is_era(@team, tick, result) and (tick >= forever or tick < result)

  var change = forever
  for access in @team { change = min(change, access.next_change(tick)) }
  if change == forever { forever } else { max(change - 1, tick + 1) }
}

fn key_for(state: State, era_end: Int) -> Key {
  Key { era_end, spots: state.spots.map(spot => (spot.node, spot.parked_at is not none)) }
}

// Notes that a whole state is being expanded, unless one that's as good already has been.
fn Search.record(edit self, state: State, era_end: Int) -> Bool {
  claim identical(self, Search { ..old self, expanded: @expanded })
  claim every key, scores in @expanded {
    every score in scores {
      ((old @expanded).get(key) is some(earlier) and earlier.has(score))
        or (result and key.era_end == era_end and is_score_of(state, key, score))
    }
  }

  claim result or any key, scores in old @expanded {
    key.era_end == era_end and has_key(state.spots, key) and any score in scores {
      score.tick <= state.tick and score.parked_total <= parked_total_of(state.spots)
    }
  }

  key = key_for(state, era_end)
  parked_total = state.spots.sum(spot => i128(spot.parked_at else 0))
  edit scores = @expanded.get_or_insert(key, [])
  if scores.any(score => score.tick <= state.tick and score.parked_total <= parked_total) {
    return false
  }

  scores.push(Score { tick: state.tick, parked_total })
  true
}

// Where the member whose turn it is could be at the next tick, if it were alone.
fn Search.choices(self, state: State) -> List<Spot> {
  claim every spot: Spot {
    if is_choice(@layout, @team[state.turn], state.spots[state.turn], state.tick, spot) {
      result.has(spot)
    }
  }

  access = @team[state.turn]
  spot = state.spots[state.turn]
  if spot.parked_at is not none { return [spot] }

  var choices = List<Spot>()
  if spot.node == @layout.movers[access.mover].goal and state.tick >= access.earliest_parking {
    choices.push(Spot { ..spot, parked_at: state.tick })
  }

  if not access.node_at(spot.node, state.tick + 1).is_closed { choices.push(spot) }
  for next in @layout.successors[spot.node] {
    is_closed = access.move_at(spot.node, next, state.tick).is_closed
      or access.node_at(next, state.tick + 1).is_closed
    if not is_closed { choices.push(Spot { node: next }) }
  }

  choices
}

// Whether the member whose turn it is would clash, on its way to a node, with one that has already
// moved or has parked. `before` is where they all were before any of them moved.
fn is_blocked(before: [Spot], state: State, to: Int) -> Bool {
  claim if result { would_clash(before, state, to) }

  from = before[state.turn].node
  for other, spot in state.spots {
    if other < state.turn {
      if spot.node == to or (spot.node == from and before[other].node == to) { return true }
    } else if other > state.turn and spot.parked_at is not none and spot.node == to {
      return true
    }
  }

  false
}

// Queues a state, unless some member can no longer reach its goal.
fn Search.offer(edit self, take state: State, edit budget: Budget) {
  proved require (state.previous else -1) < @states.size and state.spots.size == @team.size
  claim if succeeds { @extends(old self) and identical(@expanded, old @expanded) }
  claim if succeeds {
    @has_offered(state.spots, state.tick, state.turn, state.previous else -1)
  }

  claim if succeeds {
    @queue.size - old @queue.size == @states.size - old @states.size <= 1
  }

  claim if succeeds { budget.has_paid(old budget, steps_per_spot * @team.size) }

  budget.spend(steps_per_spot * @team.size)
  is_return = state.turn == 0 and @expanded.has(key_for(state, @era_end(state.tick)))
  var candidate = Candidate {
    estimate: 0,
    clashes: state.clashes,
    return_tick: if is_return { state.tick } else { 0 },
    distance: 0,
    state: @states.size,
  }

  for member, spot in state.spots {
    invariant candidate.state == @states.size
    invariant candidate.estimate
      == range_list(0, member).sum(done => share_of(@layout, @team, state, done))

    access = @team[member]
    distance = @layout.distance(access.mover, spot.node) else return
    tick = state.tick + Int(member < state.turn)
    candidate.estimate += if spot.parked_at is some(parking) {
      Int(parking)
    } else {
      max(tick + distance, access.earliest_parking)
    }

    candidate.distance += distance
  }

  @queue.push(candidate, is_better)
  @states.push(state)
}

// Each path ends on the tick that its member parks.
fn Search.trace_back(self, last: Int) -> List<Itinerary> {
  claim end_at_goals(@layout, @team, paths_of(result))
  claim total_duration(paths_of(result)) == parked_total_of(@states[last].spots)

  var itineraries = List<Itinerary>()
  for member, spot in @states[last].spots {
    invariant total_duration(paths_of(itineraries))
      == parked_total_of(@states[last].spots[..member])

    parking = spot.parked_at else panic("every member has parked")
    goal = @layout.movers[@team[member].mover].goal
    var trail: List<Stop> = [Stop { node: goal, until: parking + 1 }]
    var end = Int(parking), index = @states[last].previous
    while index is some(at) {
      decreases (index else -1) + 1

      state = @states[at]
      if state.tick < end {
        trail.push(Stop { node: state.spots[member].node, until: end })
        end = state.tick
      }

      index = state.previous
    }

    itineraries.push(Itinerary.from_trail(trail))
  }

  itineraries
}

// Whether a team has to consider a plan. It has a path for each mover, and only the members'
// matter.
pub spec fn allows_plan(layout: Layout, team: [Access], plan: [List<Int>]) -> Bool {
  opaque
  (every access in team {
    0 <= access.mover < plan.size and access.allows(layout, plan[access.mover])
  })
    and every a in 0..team.size {
      every b in 0..team.size {
        every tick in 0..forever {
          a == b or not collide_at(path_of(team, plan, a), path_of(team, plan, b), tick)
        }
      }
    }
}

pub spec fn path_of(team: [Access], plan: [List<Int>], member: Int) -> [Int] {
  if 0 <= member < team.size and 0 <= team[member].mover < plan.size {
    plan[team[member].mover]
  } else {
    []
  }
}

pub spec fn team_total(team: [Access], plan: [List<Int>]) -> Int {
  range_list(0, team.size).sum(member => path_of(team, plan, member).size)
}

pub spec fn end_at_goals(layout: Layout, team: [Access], paths: [List<Int>]) -> Bool {
  paths.size == team.size and every member, access in team {
    0 <= access.mover < layout.movers.size
      and paths[member].last() == layout.movers[access.mover].goal
  }
}
