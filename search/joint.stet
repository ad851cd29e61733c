// Plans a few movers as one team, by A* over all of their positions at once. That grows quickly
// with the team, but it has only so many states, so it can show that movers will never get past one
// another.
//
// A tick is split into a turn for each member, which keeps a state's successors few. An era is a
// run of ticks in which nothing opens or closes. The team can stand still for the rest of one, so
// an early state is as good as a later one, and a long closure costs no more than a short one.

import ./access { Access }
import ./budget { Budget, has_run_out }
import ./layout { Layout }
import ./timetable { forever }
import ./traffic { Traffic }

// `:gave_up` says nothing about whether there are paths.
pub type Verdict = paths(List<List<Int>>) | no_paths | gave_up

type Spot { node: Int, parked_at: Int? = none }

// The members before `turn` have already moved on to `tick + 1`. A state is whole if that's none of
// them, and `previous` is the last whole state before this one.
type State { spots: List<Spot>, tick: Int, turn: Int, clashes: Int, previous: Int? }

// `estimate` is never more than the team's total could really be by way of this state.
type Candidate { estimate: i128, clashes: Int, distance: Int, state: Int }

// Whole states that share a key have the same choices ahead of them.
type Key { era_end: Int, spots: List<(Int, Bool)> }

// Of two such states, one that's no later and has paid no more for its parked members is as good.
type Score { tick: Int, parked_total: i128 }

type Search {
  layout: read Layout,
  team: [Access],
  traffic: read Traffic,
  states: List<State> = [],
  queue: Heap<Candidate> = Heap(),
  expanded: Map<Key, List<Score>> = Map(),
}
  claim every index, state in @states { (state.previous else -1) < index }

// A state takes about this many times the memory and time of a step in the other searches, for each
// member.
const steps_per_spot = 2

// Finds paths that never clash and have the least total, or gives up after about `allowance` steps.
// No two members may share a start.
pub fn quickest_paths(
  layout: Layout,
  team: [Access],
  traffic: Traffic,
  allowance: Int,
  edit budget: Budget,
) -> Verdict {
  claim fails == has_run_out()
  claim if succeeds { budget.has_paid(old budget, 0) }

  spent_at_start = budget.spent
  var search = Search { layout, team, traffic }
  spots = team.map(access => Spot { node: layout.movers[access.mover].start })
  for member, access in team {
    if access.node_at(spots[member].node, 0).is_closed { return :no_paths }
  }

  search.offer(State { spots, tick: 0, turn: 0, clashes: 0, previous: none }, edit budget)
  while search.queue.pop(is_better) is some(candidate) {
    decreases (budget.steps_left(), search.queue.size)

    if search.states[candidate.state].spots.all(spot => spot.parked_at is not none) {
      return :paths(search.paths_to(candidate.state, edit budget))
    }

    if budget.spent - spent_at_start > allowance { return :gave_up }
    search.expand(candidate.state, edit budget)
  }

  :no_paths
}

fn is_better(a: Candidate, b: Candidate) -> Bool {
  (a.estimate, a.clashes, a.distance, b.state) < (b.estimate, b.clashes, b.distance, a.state)
}

fn Search.expand(edit self, index: Int, edit budget: Budget) {
  claim fails == has_run_out()

  // It pays for each state that it keeps.
  claim if succeeds { budget.has_paid(old budget, @states.size - old @states.size) }
  claim if succeeds {
    @queue.size - old @queue.size == @states.size - old @states.size >= 0
  }

  state = @states[index]
  if state.turn == 0 {
    era_end = @era_end(state.tick)
    if not @record(state, era_end) { return }
    if state.tick + 1 < era_end < forever {
      @offer(State { ..state, tick: era_end, previous: index }, edit budget)
    }
  }

  whole = if state.turn == 0 { index } else { state.previous else panic("a search starts whole") }
  from = state.spots[state.turn].node
  budget.spend(1 + @layout.successors[from].size)
  for spot in @choices(state) {
    if is_blocked(@states[whole].spots, state, spot.node) { continue }
    var next = State { ..state, turn: (state.turn + 1) % @team.size, previous: whole }
    next.spots[state.turn] = spot
    next.clashes += @traffic.crowd_at(spot.node, state.tick + 1, edit budget).count
      + @traffic.oncoming(from, spot.node, state.tick, edit budget)
    if next.turn == 0 { next.tick += 1 }
    @offer(next, edit budget)
  }
}

// The first tick whose choices may differ from this one's. A move depends on whether its edge is
// open when it starts and its node when it ends, so an era ends a tick before anything changes.
fn Search.era_end(self, tick: Int) -> Int {
  var change = forever
  for access in @team { change = min(change, access.next_change(tick)) }
  if change == forever { forever } else { max(change - 1, tick + 1) }
}

// Notes that a whole state is being expanded, unless one that's as good already has been.
fn Search.record(edit self, state: State, era_end: Int) -> Bool {
  key = Key { era_end, spots: state.spots.map(spot => (spot.node, spot.parked_at is not none)) }
  parked_total = state.spots.sum(spot => i128(spot.parked_at else 0))
  edit scores = @expanded.get_or_insert(key, [])
  if scores.any(score => score.tick <= state.tick and score.parked_total <= parked_total) {
    return false
  }

  scores.push(Score { tick: state.tick, parked_total })
  true
}

// Where the member whose turn it is could be at the next tick, if it were alone.
fn Search.choices(self, state: State) -> List<Spot> {
  access = @team[state.turn]
  spot = state.spots[state.turn]
  if spot.parked_at is not none { return [spot] }

  var choices = List<Spot>()
  if spot.node == @layout.movers[access.mover].goal and state.tick >= access.earliest_parking {
    choices.push(Spot { ..spot, parked_at: state.tick })
  }

  if not access.node_at(spot.node, state.tick + 1).is_closed { choices.push(spot) }
  for next in @layout.successors[spot.node] {
    is_closed = access.move_at(spot.node, next, state.tick).is_closed
      or access.node_at(next, state.tick + 1).is_closed
    if not is_closed { choices.push(Spot { node: next }) }
  }

  choices
}

// Whether the member whose turn it is would clash, on its way to a node, with one that has already
// moved or has parked. `before` is where they all were before any of them moved.
fn is_blocked(before: [Spot], state: State, to: Int) -> Bool {
  from = before[state.turn].node
  for other, spot in state.spots {
    if other < state.turn {
      if spot.node == to or (spot.node == from and before[other].node == to) { return true }
    } else if other > state.turn and spot.parked_at is not none and spot.node == to {
      return true
    }
  }

  false
}

// Queues a state, unless some member can no longer reach its goal.
fn Search.offer(edit self, take state: State, edit budget: Budget) {
  proved require (state.previous else -1) < @states.size
  claim if succeeds { @states == old @states or @states == old @states + [state] }
  claim if succeeds {
    @queue.size - old @queue.size == @states.size - old @states.size
  }

  claim if succeeds { budget.has_paid(old budget, steps_per_spot * @team.size) }

  budget.spend(steps_per_spot * @team.size)
  var candidate = Candidate {
    estimate: 0,
    clashes: state.clashes,
    distance: 0,
    state: @states.size,
  }

  for member, spot in state.spots {
    access = @team[member]
    distance = @layout.distance(access.mover, spot.node) else return
    tick = state.tick + Int(member < state.turn)
    candidate.estimate += spot.parked_at else max(tick + distance, access.earliest_parking)
    candidate.distance += distance
  }

  @queue.push(candidate, is_better)
  @states.push(state)
}

// Each path ends on the tick that its member parks.
fn Search.paths_to(self, last: Int, edit budget: Budget) -> List<List<Int>> {
  claim fails == has_run_out()
  claim if succeeds { budget.has_paid(old budget, result.sum(path => path.size)) }

  var paths = List<List<Int>>()
  for member, spot in @states[last].spots {
    var end = (spot.parked_at else panic("every member has parked")) + 1
    budget.spend(end)
    var path = List.filled(end, 0), index = @states[last].previous
    while index is some(at) {
      decreases (index else -1) + 1

      state = @states[at]
      if state.tick < end {
        path[state.tick..end].fill(state.spots[member].node)
        end = state.tick
      }

      index = state.previous
    }

    paths.push(path)
  }

  paths
}
