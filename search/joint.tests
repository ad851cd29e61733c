import ../checker { find_fault }
import ../problem { Closure, Edge, Problem }
import ../tests/model { least_total }
import ../tests/problems { corridor, locked_floor, small_problem }
import ./access { Ban }

// Plans all of a problem's movers as one team, each with the same bans.
fn verdict_for(problem: Problem, allowance: Int = forever, bans: [Ban] = []) -> Verdict {
  var budget = Budget.new(100_000_000)
  layout = Layout.new(problem, edit budget)
  team = List.filled_by(problem.movers.size, mover => Access.new(layout, mover, bans))
  traffic = Traffic.new(problem.node_count, team.size)
  quickest_paths(layout, team, traffic, allowance, edit budget)
}

fn Verdict.total(self) -> Int? {
  match self {
    :paths(found) => found.sum(itinerary => itinerary.tick_count() - 1)
    :no_paths => none
    :gave_up => panic("it had no reason to give up")
  }
}

test "a team's paths are valid, and as quick as the model's" (seed: u64) {
  problem = small_problem(seed, each(1, 2, 3))
  verdict = verdict_for(problem)
  expect verdict.total() == least_total(problem)
  if verdict is :paths(found) {
    var budget = Budget.new(1_000)
    expect find_fault(problem, found.map(itinerary => itinerary.write_out(edit budget))) is none
  }
}

test "a ban works like a closure" (seed: u64) {
  problem = small_problem(seed, 2)
  bans = problem.closures.map(closure => Ban.keep_out(closure))
  expect verdict_for(Problem { ..problem, closures: [] }, bans: bans) == verdict_for(problem)
}

test "a member can't start on a closed node" {
  closures: List<Closure> = [Closure { place: :node(3), until: 1 }]
  expect verdict_for(Problem { ..corridor(4, [], [(0, 1), (3, 2)]), closures }) == :no_paths
}

test "a team can be told to park late" {
  expect verdict_for(corridor(4, [], [(0, 1), (3, 2)]), bans: [:park_after(8)]).total() == 9 + 9
}

test "a closure that's far in the future doesn't hide a deadlock" {
  closures: List<Closure> = [Closure { place: :node(1), from: 1 << 55, until: 1 << 56 }]
  expect verdict_for(Problem { ..corridor(3, [], [(0, 2), (2, 0)]), closures }, 10_000) == :no_paths
}

test "a team waits out a long closure without trying each tick" {
  until = each(100_000, 1 << 56)
  closures: List<Closure> = [Closure { place: :node(3), until }]
  problem = Problem { ..corridor(3, [1], [(0, 2), (2, 0)]), closures }
  expect verdict_for(problem, 10_000).total() == (until + 1) + (until + 2)
}

test "giving up isn't reported as having no paths" {
  expect verdict_for(corridor(3, [], [(0, 2), (2, 0)]), 10) == :gave_up
  expect verdict_for(corridor(3, [1], [(0, 2), (2, 0)]), 10) == :gave_up
}

// Mover 1 can wait a tick for mover 0 to cross its goal, or park at once and send it the long way
// round. The first is quicker to the door, but the door is closed, so the second has the least
// total.
test "a state that's later isn't dropped if its members parked sooner" {
  var problem = corridor(6, [1], [(0, 5), (6, 1)])
  problem.node_count = 10
  for (from, to) in [(0, 7), (7, 8), (8, 9), (9, 2)] { problem.edges.push(Edge { from, to }) }
  problem.closures.push(Closure { place: :edge(4, 5), until: 20 })
  expect verdict_for(problem).total() == 21 + 1
  expect least_total(problem) == 21 + 1
}

fn steps_to_find_no_paths(problem: Problem, bans: [Ban]) -> Int {
  var budget = Budget.new(100_000_000)
  layout = Layout.new(problem, edit budget)
  team = List.filled_by(problem.movers.size, mover => Access.new(layout, mover, bans))
  traffic = Traffic.new(problem.node_count, team.size)
  expect quickest_paths(layout, team, traffic, forever, edit budget) == :no_paths
  budget.spent
}

// Parking late makes three eras, of which the first may be gone through twice.
test "a team's search is only a few times the work, however late it may park" {
  set_time_limit(120s)
  problem = locked_floor(u64(each(0..3)), 7, 2)
  late = steps_to_find_no_paths(problem, [:park_after(each(15, 1_000))])
  expect late <= 5 * steps_to_find_no_paths(problem, [])
}
