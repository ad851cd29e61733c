import ./tests/model { least_total }
import ./tests/problems { add_beside, corridor, only, small_problem }

fn plan_for(problem: Problem) -> Plan {
  :planned(made) = plan(problem) else panic("expected a plan")
  made
}

test "one of two movers steps aside to let the other by" {
  made = plan_for(corridor(4, [1], [(0, 3), (3, 0)]))
  expect made.paths == [[0, 1, 4, 1, 2, 3], [3, 2, 1, 0, 0, 0]]
  expect (made.arrival_time(0), made.arrival_time(1), made.total_arrival_time()) == (5, 3, 8)
  expect made.last_tick() == 5
  expect made.position(0, 2) == 4 and made.position(0, 1 << 56) == 3
}

test "a mover leaves its goal to let another pass, and arrives when it's back" {
  made = plan_for(corridor(4, [2], [(0, 3), (2, 2)]))
  expect made.paths[0] == [0, 1, 2, 3] and made.position(1, 2) == 4
  expect made.arrival_time(1) == 3
}

test "there may be nothing to do" {
  expect plan_for(Problem { node_count: 0, edges: [], movers: [] }).last_tick() == 0
  made = plan_for(corridor(2, [], [(0, 0), (1, 1)]))
  expect made.paths == [[0], [1]] and made.total_arrival_time() == 0
}

test "an impossible problem names the movers that are stuck" {
  expect plan(corridor(4, [], [(0, 1), (3, 3), (0, 2)])) == :impossible(:same_start(0, 2))
  expect plan(corridor(4, [], [(0, 1), (2, 3), (3, 3)])) == :impossible(:same_goal(1, 2))
  closures: List<Closure> = [Closure { place: :edge(2, 3) }]
  expect plan(Problem { ..corridor(4, [], [(0, 1), (2, 3)]), closures })
    == :impossible(:no_route(1))
}

// Pairs of movers that each have a corridor of their own to pass in, for a total of 8 a pair.
fn separate_jams(count: Size) -> Problem {
  var problem = Problem { node_count: 0, edges: [], movers: [] }
  for _ in 0..count { add_beside(edit problem, corridor(4, [1], [(0, 3), (3, 0)])) }
  problem
}

test "separate jams add to the work, and don't multiply it" {
  expect plan(separate_jams(40), 100_000) is :planned(made) and made.total_arrival_time() == 40 * 8
}

// Writing out this plan takes 810,000 steps.
test "a mover that waits a long time elsewhere doesn't put easy jams out of budget" {
  var problem = separate_jams(40)
  problem.node_count = 202
  problem.edges.push(Edge { from: 200, to: 201 })
  problem.movers.push(Mover { start: 200, goal: 201 })
  problem.closures.push(Closure { place: :node(201), until: 10_000 })
  expect plan(problem, 2_000_000) is :planned(made) and made.total_arrival_time() == 40 * 8 + 10_000
}

test "both calls refuse a problem that has a mistake in it" {
  problem = corridor(2, [], [(0, 2)])
  expect plan(problem) fails :mover_off_graph(0)
  expect find_fault(problem, [[0, 1, 2]]) fails :mover_off_graph(0)
}

test "every budget gives either the one answer or out_of_budget" {
  problem = corridor(4, [1], [(0, 3), (3, 0)])
  outcomes = List.filled_by(2_000, budget => plan(problem, budget))
  enough = outcomes.partition_point(outcome => outcome is :out_of_budget)
  expect 0 < enough < outcomes.size
  expect outcomes[..enough].all(outcome => outcome is :out_of_budget)
  expect outcomes[enough..].all(outcome => outcome == :planned(plan_for(problem)))
}

test "a plan that's too long to write out is out of budget, and not impossible" {
  closures: List<Closure> = [Closure { place: :node(1), until: 1 << 56 }]
  expect plan(Problem { ..corridor(3, [], [(0, 2)]), closures }) == :out_of_budget
}

// Two movers cross at node 1. If mover 0 gave way, it would find its door shut.
test "a door that shuts for a long time doesn't matter to a plan that's through it by then" {
  closures: List<Closure> = [Closure { place: :edge(1, 2), from: 2, until: 30_000_000 }]
  expect plan(Problem { ..corridor(3, [1, 1], [(0, 2), (3, 4)]), closures }) is :planned(made)
    and made.paths == [[0, 1, 2, 2], [3, 3, 1, 4]]
}

test "two movers that can't pass are a deadlock, and those that aren't to blame aren't named" {
  expect plan(corridor(5, [], [(0, 4), (4, 0)])) == :impossible(:deadlock([0, 1]))
  expect plan(corridor(6, [], [(0, 1), (3, 5), (5, 3)])) == :impossible(:deadlock([1, 2]))
}

test "two movers get past each other in a long corridor" {
  expect plan_for(corridor(60, [1], [(0, 59), (59, 0)])).total_arrival_time() == 59 + 117
}

test "movers queue at a door that's closed for a long time" {
  closures: List<Closure> = [Closure { place: :edge(3, 4), until: 5_000 }]
  problem = Problem { ..corridor(7, [2, 5], [(0, 6), (1, 8), (7, 5)]), closures }
  expect plan(problem, 2_000_000) is :planned(made)
    and made.total_arrival_time() == 5_003 + 5_004 + 5_004
}

test "every small problem is decided as the model decides it" (seed: u64) {
  problem = small_problem(seed, each(2, 3, 4))
  match plan(problem, 1_000_000_000) {
    :planned(made) => expect made.total_arrival_time() == least_total(problem)
    :impossible(:no_route(mover)) => expect least_total(only(problem, [mover])) is none
    :impossible(:deadlock(movers)) => expect least_total(only(problem, movers)) is none
    else => panic("these problems are small, and their starts and goals are distinct")
  }
}

test "a closure that no best plan waits for may last any time" (seed: u64) {
  problem = small_problem(seed, each(2, 3))
  for edge in problem.edges {
    door = Closure { place: :direction(edge.from, edge.to), from: 1 + Int(seed % 5) }
    total = least_total(Problem { ..problem, closures: problem.closures + [door] }) else continue
    for until in [1 << 30, 1 << 56] {
      reopening = Problem { ..problem, closures: problem.closures + [Closure { ..door, until }] }
      expect plan(reopening, 1_000_000_000) is :planned(made) and made.total_arrival_time() == total
    }
  }
}

test "an earlier way into a window is tried, though a later one had fewer clashes" {
  pairs = [(0, 1), (0, 2), (1, 3), (2, 3), (2, 5), (3, 4), (5, 6), (6, 7), (7, 8)]
  problem = Problem {
    node_count: 9,
    edges: pairs.map(((from, to)) => Edge { from, to }),
    movers: [(1, 8), (7, 1), (6, 5)].map(((start, goal)) => Mover { start, goal }),
    closures: [(8, 12, 15), (5, 9, 13), (1, 2, 4), (6, 7, 10)].map(((node, from, until)) => {
      Closure { place: :node(node), from, until }
    }),
  }

  expect plan_for(problem).total_arrival_time() == 33
}
