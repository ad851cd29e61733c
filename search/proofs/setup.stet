// Why the movers' quickest paths alone add up to a floor.

part of setup

// This requires what `planner.plan_alone` claims.
proof fn alone_gives_floor(problem: Problem, alone: [Itinerary]) {
  spec everyone = range_list(0, problem.movers.size)
  spec paths = paths_of(alone)

  require alone.size == problem.movers.size and every rival: List<List<Int>> {
    if is_valid_for(problem, rival, everyone) {
      every mover in everyone { size_of(paths, mover) <= size_of(rival, mover) }
    }
  }

  claim is_floor(problem, total_duration(paths))

  durations_give_floor(problem, total_duration(paths))
}
