// A finished plan, with a position for every mover at every tick.

import ./clash
import ./rules { arrival_of, is_same_route, total_arrival, total_duration }
import ./search/budget { Budget }
import ./search/itinerary { arrival_in }

// `paths[mover][tick]` is a node. The paths all run from tick 0 until the last mover arrives.
pub type Plan { pub readonly paths: List<List<Int>> }
  claim every path in @paths { path.size > 0 and path.size == @paths[0].size }

// Makes the paths one length, by keeping each mover on its last node.
pub fn from_paths(take paths: List<List<Int>>, edit budget: Budget) -> Plan {
  require paths.all(path => path.size > 0)
  claim if succeeds { total_arrival(result.paths) <= total_duration(paths) }
  claim if succeeds {
    budget.has_paid(old budget, result.paths.sum(path => path.size))
  }

  tick_count = paths.map(path => path.size).max() else 0
  for _ in paths { budget.spend(tick_count) }
  from_paid_paths(paths)
}

// The same, for a caller that has already paid a step for each mover at each tick.
pub fn from_paid_paths(take paths: List<List<Int>>) -> Plan {
  require paths.all(path => path.size > 0)
  claim result.paths.size == paths.size
    and every mover, path in paths { is_same_route(result.paths[mover], path) }
  claim total_arrival(result.paths) <= total_duration(paths)
  claim result.paths.sum(path => path.size)
    == paths.size * (paths.map(path => path.size).max() else 0)

  tick_count = paths.map(path => path.size).max() else 0
  for edit path in paths { path.grow_to(tick_count, path[path.size - 1]) }
  Plan { paths }
}

// Where a mover is at any tick, however late.
pub fn Plan.position(self, mover: Size, tick: Size) -> Int {
  require mover < @paths.size
  claim result == clash.node_at(@paths[mover], tick)

  clash.position(@paths[mover], tick)
}

// The tick from which a mover stays on its goal.
pub fn Plan.arrival_time(self, mover: Size) -> Size {
  require mover < @paths.size
  claim result == arrival_of(@paths[mover])
  claim every tick in 0..@paths[mover].size {
    (tick >= result)
      == every later in tick..@paths[mover].size { @paths[mover][later] == @paths[mover].last() }
  }

  arrival_in(@paths[mover])
}

pub fn Plan.total_arrival_time(self) -> Int {
  claim result == total_arrival(@paths)

  var total = 0
  for mover in 0..@paths.size { total += @arrival_time(mover) }
  total
}

// The tick at which the last mover arrives.
pub fn Plan.last_tick(self) -> Size {
  if @paths.first() is some(path) { path.size - 1 } else { 0 }
}
