// Where and when one mover may go, given the closures and the ways that it has agreed to give way.

import ../clash { node_at }
import ../problem { Closure }
import ../rules { is_valid_path, keeps_out, trespasses }
import ./layout { Layout, distance_is_least, links }
import ./timetable { Stretch, Timetable, closes_move, closes_node, forever, opens_nothing }

// A way for one mover to give way: it treats a place as closed, or it parks later than some tick.
pub type Ban = keep_out(Closure) | park_after(Size)

pub type Access {
  pub readonly mover: Int,
  pub readonly earliest_parking: Int,  // This is `forever` if it can never park.
  closures: read Timetable,
  bans: Timetable,
}

pub fn Access.new(layout: Layout, mover: Int, bans: [Ban]) -> Access {
  claim result.mover == mover and 0 <= mover < layout.movers.size

  // It rules out no path that's valid and keeps the bans.
  claim every path: List<Int> {
    if is_valid_path(layout.problem, layout.movers[mover], path)
        and every ban in bans { keeps_ban(path, ban) } {
      result.allows(layout, path)
    }
  } by {
    valid_path_is_allowed(layout, result, bans, path)
  }

  var kept_out = List<Closure>(), earliest_parking = 0
  for ban in bans {
    invariant earliest_parking == 0
      or any made in bans { made is :park_after(tick) and earliest_parking == tick + 1 }

    match ban {
      :keep_out(closure) => kept_out.push(closure)
      :park_after(tick) => earliest_parking = max(earliest_parking, tick + 1)
    }
  }

  own = Timetable.new(kept_out)
  goal = layout.movers[mover].goal
  goal_opens = max(layout.closures.open_for_good(goal), own.open_for_good(goal))
  Access {
    mover,
    earliest_parking: max(earliest_parking, goal_opens),
    closures: layout.closures,
    bans: own,
  }
}

pub fn Access.put_off_parking(edit self, tick: Int) {
  @earliest_parking = max(@earliest_parking, tick)
}

pub fn Access.node_at(self, node: Int, tick: Int) -> Stretch {
  claim tick >= forever or tick < result.until
  claim if result.is_closed {
    tick < result.until and every at in tick..result.until { @forbids_node(node, at) }
  }

  @closures.node_at(node, tick).combined(@bans.node_at(node, tick))
}

pub fn Access.move_at(self, from: Int, to: Int, tick: Int) -> Stretch {
  claim if result.is_closed {
    tick < result.until and every at in tick..result.until { @forbids_move(from, to, at) }
  }

  @closures.move_at(from, to, tick).combined(@bans.move_at(from, to, tick))
}

// What the mover may do doesn't change after this tick and before the one that's returned.
pub fn Access.next_change(self, tick: Int) -> Int {
  claim tick >= forever or tick < result
  claim @gains_nothing(tick, result)

  change = min(@closures.next_change(tick), @bans.next_change(tick))
  if tick < @earliest_parking { min(change, @earliest_parking) } else { change }
}

pub spec fn keeps_ban(path: [Int], ban: Ban) -> Bool {
  match ban {
    :keep_out(closure) => every tick: Int { not trespasses(closure, path, tick) }
    :park_after(tick) => path.size - 1 > tick
  }
}

pub spec fn Access.forbids_node(self, node: Int, tick: Int) -> Bool {
  closes_node(@closures.closures, node, tick) or closes_node(@bans.closures, node, tick)
}

pub spec fn Access.forbids_move(self, from: Int, to: Int, tick: Int) -> Bool {
  closes_move(@closures.closures, from, to, tick) or closes_move(@bans.closures, from, to, tick)
}

// Whether nothing becomes allowed after one tick and before another.
pub spec fn Access.gains_nothing(self, after: Int, before: Int) -> Bool {
  opens_nothing(@closures.closures, after, before)
    and opens_nothing(@bans.closures, after, before)
    and not after < @earliest_parking < before
}

// Whether a search has to consider this path, which ends on the tick that the mover parks.
pub spec fn Access.allows(self, layout: Layout, path: [Int]) -> Bool {
  opaque
  0 <= @mover < layout.movers.size
    and 0 < path.size < forever
    and path[0] == layout.movers[@mover].start
    and path[path.size - 1] == layout.movers[@mover].goal
    and path.size - 1 >= @earliest_parking
    and every tick in 0..forever { @allows_at(layout, path, tick) }
}

pub spec fn Access.allows_at(self, layout: Layout, path: [Int], tick: Int) -> Bool {
  here = node_at(path, tick)
  next = node_at(path, tick + 1)
  not @forbids_node(here, tick)
    and 0 <= layout.moves_to_goal(@mover, here) <= max(0, path.size - 1 - tick)
    and links(layout.successors, here, next)
    and (here == next or not @forbids_move(here, next, tick))
}

proof fn valid_path_is_allowed(layout: Layout, access: Access, bans: [Ban], path: [Int]) {
  require 0 <= access.mover < layout.movers.size and path.size < forever
  require is_valid_path(layout.problem, layout.movers[access.mover], path)
  require every ban in bans { keeps_ban(path, ban) }
  require access.closures.closures == layout.problem.closures
  require every closure in access.bans.closures { bans.has(:keep_out(closure)) }
  require access.earliest_parking == 0
    or (any ban in bans {
      ban is :park_after(tick) and access.earliest_parking == tick + 1
    })
    or (access.earliest_parking <= forever
      and access.forbids_node(layout.movers[access.mover].goal, access.earliest_parking - 1))
  claim access.allows(layout, path)

  prove every tick in 0..forever { access.allows_at(layout, path, tick) } by {
    distance_is_least(layout, access.mover, path, min(tick, path.size - 1))
  }
}
