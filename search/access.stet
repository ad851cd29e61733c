// Where and when one mover may go, given the closures and the ways that it has agreed to give way.

import ../problem { Closure }
import ./layout { Layout }
import ./timetable { Stretch, Timetable }

// A way for one mover to give way: it treats a place as closed, or it parks later than some tick.
pub type Ban = keep_out(Closure) | park_after(Size)

pub type Access {
  pub readonly mover: Int,
  pub readonly earliest_parking: Int,  // This is `forever` if it can never park.
  closures: read Timetable,
  bans: Timetable,
}

pub fn Access.new(layout: Layout, mover: Int, bans: [Ban]) -> Access {
  var kept_out = List<Closure>(), earliest_parking = 0
  for ban in bans {
    match ban {
      :keep_out(closure) => kept_out.push(closure)
      :park_after(tick) => earliest_parking = max(earliest_parking, tick + 1)
    }
  }

  own = Timetable.new(kept_out)
  goal = layout.movers[mover].goal
  goal_opens = max(layout.closures.open_for_good(goal), own.open_for_good(goal))
  Access {
    mover,
    earliest_parking: max(earliest_parking, goal_opens),
    closures: layout.closures,
    bans: own,
  }
}

pub fn Access.node_at(self, node: Int, tick: Int) -> Stretch {
  @closures.node_at(node, tick).combined(@bans.node_at(node, tick))
}

pub fn Access.move_at(self, from: Int, to: Int, tick: Int) -> Stretch {
  @closures.move_at(from, to, tick).combined(@bans.move_at(from, to, tick))
}

// What the mover may do doesn't change after this tick and before the one that's returned.
pub fn Access.next_change(self, tick: Int) -> Int {
  change = min(@closures.next_change(tick), @bans.next_change(tick))
  if tick < @earliest_parking { min(change, @earliest_parking) } else { change }
}
