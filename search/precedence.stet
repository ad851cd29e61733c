// Works out who should be planned first in a jam, from the path that each mover would take alone.
// A long queue or lane has only a few orders that work, and chance would never hit on one.

import ./budget { Budget }
import ./itinerary { Itinerary }

// With `:push`, a mover goes before those whose goals it crosses, and drives them ahead of it if
// it has to. With `:let_out`, it stays at its start while they come out towards it instead. With
// `:follow`, it goes after those that start on its path.
pub type Tactic = push | let_out | follow

// A mover that's to be planned, and the first tick at which it may leave its start.
pub data Slot { mover: Int, departure: Int = 0 }

// Of the movers that have no slot yet, `crossing` pass over this one's goal, and `ahead`
// start on its path. `depth` is how many stops the last to get one took to reach that goal.
type Rank { crossing: Int = 0, ahead: Int = 0, depth: Int = 0, member: Int }

// Gives each mover of a group a slot, in the order to plan them. Ties go to the one that's listed
// first. Nobody sets off before the tick `pause`.
pub fn slots(
  group: [Int],
  alone: [Itinerary],
  tactic: Tactic,
  pause: Int,
  edit budget: Budget,
) -> List<Slot> {
  claim if succeeds { budget.has_paid(old budget, 0) }

  budget.spend(group.sum(mover => alone[mover].stops.size))
  paths = group.map(mover => alone[mover].stops.map(stop => stop.node))
  var starts = Map<Int, Int>(), goals = Map<Int, Int>()
  for member, path in paths {
    starts[path[0]] = member
    goals[path[path.size - 1]] = member
  }

  var ranks = List.filled_by(group.size, member => Rank { member })
  var behind = List.filled(group.size, List<Int>())
  for member, path in paths {
    for node in path {
      if goals.get(node) is some(other) and other != member { ranks[other].crossing += 1 }
      if starts.get(node) is some(other) and other != member {
        ranks[member].ahead += 1
        behind[other].push(member)
      }
    }
  }

  // A rank is queued again whenever it changes, and its old entries are passed over.
  var queue = Heap.of(copy ranks, (a, b) => tactic.prefers(a, b))
  var order = List<Slot>(), has_slot = List.filled(group.size, false)
  while queue.pop((a, b) => tactic.prefers(a, b)) is some(rank) {
    decreases (budget.steps_left(), queue.size)

    if has_slot[rank.member] or rank != ranks[rank.member] { continue }
    budget.spend(paths[rank.member].size + 1)
    has_slot[rank.member] = true
    departure = if tactic is :let_out { pause + rank.ahead } else { pause }
    order.push(Slot { mover: group[rank.member], departure })
    for depth, node in paths[rank.member] {
      other = goals.get(node) else continue
      ranks[other].crossing -= 1
      ranks[other].depth = depth
      queue.push(ranks[other], (a, b) => tactic.prefers(a, b))
    }

    for other in behind[rank.member] {
      ranks[other].ahead -= 1
      queue.push(ranks[other], (a, b) => tactic.prefers(a, b))
    }
  }

  order
}

fn Tactic.prefers(self, a: Rank, b: Rank) -> Bool { @key(a) < @key(b) }

// Movers that have to leave a lane are planned in the order that they go back in, deepest first.
// Those are the nearest to a mover that pushes them, and the furthest from one that lets them out.
fn Tactic.key(self, rank: Rank) -> (Int, Int, Int, Int) {
  Rank { crossing, ahead, depth, member } = rank
  match self {
    :push => (crossing, ahead, depth, member)
    :let_out => (crossing, ahead, -depth, member)
    :follow => (ahead, crossing, depth, member)
  }
}
