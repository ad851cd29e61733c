// Works out who should be planned first in a jam, from the path that each mover would take alone.
// A long queue or lane has only a few orders that work, and chance would never hit on one.

import ./budget { Budget }
import ./itinerary { Itinerary }

// Of the movers that aren't in the order yet, `crossing` pass over this one's goal, and `ahead`
// start on its path. `depth` is how many stops the latest in the order took to reach that goal.
type Rank { crossing: Int = 0, ahead: Int = 0, depth: Int = 0, member: Int }

// Puts a group in the order to plan it. Ties go to the mover that's listed first.
pub fn in_order(group: [Int], alone: [Itinerary], edit budget: Budget) -> List<Int> {
  claim if succeeds { budget.has_paid(old budget, 0) }

  budget.spend(group.sum(mover => alone[mover].stops.size))
  paths = group.map(mover => alone[mover].stops.map(stop => stop.node))
  var starts = Map<Int, Int>(), goals = Map<Int, Int>()
  for member, path in paths {
    starts[path[0]] = member
    goals[path[path.size - 1]] = member
  }

  var ranks = List.filled_by(group.size, member => Rank { member })
  var behind = List.filled(group.size, List<Int>())
  for member, path in paths {
    for node in path {
      if goals.get(node) is some(other) and other != member { ranks[other].crossing += 1 }
      if starts.get(node) is some(other) and other != member {
        ranks[member].ahead += 1
        behind[other].push(member)
      }
    }
  }

  // A rank is queued again whenever it changes, and its old entries are passed over.
  var queue = Heap.of(copy ranks, is_sooner)
  var order = List<Int>(), is_placed = List.filled(group.size, false)
  while queue.pop(is_sooner) is some(rank) {
    decreases (budget.steps_left(), queue.size)

    if is_placed[rank.member] or rank != ranks[rank.member] { continue }
    budget.spend(paths[rank.member].size + 1)
    is_placed[rank.member] = true
    order.push(group[rank.member])
    for depth, node in paths[rank.member] {
      other = goals.get(node) else continue
      ranks[other].crossing -= 1
      ranks[other].depth = depth
      queue.push(ranks[other], is_sooner)
    }

    for other in behind[rank.member] {
      ranks[other].ahead -= 1
      queue.push(ranks[other], is_sooner)
    }
  }

  order
}

// A mover goes before those whose goals it crosses, and failing that, after those ahead of it. If
// it has to drive some out of a lane, the nearest go first, since they have to be the first back
// in.
fn is_sooner(a: Rank, b: Rank) -> Bool {
  (a.crossing, a.ahead, a.depth, a.member) < (b.crossing, b.ahead, b.depth, b.member)
}
