// Where the movers are planning to be. A search uses this only to choose among equally quick paths,
// so it affects how much work a plan takes, and never its total.

import ./timetable { forever }

pub type Traffic {
  pub readonly paths: List<List<Int>>,  // A mover that's being planned has an empty one.
  stays: List<List<Stay>>,              // For each node.
}

// A mover is on a node for the ticks `from..until`, and then on `next`, unless it has parked.
type Stay { node: Int, from: Int, until: Int, next: Int? }

// This many movers are on a node, and none comes or goes before `until`.
pub data Crowd { count: Int, until: Int }

pub fn Traffic.new(node_count: Size, mover_count: Size) -> Traffic {
  Traffic {
    paths: List.filled(mover_count, List<Int>()),
    stays: List.filled(node_count, List<Stay>()),
  }
}

pub fn Traffic.set_path(edit self, mover: Int, path: [Int]) {
  if @paths[mover] == path { return }
  for stay in stays_of(@paths[mover]) {
    at = @stays[stay.node].find(stay) else panic("a path's stays were added with it")
    _ = @stays[stay.node].swap_remove(at)
  }

  for stay in stays_of(path) { @stays[stay.node].push(stay) }
  @paths[mover] = path
}

pub fn Traffic.crowd_at(self, node: Int, tick: Int) -> Crowd {
  var crowd = Crowd { count: 0, until: forever }
  for stay in @stays[node] {
    if stay.until <= tick { continue }
    is_there = stay.from <= tick
    crowd.count += Int(is_there)
    crowd.until = min(crowd.until, if is_there { stay.until } else { stay.from })
  }

  crowd
}

// How many movers one would meet head-on by setting off from one node to another at this tick.
pub fn Traffic.oncoming(self, from: Int, to: Int, tick: Int) -> Int {
  @stays[to].count(stay => stay.until == tick + 1 and stay.next == from)
}

// Counts the times that a path runs into a mover, however long each one lasts.
pub fn Traffic.clash_count(self, path: [Int]) -> Int {
  var count = 0
  for stay in stays_of(path) {
    count += @stays[stay.node].count(other => other.from < stay.until and stay.from < other.until)

    if stay.next is some(next) { count += @oncoming(stay.node, next, stay.until - 1) }
  }

  count
}

fn stays_of(path: [Int]) -> List<Stay> {
  var stays = List<Stay>(), from = 0
  for tick, node in path {
    next = path.get(tick + 1).map(node_after => Int(node_after))
    if next == node { continue }
    until = if next is none { forever } else { tick + 1 }
    stays.push(Stay { node, from, until, next })

    from = tick + 1
  }

  stays
}
