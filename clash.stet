// Finds the first time that two movers run into each other.
//
// A path lists a mover's node at each tick, from tick 0. The mover stays on its last node for good.

// `first` is the lower of the two movers' indexes.
pub data Clash { first: Size, second: Size, tick: Size, kind: ClashKind }

// In a head-on clash, the first mover sets off from `from` to `to`, and the second the other way.
pub type ClashKind = same_node(Int) | head_on(from: Int, to: Int)

Clash is Shown {
  fn text(self) -> Text {
    what = match @kind {
      :same_node(node) => "are both on node {node}"
      :head_on(from, to) => "meet head-on between nodes {from} and {to}"
    }

    "movers {@first} and {@second} {what} at tick {@tick}"
  }
}

pub fn position(path: [Int], tick: Size) -> Int {
  require path.size > 0
  claim result == node_at(path, tick)

  path[min(tick, path.size - 1)]
}

// Returns the earliest clash, if there's any. It leaves a mover alone once its path has ended, so
// its time goes with the sum of the paths' sizes.
pub fn first_clash(paths: [List<Int>]) -> Clash? {
  require paths.all(path => path.size > 0)
  claim if result is none { never_collide(paths) }
  claim if result is some(clash) {
    is_real_clash(paths, clash) and is_earliest_clash(paths, clash)
  }

  // Nothing changes once the longest path has ended.
  tick_count = paths.map(path => path.size).max() else return none
  var moving: List<Size> = List.filled_by(paths.size, mover => mover)
  var visitors = Map<Int, Size>()
  for tick in 0..tick_count {
    invariant every earlier in 0..tick { are_apart(paths, earlier) }
    invariant lists_moving(paths, tick, moving) and has_parked_visitors(paths, tick, visitors)

    if clash_at(paths, tick, moving, edit visitors) is some(clash) { return clash }
    moving.retain(mover => tick + 1 < paths[mover].size)
  }

  none
}

// `moving` has the movers whose paths reach this tick. `visitors` has the last mover that came to
// each node, which may have left since.
fn clash_at(
  paths: [List<Int>],
  tick: Size,
  moving: [Size],
  edit visitors: Map<Int, Size>,
) -> Clash? {
  proved require paths.all(path => path.size > 0)
  proved require lists_moving(paths, tick, moving) and has_parked_visitors(paths, tick, visitors)
  claim if result is none {
    are_apart(paths, tick) and has_parked_visitors(paths, tick + 1, visitors)
  }

  claim if result is some(clash) { clash.tick == tick and is_real_clash(paths, clash) }
  claim if result is some(clash) and clash.kind is :head_on(_, _) { share_no_node(paths, tick) }

  for done, mover in moving {
    invariant has_parked_visitors(paths, tick, visitors)
    invariant every placed in moving[..done] {
      visitors.get(node_at(paths[placed], tick)) == placed
    }

    node = position(paths[mover], tick)
    if visitors.put(node, mover) is some(other)
        and other != mover
        and position(paths[other], tick) == node {
      return Clash {
        first: min(mover, other),
        second: max(mover, other),
        tick,
        kind: :same_node(node),
      }
    }
  }

  for done, first in moving {
    invariant every a in moving[..done] {
      every b in a + 1..paths.size { not collide_at(paths[a], paths[b], tick) }
    }

    from = position(paths[first], tick)
    to = position(paths[first], tick + 1)
    if from != to
        and visitors.get(to) is some(second)
        and first < second
        and position(paths[second], tick) == to
        and position(paths[second], tick + 1) == from {
      return Clash { first, second, tick, kind: :head_on(from, to) }
    }
  }

  none
}

spec fn lists_moving(paths: [List<Int>], tick: Int, moving: [Size]) -> Bool {
  (every mover in moving { mover < paths.size })
    and every mover in 0..paths.size { paths[mover].size <= tick or moving.has(mover) }
}

// Whether each mover whose path ended before this tick is the last that came to its node.
spec fn has_parked_visitors(paths: [List<Int>], tick: Int, visitors: Map<Int, Size>) -> Bool {
  (every _, mover in visitors { mover < paths.size }) and every mover in 0..paths.size {
    tick < paths[mover].size or visitors.get(node_at(paths[mover], tick)) == mover
  }
}

// The claims are written in terms of these definitions, which are never compiled.

// An empty path is nowhere, and no plan may have one.
pub spec fn node_at(path: [Int], tick: Int) -> Int {
  if path.size == 0 or tick < 0 { return -1 }
  if tick < path.size { path[tick] } else { path[path.size - 1] }
}

// Whether two movers share a node at this tick, or trade nodes between it and the next.
pub spec fn collide_at(a: [Int], b: [Int], tick: Int) -> Bool {
  node_at(a, tick) == node_at(b, tick)
    or (node_at(a, tick) == node_at(b, tick + 1) and node_at(b, tick) == node_at(a, tick + 1))
}

spec fn are_apart(paths: [List<Int>], tick: Int) -> Bool {
  every a in 0..paths.size {
    every b in a + 1..paths.size { not collide_at(paths[a], paths[b], tick) }
  }
}

pub spec fn never_collide(paths: [List<Int>]) -> Bool {
  every tick: Int { tick < 0 or are_apart(paths, tick) }
}

spec fn share_no_node(paths: [List<Int>], tick: Int) -> Bool {
  every a in 0..paths.size {
    every b in a + 1..paths.size { node_at(paths[a], tick) != node_at(paths[b], tick) }
  }
}

// Movers that meet head-on do so after their tick, so two that share a node on that tick come
// first.
pub spec fn is_earliest_clash(paths: [List<Int>], clash: Clash) -> Bool {
  (every tick in 0..clash.tick { are_apart(paths, tick) })
    and (clash.kind is :same_node(_) or share_no_node(paths, clash.tick))
}

pub spec fn is_real_clash(paths: [List<Int>], clash: Clash) -> Bool {
  if not clash.first < clash.second < paths.size { return false }
  a = paths[clash.first]
  b = paths[clash.second]
  match clash.kind {
    :same_node(node) => node_at(a, clash.tick) == node and node_at(b, clash.tick) == node
    :head_on(from, to) => from != to
      and node_at(a, clash.tick) == from
      and node_at(a, clash.tick + 1) == to
      and node_at(b, clash.tick) == to
      and node_at(b, clash.tick + 1) == from
  }
}
