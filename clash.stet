// Finds the first time that two movers run into each other.
//
// A path lists a mover's node at each tick, from tick 0. The mover stays on its last node for good.

// `first` is the lower of the two movers' indexes.
pub data Clash { first: Size, second: Size, tick: Size, kind: ClashKind }

// In a head-on clash, the first mover sets off from `from` to `to`, and the second the other way.
pub type ClashKind = same_node(Int) | head_on(from: Int, to: Int)

Clash is Shown {
  fn text(self) -> Text {
    what = match @kind {
      :same_node(node) => "are both on node {node}"
      :head_on(from, to) => "meet head-on between nodes {from} and {to}"
    }

    "movers {@first} and {@second} {what} at tick {@tick}"
  }
}

pub fn position(path: [Int], tick: Size) -> Int {
  require path.size > 0
  claim result == node_at(path, tick)

  path[min(tick, path.size - 1)]
}

// Returns the earliest clash, if there's any.
pub fn first_clash(paths: [List<Int>]) -> Clash? {
  require paths.all(path => path.size > 0)
  claim if result is none { never_collide(paths) }
  claim if result is some(clash) {
    is_real_clash(paths, clash) and is_earliest_clash(paths, clash)
  }

  // Nothing changes once the longest path has ended.
  tick_count = paths.map(path => path.size).max() else return none
  var occupants = Map<Int, Size>()
  for tick in 0..tick_count {
    invariant every earlier in 0..tick { are_apart(paths, earlier) }

    if clash_at(paths, tick, edit occupants) is some(clash) { return clash }
  }

  none
}

// `occupants` is only scratch space, which is passed in so that every tick can reuse its memory.
fn clash_at(paths: [List<Int>], tick: Size, edit occupants: Map<Int, Size>) -> Clash? {
  require paths.all(path => path.size > 0)
  claim if result is none { are_apart(paths, tick) }
  claim if result is some(clash) { clash.tick == tick and is_real_clash(paths, clash) }
  claim if result is some(clash) and clash.kind is :head_on(_, _) { share_no_node(paths, tick) }

  occupants.clear()
  for second, path in paths {
    invariant every node, mover in occupants {
      mover < second and node_at(paths[mover], tick) == node
    }

    invariant every mover in 0..second { occupants.get(node_at(paths[mover], tick)) == mover }

    node = position(path, tick)
    if occupants.put(node, second) is some(first) {
      return Clash { first, second, tick, kind: :same_node(node) }
    }
  }

  for first, path in paths {
    invariant every a in 0..first {
      every b in a + 1..paths.size { not collide_at(paths[a], paths[b], tick) }
    }

    from = position(path, tick)
    to = position(path, tick + 1)
    if from != to
        and occupants.get(to) is some(second)
        and first < second
        and position(paths[second], tick + 1) == from {
      return Clash { first, second, tick, kind: :head_on(from, to) }
    }
  }

  none
}

// The claims are written in terms of these definitions, which are never compiled.

// An empty path is nowhere, and no plan may have one.
pub spec fn node_at(path: [Int], tick: Int) -> Int {
  if path.size == 0 or tick < 0 { return -1 }
  if tick < path.size { path[tick] } else { path[path.size - 1] }
}

// Whether two movers share a node at this tick, or trade nodes between it and the next.
pub spec fn collide_at(a: [Int], b: [Int], tick: Int) -> Bool {
  node_at(a, tick) == node_at(b, tick)
    or (node_at(a, tick) == node_at(b, tick + 1) and node_at(b, tick) == node_at(a, tick + 1))
}

spec fn are_apart(paths: [List<Int>], tick: Int) -> Bool {
  every a in 0..paths.size {
    every b in a + 1..paths.size { not collide_at(paths[a], paths[b], tick) }
  }
}

pub spec fn never_collide(paths: [List<Int>]) -> Bool {
  every tick: Int { tick < 0 or are_apart(paths, tick) }
}

spec fn share_no_node(paths: [List<Int>], tick: Int) -> Bool {
  every a in 0..paths.size {
    every b in a + 1..paths.size { node_at(paths[a], tick) != node_at(paths[b], tick) }
  }
}

// Movers that meet head-on do so after their tick, so two that share a node on that tick come
// first.
pub spec fn is_earliest_clash(paths: [List<Int>], clash: Clash) -> Bool {
  (every tick in 0..clash.tick { are_apart(paths, tick) })
    and (clash.kind is :same_node(_) or share_no_node(paths, clash.tick))
}

pub spec fn is_real_clash(paths: [List<Int>], clash: Clash) -> Bool {
  if not clash.first < clash.second < paths.size { return false }
  a = paths[clash.first]
  b = paths[clash.second]
  match clash.kind {
    :same_node(node) => node_at(a, clash.tick) == node and node_at(b, clash.tick) == node
    :head_on(from, to) => from != to
      and node_at(a, clash.tick) == from
      and node_at(a, clash.tick + 1) == to
      and node_at(b, clash.tick) == to
      and node_at(b, clash.tick + 1) == from
  }
}
