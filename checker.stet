// Checks a plan against a problem, wherever the plan came from.

import ./clash { Clash, first_clash, is_earliest_clash, is_real_clash, node_at }
import ./problem { Closure, Place, Problem, allowed_moves }
import ./rules { has_edge, is_valid_path, is_valid_plan, keeps_out, trespasses }

// Why a plan isn't valid. A move's tick is the one at which the mover sets off, and `closure` is an
// index in the problem's closures.
pub type Fault =
  | wrong_path_count
  | wrong_start(mover: Size)
  | wrong_goal(mover: Size)
  | no_edge(mover: Size, tick: Size)
  | closed(mover: Size, tick: Size, closure: Size)
  | clash(Clash)

Fault is Shown {
  fn text(self) -> Text {
    match self {
      :wrong_path_count => "there isn't exactly one path for each mover"
      :wrong_start(mover) => "mover {mover} doesn't begin at its start"
      :wrong_goal(mover) => "mover {mover} doesn't end at its goal"
      :no_edge(mover, tick) => "mover {mover} makes a move at tick {tick} that no edge allows"
      :closed(mover, tick, closure) => "mover {mover} ignores closure {closure} at tick {tick}"
      :clash(clash) => clash.text()
    }
  }
}

// Looks at each path alone, in order, and then for the earliest clash.
pub fn find_fault(problem: Problem, paths: [List<Int>]) -> Fault? {
  claim (result is none) == is_valid_plan(problem, paths)
  claim if result is some(fault) { is_real_fault(problem, paths, fault) }
  claim if result is some(fault) { is_first_fault(problem, paths, fault) }

  if paths.size != problem.movers.size { return :wrong_path_count }
  moves = allowed_moves(problem.edges)
  closures = ClosureIndex.new(problem.closures)
  for mover, path in paths {
    if path.first() != problem.movers[mover].start { return :wrong_start(mover) }
    if path.last() != problem.movers[mover].goal { return :wrong_goal(mover) }
    if first_jump(moves, path) is some(tick) { return :no_edge(mover, tick) }
    if closures.find_trespass(path) is some(found) {
      return :closed(mover, found.tick, found.closure)
    }
  }

  :clash(try first_clash(paths))
}

// Returns the first tick at which a path makes a move that isn't allowed.
fn first_jump(moves: Set<(Int, Int)>, path: [Int]) -> Size? {
  for tick in 0..path.size - 1 {
    if path[tick] != path[tick + 1] and not moves.has((path[tick], path[tick + 1])) { return tick }
  }

  none
}

// A problem's closures, and the indexes of those that each place has. One that closes nothing, or
// lies inside another, is left out. So a place's closures start and end in the same order, and a
// binary search finds the one that matters.
type ClosureIndex { closures: [Closure], by_place: Map<Place, List<Size>> }
  claim every place, indexes in @by_place { is_staircase(@closures, place, indexes) }
  claim every closure in @closures { is_listed(@closures, @by_place, closure) }

type Trespass { tick: Size, closure: Size }

fn ClosureIndex.new(closures: [Closure]) -> ClosureIndex {
  var by_place = Map<Place, List<Size>>()
  order = List.filled_by(closures.size, index => index).sorted_by(index => closures[index].from)
  prove every index in 0..closures.size { order.has(index) }
  for done, index in order {
    invariant every place, indexes in by_place { is_staircase(closures, place, indexes) }
    invariant every earlier in 0..done { is_listed(closures, by_place, closures[order[earlier]]) }
    invariant every _, indexes in by_place {
      every listed in indexes {
        every later in done..order.size { closures[listed].from <= closures[order[later]].from }
      }
    }

    closure = closures[index]
    if end_of(closure) <= closure.from { continue }
    edit indexes = by_place.get_or_insert(closure.place, [])
    if indexes.last() is some(last) and end_of(closure) <= end_of(closures[last]) { continue }
    indexes.push(index)
  }

  ClosureIndex { closures, by_place }
}

fn end_of(closure: Closure) -> Int { closure.until else Int.max_value() }

// Goes through a path one stay at a time, so that a long wait costs no more than a short one.
fn ClosureIndex.find_trespass(self, path: [Int]) -> Trespass? {
  require path.size > 0
  claim if result is some(found) {
    found.closure < @closures.size and trespasses(@closures[found.closure], path, found.tick)
  } else {
    every tick: Int { tick < 0 or keeps_out(@closures, path, tick) }
  }

  var since: Size = 0
  for tick in 0..path.size - 1 {
    invariant since <= tick and every stayed in since..tick { path[stayed] == path[tick] }
    invariant every earlier in 0..since { keeps_out(@closures, path, earlier) }

    here = path[tick]
    next = path[tick + 1]
    if here == next { continue }
    found = @find_overlap(:node(here), since, tick + 1)
      else @find_overlap(:direction(here, next), tick, tick + 1)
      else @find_overlap(:edge(here, next), tick, tick + 1)
      else @find_overlap(:edge(next, here), tick, tick + 1)
    if found is not none { return found }
    since = tick + 1
  }

  @find_overlap(:node(path[path.size - 1]), since, none)
}

// Finds a tick in `from..until` at which a place is closed.
fn ClosureIndex.find_overlap(self, place: Place, from: Size, until: Size?) -> Trespass? {
  claim if result is some(found) {
    found.closure < @closures.size
      and @closures[found.closure].place == place
      and found.tick >= max(from, @closures[found.closure].from)
      and is_before(found.tick, until)
      and is_before(found.tick, @closures[found.closure].until)
  } else {
    every closure in @closures {
      start = max(from, closure.from)
      closure.place != place or not (is_before(start, until) and is_before(start, closure.until))
    }
  }

  indexes = try @by_place.get(place)
  index = try indexes.get(indexes.partition_point(listed => end_of(@closures[listed]) <= from))
  tick = max(from, @closures[index].from)
  if is_before(tick, until) { Trespass { tick, closure: index } } else { none }
}

fn is_before(tick: Int, end: Size?) -> Bool {
  if end is some(end_tick) { tick < end_tick } else { true }
}

// Whether these are closures of one place, which each close something, and start and end in order.
spec fn is_staircase(closures: [Closure], place: Place, indexes: [Size]) -> Bool {
  (every index in indexes {
    index < closures.size
      and closures[index].place == place
      and closures[index].from < end_of(closures[index])
  })
    and every later in 0..indexes.size {
      every earlier in 0..later {
        closures[indexes[earlier]].from <= closures[indexes[later]].from
          and end_of(closures[indexes[earlier]]) < end_of(closures[indexes[later]])
      }
    }
}

// Whether some listed closure closes all that this one does.
spec fn is_listed(closures: [Closure], by_place: Map<Place, List<Size>>, closure: Closure) -> Bool {
  end_of(closure) <= closure.from
    or (by_place.get(closure.place) is some(indexes) and any index in indexes {
      index < closures.size
        and closures[index].from <= closure.from
        and end_of(closure) <= end_of(closures[index])
    })
}

pub spec fn is_real_fault(problem: Problem, paths: [List<Int>], fault: Fault) -> Bool {
  if paths.size != problem.movers.size { return fault is :wrong_path_count }
  match fault {
    :wrong_path_count => false
    :wrong_start(mover) =>
      mover < paths.size and paths[mover].first() != problem.movers[mover].start
    :wrong_goal(mover) => mover < paths.size and paths[mover].last() != problem.movers[mover].goal
    :no_edge(mover, tick) => mover < paths.size
      and tick + 1 < paths[mover].size
      and paths[mover][tick] != paths[mover][tick + 1]
      and not has_edge(problem.edges, paths[mover][tick], paths[mover][tick + 1])
    :closed(mover, tick, closure) => mover < paths.size
      and closure < problem.closures.size
      and trespasses(problem.closures[closure], paths[mover], tick)
    :clash(clash) => is_real_clash(paths, clash)
  }
}

// Whether nothing is wrong that the checker should have looked at before this fault.
pub spec fn is_first_fault(problem: Problem, paths: [List<Int>], fault: Fault) -> Bool {
  match fault {
    :wrong_path_count => true
    :wrong_start(mover) | :wrong_goal(mover) | :no_edge(mover, _) | :closed(mover, _, _) =>
      are_valid_before(problem, paths, mover)
    :clash(clash) =>
      are_valid_before(problem, paths, paths.size) and is_earliest_clash(paths, clash)
  }
}

spec fn are_valid_before(problem: Problem, paths: [List<Int>], mover: Int) -> Bool {
  mover <= paths.size == problem.movers.size
    and every i in 0..mover { is_valid_path(problem, problem.movers[i], paths[i]) }
}
