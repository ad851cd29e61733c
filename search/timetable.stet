// Says when nodes and moves are closed, a stretch of ticks at a time, so that a search can pass
// over a long closure in one step.

import ../problem { Closure }

// Later than any tick that a closure can name or a search can reach.
pub const forever = 1 << 60

// A place stays closed, or stays open, at least until this tick.
pub data Stretch { is_closed: Bool, until: Int }

// The same for a place that two timetables govern, either of which can close it.
pub fn Stretch.combined(self, other: Stretch) -> Stretch {
  if @is_closed { return self }
  if other.is_closed { return other }
  Stretch { is_closed: false, until: min(@until, other.until) }
}

// Each place's spans are in order, and neither overlap nor touch.
pub type Timetable {
  nodes: Map<Int, List<Span>>,
  moves: Map<(Int, Int), List<Span>>,
  changes: List<Int>,  // The ticks at which closures start or end, in order.
  pub readonly closures: ProofOnly<List<Closure>>,
}
  claim every node, spans in @nodes { are_node_spans(@closures, node, spans) }
  claim every move, spans in @moves { are_move_spans(@closures, move.0, move.1, spans) }
  claim @changes.is_sorted() and has_every_end(@changes, @closures)

type Span { from: Int, until: Int }

pub fn Timetable.new(closures: [Closure]) -> Timetable {
  claim result.closures == closures

  var nodes = Map<Int, List<Span>>(), moves = Map<(Int, Int), List<Span>>()
  var changes = List<Int>()
  in_order = closures.sorted_by(closure => closure.from)
  for done, closure in in_order {
    // Every span so far is really closed, for nodes as for moves.
    invariant every node, spans in nodes { are_node_spans(closures, node, spans) }
    invariant every move, spans in moves { are_move_spans(closures, move.0, move.1, spans) }
    invariant has_every_end(changes, in_order[..done])

    span = Span { from: closure.from, until: closure.until else forever }
    if span.from >= span.until { continue }
    changes.extend([span.from, span.until])
    match closure.place {
      :node(node) => add_span(edit nodes.get_or_insert(node, []), span)
      :direction(a, b) => add_span(edit moves.get_or_insert((a, b), []), span)
      :edge(a, b) => {
        add_span(edit moves.get_or_insert((a, b), []), span)
        add_span(edit moves.get_or_insert((b, a), []), span)
      }
    }
  }

  changes.sort()
  Timetable { nodes, moves, changes, closures: proof_only(closures) }
}

// Spans have to be added in the order that they start.
fn add_span(edit spans: List<Span>, span: Span) {
  if edit spans.last() is some(last) and span.from <= last.until {
    last.until = max(last.until, span.until)
  } else {
    spans.push(span)
  }
}

pub fn Timetable.node_at(self, node: Int, tick: Int) -> Stretch {
  claim tick >= forever or tick < result.until
  claim if result.is_closed {
    tick < result.until and every at in tick..result.until { closes_node(@closures, node, at) }
  }

  spans = @nodes.get(node) else return always_open
  stretch_at(spans, tick)
}

// Whether a mover may set off from one node to another at this tick.
pub fn Timetable.move_at(self, from: Int, to: Int, tick: Int) -> Stretch {
  claim if result.is_closed {
    tick < result.until and every at in tick..result.until { closes_move(@closures, from, to, at) }
  }

  spans = @moves.get((from, to)) else return always_open
  stretch_at(spans, tick)
}

// The tick from which a node is never closed again.
pub fn Timetable.open_for_good(self, node: Int) -> Int {
  claim result == 0 or (0 < result <= forever and closes_node(@closures, node, result - 1))

  spans = @nodes.get(node) else return 0
  spans[spans.size - 1].until
}

// Whether a mover may follow a path, and then stay on its last node for good.
pub fn Timetable.allows(self, path: [Int]) -> Bool {
  for tick in 0..path.size - 1 {
    (here, next) = (path[tick], path[tick + 1])
    if @node_at(here, tick).is_closed { return false }
    if here != next and @move_at(here, next, tick).is_closed { return false }
  }

  @open_for_good(path[path.size - 1]) < path.size
}

// Nothing at all opens or closes after this tick and before the one that's returned.
pub fn Timetable.next_change(self, tick: Int) -> Int {
  claim tick >= forever or tick < result
  claim opens_nothing(@closures, tick, result)

  @changes.get(@changes.partition_point(change => change <= tick)) else forever
}

const always_open = Stretch { is_closed: false, until: forever }

fn stretch_at(spans: [Span], tick: Int) -> Stretch {
  span = spans.get(spans.partition_point(span => span.until <= tick)) else return always_open
  is_closed = span.from <= tick
  Stretch { is_closed, until: if is_closed { span.until } else { span.from } }
}

// The claims only say that what a timetable calls closed really is, which is all that the least
// total rests on. A path that ignored a closure would be stopped by the checker.

pub spec fn closes_node(closures: [Closure], node: Int, tick: Int) -> Bool {
  any closure in closures {
    is_in_force(closure, tick) and closure.place is :node(n) and n == node
  }
}

pub spec fn closes_move(closures: [Closure], from: Int, to: Int, tick: Int) -> Bool {
  any closure in closures {
    is_in_force(closure, tick) and match closure.place {
      :node(_) => false
      :edge(a, b) => (a == from and b == to) or (a == to and b == from)
      :direction(a, b) => a == from and b == to
    }
  }
}

// Whether no closure ends after one tick and before another.
pub spec fn opens_nothing(closures: [Closure], after: Int, before: Int) -> Bool {
  every closure in closures {
    if closure.until is some(until) and closure.from < until { not after < until < before }
  }
}

spec fn is_in_force(closure: Closure, tick: Int) -> Bool {
  closure.from <= tick and not (closure.until is some(until) and until <= tick)
}

spec fn are_node_spans(closures: [Closure], node: Int, spans: [Span]) -> Bool {
  every span in spans {
    0 <= span.from < span.until <= forever
      and every tick in span.from..span.until { closes_node(closures, node, tick) }
  }
}

spec fn are_move_spans(closures: [Closure], from: Int, to: Int, spans: [Span]) -> Bool {
  every span in spans {
    every tick in span.from..span.until { closes_move(closures, from, to, tick) }
  }
}

spec fn has_every_end(changes: [Int], closures: [Closure]) -> Bool {
  every closure in closures {
    if closure.until is some(until) and closure.from < until { changes.has(until) }
  }
}
