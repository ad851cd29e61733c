// Says when nodes and moves are closed, a stretch of ticks at a time, so that a search can pass
// over a long closure in one step.

import ../problem { Closure }

// Later than any tick that a closure can name or a search can reach.
pub const forever = 1 << 60

// A place stays closed, or stays open, at least until this tick.
pub data Stretch { is_closed: Bool, until: Int }

// The same for a place that two timetables govern, either of which can close it.
pub fn Stretch.combined(self, other: Stretch) -> Stretch {
  if @is_closed { return self }
  if other.is_closed { return other }
  Stretch { is_closed: false, until: min(@until, other.until) }
}

// Each place's spans are in order, and neither overlap nor touch.
pub type Timetable {
  nodes: Map<Int, List<Span>>,
  moves: Map<(Int, Int), List<Span>>,
  changes: List<Int>,  // The ticks at which closures start or end, in order.
}

type Span { from: Int, until: Int }

pub fn Timetable.new(closures: [Closure]) -> Timetable {
  var nodes = Map<Int, List<Span>>(), moves = Map<(Int, Int), List<Span>>()
  var changes = List<Int>()
  for closure in closures.sorted_by(closure => closure.from) {
    span = Span { from: closure.from, until: closure.until else forever }
    if span.from >= span.until { continue }
    changes.extend([span.from, span.until])
    match closure.place {
      :node(node) => add_span(edit nodes.get_or_insert(node, []), span)
      :direction(a, b) => add_span(edit moves.get_or_insert((a, b), []), span)
      :edge(a, b) => {
        add_span(edit moves.get_or_insert((a, b), []), span)
        add_span(edit moves.get_or_insert((b, a), []), span)
      }
    }
  }

  changes.sort()
  Timetable { nodes, moves, changes }
}

// Spans have to be added in the order that they start.
fn add_span(edit spans: List<Span>, span: Span) {
  if edit spans.last() is some(last) and span.from <= last.until {
    last.until = max(last.until, span.until)
  } else {
    spans.push(span)
  }
}

pub fn Timetable.node_at(self, node: Int, tick: Int) -> Stretch {
  spans = @nodes.get(node) else return always_open
  stretch_at(spans, tick)
}

// Whether a mover may set off from one node to another at this tick.
pub fn Timetable.move_at(self, from: Int, to: Int, tick: Int) -> Stretch {
  spans = @moves.get((from, to)) else return always_open
  stretch_at(spans, tick)
}

// The tick from which a node is never closed again.
pub fn Timetable.open_for_good(self, node: Int) -> Int {
  spans = @nodes.get(node) else return 0
  spans[spans.size - 1].until
}

// Nothing at all opens or closes after this tick and before the one that's returned.
pub fn Timetable.next_change(self, tick: Int) -> Int {
  @changes.get(@changes.partition_point(change => change <= tick)) else forever
}

const always_open = Stretch { is_closed: false, until: forever }

fn stretch_at(spans: [Span], tick: Int) -> Stretch {
  span = spans.get(spans.partition_point(span => span.until <= tick)) else return always_open
  is_closed = span.from <= tick
  Stretch { is_closed, until: if is_closed { span.until } else { span.from } }
}
