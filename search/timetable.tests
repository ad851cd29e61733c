type Small = Int where 0 <= it <= 12

test "stretches agree with the closures, in any order and overlap" (spans: List<(Small, Small?)>) {
  timetable = Timetable.new(spans.map(((from, until)) => Closure { place: :node(1), from, until }))
  is_closed =
    List.filled_by(15, tick => spans.any(((from, until)) => from <= tick < (until else 99)))
  for tick in 0..15 {
    change = is_closed[tick..].find(not is_closed[tick]).map(wait => tick + wait) else forever
    expect timetable.node_at(1, tick) == Stretch { is_closed: is_closed[tick], until: change }
  }

  last_closed = is_closed.find_last_where(closed => closed) else -1
  expect timetable.open_for_good(1) == if last_closed == 14 { forever } else { last_closed + 1 }
  expect timetable.node_at(0, 0) == always_open
}

test "closing an edge closes both of its directions" {
  timetable = Timetable.new([
    Closure { place: :edge(0, 1), until: 5 },
    Closure { place: :direction(1, 0), from: 5, until: 8 },
  ])

  expect timetable.move_at(0, 1, 2) == Stretch { is_closed: true, until: 5 }
  expect timetable.move_at(1, 0, 2) == Stretch { is_closed: true, until: 8 }
  expect timetable.move_at(0, 1, 5) == always_open
}
