// The itinerary of a path that has been written out.
pub fn itinerary_of(path: [Int]) -> Itinerary {
  if path.is_empty() { return Itinerary.empty() }
  Itinerary.from_trail(
    List.filled_by(path.size, tick => Stop { node: path[tick], until: tick + 1 }).reversed()
  )
}

type Node = Int where 0 <= it < 3

test "an itinerary has a stop for each stay, and writes out the path that it came from" (
  nodes: List<Node>,
) {
  path = nodes.map(node => Int(node))
  itinerary = itinerary_of(path)
  var budget = Budget.new(path.size)
  expect itinerary.write_out(edit budget) == path and budget.spent == path.size
  expect itinerary.stops.size == path.chunks_by(node => node).size
}

test "a path's own itinerary ends when its mover arrives" {
  expect Itinerary.of([4, 4, 5, 4, 4, 4]) == itinerary_of([4, 4, 5, 4])
  expect Itinerary.of([4, 4, 4]) == itinerary_of([4])
}
