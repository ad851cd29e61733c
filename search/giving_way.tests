import ../clash { first_clash }

fn concessions_for(paths: [List<Int>]) -> [Concession; 2]? {
  concessions(paths, try first_clash(paths))
}

test "movers that meet head-on are each banned from their own direction" {
  expect concessions_for([[0, 1], [1, 0]])
    == [keep_out_once(0, :direction(0, 1), 0), keep_out_once(1, :direction(1, 0), 0)]
}

test "movers that cross are each banned from the node for that tick" {
  expect concessions_for([[0, 1, 2], [3, 1, 4]])
    == [keep_out_once(0, :node(1), 1), keep_out_once(1, :node(1), 1)]
}

test "movers that wait on one node are banned from the end of the wait" {
  expect concessions_for([[0, 1, 1, 1, 1, 2], [3, 1, 1, 1, 4]])
    == [keep_out_once(0, :node(1), 3), keep_out_once(1, :node(1), 3)]
}

test "a parked mover parks later, or keeps its goal to itself" {
  expect concessions_for([[0, 1, 2, 3], [4, 2]]) == over_a_goal(1, 0, 2, 2)
}
