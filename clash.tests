test "two movers can't share a node" {
  expect first_clash([[0, 1, 2], [7], [3, 1, 4]])
    == Clash { first: 0, second: 2, tick: 1, kind: :same_node(1) }
}

test "two movers can't trade nodes" {
  expect first_clash([[0, 1, 2], [3, 2, 1]])
    == Clash { first: 0, second: 1, tick: 1, kind: :head_on(1, 2) }
}

test "a parked mover is still in the way" {
  expect first_clash([[2], [0, 0, 0, 1, 2, 3]])
    == Clash { first: 0, second: 1, tick: 4, kind: :same_node(2) }
}

test "the earliest clash is the one that's reported" {
  clash = first_clash([[0, 1, 2], [4, 3, 2], [5, 6], [6, 5]])
  expect clash?.text() == "movers 2 and 3 meet head-on between nodes 5 and 6 at tick 0"
}

test "movers may follow one another, even round a full ring" {
  expect first_clash([[1, 2, 3], [0, 1, 2]]) is none
  expect first_clash([[0, 1], [1, 2], [2, 0]]) is none
  expect first_clash([]) is none
}
