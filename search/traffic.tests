import ../clash { first_clash }

type Node = Int where 0 <= it < 4
type Path = List<Node> where it.size > 0

test "a path has clashes exactly when the checker finds one" (a: Path, b: Path, earlier: Path) {
  paths = [a, b, earlier].map(path => path.map(node => Int(node)))
  var traffic = Traffic.new(4, 2)
  traffic.set_path(1, paths[2])
  traffic.set_path(0, paths[2])
  traffic.set_path(0, [])
  traffic.set_path(1, paths[1])
  count = traffic.clash_count(paths[0])
  expect (count == 0) == (first_clash(paths[..2]) is none)

  traffic.set_path(1, paths[0])
  expect traffic.clash_count(paths[1]) == count
}

test "a crowd lasts until another mover comes or goes" {
  var traffic = Traffic.new(3, 2)
  traffic.set_path(0, [0, 0, 1, 1, 1, 2])
  expect traffic.crowd_at(1, 0) == Crowd { count: 0, until: 2 }
  expect traffic.crowd_at(1, 2) == Crowd { count: 1, until: 5 }
  expect traffic.crowd_at(1, 5) == Crowd { count: 0, until: forever }
  expect traffic.crowd_at(2, 99) == Crowd { count: 1, until: forever }
  traffic.set_path(0, [])
  expect traffic.crowd_at(1, 2) == Crowd { count: 0, until: forever }
}
