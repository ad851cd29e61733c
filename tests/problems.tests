// The problems that tests share, and ways to build on them.

import random
import routes { Closure, Edge, Mover, Place, Problem }

// The nodes from 0 to `length - 1` in a row, and after them a dead end beside each of `bays`.
pub fn corridor(length: Size, bays: [Int], trips: [(Int, Int)]) -> Problem {
  var edges = List.filled_by(length - 1, node => Edge { from: node, to: node + 1 })
  for i, node in bays { edges.push(Edge { from: node, to: length + i }) }
  movers = trips.map(((start, goal)) => Mover { start, goal })
  Problem { node_count: length + bays.size, edges, movers }
}

// Two movers trade ends of 0 - 1 - 2, and can pass at node 3, which is beside 1.
pub fn junction() -> Problem { corridor(3, [1], [(0, 2), (2, 0)]) }

// A square grid, whose nodes are numbered by rows.
pub fn open_floor(
  side: Size,
  take movers: List<Mover>,
  take closures: List<Closure> = [],
) -> Problem {
  var edges = List<Edge>()
  for node in 0..side * side {
    if (node + 1) % side != 0 { edges.push(Edge { from: node, to: node + 1 }) }
    if node + side < side * side { edges.push(Edge { from: node, to: node + side }) }
  }

  Problem { node_count: side * side, edges, movers, closures }
}

// Shelves, with aisles that are one cart wide.
pub fn warehouse(take movers: List<Mover>) -> Problem {
  var nodes = Map<(Int, Int), Int>(), edges = List<Edge>()
  for y in 0..=15 {
    for x in 0..=33 {
      if x % 11 == 0 or y % 3 == 0 { nodes[(x, y)] = nodes.size }
    }
  }

  for (x, y), from in nodes {
    for next in [(x + 1, y), (x, y + 1)] {
      if nodes.get(next) is some(to) { edges.push(Edge { from, to }) }
    }
  }

  Problem { node_count: nodes.size, edges, movers }
}

pub fn busy_warehouse() -> Problem {
  warehouse(List.filled_by(30, i => Mover { start: 37 * i % 244, goal: (101 * i + 50) % 244 }))
}

pub fn queue_at_door() -> Problem {
  Problem {
    node_count: 21,
    edges: List.filled_by(20, i => Edge { from: 10, to: if i < 10 { i } else { i + 1 } }),
    movers: List.filled_by(10, i => Mover { start: i, goal: i + 11 }),
    closures: [Closure { place: :node(10), until: 30 }],
  }
}

// Adds another problem's nodes, edges and movers, numbered on from this one's and not joined to it.
pub fn add_beside(edit problem: Problem, other: Problem) {
  require other.closures.is_empty()

  shift = problem.node_count
  problem.node_count += other.node_count
  for edge in other.edges {
    problem.edges.push(Edge { ..edge, from: edge.from + shift, to: edge.to + shift })
  }

  for mover in other.movers {
    problem.movers.push(Mover { start: mover.start + shift, goal: mover.goal + shift })
  }
}

// The same problem, with only these movers.
pub fn only(problem: Problem, movers: [Int]) -> Problem {
  Problem { ..problem, movers: movers.map(mover => problem.movers[mover]) }
}

// The same graph and closures, with a mover for each path, from its first node to its last.
pub fn ending_with(problem: Problem, paths: [List<Int>]) -> Problem {
  movers = paths.map(path => Mover { start: path[0], goal: path[path.size - 1] })
  Problem { ..problem, movers }
}

// A cramped, connected graph of up to seven nodes. Movers have distinct starts and distinct goals.
pub fn small_problem(seed: u64, mover_count: Size) -> Problem {
  var rng = random.new(seed)
  node_count = rng.between(max(mover_count, 2), 7)
  var edges = List<Edge>()
  for node in 1..node_count { edges.push(Edge { from: rng.below(node), to: node }) }
  for _ in 0..rng.below(4) {
    from = rng.below(node_count)
    edges.push(Edge { from, to: rng.below(node_count), is_one_way: rng.chance(0.5) })
  }

  nodes = List.filled_by(node_count, node => Int(node))
  starts = rng.sample(nodes, mover_count)
  goals = rng.sample(nodes, mover_count)
  movers = List.filled_by(mover_count, i => Mover { start: starts[i], goal: goals[i] })

  var closures = List<Closure>()
  for _ in 0..rng.below(5) {
    edge = edges[rng.below(edges.size)]
    place: Place = match rng.below(4) {
      0 => :edge(edge.to, edge.from)
      1 => :direction(edge.from, edge.to)
      else => :node(rng.below(node_count))
    }

    from = rng.below(7)
    until: Size? = if rng.chance(0.1) { none } else { from + rng.below(5) }
    closures.push(Closure { place, from, until })
  }

  Problem { node_count, edges, movers, closures }
}

// A square floor with about a tenth of its edges missing. Each mover's goal is beyond a door that
// never opens, so a search has to look everywhere.
pub fn locked_floor(seed: u64, side: Size, mover_count: Size) -> Problem {
  var rng = random.new(seed), edges = List<Edge>()
  door = side * side
  for node in 0..door {
    if (node + 1) % side != 0 and rng.chance(0.9) { edges.push(Edge { from: node, to: node + 1 }) }
    if node + side < door and rng.chance(0.9) { edges.push(Edge { from: node, to: node + side }) }
  }

  edges.push(Edge { from: rng.below(door), to: door })
  starts = rng.sample(List.filled_by(door, node => Int(node)), mover_count)
  movers = List.filled_by(mover_count, i => Mover { start: starts[i], goal: door + 1 + i })
  for mover in movers { edges.push(Edge { from: door, to: mover.goal }) }
  Problem {
    node_count: door + 1 + mover_count,
    edges,
    movers,
    closures: [Closure { place: :node(door) }],
  }
}

pub data Request { problem: Problem, start: List<List<Int>>, kept: List<Int> }

// The movers of a small problem wander at random, and their goals are where they end up. Only the
// closures that they happen to keep out of are left. At least one mover is kept.
pub fn small_request(seed: u64, mover_count: Size) -> Request {
  var rng = random.new(seed)
  drawn = small_problem(seed, mover_count)
  open = Problem { ..drawn, closures: [] }
  var start: List<List<Int>> = drawn.movers.map(mover => [mover.start])
  for _ in 0..rng.below(10) {
    for edit path in start { path.push(path[path.size - 1]) }
    for mover in 0..mover_count {
      var tried = start
      tried[mover][start[mover].size - 1] = rng.below(drawn.node_count)
      if routes.find_fault(ending_with(open, tried), tried) is none { start = tried }
    }
  }

  problem = ending_with(open, start)
  closures = drawn.closures.filter(closure => {
    routes.find_fault(Problem { ..problem, closures: [closure] }, start) is none
  })

  kept = List.filled_by(rng.between(1, mover_count - 1), _ => Int(rng.below(mover_count)))
  Request { problem: Problem { ..problem, closures }, start, kept }
}
