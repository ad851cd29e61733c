// A problem, arranged for searching.

import ../problem { Mover, Problem, allowed_moves }
import ./budget { Budget }
import ./timetable { Timetable }

pub type Layout {
  pub readonly movers: List<Mover>,
  pub readonly successors: List<List<Int>>,
  pub readonly closures: Timetable,
  distances: List<List<Int>>,  // For each mover, from each node to its goal.
}

const unreachable = -1

// Looking along this many edges takes about as long as a step of a search.
const edges_per_step = 16

// The problem has to be valid.
pub fn Layout.new(problem: Problem, edit budget: Budget) -> Layout {
  claim if succeeds {
    budget.has_paid(
      old budget,
      (problem.movers.size + 1) * problem.node_count + problem.edges.size + problem.closures.size,
    )
  }

  budget.spend(problem.node_count + problem.edges.size + problem.closures.size)
  var successors = List.filled(problem.node_count, List<Int>())
  var predecessors = List.filled(problem.node_count, List<Int>())
  for (from, to) in allowed_moves(problem.edges) {
    if from == to { continue }  // That's only a wait, which every node allows.
    successors[from].push(to)
    predecessors[to].push(from)
  }

  distances = problem.movers.map(mover => {
    budget.spend(problem.node_count + problem.edges.size / edges_per_step)
    distances_to(mover.goal, predecessors)
  })

  Layout {
    movers: problem.movers,
    successors,
    closures: Timetable.new(problem.closures),
    distances,
  }
}

// The fewest moves from a node to a mover's goal if nothing were closed, or none if there's no way.
pub fn Layout.distance(self, mover: Int, node: Int) -> Int? {
  distance = @distances[mover][node]
  if distance == unreachable { none } else { distance }
}

fn distances_to(goal: Int, predecessors: [List<Int>]) -> List<Int> {
  var distances = List.filled(predecessors.size, unreachable), queue = Deque<Int>()
  distances[goal] = 0
  queue.push_back(goal)
  while queue.pop_front() is some(node) {
    invariant every queued in queue { 0 <= queued < distances.size and distances[queued] >= 0 }
    decreases queue.size + distances.count_of(unreachable)

    spec left = queue.size + distances.count_of(unreachable)
    for previous in predecessors[node] {
      invariant 0 <= node < distances.size and distances[node] >= 0
      invariant queue.size + distances.count_of(unreachable) == left

      if distances[previous] == unreachable {
        distances[previous] = distances[node] + 1
        queue.push_back(previous)
      }
    }
  }

  distances
}
