// Lets the planner leave out the kept movers' closures until a free mover runs into them. Each tick
// at which anything opens or closes, anywhere, adds to a team's states, so even a kept mover that
// nobody meets would cost it dearly.
//
// Leaving out closures loses no plan. So if the quickest plan without them keeps out of them
// anyway, it's the quickest with them too.

import ../problem { Closure }
import ../rules { is_valid_plan }
import ./budget { Budget }
import ./layout { Layout }
import ./planner { Answer, is_real_obstacle }
import ./timetable { Timetable }

// The planner has to keep out of the `heeded` closures, and isn't told of the `ignored` ones.
pub type Reservations {
  heeded: List<Closure>,
  ignored: List<Closure>,
  pub readonly closures: ProofOnly<List<Closure>>,
}
  claim every closure in @heeded { @closures.has(closure) }
  claim every closure in @ignored { @closures.has(closure) }

pub fn Reservations.new(take heeded: List<Closure>, take ignored: List<Closure>) -> Reservations {
  claim result.closures == old ignored + old heeded

  spec closures = ignored + heeded
  Reservations { heeded, ignored, closures: proof_only(closures) }
}

// Answers as `planner.search_layout` does, for a layout that has all the closures. If any are
// ignored, the layout has to have a plan.
pub fn Reservations.search(edit self, layout: Layout, edit budget: Budget) -> Answer {
  proved require every closure in @closures { layout.problem.closures.has(closure) }
  spec problem = layout.problem
  claim @closures == old @closures
  claim if succeeds and result is :impossible(obstacle) { is_real_obstacle(problem, obstacle) }
  claim if succeeds and result is :paths(paths) { paths.size == problem.movers.size }
  claim every rival: List<List<Int>> {
    if succeeds and result is :paths(paths) and is_valid_plan(problem, rival) {
      paths.sum(path => path.size) <= rival.sum(path => path.size)
    }
  }

  while not @ignored.is_empty() {
    decreases budget.steps_left()

    looser = layout.with_closures(@heeded, edit budget)
    :paths(paths) = planner.search_layout(looser, edit budget) else panic("no plan was lost")
    if not @heed_along(paths, layout.closures, edit budget) { return :paths(paths) }
  }

  planner.search_layout(layout, edit budget)
}

// Heeds the closures all along each path that the timetable doesn't allow. Returns whether there
// was such a path.
pub fn Reservations.heed_along(
  edit self,
  paths: [List<Int>],
  timetable: Timetable,
  edit budget: Budget,
) -> Bool {
  claim @closures == old @closures
  claim if succeeds { budget.has_paid(old budget, 0) }

  var nodes = Set<Int>()
  for path in paths {
    budget.spend(path.size)
    if not timetable.allows(path) { nodes.extend(path) }
  }

  if nodes.is_empty() { return false }
  @heed(closure => lies_among(closure, nodes), edit budget)

  // Those that add no new tick cost nothing more, and on a busy floor they save many false starts.
  ticks = Set.of(@heeded.flat_map(closure => ticks_of(closure)))
  @heed(closure => ticks_of(closure).all(tick => ticks.has(tick)), edit budget)
  true
}

fn Reservations.heed(edit self, matters: fn(Closure) -> Bool, edit budget: Budget) {
  budget.spend(@heeded.size + @ignored.size)
  @heeded.append(@ignored.filter(matters))
  @ignored.retain(closure => not matters(closure))
}

fn lies_among(closure: Closure, nodes: Set<Int>) -> Bool {
  match closure.place {
    :node(node) => nodes.has(node)
    :edge(a, b) | :direction(a, b) => nodes.has(a) and nodes.has(b)
  }
}

// The ticks at which a closure changes anything.
fn ticks_of(closure: Closure) -> [Int; 2] { [closure.from, closure.until else closure.from] }
