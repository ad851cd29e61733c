// The tree of a conflict-based search, and the queue of its leaves that are still to be tried.

import ./fleet { Proposal, Route }
import ./giving_way { Concession }

pub type Tree { branches: List<Branch>, leaves: Heap<Leaf> }
  claim every index, branch in @branches { (branch.parent else -1) < index }

// A branch has its parent's concessions and one more, and its parent's routes apart from these.
type Branch { parent: Int?, concession: Concession?, routes: List<Route> }

// `ticks` and `clashes` are how many more it has than the root.
pub type Leaf { branch: Int, ticks: Int, clashes: Int }

pub fn Tree.new(take routes: List<Route>) -> Tree {
  Tree {
    branches: [Branch { parent: none, concession: none, routes }],
    leaves: Heap.of([Leaf { branch: 0, ticks: 0, clashes: 0 }], is_better),
  }
}

// Removes the leaf that has the least total.
pub fn Tree.next_leaf(edit self) -> Leaf? { @leaves.pop(is_better) }

// Of two equal totals, the one with fewer clashes is likely to be nearer a plan, as is the newer.
fn is_better(a: Leaf, b: Leaf) -> Bool {
  (a.ticks, a.clashes, b.branch) < (b.ticks, b.clashes, a.branch)
}

pub fn Tree.grow(edit self, from: Leaf, concession: Concession, take proposal: Proposal) {
  require from.branch < @branches.size

  leaf = Leaf {
    branch: @branches.size,
    ticks: from.ticks + proposal.added_ticks,
    clashes: from.clashes + proposal.added_clashes,
  }

  @leaves.push(leaf, is_better)
  @branches.push(Branch { parent: from.branch, concession, routes: take proposal.routes })
}

// Each mover's newest route on the way to a leaf.
pub fn Tree.routes(self, leaf: Leaf) -> List<Route> {
  var routes = List<Route>(), movers = Set<Int>()
  for index in @lineage(leaf) {
    for route in @branches[index].routes {
      if not movers.has(route.mover) {
        movers.add(route.mover)
        routes.push(route)
      }
    }
  }

  routes
}

pub fn Tree.concessions(self, leaf: Leaf) -> List<Concession> {
  @lineage(leaf).filter_map(index => @branches[index].concession)
}

// The branches from a leaf back to the root.
fn Tree.lineage(self, leaf: Leaf) -> List<Int> {
  var lineage: List<Int> = [leaf.branch]
  while @branches[lineage[lineage.size - 1]].parent is some(parent) {
    decreases lineage[lineage.size - 1] + 1

    lineage.push(parent)
  }

  lineage
}
