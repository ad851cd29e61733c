// The tree of a conflict-based search, and the queue of its leaves that are still to be tried.

part proofs/tree

import ./fleet { Fleet, Proposal, Route, agrees_with, has_route, takes_routes, with_routes }
import ./giving_way { Concession }
import ./totals { total_size }

pub type Tree {
  branches: List<Branch>,
  leaves: Heap<Leaf>,
  pub readonly group: ProofOnly<List<Int>>,
}
  claim @branches.size > 0
    and every index in 0..@branches.size { is_branch(@branches, @group, index) }
  claim is_heap(@leaves.items(), is_better)
    and every leaf in @leaves.items() { is_leaf(@branches, @group, leaf) }

// A branch has its parent's concessions and one more, and its parent's routes apart from these.
type Branch { parent: Int?, concession: Concession?, routes: List<Route>, case: ProofOnly<Case> }

// All that a branch stands for: every mover's path, and the concessions that have been made.
pub spec data Case { paths: List<List<Int>>, made: List<Concession> }

// `ticks` and `clashes` are how many more it has than the root.
pub type Leaf { branch: Int, ticks: i128, clashes: Int }

// Makes a root at which a group is on the fleet's routes, and nobody has given way.
pub fn Tree.new(group: [Int], fleet: Fleet) -> Tree {
  spec paths = fleet.paths()
  claim result.group == group
  claim result.open_cases() == [Case { paths, made: [] }]

  routes = fleet.routes(group)
  Tree {
    branches: [
      Branch { parent: none, concession: none, routes, case: proof_only(Case { paths, made: [] }) },
    ],
    leaves: Heap.of([Leaf { branch: 0, ticks: 0, clashes: 0 }], is_better),
    group: proof_only(group),
  }
}

// Removes the leaf that has the least total.
pub fn Tree.next_leaf(edit self) -> Leaf? {
  spec were_open = (old self).open_cases()
  claim @group == old @group and every case in @open_cases() { were_open.has(case) }
  claim if result is some(leaf) {
    taken = @case_of(leaf)
    @owns(leaf) and were_open.has(taken) and every case in were_open {
      total_size(taken.paths, @group) <= total_size(case.paths, @group)
        and (case == taken or @open_cases().has(case))
    }
  } else {
    were_open.size == 0
  }

  @leaves.pop(is_better)
}

// Of two equal totals, the one with fewer clashes is likely to be nearer a plan, as is the newer.
fn is_better(a: Leaf, b: Leaf) -> Bool {
  (a.ticks, a.clashes, b.branch) < (b.ticks, b.clashes, a.branch)
}

pub fn Tree.grow(edit self, from: Leaf, concession: Concession, take proposal: Proposal) {
  proved require @owns(from) and can_grow(@case_of(from), @group, proposal)
  spec before = (old self).case_of(from)
  spec grown = before.after(concession, old proposal)
  claim @group == old @group and @owns(from) and @case_of(from) == before
  claim @open_cases().has(grown)
    and every case in (old self).open_cases() { @open_cases().has(case) }
  claim every case in @open_cases() { case == grown or (old self).open_cases().has(case) }

  leaf = Leaf {
    branch: @branches.size,
    ticks: from.ticks + proposal.added_ticks,
    clashes: from.clashes + proposal.added_clashes,
  }

  @leaves.push(leaf, is_better)
  @branches.push(Branch {
    parent: from.branch,
    concession,
    routes: take proposal.routes,
    case: proof_only(grown),
  })
}

// Each mover's newest route on the way to a leaf.
pub fn Tree.routes(self, leaf: Leaf) -> List<Route> {
  proved require @owns(leaf)
  claim agrees_with(result, @case_of(leaf).paths)
    and every mover in @group { has_route(result, mover) }

  spec paths = @case_of(leaf).paths
  var routes = List<Route>(), movers = Set<Int>()
  lineage = @lineage(leaf)
  for done, index in lineage {
    invariant agrees_with(routes, paths) and every mover in movers { has_route(routes, mover) }
    invariant if done < lineage.size {
      agree_except(@branches[lineage[done]].case.paths, paths, movers)
    } else {
      every mover in @group { movers.has(mover) }
    }

    for at, route in @branches[index].routes {
      invariant agrees_with(routes, paths) and every mover in movers { has_route(routes, mover) }
      invariant agree_except(@branches[index].case.paths, paths, movers)
      invariant every seen in @branches[index].routes[..at] { movers.has(seen.mover) }

      if not movers.has(route.mover) {
        movers.add(route.mover)
        routes.push(route)
      }
    }
  }

  routes
}

pub fn Tree.concessions(self, leaf: Leaf) -> List<Concession> {
  proved require @owns(leaf)
  claim every concession in result { @case_of(leaf).made.has(concession) }

  @lineage(leaf).filter_map(index => @branches[index].concession)
}

// The branches from a leaf back to the root.
fn Tree.lineage(self, leaf: Leaf) -> List<Int> {
  proved require @owns(leaf)
  claim is_lineage(@branches, leaf.branch, result) and result.last() == 0

  var lineage: List<Int> = [leaf.branch]
  while @branches[lineage[lineage.size - 1]].parent is some(parent) {
    invariant is_lineage(@branches, leaf.branch, lineage)
    decreases lineage[lineage.size - 1]

    lineage.push(parent)
  }

  lineage
}

// The cases of the leaves that are still to be tried.
pub spec fn Tree.open_cases(self) -> [Case] { @leaves.items().map(leaf => @case_of(leaf)) }

pub spec fn Tree.case_of(self, leaf: Leaf) -> Case {
  if 0 <= leaf.branch < @branches.size {
    @branches[leaf.branch].case
  } else {
    Case { paths: [], made: [] }
  }
}

pub spec fn Tree.owns(self, leaf: Leaf) -> Bool { is_leaf(@branches, @group, leaf) }

pub spec fn Case.after(self, concession: Concession, proposal: Proposal) -> Case {
  Case { paths: with_routes(@paths, proposal.routes), made: @made + [concession] }
}

pub spec fn can_grow(case: Case, group: [Int], proposal: Proposal) -> Bool {
  paths = with_routes(case.paths, proposal.routes)
  agrees_with(proposal.routes, paths)
    and proposal.added_ticks == total_size(paths, group) - total_size(case.paths, group)
}
