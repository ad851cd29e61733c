// Conflict-based search, for one group of movers. Each branch of its tree has some bans, and each
// mover's quickest path under them. So no plan that keeps those bans beats the branch's total, and
// if branches are taken cheapest first, the first that has no clash is the best plan.
//
// A member is an index in the group. Clashes and concessions here name members, and not movers.

import ../clash { first_clash }
import ./access { Access, Ban }
import ./budget { Budget, has_run_out }
import ./giving_way { Concession, concessions }
import ./layout { Layout }
import ./solo { quickest_path }
import ./traffic { Traffic }

// A branch has its parent's bans and paths, apart from those of the mover that gave way.
type Branch { parent: Int?, concession: Concession, path: List<Int> }

// The root of the tree has no branch. `clashes` is how many more it has than the root.
type Candidate { total: Int, clashes: Int, branch: Int? }

type Tree { root_paths: List<List<Int>>, branches: List<Branch> = [] }

// Gives a group paths that never clash with one another and have the least total. Returns false if
// there are none.
pub fn resolve(layout: Layout, group: [Int], edit traffic: Traffic, edit budget: Budget) -> Bool {
  claim fails == has_run_out()

  for mover in group {
    path = quickest_path(layout, Access.new(layout, mover, []), traffic, edit budget)
    traffic.set_path(mover, path else return false)
  }

  var tree = Tree { root_paths: group.map(mover => traffic.paths[mover]) }
  var queue = Heap<Candidate>()
  root_total = tree.root_paths.sum(path => path.size - 1)
  queue.push(Candidate { total: root_total, clashes: 0, branch: none }, is_better)
  while queue.pop(is_better) is some(candidate) {
    budget.spend(candidate.total + group.size)
    current = tree.paths_at(candidate.branch)
    for member, path in current { traffic.set_path(group[member], path) }
    clash = first_clash(current) else return true
    for concession in concessions(current, clash) {
      member = concession.mover
      mover = group[member]
      bans = tree.bans_at(candidate.branch, member) + [concession.ban]
      budget.spend(bans.size)
      path =
        quickest_path(layout, Access.new(layout, mover, bans), traffic, edit budget) else continue
      total = candidate.total + path.size - current[member].size
      clashes = candidate.clashes
        + traffic.clash_count(mover, path)
        - traffic.clash_count(mover, current[member])
      queue.push(Candidate { total, clashes, branch: tree.branches.size }, is_better)
      tree.branches.push(Branch { parent: candidate.branch, concession, path })
    }
  }

  false
}

// Of two equal totals, the one with fewer clashes is likely to be nearer a plan, as is the newer.
fn is_better(a: Candidate, b: Candidate) -> Bool {
  (a.total, a.clashes, -(a.branch else -1)) < (b.total, b.clashes, -(b.branch else -1))
}

// The branches that lead from the root to this one.
fn Tree.lineage(self, branch: Int?) -> List<Int> {
  var lineage = List<Int>(), next = branch
  while next is some(index) {
    lineage.push(index)
    next = @branches[index].parent
  }

  lineage.reverse()
  lineage
}

fn Tree.paths_at(self, branch: Int?) -> List<List<Int>> {
  var paths = copy @root_paths
  for index in @lineage(branch) {
    paths[@branches[index].concession.mover] = @branches[index].path
  }

  paths
}

fn Tree.bans_at(self, branch: Int?, mover: Int) -> List<Ban> {
  made = @lineage(branch).map(index => @branches[index].concession)
  made.filter(concession => concession.mover == mover).map(concession => concession.ban)
}
