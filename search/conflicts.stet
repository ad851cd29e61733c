// Conflict-based search. Each branch of its tree has some bans, and each mover's quickest path
// under them. So no plan that keeps those bans beats the branch's total, and if branches are taken
// cheapest first, the first that has no clash is the best plan.

import ../clash { first_clash }
import ./access { Access, Ban }
import ./budget { Budget, has_run_out }
import ./giving_way { Concession, concessions }
import ./layout { Layout }
import ./solo { quickest_path }

// A branch has its parent's bans and paths, apart from those of the mover that gave way.
type Branch { parent: Int?, concession: Concession, path: List<Int> }

// The root of the tree has no branch.
type Candidate { total: Int, branch: Int? }

type Tree { root_paths: [List<Int>], branches: List<Branch> = [] }

// Takes each mover's quickest path alone. Returns paths that never clash and have the least total,
// or none if every way of giving way has been ruled out.
pub fn resolve(layout: Layout, paths: [List<Int>], edit budget: Budget) -> List<List<Int>>? {
  claim fails == has_run_out()

  var tree = Tree { root_paths: paths }, queue = Heap<Candidate>()
  queue.push(Candidate { total: paths.sum(path => path.size - 1), branch: none }, is_better)
  while queue.pop(is_better) is some(candidate) {
    budget.spend(candidate.total + paths.size)
    current = tree.paths_at(candidate.branch)
    clash = first_clash(current) else return current
    for concession in concessions(current, clash) {
      bans = tree.bans_at(candidate.branch, concession.mover) + [concession.ban]
      budget.spend(bans.size)
      access = Access.new(layout, concession.mover, bans)
      path = quickest_path(layout, access, edit budget) else continue
      total = candidate.total + path.size - current[concession.mover].size
      queue.push(Candidate { total, branch: tree.branches.size }, is_better)
      tree.branches.push(Branch { parent: candidate.branch, concession, path })
    }
  }

  none
}

// Of two equal totals, the newer branch has usually settled more of its clashes.
fn is_better(a: Candidate, b: Candidate) -> Bool {
  (a.total, -(a.branch else -1)) < (b.total, -(b.branch else -1))
}

// The branches that lead from the root to this one.
fn Tree.lineage(self, branch: Int?) -> List<Int> {
  var lineage = List<Int>(), next = branch
  while next is some(index) {
    lineage.push(index)
    next = @branches[index].parent
  }

  lineage.reverse()
  lineage
}

fn Tree.paths_at(self, branch: Int?) -> List<List<Int>> {
  var paths = copy @root_paths
  for index in @lineage(branch) {
    paths[@branches[index].concession.mover] = @branches[index].path
  }

  paths
}

fn Tree.bans_at(self, branch: Int?, mover: Int) -> List<Ban> {
  made = @lineage(branch).map(index => @branches[index].concession)
  made.filter(concession => concession.mover == mover).map(concession => concession.ban)
}
