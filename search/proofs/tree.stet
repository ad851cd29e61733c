// How a tree's branches and leaves relate to the cases that they stand for.

part of tree

spec fn is_branch(branches: [Branch], group: [Int], index: Int) -> Bool {
  if not 0 <= index < branches.size { return false }
  branch = branches[index]
  agrees_with(branch.routes, branch.case.paths)
    and (if branch.concession is some(concession) { branch.case.made.has(concession) })
    and if branch.parent is some(parent) {
      0 <= parent < index
        and takes_routes(branch.case.paths, branches[parent].case.paths, branch.routes)
        and branches[parent].case.made.is_prefix_of(branch.case.made)
    } else {
      index == 0 and every mover in group { has_route(branch.routes, mover) }
    }
}

spec fn is_leaf(branches: [Branch], group: [Int], leaf: Leaf) -> Bool {
  0 <= leaf.branch < branches.size
    and leaf.ticks
      == total_size(branches[leaf.branch].case.paths, group)
        - total_size(branches[0].case.paths, group)
}

spec fn is_lineage(branches: [Branch], from: Int, lineage: [Int]) -> Bool {
  0 <= from < branches.size
    and lineage.first() == from
    and (every index in lineage {
      0 <= index < branches.size
        and branches[index].case.made.is_prefix_of(branches[from].case.made)
    })
    and every at in 1..lineage.size { branches[lineage[at - 1]].parent == lineage[at] }
}

spec fn agree_except(a: [List<Int>], b: [List<Int>], movers: Set<Int>) -> Bool {
  a.size == b.size and every mover in 0..a.size { movers.has(mover) or a[mover] == b[mover] }
}
