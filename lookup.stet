// Converts between a measured tree's tokens and its text. Each call goes down one path, and reads
// the extents that come before its answer in each node.

import ./extent { Extent, Target, continued, found_in_part, go_beyond, is_token_at }
import ./measure { Measure, WithExtents, find, total }
import ./node { Branch, TreeHeight, max_tree_height }

internal inline fn extent_before<T: Owned, M: Measure<T>>(root: Branch<T, M>, gap: Int) -> Extent {
  proved require M.has_extents, root.is_root(), root.has_gap(gap)
  claim result.measures(M.extents(root.tokens())[..gap])

  Prefix { branch: root, gap, limit: max_tree_height }.extent()
}

// A branch's tokens before a gap.
// Release trick: record.
type Prefix<T: Owned, M: Measure<T>> { branch: read Branch<T, M>, gap: Int, limit: TreeHeight }
  claim M.has_extents and @branch.has_gap(@gap) and @branch.children.tree_height() <= @limit

fn Prefix.extent(self) -> Extent {
  spec extents = M.extents(@branch.tokens())
  claim result.measures(extents[..@gap])

  // Release trick: known to return. `place` needs these two claims.
  claim terminates
  claim never panics except ["deep recursion"]
  decreases @limit

  Prefix { branch, gap, limit } = self
  slot = branch.slot_at(gap)
  start = branch.index.starts[slot]
  spec own = M.extents(branch.children.tokens_at(slot))
  proof branch.extents_add_up(slot)
  proof branch.children.child_has_extents(slot)
  proof measure.widths_agree<T, M>(branch.tokens())
  proof continued(extents, start, gap)
  prove own[..gap - start] == extents[start..gap]
  prove WithExtents.extents_of(branch.extents[..slot]) == branch.extents[..slot]
  prove if branch.children is :leaves(leaves) {
    M.extents_of(leaves[slot].values[..gap - start]) == own[..gap - start]
  }

  inside = match branch.children {
    :leaves(leaves) => total<T, M>(leaves[slot].values[..gap - start])
    :branches(branches) =>
      Prefix { branch: branches[slot], gap: gap - start, limit: limit - 1 }.extent()
  }

  total<Extent, WithExtents>(branch.extents[..slot]).then(inside)
}

internal fn token_at<T: Owned, M: Measure<T>>(
  branch: Branch<T, M>,
  target: Target,
  limit: TreeHeight = max_tree_height,
) -> Size? {
  spec extents = M.extents(branch.tokens())
  proved require M.has_extents, branch.children.fit()
  proved require branch.children.tree_height() <= limit
  claim is_token_at(extents, target, result)
  decreases limit

  proof branch.extents_add_up(branch.children.spec_count())
  prove WithExtents.extents_of(branch.extents) == branch.extents
  (slot, rest) = try find<Extent, WithExtents>(branch.extents, target)
  start = branch.index.starts[slot]
  spec own = M.extents(branch.children.tokens_at(slot))
  proof branch.summary_is_true()
  proof branch.child_is_indexed(slot)
  proof branch.extents_add_up(slot)
  proof branch.children.child_has_extents(slot)
  prove go_beyond(own, rest)
  prove if branch.children is :leaves(leaves) { M.extents_of(leaves[slot].values) == own }
  at = match branch.children {
    :leaves(leaves) => (find<T, M>(leaves[slot].values, rest) else never).0
    :branches(branches) => token_at(branches[slot], rest, limit - 1) else never
  }

  proof found_in_part(extents, start, start + own.size, target, rest, at)
  start + at
}
