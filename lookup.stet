// Converts between a measured tree's tokens and its text. Each call goes down one path, and reads
// the extents that come before its answer in each node.

import ./extent { Extent, Target, no_text }
import ./measure { Measure, WithExtents, find, total }
import ./node { Branch }

internal fn extent_before<T: Owned, M: Measure<T>>(root: Branch<T, M>, gap: Size) -> Extent {
  proved require M.has_extents, root.children.fit(), gap <= root.tokens().size
  claim result.measures(M.extents(root.tokens()[..gap]))

  var branch: read Branch<T, M> = root, at: Int = gap, before = no_text
  loop {
    decreases branch.children.tree_height()

    slot = branch.slot_at(at)
    at -= branch.index.starts[slot]
    before = before.then(total<Extent, WithExtents>(branch.extents[..slot]))
    match branch.children {
      :leaves(leaves) => return before.then(total<T, M>(leaves[slot].values[..at]))
      :branches(branches) => branch = branches[slot]
    }
  }
}

internal fn token_at<T: Owned, M: Measure<T>>(root: Branch<T, M>, target: Target) -> Size? {
  proved require M.has_extents, root.children.fit()

  var branch: read Branch<T, M> = root, start = 0, rest = target
  loop {
    decreases branch.children.tree_height()

    (slot, inside) = try find<Extent, WithExtents>(branch.extents, rest)
    (start, rest) = (start + branch.index.starts[slot], inside)
    match branch.children {
      :leaves(leaves) => return start + (try find<T, M>(leaves[slot].values, rest)).0
      :branches(branches) => branch = branches[slot]
    }
  }
}
