// What a search of one node shows about the levels of the nodes above it.

part of search

pub proof fn Location.leaf_has_levels<T: Owned, M: Measure<T>>(
  self,
  root: Branch<T, M>,
  slot: Int,
  start: Int,
) {
  require @has_leaf(root, slot, start)

  spec leaf = @leaves[slot]
  claim every gap in start..=start + leaf.values.size {
    level(root.kinds(), gap) - root.bottom()
      == @floor + @index.floors[slot] + leaf.heights.height(gap - start)
  } by {
    leaf.heights.are_levels(leaf.values.size)
  }
}

// A child's levels are its parent's, less the level where it starts.
proof fn child_has_level<T: Owned, M: Measure<T>>(branch: Branch<T, M>, slot: Int, gap: Int) {
  require branch.children.fit(), 0 <= slot < branch.children.spec_count()
  require 0 <= gap <= branch.start(slot + 1) - branch.start(slot)

  spec start = branch.start(slot)
  spec kinds = kinds_of(branch.children.tokens_at(slot))
  claim branch.has_child(slot) and lies_at(branch.kinds(), kinds, start)
  claim level(branch.kinds(), start + gap) == level(branch.kinds(), start) + level(kinds, gap)
  claim branch.index.summary.is_possible() and branch.index.summary.size == branch.tokens().size
  claim branch.children.summaries()[slot].is_possible()
  claim if branch.children is :leaves(leaves) {
    every at in 0..=kinds.size {
      level(kinds, at) == leaves[slot].heights.height(at) - leaves[slot].heights.height(0)
    }
  }

  branch.summary_is_true()
  branch.child_is_indexed(slot)
  if branch.children is :leaves(leaves) { leaves[slot].heights.are_levels(kinds.size) }
}

// `least` is the least height in the children from `first` up to `end`, or `far` if there are none.
spec fn is_least_of<T: Owned, M: Measure<T>>(
  branch: Branch<T, M>,
  first: Int,
  end: Int,
  least: Int,
) -> Bool {
  if first >= end { return least == far }
  0 <= least < far
    and 0 <= branch.start(first)
    and branch.start(end) <= branch.tokens().size
    and is_lowest(branch.kinds(), branch.start(first), branch.start(end), branch.bottom() + least)
}

proof fn least_floor_is_true<T: Owned, M: Measure<T>>(
  branch: Branch<T, M>,
  first: Int,
  last: Int,
  least: Int,
) {
  require branch.children.fit(), 0 <= first, last < index.capacity, least <= far
  require every slot in first..=last { least <= branch.index.floors[slot] }
  require least == far or any slot in first..=last { least == branch.index.floors[slot] }

  spec end = min(last + 1, branch.children.spec_count())
  claim is_least_of(branch, first, end, least)

  branch.index.is_bounded(branch.children.summaries())
  if first < end {
    branch.floors_hold(first, end, least)
    branch.floor_is_reached(first)
    branch.floor_is_reached(end - 1)
    prove every slot in first..end {
      not never_below(
        branch.kinds(),
        branch.start(first),
        branch.start(end),
        branch.bottom() + branch.index.floors[slot] + 1,
      )
    } by {
      branch.floor_is_reached(slot)
      branch.children_are_in_order(slot, first)
    }
  }
}

// A branch has a tree's tokens from `start` on, and its lowest gap is at the height `floor`.
spec fn is_below<T: Owned, M: Measure<T>>(
  branch: Branch<T, M>,
  root: Branch<T, M>,
  start: Int,
  floor: Int,
) -> Bool {
  root.children.fit()
    and branch.children.fit()
    and 0 <= start <= root.tokens().size - branch.tokens().size
    and identical(root.tokens()[start..start + branch.tokens().size], branch.tokens())
    and root.bottom() + floor == level(root.kinds(), start) + branch.bottom()
    and floor >= 0
}

proof fn floor_is_small<T: Owned, M: Measure<T>>(
  branch: Branch<T, M>,
  root: Branch<T, M>,
  start: Int,
  floor: Int,
  slot: Int,
) {
  require is_below(branch, root, start, floor), 0 <= slot < branch.children.spec_count()
  claim floor <= max_floor and lies_at(root.kinds(), branch.kinds(), start)
  claim every each in 0..branch.children.spec_count() {
    0 <= branch.index.floors[each] <= max_floor
  }

  claim branch.index.summary.size == branch.tokens().size

  root.summary_is_true()
  branch.summary_is_true()
  branch.index.is_bounded(branch.children.summaries())
}

proof fn child_lies_in_root<T: Owned, M: Measure<T>>(
  branch: Branch<T, M>,
  root: Branch<T, M>,
  start: Int,
  floor: Int,
  slot: Int,
) {
  require is_below(branch, root, start, floor), 0 <= slot < branch.children.spec_count()

  spec first = start + branch.start(slot)
  spec tokens = branch.children.tokens_at(slot)
  claim branch.has_child(slot)
    and 0 <= first <= root.tokens().size - tokens.size
    and identical(root.tokens()[first..first + tokens.size], tokens)
  claim root.bottom() + floor + branch.index.floors[slot]
    == level(root.kinds(), first) + branch.children.summaries()[slot].lowest

  branch.child_is_indexed(slot)
  level_of_part(root.kinds(), branch.kinds(), start, branch.start(slot))
}

proof fn Location.is_found<T: Owned, M: Measure<T>>(
  self,
  branch: Branch<T, M>,
  root: Branch<T, M>,
  gap: Int,
) {
  spec start = gap - @at - branch.start(@slot)

  require is_below(branch, root, start, @floor), @index == branch.index
  require branch.children is :leaves(leaves) and identical(leaves, @leaves)
  require 0 <= @slot < @leaves.size, @at <= @leaves[@slot].values.size
  require @at < @leaves[@slot].values.size or gap == root.tokens().size

  claim @is_at(root, gap)

  floor_is_small(branch, root, start, @floor, @slot)
  child_lies_in_root(branch, root, start, @floor, @slot)
  if @slot > 0 { child_lies_in_root(branch, root, start, @floor, @slot - 1) }
  if @slot < @leaves.size - 1 { child_lies_in_root(branch, root, start, @floor, @slot + 1) }
  @leaf_has_levels(root, @slot, gap - @at)
  prove identical(branch.tokens(), tokens_in(@leaves[..@slot]) + tokens_in(@leaves[@slot..]))
}

// `before` is the least height up to gap `start`, and `after` is the least from gap `end` on.
// Either may leave out that gap itself, and is `far` if there's no other.
spec fn are_least_outside<T: Owned, M: Measure<T>>(
  root: Branch<T, M>,
  start: Int,
  end: Int,
  before: Int,
  after: Int,
) -> Bool {
  kinds = root.kinds()
  before <= far
    and after <= far
    and never_below(kinds, 0, start - 1, root.bottom() + before)
    and (before == far or not never_below(kinds, 0, start, root.bottom() + before + 1))
    and never_below(kinds, end + 1, kinds.size, root.bottom() + after)
    and (after == far or not never_below(kinds, end, kinds.size, root.bottom() + after + 1))
}

proof fn least_outside_child<T: Owned, M: Measure<T>>(
  branch: Branch<T, M>,
  root: Branch<T, M>,
  start: Int,
  floor: Int,
  slot: Int,
  before: Int,
  after: Int,
  earlier: Int,
  later: Int,
) {
  require is_below(branch, root, start, floor), 0 <= slot < branch.children.spec_count()
  require are_least_outside(root, start, start + branch.tokens().size, before, after)
  require is_least_of(branch, 0, slot, earlier),
    is_least_of(branch, slot + 1, branch.children.spec_count(), later)
  claim are_least_outside(
    root,
    start + branch.start(slot),
    start + branch.start(slot + 1),
    min(before, floor + earlier),
    min(after, floor + later),
  )

  floor_is_small(branch, root, start, floor, slot)
  lowest_of_part(
    root.kinds(),
    branch.kinds(),
    start,
    0,
    branch.start(slot),
    branch.bottom() + earlier,
  )
  lowest_of_part(
    root.kinds(),
    branch.kinds(),
    start,
    branch.start(slot + 1),
    branch.tokens().size,
    branch.bottom() + later,
  )
}
