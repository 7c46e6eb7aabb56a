// Searches that leap over each child whose floor shows that the answer isn't inside it. A search
// only enters the nodes that hold its start or its answer, so it takes logarithmic time.
//
// Heights here are above the lowest gap of the branch that's searched.

part lemmas/search

import ./heights
import ./index { Index, far }
import ./leaf { Leaf, kinds_of, tokens_in }
import ./measure { Measure }
import ./node { Branch, TreeHeight, max_tree_height }
import ./summary {
  first_of_part, is_first_at, is_last_at, is_lowest, last_of_part, level, level_of_part, lies_at,
  lowest_of_part, max_size, never_below, stays_above,
}

// No floor comes near this, since each token moves the level by at most one. It's small enough that
// two floors and a height in a leaf still add up to a `Height`.
const max_floor = 16 * max_size

// A position in a leaf, with that leaf's neighbors and their parent's index. `floor` is the height
// of the parent's lowest gap.
pub data Location<T: Owned> { leaves: [Leaf<T>], index: read Index, floor: Int, slot: Int, at: u8 }

internal inline fn Location.leaf(self) -> read Leaf<T> {
  proved require @is_in_range()

  @leaves[@slot]
}

inline fn Location.leaf_floor(self) -> Int {
  proved require @is_in_range()

  @floor + @index.floors[@slot]
}

// Release trick: inline helper.
internal inline fn Location.height(self) -> Int {
  proved require @is_in_range()

  @leaf_floor() + @leaf().heights.at(@at)
}

// Finds the leaf that has the token after a gap. The last gap belongs to the last leaf.
internal inline fn locate<T: Owned, M: Measure<T>>(root: Branch<T, M>, gap: Size) -> Location<T> {
  proved require root.children.fit(), gap <= root.tokens().size
  claim result.is_at(root, gap)

  Gap { root, at: gap }.location()
}

// One of a tree's gaps.
// Release trick: record.
type Gap<T: Owned, M: Measure<T>> { root: read Branch<T, M>, at: Size }
  claim @root.has_gap(@at)

simd fn Gap.location(self) -> Location<T> {
  claim result.is_at(@root, @at)

  descend(@root, @at, surveys: false).0
}

// Also finds the least heights from the first gap to that one, and from that one to the last.
internal simd fn survey<T: Owned, M: Measure<T>>(
  root: Branch<T, M>,
  gap: Size,
) -> (Location<T>, Int, Int) {
  proved require root.children.fit(), gap <= root.tokens().size
  claim result.0.is_at(root, gap)
  claim is_lowest(root.kinds(), 0, gap, root.bottom() + result.1)
  claim is_lowest(root.kinds(), gap, root.tokens().size, root.bottom() + result.2)

  (location, before, after) = descend(root, gap, surveys: true)
  leaf = location.leaf()
  proof location.leaf_has_levels(root, location.slot, gap - location.at)
  leaf_before = location.leaf_floor() + leaf.heights.lowest(0, location.at)
  leaf_after = location.leaf_floor() + leaf.heights.lowest(location.at, heights.capacity)
  spec first = gap - location.at
  prove every at in 0..=leaf.values.size {
    level(root.kinds(), first + at)
      == root.bottom() + location.leaf_floor() + leaf.heights.height(at)
  }

  prove is_lowest(root.kinds(), gap, first + leaf.values.size, root.bottom() + leaf_after)
  (location, min(before, leaf_before), min(after, leaf_after))
}

// If it `surveys`, this also finds the least heights before the leaf and after it.
inline fn descend<T: Owned, M: Measure<T>>(
  root: Branch<T, M>,
  gap: Size,
  surveys: Bool,
) -> (Location<T>, Int, Int) {
  proved require root.children.fit(), gap <= root.tokens().size
  claim result.0.is_at(root, gap)
  claim if surveys {
    first = gap - result.0.at
    are_least_outside(
      root,
      first,
      first + result.0.leaves[result.0.slot].values.size,
      result.1,
      result.2,
    )
  }

  var branch: read Branch<T, M> = root, at: Int = gap, floor = 0, before = far, after = far
  loop {
    // Release trick: known to return. Our own proof can do without this first invariant.
    invariant branch.has_gap(at)
    invariant at < branch.tokens().size or gap == root.tokens().size
    invariant if surveys {
      are_least_outside(root, gap - at, gap - at + branch.tokens().size, before, after)
    }

    decreases branch.children.tree_height()

    slot = branch.slot_at(at)
    spec first = gap - at
    proof floor_is_small(branch, root, first, floor, slot)
    if surveys {
      earlier = least_floor(branch, 0, slot - 1)
      later = least_floor(branch, slot + 1, index.capacity - 1)
      proof least_outside_child(branch, root, first, floor, slot, before, after, earlier, later)
      before = min(before, floor + earlier)
      after = min(after, floor + later)
    }

    at -= branch.index.starts[slot]
    match branch.children {
      :leaves(leaves) => {
        location = Location { leaves, index: branch.index, floor, slot, at: u8(at) }
        proof location.is_found(branch, root, gap)
        return (location, before, after)
      }
      :branches(branches) => {
        floor += branch.index.floors[slot]
        branch = branches[slot]
      }
    }
  }
}

// The least height in the children from `first` to `last`, or `far` if there are none.
// Release trick: claim if.
inline fn least_floor<T: Owned, M: Measure<T>>(branch: Branch<T, M>, first: Int, last: Int) -> Int {
  spec are_slots = branch.children.fit() and 0 <= first and last < index.capacity
  claim if are_slots {
    is_least_of(branch, first, min(last + 1, branch.children.spec_count()), result)
  }

  least = branch.index.lowest(first, last)
  proof if are_slots { least_floor_is_true(branch, first, last, least) }
  least
}

// Finds the first gap after `start` that's at a height, which is below `start`'s own.
internal simd fn first_at<T: Owned, M: Measure<T>>(
  branch: Branch<T, M>,
  start: Int,
  height: Int,
  limit: TreeHeight = max_tree_height,
) -> Int? {
  proved require branch.children.fit(), 0 <= start <= branch.tokens().size
  proved require branch.bottom() + height < level(branch.kinds(), start)
  proved require branch.children.tree_height() <= limit
  claim is_first_at(branch.kinds(), start, branch.tokens().size, branch.bottom() + height, result)
  decreases 2 * limit + 1

  slot = branch.slot_at(start)
  proof branch.summary_is_true()
  proof branch.floors_hold(slot, slot + 1, branch.index.floors[slot])
  if branch.index.floors[slot] <= height
      and first_in_child(branch, slot, start - branch.index.starts[slot], height, limit)
        is some(gap) {
    return gap
  }

  reaching = branch.index.first_reaching(slot, height)
  spec end = reaching else branch.children.spec_count()
  proof if slot + 1 < end { branch.floors_hold(slot + 1, end, height + 1) }
  prove never_below(branch.kinds(), start, branch.start(end), branch.bottom() + height + 1)
  later = try reaching
  proof branch.floor_is_reached(later)
  first_in_child(branch, later, 0, height, limit)
}

inline fn first_in_child<T: Owned, M: Measure<T>>(
  branch: Branch<T, M>,
  slot: Int,
  start: Int,
  height: Int,
  limit: TreeHeight,
) -> Int? {
  spec from = branch.start(slot) + start
  proved require branch.children.fit(), 0 <= slot < branch.children.spec_count()
  proved require 0 <= start, from <= branch.start(slot + 1)
  proved require branch.index.floors[slot] <= height < level(branch.kinds(), from) - branch.bottom()
  proved require branch.children.tree_height() <= limit
  claim is_first_at(branch.kinds(), from, branch.start(slot + 1), branch.bottom() + height, result)
  decreases 2 * limit

  spec kinds = kinds_of(branch.children.tokens_at(slot))
  proof child_has_level(branch, slot, start)
  above_floor = height - branch.index.floors[slot]
  found = match branch.children {
    :leaves(leaves) => first_in_leaf(leaves[slot], u8(start), u8(above_floor))
    :branches(branches) => first_at(branches[slot], start, above_floor, limit - 1)
  }

  proof first_of_part(
    branch.kinds(),
    kinds,
    branch.start(slot),
    start,
    branch.children.summaries()[slot].lowest + above_floor,
    found,
  )
  branch.index.starts[slot] + try found
}

inline fn first_in_leaf<T: Owned>(leaf: Leaf<T>, start: u8, height: u8) -> Int? {
  spec target = leaf.spec_summary().lowest + height
  proved require start <= leaf.values.size, height < leaf.heights.height(start)
  claim is_first_at(leaf.kinds(), start, leaf.values.size, target, result)

  found = leaf.heights.first_at(start, height)
  proof leaf.heights.are_levels(leaf.values.size)
  found
}

// The mirror image of `first_at`.
internal simd fn last_at<T: Owned, M: Measure<T>>(
  branch: Branch<T, M>,
  end: Int,
  height: Int,
  limit: TreeHeight = max_tree_height,
) -> Int? {
  proved require branch.children.fit(), 0 <= end <= branch.tokens().size
  proved require branch.bottom() + height < level(branch.kinds(), end)
  proved require branch.children.tree_height() <= limit
  claim is_last_at(branch.kinds(), 0, end, branch.bottom() + height, result)
  decreases 2 * limit + 1

  if end == 0 { return none }
  slot = branch.slot_at(end - 1)
  proof branch.summary_is_true()
  proof branch.floors_hold(slot, slot + 1, branch.index.floors[slot])
  if branch.index.floors[slot] <= height
      and last_in_child(branch, slot, end, height, limit) is some(gap) {
    return gap
  }

  reaching = branch.index.last_reaching(slot, height)
  spec first = (reaching else -1) + 1
  proof if first < slot { branch.floors_hold(first, slot, height + 1) }
  earlier = try reaching
  proof branch.floor_is_reached(earlier)
  proof branch.children_are_in_order(slot, earlier)
  last_in_child(branch, earlier, branch.index.starts[earlier + 1], height, limit)
}

inline fn last_in_child<T: Owned, M: Measure<T>>(
  branch: Branch<T, M>,
  slot: Int,
  end: Int,
  height: Int,
  limit: TreeHeight,
) -> Int? {
  proved require branch.children.fit(), 0 <= slot < branch.children.spec_count()
  proved require branch.start(slot) <= end <= branch.start(slot + 1)
  proved require branch.index.floors[slot] <= height < level(branch.kinds(), end) - branch.bottom()
  proved require branch.children.tree_height() <= limit
  claim is_last_at(branch.kinds(), branch.start(slot), end, branch.bottom() + height, result)
  decreases 2 * limit

  spec kinds = kinds_of(branch.children.tokens_at(slot))
  offset = branch.index.starts[slot]
  proof child_has_level(branch, slot, end - offset)
  above_floor = height - branch.index.floors[slot]
  found = match branch.children {
    :leaves(leaves) => last_in_leaf(leaves[slot], u8(end - offset), u8(above_floor))
    :branches(branches) => last_at(branches[slot], end - offset, above_floor, limit - 1)
  }

  proof last_of_part(
    branch.kinds(),
    kinds,
    offset,
    end - offset,
    branch.children.summaries()[slot].lowest + above_floor,
    found,
  )
  offset + try found
}

inline fn last_in_leaf<T: Owned>(leaf: Leaf<T>, end: u8, height: u8) -> Int? {
  spec target = leaf.spec_summary().lowest + height
  proved require end <= leaf.values.size, height < leaf.heights.height(end)
  claim is_last_at(leaf.kinds(), 0, end, target, result)

  found = leaf.heights.last_at(end, height)
  proof leaf.heights.are_levels(leaf.values.size)
  proof stays_above(leaf.kinds(), (found else -1) + 1, end, target)
  found
}

// The least height from gap `start` to gap `end`, including both.
internal simd fn lowest<T: Owned, M: Measure<T>>(
  branch: Branch<T, M>,
  start: Int,
  end: Int,
  limit: TreeHeight = max_tree_height,
) -> Int {
  proved require branch.children.fit(), 0 <= start <= end <= branch.tokens().size
  proved require branch.children.tree_height() <= limit
  claim is_lowest(branch.kinds(), start, end, branch.bottom() + result)
  decreases 2 * limit + 1

  first = branch.slot_at(start)
  last = branch.slot_at(end)
  if first == last { return lowest_in_child(branch, first, start, end, limit) }

  proof branch.summary_is_true()
  proof branch.children_are_in_order(first, last)
  proof branch.children_are_in_order(last, first)
  proof branch.floors_hold(first, first + 1, branch.index.floors[first])
  proof branch.floors_hold(last, last + 1, branch.index.floors[last])

  // A child at either end only has to be entered if it goes lower than those that are covered.
  var least = least_floor(branch, first + Int(start > 0), last - Int(end < branch.size()))
  if branch.index.floors[first] < least {
    least = min(least, lowest_in_child(branch, first, start, branch.index.starts[first + 1], limit))
  }

  if branch.index.floors[last] < least {
    least = min(least, lowest_in_child(branch, last, branch.index.starts[last], end, limit))
  }

  least
}

inline fn lowest_in_child<T: Owned, M: Measure<T>>(
  branch: Branch<T, M>,
  slot: Int,
  start: Int,
  end: Int,
  limit: TreeHeight,
) -> Int {
  proved require branch.children.fit(), 0 <= slot < branch.children.spec_count()
  proved require branch.start(slot) <= start <= end <= branch.start(slot + 1)
  proved require branch.children.tree_height() <= limit
  claim is_lowest(branch.kinds(), start, end, branch.bottom() + result)
  decreases 2 * limit

  spec kinds = kinds_of(branch.children.tokens_at(slot))
  offset = branch.index.starts[slot]
  proof child_has_level(branch, slot, start - offset)
  least = match branch.children {
    :leaves(leaves) => Int(leaves[slot].heights.lowest(u8(start - offset), u8(end - offset)))
    :branches(branches) => lowest(branches[slot], start - offset, end - offset, limit - 1)
  }

  spec floor = branch.children.summaries()[slot].lowest + least
  prove is_lowest(kinds, start - offset, end - offset, floor)
  proof lowest_of_part(branch.kinds(), kinds, offset, start - offset, end - offset, floor)
  branch.index.floors[slot] + least
}

pub spec fn Location.is_in_range(self) -> Bool {
  0 <= @slot < @leaves.size <= index.capacity
    and @at <= @leaves[@slot].values.size
    and 0 <= @floor <= max_floor
    and every slot in 0..@leaves.size { 0 <= @index.floors[slot] <= max_floor }
}

// This is the location of a tree's gap. The leaves have the tokens around it, and their true
// heights.
pub spec fn Location.is_at<T: Owned, M: Measure<T>>(self, root: Branch<T, M>, gap: Int) -> Bool {
  if not @is_in_range() { return false }
  leaf = @leaves[@slot]
  first = gap - @at
  rest = tokens_in(@leaves[@slot..])
  0 <= first <= root.tokens().size - rest.size
    and identical(root.tokens()[first..first + rest.size], rest)
    and (@leaves.size == 1 or every each in @leaves { each.values.size > 0 })
    and (@at < leaf.values.size or gap == root.tokens().size)
    and @floor + @index.floors[@slot] + leaf.heights.height(@at)
      == level(root.kinds(), gap) - root.bottom()
    and @has_leaf(root, @slot, first)
    and (@slot == 0 or @has_leaf(root, @slot - 1, first - @leaves[@slot - 1].values.size))
    and (@slot == @leaves.size - 1 or @has_leaf(root, @slot + 1, first + leaf.values.size))
}

// One of the leaves has a tree's tokens from `start` on, and its first gap is at the right height.
pub spec fn Location.has_leaf<T: Owned, M: Measure<T>>(
  self,
  root: Branch<T, M>,
  slot: Int,
  start: Int,
) -> Bool {
  if not (0 <= slot < @leaves.size <= index.capacity) { return false }
  leaf = @leaves[slot]
  0 <= start <= root.tokens().size - leaf.values.size
    and identical(root.tokens()[start..start + leaf.values.size], leaf.tokens())
    and @floor + @index.floors[slot] + leaf.heights.height(0)
      == level(root.kinds(), start) - root.bottom()
}
