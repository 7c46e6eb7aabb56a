// A flat copy of the heights around the cursor. Most of an editor's questions have their answers
// here, and need no walk down the tree.
//
// It's a gap buffer. Typing appends to the levels before the cursor. Those after it are measured
// from the cursor, so typing doesn't change them.

part lemmas/window

import masks
import ./heights { Heights, are_small, gaps }
import ./measure { Measure }
import ./node { Branch }
import ./search { Location }
import ./summary {
  Height, Kind, is_first_at, is_last_at, is_lowest, kind_between, kinds_between, level,
  levels_around, max_size, stays_above,
}

// How many more tokens a window has room for when it's filled.
pub const typing_room = 127

// The most tokens that a window has on either side of its cursor when it's filled.
pub const reach = 2 * heights.capacity

const row_size = 32

// Each side has room for two leaves, a spare row before them, and a third leaf after them. That
// takes in the typing, and lets the levels be read in whole rows.
const side_size = row_size + 3 * gaps

pub type Window {
  // The gaps where the window starts, where the cursor is, and where the window ends.
  pub readonly start: Size = nowhere,
  pub readonly cursor: Size = nowhere,
  pub readonly end: Size = nowhere,

  // The cursor's height now, and when the window was filled. `before` is measured from the latter.
  pub readonly height: Height = 0,
  pub readonly base: Height = 0,
  before: List<i16> = [],
  after: List<i16> = [],

  // Where the cursor's gap is in `after`.
  resume: Size = 0,

  // The whole sequence that the window looks onto.
  pub readonly kinds: ProofOnly<List<Kind>> = proof_only([]),
}
  claim @before.size <= side_size and @after.size <= side_size and are_small(@before)
  claim if @cursor == nowhere { @start == nowhere and @end == nowhere } else { @is_true_copy() }

// A closed window is after every gap.
const nowhere = 1 << 56

pub fn Window.closed() -> Window { Window {} }

pub fn Window.is_closed(self) -> Bool { @cursor == nowhere }

pub fn Window.close(edit self) { (@start, @cursor, @end) = (nowhere, nowhere, nowhere) }

// Copies the heights of a gap's leaf, and of the leaves beside it that have the same parent.
internal simd fn Window.fill<T: Owned, M: Measure<T>>(
  edit self,
  gap: Size,
  location: Location<T>,
  root: ProofOnly<Branch<T, M>>,
) {
  proved require location.is_at(root, gap), root.children.fit()
  claim @kinds == root.kinds() and @cursor == gap <= @start + reach and @is_open()
  claim @height == @base == level(@kinds, gap) - root.bottom()

  proof root.summary_is_true()
  @before.grow_to(side_size, 0)
  @after.grow_to(side_size, 0)
  Location { leaves, index, slot, at, .. } = location
  leaf = leaves[slot]
  origin = index.floors[slot] + leaf.heights.at(at)
  spec kinds = root.kinds()
  spec first = gap - at
  proof location.leaf_has_levels(root, slot, first)

  var earlier = 0, later = 0
  if slot > 0 {
    earlier = leaves[slot - 1].size()
    proof location.leaf_has_levels(root, slot - 1, first - earlier)
    copy_heights(leaves[slot - 1].heights, index.floors[slot - 1] - origin, edit @before, row_size)
  }

  copy_heights(leaf.heights, index.floors[slot] - origin, edit @before, row_size + earlier)
  copy_heights(leaf.heights, index.floors[slot] - origin, edit @after, row_size)
  if slot + 1 < leaves.size {
    later = leaves[slot + 1].size()
    proof location.leaf_has_levels(root, slot + 1, first + leaf.values.size)
    copy_heights(
      leaves[slot + 1].heights,
      index.floors[slot + 1] - origin,
      edit @after,
      row_size + leaf.values.size,
    )
  }

  (@start, @cursor, @end) = (gap - at - earlier, gap, gap - at + leaf.size() + later)
  (@height, @base, @resume) = (location.height(), location.height(), row_size + Int(at))
  @kinds = proof_only(kinds)
}

// Writes a leaf's worth of levels, from `first` on.
inline fn copy_heights(heights: Heights, floor: Int, edit side: [i16], first: Int) {
  require 0 <= first <= side.size - gaps, -2 * gaps <= floor <= gaps
  claim every at in 0..side.size {
    side[at]
      == if first <= at < first + gaps {
        floor + heights.height(at - first)
      } else {
        (old side)[at]
      }
  }

  claim if are_small(old side) { are_small(side) }

  for row in 0..gaps / row_size {
    for lane in 0..row_size {
      gap = row * row_size + lane
      side[first + gap] = i16(floor) + i16(heights.at(u8(gap)))
    }
  }
}

// Adds a token before the cursor.
internal inline fn Window.push(edit self, kind: Kind) {
  proved require @is_open(), @cursor - @start < reach + typing_room, @kinds.size < max_size
  proved require (@height - @base).abs() <= typing_room
  claim @kinds == (old @kinds)[..old @cursor] + [kind] + (old @kinds)[old @cursor..]
  claim @start == old @start and @cursor == old @cursor + 1 and @base == old @base
  claim @height == old @height + kind.step

  spec was = self
  at = @index_before(@cursor) + 1
  @kinds = proof_only(@kinds[..@cursor] + [kind] + @kinds[@cursor..])
  (@cursor, @end) = (@cursor + 1, @end + 1)
  @height += kind.step
  @before[at] = i16(@height - @base)
  proof levels_around(@kinds, was.kinds, was.cursor, 1)
}

// Removes the token before the cursor, which has to be one that was pushed.
internal inline fn Window.pop(edit self) -> Kind {
  proved require @start < @cursor
  claim @kinds == (old @kinds).without(@cursor) and result == (old @kinds)[@cursor]
  claim @start == old @start and @cursor == old @cursor - 1 and @base == old @base
  claim @height == old @height - result.step

  at = @index_before(@cursor) - 1
  @cursor -= 1
  @end -= 1
  after = @height
  @height = @base + @before[at]
  @kinds = proof_only(@kinds.without(@cursor))
  kind_between(@height, after)
}

inline fn Window.index_before(self, gap: Size) -> Int { row_size + (gap - @start) }

inline fn Window.index_after(self, gap: Size) -> Int { @resume + (gap - @cursor) }

internal inline fn Window.height_at(self, gap: Size) -> Int {
  proved require @is_open(), @start <= gap <= @end
  claim result == level(@kinds, gap) - @bottom()

  if gap <= @cursor {
    @base + @before[@index_before(gap)]
  } else {
    @height + @after[@index_after(gap)]
  }
}

// Release trick: inline helper.
internal inline fn Window.kind(self, at: Size) -> Kind {
  proved require @start <= at < @end
  claim result == @kinds[at]

  if at < @cursor {
    kind_between(@before[@index_before(at)], @before[@index_before(at) + 1])
  } else {
    kind_between(@after[@index_after(at)], @after[@index_after(at) + 1])
  }
}

// A leaf's worth of levels from a gap on. Those past the cursor mean nothing.
internal fn Window.levels_from(self, gap: Size) -> [i16] {
  proved require @is_open(), @start <= gap <= @start + reach
  claim result.size == gaps and are_small(result)
  claim every at in 0..min(@cursor - gap, gaps - 1) {
    result[at + 1] - result[at] == @kinds[gap + at].step
  }

  @before[@index_before(gap)..][..gaps]
}

// Writes the kinds of as many tokens as there's room for, which all have to be before the cursor.
internal simd fn Window.write_kinds(self, start: Size, edit kinds: [Kind]) {
  proved require @is_open(), @start <= start <= @cursor - kinds.size
  claim kinds == @kinds[start..start + kinds.size]

  kinds_between(@before[@index_before(start)..@index_before(start) + kinds.size + 1], edit kinds)
}

// Finds the first gap from `start` to the window's end that's at a height, below `start`'s own.
internal simd fn Window.first_at(self, start: Size, height: Height) -> Int? {
  spec target = @bottom() + height
  proved require @is_open(), @start <= start <= @end, target < level(@kinds, start)
  claim is_first_at(@kinds, start, @end, target, result)

  if start < @cursor
      and find(@before, @index_before(start), @index_before(@cursor), height - @base)
        is some(distance) {
    return start + distance
  }

  from = max(start, @cursor)
  from + try find(@after, @index_after(from), @index_after(@end), height - @height)
}

// The mirror image of `first_at`.
internal simd fn Window.last_at(self, end: Size, height: Height) -> Int? {
  spec target = @bottom() + height
  proved require @is_open(), @start <= end <= @end, target < level(@kinds, end)
  claim is_last_at(@kinds, @start, end, target, result) by {
    stays_above(@kinds, (result else @start - 1) + 1, end, target)
  }

  if end > @cursor
      and find_last(@after, @resume, @index_after(end), height - @height) is some(distance) {
    return end - distance
  }

  from = min(end, @cursor)
  from - try find_last(@before, row_size, @index_before(from), height - @base)
}

// The least height from gap `start` to gap `end`, including both.
internal simd fn Window.lowest(self, start: Size, end: Size) -> Int {
  proved require @is_open(), @start <= start <= end <= @end
  claim is_lowest(@kinds, start, end, @bottom() + result)

  var least = Int.max_value()
  if start <= @cursor {
    least = @base + lowest(@before, @index_before(start), @index_before(min(end, @cursor)))
  }

  if end > @cursor {
    least =
      min(least, @height + lowest(@after, @index_after(max(start, @cursor)), @index_after(end)))
  }

  least
}

// Returns how far after `first` a level is, if it's there by `last`.
inline fn find(levels: [i16], first: Int, last: Int, sought: Int) -> Int? {
  proved require 0 <= first <= last <= levels.size - row_size
  claim if result is some(distance) {
    0 <= distance <= last - first and levels[first + distance] == sought
  }

  claim every at in first..first + (result else last + 1 - first) { levels[at] != sought }

  wanted = try i16.of(sought)
  var at = first
  while at <= last {
    decreases last + row_size - at

    hits = matches(levels, at, wanted)
    if hits != 0 {
      found = at + hits.trailing_zeros()
      return if found <= last { found - first } else { none }
    }

    at += row_size
  }

  none
}

// Returns how far before `last` a level is, if it's there by `first`.
inline fn find_last(levels: [i16], first: Int, last: Int, sought: Int) -> Int? {
  proved require row_size <= first <= last < levels.size
  claim if result is some(distance) {
    0 <= distance <= last - first and levels[last - distance] == sought
  }

  claim every at in last + 1 - (result else last + 1 - first)..=last { levels[at] != sought }

  wanted = try i16.of(sought)
  var at = last
  while at >= first {
    invariant 0 <= at <= last and every done in at + 1..=last { levels[done] != sought }
    decreases at

    hits = matches(levels, at + 1 - row_size, wanted)
    if hits != 0 {
      proof highest_bit(hits)
      found = at - hits.leading_zeros()
      return if found >= first { last - found } else { none }
    }

    at -= row_size
  }

  none
}

// Has a bit for each level in the row that starts at `first`.
inline fn matches(levels: [i16], first: Int, wanted: i16) -> u32 {
  require 0 <= first <= levels.size - row_size
  claim every at in first..first + row_size {
    has_bit(result, at - first) == (levels[at] == wanted)
  }

  row = levels[first..first + row_size]
  masks.bitmask_x32(lane => row[lane] == wanted)
}

inline fn lowest(levels: [i16], first: Int, last: Int) -> i16 {
  proved require 0 <= first <= last <= levels.size - row_size, levels.size <= side_size
  claim every at in first..=last { result <= levels[at] }
  claim any at in first..=last { result == levels[at] }

  var lows = [i16.max_value(); row_size], at = first
  while at <= last {
    invariant first <= at and (at - first) % row_size == 0
    invariant are_lows(lows, levels, first, min(at, last + 1))
    decreases last + row_size - at

    row = levels[at..at + row_size]
    left = i16(last - at)
    for lane in 0..row_size {
      lows[lane] = min(lows[lane], if i16(lane) <= left { row[lane] } else { i16.max_value() })
    }

    at += row_size
  }

  var least = i16.max_value()
  for lane in 0..row_size {
    invariant every done in 0..lane { least <= lows[done] }
    invariant least == i16.max_value() or any done in 0..lane { least == lows[done] }

    least = min(least, lows[lane])
  }

  least
}

// Release trick: spec only. This is the opposite of `is_closed`.
pub spec fn Window.is_open(self) -> Bool { @cursor != nowhere }

// The level that the window's heights are measured from.
pub spec fn Window.bottom(self) -> Int { level(@kinds, @cursor) - @height }

// Each side has the levels of its gaps, and room to spare.
spec fn Window.is_true_copy(self) -> Bool {
  @before.size == @after.size == side_size
    and @start <= @cursor <= @end <= @kinds.size <= max_size
    and @cursor - @start <= reach + typing_room
    and row_size <= @resume <= row_size + reach - (@end - @cursor)
    and @base.abs() <= 4 * max_size
    and copies(@before, row_size - @start, @kinds, @start, @cursor, -@bottom() - @base)
    and copies(@after, @resume - @cursor, @kinds, @cursor, @end, -level(@kinds, @cursor))
}

// The levels from gap `start` to gap `end` are in a side, moved along by `offset` and up by `rise`.
spec fn copies(side: [i16], offset: Int, kinds: [Kind], start: Int, end: Int, rise: Int) -> Bool {
  0 <= offset + start
    and offset + end < side.size
    and every gap in start..=end { side[offset + gap] == level(kinds, gap) + rise }
}
