// A flat copy of the heights around the cursor. Most of an editor's questions have their answers
// here, and need no walk down the tree.
//
// It's a gap buffer. Typing appends to the levels before the cursor. Those after it are measured
// from the cursor, so typing doesn't change them.

import masks
import ./heights { Heights, gaps }
import ./search { Place }
import ./summary { Height, Kind, kind_between, kinds_between }

// How many more tokens a window has room for when it's filled.
pub const typing_room = 127

const row_size = 32

// Each side has room for two leaves, a spare row before them, and a third leaf after them. That
// takes in the typing, and lets the levels be read in whole rows.
const side_size = row_size + 3 * gaps

pub type Window {
  // The gaps where the window starts, where the cursor is, and where the window ends.
  pub readonly start: Size = nowhere,
  pub readonly cursor: Size = nowhere,
  pub readonly end: Size = nowhere,

  // The cursor's height now, and when the window was filled. `before` is measured from the latter.
  pub readonly height: Height = 0,
  pub readonly base: Height = 0,
  before: List<i16> = [],
  after: List<i16> = [],

  // Where the cursor's gap is in `after`.
  resume: Size = 0,
}

// A closed window is after every gap.
const nowhere = 1 << 56

pub fn Window.closed() -> Window { Window {} }

pub fn Window.is_open(self) -> Bool { @cursor != nowhere }

pub fn Window.close(edit self) { (@start, @cursor, @end) = (nowhere, nowhere, nowhere) }

// Copies the heights of a gap's leaf, and of the leaves beside it that have the same parent.
pub simd fn Window.fill<T: Owned>(edit self, gap: Size, place: Place<T>) {
  @before.grow_to(side_size, 0)
  @after.grow_to(side_size, 0)
  Place { leaves, index, slot, at, .. } = place
  leaf = leaves[slot]
  origin = index.floors[slot] + leaf.heights.at(at)

  var earlier = 0, later = 0
  if slot > 0 {
    earlier = leaves[slot - 1].size()
    copy_heights(
      leaves[slot - 1].heights,
      index.floors[slot - 1] - origin,
      edit @before[row_size..],
    )
  }

  copy_heights(leaf.heights, index.floors[slot] - origin, edit @before[row_size + earlier..])
  copy_heights(leaf.heights, index.floors[slot] - origin, edit @after[row_size..])
  if slot + 1 < leaves.size {
    later = leaves[slot + 1].size()
    copy_heights(
      leaves[slot + 1].heights,
      index.floors[slot + 1] - origin,
      edit @after[row_size + leaf.values.size..],
    )
  }

  (@start, @cursor, @end) = (gap - at - earlier, gap, gap - at + leaf.size() + later)
  (@height, @base, @resume) = (place.height(), place.height(), row_size + Int(at))
}

inline fn copy_heights(heights: Heights, floor: Int, edit levels: [i16]) {
  require gaps <= levels.size, -2 * gaps <= floor <= gaps

  for row in 0..gaps / row_size {
    for lane in 0..row_size {
      gap = row * row_size + lane
      levels[gap] = i16(floor) + i16(heights.at(u8(gap)))
    }
  }
}

// Adds a token before the cursor.
pub inline fn Window.push(edit self, kind: Kind) {
  @cursor += 1
  @end += 1
  @height += kind.step
  @before[@index_before(@cursor)] = i16(@height - @base)
}

// Removes the token before the cursor, which has to be one that was pushed.
pub inline fn Window.pop(edit self) -> Kind {
  @cursor -= 1
  @end -= 1
  after = @height
  @height = @base + @before[@index_before(@cursor)]
  kind_between(@height, after)
}

inline fn Window.index_before(self, gap: Size) -> Int { row_size + (gap - @start) }

inline fn Window.index_after(self, gap: Size) -> Int { @resume + (gap - @cursor) }

pub inline fn Window.height_at(self, gap: Size) -> Int {
  if gap <= @cursor {
    @base + @before[@index_before(gap)]
  } else {
    @height + @after[@index_after(gap)]
  }
}

pub inline fn Window.kind(self, at: Size) -> Kind {
  if at < @cursor {
    kind_between(@before[@index_before(at)], @before[@index_before(at) + 1])
  } else {
    kind_between(@after[@index_after(at)], @after[@index_after(at) + 1])
  }
}

// A leaf's worth of levels from a gap on. Those past the cursor mean nothing.
pub fn Window.levels_from(self, gap: Size) -> [i16] { @before[@index_before(gap)..][..gaps] }

// Writes the kinds of as many tokens as there's room for, which all have to be before the cursor.
pub simd fn Window.write_kinds(self, start: Size, edit kinds: [Kind]) {
  kinds_between(@before[@index_before(start)..@index_before(start) + kinds.size + 1], edit kinds)
}

// Finds the first gap from `start` to the window's end that's at a height.
pub simd fn Window.first_at(self, start: Size, height: Height) -> Int? {
  if start < @cursor
      and find(@before, @index_before(start), @index_before(@cursor), height - @base)
        is some(distance) {
    return start + distance
  }

  from = max(start, @cursor)
  from + try find(@after, @index_after(from), @index_after(@end), height - @height)
}

// The mirror image of `first_at`.
pub simd fn Window.last_at(self, end: Size, height: Height) -> Int? {
  if end > @cursor
      and find_last(@after, @resume, @index_after(end), height - @height) is some(distance) {
    return end - distance
  }

  from = min(end, @cursor)
  from - try find_last(@before, row_size, @index_before(from), height - @base)
}

// The least height from gap `start` to gap `end`, including both.
pub simd fn Window.lowest(self, start: Size, end: Size) -> Int {
  var least = Int.max_value()
  if start <= @cursor {
    least = @base + lowest(@before, @index_before(start), @index_before(min(end, @cursor)))
  }

  if end > @cursor {
    least =
      min(least, @height + lowest(@after, @index_after(max(start, @cursor)), @index_after(end)))
  }

  least
}

// Returns how far after `first` a level is, if it's there by `last`.
inline fn find(levels: [i16], first: Int, last: Int, level: Int) -> Int? {
  wanted = try i16.of(level)
  for at in first..last + 1 by row_size {
    hits = matches(levels[at..at + row_size], wanted)
    if hits != 0 {
      found = at + hits.trailing_zeros()
      return if found <= last { found - first } else { none }
    }
  }

  none
}

// Returns how far before `last` a level is, if it's there by `first`.
inline fn find_last(levels: [i16], first: Int, last: Int, level: Int) -> Int? {
  wanted = try i16.of(level)
  var at = last
  while at >= first {
    hits = matches(levels[at + 1 - row_size..at + 1], wanted)
    if hits != 0 {
      found = at - hits.leading_zeros()
      return if found >= first { last - found } else { none }
    }

    at -= row_size
  }

  none
}

inline fn matches(row: [i16], wanted: i16) -> u32 {
  require row.size == row_size

  masks.bitmask_x32(lane => row[lane] == wanted)
}

inline fn lowest(levels: [i16], first: Int, last: Int) -> i16 {
  var lows = [i16.max_value(); row_size]
  for at in first..last + 1 by row_size {
    row = levels[at..at + row_size]
    left = i16(last - at)
    for lane in 0..row_size {
      lows[lane] = min(lows[lane], if i16(lane) <= left { row[lane] } else { i16.max_value() })
    }
  }

  var least = i16.max_value()
  for lane in 0..row_size { least = min(least, lows[lane]) }
  least
}
