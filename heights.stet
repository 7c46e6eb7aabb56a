// The nesting of up to 255 tokens, in a form that vector instructions can search at once.
//
// A gap's *height* is its level above the run's lowest gap. It can't exceed the number of tokens,
// so it fits in a byte. A token's kind isn't stored, since it's the step between two heights.
//
// The loops go over rows of 64 bytes, and choose with `&` and `if` in place of skipping work. That
// lets the compiler turn each into a few instructions with no branch.

part lemmas/heights

import masks
import ./summary { Kind, Summary, kind_between, kinds_between, level }

pub const capacity = 255

pub const gaps = capacity + 1
const row_size = 64
const rows = gaps / row_size

// This fills the bytes after the last gap. A search is for something lower than where it starts, so
// it never stops at one.
const unused: u8 = 255

// It doesn't know how many tokens there are, so that it fills exactly four cache lines.
pub type Heights { of_gap: [u8; gaps] }

// Room for the levels of a run's gaps, measured from anywhere.
pub type Levels = [i16; gaps]

// Takes the levels of gaps 0 to `size`, and ignores the others.
internal simd fn Heights.of(size: u8, levels: [i16]) -> Heights {
  require levels.size == gaps
  proved require are_small(levels)
  proved require every at in 0..Int(size) { -1 <= levels[at + 1] - levels[at] <= 1 }
  claim result.is_sound(size)
  claim every at in 0..Int(size) { result.kinds(size)[at].step == levels[at + 1] - levels[at] }

  last = i16(size)
  var lowest = i16.max_value(), of_gap = [unused; gaps]
  for gap in 0..gaps {
    invariant every done in 0..min(gap, last + 1) { lowest <= levels[done] }
    invariant if gap == 0 {
      lowest == i16.max_value()
    } else {
      any done in 0..min(gap, last + 1) { lowest == levels[done] }
    }

    here = levels[gap]
    lowest = min(lowest, if i16(gap) <= last { here } else { i16.max_value() })
  }

  for gap in 0..gaps {
    height = levels[gap] - lowest
    of_gap[gap] = u8(if i16(gap) <= last { height } else { i16(unused) })
  }

  Heights { of_gap }
}

pub fn Heights.of_kinds(kinds: [Kind]) -> Heights {
  require kinds.size <= capacity
  claim result.is_sound(kinds.size) and result.kinds(kinds.size) == kinds

  var levels: Levels = [0; gaps]
  for at, kind in kinds {
    invariant every gap in 0..gaps { -at <= levels[gap] <= at }
    invariant every done in 0..at { levels[done + 1] - levels[done] == kinds[done].step }

    levels[at + 1] = levels[at] + i16(kind.step)
  }

  Heights.of(u8(kinds.size), levels)
}

const no_heights = Heights.of_kinds([])
const heights_of_one = Kind.all.map(kind => Heights.of_kinds([kind]))

pub inline fn Heights.empty() -> Heights {
  claim result.is_sound(0)

  no_heights
}

pub inline fn Heights.of_one(kind: Kind) -> Heights {
  claim result.is_sound(1) and result.kinds(1) == [kind] by { cases kind }

  heights_of_one[Int(kind)]
}

pub fn Heights.at(self, gap: u8) -> u8 { @of_gap[gap] }

// Release trick: inline helper.
internal inline fn Heights.kind(self, at: u8) -> Kind {
  proved require at < capacity and -1 <= @height(at + 1) - @height(at) <= 1
  claim result == @kind_at(at)

  kind_between(@of_gap[at], @of_gap[at + 1])
}

// Writes every token's kind at once. What's written after the last means nothing.
pub simd fn Heights.write_kinds(self, edit kinds: [Kind; capacity]) {
  claim every at in 0..capacity { kinds[at] == @kind_at(at) }

  // These two overlap by a token, so that each is a whole number of vectors.
  kinds_between(@of_gap[..=gaps / 2], edit kinds[..gaps / 2])
  kinds_between(@of_gap[gaps / 2 - 1..], edit kinds[gaps / 2 - 1..])
}

pub fn Heights.summary(self, size: u8) -> Summary {
  claim result.size == size and result.lowest == -@height(0)
  claim result.net == @height(size) - @height(0)

  Summary { size, net: Int(@at(size)) - @at(0), lowest: -Int(@at(0)) }
}

// The least height from gap `start` to gap `end`, including both.
// Release trick: claim if.
internal inline fn Heights.lowest(self, start: u8, end: u8) -> u8 {
  claim every gap in Int(start)..=Int(end) { result <= @height(gap) }
  claim if start <= end {
    any gap in Int(start)..=Int(end) { result == @height(gap) }
  }

  var lows = [unused; row_size]
  for row in 0..rows {
    invariant every lane in 0..row_size { lows[lane] == @lane_low(start, end, lane, row) }

    for lane in 0..row_size {
      gap = u8(row * row_size + lane)
      lows[lane] =
        min(lows[lane], if (start <= gap) & (gap <= end) { @of_gap[gap] } else { unused })
    }
  }

  var lowest = unused
  for lane in 0..row_size {
    invariant every done in 0..lane { lowest <= lows[done] }
    invariant lowest == unused or any done in 0..lane { lowest == lows[done] }

    lowest = min(lowest, lows[lane])
  }

  prove every gap in Int(start)..=Int(end) { lowest <= @height(gap) } by {
    prove lowest <= lows[gap % row_size]
  }

  lowest
}

// Finds the first gap from `start` on that's at a height, which is below `start`'s own.
pub inline fn Heights.first_at(self, start: u8, height: u8) -> Int? {
  claim if result is some(gap) { start <= gap < gaps and @height(gap) == height }
  claim every gap in Int(start)..(result else gaps) { @height(gap) != height }

  var first = gaps
  for row in reverse 0..rows {
    invariant every gap in max(Int(start), row * row_size)..first { @height(gap) != height }

    hits = masks.bitmask_x64(lane => {
      gap = u8(row * row_size + lane)
      (@of_gap[gap] == height) & (gap >= start)
    })

    found = row * row_size + hits.trailing_zeros()
    first = if hits == 0 { first } else { found }
  }

  if first < gaps { first } else { none }
}

// The mirror image of `first_at`.
pub inline fn Heights.last_at(self, end: u8, height: u8) -> Int? {
  claim if result is some(gap) { 0 <= gap <= end and @height(gap) == height }
  claim every gap in (result else -1) + 1..=Int(end) { @height(gap) != height }

  var last = -1
  for row in 0..rows {
    invariant every gap in last + 1..min(end + 1, row * row_size) { @height(gap) != height }

    hits = masks.bitmask_x64(lane => {
      gap = u8(row * row_size + lane)
      (@of_gap[gap] == height) & (gap <= end)
    })

    proof highest_bit(hits)
    found = row * row_size + row_size - 1 - hits.leading_zeros()
    last = if hits == 0 { last } else { found }
  }

  if last >= 0 { last } else { none }
}

// Inserts a run of `count` tokens into one of `size`.
internal simd fn Heights.insert(edit self, size: u8, at: u8, more: Heights, count: u8) {
  require at <= size, Int(size) + count <= capacity
  spec before = (old self).kinds(size)
  proved require @is_sound(size), more.is_sound(count)
  claim @is_sound(size + count)
  claim @kinds(size + count) == before[..at] + more.kinds(count) + before[at..]

  // These are the lowest gaps of the new tokens and of the whole, by the old heights.
  added = more.summary(count)
  floor = @at(at) + added.lowest
  lowest = min(min(Int(@lowest(0, at)), floor), @lowest(at, size) + added.net)

  spec was = self
  proof was.stays_near(size, at)
  proof more.is_low(count)
  end = at + count
  @of_gap.copy_items(at, end, Int(size - at) + 1)
  @of_gap[Int(at) + 1..Int(end) + 1].copy_from(more.of_gap[1..Int(count) + 1])

  @raise(size + count, at, end, [-lowest, floor - lowest, added.net - lowest])
  proof was.insertion_is_sound(size, at, more, count, lowest, self)
}

// Removes the tokens from `start` up to `end`, out of `size`.
internal simd fn Heights.remove(edit self, size: u8, start: u8, end: u8) {
  require start <= end <= size
  spec before = (old self).kinds(size)
  proved require @is_sound(size)
  claim @is_sound(size - (end - start))
  claim @kinds(size - (end - start)) == before[..start] + before[end..]

  net = Int(@at(end)) - @at(start)
  lowest = min(Int(@lowest(0, start)), @lowest(end, size) - net)
  spec was = self
  proof was.stays_near(size, start)
  proof was.stays_near(size, end)
  @of_gap.copy_items(Int(end) + 1, Int(start) + 1, size - end)

  @raise(size - (end - start), start, start, [-lowest, 0, -net - lowest])
  proof was.removal_is_sound(size, start, end, lowest, self)
}

// Adds one change to the gaps as far as `start`, another to those as far as `end`, and a third to
// those as far as `size`. The rest become unused.
inline fn Heights.raise(edit self, size: u8, start: u8, end: u8, changes: [Int; 3]) {
  proved require every change in changes { -255 <= change <= 255 }
  proved require every gap in 0..=Int(size) {
    0 <= @height(gap) + change_at(gap, start, end, changes) <= 255
  }

  claim @is_raised_until(old self, size, start, end, changes, gaps)

  (front_up, front_down) = up_and_down(changes[0])
  (middle_up, middle_down) = up_and_down(changes[1])
  (back_up, back_down) = up_and_down(changes[2])
  for row in 0..rows {
    invariant @is_raised_until(old self, size, start, end, changes, row * row_size)

    for lane in 0..row_size {
      gap = u8(row * row_size + lane)
      up = if gap <= start { front_up } else if gap <= end { middle_up } else { back_up }
      down = if gap <= start { front_down } else if gap <= end { middle_down } else { back_down }
      @of_gap[gap] = if gap <= size { @of_gap[gap] + up - down } else { unused }
    }
  }
}

// A byte can't hold a change of either sign, so one is a rise and a fall, of which one is 0.
inline fn up_and_down(change: Int) -> (u8, u8) { (u8(max(change, 0)), u8(max(-change, 0))) }

pub spec fn Heights.height(self, gap: Int) -> Int {
  claim 0 <= result <= 255

  if 0 <= gap < gaps { @of_gap[gap] } else { unused }
}

pub spec fn Heights.kind_at(self, at: Int) -> Kind {
  if @height(at + 1) > @height(at) {
    :opener
  } else if @height(at + 1) < @height(at) {
    :closer
  } else {
    :plain
  }
}

pub spec fn Heights.kinds(self, size: Int) -> [Kind] { range_list(0, size).map(at => @kind_at(at)) }

// Some run of `size` tokens has these heights.
pub spec fn Heights.is_sound(self, size: Int) -> Bool {
  opaque
  0 <= size <= capacity
    and (any gap in 0..=size { @height(gap) == 0 })
    and (every at in 0..size { -1 <= @height(at + 1) - @height(at) <= 1 })
    and (every gap in size + 1..gaps { @height(gap) == unused })
}

// Any two of these can be subtracted, even those that mean nothing.
pub spec fn are_small(levels: [i16]) -> Bool {
  every each in levels { -1024 <= each <= 1024 }
}
