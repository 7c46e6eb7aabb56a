// A part of a run has the whole run's levels, shifted by the level where the part starts.

part of summary

// `part` is the tokens of `whole` that start at `offset`.
pub spec fn lies_at(whole: [Kind], part: [Kind], offset: Int) -> Bool {
  0 <= offset <= whole.size - part.size
    and every at in 0..part.size { whole[offset + at] == part[at] }
}

pub proof fn level_of_part(whole: [Kind], part: [Kind], offset: Int, gap: Int) {
  require lies_at(whole, part, offset), 0 <= gap <= part.size
  claim level(whole, offset + gap) == level(whole, offset) + level(part, gap)

  if gap > 0 { level_of_part(whole, part, offset, gap - 1) }
}

pub proof fn floor_of_part(
  whole: [Kind],
  part: [Kind],
  offset: Int,
  start: Int,
  end: Int,
  floor: Int,
) {
  require lies_at(whole, part, offset), 0 <= start, end <= part.size
  claim never_below(part, start, end, floor)
    == never_below(whole, offset + start, offset + end, level(whole, offset) + floor)
  decreases end - start + 1

  if start <= end {
    level_of_part(whole, part, offset, end)
    floor_of_part(whole, part, offset, start, end - 1, floor)
  }
}

pub proof fn summary_of_part(
  whole: [Kind],
  part: [Kind],
  offset: Int,
  start: Int,
  end: Int,
  summary: Summary,
) {
  require lies_at(whole, part, offset),
    0 <= start <= end <= part.size,
    summary.covers(part, start, end)
  claim summary.covers(whole, offset + start, offset + end)

  level_of_part(whole, part, offset, start)
  floor_of_part(whole, part, offset, start, end, level(part, start) + summary.lowest)
}

pub proof fn levels_are_near(kinds: [Kind], start: Int, end: Int) {
  require 0 <= start <= end <= kinds.size
  claim start - end <= level(kinds, end) - level(kinds, start) <= end - start
  decreases end - start

  if start < end { levels_are_near(kinds, start, end - 1) }
}

pub proof fn true_summary_is_possible(summary: Summary, kinds: [Kind]) {
  require summary.describes(kinds)
  claim summary.is_possible()
}

// The level moves a step at a time, so it can't get below a target without being at it.
pub proof fn stays_above(kinds: [Kind], start: Int, end: Int, target: Int) {
  require 0 <= start, end <= kinds.size
  require start > end or level(kinds, start) >= target or level(kinds, end) >= target
  require every gap in start..=end { level(kinds, gap) != target }
  claim never_below(kinds, start, end, target + 1)
  decreases end - start + 1

  if start < end {
    if level(kinds, start) >= target {
      stays_above(kinds, start + 1, end, target)
    } else {
      stays_above(kinds, start, end - 1, target)
    }
  }
}

// Moves a gap that may be missing.
pub spec fn shifted(gap: Int?, offset: Int) -> Int? {
  if gap is some(at) { at + offset } else { none }
}

pub proof fn lowest_of_part(
  whole: [Kind],
  part: [Kind],
  offset: Int,
  start: Int,
  end: Int,
  floor: Int,
) {
  require lies_at(whole, part, offset), 0 <= start, end <= part.size
  claim is_lowest(part, start, end, floor)
    == is_lowest(whole, offset + start, offset + end, level(whole, offset) + floor)

  floor_of_part(whole, part, offset, start, end, floor)
  floor_of_part(whole, part, offset, start, end, floor + 1)
}

pub proof fn first_of_part(
  whole: [Kind],
  part: [Kind],
  offset: Int,
  start: Int,
  target: Int,
  found: Int?,
) {
  require lies_at(whole, part, offset), 0 <= start
  claim is_first_at(part, start, part.size, target, found) == is_first_at(
    whole,
    offset + start,
    offset + part.size,
    level(whole, offset) + target,
    shifted(found, offset),
  )

  if found is some(gap) {
    if 0 <= gap <= part.size {
      level_of_part(whole, part, offset, gap)
      floor_of_part(whole, part, offset, start, gap - 1, target + 1)
    }
  } else {
    floor_of_part(whole, part, offset, start, part.size, target + 1)
  }
}

pub proof fn last_of_part(
  whole: [Kind],
  part: [Kind],
  offset: Int,
  end: Int,
  target: Int,
  found: Int?,
) {
  require lies_at(whole, part, offset), end <= part.size
  claim is_last_at(part, 0, end, target, found) == is_last_at(
    whole,
    offset,
    offset + end,
    level(whole, offset) + target,
    shifted(found, offset),
  )

  if found is some(gap) {
    if 0 <= gap <= part.size {
      level_of_part(whole, part, offset, gap)
      floor_of_part(whole, part, offset, gap + 1, end, target + 1)
    }
  } else {
    floor_of_part(whole, part, offset, 0, end, target + 1)
  }
}

// `whole` has `count` more tokens than `rest`, at one gap. That moves the later levels all alike.
pub proof fn levels_around(whole: [Kind], rest: [Kind], at: Int, count: Int) {
  require 0 <= at <= rest.size, count >= 0, whole.size == rest.size + count
  require rest == whole[..at] + whole[at + count..]

  spec net = level(whole, at + count) - level(whole, at)
  claim every gap in 0..=at { level(whole, gap) == level(rest, gap) }

  claim every gap in at..=rest.size { level(whole, gap + count) == level(rest, gap) + net }

  claim every gap in at + count..=whole.size { level(whole, gap) == level(rest, gap - count) + net }
}

// The same, for a floor under the later levels.
pub proof fn floor_around(
  whole: [Kind],
  rest: [Kind],
  at: Int,
  count: Int,
  start: Int,
  end: Int,
  floor: Int,
) {
  require 0 <= at <= rest.size, count >= 0, whole.size == rest.size + count
  require rest == whole[..at] + whole[at + count..], at <= start, end <= rest.size

  spec net = level(whole, at + count) - level(whole, at)
  claim never_below(rest, start, end, floor)
    == never_below(whole, start + count, end + count, floor + net)

  decreases end - start + 1

  levels_around(whole, rest, at, count)
  if start <= end { floor_around(whole, rest, at, count, start, end - 1, floor) }
}
