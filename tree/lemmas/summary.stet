// A part of a run has the whole run's levels, shifted by the level where the part starts.

part of summary

// `part` is the tokens of `whole` that start at `offset`.
pub spec fn lies_at(whole: [Kind], part: [Kind], offset: Int) -> Bool {
  0 <= offset <= whole.size - part.size
    and every at in 0..part.size { whole[offset + at] == part[at] }
}

pub proof fn level_of_part(whole: [Kind], part: [Kind], offset: Int, gap: Int) {
  require lies_at(whole, part, offset), 0 <= gap <= part.size
  claim level(whole, offset + gap) == level(whole, offset) + level(part, gap)

  if gap > 0 { level_of_part(whole, part, offset, gap - 1) }
}

pub proof fn floor_of_part(
  whole: [Kind],
  part: [Kind],
  offset: Int,
  start: Int,
  end: Int,
  floor: Int,
) {
  require lies_at(whole, part, offset), 0 <= start, end <= part.size
  claim never_below(part, start, end, floor)
    == never_below(whole, offset + start, offset + end, level(whole, offset) + floor)
  decreases end - start + 1

  if start <= end {
    level_of_part(whole, part, offset, end)
    floor_of_part(whole, part, offset, start, end - 1, floor)
  }
}

pub proof fn summary_of_part(
  whole: [Kind],
  part: [Kind],
  offset: Int,
  start: Int,
  end: Int,
  summary: Summary,
) {
  require lies_at(whole, part, offset),
    0 <= start <= end <= part.size,
    summary.covers(part, start, end)
  claim summary.covers(whole, offset + start, offset + end)

  level_of_part(whole, part, offset, start)
  floor_of_part(whole, part, offset, start, end, level(part, start) + summary.lowest)
}
