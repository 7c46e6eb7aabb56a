// What a search of one child shows about its parent's levels.

part of search

proof fn outcome_after_in_part(
  whole: [Kind],
  part: [Kind],
  offset: Int,
  gap: Int,
  drop: Int,
  outcome: Outcome,
) {
  require lies_at(whole, part, offset), 0 <= gap <= part.size, outcome.is_after(part, gap, drop)

  spec target = level(whole, offset + gap) - drop
  claim match outcome {
    :found(at) => level(whole, offset + at + 1) == target
      and never_below(whole, offset + gap, offset + at, target + 1)
    :missed(left) =>
      has_to_drop(whole, offset + gap, offset + part.size, target, offset + part.size, left)
  }

  end = if outcome is :found(at) { at } else { part.size }
  level_of_part(whole, part, offset, gap)
  floor_of_part(whole, part, offset, gap, end, level(part, gap) - drop + 1)
}

proof fn outcome_before_in_part(
  whole: [Kind],
  part: [Kind],
  offset: Int,
  gap: Int,
  drop: Int,
  outcome: Outcome,
) {
  require lies_at(whole, part, offset), 0 <= gap <= part.size, outcome.is_before(part, gap, drop)

  spec target = level(whole, offset + gap) - drop
  claim match outcome {
    :found(at) => level(whole, offset + at) == target
      and never_below(whole, offset + at + 1, offset + gap, target + 1)
    :missed(left) => has_to_drop(whole, offset, offset + gap, target, offset, left)
  }

  start = if outcome is :found(at) { at + 1 } else { 0 }
  level_of_part(whole, part, offset, gap)
  floor_of_part(whole, part, offset, start, gap, level(part, gap) - drop + 1)
}
