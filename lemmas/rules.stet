// Translates the rules, which speak of a stack, into the levels that the tree searches by.

part of rules

pub proof fn depth_by_levels(kinds: [Kind], gap: Int) {
  require 0 <= gap <= kinds.size
  claim is_lowest(kinds, 0, gap, level(kinds, gap) - stack(kinds, gap).size)

  if gap > 0 { depth_by_levels(kinds, gap - 1) }
}

// An opener is on the stack while the level stays above its own.
proof fn stack_by_levels(kinds: [Kind], gap: Int, index: Int) {
  require 0 <= gap <= kinds.size, 0 <= index < stack(kinds, gap).size

  spec opener = stack(kinds, gap)[index]
  claim 0 <= opener < gap
  claim level(kinds, opener) == level(kinds, gap) - stack(kinds, gap).size + index
  claim never_below(kinds, opener + 1, gap, level(kinds, opener) + 1)

  if index < stack(kinds, gap - 1).size { stack_by_levels(kinds, gap - 1, index) }
}

// The level rises after the opener, and first comes back after the closer.
pub spec fn is_arch(kinds: [Kind], opener: Int, closer: Int) -> Bool {
  0 <= opener < closer < kinds.size
    and level(kinds, closer + 1) == level(kinds, opener)
    and never_below(kinds, opener + 1, closer, level(kinds, opener) + 1)
}

pub proof fn pair_by_levels(kinds: [Kind], opener: Int, closer: Int) {
  about is_pair(kinds, opener, closer)
  claim is_pair(kinds, opener, closer) == is_arch(kinds, opener, closer)
  claim if is_pair(kinds, opener, closer) { kinds[opener] == :opener and kinds[closer] == :closer }

  if 0 <= closer < kinds.size {
    depth = stack(kinds, closer).size
    depth_by_levels(kinds, closer)
    if depth > 0 { stack_by_levels(kinds, closer, depth - 1) }
  }
}

// Returns the token that first takes the level from `start` down to `target`, which it's known to
// reach by `end`.
spec fn first_drop(kinds: [Kind], start: Int, end: Int, target: Int) -> Int {
  decreases end - start
  claim if 0 <= start
      and end <= kinds.size
      and level(kinds, start) > target
      and not never_below(kinds, start, end, target + 1) {
    start <= result < end
      and level(kinds, result + 1) == target
      and never_below(kinds, start, result, target + 1)
  }

  if start >= end or level(kinds, start + 1) <= target {
    start
  } else {
    first_drop(kinds, start + 1, end, target)
  }
}

// The mirror image, going back from `end`.
spec fn last_rise(kinds: [Kind], start: Int, end: Int, target: Int) -> Int {
  decreases end - start
  claim if 0 <= start
      and end <= kinds.size
      and level(kinds, end) > target
      and not never_below(kinds, start, end, target + 1) {
    start <= result < end
      and level(kinds, result) == target
      and never_below(kinds, result + 1, end, target + 1)
  }

  if start >= end or level(kinds, end - 1) <= target {
    end - 1
  } else {
    last_rise(kinds, start, end - 1, target)
  }
}

// A bracket has a partner in a span if the level gets back down on its inner side.
proof fn partner_by_levels(kinds: [Kind], at: Int, start: Int, end: Int) {
  require 0 <= start <= at < end <= kinds.size
  claim has_partner_in(kinds, at, start, end) == match kinds[at] {
    :opener => not never_below(kinds, at + 1, end, level(kinds, at + 1))
    :closer => not never_below(kinds, start, at, level(kinds, at))
    :plain => false
  }

  if kinds[at] == :closer and not never_below(kinds, start, at, level(kinds, at)) {
    prove are_partners(kinds, at, last_rise(kinds, start, at, level(kinds, at + 1)))
  }
}

// The token takes the level lower than it has ever been.
spec fn is_stray(kinds: [Kind], at: Int) -> Bool {
  0 <= at < kinds.size
    and level(kinds, at + 1) == level(kinds, at) - 1
    and never_below(kinds, 0, at, level(kinds, at))
}

// The token raises the level for good.
spec fn is_unclosed(kinds: [Kind], at: Int) -> Bool {
  0 <= at < kinds.size
    and level(kinds, at + 1) == level(kinds, at) + 1
    and never_below(kinds, at + 1, kinds.size, level(kinds, at + 1))
}

pub proof fn unmatched_by_levels(kinds: [Kind], at: Int) {
  about is_unmatched(kinds, at)
  claim is_unmatched(kinds, at) == (is_stray(kinds, at) or is_unclosed(kinds, at))

  if 0 <= at < kinds.size { partner_by_levels(kinds, at, 0, kinds.size) }
}

// Each stray closer lowers the least level so far by one.
proof fn strays_are_counted(kinds: [Kind], end: Int) {
  require 0 <= end <= kinds.size
  claim range_list(0, end).count(at => is_stray(kinds, at)) == -least_level(kinds, 0, end)

  if end > 0 { strays_are_counted(kinds, end - 1) }
}

proof fn unclosed_are_counted(kinds: [Kind], start: Int) {
  require 0 <= start <= kinds.size
  claim range_list(start, kinds.size).count(at => is_unclosed(kinds, at))
    == level(kinds, kinds.size) - least_level(kinds, start, kinds.size)
  decreases kinds.size - start

  if start < kinds.size { unclosed_are_counted(kinds, start + 1) }
}

pub proof fn unmatched_are_counted(kinds: [Kind]) {
  spec all = range_list(0, kinds.size)
  claim all.count(at => is_unmatched(kinds, at))
    == level(kinds, kinds.size) - 2 * least_level(kinds, 0, kinds.size)

  strays_are_counted(kinds, kinds.size)
  unclosed_are_counted(kinds, 0)
}

// `found` is, in order, a span's stray closers that stay above one level, and its unclosed openers
// that start at or below another.
pub spec fn lists_unmatched(
  kinds: [Kind],
  start: Int,
  end: Int,
  found: [Size],
  above: Int,
  up_to: Int,
) -> Bool {
  opaque
  is_rising = every index in 1..found.size { found[index - 1] < found[index] }
  is_rising and every at: Size {
    found.has(at) == (start <= at < end and is_reached(kinds, at, above, up_to))
  }
}

spec fn is_reached(kinds: [Kind], at: Int, above: Int, up_to: Int) -> Bool {
  (is_stray(kinds, at) and level(kinds, at + 1) > above)
    or (is_unclosed(kinds, at) and level(kinds, at) <= up_to)
}

// The level goes lower on both sides of the span than it does inside.
pub proof fn none_is_unmatched(kinds: [Kind], start: Int, end: Int, lowest: Int) {
  require 0 <= start <= end <= kinds.size, never_below(kinds, start, end, lowest)
  require not never_below(kinds, 0, start, lowest), not never_below(kinds, end, kinds.size, lowest)
  claim every at in start..end { not is_unmatched(kinds, at) }
}

// No stray closer stays as high as a gap before it.
pub proof fn none_is_reached(kinds: [Kind], start: Int, end: Int, lowest: Int, floor: Int) {
  require 0 <= start <= end <= kinds.size, never_below(kinds, start, end, floor + 1)
  require not never_below(kinds, 0, start, lowest + 1)
  claim lists_unmatched(kinds, start, end, [], lowest - 1, floor)
}

// Nor does an unclosed opener start as high as a gap after it.
pub proof fn all_are_reached(
  kinds: [Kind],
  start: Int,
  end: Int,
  found: [Size],
  floor: Int,
  top: Int,
) {
  require 0 <= start <= end <= kinds.size, never_below(kinds, start, end, floor + 1)
  require not never_below(kinds, end, kinds.size, top + 1)
  require lists_unmatched(kinds, start, end, found, floor, top - 1)
  claim every at: Size {
    found.has(at) == (start <= at < end and is_unmatched(kinds, at))
  }

  claim every index in 1..found.size { found[index - 1] < found[index] }
}

// The first closer that takes a span down to a level that nothing before it has reached.
pub proof fn stray_is_next(
  kinds: [Kind],
  start: Int,
  end: Int,
  found: [Size],
  target: Int,
  floor: Int,
  closer: Size,
) {
  require 0 <= start <= closer < end <= kinds.size, never_below(kinds, start, end, floor + 1)
  require lists_unmatched(kinds, start, end, found, target, floor)
  require level(kinds, closer + 1) == target, never_below(kinds, 0, closer, target + 1)
  claim lists_unmatched(kinds, start, end, found + [closer], target - 1, floor)
}

// The last opener that rises from a level that nothing after it comes back to.
pub proof fn unclosed_is_next(
  kinds: [Kind],
  start: Int,
  end: Int,
  found: [Size],
  floor: Int,
  target: Int,
  opener: Size,
) {
  require 0 <= start <= opener < end <= kinds.size
  require lists_unmatched(kinds, start, end, found, floor, target - 1)
  require level(kinds, opener) == target, never_below(kinds, opener + 1, kinds.size, target + 1)
  claim lists_unmatched(kinds, start, end, found + [opener], floor, target)
}

pub proof fn balance_by_levels(kinds: [Kind], start: Int, end: Int) {
  require 0 <= start <= end <= kinds.size

  spec base = level(kinds, start)
  claim is_balanced(kinds, start, end)
    == (level(kinds, end) == base and never_below(kinds, start, end, base))

  if not never_below(kinds, start, end, base) {
    // The closer that first dips below the start has no partner in the span.
    partner_by_levels(kinds, first_drop(kinds, start, end, base - 1), start, end)
  } else if level(kinds, end) > base {
    opener = last_rise(kinds, start, end, base)
    partner_by_levels(kinds, opener, start, end)
  } else {
    prove every at in start..end {
      kinds[at] == :plain or has_partner_in(kinds, at, start, end)
    } by {
      partner_by_levels(kinds, at, start, end)
    }
  }
}

// An opener that's open at `start` and closed by `end` is in every span that holds those two gaps
// and separates no pair.
pub proof fn opener_is_needed(kinds: [Kind], opener: Int, start: Int, end: Int) {
  require 0 <= opener < start <= end <= kinds.size
  require never_below(kinds, opener + 1, start, level(kinds, opener) + 1)
  require not never_below(kinds, start, end, level(kinds, opener) + 1)
  claim every low in 0..=start {
    every high in end..=kinds.size {
      if separates_no_pair(kinds, low, high) { low <= opener }
    }
  }

  prove is_pair(kinds, opener, first_drop(kinds, start, end, level(kinds, opener)))
}

pub proof fn closer_is_needed(kinds: [Kind], closer: Int, start: Int, end: Int) {
  require 0 <= start <= end <= closer < kinds.size
  require never_below(kinds, end, closer, level(kinds, closer + 1) + 1)
  require not never_below(kinds, start, end, level(kinds, closer + 1) + 1)
  claim every low in 0..=start {
    every high in end..=kinds.size {
      if separates_no_pair(kinds, low, high) { closer < high }
    }
  }

  prove is_pair(kinds, last_rise(kinds, start, end, level(kinds, closer + 1)), closer)
}

// No pair crosses a gap if the level never dips below that gap's on one side of it.
pub proof fn nothing_crosses(kinds: [Kind], start: Int, end: Int) {
  require 0 <= start <= end <= kinds.size
  require never_below(kinds, start, end, level(kinds, start))
    or never_below(kinds, 0, start, level(kinds, start))
  require never_below(kinds, start, end, level(kinds, end))
    or never_below(kinds, end, kinds.size, level(kinds, end))
  claim separates_no_pair(kinds, start, end)
}

pub proof fn pair_is_whole(kinds: [Kind], opener: Int, closer: Int) {
  require is_pair(kinds, opener, closer)
  claim separates_no_pair(kinds, opener + 1, closer)
    and separates_no_pair(kinds, opener, closer + 1)
}

// Two items that touch separate no pair.
pub proof fn items_are_whole(kinds: [Kind], start: Int, middle: Int, end: Int) {
  require is_item(kinds, start, middle), is_item(kinds, middle, end)
  claim separates_no_pair(kinds, start, end)
}

// Wrapping raises the span's gaps by one level, and leaves the others as they were.
spec fn is_raised(before: [Kind], after: [Kind], start: Int, end: Int, upto: Int) -> Bool {
  every gap in 0..=upto {
    level(after, gap)
      == if gap <= start {
        level(before, gap)
      } else if gap <= end + 1 {
        level(before, gap - 1) + 1
      } else {
        level(before, gap - 2)
      }
  }
}

pub proof fn wrapping_keeps_pairs(before: [Kind], after: [Kind], start: Int, end: Int) {
  require 0 <= start <= end <= before.size, is_balanced(before, start, end)
  require after == before[..start] + [:opener] + before[start..end] + [:closer] + before[end..]
  claim is_pair(after, start, end + 1) and keeps_pairs(before, after, start, end)

  balance_by_levels(before, start, end)
  wrapping_raises(before, after, start, end, after.size)
  prove every opener in 0..before.size {
    every closer in 0..before.size {
      is_arch(after, moved(opener, start, end), moved(closer, start, end))
        == is_arch(before, opener, closer)
    }
  } by {
    raising_keeps_arch(before, after, start, end, opener, closer)
  }
}

proof fn wrapping_raises(before: [Kind], after: [Kind], start: Int, end: Int, upto: Int) {
  require 0 <= start <= end <= before.size, 0 <= upto <= after.size
  require after == before[..start] + [:opener] + before[start..end] + [:closer] + before[end..]
  claim is_raised(before, after, start, end, upto)

  if upto > 0 { wrapping_raises(before, after, start, end, upto - 1) }
}

proof fn raising_keeps_arch(
  before: [Kind],
  after: [Kind],
  start: Int,
  end: Int,
  opener: Int,
  closer: Int,
) {
  require 0 <= start <= end <= before.size, after.size == before.size + 2
  require 0 <= opener < before.size, 0 <= closer < before.size
  require level(before, end) == level(before, start),
    never_below(before, start, end, level(before, start))
  require is_raised(before, after, start, end, after.size)
  claim is_arch(after, moved(opener, start, end), moved(closer, start, end))
    == is_arch(before, opener, closer)
}

// An item is balanced unless it's an unmatched bracket.
pub proof fn balanced_item_by_kinds(kinds: [Kind], start: Int, end: Int) {
  about is_balanced_item(kinds, start, end)
  claim is_balanced_item(kinds, start, end)
    == (is_pair(kinds, start, end - 1)
      or (0 <= start < kinds.size and end == start + 1 and kinds[start] == :plain))
  claim if is_balanced_item(kinds, start, end) { is_balanced(kinds, start, end) }

  if 0 <= start <= end <= kinds.size { balance_by_levels(kinds, start, end) }
}

// The token at `from` has moved forward to `to`, so the gaps that it passed no longer count its
// step.
spec fn is_passed(before: [Kind], after: [Kind], from: Int, to: Int, upto: Int) -> Bool {
  every gap in 0..=upto {
    level(after, gap)
      == if from < gap <= to {
        level(before, gap + 1) - level(before, from + 1) + level(before, from)
      } else {
        level(before, gap)
      }
  }
}

pub proof fn stretching_keeps_pairs(
  before: [Kind],
  after: [Kind],
  opener: Int,
  closer: Int,
  from: Int,
  to: Int,
) {
  require is_pair(before, opener, closer), after.size == before.size
  require (from == closer and is_balanced_item(before, from + 1, to + 1))
    or (from == opener and is_balanced_item(before, to, from))
  require every at in 0..before.size { after[displaced(at, from, to)] == before[at] }
  claim move_keeps_pairs(before, after, from, to)
    and is_pair(after, min(opener, to), max(closer, to))

  moving_keeps_pairs(before, after, from, to)
}

// A token can move over a balanced span, in either direction.
proof fn moving_keeps_pairs(before: [Kind], after: [Kind], from: Int, to: Int) {
  require 0 <= from < before.size, 0 <= to < before.size, after.size == before.size
  require every at in 0..before.size { after[displaced(at, from, to)] == before[at] }
  require if from < to {
    is_balanced(before, from + 1, to + 1)
  } else {
    is_balanced(before, to, from)
  }

  claim move_keeps_pairs(before, after, from, to)

  // A move backward is a move forward with `before` and `after` swapped.
  if from < to {
    balance_by_levels(before, from + 1, to + 1)
    moving_passes(before, after, from, to, after.size)
  } else {
    balance_by_levels(before, to, from)
    moving_passes(after, before, to, from, after.size)
  }

  prove every opener in 0..before.size {
    every closer in 0..before.size {
      is_arch(after, displaced(opener, from, to), displaced(closer, from, to))
        == is_arch(before, opener, closer)
    }
  } by {
    if from < to {
      passing_keeps_arch(before, after, from, to, opener, closer)
    } else {
      passing_keeps_arch(
        after,
        before,
        to,
        from,
        displaced(opener, from, to),
        displaced(closer, from, to),
      )
    }
  }
}

proof fn moving_passes(before: [Kind], after: [Kind], from: Int, to: Int, upto: Int) {
  require 0 <= from <= to < before.size, 0 <= upto <= after.size, after.size == before.size
  require every at in 0..before.size { after[displaced(at, from, to)] == before[at] }
  claim is_passed(before, after, from, to, upto)

  if upto > 0 { moving_passes(before, after, from, to, upto - 1) }
}

proof fn passing_keeps_arch(
  before: [Kind],
  after: [Kind],
  from: Int,
  to: Int,
  opener: Int,
  closer: Int,
) {
  require 0 <= from <= to < before.size, after.size == before.size
  require 0 <= opener < before.size, 0 <= closer < before.size
  require level(before, to + 1) == level(before, from + 1),
    never_below(before, from + 1, to + 1, level(before, from + 1))
  require is_passed(before, after, from, to, after.size)
  claim is_arch(after, displaced(opener, from, to), displaced(closer, from, to))
    == is_arch(before, opener, closer)
}
