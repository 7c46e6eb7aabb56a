// How the extent of some tokens is made up of the extents of their parts.

part of extent

// The `whole` has the extent of the `front` followed by the `back`.
pub spec fn is_joined(whole: [Extent], front: [Extent], back: [Extent]) -> Bool {
  width_of(whole) == width_of(front) + width_of(back)
    and breaks_in(whole) == breaks_in(front) + breaks_in(back)
    and tail_of(whole) == tail_of(back) + if breaks_in(back) > 0 { 0 } else { tail_of(front) }
}

proof fn joined(front: [Extent], back: [Extent]) {
  claim is_joined(front + back, front, back)
  decreases back.size

  if back.size > 0 { joined(front, back[..back.size - 1]) }
}

// The text before one gap continues the text before another.
pub proof fn continued(extents: [Extent], start: Int, end: Int) {
  require 0 <= start <= end <= extents.size
  claim is_joined(extents[..end], extents[..start], extents[start..end])
  claim width_of(extents[..end]) <= width_of(extents)

  joined(extents[..start], extents[start..end])
}

// A token that's found in a part of the text is the one for the whole text.
pub proof fn found_in_part(
  extents: [Extent],
  start: Int,
  end: Int,
  target: Target,
  rest: Target,
  at: Int,
) {
  require 0 <= start <= end <= extents.size, rest.is_after(extents[..start], target)
  require is_token_at(extents[start..end], rest, at)
  claim is_token_at(extents, target, start + at)

  continued(extents, start, start + at)
}

// `others` lacks the extents from `start` up to `end`. What's found after that gap in it is the
// token for the same target after those extents.
pub proof fn found_after_part(
  extents: [Extent],
  others: [Extent],
  start: Int,
  end: Int,
  target: Target,
  rest: Target,
  moved: Target,
  found: Int?,
) {
  require 0 <= start <= end <= extents.size, others == extents[..start] + extents[end..]
  require rest.is_after(extents[..end], target), rest.is_after(extents[..start], moved)
  require is_token_at(others, moved, found)
  claim is_token_at(extents, target, shifted(found, end - start))

  at = found else others.size
  if at < start {
    continued(others, at + 1, start)
  } else {
    continued_after_part(extents, others, start, end, at)
  }
}

// The same text leads up to a gap of `others`, and to the gap that it stands for.
pub proof fn continued_after_part(
  extents: [Extent],
  others: [Extent],
  start: Int,
  end: Int,
  gap: Int,
) {
  require 0 <= start <= end <= extents.size, others == extents[..start] + extents[end..]
  require start <= gap <= others.size
  claim is_joined(others[..gap], extents[..start], others[start..gap])
  claim is_joined(extents[..gap + end - start], extents[..end], others[start..gap])

  continued(others, start, gap)
  continued(extents, end, gap + end - start)
}

// Two texts that start alike have the same token for a target in that start.
pub proof fn found_in_front(
  extents: [Extent],
  others: [Extent],
  end: Int,
  target: Target,
  found: Int?,
) {
  require 0 <= end <= min(extents.size, others.size), others[..end] == extents[..end]
  require go_beyond(extents[..end], target), is_token_at(others, target, found)
  claim is_token_at(extents, target, found)

  at = found else others.size
  if at >= end { continued(others, end, at) }
}
