// What follows from counting the text from its start.

part of layout

// A gap's place is the extent of the text before it.
pub proof fn place_is_extent(extents: [Extent], gap: Int) {
  require 0 <= gap <= extents.size
  claim offset_at(extents, gap) == width_of(extents[..gap])
  claim line_at(extents, gap) == breaks_in(extents[..gap])
  claim column_at(extents, gap) == tail_of(extents[..gap])

  if gap > 0 { place_is_extent(extents, gap - 1) }
}

proof fn places_are_in_order(extents: [Extent], start: Int, end: Int) {
  require 0 <= start <= end <= extents.size
  claim offset_at(extents, start) <= offset_at(extents, end)
  claim not is_past(extents, start, line_at(extents, end), column_at(extents, end))
  decreases end

  if start < end { places_are_in_order(extents, start, end - 1) }
}

// No gap before this one has a later place, and none after it has an earlier one.
pub proof fn gap_divides(extents: [Extent], gap: Int) {
  require 0 <= gap <= extents.size
  claim every other in 0..=gap {
    offset_at(extents, other) <= offset_at(extents, gap)
      and not is_past(extents, other, line_at(extents, gap), column_at(extents, gap))
  } by {
    places_are_in_order(extents, other, gap)
  }

  claim every other in gap..=extents.size {
    offset_at(extents, gap) <= offset_at(extents, other)
      and not is_past(extents, gap, line_at(extents, other), column_at(extents, other))
  } by {
    places_are_in_order(extents, gap, other)
  }
}

// The gaps that are past a target are those after the token that was found there.
pub proof fn token_divides(extents: [Extent], target: Target, found: Int?) {
  require is_token_at(extents, target, found)

  spec at = found else extents.size
  claim if target is :offset(offset) {
    every gap in 0..=extents.size { (offset_at(extents, gap) > offset) == (gap > at) }
  }

  claim if target is :position(line, column) {
    every gap in 0..=extents.size { is_past(extents, gap, line, column) == (gap > at) }
  }

  place_is_extent(extents, at)
  gap_divides(extents, at)
  if at < extents.size {
    place_is_extent(extents, at + 1)
    gap_divides(extents, at + 1)
  }
}

pub proof fn columns_are_bounded(extents: [Extent]) {
  claim every gap in 0..=extents.size {
    0 <= column_at(extents, gap) <= width_of(extents) and line_at(extents, gap) >= 0
  } by {
    place_is_extent(extents, gap)
    extent.continued(extents, 0, gap)
  }
}
