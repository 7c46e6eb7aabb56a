// What follows from counting the text from its start.

part of layout

// A gap's place is the extent of the text before it.
pub proof fn place_is_extent(extents: [Extent], gap: Int) {
  require 0 <= gap <= extents.size
  claim offset_at(extents, gap) == width_of(extents[..gap])
  claim line_at(extents, gap) == breaks_in(extents[..gap])
  claim column_at(extents, gap) == tail_of(extents[..gap])

  if gap > 0 { place_is_extent(extents, gap - 1) }
}

// No gap before this one has a later place, and none after it has an earlier one.
proof fn gap_divides(extents: [Extent], gap: Int) {
  require 0 <= gap <= extents.size
  claim every other in 0..=gap {
    offset_at(extents, other) <= offset_at(extents, gap)
      and not is_past(extents, other, line_at(extents, gap), column_at(extents, gap))
  }

  claim every other in gap..=extents.size {
    offset_at(extents, gap) <= offset_at(extents, other)
      and not is_past(extents, gap, line_at(extents, other), column_at(extents, other))
  }
}

// The gaps that are past a target are those after the token that was found there.
pub proof fn token_divides(extents: [Extent], target: Target, found: Int?) {
  require is_token_at(extents, target, found)

  spec at = found else extents.size
  claim if target is :offset(offset) {
    every gap in 0..=extents.size { (offset_at(extents, gap) > offset) == (gap > at) }
  }

  claim if target is :position(line, column) {
    every gap in 0..=extents.size { is_past(extents, gap, line, column) == (gap > at) }
  }

  place_is_extent(extents, at)
  gap_divides(extents, at)
}

pub proof fn columns_are_bounded(extents: [Extent]) {
  claim every gap in 0..=extents.size {
    0 <= column_at(extents, gap) <= width_of(extents) and line_at(extents, gap) >= 0
  }
}
