// Whether a sequence keeps extents. That's part of its type, so that one which doesn't has none of
// the code for them.
//
// An extent is part of its token's value, so it goes wherever an edit moves that.

part lemmas/measure

import ./extent { Extent, Target, breaks_in, is_token_at, max_width, no_text, tail_of, width_of }
import ./leaf { Token, spliced }

pub data Measured<V: Owned> { value: V, extent: Extent }

// Users can't write a measure, since their release would have to prove our claims of its code.
// Release trick: any value. These traits say nothing of how a call ends, since a user's release
// can't prove `terminates` for a value that tasks share.
pub trait Measure<T: Owned>: Plain {
  internal const has_extents: Bool

  // Release trick: any value. Claims use this, since `extent_of` supposes that its value meets its
  // type's claims, which is circular if that value holds a sequence. Without `read`, nothing is
  // proved for an unknown measure.
  internal spec spec_extent_of(value: read T) -> Extent
  internal extent_of(value: T) -> Extent uses nothing
    claim result == Self.spec_extent_of(value)
    claim Self.has_extents or result.width == 0
}

pub trait KeepsExtents<T: Owned>: Measure<T> {
  else "Only a `MeasuredSequence` knows where its tokens lie in the text."
}

pub data NoExtents {}

pub NoExtents is Measure {
  has_extents = false
  spec fn spec_extent_of(_value: read T) -> Extent { no_text }
  fn extent_of(_value: T) -> Extent { no_text }
}

pub data WithExtents {}

pub WithExtents is KeepsExtents<any HasExtent>

pub WithExtents is Measure<any HasExtent> {
  has_extents = true
  spec fn spec_extent_of(value: read T) -> Extent { value.spec_own_extent() }
  fn extent_of(value: T) -> Extent { value.own_extent() }
}

// A leaf has Measured values, and a branch has its children's bare Extents.
trait HasExtent: Owned {
  spec spec_own_extent(self) -> Extent
  own_extent(self) -> Extent uses nothing
    claim result == @spec_own_extent()
}

pub Measured<V> is HasExtent {
  spec fn spec_own_extent(self) -> Extent { @extent }
  fn own_extent(self) -> Extent { @extent }
}

pub Extent is HasExtent {
  spec fn spec_own_extent(self) -> Extent { self }
  fn own_extent(self) -> Extent { self }
}

// The extent of some values' text, laid end to end.
internal inline fn total<T: Owned, M: Measure<T>>(values: [T]) -> Extent {
  proved require width_of(M.extents_of(values)) <= max_width
  claim result.measures(M.extents_of(values))

  var width = 0, breaks = 0, tail = 0
  for at, value in values {
    spec done = M.extents_of(values)[..at]

    invariant width == width_of(done) and breaks == breaks_in(done) and tail == tail_of(done)

    next = M.extent_of(value)
    width += next.width
    breaks += next.breaks
    tail = next.tail + if next.breaks > 0 { 0 } else { tail }
  }

  Extent { width, breaks, tail }
}

// Finds the value whose text has a target, and also returns the target as counted from that value.
internal inline fn find<T: Owned, M: Measure<T>>(values: [T], target: Target) -> (Size, Target)? {
  spec extents = M.extents_of(values)
  claim if result is some((at, inside)) {
    is_token_at(extents, target, at) and inside.is_after(extents[..at], target)
  } else {
    is_token_at(extents, target, none)
  }

  var rest = target
  for at, value in values {
    invariant rest.is_after(extents[..at], target)

    next = M.extent_of(value)
    if next.passes(rest) { return (at, rest) }
    rest = rest.after(next)
  }

  none
}

pub spec fn Measure.extents_of(values: [T]) -> [Extent] {
  values.map(value => Self.spec_extent_of(value))
}

pub spec fn Measure.extents(tokens: [Token<T>]) -> [Extent] {
  tokens.map(token => Self.spec_extent_of(token.value))
}

pub spec fn Measure.width(tokens: [Token<T>]) -> Int {
  claim result >= 0

  if Self.has_extents { tokens.sum(token => Self.spec_extent_of(token.value).width) } else { 0 }
}
