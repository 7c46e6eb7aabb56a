// Whether a sequence keeps extents. That's part of its type, so that one which doesn't has none of
// the code for them.
//
// An extent is part of its token's value, so it goes wherever an edit moves that.

import ./extent { Extent, no_text }

pub data Measured<V: Owned> { value: V, extent: Extent }

// Users can't write a measure, since their release would have to prove our claims of its code.
pub trait Measure<T: Owned>: Plain {
  internal const has_extents: Bool
  internal extent_of(value: T) -> Extent uses nothing
}

pub trait KeepsExtents {
  else "Only a `MeasuredSequence` knows where its tokens lie in the text."
}

pub data NoExtents {}

pub NoExtents is Measure {
  has_extents = false
  fn extent_of(_value: T) -> Extent { no_text }
}

pub data WithExtents is KeepsExtents {}

pub WithExtents is Measure<any HasExtent> {
  has_extents = true
  fn extent_of(value: T) -> Extent { value.own_extent() }
}

// This is how the line above says "any Measured".
trait HasExtent: Owned { own_extent(self) -> Extent uses nothing }

pub Measured<V> is HasExtent {
  fn own_extent(self) -> Extent { @extent }
}
