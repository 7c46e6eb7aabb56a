// How much text a token, or a run of tokens, takes up.

part lemmas/extent

import ./summary { shifted }

// The most that a sequence's widths may add up to. buffer/limits.stet enforces it.
pub const max_width = 1 << 48

// `breaks` counts the line breaks in some text, and `tail` is its width after the last of them.
pub data Extent { width: Size, breaks: Size, tail: Size }
  where width <= max_width and if breaks == 0 { tail == width } else { breaks + tail <= width }

// The extent of text that has no line break.
pub fn Extent.unbroken(width: Int) -> Extent {
  require 0 <= width <= max_width
  claim result.width == width and result.breaks == 0

  Extent { width, breaks: 0, tail: width }
}

pub const no_text = Extent { width: 0, breaks: 0, tail: 0 }

// This text followed by the next.
internal inline fn Extent.then(self, next: Extent) -> Extent {
  proved require @width + next.width <= max_width

  Extent {
    width: @width + next.width,
    breaks: @breaks + next.breaks,
    tail: next.tail + if next.breaks > 0 { 0 } else { @tail },
  }
}

// What's left of this text after the one that it starts with. This undoes `then`.
internal inline fn Extent.after(self, first: Extent) -> Extent {
  proved require @starts_with(first)

  Extent {
    width: @width - first.width,
    breaks: @breaks - first.breaks,
    tail: @tail - if @breaks > first.breaks { 0 } else { first.tail },
  }
}

// Something to look for in a text: an offset, or a line and a column.
pub type Target = offset(Count) | position(Count, Count)

type Count = Int where it >= 0

// A user may look for any offset or line, so only the size of an Int limits a target's.
// Release trick: spec only. A condition can name this, but can't make the call itself.
const max_count = Int.max_value()

// Whether this text goes beyond a target.
internal inline fn Extent.passes(self, target: Target) -> Bool {
  match target {
    :offset(offset) => @width > offset
    :position(line, column) => @breaks > line or (@breaks == line and @tail > column)
  }
}

// The same target, counted from the end of some text that doesn't pass it.
internal inline fn Target.after(self, text: Extent) -> Target {
  // Release trick: spec only. This spells out `not text.passes(self)`.
  proved require match self {
    :offset(offset) => text.width <= offset
    :position(line, column) => text.breaks < line or (text.breaks == line and text.tail <= column)
  }

  match self {
    :offset(offset) => :offset(offset - text.width)
    :position(line, column) =>
      :position(line - text.breaks, column - if line == text.breaks { text.tail } else { 0 })
  }
}

// The same target, once some text is put before it. This undoes `after`.
internal inline fn Target.behind(self, text: Extent) -> Target {
  proved require match self {
    :offset(offset) => offset + text.width <= max_count
    :position(line, column) => line + text.breaks <= max_count and column <= max_width
  }

  match self {
    :offset(offset) => :offset(offset + text.width)
    :position(line, column) =>
      :position(line + text.breaks, column + if line == 0 { text.tail } else { 0 })
  }
}

// This is the extent of some others, laid end to end.
pub spec fn Extent.measures(self, extents: [Extent]) -> Bool {
  @width == width_of(extents) and @breaks == breaks_in(extents) and @tail == tail_of(extents)
}

spec fn Extent.starts_with(self, first: Extent) -> Bool {
  if @breaks > first.breaks {
    @breaks - first.breaks + @tail <= @width - first.width
  } else {
    @breaks == first.breaks and @tail - first.tail == @width - first.width >= 0
  }
}

pub spec fn width_of(extents: [Extent]) -> Int { extents.sum(extent => extent.width) }

pub spec fn breaks_in(extents: [Extent]) -> Int { extents.sum(extent => extent.breaks) }

pub spec fn tail_of(extents: [Extent]) -> Int {
  claim result >= 0 and breaks_in(extents) >= 0 and breaks_in(extents) + result <= width_of(extents)
  claim if breaks_in(extents) == 0 { result == width_of(extents) }

  last = extents.last() else return 0
  last.tail + if last.breaks > 0 { 0 } else { tail_of(extents[..extents.size - 1]) }
}

// The text of these extents goes beyond a target.
pub spec fn go_beyond(extents: [Extent], target: Target) -> Bool {
  match target {
    :offset(offset) => width_of(extents) > offset
    :position(line, column) =>
      breaks_in(extents) > line or (breaks_in(extents) == line and tail_of(extents) > column)
  }
}

// `found` is the token that takes the text beyond a target, or none if the text ends first.
pub spec fn is_token_at(extents: [Extent], target: Target, found: Int?) -> Bool {
  at = found else return not go_beyond(extents, target)
  0 <= at < extents.size
    and not go_beyond(extents[..at], target)
    and go_beyond(extents[..at + 1], target)
}

// This is the `whole` target, counted from the end of some extents' text.
pub spec fn Target.is_after(self, extents: [Extent], whole: Target) -> Bool {
  match self {
    :offset(offset) => whole is :offset(whole_offset) and whole_offset == width_of(extents) + offset
    :position(line, column) => whole is :position(whole_line, whole_column)
      and whole_line == breaks_in(extents) + line
      and whole_column == column + if line == 0 { tail_of(extents) } else { 0 }
  }
}
