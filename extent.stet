// How much text a token, or a run of tokens, takes up.

// The most that a sequence's widths may add up to.
pub const max_width = 1 << 48

// `breaks` counts the line breaks in some text, and `tail` is its width after the last of them.
pub data Extent { width: Size, breaks: Size, tail: Size }
  where width <= max_width and if breaks == 0 { tail == width } else { breaks + tail <= width }

// The extent of text that has no line break.
pub fn Extent.unbroken(width: Int) -> Extent {
  require 0 <= width <= max_width
  claim result.width == width and result.breaks == 0

  Extent { width, breaks: 0, tail: width }
}

pub const no_text = Extent { width: 0, breaks: 0, tail: 0 }

// This text followed by the next.
internal inline fn Extent.then(self, next: Extent) -> Extent {
  proved require @width + next.width <= max_width

  Extent {
    width: @width + next.width,
    breaks: @breaks + next.breaks,
    tail: next.tail + if next.breaks > 0 { 0 } else { @tail },
  }
}

// What's left of this text after the one that it starts with. This undoes `then`.
internal inline fn Extent.after(self, first: Extent) -> Extent {
  Extent {
    width: @width - first.width,
    breaks: @breaks - first.breaks,
    tail: @tail - if @breaks > first.breaks { 0 } else { first.tail },
  }
}

// Something to look for in a text: an offset, or a line and a column.
pub type Target = offset(Count) | position(Count, Count)

type Count = Int where it >= 0

// Whether this text goes beyond a target.
internal inline fn Extent.passes(self, target: Target) -> Bool {
  match target {
    :offset(offset) => @width > offset
    :position(line, column) => @breaks > line or (@breaks == line and @tail > column)
  }
}

// The same target, counted from the end of some text that doesn't pass it.
internal inline fn Target.after(self, text: Extent) -> Target {
  proved require not text.passes(self)

  match self {
    :offset(offset) => :offset(offset - text.width)
    :position(line, column) =>
      :position(line - text.breaks, column - if line == text.breaks { text.tail } else { 0 })
  }
}

// The same target, once some text is put before it. This undoes `after`.
internal inline fn Target.behind(self, text: Extent) -> Target {
  match self {
    :offset(offset) => :offset(offset + text.width)
    :position(line, column) =>
      :position(line + text.breaks, column + if line == 0 { text.tail } else { 0 })
  }
}

// This is the extent of some others, laid end to end.
pub spec fn Extent.measures(self, extents: [Extent]) -> Bool {
  @width == width_of(extents) and @breaks == breaks_in(extents) and @tail == tail_of(extents)
}

pub spec fn width_of(extents: [Extent]) -> Int { extents.sum(extent => extent.width) }

pub spec fn breaks_in(extents: [Extent]) -> Int { extents.sum(extent => extent.breaks) }

pub spec fn tail_of(extents: [Extent]) -> Int {
  claim result >= 0 and breaks_in(extents) + result <= width_of(extents)
  claim if breaks_in(extents) == 0 { result == width_of(extents) }

  last = extents.last() else return 0
  last.tail + if last.breaks > 0 { 0 } else { tail_of(extents[..extents.size - 1]) }
}
