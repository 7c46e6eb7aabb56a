// The questions about the text, which only compile for a MeasuredSequence. Most also require
// `M.has_extents`, since the prover can't tell that from the trait.

part of nesting

pub fn Sequence.extent<T: Owned, M: KeepsExtents<T>>(self, at: Int) -> Extent {
  require 0 <= at < @size()
  claim terminates
  claim never panics
  claim result == @extents()[at]

  M.extent_of(@buffer.value(at))
}

pub inline fn Sequence.total_width<T: Owned, M: KeepsExtents<T>>(self) -> Size {
  claim terminates
  claim never panics
  claim result == @width()

  @buffer.width
}

pub fn Sequence.place<T: Owned, M: KeepsExtents<T>>(self, gap: Int) -> Place {
  require M.has_extents, 0 <= gap <= @size()
  claim terminates
  claim never panics except ["deep recursion"]
  claim result.offset == offset_at(@extents(), gap)
    and result.line == line_at(@extents(), gap)
    and result.column == column_at(@extents(), gap)

  // Release trick: inline limits. This lets a user test the limit on width by `place` too.
  claim if gap == @buffer.size { result.offset == @buffer.width } by {
    measure.widths_agree<T, M>(@contents())
  }

  proof layout.place_is_extent(@extents(), gap)
  before = @buffer.extent_before(gap)
  Place { offset: before.width, line: before.breaks, column: before.tail }
}

// Finds the token whose text covers an offset. There's none at or past the end of the text.
pub fn Sequence.token_at_offset<T: Owned, M: KeepsExtents<T>>(self, offset: Int) -> Size? {
  require M.has_extents, offset >= 0
  claim terminates
  claim never panics except ["deep recursion"]
  claim every at: Int { (result == at) == covers_offset(@extents(), at, offset) }
  claim (result is none) == (offset >= offset_at(@extents(), @size()))

  // A click never lands on a token that can't be seen.
  claim if result is some(at) { at < @size() and @extents()[at].width > 0 }

  @find(:offset(offset))
}

// The same for a line and a column. A column past the end of its line finds the token that holds
// that line's break.
pub fn Sequence.token_at<T: Owned, M: KeepsExtents<T>>(self, line: Int, column: Int) -> Size? {
  require M.has_extents, line >= 0, column >= 0
  claim terminates
  claim never panics except ["deep recursion"]
  claim every at: Int { (result == at) == covers(@extents(), at, line, column) }
  claim (result is none) == not is_past(@extents(), @size(), line, column)

  // Nor does it land on a token that has no text on that line.
  claim if result is some(at) {
    is_on_lines(@extents(), at, line, line) and @extents()[at].width > 0
  }

  // No line is longer than `max_width`, so all the columns from there on find the same token.
  proof layout.columns_are_bounded(@extents())
  @find(:position(line, min(column, max_width)))
}

// Returns the span from the first token that has text between two offsets to the last. An offset
// past the end counts as the end. If they're equal, that's the empty span at the first gap with
// that offset, or else the token that it's inside.
pub fn Sequence.span_of_offsets<T: Owned, M: KeepsExtents<T>>(self, from: Int, to: Int) -> Span {
  require M.has_extents, 0 <= from <= to
  claim terminates
  claim never panics except ["deep recursion"]
  spec low = min(from, offset_at(@extents(), @size()))
  spec high = min(to, offset_at(@extents(), @size()))
  claim result.end <= @size()
  claim if low < high {
    covers_offset(@extents(), result.start, low)
      and covers_offset(@extents(), result.end - 1, high - 1)
  } else if result.start == result.end {
    offset_at(@extents(), result.start) == low
      and every gap in 0..result.start { offset_at(@extents(), gap) < low }
  } else {
    result.end == result.start + 1
      and offset_at(@extents(), result.start) < low < offset_at(@extents(), result.end)
  }

  proof measure.widths_agree<T, M>(@contents())
  proof layout.place_is_extent(@extents(), @size())
  last = min(to, @buffer.width) - 1
  end = if last < 0 { 0 } else { 1 + (@find(:offset(last)) else never) }

  // The token at `from` is only at or after `end` if the selection is empty and at a gap.
  Span { start: min(@find(:offset(from)) else end, end), end }
}

// Returns the tokens that have text on the lines from `first` to `last`, including both, and those
// of zero width that stand on one. If there are none, that's the empty span at the end.
pub fn Sequence.span_of_lines<T: Owned, M: KeepsExtents<T>>(self, first: Int, last: Int) -> Span {
  require M.has_extents, 0 <= first <= last
  claim terminates
  claim never panics except ["deep recursion"]
  claim every at in 0..@size() {
    (result.start <= at < result.end) == is_on_lines(@extents(), at, first, last)
  }

  claim result.end <= @size() and if result.start == result.end { result.end == @size() }

  end = if @break_of(last) is some(at) { at + 1 } else { @size() }
  Span { start: @start_of(first), end }
}

// Finds the first token whose text goes beyond a target.
inline fn Sequence.find(self, target: Target) -> Size? {
  proved require M.has_extents, if target is :position(_, column) { column <= max_width }

  found = @buffer.token_at(target)
  proof layout.token_divides(@extents(), target, found)
  found
}

// Finds the gap before the first token that's on a line, or the last gap if there's no such line.
// Release trick: inline helper.
inline fn Sequence.start_of(self, line: Int) -> Size {
  proved require M.has_extents, line >= 0
  claim result <= @size() and (result == @size() or line_at(@extents(), result) <= line)
  claim every at in 0..@size() { (at >= result) == (last_line_of(@extents(), at) >= line) }

  proof layout.columns_are_bounded(@extents())
  if line == 0 { return 0 }
  at = @break_of(line - 1) else return @size()
  if @find(:position(line, 0)) == at { at } else { at + 1 }
}

// Finds the token that holds a line's break.
// Release trick: inline helper.
inline fn Sequence.break_of(self, line: Int) -> Size? {
  proved require M.has_extents, line >= 0
  claim if result is some(at) { at < @size() }
  claim every gap in 0..=@size() {
    (line_at(@extents(), gap) > line) == (gap > (result else @size()))
  }

  proof layout.columns_are_bounded(@extents())
  @find(:position(line, max_width))
}
