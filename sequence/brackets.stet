// The questions about brackets: partners, depths, enclosing pairs, and those that are unmatched.

part of nesting

// Returns none for a plain token or an unmatched bracket.
pub fn Sequence.partner(self, at: Int) -> Size? {
  require 0 <= at < @size()
  claim terminates
  claim never panics except ["deep recursion"]
  claim every other: Int { (result == other) == are_partners(@kinds(), at, other) }

  if @buffer.is_last_typed(at) { @buffer.last_typed_partner() } else { @find_partner(at) }
}

// Counts the openers that are still open at a gap, including any that will never be closed.
pub fn Sequence.depth(self, gap: Int) -> Size {
  require 0 <= gap <= @size()
  claim terminates
  claim never panics except ["deep recursion"]
  claim result == stack(@kinds(), gap).size by { rules.depth_by_levels(@kinds(), gap) }

  if @buffer.is_cursor(gap) {
    @buffer.cursor_depth()
  } else {
    @buffer.height(gap) - @buffer.lowest(0, gap)
  }
}

// Returns the innermost pair that has its opener before a gap and its closer after it.
pub fn Sequence.enclosing(self, gap: Int) -> Pair? {
  require 0 <= gap <= @size()
  claim terminates
  claim never panics except ["deep recursion"]
  claim if result is some(pair) {
    is_pair(@kinds(), pair.opener, pair.closer) and pair.opener < gap <= pair.closer
  }

  claim every opener in 0..gap {
    every closer in gap..@size() {
      if is_pair(@kinds(), opener, closer) {
        result is some(pair) and opener <= pair.opener and pair.closer <= closer
      }
    }
  }

  if not @buffer.is_cursor(gap) { return @pair_around(gap, @buffer.height(gap)) }
  Pair { opener: try @buffer.opener_behind(), closer: try @buffer.closer_ahead() }
}

// Whether every bracket in a span has its partner in that span.
pub fn Sequence.is_balanced(self, span: Span) -> Bool {
  require span.end <= @size()
  claim terminates
  claim never panics except ["deep recursion"]
  claim result == rules.is_balanced(@kinds(), span.start, span.end) by {
    rules.balance_by_levels(@kinds(), span.start, span.end)
  }

  height = @buffer.height(span.start)
  @buffer.height(span.end) == height and @buffer.lowest(span.start, span.end) == height
}

// Counts the whole sequence's unmatched brackets, in constant time.
pub fn Sequence.unmatched_count(self) -> Size {
  claim terminates
  claim never panics
  claim result == range_list(0, @size()).count(at => is_unmatched(@kinds(), at)) by {
    rules.unmatched_are_counted(@kinds())
  }

  @buffer.unmatched_count()
}

// Lists, in order, the brackets in a span that have no partner anywhere in the sequence. Each one
// takes logarithmic time, so pass the span that's on screen if there may be many.
pub fn Sequence.unmatched(self, span: Span) -> List<Size> {
  require span.end <= @size()
  claim terminates
  claim never panics except ["deep recursion"]
  claim every at: Size {
    result.has(at) == (span.start <= at < span.end and is_unmatched(@kinds(), at))
  }

  claim every index in 1..result.size { result[index - 1] < result[index] }

  Span { start, end } = span
  lowest = @buffer.lowest(start, end)
  var found = List<Size>()
  if @buffer.is_known_above(start, end, lowest) {
    // Every bracket here finds its partner on the way down to those gaps.
    proof rules.none_is_unmatched(@kinds(), start, end, @level_of(lowest))
    return found
  }

  // A stray closer goes lower than every gap before it.
  spec floor = @level_of(lowest) - 1
  lowest_before = @buffer.lowest(0, start)

  // None is missed by starting at that height.
  proof rules.none_is_reached(@kinds(), start, end, @level_of(lowest_before), floor)
  for height in reverse lowest..lowest_before {
    // The closers that fall to the heights done so far have been found.
    invariant rules.lists_unmatched(@kinds(), start, end, found, @level_of(height) - 1, floor)

    closer = @closer_after(start, height) else never
    proof rules.stray_is_next(@kinds(), start, end, found, @level_of(height), floor, closer)
    found.push(closer)
  }

  // Likewise, an unclosed opener starts lower than every gap after it.
  prove rules.lists_unmatched(@kinds(), start, end, found, floor, floor)
  lowest_after = @buffer.lowest(end, @size())
  for height in lowest..lowest_after {
    // So have the openers that rise from them.
    invariant rules.lists_unmatched(@kinds(), start, end, found, floor, @level_of(height) - 1)

    opener = @opener_before(end, height) else never
    proof rules.unclosed_is_next(@kinds(), start, end, found, floor, @level_of(height), opener)
    found.push(opener)
  }

  // None is missed by stopping at that height.
  proof rules.all_are_reached(
    @kinds(),
    start,
    end,
    found,
    floor,
    @level_of(max(lowest, lowest_after)),
  )
  found
}

// Release trick: plain require.
fn Sequence.find_partner(self, at: Size) -> Size? {
  require at < @size()

  match @buffer.kind(at) {
    :opener => @closer_after(at + 1, @buffer.height(at))
    :closer => @opener_before(at, @buffer.height(at + 1))
    :plain => none
  }
}

// Release trick: inline helper.
inline fn Sequence.pair_around(self, gap: Size, height: Height) -> Pair? {
  proved require gap <= @buffer.size, @level_of(height) == level(@kinds(), gap)

  // If the innermost open bracket is never closed, then neither are those around it.
  Pair { opener: try @opener_before(gap, height - 1), closer: try @closer_after(gap, height - 1) }
}

// Finds the last opener before a gap that rises from a height, which is below the gap's own.
// Release trick: inline helper.
inline fn Sequence.opener_before(self, gap: Size, height: Height) -> Size? {
  proved require gap <= @buffer.size, @level_of(height) < level(@kinds(), gap)

  @buffer.last_at(gap, height)
}

// Finds the first closer after a gap that falls to a height, which is below the gap's own.
// Release trick: inline helper.
inline fn Sequence.closer_after(self, gap: Size, height: Height) -> Size? {
  proved require gap <= @buffer.size, @level_of(height) < level(@kinds(), gap)

  (try @buffer.first_at(gap, height)) - 1
}

spec fn Sequence.level_of(self, height: Int) -> Int { @buffer.bottom() + height }
