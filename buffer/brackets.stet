// What the questions about brackets need: first the answers that are ready at the cursor, and then
// the searches by height, which join up the window and the tree.

part of buffer

internal inline fn Buffer.last_typed_partner(self) -> Size? {
  spec at = @window.cursor - 1
  proved require @is_sound(), @typed.size > 0
  claim match @kinds()[at] {
    :opener => is_first_at(@kinds(), at + 1, @size, level(@kinds(), at), shifted(result, 1))
    :closer => is_last_at(@kinds(), 0, at, level(@kinds(), at + 1), result)
    :plain => result is none
  }

  proof @cursor_is_marked()
  proof marks_unfold(@mark, @earlier_marks, @typed.size, @front(), @back(), @ahead)
  proof front_has_levels(@kinds(), @window.cursor)
  if @mark.past_bracket == @window.cursor { @mark.partner } else { none }
}

internal inline fn Buffer.cursor_depth(self) -> Size {
  proved require @is_sound(), @window.is_open()
  claim is_lowest(@kinds(), 0, @window.cursor, @cursor_level() - result) by { @cursor_is_marked() }

  @mark.depth
}

// The innermost opener that's open at the cursor.
internal inline fn Buffer.opener_behind(self) -> Size? {
  proved require @is_sound(), @window.is_open()
  claim is_last_at(@kinds(), 0, @window.cursor, @cursor_level() - 1, result) by {
    @cursor_is_marked()
  }

  @mark.opener
}

// The first closer after the cursor that has no opener after it.
internal inline fn Buffer.closer_ahead(self) -> Size? {
  proved require @is_consistent(), @window.is_open(), @ahead.describes(@back())
  claim is_first_at(@kinds(), @window.cursor, @size, @cursor_level() - 1, shifted(result, 1))

  proof @ahead.is_true_of(@kinds(), @window.cursor)
  @window.cursor + try @ahead.closer_distance
}

// Release trick: inline helper.
internal inline fn Buffer.unmatched_count(self) -> Size {
  proved require @is_sound()
  claim result == level(@kinds(), @size) - 2 * least_level(@kinds(), 0, @size)

  proof if @window.is_open() { @cursor_is_marked() } else { @root.summary_is_true() }
  if @window.is_closed() { @root.summary().loose_brackets() } else { @mark.unmatched }
}

// Whether the gaps on both sides of a span are known to go lower than its lowest.
internal inline fn Buffer.is_known_above(self, start: Size, end: Size, lowest: Height) -> Bool {
  spec floor = @bottom() + lowest
  proved require @is_sound(), end <= @size, never_below(@kinds(), start, end, floor)
  claim if result {
    not never_below(@kinds(), 0, start, floor) and not never_below(@kinds(), end, @size, floor)
  }

  proof if @window.is_open() { @cursor_is_marked() }
  start <= @window.cursor <= end
    and @window.height - min(@mark.depth, @ahead.loose_closers) < lowest
}

// Release trick: inline helper.
internal inline fn Buffer.height(self, gap: Size) -> Height {
  proved require @is_consistent(), gap <= @size
  claim result == level(@kinds(), gap) - @bottom()

  proof @tree_has_levels()
  if @window.start <= gap <= @window.end { return @window.height_at(gap) }
  search.locate(@root, @in_tree(gap)).height() + if gap < @window.start { 0 } else { @typed_rise() }
}

// Finds the first gap after `start` that's at a height, which is below `start`'s own.
internal fn Buffer.first_at(self, start: Size, height: Height) -> Size? {
  spec target = @bottom() + height
  proved require @is_consistent(), start <= @size, target < level(@kinds(), start)
  claim is_first_at(@kinds(), start, @size, target, result)

  proof @tree_has_levels()
  if start < @window.start {
    found = search.first_at(@root, start, height)
    if @window.is_closed() or (found is some(gap) and gap <= @window.start) { return try found }
  }

  prove never_below(@kinds(), start, max(start, @window.start), target + 1)
  if start < @window.end and @window.first_at(max(start, @window.start), height) is some(gap) {
    return gap
  }

  beyond = max(start, @window.end) - @typed.size
  found = search.first_at(@root, beyond, height - @typed_rise())
  proof @floor_beyond(
    beyond,
    (found else @root.tokens().size + 1) - 1,
    target - @spec_typed_rise() + 1,
  )
  @typed.size + try found
}

// The mirror image of `first_at`.
internal fn Buffer.last_at(self, end: Size, height: Height) -> Size? {
  spec target = @bottom() + height
  proved require @is_consistent(), end <= @size, target < level(@kinds(), end)
  claim is_last_at(@kinds(), 0, end, target, result)

  proof @tree_has_levels()
  if end > @window.end {
    found = search.last_at(@root, end - @typed.size, height - @typed_rise())
    if found is some(gap) and gap + @typed.size >= @window.end { return gap + @typed.size }
  }

  prove never_below(@kinds(), min(end, @window.end), end, target + 1)
  if end > @window.start and @window.last_at(min(end, @window.end), height) is some(gap) {
    return gap
  }

  try search.last_at(@root, min(end, @window.start), height)
}

// The least height from gap `start` to gap `end`, including both.
internal fn Buffer.lowest(self, start: Size, end: Size) -> Int {
  proved require @is_consistent(), start <= end <= @size
  claim is_lowest(@kinds(), start, end, @bottom() + result)

  proof @tree_has_levels()
  var least = Int.max_value()
  if start <= @window.end and @window.start <= end {
    least = @window.lowest(max(start, @window.start), min(end, @window.end))
  }

  if start < @window.start {
    least = min(least, search.lowest(@root, start, min(end, @window.start)))
  }

  if end > @window.end {
    from = max(start, @window.end) - @typed.size
    beyond = search.lowest(@root, from, end - @typed.size)
    proof @floor_beyond(from, end - @typed.size, @bottom() + beyond)
    least = min(least, beyond + @typed_rise())
  }

  least
}
