// Typing at the cursor, and the edits that go to the tree. The helpers after them move the cursor,
// and keep its answers ready.

part of buffer

internal inline fn Buffer.type_in(edit self, gap: Size, kind: Kind, take value: T) {
  proved require @is_sound(), gap <= @size, @has_room(1, M.spec_extent_of(value).width)
  claim @is_sound()
  claim identical(@tokens, spliced(old @tokens, gap, gap, [Token { kind, value }]))

  if gap != @window.cursor or @typed.size == typing_room { @move_cursor(gap) }

  spec was = self
  @append_typed(kind, value)
  if kind != :plain { @mark_bracket(kind) }
  proof if kind == :plain {
    plain_keeps_marks(@mark, @earlier_marks, was.typed.size, was.front(), was.back(), @ahead)
  }
}

internal inline fn Buffer.remove(edit self, at: Size) -> Token<T> {
  proved require @is_sound(), at < @size
  claim @is_sound()
  claim identical(@tokens, (old @tokens).without(at)) and identical(result, (old @tokens)[at])

  if not @is_last_typed(at) { return @remove_from_tree(at) }

  spec was = self
  proof marks_unfold(@mark, @earlier_marks, @typed.size, @front(), @back(), @ahead)
  if @mark.past_bracket == @window.cursor { @mark = @earlier_marks.pop() else never }

  @size -= 1
  @tokens = proof_only(@tokens.without(at))
  token = Token { kind: @window.pop(), value: @typed.pop() else never }
  proof levels_around(was.kinds(), @kinds(), at, 1)
  prove @front() == was.front()[..at] and @back() == was.back()
  if M.has_extents {
    @width -= M.extent_of(token.value).width
    prove @extents()[..@spec_typed_start()] == was.extents()[..@spec_typed_start()]
    @before_cursor = @extent_into_typed(at)
  }

  token
}

// Inserts a token, without expecting more to be typed after it.
internal fn Buffer.insert(edit self, gap: Size, kind: Kind, take value: T) {
  proved require @is_sound(), gap <= @size, @has_room(1, M.spec_extent_of(value).width)
  claim @is_sound()
  claim identical(@tokens, spliced(old @tokens, gap, gap, [Token { kind, value }]))

  @settle()
  @size += 1
  @width += M.extent_of(value).width
  node.insert(edit @root, gap, Token { kind, value })
  @tokens = proof_only(@root.tokens())
}

internal fn Buffer.insert_all(edit self, gap: Size, take tokens: List<Token<T>>, width: Size) {
  proved require @is_sound(), gap <= @size, width == M.width(tokens), @has_room(tokens.size, width)
  claim @is_sound() and identical(@tokens, spliced(old @tokens, gap, gap, tokens))

  @settle()
  @size += tokens.size
  @width += width
  node.insert_all(edit @root, gap, tokens)
  @tokens = proof_only(@root.tokens())
}

internal fn Buffer.remove_all(edit self, start: Size, end: Size) -> List<Token<T>> {
  proved require @is_sound(), start <= end <= @size
  claim @is_sound() and identical(@tokens, spliced(old @tokens, start, end, []))
  claim identical(result, (old @tokens)[start..end])

  @settle()
  @size -= end - start
  removed = node.remove(edit @root, start, end)
  if M.has_extents { @width = @root.extent().width }
  @tokens = proof_only(@root.tokens())
  removed
}

// This leaves the cursor after the token, so moving it again doesn't change the tree.
internal fn Buffer.move_token(edit self, from: Size, to: Size) {
  spec was = old self
  proved require @is_sound(), from < @size, to < @size
  claim @is_sound()
    and identical(@tokens, spliced(was.tokens.without(from), to, to, [was.tokens[from]]))

  Token { kind, value } = take @remove(from)
  @type_in(to, kind, value)
}

// This leaves the marks as they were.
inline fn Buffer.append_typed(edit self, kind: Kind, take value: T) {
  spec was = old self
  spec gap = was.window.cursor
  proved require @is_consistent(), @window.is_open(), @typed.size < typing_room
  proved require @is_measured(), @has_room(1, M.spec_extent_of(value).width)
  claim @is_measured()
  claim @is_consistent() and @window.cursor == gap + 1 and @typed.size == was.typed.size + 1
  claim identical(@tokens, spliced(was.tokens, gap, gap, [Token { kind, value }]))
  claim @front() == was.front() + [kind] and @back() == was.back()
  claim @mark == was.mark and @earlier_marks == was.earlier_marks and @ahead == was.ahead

  proof summary.levels_are_near(@kinds(), @spec_typed_start(), gap)
  proof if M.has_extents {
    @tree_has_extents()
    extent.continued(@extents(), 0, gap)
  }

  @tokens = proof_only(spliced(@tokens, gap, gap, [Token { kind, value }]))
  @width += M.extent_of(value).width
  if M.has_extents { @before_cursor = @before_cursor.then(M.extent_of(value)) }
  @typed.push(value)
  @size += 1
  @window.push(kind)
  prove @kinds() == @window.kinds
  prove if M.has_extents {
    @extents()[..@spec_typed_start()] == was.extents()[..@spec_typed_start()]
      and @extents()[..gap] == was.extents()[..gap]
  }
}

// The closers ahead pair up with the openers that are open at the cursor, and the rest of whichever
// there are more of are unmatched.
fn Buffer.mark_bracket(edit self, kind: Kind) {
  spec was = old self
  spec gap = was.window.cursor - 1
  proved require @is_consistent(), @typed.size > 0, @kinds()[gap] == kind, kind != :plain
  proved require @is_measured(), @ahead.describes(@back())
  proved require are_marks(@mark, @earlier_marks, @typed.size - 1, @kinds()[..gap], @back(), @ahead)
  claim @is_sound() and identical(@tokens, was.tokens)

  spec front = @kinds()[..gap]
  proof marks_unfold(@mark, @earlier_marks, @typed.size - 1, front, @back(), @ahead)
  proof front_has_levels(@kinds(), gap)
  proof front_has_levels(@kinds(), gap + 1)
  prove @cursor_level() == level(@kinds(), gap) + kind.step
  Mark { depth, unmatched, opener, .. } = @mark
  prove depth <= 2 * max_size and @ahead.loose_closers <= max_size
  prove unmatched >= (depth - @ahead.loose_closers).abs()
  past_bracket = @window.cursor
  next = if kind == :opener {
    Mark {
      depth: depth + 1,
      unmatched: if depth < @ahead.loose_closers { unmatched - 1 } else { unmatched + 1 },
      opener: past_bracket - 1,
      past_bracket,
      partner: @closer_ahead(),
    }
  } else {
    Mark {
      depth: max(depth - 1, 0),
      unmatched: if depth > @ahead.loose_closers { unmatched - 1 } else { unmatched + 1 },
      opener: if depth > 1 and opener is some(at) {
        @last_at(at, @window.height - 1)
      } else {
        none
      },
      past_bracket,
      partner: opener,
    }
  }

  prove is_last_at(@kinds(), 0, gap + 1, @cursor_level() - 1, next.opener)
  prove @front() == front + [kind]
  proof bracket_adds_mark(
    @mark,
    @earlier_marks,
    @typed.size - 1,
    front,
    @back(),
    @ahead,
    kind,
    next,
  )
  @earlier_marks.push(@mark)
  @mark = next
}

fn Buffer.remove_from_tree(edit self, at: Size) -> Token<T> {
  proved require @is_sound(), at < @size
  claim @is_sound()
  claim identical(@tokens, (old @tokens).without(at)) and identical(result, (old @tokens)[at])

  var removed = @remove_all(at, at + 1)
  removed.remove(0)
}

// Moves what was typed into the tree, and leaves no cursor.
fn Buffer.settle(edit self) {
  proved require @is_sound()
  claim @is_sound() and not @window.is_open() and identical(@tokens, old @tokens)

  if not @typed.is_empty() {
    start = @typed_start()
    run = Leaf.of(@typed.take(), @window.levels_from(start))
    prove identical(run.tokens(), @tokens[start..@window.cursor])
    proof measure.splice_has_width<T, M>(@tokens, start, @window.cursor, [])
    node.insert_leaf(edit @root, start, run)
    @earlier_marks.clear()
  }

  @window.close()
}

fn Buffer.move_cursor(edit self, gap: Size) {
  proved require @is_sound(), gap <= @size
  claim @is_sound() and @window.cursor == gap and @typed.size == 0
  claim identical(@tokens, old @tokens)

  is_jump = gap < @window.start or gap > @window.end
  @settle()
  (location, lowest_before, lowest) = search.survey(@root, gap)
  root: ProofOnly<Branch<T, M>> = proof_only(@root)
  @window.fill(gap, location, root)

  // These values are about to be edited or drawn, and can arrive while the typing goes on.
  if is_jump {
    for leaf in location.leaves[max(location.slot - 1, 0)..].first_items(3) { leaf.prefetch() }
  }

  if M.has_extents {
    @before_typed = lookup.extent_before(@root, gap)
    @before_cursor = @before_typed
  }

  @typed.reserve_exact(typing_room)
  @mark_cursor(lowest_before, lowest)
}

// Takes the least heights before the cursor and after it.
inline fn Buffer.mark_cursor(edit self, lowest_before: Int, lowest: Int) {
  proved require @is_consistent(), @window.is_open(), @typed.size == 0, @earlier_marks.size == 0
  proved require @is_measured()
  proved require is_lowest(@kinds(), 0, @window.cursor, @bottom() + lowest_before)
  proved require is_lowest(@kinds(), @window.cursor, @size, @bottom() + lowest)
  claim @is_sound() and @window.cursor == old @window.cursor and @typed.size == 0
  claim identical(@tokens, old @tokens)

  gap = @window.cursor
  height = @window.height
  proof @root.summary_is_true()
  prove @root.kinds() == @kinds()
  prove min(lowest_before, lowest) == 0 and max(lowest_before, lowest) <= height
  depth = height - lowest_before
  loose_closers = height - lowest
  opener = if depth > 0 { @last_at(gap, height - 1) } else { none }
  past_closer = if loose_closers > 0 { @first_at(gap, height - 1) } else { none }
  @mark = Mark { depth, unmatched: @root.summary().loose_brackets(), opener }
  @ahead = Ahead {
    loose_closers,
    closer_distance: if past_closer is some(past) { past - 1 - gap } else { none },
  }

  proof front_has_levels(@kinds(), gap)
  proof @ahead.is_true_of(@kinds(), gap)
  prove @mark.describes(@front(), @back(), @ahead)
}
