// Converts between gaps and the text, counting what was typed as well as what's in the tree.

part of buffer

// Release trick: inline helper.
internal inline fn Buffer.extent_before(self, gap: Size) -> Extent {
  proved require M.has_extents, @is_consistent(), @is_measured(), gap <= @size
  claim result.measures(@extents()[..gap])

  if gap == @window.cursor { return @before_cursor }
  if @typed_start() <= gap < @window.cursor { return @extent_into_typed(gap) }

  spec settled = M.extents(@root.tokens())
  proof @tree_has_extents()
  in_tree = lookup.extent_before(@root, @in_tree(gap))
  if gap < @window.cursor {
    prove settled[..gap] == @extents()[..gap]
    return in_tree
  }

  proof extent.continued(@extents(), 0, gap)
  proof extent.continued_after_part(
    @extents(),
    settled,
    @spec_typed_start(),
    @window.cursor,
    gap - @typed.size,
  )
  @before_cursor.then(in_tree.after(@before_typed))
}

// Finds the first token whose text goes beyond a target.
internal fn Buffer.token_at(self, target: Target) -> Size? {
  proved require M.has_extents, @is_consistent(), @is_measured()
  proved require if target is :position(_, column) { column <= max_width }
  claim is_token_at(@extents(), target, result)

  start = @typed_start()
  spec settled = M.extents(@root.tokens())
  proof @tree_has_extents()
  if @typed.is_empty() or @before_typed.passes(target) {
    found = lookup.token_at(@root, target)
    proof if @typed.size > 0 {
      extent.found_in_front(@extents(), settled, start, target, found)
    }

    return found
  }

  proof extent.continued(@extents(), start, @window.cursor)
  if @before_cursor.passes(target) {
    rest = target.after(@before_typed)
    (at, _) = measure.find<T, M>(@typed, rest) else never
    proof extent.found_in_part(@extents(), start, @window.cursor, target, rest, at)
    return start + at
  }

  // In the tree, what follows the cursor comes right after what's before the typed tokens.
  rest = target.after(@before_cursor)
  moved = rest.behind(@before_typed)
  found = lookup.token_at(@root, moved)
  proof extent.found_after_part(
    @extents(),
    settled,
    start,
    @window.cursor,
    target,
    rest,
    moved,
    found,
  )
  @typed.size + try found
}

// The extent of the text before a gap that's among the typed tokens, or at either end of them.
// Release trick: inline helper.
inline fn Buffer.extent_into_typed(self, gap: Size) -> Extent {
  proved require M.has_extents, @is_consistent(), @window.is_open(), M.width(@tokens) <= max_width
  proved require @spec_typed_start() <= gap <= @window.cursor,
    @before_typed.measures(@extents()[..@spec_typed_start()])
  claim result.measures(@extents()[..gap])

  values = @typed[..gap - @typed_start()]
  proof @tree_has_extents()
  proof extent.continued(@extents(), @spec_typed_start(), gap)
  prove M.extents_of(values) == @extents()[@spec_typed_start()..gap]
  @before_typed.then(measure.total<T, M>(values))
}
