// What the tree and the marks say of the whole sequence.

part of buffer

// The tree's levels are the sequence's, once those after the cursor are moved.
pub proof fn Buffer.tree_has_levels(self) {
  require @is_consistent()
  claim @root.tokens().size == @size - @typed.size and -max_size <= @bottom() <= 0
  claim every gap in 0..=min(@spec_typed_start(), @size) {
    level(@root.kinds(), gap) == level(@kinds(), gap)
  }

  claim if @window.is_open() {
    @spec_typed_rise().abs() <= typing_room
      and every gap in @spec_typed_start()..=@root.tokens().size {
        level(@root.kinds(), gap) + @spec_typed_rise() == level(@kinds(), gap + @typed.size)
      }
  }

  @root.summary_is_true()
  if @window.is_open() {
    summary.levels_are_near(@kinds(), @spec_typed_start(), @window.cursor)
  }
}

pub proof fn Buffer.is_short(self) {
  require @is_consistent()
  claim @tree_height() == 1 or 16 * 8.power(@tree_height()) <= @size

  @root.is_short()
}

proof fn Buffer.floor_beyond(self, start: Int, end: Int, floor: Int) {
  require @is_consistent(),
    @window.is_open(),
    @spec_typed_start() <= start,
    end <= @root.tokens().size
  claim never_below(@root.kinds(), start, end, floor)
    == never_below(@kinds(), start + @typed.size, end + @typed.size, floor + @spec_typed_rise())

  floor_around(@kinds(), @root.kinds(), @spec_typed_start(), @typed.size, start, end, floor)
}

proof fn Buffer.cursor_is_marked(self) {
  require @is_sound(), @window.is_open()

  spec here = @cursor_level()
  claim is_lowest(@kinds(), 0, @window.cursor, here - @mark.depth)
  claim is_last_at(@kinds(), 0, @window.cursor, here - 1, @mark.opener)
  claim is_lowest(@kinds(), @window.cursor, @size, here - @ahead.loose_closers)
  claim is_first_at(
    @kinds(),
    @window.cursor,
    @size,
    here - 1,
    shifted(@ahead.closer_distance, @window.cursor + 1),
  )
  claim @mark.unmatched
    == level(@kinds(), @size) - 2 * (here - max(@mark.depth, @ahead.loose_closers))

  marks_unfold(@mark, @earlier_marks, @typed.size, @front(), @back(), @ahead)
  front_has_levels(@kinds(), @window.cursor)
  @ahead.is_true_of(@kinds(), @window.cursor)
}

// From `first` on, any leaves have the tree's tokens that come after a gap.
spec fn Buffer.continues_in(self, leaves: [Leaf<T>], first: Int, gap: Int) -> Bool {
  if leaves.size == 0 { return true }
  start =
    (if gap < @window.cursor { min(gap, @spec_typed_start()) } else { gap - @typed.size }) - first
  tokens = tokens_in(leaves)
  0 <= first < leaves[0].values.size
    and (every leaf in leaves { leaf.values.size > 0 })
    and 0 <= start <= @root.tokens().size - tokens.size
    and identical(@root.tokens()[start..start + tokens.size], tokens)
}

// These are the values of the tokens after a gap, and their kinds start at `offset`.
spec fn Buffer.has_run(self, gap: Int, kinds: [Kind], values: [T], offset: Int) -> Bool {
  0 <= offset <= kinds.size - values.size
    and 0 <= gap <= @tokens.size - values.size
    and every at in 0..values.size {
      kinds[offset + at] == @tokens[gap + at].kind
        and identical(values[at], @tokens[gap + at].value)
    }
}

proof fn Buffer.leaf_has_run(
  self,
  leaves: [Leaf<T>],
  first: Int,
  stop: Int,
  gap: Int,
  kinds: [Kind],
) {
  spec next = gap + stop - first

  require @is_consistent(), leaves.size > 0, @continues_in(leaves, first, gap), 0 <= gap
  require kinds.size == heights.capacity,
    every at in 0..kinds.size { kinds[at] == leaves[0].heights.kind_at(at) }
  require first <= stop <= leaves[0].values.size
  require @window.cursor <= gap or next <= @spec_typed_start()

  claim @has_run(gap, kinds, leaves[0].values[first..stop], first)
  claim if stop < leaves[0].values.size {
    @continues_in(leaves, stop, next)
  } else {
    @continues_in(leaves[1..], 0, next)
  }

  prove identical(tokens_in(leaves), leaves[0].tokens() + tokens_in(leaves[1..]))
  prove every at in 0..stop - first { identical(leaves[0].tokens()[first + at], @tokens[gap + at]) }
}

// The tree has the extents of the tokens that weren't typed.
proof fn Buffer.tree_has_extents(self) {
  require M.has_extents, @is_consistent()
  claim width_of(@extents()) == M.width(@tokens)
  claim if @typed.size == 0 { M.extents(@root.tokens()) == @extents() }
  claim if @window.is_open() {
    M.extents(@root.tokens()) == @extents()[..@spec_typed_start()] + @extents()[@window.cursor..]
      and M.extents_of(@typed) == @extents()[@spec_typed_start()..@window.cursor]
  }
}
