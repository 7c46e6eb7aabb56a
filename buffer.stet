// The tree, and a cursor that makes typing in one place take constant time.
//
// What's typed at the cursor is kept beside the tree, until an edit elsewhere moves it in. So a gap
// after the cursor is further along and at another height than the tree says, and this module makes
// up for that. Heights are measured from the tree's lowest gap, and typing can go below it.

part buffer/limits, lemmas/buffer

import ./extent { Extent, Target, is_token_at, max_width, no_text, width_of }
import ./heights
import ./leaf { Leaf, Token, kinds_of, spliced, tokens_in }
import ./lookup
import ./mark {
  Ahead, Mark, are_marks, bracket_adds_mark, front_has_levels, marks_unfold, plain_keeps_marks,
}
import ./measure { Measure }
import ./node { Branch }
import ./search
import ./summary {
  Height, Kind, floor_around, is_first_at, is_last_at, is_lowest, least_level, level, levels_around,
  max_size, never_below, shifted,
}
import ./window { Window, typing_room }

pub type Buffer<T: Owned, M: Measure<T>> {
  root: Branch<T, M>,
  pub readonly size: Size = 0,
  pub readonly width: Size = 0,
  window: Window = Window.closed(),
  typed: List<T> = [],
  mark: Mark = Mark {},
  ahead: Ahead = Ahead {},

  // The mark from before each typed bracket, for a backspace to restore.
  earlier_marks: List<Mark> = [],

  // In a measured sequence, the extents of the text before what was typed, and before the cursor.
  before_typed: Extent = no_text,
  before_cursor: Extent = no_text,

  // The tokens that all this stands for. `is_sound` ties them to the other fields.
  pub readonly tokens: ProofOnly<List<Token<T>>>,
}

pub fn Buffer.empty() -> Buffer<T, M> {
  claim result.is_sound() and result.size == 0

  Buffer { tokens: proof_only([]), root: Branch.empty() }
}

internal fn Buffer.of(take tokens: List<Token<T>>, width: Size) -> Buffer<T, M> {
  proved require width == M.width(tokens) <= max_width
  claim result.is_sound() and identical(result.tokens, tokens)

  Buffer { size: tokens.size, width, tokens: proof_only(tokens), root: Branch.of_tokens(tokens) }
}

pub inline fn Buffer.is_cursor(self, gap: Size) -> Bool { gap == @window.cursor }

pub inline fn Buffer.is_last_typed(self, at: Size) -> Bool {
  at + 1 == @window.cursor and not @typed.is_empty()
}

internal inline fn Buffer.last_typed_partner(self) -> Size? {
  spec at = @window.cursor - 1
  proved require @is_sound(), @typed.size > 0
  claim match @kinds()[at] {
    :opener => is_first_at(@kinds(), at + 1, @size, level(@kinds(), at), shifted(result, 1))
    :closer => is_last_at(@kinds(), 0, at, level(@kinds(), at + 1), result)
    :plain => result is none
  }

  proof @cursor_is_marked()
  proof marks_unfold(@mark, @earlier_marks, @typed.size, @front(), @back(), @ahead)
  proof front_has_levels(@kinds(), @window.cursor)
  if @mark.past_bracket == @window.cursor { @mark.partner } else { none }
}

internal inline fn Buffer.cursor_depth(self) -> Size {
  proved require @is_sound(), @window.is_open()
  claim is_lowest(@kinds(), 0, @window.cursor, @cursor_level() - result) by { @cursor_is_marked() }

  @mark.depth
}

// The innermost opener that's open at the cursor.
internal inline fn Buffer.opener_behind(self) -> Size? {
  proved require @is_sound(), @window.is_open()
  claim is_last_at(@kinds(), 0, @window.cursor, @cursor_level() - 1, result) by {
    @cursor_is_marked()
  }

  @mark.opener
}

// The first closer after the cursor that has no opener after it.
internal inline fn Buffer.closer_ahead(self) -> Size? {
  proved require @is_consistent(), @window.is_open(), @ahead.describes(@back())
  claim is_first_at(@kinds(), @window.cursor, @size, @cursor_level() - 1, shifted(result, 1))

  proof @ahead.is_true_of(@kinds(), @window.cursor)
  @window.cursor + try @ahead.closer_distance
}

internal inline fn Buffer.unmatched_count(self) -> Size {
  proved require @is_sound()
  claim result == level(@kinds(), @size) - 2 * least_level(@kinds(), 0, @size)

  proof if @window.is_open() { @cursor_is_marked() } else { @root.summary_is_true() }
  if @window.is_closed() { @root.summary().loose_brackets() } else { @mark.unmatched }
}

internal inline fn Buffer.type_in(edit self, gap: Size, kind: Kind, take value: T) {
  proved require @is_sound(), gap <= @size, @has_room(1, M.spec_extent_of(value).width)
  claim @is_sound()
  claim identical(@tokens, spliced(old @tokens, gap, gap, [Token { kind, value }]))

  if gap != @window.cursor or @typed.size == typing_room { @move_cursor(gap) }

  spec was = self
  @append_typed(kind, value)
  if kind != :plain { @mark_bracket(kind) }
  proof if kind == :plain {
    plain_keeps_marks(@mark, @earlier_marks, was.typed.size, was.front(), was.back(), @ahead)
  }
}

// This leaves the marks as they were.
inline fn Buffer.append_typed(edit self, kind: Kind, take value: T) {
  spec was = old self
  spec gap = was.window.cursor
  proved require @is_consistent(), @window.is_open(), @typed.size < typing_room
  proved require @is_measured(), @has_room(1, M.spec_extent_of(value).width)
  claim @is_measured()
  claim @is_consistent() and @window.cursor == gap + 1 and @typed.size == was.typed.size + 1
  claim identical(@tokens, spliced(was.tokens, gap, gap, [Token { kind, value }]))
  claim @front() == was.front() + [kind] and @back() == was.back()
  claim @mark == was.mark and @earlier_marks == was.earlier_marks and @ahead == was.ahead

  proof summary.levels_are_near(@kinds(), @spec_typed_start(), gap)
  proof if M.has_extents {
    @tree_has_extents()
    extent.continued(@extents(), 0, gap)
  }

  @tokens = proof_only(spliced(@tokens, gap, gap, [Token { kind, value }]))
  @width += M.extent_of(value).width
  if M.has_extents { @before_cursor = @before_cursor.then(M.extent_of(value)) }
  @typed.push(value)
  @size += 1
  @window.push(kind)
  prove @kinds() == @window.kinds
  prove if M.has_extents {
    @extents()[..@spec_typed_start()] == was.extents()[..@spec_typed_start()]
      and @extents()[..gap] == was.extents()[..gap]
  }
}

// The closers ahead pair up with the openers that are open at the cursor, and the rest of whichever
// there are more of are unmatched.
fn Buffer.mark_bracket(edit self, kind: Kind) {
  spec was = old self
  spec gap = was.window.cursor - 1
  proved require @is_consistent(), @typed.size > 0, @kinds()[gap] == kind, kind != :plain
  proved require @is_measured(), @ahead.describes(@back())
  proved require are_marks(@mark, @earlier_marks, @typed.size - 1, @kinds()[..gap], @back(), @ahead)
  claim @is_sound() and identical(@tokens, was.tokens)

  spec front = @kinds()[..gap]
  proof marks_unfold(@mark, @earlier_marks, @typed.size - 1, front, @back(), @ahead)
  proof front_has_levels(@kinds(), gap)
  proof front_has_levels(@kinds(), gap + 1)
  prove @cursor_level() == level(@kinds(), gap) + kind.step
  Mark { depth, unmatched, opener, .. } = @mark
  prove depth <= 2 * max_size and @ahead.loose_closers <= max_size
  prove unmatched >= (depth - @ahead.loose_closers).abs()
  past_bracket = @window.cursor
  next = if kind == :opener {
    Mark {
      depth: depth + 1,
      unmatched: if depth < @ahead.loose_closers { unmatched - 1 } else { unmatched + 1 },
      opener: past_bracket - 1,
      past_bracket,
      partner: @closer_ahead(),
    }
  } else {
    Mark {
      depth: max(depth - 1, 0),
      unmatched: if depth > @ahead.loose_closers { unmatched - 1 } else { unmatched + 1 },
      opener: if depth > 1 and opener is some(at) {
        @last_at(at, @window.height - 1)
      } else {
        none
      },
      past_bracket,
      partner: opener,
    }
  }

  prove is_last_at(@kinds(), 0, gap + 1, @cursor_level() - 1, next.opener)
  prove @front() == front + [kind]
  proof bracket_adds_mark(
    @mark,
    @earlier_marks,
    @typed.size - 1,
    front,
    @back(),
    @ahead,
    kind,
    next,
  )
  @earlier_marks.push(@mark)
  @mark = next
}

internal inline fn Buffer.remove(edit self, at: Size) -> Token<T> {
  proved require @is_sound(), at < @size
  claim @is_sound()
  claim identical(@tokens, (old @tokens).without(at)) and identical(result, (old @tokens)[at])

  if not @is_last_typed(at) { return @remove_from_tree(at) }

  spec was = self
  proof marks_unfold(@mark, @earlier_marks, @typed.size, @front(), @back(), @ahead)
  if @mark.past_bracket == @window.cursor { @mark = @earlier_marks.pop() else never }

  @size -= 1
  @tokens = proof_only(@tokens.without(at))
  token = Token { kind: @window.pop(), value: @typed.pop() else never }
  proof levels_around(was.kinds(), @kinds(), at, 1)
  prove @front() == was.front()[..at] and @back() == was.back()
  if M.has_extents {
    @width -= M.extent_of(token.value).width
    prove @extents()[..@spec_typed_start()] == was.extents()[..@spec_typed_start()]
    @before_cursor = @extent_into_typed(at)
  }

  token
}

fn Buffer.remove_from_tree(edit self, at: Size) -> Token<T> {
  proved require @is_sound(), at < @size
  claim @is_sound()
  claim identical(@tokens, (old @tokens).without(at)) and identical(result, (old @tokens)[at])

  var removed = @remove_all(at, at + 1)
  removed.remove(0)
}

// Inserts a token, without expecting more to be typed after it.
internal fn Buffer.insert(edit self, gap: Size, kind: Kind, take value: T) {
  proved require @is_sound(), gap <= @size, @has_room(1, M.spec_extent_of(value).width)
  claim @is_sound()
  claim identical(@tokens, spliced(old @tokens, gap, gap, [Token { kind, value }]))

  @settle()
  @size += 1
  @width += M.extent_of(value).width
  node.insert(edit @root, gap, Token { kind, value })
  @tokens = proof_only(@root.tokens())
}

internal fn Buffer.insert_all(edit self, gap: Size, take tokens: List<Token<T>>, width: Size) {
  proved require @is_sound(), gap <= @size, width == M.width(tokens), @has_room(tokens.size, width)
  claim @is_sound() and identical(@tokens, spliced(old @tokens, gap, gap, tokens))

  @settle()
  @size += tokens.size
  @width += width
  node.insert_all(edit @root, gap, tokens)
  @tokens = proof_only(@root.tokens())
}

internal fn Buffer.remove_all(edit self, start: Size, end: Size) -> List<Token<T>> {
  proved require @is_sound(), start <= end <= @size
  claim @is_sound() and identical(@tokens, spliced(old @tokens, start, end, []))
  claim identical(result, (old @tokens)[start..end])

  @settle()
  @size -= end - start
  removed = node.remove(edit @root, start, end)
  if M.has_extents { @width = @root.extent().width }
  @tokens = proof_only(@root.tokens())
  removed
}

// This leaves the cursor after the token, so moving it again doesn't change the tree.
internal fn Buffer.move_token(edit self, from: Size, to: Size) {
  spec was = old self
  proved require @is_sound(), from < @size, to < @size
  claim @is_sound()
    and identical(@tokens, spliced(was.tokens.without(from), to, to, [was.tokens[from]]))

  Token { kind, value } = take @remove(from)
  @type_in(to, kind, value)
}

// Moves what was typed into the tree, and leaves no cursor.
fn Buffer.settle(edit self) {
  proved require @is_sound()
  claim @is_sound() and not @window.is_open() and identical(@tokens, old @tokens)

  if not @typed.is_empty() {
    start = @typed_start()
    run = Leaf.of(@typed.take(), @window.levels_from(start))
    prove identical(run.tokens(), @tokens[start..@window.cursor])
    proof measure.splice_has_width<T, M>(@tokens, start, @window.cursor, [])
    node.insert_leaf(edit @root, start, run)
    @earlier_marks.clear()
  }

  @window.close()
}

fn Buffer.move_cursor(edit self, gap: Size) {
  proved require @is_sound(), gap <= @size
  claim @is_sound() and @window.cursor == gap and @typed.size == 0
  claim identical(@tokens, old @tokens)

  is_jump = gap < @window.start or gap > @window.end
  @settle()
  (location, lowest_before, lowest) = search.survey(@root, gap)
  root: ProofOnly<Branch<T, M>> = proof_only(@root)
  @window.fill(gap, location, root)

  // These values are about to be edited or drawn, and can arrive while the typing goes on.
  if is_jump {
    for leaf in location.leaves[max(location.slot - 1, 0)..].first_items(3) { leaf.prefetch() }
  }

  if M.has_extents {
    @before_typed = lookup.extent_before(@root, gap)
    @before_cursor = @before_typed
  }

  @typed.reserve_exact(typing_room)
  @mark_cursor(lowest_before, lowest)
}

// Takes the least heights before the cursor and after it.
inline fn Buffer.mark_cursor(edit self, lowest_before: Int, lowest: Int) {
  proved require @is_consistent(), @window.is_open(), @typed.size == 0, @earlier_marks.size == 0
  proved require @is_measured()
  proved require is_lowest(@kinds(), 0, @window.cursor, @bottom() + lowest_before)
  proved require is_lowest(@kinds(), @window.cursor, @size, @bottom() + lowest)
  claim @is_sound() and @window.cursor == old @window.cursor and @typed.size == 0
  claim identical(@tokens, old @tokens)

  gap = @window.cursor
  height = @window.height
  proof @root.summary_is_true()
  prove @root.kinds() == @kinds()
  prove min(lowest_before, lowest) == 0 and max(lowest_before, lowest) <= height
  depth = height - lowest_before
  loose_closers = height - lowest
  opener = if depth > 0 { @last_at(gap, height - 1) } else { none }
  past_closer = if loose_closers > 0 { @first_at(gap, height - 1) } else { none }
  @mark = Mark { depth, unmatched: @root.summary().loose_brackets(), opener }
  @ahead = Ahead {
    loose_closers,
    closer_distance: if past_closer is some(past) { past - 1 - gap } else { none },
  }

  proof front_has_levels(@kinds(), gap)
  proof @ahead.is_true_of(@kinds(), gap)
  prove @mark.describes(@front(), @back(), @ahead)
}

inline fn Buffer.typed_start(self) -> Int { @window.cursor - @typed.size }

// How much typing has raised the gaps after the cursor.
inline fn Buffer.typed_rise(self) -> Int { @window.height - @window.base }

// Where the tree has a token that wasn't typed, or the gap before that token.
inline fn Buffer.in_tree(self, at: Size) -> Int {
  if at < @window.cursor { at } else { at - @typed.size }
}

internal inline fn Buffer.kind(self, at: Size) -> Kind {
  proved require @is_consistent(), at < @size
  claim result == @kinds()[at]

  if @window.start <= at < @window.end { return @window.kind(at) }
  location = search.locate(@root, @in_tree(at))
  prove identical(location.leaves[location.slot].tokens()[location.at], @tokens[at])
  location.leaf().heights.kind(location.at)
}

internal inline fn Buffer.value(self, at: Size) -> read T {
  proved require @is_consistent(), at < @size
  claim identical(result, @tokens[at].value)

  if @typed_start() <= at < @window.cursor { return @typed[at - @typed_start()] }
  location = search.locate(@root, @in_tree(at))
  location.leaf().values[location.at]
}

// Calls `visit` with the position, kind and value of each token from `start` up to `end`.
internal inline fn Buffer.each<T: Owned, M: Measure<T>, E>(
  self,
  start: Size,
  end: Size,
  visit: fn(Int, Kind, T) fails E,
) fails E {
  proved require @is_consistent(), start <= end <= @size
  claim before hand_over<T>(at, kind, value) {
    at == start + hand_over.calls.size
      and at < end
      and kind == @kinds()[at]
      and identical(value, @tokens[at].value)
  } except [visit]

  claim if succeeds {
    hand_over.calls.size == end - start and hand_over never failed
  } except [visit]

  var at = start, rest = Rest<T> {}, kinds = [Kind.plain; heights.capacity]
  while at < end {
    invariant start <= at <= end and (at == end or @continues_in(rest.leaves, rest.first, at))
    invariant hand_over.calls.size == at - start and hand_over never failed
    decreases end - at

    run = Walk { buffer: self, at, end, rest }.next_run(edit kinds)
    values = run.values.first_items(end - at)
    for i, kind in kinds[run.offset..run.offset + values.size] {
      invariant hand_over.calls.size == at + i - start and hand_over never failed

      hand_over(at + i, kind, values[i], visit)
    }

    (at, rest) = (at + values.size, run.rest)
  }
}

// The rest of the leaves under one parent, and the first token in them that's still to come.
data Rest<T: Owned> { leaves: [Leaf<T>] = [], first: Int = 0 }

// Some neighboring tokens' values. Their kinds are in an array of the caller's, from `offset` on.
data Run<T: Owned> { values: [T], offset: Size, rest: Rest<T> }
  where 0 < values.size <= heights.capacity - offset

// A walk that has got as far as gap `at`. The claim stands in for a `proved require`, and
// nesting.stet says why.
type Walk<T: Owned, M: Measure<T>> { buffer: read Buffer<T, M>, at: Size, end: Size, rest: Rest<T> }
  claim @buffer.is_consistent()
    and @at < @end <= @buffer.size
    and @buffer.continues_in(@rest.leaves, @rest.first, @at)

// Reads on to the end of a leaf, or of what was typed.
fn Walk.next_run(self, edit kinds: [Kind; heights.capacity]) -> Run<T> {
  claim @buffer.has_run(@at, kinds, result.values, result.offset)
  claim @buffer.continues_in(result.rest.leaves, result.rest.first, @at + result.values.size)

  Walk { buffer, at, end, rest } = self
  offset = at - buffer.typed_start()
  if 0 <= offset < buffer.typed.size {
    buffer.window.write_kinds(buffer.typed_start(), edit kinds[..buffer.typed.size])
    return Run { values: buffer.typed[offset..], offset, rest }
  }

  var leaves = rest.leaves, first = rest.first
  if leaves.is_empty() {
    location = search.locate(buffer.root, buffer.in_tree(at))
    (leaves, first) = (location.leaves[location.slot..], Int(location.at))
  }

  leaf = leaves[0]
  if leaves.size > 1 and leaf.values.size - first < end - at { leaves[1].prefetch() }
  leaf.heights.write_kinds(edit kinds)

  // A leaf that was typed into is read in two runs, with the typed tokens between them.
  stop = if offset < 0 { min(first - offset, leaf.values.size) } else { leaf.values.size }
  proof buffer.leaf_has_run(leaves, first, stop, at, kinds)
  Run {
    values: leaf.values[first..stop],
    offset: first,
    rest: if stop < leaf.values.size {
      Rest { leaves, first: stop }
    } else {
      Rest { leaves: leaves[1..] }
    },
  }
}

// `each` calls `visit` through this, since a claim can't name a closure's calls. Each claim about
// it needs `except [visit]`, or it would forbid a closure to call `each` or `tokens` itself.
pub inline fn hand_over<T: Owned, E>(at: Int, kind: Kind, value: T, visit: fn(Int, Kind, T) fails E)
    fails E {
  visit(at, kind, value)
}

internal inline fn Buffer.height(self, gap: Size) -> Height {
  proved require @is_consistent(), gap <= @size
  claim result == level(@kinds(), gap) - @bottom()

  proof @tree_has_levels()
  if @window.start <= gap <= @window.end { return @window.height_at(gap) }
  search.locate(@root, @in_tree(gap)).height() + if gap < @window.start { 0 } else { @typed_rise() }
}

// Finds the first gap after `start` that's at a height, which is below `start`'s own.
internal fn Buffer.first_at(self, start: Size, height: Height) -> Size? {
  spec target = @bottom() + height
  proved require @is_consistent(), start <= @size, target < level(@kinds(), start)
  claim is_first_at(@kinds(), start, @size, target, result)

  proof @tree_has_levels()
  if start < @window.start {
    found = search.first_at(@root, start, height)
    if @window.is_closed() or (found is some(gap) and gap <= @window.start) { return try found }
  }

  prove never_below(@kinds(), start, max(start, @window.start), target + 1)
  if start < @window.end and @window.first_at(max(start, @window.start), height) is some(gap) {
    return gap
  }

  beyond = max(start, @window.end) - @typed.size
  found = search.first_at(@root, beyond, height - @typed_rise())
  proof @floor_beyond(
    beyond,
    (found else @root.tokens().size + 1) - 1,
    target - @spec_typed_rise() + 1,
  )
  @typed.size + try found
}

// The mirror image of `first_at`.
internal fn Buffer.last_at(self, end: Size, height: Height) -> Size? {
  spec target = @bottom() + height
  proved require @is_consistent(), end <= @size, target < level(@kinds(), end)
  claim is_last_at(@kinds(), 0, end, target, result)

  proof @tree_has_levels()
  if end > @window.end {
    found = search.last_at(@root, end - @typed.size, height - @typed_rise())
    if found is some(gap) and gap + @typed.size >= @window.end { return gap + @typed.size }
  }

  prove never_below(@kinds(), min(end, @window.end), end, target + 1)
  if end > @window.start and @window.last_at(min(end, @window.end), height) is some(gap) {
    return gap
  }

  try search.last_at(@root, min(end, @window.start), height)
}

// The least height from gap `start` to gap `end`, including both.
internal fn Buffer.lowest(self, start: Size, end: Size) -> Int {
  proved require @is_consistent(), start <= end <= @size
  claim is_lowest(@kinds(), start, end, @bottom() + result)

  proof @tree_has_levels()
  var least = Int.max_value()
  if start <= @window.end and @window.start <= end {
    least = @window.lowest(max(start, @window.start), min(end, @window.end))
  }

  if start < @window.start {
    least = min(least, search.lowest(@root, start, min(end, @window.start)))
  }

  if end > @window.end {
    from = max(start, @window.end) - @typed.size
    beyond = search.lowest(@root, from, end - @typed.size)
    proof @floor_beyond(from, end - @typed.size, @bottom() + beyond)
    least = min(least, beyond + @typed_rise())
  }

  least
}

// Whether the gaps on both sides of a span are known to go lower than its lowest.
internal inline fn Buffer.is_known_above(self, start: Size, end: Size, lowest: Height) -> Bool {
  spec floor = @bottom() + lowest
  proved require @is_sound(), end <= @size, never_below(@kinds(), start, end, floor)
  claim if result {
    not never_below(@kinds(), 0, start, floor) and not never_below(@kinds(), end, @size, floor)
  }

  proof if @window.is_open() { @cursor_is_marked() }
  start <= @window.cursor <= end
    and @window.height - min(@mark.depth, @ahead.loose_closers) < lowest
}

internal inline fn Buffer.extent_before(self, gap: Size) -> Extent {
  proved require M.has_extents, @is_consistent(), @is_measured(), gap <= @size
  claim result.measures(@extents()[..gap])

  if gap == @window.cursor { return @before_cursor }
  if @typed_start() <= gap < @window.cursor { return @extent_into_typed(gap) }

  spec settled = M.extents(@root.tokens())
  proof @tree_has_extents()
  in_tree = lookup.extent_before(@root, @in_tree(gap))
  if gap < @window.cursor {
    prove settled[..gap] == @extents()[..gap]
    return in_tree
  }

  proof extent.continued(@extents(), 0, gap)
  proof extent.continued_after_part(
    @extents(),
    settled,
    @spec_typed_start(),
    @window.cursor,
    gap - @typed.size,
  )
  @before_cursor.then(in_tree.after(@before_typed))
}

// The extent of the text before a gap that's among the typed tokens, or at either end of them.
inline fn Buffer.extent_into_typed(self, gap: Size) -> Extent {
  proved require M.has_extents, @is_consistent(), @window.is_open(), M.width(@tokens) <= max_width
  proved require @spec_typed_start() <= gap <= @window.cursor,
    @before_typed.measures(@extents()[..@spec_typed_start()])
  claim result.measures(@extents()[..gap])

  values = @typed[..gap - @typed_start()]
  proof @tree_has_extents()
  proof extent.continued(@extents(), @spec_typed_start(), gap)
  prove M.extents_of(values) == @extents()[@spec_typed_start()..gap]
  @before_typed.then(measure.total<T, M>(values))
}

// Finds the first token whose text goes beyond a target.
internal fn Buffer.token_at(self, target: Target) -> Size? {
  proved require M.has_extents, @is_consistent(), @is_measured()
  proved require if target is :position(_, column) { column <= max_width }
  claim is_token_at(@extents(), target, result)

  start = @typed_start()
  spec settled = M.extents(@root.tokens())
  proof @tree_has_extents()
  if @typed.is_empty() or @before_typed.passes(target) {
    found = lookup.token_at(@root, target)
    proof if @typed.size > 0 {
      extent.found_in_front(@extents(), settled, start, target, found)
    }

    return found
  }

  proof extent.continued(@extents(), start, @window.cursor)
  if @before_cursor.passes(target) {
    rest = target.after(@before_typed)
    (at, _) = measure.find<T, M>(@typed, rest) else never
    proof extent.found_in_part(@extents(), start, @window.cursor, target, rest, at)
    return start + at
  }

  // In the tree, what follows the cursor comes right after what's before the typed tokens.
  rest = target.after(@before_cursor)
  moved = rest.behind(@before_typed)
  found = lookup.token_at(@root, moved)
  proof extent.found_after_part(
    @extents(),
    settled,
    start,
    @window.cursor,
    target,
    rest,
    moved,
    found,
  )
  @typed.size + try found
}

pub spec fn Buffer.extents(self) -> [Extent] { M.extents(@tokens) }

pub spec fn Buffer.kinds(self) -> [Kind] { kinds_of(@tokens) }

pub spec fn Buffer.tree_height(self) -> Int { @root.children.tree_height() }

// The level that heights are measured from.
pub spec fn Buffer.bottom(self) -> Int { @root.bottom() }

// The tokens are all there, and the answers that are ready at the cursor are right.
pub spec fn Buffer.is_sound(self) -> Bool {
  @is_consistent()
    and @is_measured()
    and if @window.is_open() {
      @ahead.describes(@back())
        and are_marks(@mark, @earlier_marks, @typed.size, @front(), @back(), @ahead)
    } else {
      @earlier_marks.size == 0
    }
}

// The tree has the tokens that weren't typed, and the window looks onto them all.
pub spec fn Buffer.is_consistent(self) -> Bool {
  if not (@root.is_root() and @size == @tokens.size <= max_size) { return false }
  if not @window.is_open() {
    return @typed.size == 0 and identical(@root.tokens(), @tokens)
  }

  start = @spec_typed_start()
  @window.kinds == @kinds()
    and @typed.size <= typing_room
    and @window.start <= start <= @window.start + window.reach
    and identical(@root.tokens(), @tokens[..start] + @tokens[@window.cursor..])
    and (every at in 0..@typed.size { identical(@typed[at], @tokens[start + at].value) })
    and @window.base == level(@kinds(), start) - @bottom()
    and @window.height == @cursor_level() - @bottom()
}

// The total width is right, and so are the extents that are kept at the cursor.
pub spec fn Buffer.is_measured(self) -> Bool {
  require @is_consistent()

  @width == M.width(@tokens) <= max_width
    and if M.has_extents and @window.is_open() {
      @before_typed.measures(@extents()[..@spec_typed_start()])
        and @before_cursor.measures(@extents()[..@window.cursor])
    } else {
      true
    }
}

spec fn Buffer.spec_typed_start(self) -> Int { @window.cursor - @typed.size }

spec fn Buffer.spec_typed_rise(self) -> Int { @window.height - @window.base }

pub spec fn Buffer.cursor_level(self) -> Int { level(@kinds(), @window.cursor) }

spec fn Buffer.front(self) -> [Kind] { @kinds()[..min(@window.cursor, @tokens.size)] }

spec fn Buffer.back(self) -> [Kind] { @kinds()[min(@window.cursor, @tokens.size)..] }
