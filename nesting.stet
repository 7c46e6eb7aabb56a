// An editable sequence of tokens that knows how its brackets nest, even while they're unbalanced.
//
// Token `i` lies between gap `i` and gap `i + 1`, so a cursor is a gap from 0 to the size. As with
// a List, it's the caller's mistake to pass a position that's outside the sequence.

// In every module here, a function that has a `proved require` is private or `internal`. If it were
// `pub`, each user's release would have to prove it for their type, with the claims behind it.
// Those lines and the types' claims call only spec functions. A user's `must not panic` accepts no
// proof that supposes a call of code to return, even one as simple as `size()`.
//
// A public call that has a guard isn't `inline`, which would put it under a user's own `must` line.
// A call that adds tokens is `inline`, and just tests the limits and calls its `_within_limits`
// half. So a user's own test can rule its panic out. That only works while it has no claim and
// edits no field, so its claims are in proved.stet. A `require` would stop users who don't test the
// limits, if they say `must only panic explicitly`.
//
// A user's claim may ask a question that their code never runs. Stet won't try it if it reaches an
// unused function with a `proved require` that calls a used one with another. An `inline` caller
// counts as part of its own caller. So a question's helper that has a `proved require` is `inline`,
// unless it's the only caller of each such function that it calls. If it can't be `inline`:
// - It takes its arguments as a record whose claim is its condition, as `search.Gap` does.
// - Or what it shares requires nothing, and claims `if` its condition holds, as `slot_at` does.
//
// A user's proof may also need to know that a question returns. Stet works that out by a short
// search, so a helper can need a step that our own proof doesn't, as `search.descend` does.
// slow/every_question.sh finds a function that breaks either rule.
pub module

import ./rules {
  are_partners, has_partner_in, is_balanced_item, is_item, is_pair, is_paired_closer,
  is_paired_opener, is_unmatched, keeps_pairs, move_keeps_pairs, separates_no_pair, stack,
}
import ./buffer { Buffer, checked_width, hand_over }
import ./extent { Target, max_width }
import ./layout {
  column_at, covers, covers_offset, is_on_lines, is_past, last_line_of, line_at, offset_at,
}
import ./leaf { spliced }
import ./measure { KeepsExtents }
import ./summary { Height, is_first_at, is_last_at, least_level, level, max_size }

// A token is an `:opener`, a `:closer` or `:plain`.
pub type Kind = summary.Kind

// A token's `kind`, and any `value` that you want to keep with it.
pub type Token<T: Owned> = leaf.Token<T>

// A token's `width`, how many line `breaks` it holds, and its `tail`, the width after the last one.
pub type Extent = extent.Extent

// Any `value` of yours, and the `extent` of its token.
pub type Measured<V: Owned> = measure.Measured<V>

// The tokens from gap `start` to gap `end`.
pub data Span { start: Size, end: Size } where start <= end

// Where a gap is in the text. Each number counts from 0.
pub data Place { offset: Size, line: Size, column: Size }

// The positions of two brackets that are partners.
pub data Pair { opener: Size, closer: Size } where opener < closer < max_size

// The pair's brackets and all that's between them.
pub fn Pair.outside(self) -> Span {
  claim terminates
  claim never panics
  claim result.start == @opener and result.end == @closer + 1

  Span { start: @opener, end: @closer + 1 }
}

pub fn Pair.inside(self) -> Span {
  claim terminates
  claim never panics
  claim result.start == @opener + 1 and result.end == @closer

  Span { start: @opener + 1, end: @closer }
}

// Toward the end of the sequence, or toward its start.
pub type Direction = forward | backward

// A span couldn't be wrapped, since one of its brackets has no partner inside it.
pub data Unbalanced { span: Span }

Unbalanced is Shown {
  fn text(self) -> Text {
    "the tokens from {@span.start} to {@span.end} aren't balanced"
  }
}

pub type Sequence<T: Owned, M: Measure<T> = NoExtents> { buffer: Buffer<T, M> }
  claim @buffer.is_sound()

// A sequence that also knows where its tokens lie in the text. Each of its values has an extent.
pub type MeasuredSequence<V: Owned> = Sequence<Measured<V>, WithExtents>

// You only have to name these in code that's for both kinds of sequence.
pub trait Measure<T: Owned> = measure.Measure<T>
pub type NoExtents = measure.NoExtents
pub type WithExtents = measure.WithExtents

pub fn Sequence.new() -> Sequence<T, M> {
  claim terminates
  claim never panics
  claim result.size() == 0

  Sequence { buffer: Buffer.empty() }
}

// Takes linear time.
pub inline fn Sequence.of(take tokens: List<Token<T>>) -> Sequence<T, M> {
  width = checked_width<T, M>(tokens)
  Sequence<T, M>.of_within_limits(tokens, width)
}

fn Sequence.of_within_limits(take tokens: List<Token<T>>, width: Size) -> Sequence<T, M> {
  proved require width == M.width(tokens) <= max_width
  claim terminates
  claim never panics
  claim identical(result.contents(), old tokens)

  Sequence { buffer: Buffer.of(tokens, width) }
}

pub inline fn Sequence.size(self) -> Size {
  claim terminates
  claim never panics
  claim result == @contents().size

  @buffer.size
}

pub fn Sequence.whole(self) -> Span {
  claim terminates
  claim never panics
  claim result.start == 0 and result.end == @contents().size

  Span { start: 0, end: @size() }
}

pub fn Sequence.kind(self, at: Int) -> Kind {
  require 0 <= at < @size()
  claim terminates
  claim never panics
  claim result == @kinds()[at]

  @buffer.kind(at)
}

pub fn Sequence.value(self, at: Int) -> read T {
  require 0 <= at < @size()
  claim terminates
  claim never panics
  claim identical(result, @contents()[at].value)

  @buffer.value(at)
}

pub fn Sequence.extent<T: Owned, M: KeepsExtents<T>>(self, at: Int) -> Extent {
  require 0 <= at < @size()
  claim terminates
  claim never panics
  claim result == @extents()[at]

  M.extent_of(@buffer.value(at))
}

// Calls `visit` with the position, kind and value of each token in a span, in order. It stops at
// the first call that fails.
pub fn Sequence.each<T: Owned, M: Measure<T>, E>(self, span: Span, visit: fn(Int, Kind, T) fails E)
    fails E {
  require span.end <= @size()

  // Whether this ends or panics is up to `visit`. `tokens` shows that the walk itself is safe.
  claim before hand_over<T>(at, kind, value) {
    at == span.start + hand_over.calls.size
      and at < span.end
      and kind == @kinds()[at]
      and identical(value, @contents()[at].value)
  } except [visit]

  claim before hand_over(_) { hand_over never failed } except [visit]
  claim if succeeds {
    hand_over.calls.size == span.end - span.start and hand_over never failed
  } except [visit]

  @buffer.each(span.start, span.end, (at, kind, value) => visit(at, kind, value))
}

// Returns a copy of the tokens in a span.
pub fn Sequence.tokens<T: Owned + Copy, M: Measure<T>>(self, span: Span) -> List<Token<T>> {
  require span.end <= @size()
  claim terminates
  claim never panics
  claim identical(result, @contents()[span.start..span.end])

  var tokens = List<Token<T>>()
  tokens.reserve_exact(span.end - span.start)
  @each(span, (_at, kind, value) => {
    invariant identical(tokens, @contents()[span.start.._at])

    tokens.push(Token { kind, value })
  })

  tokens
}

pub inline fn Sequence.insert(edit self, gap: Int, kind: Kind, take value: T) {
  require 0 <= gap <= @size()

  @buffer.check_room(1, M.extent_of(value).width)
  @insert_within_limits(gap, kind, value)
}

fn Sequence.insert_within_limits(edit self, gap: Size, kind: Kind, take value: T) {
  proved require gap <= @buffer.size, @buffer.has_room(1, M.spec_extent_of(value).width)
  claim terminates
  claim never panics except ["deep recursion"]
  claim identical(
    @contents(),
    spliced((old self).contents(), gap, gap, [Token { kind, value: old value }]),
  )

  @buffer.type_in(gap, kind, value)
}

pub inline fn Sequence.insert_all(edit self, gap: Int, take tokens: List<Token<T>>) {
  require 0 <= gap <= @size()

  width = checked_width<T, M>(tokens)
  @buffer.check_room(tokens.size, width)
  @insert_all_within_limits(gap, tokens, width)
}

fn Sequence.insert_all_within_limits(
  edit self,
  gap: Size,
  take tokens: List<Token<T>>,
  width: Size,
) {
  proved require gap <= @buffer.size, width == M.width(tokens), @buffer.has_room(tokens.size, width)
  claim terminates
  claim never panics except ["deep recursion"]
  claim identical(@contents(), spliced((old self).contents(), gap, gap, old tokens))

  @buffer.insert_all(gap, tokens, width)
}

pub fn Sequence.remove(edit self, at: Int) -> ignorable Token<T> {
  require 0 <= at < @size()
  claim terminates
  claim never panics except ["deep recursion"]
  claim identical(@contents(), (old self).contents().without(at))
  claim identical(result, (old self).contents()[at])

  @buffer.remove(at)
}

pub fn Sequence.remove_all(edit self, span: Span) -> ignorable List<Token<T>> {
  require span.end <= @size()
  claim terminates
  claim never panics except ["deep recursion"]
  claim identical(@contents(), spliced((old self).contents(), span.start, span.end, []))
  claim identical(result, (old self).contents()[span.start..span.end])

  @buffer.remove_all(span.start, span.end)
}

// Puts a new token in an old one's place, and returns the old one.
pub inline fn Sequence.replace(
  edit self,
  at: Int,
  kind: Kind,
  take value: T,
) -> ignorable Token<T> {
  require 0 <= at < @size()

  // The old token only has to be looked up if the new one wouldn't fit beside it.
  width = M.extent_of(value).width
  if M.has_extents and @buffer.is_too_wide(width, freed: 0) {
    @buffer.check_width(width, freed: M.extent_of(@value(at)).width)
  }

  @replace_within_limits(at, kind, value)
}

fn Sequence.replace_within_limits(edit self, at: Size, kind: Kind, take value: T) -> Token<T> {
  proved require at < @buffer.size
  proved require @buffer.has_room(0, M.spec_extent_of(value).width - @extents()[at].width)
  claim terminates
  claim never panics except ["deep recursion"]
  claim identical(
    @contents(),
    (old self).contents().with_item_at(at, Token { kind, value: old value }),
  )
  claim identical(result, (old self).contents()[at])

  // Every answer about brackets depends on the kinds alone, so then no partner changes.
  claim if kind == result.kind { @kinds() == (old self).kinds() }

  // This leaves the cursor after the token, so replacing it again takes constant time.
  replaced = @buffer.remove(at)
  @buffer.type_in(at, kind, value)
  replaced
}

// Puts a new pair around a balanced span, and returns it. Every other bracket keeps its partner, or
// stays unmatched. Around any other span the new brackets would take partners from the old, so that
// fails and changes nothing.
pub inline fn Sequence.wrap(edit self, span: Span, take opener: T, take closer: T) -> ignorable Pair
    fails Unbalanced {
  require span.end <= @size()

  if not @is_balanced(span) { fail Unbalanced { span } }
  @buffer.check_room(2, M.extent_of(opener).width + M.extent_of(closer).width)
  @wrap_within_limits(span, opener, closer)
}

fn Sequence.wrap_within_limits(edit self, span: Span, take opener: T, take closer: T) -> Pair {
  proved require span.end <= @buffer.size, rules.is_balanced(@kinds(), span.start, span.end)
  proved require @buffer.has_room(
    2,
    M.spec_extent_of(opener).width + M.spec_extent_of(closer).width,
  )
  claim terminates
  claim never panics except ["deep recursion"]
  spec before = (old self).contents()
  spec wrapped = [Token { kind: :opener, value: old opener }]
    + before[span.start..span.end]
    + [Token { kind: :closer, value: old closer }]
  claim identical(@contents(), spliced(before, span.start, span.end, wrapped))
  claim result.opener == span.start and is_pair(@kinds(), result.opener, result.closer)
  claim keeps_pairs((old self).kinds(), @kinds(), span.start, span.end)

  @buffer.insert(span.end, :closer, closer)
  @buffer.insert(span.start, :opener, opener)
  proof rules.wrapping_keeps_pairs((old self).kinds(), @kinds(), span.start, span.end)
  Pair { opener: span.start, closer: span.end + 1 }
}

// Stretches the pair that has a bracket at `at` over its next or previous sibling, and returns it.
// Returns none, and changes nothing, if that token has no partner or there's no such sibling. It
// does the same if the sibling is an unmatched bracket, which `wrap` wouldn't take in either.
pub fn Sequence.stretch(edit self, at: Int, direction: Direction) -> Pair? {
  require 0 <= at < @size()
  claim terminates
  claim never panics except ["deep recursion"]
  spec was = old self
  spec own = was.item(at)
  claim every stretched: Pair {
    (result == stretched)
      == (is_pair(was.kinds(), own.start, own.end - 1) and match direction {
        :forward => stretched.opener == own.start
          and is_balanced_item(was.kinds(), own.end, stretched.closer + 1)
        :backward => stretched.closer == own.end - 1
          and is_balanced_item(was.kinds(), stretched.opener, own.start)
      })
  }

  claim if result is none { identical(self, was) }

  // One bracket moves. No token is lost or changed, and none gains or loses a partner.
  claim if result is some(pair) {
    (from, to) = if direction == :forward {
      (own.end - 1, pair.closer)
    } else {
      (own.start, pair.opener)
    }

    identical(@contents(), spliced(was.contents().without(from), to, to, [was.contents()[from]]))
      and move_keeps_pairs(was.kinds(), @kinds(), from, to)
      and is_pair(@kinds(), pair.opener, pair.closer)
  }

  other = try @partner(at)
  (opener, closer) = (min(at, other), max(at, other))
  prove own.start == opener and own.end == closer + 1 and is_pair(@kinds(), opener, closer)
  (from, to) = match direction {
    :forward => (closer, try @far_end(closer + 1, :opener))
    :backward => (opener, try @far_end(opener - 1, :closer))
  }

  @buffer.move_token(from, to)
  proof rules.stretching_keeps_pairs(was.kinds(), @kinds(), opener, closer, from, to)
  Pair { opener: min(opener, to), closer: max(closer, to) }
}

// Finds the other end of a plain token, or of a pair whose bracket at `near` is of the given kind.
// A bracket of the other kind is unmatched, or belongs to the pair around both siblings.
fn Sequence.far_end(self, near: Int, bracket: Kind) -> Size? {
  proved require bracket != :plain
  claim every far: Int {
    (result == far)
      == if bracket == :opener {
        is_balanced_item(@kinds(), near, far + 1)
      } else {
        is_balanced_item(@kinds(), far, near + 1)
      }
  }

  if not (0 <= near < @size()) { return none }
  kind = @buffer.kind(near)
  if kind == :plain { near } else if kind == bracket { @partner(near) } else { none }
}

// Returns none for a plain token or an unmatched bracket.
pub fn Sequence.partner(self, at: Int) -> Size? {
  require 0 <= at < @size()
  claim terminates
  claim never panics except ["deep recursion"]
  claim every other: Int { (result == other) == are_partners(@kinds(), at, other) }

  if @buffer.is_last_typed(at) { @buffer.last_typed_partner() } else { @find_partner(at) }
}

fn Sequence.find_partner(self, at: Size) -> Size? {
  require at < @size()

  match @buffer.kind(at) {
    :opener => @closer_after(at + 1, @buffer.height(at))
    :closer => @opener_before(at, @buffer.height(at + 1))
    :plain => none
  }
}

// Counts the openers that are still open at a gap, including any that will never be closed.
pub fn Sequence.depth(self, gap: Int) -> Size {
  require 0 <= gap <= @size()
  claim terminates
  claim never panics except ["deep recursion"]
  claim result == stack(@kinds(), gap).size by { rules.depth_by_levels(@kinds(), gap) }

  if @buffer.is_cursor(gap) {
    @buffer.cursor_depth()
  } else {
    @buffer.height(gap) - @buffer.lowest(0, gap)
  }
}

// Returns the innermost pair that has its opener before a gap and its closer after it.
pub fn Sequence.enclosing(self, gap: Int) -> Pair? {
  require 0 <= gap <= @size()
  claim terminates
  claim never panics except ["deep recursion"]
  claim if result is some(pair) {
    is_pair(@kinds(), pair.opener, pair.closer) and pair.opener < gap <= pair.closer
  }

  claim every opener in 0..gap {
    every closer in gap..@size() {
      if is_pair(@kinds(), opener, closer) {
        result is some(pair) and opener <= pair.opener and pair.closer <= closer
      }
    }
  }

  if not @buffer.is_cursor(gap) { return @pair_around(gap, @buffer.height(gap)) }
  Pair { opener: try @buffer.opener_behind(), closer: try @buffer.closer_ahead() }
}

inline fn Sequence.pair_around(self, gap: Size, height: Height) -> Pair? {
  proved require gap <= @buffer.size, @level_of(height) == level(@kinds(), gap)

  // If the innermost open bracket is never closed, then neither are those around it.
  Pair { opener: try @opener_before(gap, height - 1), closer: try @closer_after(gap, height - 1) }
}

// Whether every bracket in a span has its partner in that span.
pub fn Sequence.is_balanced(self, span: Span) -> Bool {
  require span.end <= @size()
  claim terminates
  claim never panics except ["deep recursion"]
  claim result == rules.is_balanced(@kinds(), span.start, span.end) by {
    rules.balance_by_levels(@kinds(), span.start, span.end)
  }

  height = @buffer.height(span.start)
  @buffer.height(span.end) == height and @buffer.lowest(span.start, span.end) == height
}

// Counts the whole sequence's unmatched brackets, in constant time.
pub fn Sequence.unmatched_count(self) -> Size {
  claim terminates
  claim never panics
  claim result == range_list(0, @size()).count(at => is_unmatched(@kinds(), at)) by {
    rules.unmatched_are_counted(@kinds())
  }

  @buffer.unmatched_count()
}

// Lists, in order, the brackets in a span that have no partner anywhere in the sequence. Each one
// takes logarithmic time, so pass the span that's on screen if there may be many.
pub fn Sequence.unmatched(self, span: Span) -> List<Size> {
  require span.end <= @size()
  claim terminates
  claim never panics except ["deep recursion"]
  claim every at: Size {
    result.has(at) == (span.start <= at < span.end and is_unmatched(@kinds(), at))
  }

  claim every index in 1..result.size { result[index - 1] < result[index] }

  Span { start, end } = span
  lowest = @buffer.lowest(start, end)
  var found = List<Size>()
  if @buffer.is_known_above(start, end, lowest) {
    // Every bracket here finds its partner on the way down to those gaps.
    proof rules.none_is_unmatched(@kinds(), start, end, @level_of(lowest))
    return found
  }

  // A stray closer goes lower than every gap before it.
  spec floor = @level_of(lowest) - 1
  lowest_before = @buffer.lowest(0, start)

  // None is missed by starting at that height.
  proof rules.none_is_reached(@kinds(), start, end, @level_of(lowest_before), floor)
  for height in reverse lowest..lowest_before {
    // The closers that fall to the heights done so far have been found.
    invariant rules.lists_unmatched(@kinds(), start, end, found, @level_of(height) - 1, floor)

    closer = @closer_after(start, height) else never
    proof rules.stray_is_next(@kinds(), start, end, found, @level_of(height), floor, closer)
    found.push(closer)
  }

  // Likewise, an unclosed opener starts lower than every gap after it.
  prove rules.lists_unmatched(@kinds(), start, end, found, floor, floor)
  lowest_after = @buffer.lowest(end, @size())
  for height in lowest..lowest_after {
    // So have the openers that rise from them.
    invariant rules.lists_unmatched(@kinds(), start, end, found, floor, @level_of(height) - 1)

    opener = @opener_before(end, height) else never
    proof rules.unclosed_is_next(@kinds(), start, end, found, floor, @level_of(height), opener)
    found.push(opener)
  }

  // None is missed by stopping at that height.
  proof rules.all_are_reached(
    @kinds(),
    start,
    end,
    found,
    floor,
    @level_of(max(lowest, lowest_after)),
  )
  found
}

// Returns the smallest span that holds a selection and separates no pair. An unmatched bracket
// isn't part of a pair, so it doesn't make a selection grow.
pub fn Sequence.grow(self, selection: Span) -> Span {
  require selection.end <= @size()
  claim terminates
  claim never panics except ["deep recursion"]
  claim result.start <= selection.start and selection.end <= result.end <= @size()
  claim separates_no_pair(@kinds(), result.start, result.end)
  claim every start in 0..=selection.start {
    every end in selection.end..=@size() {
      if separates_no_pair(@kinds(), start, end) { start <= result.start and result.end <= end }
    }
  }

  Span { start, end } = selection
  lowest = @buffer.lowest(start, end)

  // The selected brackets that have partners outside it are those that lead down to its lowest gap.
  // Pairs nest, so reaching the farthest partner on a side takes in the others, and separates no
  // new pair.
  grown = Span { start: @reach_back(start, lowest), end: @reach_forward(end, lowest) }

  // The result is enough, and each end that moved had to.
  proof rules.nothing_crosses(@kinds(), grown.start, grown.end)
  proof if grown.start < start { rules.opener_is_needed(@kinds(), grown.start, start, end) }
  proof if grown.end > end { rules.closer_is_needed(@kinds(), grown.end - 1, start, end) }
  grown
}

// Takes one step of an editor's "expand selection". That's the first of these that's larger than
// the selection: `grow`, the inside of the pair around it, that whole pair, and the whole sequence.
// Returns none if everything is already selected.
pub fn Sequence.expand(self, selection: Span) -> Span? {
  require selection.end <= @size()
  claim terminates
  claim never panics except ["deep recursion"]
  claim result
    == if @grow(selection) != selection {
      @grow(selection)
    } else if @enclosing(selection.start) is some(pair) {
      if pair.inside() == selection { pair.outside() } else { pair.inside() }
    } else if selection != @whole() {
      @whole()
    } else {
      none
    }

  // No step drops a selected token, cuts a pair or gets stuck.
  claim (result is none) == (selection == @whole())
  claim if result is some(next) {
    next.start <= selection.start
      and selection.end <= next.end <= @size()
      and next != selection
      and separates_no_pair(@kinds(), next.start, next.end)
  }

  Span { start, end } = selection
  height = @buffer.height(start)
  around = if @buffer.is_cursor(start) { @enclosing(start) } else { @pair_around(start, height) }

  // A selection that's in a pair, and ends as deep as it starts, has nothing to grow over.
  is_whole = around is some(pair) and end <= pair.closer and @buffer.height(end) == height
  proof if is_whole { rules.nothing_crosses(@kinds(), start, end) }
  if not is_whole {
    grown = @grow(selection)
    if grown != selection { return grown }
  }

  if around is some(pair) {
    proof rules.pair_is_whole(@kinds(), pair.opener, pair.closer)
    return if pair.inside() == selection { pair.outside() } else { pair.inside() }
  }

  if selection == @whole() { none } else { @whole() }
}

// Returns the item that a token belongs to. For a matched bracket that's its whole pair, and any
// other token is an item by itself.
pub fn Sequence.item(self, at: Int) -> Span {
  require 0 <= at < @size()
  claim terminates
  claim never panics except ["deep recursion"]
  claim result.start <= at < result.end <= @size()
  claim if has_partner_in(@kinds(), at, 0, @size()) {
    is_pair(@kinds(), result.start, result.end - 1) and (at == result.start or at == result.end - 1)
  } else {
    result.end == result.start + 1
  }

  other = @partner(at) else at
  Span { start: min(at, other), end: max(at, other) + 1 }
}

// Returns the item after a token's own, or none at the end of the enclosing pair or the sequence.
pub fn Sequence.next_sibling(self, at: Int) -> Span? {
  require 0 <= at < @size()
  claim terminates
  claim never panics except ["deep recursion"]
  spec own = @item(at)
  claim (result is none) == (own.end == @size() or is_paired_closer(@kinds(), own.end))
  claim if result is some(next) {
    next.start == own.end and is_item(@kinds(), next.start, next.end)
  }

  // A step never enters or leaves a pair.
  claim if result is some(next) { separates_no_pair(@kinds(), own.start, next.end) }

  gap = @item(at).end
  if gap == @size() { return none }
  next = @item(gap)

  // An item that starts earlier is the pair that ends here.
  proof if next.start == gap { rules.items_are_whole(@kinds(), own.start, gap, next.end) }
  if next.start == gap { next } else { none }
}

// Returns the item before a token's own, or none at the start of the enclosing pair or the
// sequence.
pub fn Sequence.previous_sibling(self, at: Int) -> Span? {
  require 0 <= at < @size()
  claim terminates
  claim never panics except ["deep recursion"]
  spec own = @item(at)
  claim (result is none) == (own.start == 0 or is_paired_opener(@kinds(), own.start - 1))
  claim if result is some(previous) {
    previous.end == own.start and is_item(@kinds(), previous.start, previous.end)
  }

  claim if result is some(previous) { separates_no_pair(@kinds(), previous.start, own.end) }

  gap = @item(at).start
  if gap == 0 { return none }
  previous = @item(gap - 1)

  // An item that ends later is the pair that starts here.
  proof if previous.end == gap {
    rules.items_are_whole(@kinds(), previous.start, gap, own.end)
  }

  if previous.end == gap { previous } else { none }
}

// The calls from here to `span_of_lines` only compile for a MeasuredSequence. Most also require
// `M.has_extents`, since the prover can't tell that from the trait.

pub inline fn Sequence.total_width<T: Owned, M: KeepsExtents<T>>(self) -> Size {
  claim terminates
  claim never panics
  claim result == @width()

  @buffer.width
}

pub fn Sequence.place<T: Owned, M: KeepsExtents<T>>(self, gap: Int) -> Place {
  require M.has_extents, 0 <= gap <= @size()
  claim terminates
  claim never panics except ["deep recursion"]
  claim result.offset == offset_at(@extents(), gap)
    and result.line == line_at(@extents(), gap)
    and result.column == column_at(@extents(), gap)

  // So a user can test the limit on width by this too.
  claim if gap == @buffer.size { result.offset == @buffer.width } by {
    measure.widths_agree<T, M>(@contents())
  }

  proof layout.place_is_extent(@extents(), gap)
  before = @buffer.extent_before(gap)
  Place { offset: before.width, line: before.breaks, column: before.tail }
}

// Finds the token whose text covers an offset. There's none at or past the end of the text.
pub fn Sequence.token_at_offset<T: Owned, M: KeepsExtents<T>>(self, offset: Int) -> Size? {
  require M.has_extents, offset >= 0
  claim terminates
  claim never panics except ["deep recursion"]
  claim every at: Int { (result == at) == covers_offset(@extents(), at, offset) }
  claim (result is none) == (offset >= offset_at(@extents(), @size()))

  // A click never lands on a token that can't be seen.
  claim if result is some(at) { at < @size() and @extents()[at].width > 0 }

  @find(:offset(offset))
}

// The same for a line and a column. A column past the end of its line finds the token that holds
// that line's break.
pub fn Sequence.token_at<T: Owned, M: KeepsExtents<T>>(self, line: Int, column: Int) -> Size? {
  require M.has_extents, line >= 0, column >= 0
  claim terminates
  claim never panics except ["deep recursion"]
  claim every at: Int { (result == at) == covers(@extents(), at, line, column) }
  claim (result is none) == not is_past(@extents(), @size(), line, column)

  // Nor does it land on a token that has no text on that line.
  claim if result is some(at) {
    is_on_lines(@extents(), at, line, line) and @extents()[at].width > 0
  }

  // No line is longer than `max_width`, so all the columns from there on find the same token.
  proof layout.columns_are_bounded(@extents())
  @find(:position(line, min(column, max_width)))
}

// Finds the first token whose text goes beyond a target.
inline fn Sequence.find(self, target: Target) -> Size? {
  proved require M.has_extents, if target is :position(_, column) { column <= max_width }

  found = @buffer.token_at(target)
  proof layout.token_divides(@extents(), target, found)
  found
}

// Returns the span from the first token that has text between two offsets to the last. An offset
// past the end counts as the end. If they're equal, that's the empty span at the first gap with
// that offset, or else the token that it's inside.
pub fn Sequence.span_of_offsets<T: Owned, M: KeepsExtents<T>>(self, from: Int, to: Int) -> Span {
  require M.has_extents, 0 <= from <= to
  claim terminates
  claim never panics except ["deep recursion"]
  spec low = min(from, offset_at(@extents(), @size()))
  spec high = min(to, offset_at(@extents(), @size()))
  claim result.end <= @size()
  claim if low < high {
    covers_offset(@extents(), result.start, low)
      and covers_offset(@extents(), result.end - 1, high - 1)
  } else if result.start == result.end {
    offset_at(@extents(), result.start) == low
      and every gap in 0..result.start { offset_at(@extents(), gap) < low }
  } else {
    result.end == result.start + 1
      and offset_at(@extents(), result.start) < low < offset_at(@extents(), result.end)
  }

  proof measure.widths_agree<T, M>(@contents())
  proof layout.place_is_extent(@extents(), @size())
  last = min(to, @buffer.width) - 1
  end = if last < 0 { 0 } else { 1 + (@find(:offset(last)) else never) }

  // The token at `from` is only at or after `end` if the selection is empty and at a gap.
  Span { start: min(@find(:offset(from)) else end, end), end }
}

// Returns the tokens that have text on the lines from `first` to `last`, including both, and those
// of zero width that stand on one. If there are none, that's the empty span at the end.
pub fn Sequence.span_of_lines<T: Owned, M: KeepsExtents<T>>(self, first: Int, last: Int) -> Span {
  require M.has_extents, 0 <= first <= last
  claim terminates
  claim never panics except ["deep recursion"]
  claim every at in 0..@size() {
    (result.start <= at < result.end) == is_on_lines(@extents(), at, first, last)
  }

  claim result.end <= @size() and if result.start == result.end { result.end == @size() }

  end = if @break_of(last) is some(at) { at + 1 } else { @size() }
  Span { start: @start_of(first), end }
}

// Finds the gap before the first token that's on a line, or the last gap if there's no such line.
inline fn Sequence.start_of(self, line: Int) -> Size {
  proved require M.has_extents, line >= 0
  claim result <= @size() and (result == @size() or line_at(@extents(), result) <= line)
  claim every at in 0..@size() { (at >= result) == (last_line_of(@extents(), at) >= line) }

  proof layout.columns_are_bounded(@extents())
  if line == 0 { return 0 }
  at = @break_of(line - 1) else return @size()
  if @find(:position(line, 0)) == at { at } else { at + 1 }
}

// Finds the token that holds a line's break.
inline fn Sequence.break_of(self, line: Int) -> Size? {
  proved require M.has_extents, line >= 0
  claim if result is some(at) { at < @size() }
  claim every gap in 0..=@size() {
    (line_at(@extents(), gap) > line) == (gap > (result else @size()))
  }

  proof layout.columns_are_bounded(@extents())
  @find(:position(line, max_width))
}

// Returns the nearest gap up to `end` that's at a height, or that's lowest if none goes so low.
inline fn Sequence.reach_back(self, end: Size, height: Height) -> Size {
  spec target = max(@level_of(height), least_level(@kinds(), 0, end))
  proved require end <= @buffer.size, @level_of(height) <= level(@kinds(), end)
  claim is_last_at(@kinds(), 0, end, target, result)

  if @buffer.height(end) == height { return end }
  if @opener_before(end, height) is some(opener) { return opener }
  lowest = @buffer.lowest(0, end)
  if @buffer.height(end) == lowest { return end }
  @opener_before(end, lowest) else never
}

// The mirror image of `reach_back`.
inline fn Sequence.reach_forward(self, start: Size, height: Height) -> Size {
  spec target = max(@level_of(height), least_level(@kinds(), start, @size()))
  proved require start <= @buffer.size, @level_of(height) <= level(@kinds(), start)
  claim is_first_at(@kinds(), start, @size(), target, result)

  if @buffer.height(start) == height { return start }
  if @closer_after(start, height) is some(closer) { return closer + 1 }
  lowest = @buffer.lowest(start, @size())
  if @buffer.height(start) == lowest { return start }
  1 + (@closer_after(start, lowest) else never)
}

// Finds the last opener before a gap that rises from a height, which is below the gap's own.
inline fn Sequence.opener_before(self, gap: Size, height: Height) -> Size? {
  proved require gap <= @buffer.size, @level_of(height) < level(@kinds(), gap)

  @buffer.last_at(gap, height)
}

// Finds the first closer after a gap that falls to a height, which is below the gap's own.
inline fn Sequence.closer_after(self, gap: Size, height: Height) -> Size? {
  proved require gap <= @buffer.size, @level_of(height) < level(@kinds(), gap)

  (try @buffer.first_at(gap, height)) - 1
}

spec fn Sequence.level_of(self, height: Int) -> Int { @buffer.bottom() + height }

// All the tokens as one list, for claims.
pub spec fn Sequence.contents(self) -> [Token<T>] { @buffer.tokens }

pub spec fn Sequence.kinds(self) -> [Kind] { @buffer.kinds() }

pub spec fn Sequence.extents(self) -> [Extent] { M.extents(@contents()) }

// The tokens' total width, which is 0 if they have no extents.
pub spec fn Sequence.width(self) -> Int {
  claim result <= 1 << 48

  M.width(@contents())
}

// Counts the branches on the way to any leaf, since all leaves are equally deep.
pub spec fn Sequence.tree_height(self) -> Int { @buffer.tree_height() }

// The tree's height is logarithmic in the size, whatever edits came before.
pub proof fn Sequence.tree_is_short(self) {
  claim @tree_height() == 1 or 16 * 8.power(@tree_height()) <= @size()

  @buffer.is_short()
}
