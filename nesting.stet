// An editable sequence of tokens that knows how its brackets nest, even while they're unbalanced.
//
// Token `i` lies between gap `i` and gap `i + 1`, so a cursor is a gap from 0 to the size. As with
// a List, it's the caller's mistake to pass a position that's outside the sequence.

pub module

import ./rules {
  are_partners, has_partner_in, is_pair, is_unmatched, keeps_pairs, separates_no_pair, stack,
}
import ./tree/chunk { Chunk, spliced }
import ./tree/node { Node }
import ./tree/search
import ./tree/summary { level }

// A token is an `:opener`, a `:closer` or `:plain`.
pub type Kind = summary.Kind

// A token's `kind`, and any `value` that you want to keep with it.
pub type Token<T: Owned> = chunk.Token<T>

// The tokens from gap `start` to gap `end`.
pub data Span { start: Size, end: Size } where start <= end

// The positions of two brackets that are partners.
pub data Pair { opener: Size, closer: Size } where opener < closer

// The pair's brackets and all that's between them.
pub fn Pair.outside(self) -> Span { Span { start: @opener, end: @closer + 1 } }

pub fn Pair.inside(self) -> Span { Span { start: @opener + 1, end: @closer } }

// A span couldn't be wrapped, since one of its brackets has no partner inside it.
pub data Unbalanced { span: Span }

Unbalanced is Shown {
  fn text(self) -> Text {
    "the tokens from {@span.start} to {@span.end} aren't balanced"
  }
}

pub type Sequence<T: Owned> { root: Node<T> }

pub fn Sequence.new() -> Sequence<T> {
  tested claim result.size() == 0

  Sequence { root: Node.empty() }
}

// Takes linear time.
pub fn Sequence.of(take tokens: List<Token<T>>) -> Sequence<T> {
  tested claim identical(result.contents(), old tokens)

  var sequence = Sequence<T>.new()
  sequence.insert_all(0, tokens)
  sequence
}

pub fn Sequence.size(self) -> Size {
  tested claim result == @contents().size

  @root.size()
}

pub fn Sequence.whole(self) -> Span { Span { start: 0, end: @size() } }

pub fn Sequence.kind(self, at: Int) -> Kind {
  require 0 <= at < @size()
  tested claim result == @kinds()[at]

  (leaf, inside) = @root.leaf_at(at)
  leaf.kinds[inside]
}

pub fn Sequence.value(self, at: Int) -> read T {
  require 0 <= at < @size()
  tested claim identical(result, @contents()[at].value)

  (leaf, inside) = @root.leaf_at(at)
  leaf.values[inside]
}

// Calls `visit` with the position, kind and value of each token in a span, in order. It stops at
// the first call that fails.
pub fn Sequence.each<T: Owned, E>(self, span: Span, visit: fn(Int, Kind, T) fails E) fails E {
  require span.end <= @size()

  var at = span.start
  while at < span.end {
    decreases span.end - at

    (leaf, first) = @root.leaf_at(at)
    count = min(leaf.kinds.size - first, span.end - at)
    for i in 0..count { visit(at + i, leaf.kinds[first + i], leaf.values[first + i]) }
    at += count
  }
}

// Returns a copy of the tokens in a span.
pub fn Sequence.tokens<T: Owned + Copy>(self, span: Span) -> List<Token<T>> {
  require span.end <= @size()

  var tokens = List<Token<T>>()
  @each(span, (_, kind, value) => tokens.push(Token { kind, value }))
  tokens
}

pub fn Sequence.insert(edit self, gap: Int, kind: Kind, take value: T) {
  require 0 <= gap <= @size()
  tested claim identical(
    @contents(),
    spliced((old self).contents(), gap, gap, [Token { kind, value: old value }]),
  )

  @insert_all(gap, [Token { kind, value }])
}

pub fn Sequence.insert_all(edit self, gap: Int, take tokens: List<Token<T>>) {
  require 0 <= gap <= @size()
  tested claim identical(@contents(), spliced((old self).contents(), gap, gap, old tokens))

  node.insert(edit @root, gap, Chunk.of(tokens))
}

pub fn Sequence.remove(edit self, at: Int) -> ignorable Token<T> {
  require 0 <= at < @size()
  tested claim identical(@contents(), (old self).contents().without(at))
  tested claim identical(result, (old self).contents()[at])

  var removed = @remove_all(Span { start: at, end: at + 1 })
  removed.remove(0)
}

pub fn Sequence.remove_all(edit self, span: Span) -> ignorable List<Token<T>> {
  require span.end <= @size()
  tested claim identical(@contents(), spliced((old self).contents(), span.start, span.end, []))
  tested claim identical(result, (old self).contents()[span.start..span.end])

  node.remove(edit @root, span.start, span.end)
}

// Puts a new pair around a balanced span, and returns it. Every other bracket keeps its partner, or
// stays unmatched. Around any other span the new brackets would take partners from the old, so that
// fails and changes nothing.
pub fn Sequence.wrap(edit self, span: Span, take opener: T, take closer: T) -> ignorable Pair
    fails Unbalanced {
  require span.end <= @size()
  spec before = (old self).contents()
  spec wrapped = [Token { kind: :opener, value: old opener }]
    + before[span.start..span.end]
    + [Token { kind: :closer, value: old closer }]
  tested claim fails == not rules.is_balanced((old self).kinds(), span.start, span.end)
  tested claim if fails { identical(self, old self) }
  tested claim if succeeds {
    identical(@contents(), spliced(before, span.start, span.end, wrapped))
  }

  tested claim if succeeds {
    result.opener == span.start and is_pair(@kinds(), result.opener, result.closer)
  }

  tested claim if succeeds {
    keeps_pairs((old self).kinds(), @kinds(), span.start, span.end)
  }

  if not @is_balanced(span) { fail Unbalanced { span } }
  @insert(span.end, :closer, closer)
  @insert(span.start, :opener, opener)
  Pair { opener: span.start, closer: span.end + 1 }
}

// Returns none for a plain token or an unmatched bracket.
pub fn Sequence.partner(self, at: Int) -> Size? {
  require 0 <= at < @size()
  tested claim every other: Int { (result == other) == are_partners(@kinds(), at, other) }

  match @kind(at) {
    :opener => @closer_after(at + 1, 1)
    :closer => @opener_before(at, 1)
    :plain => none
  }
}

// Counts the openers that are still open at a gap, including any that will never be closed.
pub fn Sequence.depth(self, gap: Int) -> Size {
  require 0 <= gap <= @size()
  tested claim result == stack(@kinds(), gap).size

  search.summarize(@root, 0, gap).loose_openers()
}

// Returns the innermost pair that has its opener before a gap and its closer after it.
pub fn Sequence.enclosing(self, gap: Int) -> Pair? {
  require 0 <= gap <= @size()
  tested claim if result is some(pair) {
    is_pair(@kinds(), pair.opener, pair.closer) and pair.opener < gap <= pair.closer
  }

  tested claim every opener in 0..gap {
    every closer in gap..@size() {
      if is_pair(@kinds(), opener, closer) {
        result is some(pair) and opener <= pair.opener and pair.closer <= closer
      }
    }
  }

  // If the innermost open bracket is never closed, then neither are those around it.
  Pair { opener: try @opener_before(gap, 1), closer: try @closer_after(gap, 1) }
}

// Whether every bracket in a span has its partner in that span.
pub fn Sequence.is_balanced(self, span: Span) -> Bool {
  require span.end <= @size()
  tested claim result == rules.is_balanced(@kinds(), span.start, span.end)

  inside = search.summarize(@root, span.start, span.end)
  inside.loose_closers() == 0 and inside.loose_openers() == 0
}

// Counts the whole sequence's unmatched brackets, in constant time.
pub fn Sequence.unmatched_count(self) -> Size {
  @root.summary.loose_closers() + @root.summary.loose_openers()
}

// Lists, in order, the brackets in a span that have no partner anywhere in the sequence. Each one
// takes logarithmic time, so pass the span that's on screen if there may be many.
pub fn Sequence.unmatched(self, span: Span) -> List<Size> {
  require span.end <= @size()
  tested claim every at: Size {
    result.has(at) == (span.start <= at < span.end and is_unmatched(@kinds(), at))
  }

  tested claim every index in 1..result.size { result[index - 1] < result[index] }

  inside = search.summarize(@root, span.start, span.end)
  var found = List<Size>()

  // The first loose closers pair up with the openers that are open where the span starts.
  for count in @depth(span.start) + 1..inside.loose_closers() + 1 {
    found.push(@counted_closer(span.start, count))
  }

  // Likewise, the last loose openers are closed after the span.
  for count in reverse @closers_left(span.end) + 1..inside.loose_openers() + 1 {
    found.push(@counted_opener(span.end, count))
  }

  found
}

// Returns the smallest span that holds a selection and separates no pair. An unmatched bracket
// isn't part of a pair, so it doesn't make a selection grow.
pub fn Sequence.grow(self, selection: Span) -> Span {
  require selection.end <= @size()
  tested claim result.start <= selection.start and selection.end <= result.end <= @size()
  tested claim separates_no_pair(@kinds(), result.start, result.end)
  tested claim every start in 0..=selection.start {
    every end in selection.end..=@size() {
      if separates_no_pair(@kinds(), start, end) { start <= result.start and result.end <= end }
    }
  }

  Span { start, end } = selection
  inside = search.summarize(@root, start, end)

  // These count the selected brackets whose partners are to the left and to the right. Pairs nest,
  // so reaching the farthest partner on a side takes in the others, and separates no new pair.
  left = min(inside.loose_closers(), @depth(start))
  right = min(inside.loose_openers(), @closers_left(end))
  grown = Span {
    start: if left == 0 { start } else { @counted_opener(start, left) },
    end: if right == 0 { end } else { @counted_closer(end, right) + 1 },
  }

  grown
}

// Takes one step of an editor's "expand selection". That's the first of these that's larger than
// the selection: `grow`, the inside of the pair around it, that whole pair, and the whole sequence.
// Returns none if everything is already selected.
pub fn Sequence.expand(self, selection: Span) -> Span? {
  require selection.end <= @size()

  grown = @grow(selection)
  if grown != selection { return grown }
  if @enclosing(selection.start) is some(pair) {
    return if pair.inside() == selection { pair.outside() } else { pair.inside() }
  }

  if selection == @whole() { none } else { @whole() }
}

// Returns the item that a token belongs to. For a matched bracket that's its whole pair, and any
// other token is an item by itself.
pub fn Sequence.item(self, at: Int) -> Span {
  require 0 <= at < @size()
  tested claim result.start <= at < result.end <= @size()
  tested claim if has_partner_in(@kinds(), at, 0, @size()) {
    is_pair(@kinds(), result.start, result.end - 1) and (at == result.start or at == result.end - 1)
  } else {
    result.end == result.start + 1
  }

  other = @partner(at) else at
  Span { start: min(at, other), end: max(at, other) + 1 }
}

// Returns the item after a token's own, or none at the end of the enclosing pair or the sequence.
pub fn Sequence.next_sibling(self, at: Int) -> Span? {
  require 0 <= at < @size()

  gap = @item(at).end
  if gap == @size() { return none }
  next = @item(gap)
  if next.start == gap { next } else { none }
}

// Returns the item before a token's own, or none at the start of the enclosing pair or the
// sequence.
pub fn Sequence.previous_sibling(self, at: Int) -> Span? {
  require 0 <= at < @size()

  gap = @item(at).start
  if gap == 0 { return none }
  previous = @item(gap - 1)
  if previous.end == gap { previous } else { none }
}

// The mirror image of `depth`: counts the closers after a gap that have no opener after it.
fn Sequence.closers_left(self, gap: Int) -> Size {
  require 0 <= gap <= @size()

  search.summarize(@root, gap, @size()).loose_closers()
}

// Finds the opener that's `count` from the top of a scan's stack at a gap, where 1 is the top.
fn Sequence.opener_before(self, gap: Int, count: Int) -> Size? {
  require 0 <= gap <= @size(), count > 0

  if search.opener_before(@root, gap, count) is :found(at) { at } else { none }
}

// Finds the closer that would close that opener, whether or not there is one.
fn Sequence.closer_after(self, gap: Int, count: Int) -> Size? {
  require 0 <= gap <= @size(), count > 0

  if search.closer_after(@root, gap, count) is :found(at) { at } else { none }
}

fn Sequence.counted_opener(self, gap: Int, count: Int) -> Size {
  require 0 <= gap <= @size(), count > 0

  @opener_before(gap, count) else panic("a summary counted this opener")
}

fn Sequence.counted_closer(self, gap: Int, count: Int) -> Size {
  require 0 <= gap <= @size(), count > 0

  @closer_after(gap, count) else panic("a summary counted this closer")
}

// All the tokens as one list, for claims.
pub spec fn Sequence.contents(self) -> [Token<T>] { @root.tokens() }

pub spec fn Sequence.kinds(self) -> [Kind] { @root.kinds() }
