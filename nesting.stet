// An editable sequence of tokens that knows how its brackets nest, even while they're unbalanced.
//
// Token `i` lies between gap `i` and gap `i + 1`, so a cursor is a gap from 0 to the size. As with
// a List, it's the caller's mistake to pass a position that's outside the sequence.

pub module

import ./tree/chunk { Chunk }
import ./tree/node { Node }
import ./tree/summary

// A token is an `:opener`, a `:closer` or `:plain`.
pub type Kind = summary.Kind

// A token's `kind`, and any `value` that you want to keep with it.
pub type Token<T: Owned> = chunk.Token<T>

// The tokens from gap `start` to gap `end`.
pub data Span { start: Size, end: Size } where start <= end

pub type Sequence<T: Owned> { root: Node<T> }

pub fn Sequence.new() -> Sequence<T> { Sequence { root: Node.empty() } }

// Takes linear time.
pub fn Sequence.of(take tokens: List<Token<T>>) -> Sequence<T> {
  var sequence = Sequence<T>.new()
  sequence.insert_all(0, tokens)
  sequence
}

pub fn Sequence.size(self) -> Size { @root.size() }

pub fn Sequence.whole(self) -> Span { Span { start: 0, end: @size() } }

pub fn Sequence.kind(self, at: Int) -> Kind {
  require 0 <= at < @size()

  (leaf, inside) = @root.leaf_at(at)
  leaf.kinds[inside]
}

pub fn Sequence.value(self, at: Int) -> read T {
  require 0 <= at < @size()

  (leaf, inside) = @root.leaf_at(at)
  leaf.values[inside]
}

// Calls `visit` with the position, kind and value of each token in a span, in order. It stops at
// the first call that fails.
pub fn Sequence.each<T: Owned, E>(self, span: Span, visit: fn(Int, Kind, T) fails E) fails E {
  require span.end <= @size()

  var at = span.start
  while at < span.end {
    decreases span.end - at

    (leaf, first) = @root.leaf_at(at)
    count = min(leaf.kinds.size - first, span.end - at)
    for i in 0..count { visit(at + i, leaf.kinds[first + i], leaf.values[first + i]) }
    at += count
  }
}

// Returns a copy of the tokens in a span.
pub fn Sequence.tokens<T: Owned + Copy>(self, span: Span) -> List<Token<T>> {
  require span.end <= @size()

  var tokens = List<Token<T>>()
  @each(span, (_, kind, value) => tokens.push(Token { kind, value }))
  tokens
}

pub fn Sequence.insert(edit self, gap: Int, kind: Kind, take value: T) {
  require 0 <= gap <= @size()

  @insert_all(gap, [Token { kind, value }])
}

pub fn Sequence.insert_all(edit self, gap: Int, take tokens: List<Token<T>>) {
  require 0 <= gap <= @size()

  node.insert(edit @root, gap, Chunk.of(tokens))
}

pub fn Sequence.remove(edit self, at: Int) -> ignorable Token<T> {
  require 0 <= at < @size()

  var removed = @remove_all(Span { start: at, end: at + 1 })
  removed.remove(0)
}

pub fn Sequence.remove_all(edit self, span: Span) -> ignorable List<Token<T>> {
  require span.end <= @size()

  node.remove(edit @root, span.start, span.end)
}
