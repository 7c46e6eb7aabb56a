// An editable sequence of tokens that knows how its brackets nest, even while they're unbalanced.
//
// Token `i` lies between gap `i` and gap `i + 1`, so a cursor is a gap from 0 to the size. As with
// a List, it's the caller's mistake to pass a position that's outside the sequence.
//
// This file has the types and the simplest calls. The others are in sequence/, a subject to a file.
// To change the package, read INTERNALS.md first.

pub module

part sequence/brackets, sequence/editing, sequence/selecting, sequence/text, sequence/walking

import ./rules {
  are_partners, has_partner_in, is_balanced_item, is_item, is_pair, is_paired_closer,
  is_paired_opener, is_unmatched, keeps_pairs, move_keeps_pairs, separates_no_pair, stack,
}
import ./buffer { Buffer, checked_width, hand_over }
import ./extent { Target, max_width }
import ./layout {
  column_at, covers, covers_offset, is_on_lines, is_past, last_line_of, line_at, offset_at,
}
import ./leaf { spliced }
import ./measure { KeepsExtents }
import ./summary { Height, is_first_at, is_last_at, least_level, level, max_size }

// A token is an `:opener`, a `:closer` or `:plain`.
pub type Kind = summary.Kind

// A token's `kind`, and any `value` that you want to keep with it.
pub type Token<T: Owned> = leaf.Token<T>

// A token's `width`, how many line `breaks` it holds, and its `tail`, the width after the last one.
pub type Extent = extent.Extent

// Any `value` of yours, and the `extent` of its token.
pub type Measured<V: Owned> = measure.Measured<V>

// The tokens from gap `start` to gap `end`.
pub data Span { start: Size, end: Size } where start <= end

// Where a gap is in the text. Each number counts from 0.
pub data Place { offset: Size, line: Size, column: Size }

// The positions of two brackets that are partners.
pub data Pair { opener: Size, closer: Size } where opener < closer < max_size

// The pair's brackets and all that's between them.
pub fn Pair.outside(self) -> Span {
  claim terminates
  claim never panics
  claim result.start == @opener and result.end == @closer + 1

  Span { start: @opener, end: @closer + 1 }
}

pub fn Pair.inside(self) -> Span {
  claim terminates
  claim never panics
  claim result.start == @opener + 1 and result.end == @closer

  Span { start: @opener + 1, end: @closer }
}

// Toward the end of the sequence, or toward its start.
pub type Direction = forward | backward

// A span couldn't be wrapped, since one of its brackets has no partner inside it.
pub data Unbalanced { span: Span }

Unbalanced is Shown {
  fn text(self) -> Text {
    "the tokens from {@span.start} to {@span.end} aren't balanced"
  }
}

pub type Sequence<T: Owned, M: Measure<T> = NoExtents> { buffer: Buffer<T, M> }
  claim @buffer.is_sound()

// A sequence that also knows where its tokens lie in the text. Each of its values has an extent.
pub type MeasuredSequence<V: Owned> = Sequence<Measured<V>, WithExtents>

// You only have to name these in code that's for both kinds of sequence.
pub trait Measure<T: Owned> = measure.Measure<T>
pub type NoExtents = measure.NoExtents
pub type WithExtents = measure.WithExtents

pub fn Sequence.new() -> Sequence<T, M> {
  claim terminates
  claim never panics
  claim result.size() == 0

  Sequence { buffer: Buffer.empty() }
}

pub inline fn Sequence.size(self) -> Size {
  claim terminates
  claim never panics
  claim result == @contents().size

  @buffer.size
}

pub fn Sequence.whole(self) -> Span {
  claim terminates
  claim never panics
  claim result.start == 0 and result.end == @contents().size

  Span { start: 0, end: @size() }
}

pub fn Sequence.kind(self, at: Int) -> Kind {
  require 0 <= at < @size()
  claim terminates
  claim never panics
  claim result == @kinds()[at]

  @buffer.kind(at)
}

pub fn Sequence.value(self, at: Int) -> read T {
  require 0 <= at < @size()
  claim terminates
  claim never panics
  claim identical(result, @contents()[at].value)

  @buffer.value(at)
}

// All the tokens as one list, for claims.
pub spec fn Sequence.contents(self) -> [Token<T>] { @buffer.tokens }

pub spec fn Sequence.kinds(self) -> [Kind] { @buffer.kinds() }

pub spec fn Sequence.extents(self) -> [Extent] { M.extents(@contents()) }

// The tokens' total width, which is 0 if they have no extents.
pub spec fn Sequence.width(self) -> Int {
  claim result <= 1 << 48

  M.width(@contents())
}

// Counts the branches on the way to any leaf, since all leaves are equally deep.
pub spec fn Sequence.tree_height(self) -> Int { @buffer.tree_height() }

// The tree's height is logarithmic in the size, whatever edits came before.
pub proof fn Sequence.tree_is_short(self) {
  claim @tree_height() == 1 or 16 * 8.power(@tree_height()) <= @size()

  @buffer.is_short()
}
