// The tree, and a cursor that makes typing in one place take constant time.
//
// What's typed at the cursor is kept beside the tree, until an edit elsewhere moves it in. So a gap
// after the cursor is further along and at another height than the tree says, and this module makes
// up for that. Heights are measured from the tree's lowest gap, and typing can go below it.
//
// This file has the type, reading one token, and what makes a buffer sound. The rest is in buffer/,
// a subject to a file.

part buffer/brackets, buffer/editing, buffer/limits, buffer/text, buffer/walking, lemmas/buffer

import ./extent { Extent, Target, is_token_at, max_width, no_text, width_of }
import ./heights
import ./leaf { Leaf, Token, kinds_of, spliced, tokens_in }
import ./lookup
import ./mark {
  Ahead, Mark, are_marks, bracket_adds_mark, front_has_levels, marks_unfold, plain_keeps_marks,
}
import ./measure { Measure }
import ./node { Branch }
import ./search
import ./summary {
  Height, Kind, floor_around, is_first_at, is_last_at, is_lowest, least_level, level, levels_around,
  max_size, never_below, shifted,
}
import ./window { Window, typing_room }

pub type Buffer<T: Owned, M: Measure<T>> {
  root: Branch<T, M>,
  pub readonly size: Size = 0,
  pub readonly width: Size = 0,
  window: Window = Window.closed(),
  typed: List<T> = [],
  mark: Mark = Mark {},
  ahead: Ahead = Ahead {},

  // The mark from before each typed bracket, for a backspace to restore.
  earlier_marks: List<Mark> = [],

  // In a measured sequence, the extents of the text before what was typed, and before the cursor.
  before_typed: Extent = no_text,
  before_cursor: Extent = no_text,

  // The tokens that all this stands for. `is_sound` ties them to the other fields.
  pub readonly tokens: ProofOnly<List<Token<T>>>,
}

pub fn Buffer.empty() -> Buffer<T, M> {
  claim result.is_sound() and result.size == 0

  Buffer { tokens: proof_only([]), root: Branch.empty() }
}

internal fn Buffer.of(take tokens: List<Token<T>>, width: Size) -> Buffer<T, M> {
  proved require width == M.width(tokens) <= max_width
  claim result.is_sound() and identical(result.tokens, tokens)

  Buffer { size: tokens.size, width, tokens: proof_only(tokens), root: Branch.of_tokens(tokens) }
}

pub inline fn Buffer.is_cursor(self, gap: Size) -> Bool { gap == @window.cursor }

pub inline fn Buffer.is_last_typed(self, at: Size) -> Bool {
  at + 1 == @window.cursor and not @typed.is_empty()
}

inline fn Buffer.typed_start(self) -> Int { @window.cursor - @typed.size }

// How much typing has raised the gaps after the cursor.
inline fn Buffer.typed_rise(self) -> Int { @window.height - @window.base }

// Where the tree has a token that wasn't typed, or the gap before that token.
inline fn Buffer.in_tree(self, at: Size) -> Int {
  if at < @window.cursor { at } else { at - @typed.size }
}

// Release trick: inline helper.
internal inline fn Buffer.kind(self, at: Size) -> Kind {
  proved require @is_consistent(), at < @size
  claim result == @kinds()[at]

  if @window.start <= at < @window.end { return @window.kind(at) }
  location = search.locate(@root, @in_tree(at))
  prove identical(location.leaves[location.slot].tokens()[location.at], @tokens[at])
  location.leaf().heights.kind(location.at)
}

// Release trick: inline helper.
internal inline fn Buffer.value(self, at: Size) -> read T {
  proved require @is_consistent(), at < @size
  claim identical(result, @tokens[at].value)

  if @typed_start() <= at < @window.cursor { return @typed[at - @typed_start()] }
  location = search.locate(@root, @in_tree(at))
  location.leaf().values[location.at]
}

pub spec fn Buffer.extents(self) -> [Extent] { M.extents(@tokens) }

pub spec fn Buffer.kinds(self) -> [Kind] { kinds_of(@tokens) }

pub spec fn Buffer.tree_height(self) -> Int { @root.children.tree_height() }

// The level that heights are measured from.
pub spec fn Buffer.bottom(self) -> Int { @root.bottom() }

// The tokens are all there, and the answers that are ready at the cursor are right.
pub spec fn Buffer.is_sound(self) -> Bool {
  @is_consistent()
    and @is_measured()
    and if @window.is_open() {
      @ahead.describes(@back())
        and are_marks(@mark, @earlier_marks, @typed.size, @front(), @back(), @ahead)
    } else {
      @earlier_marks.size == 0
    }
}

// The tree has the tokens that weren't typed, and the window looks onto them all.
pub spec fn Buffer.is_consistent(self) -> Bool {
  if not (@root.is_root() and @size == @tokens.size <= max_size) { return false }
  if not @window.is_open() {
    return @typed.size == 0 and identical(@root.tokens(), @tokens)
  }

  start = @spec_typed_start()
  @window.kinds == @kinds()
    and @typed.size <= typing_room
    and @window.start <= start <= @window.start + window.reach
    and identical(@root.tokens(), @tokens[..start] + @tokens[@window.cursor..])
    and (every at in 0..@typed.size { identical(@typed[at], @tokens[start + at].value) })
    and @window.base == level(@kinds(), start) - @bottom()
    and @window.height == @cursor_level() - @bottom()
}

// The total width is right, and so are the extents that are kept at the cursor.
pub spec fn Buffer.is_measured(self) -> Bool {
  require @is_consistent()

  @width == M.width(@tokens) <= max_width
    and if M.has_extents and @window.is_open() {
      @before_typed.measures(@extents()[..@spec_typed_start()])
        and @before_cursor.measures(@extents()[..@window.cursor])
    } else {
      true
    }
}

spec fn Buffer.spec_typed_start(self) -> Int { @window.cursor - @typed.size }

spec fn Buffer.spec_typed_rise(self) -> Int { @window.height - @window.base }

pub spec fn Buffer.cursor_level(self) -> Int { level(@kinds(), @window.cursor) }

spec fn Buffer.front(self) -> [Kind] { @kinds()[..min(@window.cursor, @tokens.size)] }

spec fn Buffer.back(self) -> [Kind] { @kinds()[min(@window.cursor, @tokens.size)..] }
