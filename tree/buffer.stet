// The tree, and a cursor that makes typing in one place take constant time.
//
// What's typed at the cursor is kept beside the tree, until an edit elsewhere moves it in. So a gap
// after the cursor is further along and at another height than the tree says, and this module makes
// up for that. Heights are measured from the tree's lowest gap, and typing can go below it.

import ./heights
import ./leaf { Leaf, Token, spliced }
import ./node { Branch }
import ./search
import ./summary { Height, Kind }
import ./window { Window, typing_room }

// What an editor asks after each keystroke. Only a bracket changes it.
pub data Mark {
  depth: Size = 0,
  unmatched: Size = 0,

  // The innermost opener that's open at the cursor.
  opener: Size? = none,

  // The gap after the last bracket that was typed, and the partner that it had then.
  past_bracket: Size = 0,
  partner: Size? = none,
}

// What follows the cursor, which typing doesn't change. Its first loose closer is at a distance.
data Ahead { loose_closers: Size = 0, closer_distance: Size? = none }

pub type Buffer<T: Owned> {
  root: Branch<T>,
  pub readonly size: Size = 0,
  window: Window = Window.closed(),
  typed: List<T> = [],
  pub readonly mark: Mark = Mark {},
  ahead: Ahead = Ahead {},

  // The mark from before each typed bracket, for a backspace to restore.
  earlier_marks: List<Mark> = [],
}

pub fn Buffer.of(take tokens: List<Token<T>>) -> Buffer<T> {
  Buffer { size: tokens.size, root: Branch.of_tokens(tokens) }
}

pub inline fn Buffer.is_cursor(self, gap: Size) -> Bool { gap == @window.cursor }

pub inline fn Buffer.is_last_typed(self, at: Size) -> Bool {
  at + 1 == @window.cursor and not @typed.is_empty()
}

pub inline fn Buffer.last_typed_partner(self) -> Size? {
  if @mark.past_bracket == @window.cursor { @mark.partner } else { none }
}

// The first closer after the cursor that has no opener after it.
pub inline fn Buffer.closer_ahead(self) -> Size? { @window.cursor + try @ahead.closer_distance }

pub inline fn Buffer.unmatched_count(self) -> Size {
  if @window.is_open() { @mark.unmatched } else { @root.summary().loose_brackets() }
}

pub inline fn Buffer.type_in(edit self, gap: Size, kind: Kind, take value: T) {
  if gap != @window.cursor or @typed.size == typing_room { @move_cursor(gap) }

  @typed.push(value)
  @size += 1
  @window.push(kind)
  if kind != :plain { @mark_bracket(kind) }
}

// The closers ahead pair up with the openers that are open at the cursor, and the rest of whichever
// there are more of are unmatched.
fn Buffer.mark_bracket(edit self, kind: Kind) {
  @earlier_marks.push(@mark)
  Mark { depth, unmatched, opener, .. } = @mark
  past_bracket = @window.cursor
  @mark = if kind == :opener {
    Mark {
      depth: depth + 1,
      unmatched: if depth < @ahead.loose_closers { unmatched - 1 } else { unmatched + 1 },
      opener: past_bracket - 1,
      past_bracket,
      partner: @closer_ahead(),
    }
  } else {
    Mark {
      depth: max(depth - 1, 0),
      unmatched: if depth > @ahead.loose_closers { unmatched - 1 } else { unmatched + 1 },
      opener: if depth > 1 and opener is some(at) {
        @last_at(at, @window.height - 1)
      } else {
        none
      },
      past_bracket,
      partner: opener,
    }
  }
}

pub inline fn Buffer.remove(edit self, at: Size) -> Token<T> {
  if not @is_last_typed(at) { return @remove_from_tree(at) }

  if @mark.past_bracket == @window.cursor {
    @mark = @earlier_marks.pop() else panic("each typed bracket has a mark")
  }

  @size -= 1
  Token { kind: @window.pop(), value: @typed.pop() else panic("a token was typed") }
}

fn Buffer.remove_from_tree(edit self, at: Size) -> Token<T> {
  var removed = @remove_all(at, at + 1)
  removed.remove(0)
}

// Inserts a token, without expecting more to be typed after it.
pub fn Buffer.insert(edit self, gap: Size, kind: Kind, take value: T) {
  @settle()
  @size += 1
  node.insert(edit @root, gap, Token { kind, value })
}

pub fn Buffer.insert_all(edit self, gap: Size, take tokens: List<Token<T>>) {
  @settle()
  @size += tokens.size
  node.insert_all(edit @root, gap, tokens)
}

pub fn Buffer.remove_all(edit self, start: Size, end: Size) -> List<Token<T>> {
  @settle()
  @size -= end - start
  node.remove(edit @root, start, end)
}

// Moves what was typed into the tree, and leaves no cursor.
fn Buffer.settle(edit self) {
  if not @typed.is_empty() {
    start = @typed_start()
    node.insert_leaf(edit @root, start, Leaf.of(@typed.take(), @window.levels_from(start)))
    @earlier_marks.clear()
  }

  @window.close()
}

fn Buffer.move_cursor(edit self, gap: Size) {
  is_jump = gap < @window.start or gap > @window.end
  @settle()
  (place, lowest_before, lowest) = search.survey(@root, gap)
  @window.fill(gap, place, proof_only(@root))

  // These values are about to be edited or drawn, and can arrive while the typing goes on.
  if is_jump {
    for leaf in place.leaves[max(place.slot - 1, 0)..].first_items(3) { leaf.prefetch() }
  }

  @typed.reserve_exact(typing_room)

  height = @window.height
  depth = height - lowest_before
  loose_closers = height - lowest
  @mark = Mark {
    depth,
    unmatched: @root.summary().loose_brackets(),
    opener: if depth > 0 { @last_at(gap, height - 1) } else { none },
  }

  past_closer = if loose_closers > 0 { @first_at(gap, height - 1) } else { none }
  @ahead = Ahead { loose_closers, closer_distance: past_closer.map(past => past - 1 - gap) }
}

inline fn Buffer.typed_start(self) -> Int { @window.cursor - @typed.size }

// How much typing has raised the gaps after the cursor.
inline fn Buffer.typed_net(self) -> Int { @window.height - @window.base }

// Where the tree has a token that wasn't typed, or the gap before that token.
inline fn Buffer.in_tree(self, at: Size) -> Int {
  if at < @window.cursor { at } else { at - @typed.size }
}

pub inline fn Buffer.kind(self, at: Size) -> Kind {
  if @window.start <= at < @window.end { return @window.kind(at) }
  place = search.locate(@root, @in_tree(at))
  place.leaf().heights.kind(place.at)
}

pub fn Buffer.value(self, at: Size) -> read T {
  if @typed_start() <= at < @window.cursor { return @typed[at - @typed_start()] }
  place = search.locate(@root, @in_tree(at))
  place.leaf().values[place.at]
}

// Calls `visit` with the position, kind and value of each token from `start` up to `end`.
pub inline fn Buffer.each<T: Owned, E>(
  self,
  start: Size,
  end: Size,
  visit: fn(Size, Kind, T) fails E,
) fails E {
  var at = start, kinds = [Kind.plain; heights.capacity]

  // The rest of the leaves under one parent, and the first token in them that's still to come.
  var leaves: [Leaf<T>] = [], first = 0
  while at < end {
    // The next run starts at `offset` in both `values` and `kinds`.
    var values: [T] = @typed, offset = at - @typed_start()
    if 0 <= offset < @typed.size {
      @window.write_kinds(@typed_start(), edit kinds[..@typed.size])
    } else {
      if leaves.is_empty() {
        place = search.locate(@root, @in_tree(at))
        (leaves, first) = (place.leaves[place.slot..], Int(place.at))
      }

      leaf = leaves[0]
      if leaves.size > 1 and leaf.values.size - first < end - at { leaves[1].prefetch() }
      leaf.heights.write_kinds(edit kinds)

      // A leaf that was typed into is read in two runs, with the typed tokens between them.
      values = if offset < 0 {
        leaf.values.first_items(first + min(-offset, end - at))
      } else {
        leaf.values
      }

      offset = first
      (leaves, first) = if values.size < leaf.values.size {
        (leaves, values.size)
      } else {
        (leaves[1..], 0)
      }
    }

    run = values[offset..].first_items(end - at)

    // Its type tells the checker that each position that a caller gets is a Size.
    stop: Size = at + run.size
    for i, kind in kinds[offset..offset + run.size] { visit(at + i, kind, run[i]) }
    at = stop
  }
}

pub inline fn Buffer.height(self, gap: Size) -> Height {
  if @window.start <= gap <= @window.end { return @window.height_at(gap) }
  search.locate(@root, @in_tree(gap)).height() + if gap < @window.start { 0 } else { @typed_net() }
}

// Finds the first gap after `start` that's at a height, which is below `start`'s own.
pub fn Buffer.first_at(self, start: Size, height: Height) -> Size? {
  if start < @window.start {
    found = search.first_at(@root, start, height)
    if not @window.is_open() or (found is some(gap) and gap <= @window.start) { return try found }
  }

  if start < @window.end and @window.first_at(max(start, @window.start), height) is some(gap) {
    return gap
  }

  beyond = max(start, @window.end) - @typed.size
  @typed.size + try search.first_at(@root, beyond, height - @typed_net())
}

// The mirror image of `first_at`.
pub fn Buffer.last_at(self, end: Size, height: Height) -> Size? {
  if end > @window.end
      and search.last_at(@root, end - @typed.size, height - @typed_net()) is some(gap)
      and gap + @typed.size >= @window.end {
    return gap + @typed.size
  }

  if end > @window.start and @window.last_at(min(end, @window.end), height) is some(gap) {
    return gap
  }

  try search.last_at(@root, min(end, @window.start), height)
}

// The least height from gap `start` to gap `end`, including both.
pub fn Buffer.lowest(self, start: Size, end: Size) -> Int {
  var least = Int.max_value()
  if start <= @window.end and @window.start <= end {
    least = @window.lowest(max(start, @window.start), min(end, @window.end))
  }

  if start < @window.start {
    least = min(least, search.lowest(@root, start, min(end, @window.start)))
  }

  if end > @window.end {
    beyond = search.lowest(@root, max(start, @window.end) - @typed.size, end - @typed.size)
    least = min(least, beyond + @typed_net())
  }

  least
}

// Whether the gaps on both sides of a span are known to go lower than its lowest.
pub inline fn Buffer.is_known_above(self, start: Size, end: Size, lowest: Height) -> Bool {
  start <= @window.cursor <= end
    and @window.height - min(@mark.depth, @ahead.loose_closers) < lowest
}

pub spec fn Buffer.tokens(self) -> [Token<T>] {
  if @typed.size == 0 { return @root.tokens() }
  start = @typed_start()
  typed = range_list(0, @typed.size)
    .map(at => Token { kind: @window.kind(start + at), value: @typed[at] })
  spliced(@root.tokens(), start, start, typed)
}

// The tree is sound, and the window is a true copy of its part.
pub spec fn Buffer.is_sound(self) -> Bool {
  @root.is_root()
    and @size == @root.size() + @typed.size
    and if @window.is_open() {
      0 <= @window.start <= @typed_start()
        and @window.cursor <= @window.end <= @size
        and every gap in @window.start..=@typed_start() {
          @window.height_at(gap) == @tree_height(gap)
        }
        and every gap in @window.cursor..=@window.end {
          @window.height_at(gap) == @tree_height(gap - @typed.size) + @typed_net()
        }
    } else {
      @typed.size == 0 and @window.start == @window.cursor == @window.end
    }
}

spec fn Buffer.tree_height(self, gap: Int) -> Int { search.locate(@root, gap).height() }
