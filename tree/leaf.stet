// A flat run of tokens, at the bottom of the tree.

import ./heights { Heights, Levels, capacity }
import ./summary { Kind, Summary }

pub data Token<T: Owned> { kind: Kind, value: T }

// The values grow by just what they need, since they take most of a sequence's memory.
pub type Leaf<T: Owned> { pub readonly values: List<T>, pub readonly heights: Heights }
  where values.size <= capacity

// New leaves have some room, so that the first edit of each doesn't split it.
const fill = 224

const no_heights = Heights.of_kinds([])
const heights_of_one = Kind.all.map(kind => Heights.of_kinds([kind]))

pub fn Leaf.empty() -> Leaf<T> { Leaf { values: [], heights: no_heights } }

// `levels` starts with those of the values' gaps.
pub fn Leaf.of(take values: List<T>, levels: [i16]) -> Leaf<T> {
  heights = Heights.of(u8(values.size), levels)
  Leaf { values, heights }
}

// Cuts tokens into leaves, of which only the last may be underfull.
pub fn leaves_of<T: Owned>(take tokens: List<Token<T>>) -> List<Leaf<T>> {
  var leaves = List<Leaf<T>>(), levels: Levels = [0; heights.gaps]
  count = tokens.size.ceil_div(fill)
  leaves.reserve_exact(count)
  for _ in 0..count { leaves.push(Leaf.empty()) }

  // Working from the end reads the list just once, since that's where an item can be moved out.
  for slot in reverse 0..count {
    size = u8(tokens.size - slot * fill)
    var values = List<T>(), level = 0
    values.reserve_exact(size)
    levels[size] = 0
    for at in reverse 0..Int(size) {
      token = tokens.pop() else panic("this leaf's tokens are left")
      level -= token.kind.step
      levels[at] = i16(level)
      values.push(take token.value)
    }

    values.reverse()
    leaves[slot] = Leaf.of(values, levels)
  }

  leaves
}

pub fn Leaf.size(self) -> u8 { u8(@values.size) }

pub fn Leaf.summary(self) -> Summary { @heights.summary(@size()) }

// Starts to bring the values into the cache. There are eight Ints to a cache line.
pub inline fn Leaf.prefetch(self) {
  for at in 0..@values.size by 8 { @values.prefetch(at) }
}

// If the tokens don't all fit, this keeps the first half of them, and returns the second.
pub fn Leaf.insert(edit self, at: u8, take more: Leaf<T>) -> Leaf<T>? {
  require at <= @size()

  total = Int(@size()) + more.size()
  if total <= capacity {
    @insert_fitting(at, more)
    return none
  }

  half = u8(total / 2)
  var rest = @split_off(if at >= half { half } else { u8(max(Int(at), Int(half) - more.size())) })
  if at >= half {
    rest.insert_fitting(at - half, more)
  } else {
    if more.size() > half - at { rest.insert_fitting(0, more.split_off(half - at)) }
    @insert_fitting(at, more)
  }

  @values.shrink_to_fit()
  rest
}

fn Leaf.insert_fitting(edit self, at: u8, take more: Leaf<T>) {
  @heights.insert(@size(), at, more.heights, more.size())
  @values.reserve_exact(more.values.size)
  @values.replace_range(at, at, take more.values)
}

// The same as `insert`, but it seldom has to make a leaf for the token.
pub fn Leaf.insert_one(edit self, at: u8, take token: Token<T>) -> Leaf<T>? {
  one = heights_of_one[Int(token.kind)]
  if @size() == capacity {
    return @insert(at, Leaf { values: [take token.value], heights: one })
  }

  @heights.insert(@size(), at, one, 1)
  @values.reserve_exact(1)
  @values.insert(at, take token.value)
  none
}

// Moves the tokens from `start` up to `end` onto the end of `removed`.
pub fn Leaf.remove(edit self, start: u8, end: u8, edit removed: List<Token<T>>) {
  require start <= end <= @size()

  size = @size()
  if end - start == 1 {
    removed.push(Token { kind: @heights.kind(start), value: @values.remove(start) })
  } else {
    var kinds = [Kind.plain; capacity]
    @heights.write_kinds(edit kinds)
    after = @values.split_off(end)
    values = if start == 0 { @values.take() } else { @values.split_off(start) }
    removed_kinds = kinds[start..]
    for at, value in take values { removed.push(Token { kind: removed_kinds[at], value }) }
    @values.append(after)
  }

  @heights.remove(size, start, end)
}

// Removes and returns the tokens from `at` on.
pub fn Leaf.split_off(edit self, at: u8) -> Leaf<T> {
  require at <= @size()

  size = @size()
  var rest = Leaf { values: @values.split_off(at), heights: @heights }
  rest.heights.remove(size, 0, at)
  @heights.remove(size, at, size)
  rest
}

pub spec fn Leaf.is_sound(self) -> Bool { @heights.is_sound(@values.size) }

pub spec fn Leaf.tokens(self) -> [Token<T>] {
  range_list(0, @values.size).map(at => Token { kind: @heights.kind(u8(at)), value: @values[at] })
}

// The tokens, with those from `start` up to `end` replaced by `more`.
pub spec fn spliced<T: Owned>(
  tokens: [Token<T>],
  start: Int,
  end: Int,
  more: [Token<T>],
) -> [Token<T>] {
  tokens[..start] + more + tokens[end..]
}
