// A flat run of tokens, at the bottom of the tree.

import ./heights { Heights, capacity }
import ./summary { Kind, Summary }

pub data Token<T: Owned> { kind: Kind, value: T }

// The values have no more room than they need, since they take most of a sequence's memory.
pub type Leaf<T: Owned> { pub readonly values: List<T>, pub readonly heights: Heights }

pub fn Leaf.empty() -> Leaf<T> { Leaf.of([], _ => :plain) }

pub fn Leaf.of(take values: List<T>, kind_at: fn(Int) -> Kind) -> Leaf<T> {
  require values.size <= capacity

  heights = Heights.of(u8(values.size), kind_at)
  Leaf { values, heights }
}

// Cuts tokens into leaves, of which all but the last are full.
pub fn leaves_of<T: Owned>(take tokens: List<Token<T>>) -> List<Leaf<T>> {
  var leaves = List<Leaf<T>>()
  leaves.reserve_exact(tokens.size.ceil_div(capacity))
  for part in tokens.chunks(capacity) {
    var values = List<T>()
    values.reserve_exact(part.size)
    leaves.push(Leaf { values, heights: Heights.of(u8(part.size), at => part[at].kind) })
  }

  var filling = 0
  for token in take tokens {
    if leaves[filling].values.size == capacity { filling += 1 }
    leaves[filling].values.push(take token.value)
  }

  leaves
}

pub fn Leaf.size(self) -> u8 { @heights.size }

// Starts to bring the values into the cache. There are eight Ints to a cache line.
pub inline fn Leaf.prefetch(self) {
  for at in 0..@values.size by 8 { @values.prefetch(at) }
}

// If the tokens don't all fit, this keeps the first half of them, and returns the second.
pub fn Leaf.insert(edit self, at: u8, take more: Leaf<T>) -> Leaf<T>? {
  require at <= @size()

  total = Int(@size()) + more.size()
  if total <= capacity {
    @insert_fitting(at, more)
    return none
  }

  half = u8(total / 2)
  var rest = @split_off(if at >= half { half } else { u8(max(Int(at), Int(half) - more.size())) })
  if at >= half {
    rest.insert_fitting(at - half, more)
  } else {
    if more.size() > half - at { rest.insert_fitting(0, more.split_off(half - at)) }
    @insert_fitting(at, more)
  }

  @values.shrink_to_fit()
  rest
}

fn Leaf.insert_fitting(edit self, at: u8, take more: Leaf<T>) {
  @heights.insert(at, more.heights)
  @values.reserve_exact(more.values.size)
  @values.replace_range(at, at, take more.values)
}

// Moves the tokens from `start` up to `end` onto the end of `removed`.
pub fn Leaf.remove(edit self, start: u8, end: u8, edit removed: List<Token<T>>) {
  require start <= end <= @size()

  after = @values.split_off(end)
  for at, value in take @values.split_off(start) {
    removed.push(Token { kind: @heights.kind(u8(start + at)), value })
  }

  @values.append(after)
  @heights.remove(start, end)
}

// Removes and returns the tokens from `at` on.
pub fn Leaf.split_off(edit self, at: u8) -> Leaf<T> {
  require at <= @size()

  var rest = Leaf { values: @values.split_off(at), heights: @heights }
  rest.heights.remove(0, at)
  @heights.remove(at, @size())
  rest
}

pub spec fn Leaf.is_sound(self) -> Bool { @values.size == @size() and @heights.is_sound() }

pub spec fn Leaf.tokens(self) -> [Token<T>] {
  range_list(0, @values.size).map(at => Token { kind: @heights.kind(u8(at)), value: @values[at] })
}

// The tokens, with those from `start` up to `end` replaced by `more`.
pub spec fn spliced<T: Owned>(
  tokens: [Token<T>],
  start: Int,
  end: Int,
  more: [Token<T>],
) -> [Token<T>] {
  tokens[..start] + more + tokens[end..]
}
