// A flat run of tokens, at the bottom of the tree.

import ./heights { Heights, Levels, are_small, capacity, gaps }
import ./summary { Kind, Summarized, Summary }

pub data Token<T: Owned> { kind: Kind, value: T }

// The values grow by just what they need, since they take most of a sequence's memory.
pub type Leaf<T: Owned> { pub readonly values: List<T>, pub readonly heights: Heights }
  where values.size <= capacity
  claim @heights.is_sound(@values.size)

// New leaves have some room, so that the first edit of each doesn't split it.
const fill = 224

pub fn Leaf.empty() -> Leaf<T> {
  claim result.values.size == 0

  Leaf { values: [], heights: Heights.empty() }
}

// `levels` starts with those of the values' gaps.
internal fn Leaf.of(take values: List<T>, levels: [i16]) -> Leaf<T> {
  proved require values.size <= capacity, levels.size == gaps, are_small(levels)
  proved require every at in 0..values.size { -1 <= levels[at + 1] - levels[at] <= 1 }
  claim identical(result.values, values)
  claim every at in 0..values.size { result.kinds()[at].step == levels[at + 1] - levels[at] }

  heights = Heights.of(u8(values.size), levels)
  Leaf { values, heights }
}

// Cuts tokens into leaves, of which only the last may be underfull.
pub fn leaves_of<T: Owned>(take tokens: List<Token<T>>) -> List<Leaf<T>> {
  claim identical(tokens_in(result), tokens)
  claim result.size == tokens.size.ceil_div(fill)
  claim every slot in 0..result.size - 1 { result[slot].values.size == fill }

  spec all = tokens
  var leaves = List<Leaf<T>>(), levels: Levels = [0; gaps]
  count = tokens.size.ceil_div(fill)
  leaves.reserve_exact(count)
  for _ in 0..count { leaves.push(Leaf.empty()) }

  // Working from the end reads the list just once, since that's where an item can be moved out.
  for slot in reverse 0..count {
    invariant identical(tokens, all[..min(slot * fill, all.size)])
    invariant identical(tokens_in(leaves[slot..]), all[tokens.size..])
    invariant every done in slot..count - 1 { leaves[done].values.size == fill }

    size = u8(tokens.size - slot * fill)
    var values = List<T>(), level = 0
    values.reserve_exact(size)
    levels[size] = 0
    spec first = slot * fill
    for at in reverse 0..Int(size) {
      invariant identical(tokens, all[..first + at]) and values.size == size - at
      invariant level == levels[at] and at - size <= level <= size - at and are_small(levels)
      invariant every done in 0..values.size {
        identical(values[done], all[first + size - 1 - done].value)
      }

      invariant every done in at..Int(size) {
        levels[done + 1] - levels[done] == all[first + done].kind.step
      }

      token = tokens.pop() else never
      level -= token.kind.step
      levels[at] = i16(level)
      values.push(take token.value)
    }

    values.reverse()
    spec later = leaves[slot + 1..]
    leaves[slot] = Leaf.of(values, levels)
    prove identical(leaves[slot..], [leaves[slot]] + later)
  }

  leaves
}

pub fn Leaf.size(self) -> u8 { u8(@values.size) }

pub Leaf<T> is Summarized {
  spec fn spec_summary(self) -> Summary {
    claim result.describes(@kinds()) by { @heights.are_levels(@values.size) }
    claim result.is_possible() by { summary.true_summary_is_possible(result, @kinds()) }

    first = @heights.height(0)
    Summary { size: @values.size, net: @heights.height(@values.size) - first, lowest: -first }
  }

  fn summary(self) -> Summary { @heights.summary(@size()) }
}

// Starts to bring the values into the cache. There are eight Ints to a cache line.
pub inline fn Leaf.prefetch(self) {
  for at in 0..@values.size by 8 { @values.prefetch(at) }
}

// If the tokens don't all fit, this keeps the first half of them, and returns the second.
pub fn Leaf.insert(edit self, at: u8, take more: Leaf<T>) -> Leaf<T>? {
  require at <= @size()
  claim @has_inserted(old self, at, more.tokens(), result)

  total = Int(@size()) + more.size()
  if total <= capacity {
    @insert_fitting(at, more)
    return none
  }

  half = u8(total / 2)
  var rest = @split_off(if at >= half { half } else { u8(max(Int(at), Int(half) - more.size())) })
  if at >= half {
    rest.insert_fitting(at - half, more)
  } else {
    if more.size() > half - at { rest.insert_fitting(0, more.split_off(half - at)) }
    @insert_fitting(at, more)
  }

  @values.shrink_to_fit()
  rest
}

fn Leaf.insert_fitting(edit self, at: u8, take more: Leaf<T>) {
  proved require at <= @values.size, @values.size + more.values.size <= capacity
  claim identical(@tokens(), spliced((old self).tokens(), at, at, more.tokens()))

  @heights.insert(@size(), at, more.heights, more.size())
  @values.reserve_exact(more.values.size)
  @values.replace_range(at, at, take more.values)
}

// The same as `insert`, but it seldom has to make a leaf for the token.
internal fn Leaf.insert_one(edit self, at: u8, take token: Token<T>) -> Leaf<T>? {
  proved require at <= @values.size
  claim @has_inserted(old self, at, [token], result)

  one = Heights.of_one(token.kind)
  if @size() == capacity {
    return @insert(at, Leaf { values: [take token.value], heights: one })
  }

  @heights.insert(@size(), at, one, 1)
  @values.reserve_exact(1)
  @values.insert(at, take token.value)
  none
}

// Moves the tokens from `start` up to `end` onto the end of `removed`.
pub fn Leaf.remove(edit self, start: u8, end: u8, edit removed: List<Token<T>>) {
  require start <= end <= @size()
  claim identical(@tokens(), spliced((old self).tokens(), start, end, []))
  claim identical(removed, old removed + (old self).tokens()[start..end])

  size = @size()
  if end - start == 1 {
    removed.push(Token { kind: @heights.kind(start), value: @values.remove(start) })
  } else {
    var kinds = [Kind.plain; capacity]
    @heights.write_kinds(edit kinds)
    after = @values.split_off(end)
    values = if start == 0 { @values.take() } else { @values.split_off(start) }
    removed_kinds = kinds[start..]
    for at, value in take values {
      invariant identical(removed, old removed + (old self).tokens()[start..start + at])

      removed.push(Token { kind: removed_kinds[at], value })
    }

    @values.append(after)
  }

  @heights.remove(size, start, end)
}

// Removes and returns the tokens from `at` on.
pub fn Leaf.split_off(edit self, at: u8) -> Leaf<T> {
  require at <= @size()
  claim identical(@tokens(), (old self).tokens()[..at])
  claim identical(result.tokens(), (old self).tokens()[at..])

  size = @size()
  var rest = Leaf { values: @values.split_off(at), heights: @heights }
  rest.heights.remove(size, 0, at)
  @heights.remove(size, at, size)
  rest
}

pub spec fn Leaf.kinds(self) -> [Kind] { @heights.kinds(@values.size) }

pub spec fn Leaf.tokens(self) -> [Token<T>] {
  claim result.size == @values.size and kinds_of(result) == @kinds()

  range_list(0, @values.size).map(at => Token { kind: @heights.kind_at(at), value: @values[at] })
}

// This leaf and any `rest` have an insertion's tokens. If there are two, each has about half.
pub spec fn Leaf.has_inserted(
  self,
  was: Leaf<T>,
  at: Int,
  more: [Token<T>],
  rest: Leaf<T>?,
) -> Bool {
  0 <= at <= was.values.size
    and if rest is some(second) {
      identical(@tokens() + second.tokens(), spliced(was.tokens(), at, at, more))
        and min(@values.size, second.values.size) > capacity / 2
    } else {
      identical(@tokens(), spliced(was.tokens(), at, at, more))
    }
}

pub spec fn tokens_in<T: Owned>(leaves: [Leaf<T>]) -> [Token<T>] {
  leaves.flat_map(leaf => leaf.tokens())
}

pub spec fn kinds_of<T: Owned>(tokens: [Token<T>]) -> [Kind] { tokens.map(token => token.kind) }

// The tokens, with those from `start` up to `end` replaced by `more`.
pub spec fn spliced<T: Owned>(
  tokens: [Token<T>],
  start: Int,
  end: Int,
  more: [Token<T>],
) -> [Token<T>] {
  tokens[..start] + more + tokens[end..]
}
