// A flat run of tokens, which is what a leaf of the tree holds.

import ./summary { Kind }

pub data Token<T: Owned> { kind: Kind, value: T }

// The kinds are kept apart from the values, so that a search reads one byte for each token, however
// large the values are.
pub type Chunk<T: Owned> { pub readonly kinds: List<Kind>, pub readonly values: List<T> }
  where kinds.size == values.size

pub fn Chunk.of(take tokens: List<Token<T>>) -> Chunk<T> {
  claim identical(result.tokens(), old tokens)

  kinds = tokens.map(token => token.kind)
  var values = List<T>()
  values.reserve_exact(kinds.size)
  for token in take tokens { values.push(take token.value) }
  Chunk { kinds, values }
}

pub fn Chunk.insert(edit self, at: Int, take more: Chunk<T>) {
  require 0 <= at <= @kinds.size
  claim identical(@tokens(), spliced((old self).tokens(), at, at, (old more).tokens()))

  Chunk { kinds, values } = take more
  @kinds.replace_range(at, at, kinds)
  @values.replace_range(at, at, values)
}

// Moves the tokens from `start` up to `end` onto the end of `removed`.
pub fn Chunk.remove(edit self, start: Int, end: Int, edit removed: List<Token<T>>) {
  require 0 <= start <= end <= @kinds.size
  claim identical(@tokens(), spliced((old self).tokens(), start, end, []))
  claim identical(removed, old removed + (old self).tokens()[start..end])

  after = @split_off(end)
  Chunk { kinds, values } = @split_off(start)
  for at, value in take values { removed.push(Token { kind: kinds[at], value }) }
  @insert(start, after)
}

// Removes and returns the tokens from `at` on.
pub fn Chunk.split_off(edit self, at: Int) -> Chunk<T> {
  require 0 <= at <= @kinds.size
  claim @kinds.size == at and identical(@tokens() + result.tokens(), (old self).tokens())

  Chunk { kinds: @kinds.split_off(at), values: @values.split_off(at) }
}

pub spec fn Chunk.tokens(self) -> [Token<T>] {
  claim result.size == @kinds.size
  claim every at, token in result {
    token.kind == @kinds[at] and identical(token.value, @values[at])
  }

  range_list(0, @kinds.size).map(at => Token { kind: @kinds[at], value: @values[at] })
}

// The tokens, with those from `start` up to `end` replaced by `more`.
pub spec fn spliced<T: Owned>(
  tokens: [Token<T>],
  start: Int,
  end: Int,
  more: [Token<T>],
) -> [Token<T>] {
  tokens[..start] + more + tokens[end..]
}
