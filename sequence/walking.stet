// Reading the tokens of a span, in order.

part of nesting

// Calls `visit` with the position, kind and value of each token in a span, in order. It stops at
// the first call that fails.
pub fn Sequence.each<T: Owned, M: Measure<T>, E>(self, span: Span, visit: fn(Int, Kind, T) fails E)
    fails E {
  require span.end <= @size()

  // Whether this ends or panics is up to `visit`. `tokens` shows that the walk itself is safe.
  claim before hand_over<T>(at, kind, value) {
    at == span.start + hand_over.calls.size
      and at < span.end
      and kind == @kinds()[at]
      and identical(value, @contents()[at].value)
  } except [visit]

  claim before hand_over(_) { hand_over never failed } except [visit]
  claim if succeeds {
    hand_over.calls.size == span.end - span.start and hand_over never failed
  } except [visit]

  @buffer.each(span.start, span.end, (at, kind, value) => visit(at, kind, value))
}

// Returns a copy of the tokens in a span.
pub fn Sequence.tokens<T: Owned + Copy, M: Measure<T>>(self, span: Span) -> List<Token<T>> {
  require span.end <= @size()
  claim terminates
  claim never panics
  claim identical(result, @contents()[span.start..span.end])

  var tokens = List<Token<T>>()
  tokens.reserve_exact(span.end - span.start)
  @each(span, (_at, kind, value) => {
    invariant identical(tokens, @contents()[span.start.._at])

    tokens.push(Token { kind, value })
  })

  tokens
}
