// What's proved here, and not asked of a user's release. Users can't import this file.

// In a module that users import, this line would stop their release. It would demand proofs of our
// guards there, without the claims that those proofs need.
must only panic explicitly

import ./nesting { Sequence, Span, Token }

pub data Stopped { at: Int }

// Records what a closure of `each` is given, and has it fail at position `stop`. `each` is only
// proved for the closures that it's passed, so this one has to be able to fail. These claims are
// about the closure itself, where `each`'s own are about the helper that calls it.
pub fn record_until(sequence: Sequence<Int>, span: Span, stop: Int, edit seen: List<Token<Int>>)
    fails Stopped {
  require span.end <= sequence.size(), seen.is_empty()
  claim terminates
  claim never panics
  spec stops = span.start <= stop < span.end
  claim if stops { fails Stopped { at } and at == stop } else { succeeds }
  claim identical(seen, sequence.contents()[span.start..if stops { stop + 1 } else { span.end }])

  sequence.each(span, (at, kind, value) => {
    invariant identical(seen, sequence.contents()[span.start..at])
    invariant not (span.start <= stop < at)

    seen.push(Token { kind, value })
    if at == stop { fail Stopped { at } }
  })
}

// A closure of `each` may walk the sequence too, and neither walk disturbs the other.
pub fn read_inside_each(sequence: Sequence<Int>, span: Span) -> List<Token<Int>> {
  require span.end <= sequence.size()
  claim identical(result, sequence.contents()[span.start..span.end])

  var tokens = List<Token<Int>>()
  sequence.each(span, (at, _, _) => {
    invariant identical(tokens, sequence.contents()[span.start..at])

    tokens.append(sequence.tokens(Span { start: at, end: at + 1 }))
  })

  tokens
}
