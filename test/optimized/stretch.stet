// Times stretches where the pair and its sibling each have a million tokens, and a million
// stretches in a row, with extents and without. test/stretch_time.sh builds and runs it.

import nesting { Extent, Kind, Measure, Measured, NoExtents, Pair, Sequence, Token, WithExtents }
import ../helpers/checking { check }

const million = 1_000_000
const rounds = 50_000

// This is many times what an optimized build needs, and a small part of what scanning would.
const time_limit = 10s

fn tokens_of<T: Owned + Copy>(kinds: [Kind], value: T) -> List<Token<T>> {
  kinds.map(kind => Token { kind, value })
}

// Each stretch is undone.
fn stretch_large_pairs<T: Owned + Copy, M: Measure<T>>(value: T) {
  one_pair = [Kind.opener] + List.filled(million, Kind.plain) + [Kind.closer]
  var code = Sequence<T, M>.of(tokens_of(one_pair + one_pair, value))
  both = Pair { opener: 0, closer: 2_000_003 }
  start = Clock.monotonic()
  for round in 0..rounds {
    check(code.stretch(0, :forward) == both, "a stretch forward", round)
    check(code.partner(1_000_001) == 2_000_002, "the next sibling", round)
    code.insert(1_000_001, code.remove(both.closer).kind, value)

    check(code.stretch(both.closer, :backward) == both, "a stretch backward", round)
    check(code.partner(1) == 1_000_002, "the previous sibling", round)
    code.insert(1_000_002, code.remove(both.opener).kind, value)
    check(Clock.monotonic() - start < time_limit, "the time taken", round)
  }

  Console.print("{rounds} rounds on large pairs took {Clock.monotonic() - start}")
}

fn stretch_again_and_again<T: Owned + Copy, M: Measure<T>>(value: T) {
  kinds = [Kind.opener, :closer] + List.filled(million, Kind.plain)
  var code = Sequence<T, M>.of(tokens_of(kinds, value))
  start = Clock.monotonic()
  for done in 1..=million {
    check(code.stretch(0, :forward) == Pair { opener: 0, closer: done + 1 }, "a step", done)
    check(Clock.monotonic() - start < time_limit, "the time taken", done)
  }

  check(code.partner(0) == 1_000_001, "the last pair", million)
  Console.print("{million} stretches took {Clock.monotonic() - start}")
}

fn main() {
  stretch_large_pairs<Int, NoExtents>(0)
  stretch_again_and_again<Int, NoExtents>(0)

  word = Measured { value: 0, extent: Extent.unbroken(2) }
  stretch_large_pairs<Measured<Int>, WithExtents>(word)
  stretch_again_and_again<Measured<Int>, WithExtents>(word)
}
