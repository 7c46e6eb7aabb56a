// Types into a nest that's a million pairs deep, and checks each query after each keystroke. The
// answers are a million tokens away on average, so anything but a leaping search runs out of time.

import nesting { Kind, Pair, Sequence, Span, Token }
import random
import ./helpers/checking { check }

const pairs = 1_000_000
const keystrokes = 50_000

// This is many times what the test needs, and a small part of what scanning would.
const time_limit = 20s

fn main() {
  var code = Sequence.of(List.filled_by(2 * pairs, at => {
    Token { kind: if at < pairs { Kind.opener } else { :closer }, value: at }
  }))

  var rng = random.new(1)
  start = Clock.monotonic()
  for _ in 0..keystrokes {
    gap = rng.between(2, pairs - 1)
    mirror = 2 * pairs - gap

    // The new opener takes the closer of the pair around it, which leaves the first opener over.
    code.insert(gap, :opener, -1)
    check(code.partner(gap) == mirror + 1 and code.partner(mirror + 1) == gap, "partner", gap)
    check(code.depth(mirror) == gap + 2, "depth", gap)
    check(code.enclosing(gap) == Pair { opener: gap - 1, closer: mirror + 2 }, "enclosing", gap)
    check(code.unmatched(code.whole()) == [0], "unmatched", gap)
    check(code.next_sibling(0) == Span { start: 1, end: 2 * pairs + 1 }, "next_sibling", gap)
    check(code.previous_sibling(2 * pairs) == Span { start: 0, end: 1 }, "previous_sibling", gap)

    // These steps start at the cursor, beside it, and from a selection that cuts many pairs.
    inside = Span { start: gap + 1, end: mirror + 1 }
    check(code.expand(Span { start: gap + 1, end: gap + 1 }) == inside, "expand", gap)
    check(
      code.expand(Span { start: gap, end: mirror + 2 }) == Span { start: gap - 1, end: mirror + 3 },
      "expand",
      gap,
    )
    check(code.expand(Span { start: gap + 1, end: pairs + 1 }) == inside, "expand", gap)
    check(code.remove(gap).value == -1, "remove", gap)

    grown = code.grow(Span { start: gap, end: pairs })
    check(grown == Span { start: gap, end: mirror }, "grow", gap)
    pair = code.wrap(grown, -2, -3)
    check(code.partner(gap - 1) == mirror + 2, "wrap", gap)
    check(
      code.remove(pair.closer).value == -3 and code.remove(pair.opener).value == -2,
      "wrap",
      gap,
    )
    check(Clock.monotonic() - start < time_limit, "the time taken", gap)
  }

  Console.print("{keystrokes} keystrokes took {Clock.monotonic() - start}")
  code.each(code.whole(), (at, _, value) => check(value == at, "a value", at))
}
