// Times the calls and shapes that million.stet's deep nest leaves out: a long row of siblings, many
// unmatched brackets, searches that find nothing, and small reads, cuts and pastes. The tokens are
//
//   ( (x)(x)…(x) )   ))…)   ((…(   ( (x)(x)…(x) )
//
// with half a million items in each run.

import nesting { Kind, Pair, Sequence, Span, Token }
import random
import ./helpers/checking { check }

const run_size = 500_000
const row_size = 3 * run_size + 2
const size = 2 * (row_size + run_size)
const rounds = 200_000

// The gate builds this for development, and it then needs about 15 s on an idle machine. Scanning
// would take many times this limit.
const time_limit = 60s

const opener = Token { kind: Kind.opener, value: 1 }
const closer = Token { kind: Kind.closer, value: 2 }
const item: List<Token<Int>> = [opener, Token { kind: :plain, value: 3 }, closer]

// `gap` is between two items of the first row.
fn ask_in_row(code: Sequence<Int>, gap: Size) {
  check(code.enclosing(gap) == Pair { opener: 0, closer: row_size - 1 }, "enclosing", gap)
  check(code.is_balanced(Span { start: 1, end: gap }), "is_balanced", gap)
  check(code.unmatched(Span { start: 0, end: gap }) == [], "unmatched", gap)
  check(code.grow(Span { start: gap, end: size - gap }) == code.whole(), "grow", gap)
  check(code.tokens(Span { start: gap, end: gap + 3 }) == item, "tokens", gap)
  check(Token { kind: code.kind(gap), value: code.value(gap) } == opener, "a token", gap)
}

// `number` picks a stray closer, and the unclosed opener that mirrors it.
fn ask_among_unmatched(code: Sequence<Int>, number: Size) {
  stray = row_size + number
  gap = size - stray
  check(code.partner(stray) is none and code.partner(gap - 1) is none, "partner", stray)
  check(code.unmatched(Span { start: stray, end: stray + 1 }) == [stray], "unmatched", stray)
  check(code.unmatched(Span { start: gap - 1, end: gap }) == [gap - 1], "unmatched", gap)
  check(code.unmatched_count() == 2 * run_size, "unmatched_count", gap)
  check(code.depth(gap) == run_size - number, "depth", gap)
  check(code.enclosing(gap) is none, "enclosing", gap)
  check(code.expand(Span { start: gap, end: gap }) == code.whole(), "expand", gap)
}

// Each edit is refused or undone.
fn edit_in_row(edit code: Sequence<Int>, gap: Size) {
  _ = code.wrap(code.whole(), 4, 5) catch _ {}
  check(code.size() == size, "a refusal to wrap", gap)

  // This closes the item early, so the item's own closer ends the row.
  code.insert(gap + 1, :closer, closer.value)
  check(code.enclosing(gap + 2) == Pair { opener: 0, closer: gap + 3 }, "a typed closer", gap)
  check(code.remove(gap + 1) == closer, "a backspace", gap)

  clipboard = code.remove_all(Span { start: gap, end: gap + 3 })
  check(clipboard == item, "a cut", gap)
  code.insert_all(gap, clipboard)
}

fn main() {
  row = [opener] + item.repeat(run_size) + [closer]
  var code = Sequence.of(row + List.filled(run_size, closer) + List.filled(run_size, opener) + row)
  var rng = random.new(1)
  start = Clock.monotonic()
  for _ in 0..rounds {
    number = rng.below(run_size)
    gap = 1 + 3 * number
    edit_in_row(edit code, gap)
    ask_in_row(code, gap)
    ask_among_unmatched(code, number)
    check(Clock.monotonic() - start < time_limit, "the time taken", gap)
  }

  Console.print("{rounds} rounds took {Clock.monotonic() - start}")
}
