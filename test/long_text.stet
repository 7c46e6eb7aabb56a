// Times the questions about the text, and the edits of one token, where neither lines nor offsets
// narrow a search. There are a million tokens on the first line, then a million of zero width, and
// then a million line breaks.

import nesting { Extent, Kind, Measured, MeasuredSequence, Place, Span, Token }
import random
import ./helpers/checking { check }

const run_size = 1_000_000
const rounds = 100_000

// This is many times what the test needs, and a small part of what scanning would.
const time_limit = 20s

const word = Measured { value: 1, extent: Extent.unbroken(2) }
const longer_word = Measured { value: 2, extent: Extent.unbroken(5) }
const implied = Measured { value: 3, extent: Extent.unbroken(0) }
const line_break = Measured { value: 4, extent: Extent { width: 2, breaks: 1, tail: 0 } }

const line_width = 2 * run_size
const first_break = 2 * run_size

fn span(start: Size, end: Size) -> Span { Span { start, end } }

// `number` picks a token from each run.
fn ask(code: MeasuredSequence<Int>, number: Size) {
  column = 2 * number
  check(code.place(number) == Place { offset: column, line: 0, column }, "a word's place", number)
  check(code.token_at_offset(column + 1) == number, "a word's offset", number)
  check(code.token_at(0, column) == number, "a word's column", number)

  check(code.place(run_size + number).column == line_width, "an implied token's place", number)
  check(code.token_at_offset(line_width) == first_break, "the line's last offset", number)
  check(code.token_at(0, line_width + number) == first_break, "a column past the line", number)
  check(code.span_of_offsets(column, line_width) == span(number, run_size), "a selection", number)
  check(code.span_of_offsets(line_width, line_width) == span(run_size, run_size), "a caret", number)

  at = first_break + number
  check(code.extent(at) == line_break.extent and code.place(at).line == number, "a break", number)
  check(code.span_of_lines(0, number) == span(0, at + 1), "a long screen", number)
  check(code.span_of_lines(number + 1, run_size) == span(at + 1, code.size()), "a screen", number)
}

// Each edit is undone.
fn edit_at(edit code: MeasuredSequence<Int>, number: Size) {
  check(code.replace(number, :plain, longer_word).value == word, "replace", number)
  check(code.token_at(0, line_width + 2) == run_size - 1, "a longer line", number)
  code.replace(number, :plain, word)

  gap = run_size + number
  code.insert(gap, :plain, line_break)
  check(code.span_of_lines(1, 1) == span(gap + 1, first_break + 2), "a new line", number)
  code.remove(gap)

  pair = code.wrap(span(number, gap), line_break, word)
  check(code.token_at(1, line_width - 2 * number) == pair.closer, "wrap", number)
  code.remove(pair.closer)
  code.remove(pair.opener)
}

fn main() {
  var code = MeasuredSequence<Int>.new(), rng = random.new(1)
  for value in [word, implied, line_break] {
    code.insert_all(code.size(), List.filled(run_size, Token { kind: Kind.plain, value }))
  }

  start = Clock.monotonic()
  for _ in 0..rounds {
    number = rng.below(run_size)
    edit_at(edit code, number)
    ask(code, number)
    check(Clock.monotonic() - start < time_limit, "the time taken", number)
  }

  Console.print("{rounds} rounds took {Clock.monotonic() - start}")
}
