// Examples of extents, and of the questions about the text.

import nesting {
  Extent, Kind, Measured, MeasuredSequence, Pair, Place, Sequence, Token, Unbalanced,
}
import ./panicking { panic_message, panics }
import ./sample { measured, partly_typed, span, token, typed_texts }

// A test that calls this runs with none, some and all of the tokens just typed.
fn nine_tokens() -> MeasuredSequence<Text> {
  tokens = [
    token(:plain, "foo"),
    token(:opener, "("),
    token(:plain, "/*a\n\nbc*/"),
    token(:plain, "x"),
    token(:closer, ")"),
    token(:plain, "\n"),
    token(:opener, ""),
    token(:plain, "yz"),
    token(:closer, ""),
  ]
  partly_typed(tokens, each(span(0, 0), span(0, 1), span(2, 4), span(6, 7), span(0, 9)))
}

test "a token's extent is read back, and goes with a copy of it" {
  var code = nine_tokens()
  expect code.extent(2) == Extent { width: 9, breaks: 2, tail: 4 }
  expect code.extent(6) == Extent.unbroken(0) and code.partner(6) == 8

  code.insert_all(9, code.tokens(span(0, 3)))
  expect code.extent(9) == Extent.unbroken(3) and code.extent(11) == code.extent(2)
}

fn is_refused(width: Int, breaks: Int, tail: Int) -> Bool {
  panics(MeasuredSequence<Text>.new(), (edit code) => {
    code.insert(0, :plain, Measured { value: "", extent: Extent { width, breaks, tail } })
  })
}

test "an extent that no text could have panics" {
  expect is_refused(3, 0, 2) and is_refused(3, 0, 4) and is_refused(3, 2, 2) and is_refused(0, 1, 0)
  expect is_refused(-1, 0, -1) and is_refused(3, -1, 3) and is_refused(3, 1, -1)
  expect is_refused(3, Int.max_value(), Int.max_value()) and is_refused((1 << 48) + 1, 1, 0)
  expect not is_refused(0, 0, 0) and not is_refused(3, 2, 1) and not is_refused(2, 1, 0)
  expect not is_refused(1 << 48, 1 << 48, 0)
}

fn wide(width: Int) -> Measured<Text> { Measured { value: "", extent: Extent.unbroken(width) } }

test "an edit panics exactly when it takes the total width past 2^48" {
  start = nine_tokens()
  is_past = each(false, true)
  room = (1 << 48) - 18 + Int(is_past)
  halves: List<Token<Measured<Text>>> = [
    token(:plain, "a"),
    Token { kind: :plain, value: wide(room - 1) },
  ]
  expect panics(start, (edit code) => code.insert(4, :plain, wide(room))) == is_past
  expect panics(start, (edit code) => code.insert_all(4, halves)) == is_past
  expect panics(start, (edit code) => { _ = code.replace(3, :plain, wide(room + 1)) }) == is_past
  expect panics(start, (edit code) => {
    _ = code.wrap(span(1, 5), wide(room - 1), wide(1)) catch _ {}
  }) == is_past

  expect panics(start, (edit code) => {
    code = MeasuredSequence<Text>.of(code.tokens(code.whole()) + halves)
  }) == is_past

  expect panics(start, (edit code) => {
    code.remove_all(span(0, 3))
    code.insert(0, :plain, wide(room + 13))
  }) == is_past
}

test "the widest text refuses an unbalanced wrap, takes a pair of no width, and then is full" {
  most = 1 << 48
  var code = MeasuredSequence<Text>.new()
  code.insert(0, :opener, wide(most))
  expect code.wrap(code.whole(), wide(1), wide(1)) fails Unbalanced { .. }
  expect code.size() == 1

  expect code.wrap(span(1, 1), wide(0), wide(0)) == Pair { opener: 1, closer: 2 }
  expect code.total_width() == most and code.token_at_offset(most) is none
  expect panic_message(code, (edit full) => full.insert(3, :plain, wide(1)))
    == "a sequence's total width can't be more than 2^48"
}

test "a sequence without extents has no limit on width, even if its values are Measured" {
  var code = Sequence.of([Token { kind: :opener, value: wide(1 << 48) }])
  code.insert(1, :closer, wide(1 << 48))
  expect code.size() == 2 and code.partner(0) == 1
}

fn place(offset: Size, line: Size, column: Size) -> Place { Place { offset, line, column } }

fn places(code: MeasuredSequence<Text>) -> List<Place> {
  List.filled_by(code.size() + 1, gap => code.place(gap))
}

test "each gap has an offset, a line and a column" {
  expect places(nine_tokens()) == [
    place(0, 0, 0),
    place(3, 0, 3),
    place(4, 0, 4),
    place(13, 2, 4),
    place(14, 2, 5),
    place(15, 2, 6),
    place(16, 3, 0),
    place(16, 3, 0),
    place(18, 3, 2),
    place(18, 3, 2),
  ]
}

test "replacing a token moves the places after it" {
  var code = nine_tokens()
  expect code.replace(3, :plain, measured("xyz")) == token(:plain, "x")
  expect code.place(4) == place(16, 2, 7) and code.place(9) == place(20, 3, 2)
  expect code.partner(1) == 4

  code.replace(2, :opener, measured("["))
  expect code.place(4) == place(8, 0, 8) and code.place(9) == place(12, 1, 2)
  expect code.partner(2) == 4 and code.unmatched(code.whole()) == [1]
}

test "pasted tokens keep their extents, and only a wrap that succeeds adds its own" {
  var code = nine_tokens()
  clipboard = code.remove_all(span(2, 4))
  code.insert_all(0, clipboard)
  expect code.place(2) == place(10, 2, 5) and code.place(5) == place(15, 2, 10)

  code.wrap(span(0, 2), measured("begin\n"), measured("end"))
  expect code.partner(0) == 3
  expect code.place(4) == place(19, 3, 8) and code.place(11) == place(27, 4, 2)

  before = places(code)
  expect code.wrap(span(5, 6), measured("begin\n"), measured("end")) fails Unbalanced { .. }
  expect places(code) == before
}

test "a paste that breaks a pair changes the brackets and the lines together" {
  var code = typed_texts(["(", "a", "\n", "b", ")"])
  clipboard = code.remove_all(span(3, 5))
  code.insert_all(0, clipboard)
  expect code.unmatched(code.whole()) == [1, 2] and code.depth(5) == 1 and code.enclosing(3) is none
  expect code.place(5) == place(5, 1, 0)
  expect code.token_at(0, 9) == 4 and code.token_at(1, 0) is none
}

test "a sequence and its copy are edited apart" {
  var original = typed_texts(["(", "ab"])
  var other = copy original
  original.insert(2, :closer, measured(")"))
  other.remove(1)
  expect original.partner(0) == 2 and original.total_width() == 4
  expect other.unmatched(other.whole()) == [0] and other.total_width() == 1
}

test "a gap or a token outside the sequence has no place or extent" {
  start = nine_tokens()
  at = each(Int.min_value(), -1, 0, 8, 9, 10, 1 << 56, Int.max_value())
  expect panics(start, (edit code) => { _ = code.place(at) }) == not (0 <= at <= 9)
  expect panics(start, (edit code) => { _ = code.extent(at) }) == not (0 <= at < 9)
  expect panics(start, (edit code) => { _ = code.replace(at, :plain, wide(1)) })
    == not (0 <= at < 9)
}

test "an offset finds the token whose text covers it" {
  code = nine_tokens()
  expect [2, 3, 12, 13, 16].map(offset => code.token_at_offset(offset) else -1) == [0, 1, 2, 3, 7]
  expect code.token_at_offset(each(18, 99, Int.max_value())) is none
}

test "a line and a column find their token, or the one that holds the line's break" {
  code = nine_tokens()
  expect code.token_at(0, 3) == 1 and code.token_at(2, 4) == 3 and code.token_at(3, 0) == 7
  expect code.token_at(1, 0) == 2 and code.token_at(2, 3) == 2
  expect code.token_at(3, 2) is none and code.token_at(4, 0) is none

  far = each(99, Int.max_value())
  expect code.token_at(0, far) == 2 and code.token_at(2, far) == 5
  expect code.token_at(3, far) is none and code.token_at(far, far) is none
}

test "a negative offset, line or column panics" {
  start = nine_tokens()
  negative = each(-1, Int.min_value())
  expect panics(start, (edit code) => { _ = code.token_at_offset(negative) })
  expect panics(start, (edit code) => { _ = code.token_at(negative, 0) })
  expect panics(start, (edit code) => { _ = code.token_at(0, negative) })
  expect panics(start, (edit code) => { _ = code.token_at(99, negative) })
  expect panics(start, (edit code) => { _ = code.span_of_offsets(negative, 2) })
  expect panics(start, (edit code) => { _ = code.span_of_lines(negative, 2) })
}

test "a selection's span runs from the first token with selected text to the last" {
  code = nine_tokens()
  expect code.span_of_offsets(2, 4) == span(0, 2) and code.grow(span(0, 2)) == span(0, 5)
  expect code.span_of_offsets(15, 17) == span(5, 8)
  expect code.span_of_offsets(16, 18) == span(7, 8)
  expect code.span_of_offsets(17, each(99, Int.max_value())) == span(7, 8)
}

test "an empty selection is at the first gap with its offset, or is the token around it" {
  code = nine_tokens()
  expect code.span_of_offsets(5, 5) == span(2, 3) and code.span_of_offsets(16, 16) == span(6, 6)
  expect code.span_of_offsets(50, 99) == span(8, 8)
}

test "a screen has the tokens that have text on its lines, or stand on them" {
  code = nine_tokens()
  expect List.filled_by(4, line => code.span_of_lines(line, line))
    == [span(0, 3), span(2, 3), span(2, 6), span(6, 9)]
  expect code.span_of_lines(2, each(99, Int.max_value())) == span(2, 9)
  expect code.span_of_lines(4, 9) == span(9, 9)
}

test "a range that runs backward panics, even past the end" {
  start = nine_tokens()
  (from, to) = each((4, 2), (2, 1), (99, 50))
  expect panics(start, (edit code) => { _ = code.span_of_offsets(from, to) })
  expect panics(start, (edit code) => { _ = code.span_of_lines(from, to) })
}

test "a sequence that has been emptied has one place, and nothing to find" {
  var code = nine_tokens()
  code.remove_all(code.whole())
  expect places(code) == [place(0, 0, 0)]
  expect code.token_at_offset(0) is none and code.token_at(0, 0) is none
  (from, to) = each((0, 0), (0, 5), (3, 99))
  expect code.span_of_offsets(from, to) == span(0, 0) and code.span_of_lines(from, to) == span(0, 0)
}

test "a lookup passes a very wide token, and a million of zero width" {
  var code = MeasuredSequence<Text>.new()
  code.insert(0, :plain, wide(5_000_000_000))
  code.insert_all(1, List.filled(1_000_000, token(:plain, "")))
  code.insert(1_000_001, :plain, measured("z"))
  expect code.token_at_offset(4_999_999_999) == 0
  expect code.token_at_offset(5_000_000_000) == 1_000_001
  expect code.span_of_offsets(5_000_000_000, 5_000_000_000) == span(1, 1)
}

test "the widest text can be one line, or all breaks" {
  most = 1 << 48
  var code = MeasuredSequence<Text>.new()
  code.insert(0, :plain, wide(most))
  expect code.token_at(0, most - 1) == 0 and code.token_at(0, most) is none
  expect code.place(1) == place(most, 0, most) and code.span_of_lines(1, 1) == span(1, 1)

  code.replace(0, :plain, Measured {
    value: "",
    extent: Extent { width: most, breaks: most, tail: 0 },
  })

  expect code.token_at(most - 1, most) == 0 and code.token_at(most, 0) is none
  expect code.place(1) == place(most, most, 0) and code.span_of_lines(most, most) == span(1, 1)
}

data FailedWrite { at: Int }

test "a walk stops at the first visit that fails, and passes that failure on" {
  typed = span(each(5, 3, 0), 5)
  code: MeasuredSequence<Text> = partly_typed(List.filled(5, token(:plain, "x")), typed)
  var visited = List<Int>()
  expect code.each(span(1, 5), (at, _, _) => {
    visited.push(at)
    if at == 3 { fail FailedWrite { at } }
  }) fails FailedWrite { at: 3 }

  expect visited == [1, 2, 3]
}
