// Examples of extents, and of the questions about the text.

import nesting { Extent, Kind, Measured, MeasuredSequence, Token }
import sim
import tasks
import ./sample { span }

fn measured(text: Str) -> Measured<Text> {
  tail = text.cut_last('\n').1 else text
  Measured {
    value: text,
    extent: Extent { width: text.size, breaks: text.count("\n"), tail: tail.size },
  }
}

fn token(kind: Kind, text: Str) -> Token<Measured<Text>> { Token { kind, value: measured(text) } }

// A test that calls this runs with none, some and all of the tokens just typed.
fn nine_tokens() -> MeasuredSequence<Text> {
  tokens = [
    token(:plain, "foo"),
    token(:opener, "("),
    token(:plain, "/*a\n\nbc*/"),
    token(:plain, "x"),
    token(:closer, ")"),
    token(:plain, "\n"),
    token(:opener, ""),
    token(:plain, "yz"),
    token(:closer, ""),
  ]
  typed = each(span(0, 0), span(0, 1), span(2, 4), span(6, 7), span(0, 9))
  var code = MeasuredSequence<Text>.of(tokens[..typed.start] + tokens[typed.end..])
  for at in typed.start..typed.end { code.insert(at, tokens[at].kind, tokens[at].value) }
  code
}

fn panics(code: MeasuredSequence<Text>, call: fn(edit MeasuredSequence<Text>)) -> Bool {
  sim.allow_panics(1)
  tasks.isolated(() => {
    var edited = copy code
    call(edit edited)
  }) catch tasks.StopReport { .. } {
    return true
  }

  false
}

test "a token's extent is read back, and goes with a copy of it" {
  var code = nine_tokens()
  expect code.extent(2) == Extent { width: 9, breaks: 2, tail: 4 }
  expect code.extent(6) == Extent.unbroken(0) and code.partner(6) == 8

  code.insert_all(9, code.tokens(span(0, 3)))
  expect code.extent(9) == Extent.unbroken(3) and code.extent(11) == code.extent(2)
}

fn is_refused(width: Int, breaks: Int, tail: Int) -> Bool {
  panics(MeasuredSequence<Text>.new(), (edit code) => {
    code.insert(0, :plain, Measured { value: "", extent: Extent { width, breaks, tail } })
  })
}

test "an extent that no text could have panics" {
  expect is_refused(3, 0, 2) and is_refused(3, 0, 4) and is_refused(3, 2, 2) and is_refused(0, 1, 0)
  expect is_refused(-1, 0, -1) and is_refused(3, -1, 3) and is_refused(3, 1, -1)
  expect is_refused(3, Int.max_value(), Int.max_value()) and is_refused((1 << 48) + 1, 1, 0)
  expect not is_refused(0, 0, 0) and not is_refused(3, 2, 1) and not is_refused(2, 1, 0)
  expect not is_refused(1 << 48, 1 << 48, 0)
}

fn wide(width: Int) -> Measured<Text> { Measured { value: "", extent: Extent.unbroken(width) } }

test "an edit panics exactly when it takes the total width past 2^48" {
  start = nine_tokens()
  is_past = each(false, true)
  room = (1 << 48) - 18 + Int(is_past)
  halves: List<Token<Measured<Text>>> = [
    token(:plain, "a"),
    Token { kind: :plain, value: wide(room - 1) },
  ]
  expect panics(start, (edit code) => code.insert(4, :plain, wide(room))) == is_past
  expect panics(start, (edit code) => code.insert_all(4, halves)) == is_past
  expect panics(start, (edit code) => { _ = code.replace(3, :plain, wide(room + 1)) }) == is_past
  expect panics(start, (edit code) => {
    _ = code.wrap(span(1, 5), wide(room - 1), wide(1)) catch _ {}
  }) == is_past

  expect panics(start, (edit code) => {
    code = MeasuredSequence<Text>.of(code.tokens(code.whole()) + halves)
  }) == is_past

  expect panics(start, (edit code) => {
    code.remove_all(span(0, 3))
    code.insert(0, :plain, wide(room + 13))
  }) == is_past
}
