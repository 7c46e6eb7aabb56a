// Examples of stretching a pair over the item beside it.

import nesting { Direction, Extent, Kind, Measured, MeasuredSequence, Pair, Place, Sequence, Token }
import ./panicking { panics }
import ./sample { Ticket, measured, sample, spelled, token, typed_texts }

fn pair(opener: Size, closer: Size) -> Pair { Pair { opener, closer } }

test "either bracket stretches its pair forward, until there's no sibling left" {
  var code = sample("(a)bc")
  expect code.stretch(0, :forward) == pair(0, 3) and spelled(code) == "(ab)c"
  expect code.stretch(3, :forward) == pair(0, 4) and spelled(code) == "(abc)"
  expect code.stretch(0, each(Direction.all)) is none and spelled(code) == "(abc)"
}

test "a pair stretches backward, and takes in a whole pair" {
  var code = sample("f[xy](a)")
  expect code.stretch(7, :backward) == pair(1, 7) and spelled(code) == "f([xy]a)"
  expect code.partner(2) == 5
  expect code.stretch(1, :backward) == pair(0, 7) and spelled(code) == "(f[xy]a)"
}

test "a pair never stretches out of the pair around it, and a plain token has no pair" {
  var code = sample("[(a)]b")
  expect code.stretch(each(1, 2), each(Direction.all)) is none and spelled(code) == "[(a)]b"
  expect code.stretch(0, :forward) == pair(0, 5) and spelled(code) == "[(a)b]"
  expect code.stretch(1, :forward) == pair(1, 4) and spelled(code) == "[(ab)]"
}

test "an empty pair stretches over another" {
  var first = sample("()[]"), second = sample("()[]")
  expect first.stretch(1, :forward) == pair(0, 3) and spelled(first) == "([])"
  expect second.stretch(2, :backward) == pair(0, 3) and spelled(second) == "[()]"
}

test "an unmatched bracket doesn't stretch, but a pair after it does" {
  var code = sample("[a(b)c")
  expect code.stretch(0, :forward) is none and spelled(code) == "[a(b)c"
  expect code.stretch(2, :forward) == pair(2, 5) and spelled(code) == "[a(bc)"
}

test "a pair doesn't stretch over an unmatched bracket, which would take its partner" {
  text = each("](a)]", "[(a)[", "](a)[")
  var code = sample(text)
  expect code.stretch(each(1, 3), each(Direction.all)) is none
  expect spelled(code) == text and code.partner(1) == 3
}

test "a bracket's extent moves with it, and a token of zero width is a sibling" {
  var code = MeasuredSequence<Text>.of([
    token(:opener, "begin\n"),
    token(:plain, "x"),
    token(:closer, "\nend"),
    token(:plain, "yz"),
    token(:plain, ""),
  ])

  expect code.stretch(0, :forward) == pair(0, 3)
  expect code.place(3) == Place { offset: 9, line: 1, column: 3 }
  expect code.place(5) == Place { offset: 13, line: 2, column: 3 }
  expect code.token_at_offset(7) == 2 and code.token_at(2, 0) == 3

  expect code.stretch(0, :forward) == pair(0, 4)
  expect code.kind(4) == :closer and code.value(4) == measured("\nend")
}

test "a closer moves along its line and on to the next, and the total width stays" {
  var code = typed_texts(["(", "f", ")", " ", ";c", "\n", "x"])
  for step, (offset, line, column) in [(3, 0, 3), (5, 0, 5), (6, 1, 0), (7, 1, 1)] {
    expect code.stretch(0, :forward) == pair(0, 3 + step)
    expect code.place(3 + step) == Place { offset, line, column } and code.total_width() == 8
  }

  expect code.stretch(0, :forward) is none and code.total_width() == 8
}

test "a bracket whose value can't be copied is moved" {
  var tickets = Sequence<Ticket>.new()
  for number, kind in [Kind.plain, :opener, :closer, :plain] {
    tickets.insert(number, kind, Ticket { number })
  }

  expect tickets.stretch(1, :forward) == pair(1, 3) and tickets.stretch(1, :backward) == pair(0, 3)
  expect List.filled_by(4, at => tickets.value(at).number) == [1, 0, 3, 2]
}

test "a pair stretches in a text that's as wide as it can be" {
  quarter = Measured { value: 0, extent: Extent.unbroken(1 << 46) }
  kinds = [Kind.plain, :opener, :closer, :plain]
  var code = MeasuredSequence<Int>.of(kinds.map(kind => Token { kind, value: quarter }))
  expect code.stretch(1, :forward) == pair(1, 3) and code.stretch(1, :backward) == pair(0, 3)
  expect code.place(4).offset == 1 << 48
}

test "stretching a token outside the sequence panics" {
  (at, direction) = (each(-1, 5), each(Direction.all))
  expect panics(sample("(a)bc"), (edit code) => { _ = code.stretch(at, direction) })
}
