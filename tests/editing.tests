import nesting { Pair, Sequence, Token, Unbalanced }
import sim
import tasks
import ./sample { lex, sample, span, spelled }

test "tokens are inserted and removed where the caller says" {
  var code = Sequence<Char>.new()
  expect code.size() == 0 and code.tokens(code.whole()) == []

  code.insert_all(0, lex("f()"))
  code.insert(2, :plain, 'x')
  code.insert(4, :closer, ')')
  expect spelled(code) == "f(x))"
  expect code.kind(1) == :opener and code.value(2) == 'x'

  expect code.remove(0) == Token { kind: :plain, value: 'f' }
  expect code.remove_all(span(1, 3)) == lex("x)")
  expect code.remove_all(span(2, 2)) == []
  expect spelled(code) == "()"
}

test "a span is read across many chunks" {
  text = "(ab)c".repeat(500)
  code = sample(text)
  start = each(0, 1, 62, 63, 64, 1500)
  end = each(1500, 1501, 2499, 2500)
  expect code.tokens(span(start, end)) == lex(text[start..end])

  var visited = List<Int>()
  code.each(span(start, end), (at, _, _) => visited.push(at))
  expect visited == List.filled_by(end - start, i => start + i)
}

test "a balanced span is wrapped, even between unmatched brackets" {
  var code = sample(")a(b)(")
  expect code.wrap(span(1, 5), '[', ']') == Pair { opener: 1, closer: 6 }
  expect code.wrap(span(8, 8), '<', '>') == Pair { opener: 8, closer: 9 }
  expect spelled(code) == ")[a(b)](<>"
  expect code.partner(1) == 6 and code.unmatched(code.whole()) == [0, 7]
}

test "a span that cuts a pair, or holds an unmatched bracket, isn't wrapped" {
  var code = sample(")(a)(b)(")
  refused = each(span(0, 1), span(1, 3), span(3, 5), span(4, 8), span(0, 8))
  expect code.wrap(refused, '[', ']') fails Unbalanced { .. }
  expect spelled(code) == ")(a)(b)("
}

expect "{Unbalanced { span: span(1, 3) }}" == "the tokens from 1 to 3 aren't balanced"

data Found { at: Int }

test "each stops at its closure's first failure" {
  code = sample("a(b(")
  expect code.each(code.whole(), (at, kind, _) => if kind == :opener {
    fail Found { at }
  }) fails Found { at: 1 }
}

unique type Ticket { number: Int }

test "a value that can't be copied is stored, read and given back" {
  var tickets = Sequence<Ticket>.new()
  for number in 0..200 { tickets.insert(number, :plain, Ticket { number }) }
  expect tickets.value(150).number == 150
  expect tickets.remove(70).value.number == 70 and tickets.value(70).number == 71
}

test "a position outside the sequence panics" {
  sim.allow_panics(3)
  expect tasks.isolated(() => sample("ab").kind(-1)) fails tasks.StopReport { .. }
  expect tasks.isolated(() => sample("ab").kind(2)) fails tasks.StopReport { .. }
  expect tasks.isolated(() => sample("ab").tokens(span(1, 3))) fails tasks.StopReport { .. }
}
