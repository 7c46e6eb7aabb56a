import nesting { Pair, Sequence, Token, Unbalanced }
import ./panicking { panics }
import ./sample { Ticket, lex, partly_typed, sample, span, spelled }

test "tokens are inserted and removed where the caller says" {
  var code = Sequence<Char>.new()
  expect code.size() == 0 and code.tokens(code.whole()) == []

  code.insert_all(0, lex("f()"))
  code.insert(2, :plain, 'x')
  code.insert(4, :closer, ')')
  expect spelled(code) == "f(x))"
  expect code.kind(1) == :opener and code.value(2) == 'x'

  expect code.remove(0) == Token { kind: :plain, value: 'f' }
  expect code.remove_all(span(1, 3)) == lex("x)")
  expect code.remove_all(span(2, 2)) == []
  expect spelled(code) == "()"
}

test "a replaced token is given back, and only a new kind changes partners" {
  var code = sample("(a(b))")
  expect code.replace(2, :opener, '[') == Token { kind: :opener, value: '(' }
  expect spelled(code) == "(a[b))" and code.partner(2) == 4 and code.partner(0) == 5

  expect code.replace(2, :plain, '-') == Token { kind: :opener, value: '[' }
  expect spelled(code) == "(a-b))" and code.partner(0) == 4 and code.unmatched(code.whole()) == [5]
}

test "a span is read across many chunks" {
  text = "(ab)c".repeat(500)
  code = sample(text)
  start = each(0, 1, 62, 63, 64, 1500)
  end = each(1500, 1501, 2499, 2500)
  expect code.tokens(span(start, end)) == lex(text[start..end])

  var visited = List<Int>()
  code.each(span(start, end), (at, _, _) => visited.push(at))
  expect visited == List.filled_by(end - start, i => start + i)
}

test "a balanced span is wrapped, even between unmatched brackets" {
  var code = sample(")a(b)(")
  expect code.wrap(span(1, 5), '[', ']') == Pair { opener: 1, closer: 6 }
  expect code.wrap(span(8, 8), '<', '>') == Pair { opener: 8, closer: 9 }
  expect spelled(code) == ")[a(b)](<>"
  expect code.partner(1) == 6 and code.unmatched(code.whole()) == [0, 7]
}

test "a span that cuts a pair, or holds an unmatched bracket, isn't wrapped" {
  var code = sample(")(a)(b)(")
  refused = each(span(0, 1), span(1, 3), span(3, 5), span(4, 8), span(0, 8))
  expect code.wrap(refused, '[', ']') fails Unbalanced { .. }
  expect spelled(code) == ")(a)(b)("
}

expect "{Unbalanced { span: span(1, 3) }}" == "the tokens from 1 to 3 aren't balanced"

data Found { at: Int }

test "each stops at its closure's first failure" {
  code = sample("a(b(")
  expect code.each(code.whole(), (at, kind, _) => if kind == :opener {
    fail Found { at }
  }) fails Found { at: 1 }
}

test "a value that can't be copied is stored, read and given back" {
  var tickets = Sequence<Ticket>.new()
  for number in 0..200 { tickets.insert(number, :plain, Ticket { number }) }
  expect tickets.value(150).number == 150
  expect tickets.remove(70).value.number == 70 and tickets.value(70).number == 71
  expect tickets.replace(70, :plain, Ticket { number: 0 }).value.number == 71
}

// A test that calls this runs with a cursor after the last token, and with none. A cursor has
// answers ready, which mustn't get past the checks.
fn three_tokens() -> Sequence<Char> { partly_typed(lex("(a)"), each(span(0, 0), span(2, 3))) }

// 2^56 is where a sequence that has no cursor says that its cursor is.
const positions = [Int.min_value(), -1, 0, 2, 3, 4, (1 << 56) - 1, 1 << 56, Int.max_value()]

test "a call panics exactly when its token is outside the sequence" {
  start = three_tokens()
  at = positions[each(0..positions.size)]
  is_outside = not (0 <= at < 3)
  expect panics(start, (edit code) => { _ = code.kind(at) }) == is_outside
  expect panics(start, (edit code) => { _ = code.value(at) }) == is_outside
  expect panics(start, (edit code) => { _ = code.remove(at) }) == is_outside
  expect panics(start, (edit code) => { _ = code.replace(at, :plain, 'x') }) == is_outside
  expect panics(start, (edit code) => { _ = code.partner(at) }) == is_outside
  expect panics(start, (edit code) => { _ = code.item(at) }) == is_outside
  expect panics(start, (edit code) => { _ = code.next_sibling(at) }) == is_outside
  expect panics(start, (edit code) => { _ = code.previous_sibling(at) }) == is_outside
  expect panics(start, (edit code) => { _ = code.stretch(at, :forward) }) == is_outside
  expect panics(start, (edit code) => { _ = code.stretch(at, :backward) }) == is_outside
}

test "a call panics exactly when its gap is outside the sequence" {
  start = three_tokens()
  gap = positions[each(0..positions.size)]
  is_outside = not (0 <= gap <= 3)
  expect panics(start, (edit code) => code.insert(gap, :plain, 'x')) == is_outside
  expect panics(start, (edit code) => code.insert_all(gap, lex("x"))) == is_outside
  expect panics(start, (edit code) => code.insert_all(gap, [])) == is_outside
  expect panics(start, (edit code) => { _ = code.depth(gap) }) == is_outside
  expect panics(start, (edit code) => { _ = code.enclosing(gap) }) == is_outside
}

test "a call panics exactly when its span ends outside the sequence" {
  start = three_tokens()
  given =
    each(span(0, 3), span(3, 3), span(1, 4), span(4, 4), span(0, 1 << 56), span(1 << 56, 1 << 56))
  is_outside = given.end > 3
  expect panics(start, (edit code) => code.each(given, (_, _, _) => {})) == is_outside
  expect panics(start, (edit code) => { _ = code.tokens(given) }) == is_outside
  expect panics(start, (edit code) => { _ = code.remove_all(given) }) == is_outside
  expect panics(start, (edit code) => {
    _ = code.wrap(given, '[', ']') catch _ {}
  }) == is_outside

  expect panics(start, (edit code) => { _ = code.is_balanced(given) }) == is_outside
  expect panics(start, (edit code) => { _ = code.unmatched(given) }) == is_outside
  expect panics(start, (edit code) => { _ = code.grow(given) }) == is_outside
  expect panics(start, (edit code) => { _ = code.expand(given) }) == is_outside
}
