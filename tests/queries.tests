import nesting { Pair }
import ./sample { sample, span }

test "brackets find their partners while others are unmatched" {
  code = sample(")(a(b))((c)")
  expect List.filled_by(code.size(), at => code.partner(at) else -1)
    == [-1, 6, -1, 5, -1, 3, 1, -1, 10, -1, 8]
}

test "a closer with nothing open leaves the depth at 0, and an unclosed opener raises it" {
  code = sample("))(a)((")
  expect List.filled_by(code.size() + 1, gap => code.depth(gap)) == [0, 0, 0, 1, 1, 0, 1, 2]
}

test "only a whole pair encloses a gap" {
  code = sample("((a(b))c")
  expect code.enclosing(each(0, 1, 7, 8)) is none
  expect code.enclosing(each(2, 3, 6)) == Pair { opener: 1, closer: 6 }
  expect code.enclosing(each(4, 5)) == Pair { opener: 3, closer: 5 }
}

test "one keystroke changes a partner that's far away" {
  var code = sample("(" + "(a)".repeat(30_000) + ")")
  expect code.partner(0) == 90_001
  code.insert(45_001, :opener, '(')
  expect code.partner(0) is none and code.partner(90_002) == 45_001
  code.remove(45_001)
  expect code.partner(90_001) == 0
}

test "stray closers and unclosed openers are both unmatched" {
  code = sample("a)())(()b(")
  expect code.unmatched(code.whole()) == [1, 4, 5, 9] and code.unmatched_count() == 4

  // The closer at 3 and the opener at 6 have partners, though those are outside the span.
  expect code.unmatched(span(3, 7)) == [4, 5]
}

test "equal counts of openers and closers aren't enough to be balanced" {
  code = sample("(a)(b))(")
  expect code.is_balanced(each(span(0, 6), span(1, 2), span(7, 7)))
  expect not code.is_balanced(each(span(2, 4), span(6, 8), span(0, 2), span(0, 7)))
}

test "a selection grows over the partners of its brackets, and no further" {
  code = sample("(a(b)c(d)e)")
  expect code.grow(span(3, 8)) == span(2, 9)
  expect code.grow(span(0, 1)) == span(0, 11)
  expect code.grow(span(1, 6)) == span(1, 6)
  expect code.grow(span(4, 4)) == span(4, 4)
}

test "an unmatched bracket doesn't make a selection grow" {
  code = sample("a(b))c((d)e")
  expect code.grow(span(3, 8)) == span(1, 10)
  expect code.grow(span(4, 7)) == span(4, 7)
}

test "expanding steps outward until everything is selected" {
  text = "f(a(bc)d)("
  code = sample(text)
  var selection = span(5, 5), steps = List<Text>()
  while code.expand(selection) is some(larger) {
    selection = larger
    steps.push(text[larger.start..larger.end])
  }

  expect steps == ["bc", "(bc)", "a(bc)d", "(a(bc)d)", text]
}

test "a cursor that only touches a pair isn't inside it" {
  expect sample("(()())").expand(span(3, 3)) == span(1, 5)
}

test "siblings leap over whole pairs, and stop at the pair around them" {
  code = sample("(a(bc)d)e")
  expect code.next_sibling(1) == span(2, 6) and code.previous_sibling(6) == span(2, 6)
  expect code.next_sibling(each(2, 5)) == span(6, 7)
  expect code.next_sibling(each(4, 6, 8)) is none
  expect code.previous_sibling(each(0, 1, 3, 7)) is none
}

test "an unmatched bracket is an item like any plain token" {
  code = sample("a)(b")
  at = each(0..3)
  expect code.next_sibling(at) == span(at + 1, at + 2)
  expect code.previous_sibling(at + 1) == span(at, at + 1)
}
