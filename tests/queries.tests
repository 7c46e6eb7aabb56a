import nesting { Pair }
import ./sample { sample }

test "brackets find their partners while others are unmatched" {
  code = sample(")(a(b))((c)")
  expect List.filled_by(code.size(), at => code.partner(at) else -1)
    == [-1, 6, -1, 5, -1, 3, 1, -1, 10, -1, 8]
}

test "a closer with nothing open leaves the depth at 0, and an unclosed opener raises it" {
  code = sample("))(a)((")
  expect List.filled_by(code.size() + 1, gap => code.depth(gap)) == [0, 0, 0, 1, 1, 0, 1, 2]
}

test "only a whole pair encloses a gap" {
  code = sample("((a(b))c")
  expect code.enclosing(each(0, 1, 7, 8)) is none
  expect code.enclosing(each(2, 3, 6)) == Pair { opener: 1, closer: 6 }
  expect code.enclosing(each(4, 5)) == Pair { opener: 3, closer: 5 }
}

test "one keystroke changes a partner that's far away" {
  var code = sample("(" + "(a)".repeat(30_000) + ")")
  expect code.partner(0) == 90_001
  code.insert(45_001, :opener, '(')
  expect code.partner(0) is none and code.partner(90_002) == 45_001
  code.remove(45_001)
  expect code.partner(90_001) == 0
}
