// Edits a large sequence and a plain list alike, and compares them by a scan with a stack. Other
// tests run vector code a lane at a time, so this is the one that tries the real instructions.

import nesting { Kind, Pair, Sequence, Span, Token }
import random

const rounds = 400

// `innermost` has the opener on top of the stack at each gap.
data Scan { partners: List<Size?>, depths: List<Size>, innermost: List<Size?> }

fn Scan.new(tokens: [Token<Int>]) -> Scan {
  var scan = Scan { partners: tokens.map(_ => none), depths: [0], innermost: [none] }
  var stack = List<Size>()
  for at, token in tokens {
    if token.kind == :opener { stack.push(at) }
    if token.kind == :closer and stack.pop() is some(opener) {
      scan.partners[opener] = at
      scan.partners[at] = opener
    }

    scan.depths.push(stack.size)
    scan.innermost.push(stack.last())
  }

  scan
}

fn Scan.enclosing(self, gap: Int) -> Pair? {
  opener = try @innermost[gap]
  Pair { opener, closer: try @partners[opener] }
}

fn Scan.grow(self, span: Span) -> Span {
  var start = span.start, end = span.end
  for at in span.start..span.end {
    partner = @partners[at] else continue
    (start, end) = (min(start, partner), max(end, partner + 1))
  }

  Span { start, end }
}

fn check(holds: Bool, what: Str, gap: Int) {
  if not holds { panic("{what} is wrong at {gap}") }
}

// Picks a gap at any scale of distance from the cursor.
fn near(edit rng: random.Rng, cursor: Int, size: Int) -> Size {
  (cursor + rng.between(-1, 1) * rng.below(1 << rng.below(18))).clamp(0, size)
}

fn span_near(edit rng: random.Rng, cursor: Int, size: Int) -> Span {
  (a, b) = (near(edit rng, cursor, size), near(edit rng, cursor, size))
  Span { start: min(a, b), end: max(a, b) }
}

fn compare(code: Sequence<Int>, tokens: [Token<Int>], cursor: Int, edit rng: random.Rng) {
  scan = Scan(tokens)
  var unmatched = List<Size>()
  for at, token in tokens {
    if token.kind != :plain and scan.partners[at] is none { unmatched.push(at) }
  }

  check(code.tokens(code.whole()) == tokens, "a token", cursor)
  check(code.unmatched_count() == unmatched.size, "unmatched_count", cursor)
  for _ in 0..40 {
    span = span_near(edit rng, cursor, tokens.size)
    for gap in [span.start, span.end] {
      check(code.depth(gap) == scan.depths[gap], "depth", gap)
      check(code.enclosing(gap) == scan.enclosing(gap), "enclosing", gap)
      check(gap == 0 or code.partner(gap - 1) == scan.partners[gap - 1], "partner", gap)
    }

    inside = unmatched.filter(at => span.start <= at < span.end)
    grown = scan.grow(span)
    check(code.unmatched(span) == inside, "unmatched", span.start)
    check(code.grow(span) == grown, "grow", span.start)
    check(code.is_balanced(span) == (grown == span and inside.is_empty()), "balance", span.start)
  }
}

// Each run leans its own way, which makes deep nests as well as shallow ones.
fn random_run(edit rng: random.Rng, size: Int) -> List<Token<Int>> {
  lean = [0, 0, 0, 0, -2, 2][rng.below(6)]
  List.filled_by(size, _ => {
    roll = rng.below(8)
    kind: Kind = if roll < 2 + lean { :opener } else if roll < 4 { :closer } else { :plain }
    Token { kind, value: rng.below(1 << 40) }
  })
}

fn main() {
  var rng = random.new(1), tokens = List<Token<Int>>()
  for _ in 0..1000 { tokens.append(random_run(edit rng, 300)) }
  var code = Sequence.of(tokens)
  for _ in 0..rounds {
    span = span_near(edit rng, rng.below(tokens.size + 1), tokens.size)
    clipboard = code.remove_all(span)
    check(clipboard == tokens[span.start..span.end], "a cut", span.start)
    tokens.remove_range(span.start, span.end)

    var cursor = rng.below(tokens.size + 1)
    code.insert_all(cursor, clipboard)
    tokens.replace_range(cursor, cursor, clipboard)

    var typed = List<Token<Int>>()
    for token in random_run(edit rng, rng.below(1 << rng.below(11))) {
      if rng.chance(0.8) {
        code.insert(cursor + typed.size, token.kind, token.value)
        typed.push(token)
      } else if typed.pop() is some(last) {
        check(code.remove(cursor + typed.size) == last, "a backspace", cursor)
      } else if cursor > 0 {
        cursor -= 1
        check(code.remove(cursor) == tokens.remove(cursor), "a backspace", cursor)
      }
    }

    end = cursor + typed.size
    tokens.replace_range(cursor, cursor, typed)
    compare(code, tokens, end, edit rng)
  }

  Console.print("{rounds} rounds agreed with a scan, and left {code.size()} tokens")
}
