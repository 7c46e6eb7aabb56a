// Edits a large sequence and a plain list alike, and compares them by a scan with a stack. Other
// tests run vector code a lane at a time, so this is the one that tries the real instructions.

import nesting { Direction, Kind, Pair, Sequence, Span, Token }
import random
import ./helpers/checking { check }

// `innermost` has the opener on top of the stack at each gap.
data Scan {
  partners: List<Size?>,
  depths: List<Size>,
  innermost: List<Size?>,
  unmatched: List<Size> = [],
}

fn Scan.new(tokens: [Token<Int>]) -> Scan {
  var scan = Scan { partners: tokens.map(_ => none), depths: [0], innermost: [none] }
  var stack = List<Size>()
  for at, token in tokens {
    if token.kind == :opener { stack.push(at) }
    if token.kind == :closer and stack.pop() is some(opener) {
      scan.partners[opener] = at
      scan.partners[at] = opener
    }

    scan.depths.push(stack.size)
    scan.innermost.push(stack.last())
  }

  for at, token in tokens {
    if token.kind != :plain and scan.partners[at] is none { scan.unmatched.push(at) }
  }

  scan
}

fn Scan.enclosing(self, gap: Int) -> Pair? {
  opener = try @innermost[gap]
  Pair { opener, closer: try @partners[opener] }
}

fn Scan.grow(self, span: Span) -> Span {
  var start = span.start, end = span.end
  for at in span.start..span.end {
    partner = @partners[at] else continue
    (start, end) = (min(start, partner), max(end, partner + 1))
  }

  Span { start, end }
}

fn Scan.item(self, at: Size) -> Span { @grow(Span { start: at, end: at + 1 }) }

// Siblings are items that touch, and have the same pair around them.
fn Scan.next_sibling(self, at: Size) -> Span? {
  end = @item(at).end
  if end == @partners.size or @enclosing(end)?.closer == end { none } else { @item(end) }
}

fn Scan.previous_sibling(self, at: Size) -> Span? {
  start = @item(at).start
  if start == 0 or @enclosing(start)?.opener == start - 1 { none } else { @item(start - 1) }
}

fn Scan.expand(self, span: Span) -> Span? {
  var steps: List<Span> = [@grow(span)]
  if @enclosing(span.start) is some(pair) {
    steps.push(Span { start: pair.opener + 1, end: pair.closer })
    steps.push(Span { start: pair.opener, end: pair.closer + 1 })
  }

  steps.push(Span { start: 0, end: @partners.size })
  steps.first_where(step => step != span)
}

fn Scan.is_balanced(self, span: Span) -> Bool {
  @grow(span) == span and not @unmatched.any(at => span.start <= at < span.end)
}

// Picks a gap at any scale of distance from the cursor.
fn near(edit rng: random.Rng, cursor: Int, size: Int) -> Size {
  (cursor + rng.between(-1, 1) * rng.below(1 << rng.below(18))).clamp(0, size)
}

fn span_near(edit rng: random.Rng, cursor: Int, size: Int) -> Span {
  (a, b) = (near(edit rng, cursor, size), near(edit rng, cursor, size))
  Span { start: min(a, b), end: max(a, b) }
}

fn compare_gap(code: Sequence<Int>, scan: Scan, gap: Size) {
  check(code.depth(gap) == scan.depths[gap], "depth", gap)
  check(code.enclosing(gap) == scan.enclosing(gap), "enclosing", gap)
  check(code.unmatched_count() == scan.unmatched.size, "unmatched_count", gap)
  for at in max(gap - 1, 0)..min(gap + 1, code.size()) {
    check(code.partner(at) == scan.partners[at], "partner", at)
    check(code.item(at) == scan.item(at), "item", at)
    check(code.next_sibling(at) == scan.next_sibling(at), "next_sibling", at)
    check(code.previous_sibling(at) == scan.previous_sibling(at), "previous_sibling", at)
  }
}

fn compare_span(code: Sequence<Int>, scan: Scan, span: Span) {
  inside = scan.unmatched.filter(at => span.start <= at < span.end)
  check(code.unmatched(span) == inside, "unmatched", span.start)
  check(code.grow(span) == scan.grow(span), "grow", span.start)
  check(code.expand(span) == scan.expand(span), "expand", span.start)
  check(code.is_balanced(span) == scan.is_balanced(span), "balance", span.start)
}

// Asks what an editor would after a keystroke, and takes some steps outward from the cursor.
fn compare_cursor(code: Sequence<Int>, scan: Scan, cursor: Size) {
  compare_gap(code, scan, cursor)
  var selection = Span { start: cursor, end: cursor }
  for _ in 0..3 {
    compare_span(code, scan, selection)
    selection = scan.expand(selection) else break
  }
}

fn compare(
  code: Sequence<Int>,
  tokens: [Token<Int>],
  scan: Scan,
  cursor: Size,
  edit rng: random.Rng,
) {
  check(code.tokens(code.whole()) == tokens, "a token", cursor)
  compare_cursor(code, scan, cursor)
  for _ in 0..40 {
    span = span_near(edit rng, cursor, tokens.size)
    for gap in [span.start, span.end] { compare_gap(code, scan, gap) }
    compare_span(code, scan, span)
  }
}

// Returns whether the span was wrapped. Either way, each old token has to keep its partner.
fn try_wrap(
  edit code: Sequence<Int>,
  edit tokens: List<Token<Int>>,
  scan: Scan,
  span: Span,
) -> Bool {
  pair = code.wrap(span, -1, -2) catch _ {
    check(not scan.is_balanced(span), "a refusal to wrap", span.start)
    check(code.tokens(code.whole()) == tokens, "a token after a refusal", span.start)
    return false
  }

  check(scan.is_balanced(span), "wrap", span.start)
  check(pair == Pair { opener: span.start, closer: span.end + 1 }, "the new pair", span.start)
  check(code.partner(pair.opener) == pair.closer, "the new opener's partner", span.start)
  for at in max(span.start - 500, 0)..min(span.end + 500, tokens.size) {
    partner = scan.partners[at].map(other => moved(other, span))
    check(code.partner(moved(at, span)) == partner, "a partner after a wrap", at)
  }

  tokens.insert(span.end, Token { kind: :closer, value: -2 })
  tokens.insert(span.start, Token { kind: :opener, value: -1 })
  true
}

fn moved(at: Size, span: Span) -> Size { at + Int(at >= span.start) + Int(at >= span.end) }

// Returns whether the pair around a gap was stretched.
fn try_stretch(
  edit code: Sequence<Int>,
  edit tokens: List<Token<Int>>,
  gap: Size,
  direction: Direction,
) -> Bool {
  scan = Scan(tokens)
  Pair { opener, closer } = scan.enclosing(gap) else return false
  stretched = code.stretch(opener, direction)
  sibling = if direction == :forward {
    scan.next_sibling(opener)
  } else {
    scan.previous_sibling(opener)
  }

  if sibling is some(added) and scan.is_balanced(added) {
    pair = Pair { opener: min(opener, added.start), closer: max(closer, added.end - 1) }
    check(stretched == pair and code.partner(pair.opener) == pair.closer, "the stretched pair", gap)
    last = tokens.remove(closer)
    tokens.insert(pair.closer, last)
    first = tokens.remove(opener)
    tokens.insert(pair.opener, first)
  } else {
    check(stretched is none, "a refusal to stretch", gap)
  }

  check(code.tokens(code.whole()) == tokens, "a token after a stretch", gap)
  stretched is not none
}

// Each run leans its own way, which makes deep nests as well as shallow ones.
fn random_run(edit rng: random.Rng, size: Int) -> List<Token<Int>> {
  lean = [0, 0, 0, 0, -2, 2][rng.below(6)]
  List.filled_by(size, _ => {
    roll = rng.below(8)
    kind: Kind = if roll < 2 + lean { :opener } else if roll < 4 { :closer } else { :plain }
    Token { kind, value: rng.below(1 << 40) }
  })
}

// A scan reads every token, so a large sequence is only asked about after a share of its
// keystrokes.
fn run_session(size: Int, rounds: Int, share_asked: F64) {
  var rng = random.new(1), tokens = List<Token<Int>>(), wrapped = 0, stretched = 0
  for _ in 0..size / 300 { tokens.append(random_run(edit rng, 300)) }
  var code = Sequence.of(tokens)
  for round in 0..rounds {
    span = span_near(edit rng, rng.below(tokens.size + 1), tokens.size)
    clipboard = code.remove_all(span)
    check(clipboard == tokens[span.start..span.end], "a cut", span.start)
    tokens.remove_range(span.start, span.end)

    var cursor = rng.below(tokens.size + 1)
    code.insert_all(cursor, clipboard)
    tokens.replace_range(cursor, cursor, clipboard)

    for token in random_run(edit rng, rng.below(1 << rng.below(11))) {
      if rng.chance(0.8) {
        code.insert(cursor, token.kind, token.value)
        tokens.insert(cursor, token)
        cursor += 1
      } else if cursor > 0 {
        cursor -= 1
        check(code.remove(cursor) == tokens.remove(cursor), "a backspace", cursor)
      }

      if rng.chance(share_asked) { compare_cursor(code, Scan(tokens), cursor) }
    }

    scan = Scan(tokens)
    compare(code, tokens, scan, cursor, edit rng)
    selection = scan.grow(span_near(edit rng, cursor, tokens.size))
    wrapped += Int(try_wrap(edit code, edit tokens, scan, selection))
    stretched += Int(try_stretch(edit code, edit tokens, cursor, Direction.all[round % 2]))
  }

  check(0 < wrapped < rounds, "the number of wraps", wrapped)
  check(0 < stretched < rounds, "the number of stretches", stretched)
  edits = "{wrapped} wraps and {stretched} stretches"
  Console.print("{rounds} rounds agreed with a scan, made {edits}, and left {code.size()} tokens")
}

fn main() {
  run_session(size: 9000, rounds: 100, share_asked: 1.0)
  run_session(size: 300_000, rounds: 400, share_asked: 0.01)
}
