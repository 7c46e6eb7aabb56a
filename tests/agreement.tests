// Compares every query with the model: on all short sequences, and on long ones as they're edited.

import nesting { Direction, Kind, Sequence, Span, Token, Unbalanced }
import random
import ./model { Scan, covers }
import ./sample { partly_typed }

fn check_gap(sequence: Sequence<Int>, scan: Scan, gap: Size) {
  expect sequence.depth(gap) == scan.depths[gap]
  expect sequence.enclosing(gap) == scan.enclosing(gap)
  if gap < scan.kinds.size { check_token(sequence, scan, gap) }
}

fn check_token(sequence: Sequence<Int>, scan: Scan, at: Size) {
  expect sequence.partner(at) == scan.partners[at]
  expect sequence.item(at) == scan.item(at)
  expect sequence.next_sibling(at) == scan.next_sibling(at)
  expect sequence.previous_sibling(at) == scan.previous_sibling(at)
}

fn check_span(sequence: Sequence<Int>, scan: Scan, span: Span) {
  expect sequence.unmatched(span) == scan.unmatched(span)
  expect sequence.is_balanced(span) == scan.is_balanced(span)
  expect sequence.grow(span) == scan.grow(span)
  expect sequence.expand(span) == scan.expand(span)
}

fn check_whole(sequence: Sequence<Int>, scan: Scan) {
  check_span(sequence, scan, sequence.whole())
  check_count(sequence, scan)
}

fn check_count(sequence: Sequence<Int>, scan: Scan) {
  expect sequence.unmatched_count()
    == scan.kinds.count(kind => kind != :plain) - 2 * scan.pairs.size
}

fn check_everything(sequence: Sequence<Int>, kinds: [Kind]) {
  scan = Scan(kinds)
  check_whole(sequence, scan)
  for gap in 0..=kinds.size { check_gap(sequence, scan, gap) }
  for span in all_spans(kinds.size) { check_span(sequence, scan, span) }
}

fn tokens_of(kinds: [Kind]) -> List<Token<Int>> { kinds.map(kind => Token { kind, value: 0 }) }

fn all_sequences(size: Int) -> List<List<Kind>> {
  List.filled_by(3.pow(size), n => List.filled_by(size, digit => Kind.all[n / 3.pow(digit) % 3]))
}

fn all_spans(size: Int) -> List<Span> {
  var spans = List<Span>()
  for end in 0..=size {
    for start in 0..=end { spans.push(Span { start, end }) }
  }

  spans
}

test "every sequence of up to seven tokens agrees with a scan" {
  for kinds in all_sequences(each(0..=7)) { check_everything(Sequence.of(tokens_of(kinds)), kinds) }
}

test "a grown selection separates no pair, and lies inside every other span that would do" {
  size = each(0..=6)
  spans = all_spans(size)
  for kinds in all_sequences(size) {
    sequence = Sequence.of(tokens_of(kinds))
    scan = Scan(kinds)
    for selection in spans {
      grown = sequence.grow(selection)
      fitting = spans.filter(span => covers(span, selection) and not scan.separates_a_pair(span))
      expect fitting.has(grown) and fitting.all(span => covers(span, grown))
    }
  }
}

// Wraps a copy of the sequence, and checks that every old token has the partner that it had before.
fn check_wrap(sequence: Sequence<Int>, scan: Scan, span: Span) {
  var wrapped = copy sequence
  if not scan.is_balanced(span) {
    expect wrapped.wrap(span, 1, 2) fails Unbalanced { .. }
    expect wrapped.tokens(wrapped.whole()) == sequence.tokens(sequence.whole())
    return
  }

  pair = wrapped.wrap(span, 1, 2)
  expect wrapped.partner(pair.opener) == pair.closer
  expect wrapped.value(pair.opener) == 1 and wrapped.value(pair.closer) == 2
  expect wrapped.tokens(pair.inside()) == sequence.tokens(span)
  for at, partner in scan.partners {
    expect wrapped.partner(moved(at, span)) == partner.map(other => moved(other, span))
  }
}

fn moved(at: Size, span: Span) -> Size { at + Int(at >= span.start) + Int(at >= span.end) }

test "wrapping any span of a short sequence changes no other partner" {
  size = each(0..=6)
  for kinds in all_sequences(size) {
    sequence = Sequence.of(tokens_of(kinds))
    scan = Scan(kinds)
    for span in all_spans(size) { check_wrap(sequence, scan, span) }
  }
}

// Stretches a copy of the sequence, and checks that every token has the partner that it had before.
fn check_stretch(sequence: Sequence<Int>, scan: Scan, at: Size, direction: Direction) {
  before = sequence.tokens(sequence.whole())
  var stretched = copy sequence
  answer = stretched.stretch(at, direction)
  order = scan.stretched(at, direction) else {
    expect answer is none and stretched.tokens(stretched.whole()) == before
    return
  }

  pair = answer else panic("a stretch was refused")
  expect scan.item(at) == Span { start: order[pair.opener], end: order[pair.closer] + 1 }
  expect stretched.tokens(stretched.whole()) == order.map(was => before[was])
  for now, was in order {
    expect stretched.partner(now).map(other => order[other]) == scan.partners[was]
  }
}

test "stretching any token of a short sequence agrees with a scan, and changes no partner" {
  direction = each(Direction.all)
  for kinds in all_sequences(each(0..=7)) {
    sequence = Sequence.of(List.filled_by(kinds.size, at => Token { kind: kinds[at], value: at }))
    scan = Scan(kinds)
    for at in 0..kinds.size { check_stretch(sequence, scan, at, direction) }
  }
}

// A position is taken modulo the number of places that there are.
type Step = insert(u8, Kind) | remove(u8) | replace(u8, Kind)

test "generated keystrokes agree with a scan" (steps: List<Step>) {
  var sequence = Sequence<Int>.new(), kinds = List<Kind>()
  for step in steps {
    match step {
      :insert(pick, kind) => {
        gap = Int(pick) % (kinds.size + 1)
        sequence.insert(gap, kind, 0)
        kinds.insert(gap, kind)
      }
      :remove(pick) => if not kinds.is_empty() {
        at = Int(pick) % kinds.size
        expect sequence.remove(at).kind == kinds.remove(at)
      }
      :replace(pick, kind) => if not kinds.is_empty() {
        at = Int(pick) % kinds.size
        expect sequence.replace(at, kind, 0).kind == replace(edit kinds[at], kind)
      }
    }
  }

  check_everything(sequence, kinds)
}

// Each run leans its own way, which makes deep nests, long plain stretches and distant partners.
fn random_run(edit rng: random.Rng, size: Int) -> List<Kind> {
  opener = rng.below(4)
  closer = rng.below(4)
  List.filled_by(size, _ => {
    roll = rng.below(opener + closer + 1)
    if roll < opener { Kind.opener } else if roll < opener + closer { :closer } else { :plain }
  })
}

fn random_span(edit rng: random.Rng, size: Int) -> Span {
  start = rng.below(size + 1)
  Span { start, end: min(start + rng.below(1 << rng.below(14)), size) }
}

test "a long sequence agrees with a scan after each cut and paste" {
  set_time_limit(120s)
  var rng = random.new(each(0..8)), sequence = Sequence<Int>.new(), kinds = List<Kind>()
  for _ in 0..60 {
    start = rng.below(kinds.size + 1)
    count = rng.below(1 << rng.below(14))
    if rng.chance(0.7) {
      run = random_run(edit rng, count)
      sequence.insert_all(start, tokens_of(run))
      kinds.replace_range(start, start, run)
    } else {
      end = min(start + count, kinds.size)
      sequence.remove_all(Span { start, end })
      kinds.remove_range(start, end)
    }

    scan = Scan(kinds)
    for gap in [0, start, kinds.size] { check_gap(sequence, scan, gap) }
    check_whole(sequence, scan)
    check_wrap(sequence, scan, sequence.grow(random_span(edit rng, kinds.size)))
    for _ in 0..20 {
      span = random_span(edit rng, kinds.size)
      check_gap(sequence, scan, span.start)
      check_span(sequence, scan, span)
    }
  }
}

test "every position of a dozen leaves agrees with a scan" {
  var rng = random.new(each(0..4)), kinds = List<Kind>()
  for _ in 0..25 { kinds.append(random_run(edit rng, 100)) }
  sequence = Sequence.of(tokens_of(kinds))
  scan = Scan(kinds)
  for gap in 0..=kinds.size { check_gap(sequence, scan, gap) }
}

test "a tree of three or four levels agrees with a scan, around something just typed" {
  set_time_limit(120s)
  var rng = random.new(1), kinds = List<Kind>()
  for _ in 0..each(20, 460) { kinds.append(random_run(edit rng, 500)) }
  var tokens = tokens_of(kinds), sequence = Sequence.of(tokens), cursor = tokens.size / 2
  for kind in random_run(edit rng, 20) {
    sequence.insert(cursor, kind, 1)
    tokens.insert(cursor, Token { kind, value: 1 })
    cursor += 1
  }

  scan = Scan(tokens.map(token => token.kind))
  for at, partner in scan.partners {
    expect sequence.partner(at) == partner and sequence.depth(at) == scan.depths[at]
  }

  check_around(sequence, tokens, cursor, edit rng)
}

// Checks what an editor asks after a keystroke.
fn check_cursor(sequence: Sequence<Int>, scan: Scan, cursor: Size) {
  check_gap(sequence, scan, cursor)
  if cursor > 0 { check_token(sequence, scan, cursor - 1) }
  check_count(sequence, scan)
}

// What was typed last isn't in the tree yet, so these questions start and end on every side of it.
fn check_around(sequence: Sequence<Int>, tokens: [Token<Int>], cursor: Size, edit rng: random.Rng) {
  scan = Scan(tokens.map(token => token.kind))
  expect sequence.tokens(sequence.whole()) == tokens
  check_whole(sequence, scan)
  for _ in 0..25 {
    a = (cursor + rng.between(-1, 1) * rng.below(1 << rng.below(11))).clamp(0, tokens.size)
    b = (cursor + rng.between(-1, 1) * rng.below(1 << rng.below(11))).clamp(0, tokens.size)
    span = Span { start: min(a, b), end: max(a, b) }
    check_gap(sequence, scan, a)
    check_span(sequence, scan, span)
    expect sequence.tokens(span) == tokens[span.start..span.end]
    if a < tokens.size {
      expect Token { kind: sequence.kind(a), value: sequence.value(a) } == tokens[a]
    }
  }
}

test "bursts of typing agree with a scan after each keystroke" {
  var rng = random.new(each(0..8)), kinds = List<Kind>()
  for _ in 0..8 { kinds.append(random_run(edit rng, 1 << rng.below(9))) }
  var tokens = tokens_of(kinds), sequence = Sequence.of(tokens), pressed = 0
  for _ in 0..12 {
    var cursor = [0, tokens.size, rng.below(tokens.size + 1)][min(rng.below(8), 2)]
    backspaces = [0.0, 0.2, 0.5, 0.9][rng.below(4)]
    for kind in random_run(edit rng, [3, 40, 40, 150][rng.below(4)]) {
      pressed += 1
      if not rng.chance(backspaces) {
        sequence.insert(cursor, kind, pressed)
        tokens.insert(cursor, Token { kind, value: pressed })
        cursor += 1
      } else if cursor > 0 {
        cursor -= 1
        expect sequence.remove(cursor) == tokens.remove(cursor)
      }

      check_cursor(sequence, Scan(tokens.map(token => token.kind)), cursor)
    }

    check_around(sequence, tokens, cursor, edit rng)
    scan = Scan(tokens.map(token => token.kind))
    check_wrap(sequence, scan, sequence.grow(random_span(edit rng, tokens.size)))
    if scan.enclosing(cursor) is some(pair) {
      for direction in Direction.all { check_stretch(sequence, scan, pair.opener, direction) }
    }
  }
}

test "a short sequence agrees with a scan wherever it was typed into" {
  size = each(0..=5)
  for kinds in all_sequences(size) {
    for typed in all_spans(size) {
      check_everything(partly_typed(tokens_of(kinds), typed), kinds)
    }
  }
}

test "a short sequence is stretched alike wherever it was typed into" {
  (size, direction) = (each(0..=5), each(Direction.all))
  for kinds in all_sequences(size) {
    tokens = List.filled_by(size, at => Token { kind: kinds[at], value: at })
    scan = Scan(kinds)
    for typed in all_spans(size) {
      sequence: Sequence<Int> = partly_typed(tokens, typed)
      for at in 0..size { check_stretch(sequence, scan, at, direction) }
    }
  }
}
