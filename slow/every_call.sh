#!/bin/sh
# Releases a program that has a claim and makes every call, for each kind of value and `must` line
# that asks something different of the package's proofs. Before each call, it tests just what
# RELEASING.md says to. Run this from the package's top. It takes several minutes.
set -eu
. test/helpers/project.sh
. test/helpers/values.sh

common_calls() {
  cat <<'END'

const limit = 1 << 48

fn ask<T: Owned + Copy, M: Measure<T>>(code: Sequence<T, M>, at: Size, span: Span) {
  if at >= code.size() or span.end > code.size() { return }
  _ = code.value(at)
  (partner, closer) = (code.partner(at) else -1, code.enclosing(at)?.closer else -1)
  Console.print("{code.kind(at)} {partner} {code.depth(at)} {closer} {code.item(at).end}")
  (next, previous) = (code.next_sibling(at)?.end else -1, code.previous_sibling(at)?.end else -1)
  Console.print("{next} {previous} {code.grow(span).end} {code.expand(span)?.end else -1}")
  Console.print("{code.is_balanced(span)} {code.unmatched(span)} {code.unmatched_count()}")

  var last = -1
  code.each(span, (position, _, _) => last = position)
  Console.print("{last} {code.tokens(span).size}")
}

fn shrink<T: Owned, M: Measure<T>>(edit code: Sequence<T, M>, at: Size, span: Span) {
  if at >= code.size() { return }
  closer = code.stretch(at, :forward)?.closer else -1
  if at >= code.size() { return }
  kind = code.remove(at).kind
  if span.end > code.size() { return }
  count = code.remove_all(span).size
  Console.print("{closer} {kind} {count} {code.whole().end}")
}
END
}

# Each kind builds ( ( x ) x ).
plain_calls() {
  cat <<'END'

fn use_plain(at: Size, span: Span) {
  var code = Sequence<Value>.new()
  fill_plain(edit code, at, span, [Token { kind: :plain, value: value() }])
  ask(code, at, span)
  shrink(edit code, at, span)
}

fn fill_plain(edit code: Sequence<Value>, at: Size, span: Span, tokens: List<Token<Value>>) {
  if code.size() == 0 { code = Sequence.of(tokens) }
  if 0 < code.size() { code.replace(0, :opener, value()) }
  if at <= code.size() and code.size() + 1 <= limit { code.insert(at, :closer, value()) }
  for _ in 0..2 {
    if at <= code.size() and code.size() + tokens.size <= limit { code.insert_all(at, tokens) }
  }

  if span.end <= code.size() and code.size() + 2 <= limit { _ = code.wrap(span, value(), value()) }
}
END
}

measured_calls() {
  cat <<'END'

type Code = nesting.MeasuredSequence<Value>
type Sized = nesting.Measured<Value>

fn use_measured(at: Size, span: Span) {
  var code = Code.new()
  sized = Sized { value: value(), extent: nesting.Extent { width: 2, breaks: 1, tail: 0 } }
  fill_measured(edit code, at, span, [Token { kind: :plain, value: sized }], sized)
  ask(code, at, span)
  shrink(edit code, at, span)
  look_up(code, at, span)
}

fn fill_measured(edit code: Code, at: Size, span: Span, tokens: List<Token<Sized>>, sized: Sized) {
  width = sized.extent.width
  if code.size() == 0 and fit(tokens, limit) { code = Code.of(tokens) }
  if 0 < code.size() and width - code.extent(0).width <= room(code) {
    code.replace(0, :opener, sized)
  }

  if at <= code.size() and code.size() + 1 <= limit and width <= room(code) {
    code.insert(at, :closer, sized)
  }

  for _ in 0..2 {
    if at <= code.size() and code.size() + tokens.size <= limit and fit(tokens, room(code)) {
      code.insert_all(at, tokens)
    }
  }

  if span.end <= code.size() and code.size() + 2 <= limit and 2 * width <= room(code) {
    _ = code.wrap(span, sized, sized)
  }
}

fn room(code: Code) -> Int { limit - code.total_width() }

fn fit(tokens: [Token<Sized>], width: Int) -> Bool {
  claim if result { tokens.sum(token => token.value.extent.width) <= width }

  var left = width
  for token in tokens {
    if left < token.value.extent.width { return false }
    left -= token.value.extent.width
  }

  left >= 0
}

fn look_up(code: Code, at: Size, span: Span) {
  if at >= code.size() or span.end > code.size() { return }
  place = code.place(span.end)
  found = "{code.token_at_offset(at) else -1} {code.token_at(at, at) else -1}"
  spans = "{code.span_of_offsets(at, at).end} {code.span_of_lines(at, at).end}"
  Console.print("{place.offset} {place.line}:{place.column} {code.extent(at).width} {found} {spans}")
}
END
}

# check NAME KINDS LINES VALUES: KINDS has `plain`, `measured` or both. LINES are the `must` lines,
# and VALUES declares the type Value and the function `value`.
check() {
  # This is RELEASING.md's way around the limit on editing either kind under `must not panic`.
  narrow=
  if [ "$2" = plain ]; then narrow='/^fn shrink/ { s/, M: Measure<T>//; s/<T, M>/<T>/; }'; fi

  release "$1" <<END
$3

import local/nesting { Measure, Sequence, Span, Token }

$4

pub $margin
$(common_calls | sed "$narrow")
$(for kind in $2; do "${kind}_calls"; done)

fn main() {
$(for kind in $2; do echo "  use_$kind(1, Span { start: 1, end: 2 })"; done)
}
END
  plain="opener 3 1 5 4|5 -1 4 4|false [] 0|1 1|4 opener 1 4"
  measured="$plain|4 2:0 2 0 1 1 2"
  case $2 in
    plain) prints "$plain" ;;
    measured) prints "$measured" ;;
    *) prints "$plain|$measured" ;;
  esac
}

check shared "plain measured" "" "$shared"
check nested "plain measured" "" "$nested"
check ending "plain measured" "must terminate" "$numbers"
check safe_plain plain "must not panic" "$numbers"
check safe_measured measured "must not panic" "$numbers"
check strict_shared "plain measured" "$strict" "$shared"
check strict_nested "plain measured" "$strict" "$nested"
check strict_stored "plain measured" "$strict" "$stored"
