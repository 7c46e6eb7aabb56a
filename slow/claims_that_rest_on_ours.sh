#!/bin/sh
# Releases a program that leans on the package's claims. An importer proves them again for its own
# types, which the package's own proof can't try. Run it from the package's top. It takes a few
# minutes.
set -eu
. test/helpers/project.sh

release claims <<'END'
import local/nesting { Pair, Sequence, Span, Token }

data Word { text: Text, weight: F64, notes: Map<Text, Int> = Map() }

unique type Ticket { number: Int }

// This claim rests on the package's.
pub fn type_pair(edit code: Sequence<Word>, gap: Size) -> Size? {
  require gap <= code.size()
  claim result == gap + 1 and code.size() == (old code).size() + 2

  code.insert(gap, :opener, Word { text: "(", weight: 1.0 })
  code.insert(gap + 1, :closer, Word { text: ")", weight: 1.0 })
  code.partner(gap)
}

// So do these.
pub fn retype(edit code: Sequence<[Int; 200]>, at: Size) {
  require at < code.size()
  claim terminates
  claim code.size() == (old code).size()

  token = code.remove(at)
  code.insert(at, token.kind, token.value)
  code.replace(at, token.kind, token.value)
}

// Pressing the key again finds the pair where the last press left it.
pub fn stretch_forward(edit code: Sequence<Word>, at: Size) -> Pair? {
  require at < code.size()
  claim code.size() == (old code).size()
  claim if result is some(pair) { code.partner(pair.opener) == pair.closer }

  code.stretch(at, :forward)
}

fn use_many_calls<T: Owned>(make: fn() -> T) -> Int {
  var code = Sequence.of([Token { kind: :plain, value: make() }]), total = 0
  code.insert(0, :opener, make())
  code.insert_all(2, [Token { kind: :closer, value: make() }])
  pair = code.wrap(code.grow(Span { start: 1, end: 3 }), make(), make()) catch _ { return -1 }
  code.each(pair.inside(), (at, _, _) => code.each(pair.outside(), (_, _, _) => total += at))
  total += (code.partner(0) else 0) + code.depth(2) + (code.enclosing(2)?.closer else 0)
  total += (code.next_sibling(1)?.end else 0) + (code.previous_sibling(1)?.end else 0)
  total += (code.expand(code.item(2))?.end else 0) + Int(code.is_balanced(code.whole()))
  _ = code.remove(0)
  total += code.unmatched(code.whole()).sum() + code.unmatched_count() + code.kind(0).step
  _ = code.value(0)
  code.insert(0, :plain, make())
  total += (code.stretch(1, :backward)?.closer else 0) + (code.stretch(0, :forward)?.closer else 0)
  total + code.remove_all(code.whole()).size
}

fn main() {
  var large = Sequence.of([Token { kind: :plain, value: [0; 200] }])
  retype(edit large, 0)

  var words = Sequence<Word>.new()
  Console.print("{type_pair(edit words, 0) else -1} {words.tokens(words.whole()).size}")
  words.each(words.whole(), (at, _, word) => if at > 1 { panic("too far") } else { Console.print(word.text) })
  Console.print("{stretch_forward(edit words, 0) is none}")
  Console.print("{use_many_calls(() => Word { text: "x", weight: 0.5 })}")
  Console.print("{use_many_calls(() => Ticket { number: 1 })}")
  Console.print("{use_many_calls(() => [0; 200])}")
}
END
prints "1 2|(|)|true|57|57|57"
stet prove --time-limit none

release commands <<'END'
// A guard of the package's would stop this release, if a public call inlined it into this code.
must only panic explicitly

import local/nesting { Sequence, Token }

// RELEASING.md says that a claim about a stored function needs a field such as `name`.
data Command { name: Text, run: fn(Int) -> Int }

fn halve(number: Int) -> Int { number / 2 }

pub fn type_pair(edit code: Sequence<Command>, gap: Int) -> Size? {
  claim if 0 <= gap <= (old code).size() { result == gap + 1 }

  if not (0 <= gap <= code.size()) { return none }
  code.insert(gap, :opener, Command { name: "halve", run: halve })
  if gap >= code.size() { return none }
  code.insert(gap + 1, :closer, Command { name: "halve", run: halve })
  if gap < code.size() { code.partner(gap) } else { none }
}

fn main() {
  var code = Sequence.of([Token { kind: :plain, value: Command { name: "halve", run: halve } }])
  Console.print("{type_pair(edit code, 1) else -1}")
  if code.size() > 1 { Console.print("{code.stretch(1, :backward)?.opener else -1}") }
  if code.size() > 1 { Console.print("{code.remove(1).value.run(8)}") }
  Console.print("{code.depth(0)} {code.unmatched_count()} {code.enclosing(0) is none}")
}
END
prints "2|0|4|0 0 true"

# Any claim makes a release prove the package's. This has RELEASING.md's field that takes no memory.
release unrelated <<'END'
import local/nesting { Sequence, Token }

data Command { run: fn(Int) -> Int, unused: ProofOnly<Text> = proof_only("") }

fn halve(number: Int) -> Int { number / 2 }

fn margin(width: Size) -> Size {
  claim result <= width

  width / 8
}

fn main() {
  var code = Sequence.of([Token { kind: :opener, value: Command { run: halve } }])
  code.insert(1, :closer, Command { run: halve })
  Console.print("{code.partner(0) else -1} {code.stretch(0, :forward) is none}")
  Console.print("{code.remove_all(code.whole())[0].value.run(margin(80))}")
}
END
prints "1 true|5"

# The limit on the total width mustn't count against a program that gives no extents.
release no_panic <<'END'
import local/nesting { Sequence, Token }

pub fn count_unmatched(tokens: List<Token<Char>>) -> Size {
  claim never panics

  Sequence.of(tokens).unmatched_count()
}

fn main() { Console.print("{count_unmatched([Token { kind: :opener, value: '(' }])}") }
END
prints 1

# As RELEASING.md says to under this `must` line, it tests each position before passing it.
release extents <<'END'
must only panic explicitly

import local/nesting { Extent, Measured, MeasuredSequence, Token }

data Word { text: Text, weight: F64 = 1.0, notes: Map<Text, Int> = Map() }

fn word() -> Measured<Word> {
  Measured { value: Word { text: "a\nb" }, extent: Extent { width: 3, breaks: 1, tail: 1 } }
}

pub fn retype(edit code: MeasuredSequence<Word>, offset: Size) {
  claim code.size() == (old code).size()

  if code.token_at_offset(offset) is some(at) and at < code.size() {
    code.replace(at, code.kind(at), Measured { value: Word { text: "c" }, extent: Extent.unbroken(1) })
  }
}

fn main() {
  var code = MeasuredSequence<Word>.of([Token { kind: :plain, value: word() }])
  code.insert(0, :plain, word())
  code.wrap(code.whole(), word(), word())
  selection = code.span_of_offsets(2, 4)
  if selection.end > code.size() { panic("the selection is outside the sequence") }
  clipboard = code.remove_all(selection)
  code.insert_all(0, clipboard)
  retype(edit code, 4)
  Console.print("{code.place(code.size()).offset} {code.token_at(1, 1) else -1}")
  screen = code.span_of_lines(0, 0)
  if screen.end > code.size() { panic("the screen is outside the sequence") }
  Console.print("{code.grow(screen).end}")
  code.insert(0, :plain, word())
  if code.size() > 1 { Console.print("{code.stretch(1, :backward)?.opener else -1}") }
}
END
prints "10 1|4|0"

# Nothing calls this function, so the claims behind it are proved for any value and any measure.
release unused <<END
import local/nesting { Measure, Sequence }

$margin

fn retype<T: Owned, M: Measure<T>>(edit code: Sequence<T, M>, take value: T) {
  code.insert(0, :plain, value)
  _ = code.remove(1)
}

fn main() { Console.print("{margin(8)} {Sequence<Int>.new().size()}") }
END
prints "1 0"

# The last gap's offset tests the limit on width as well as `total_width` does.
release offset <<'END'
must not panic

import local/nesting { Extent, Measured, MeasuredSequence }

fn prepend(edit code: MeasuredSequence<Int>, value: Measured<Int>) {
  if code.size() < 1 << 48 and code.place(code.size()).offset + value.extent.width <= 1 << 48 {
    code.insert(0, :plain, value)
  }
}

fn main() {
  var code = MeasuredSequence<Int>.new()
  for value in 0..3 { prepend(edit code, Measured { value, extent: Extent.unbroken(1 << 47) }) }
  Console.print("{code.size()}")
}
END
prints 2
