#!/bin/sh
# Releases a program that makes every call, on each kind of type that a value can have.
set -eu
. test/helpers/project.sh

release types <<'END'
import local/nesting { Extent, Measure, Measured, MeasuredSequence, NoExtents, Sequence, Span, Token, WithExtents }

data Word { text: Text, weight: F64, notes: Map<Text, Int> = Map() } where text.size > 0
data Command { run: fn(Int) -> Int }
type Tree = tip(Int?) | fork(List<Tree>)
unique type Ticket { number: Int }
sealed Hidden

fn halve(number: Int) -> Int { number / 2 }

fn use_every_call<T: Owned, M: Measure<T>>(make: fn() -> T) {
  var code = Sequence<T, M>.of([Token { kind: :plain, value: make() }])
  var total = Sequence<T, M>.new().size()
  _ = code.replace(0, :plain, make())
  code.insert(0, :opener, make())
  code.insert_all(2, [Token { kind: :closer, value: make() }])
  pair = code.wrap(code.grow(Span { start: 1, end: 3 }), make(), make())
  code.each(pair.inside(), (at, _, _) => code.each(pair.outside(), (_, _, _) => total += at))
  total += (code.partner(0) else 0) + code.depth(2) + (code.enclosing(2)?.closer else 0)
  total += (code.next_sibling(1)?.end else 0) + (code.previous_sibling(1)?.end else 0)
  total += (code.expand(code.item(2))?.end else 0) + Int(code.is_balanced(code.whole()))
  _ = code.remove(0)
  total += code.unmatched(code.whole()).sum() + code.unmatched_count() + code.kind(0).step
  _ = code.value(0)
  code.insert(0, :plain, make())
  total += (code.stretch(1, :backward)?.closer else 0) + (code.stretch(0, :forward)?.closer else 0)
  Console.print("{total + code.remove_all(code.whole()).size}")
}

fn use_no_extents<T: Owned>(make: fn() -> T) { use_every_call<T, NoExtents>(make) }

// `tokens` is only for a value that can be copied.
fn use_copies<T: Owned + Copy>(value: T) {
  use_no_extents(() => copy value)
  code = Sequence.of([Token { kind: :plain, value }])
  Console.print("{code.tokens(code.whole()).size}")
}

fn use_extents<V: Owned>(make: fn() -> V) {
  extent = Extent { width: 3, breaks: 1, tail: 1 }
  use_every_call<Measured<V>, WithExtents>(() => Measured { value: make(), extent })
  var code = MeasuredSequence<V>.new()
  for _ in 0..3 { code.insert(0, :plain, Measured { value: make(), extent }) }
  found = (code.token_at_offset(7) else 0) + (code.token_at(1, 1) else 0)
  spanned = code.span_of_offsets(2, 4).end + code.span_of_lines(3, 3).start
  Console.print("{code.place(2).offset + code.extent(0).tail} {found} {spanned}")
  Console.print("{code.size()} {code.total_width()}")
}

fn main() {
  use_copies(())
  use_copies([0.5; 200])
  use_copies(Word { text: "x", weight: 0.5 })
  use_copies(Command { run: halve })
  use_copies(Frozen.of(Tree.fork([:tip(none)])))
  use_copies(Sequence<u8>.new())
  use_no_extents(() => (Ticket { number: 1 }, Hidden(1)))
  use_extents(() => (Ticket { number: 1 }, Command { run: halve }))
}
END
prints "57|1|57|1|57|1|57|1|57|1|57|1|57|57|7 3 4|3 9"

# No list has every type. A proof is made for one type and may fail for the next, so a program that
# claims nothing mustn't need any.
grep -q "has no proved claims" out/main.report \
  || fail "the release proved the package's claims again, so it depends on the values' type"
