// Times each call at random positions, in sequences of several sizes and shapes.

import nesting { Kind, Sequence, Span, Token }
import random

const calls = 200_000

// In `nested`, partners are half the sequence apart on average. In `unbalanced`, every token is an
// unmatched bracket, so no search finds anything.
type Shape = random | nested | unbalanced

fn kind_at(edit rng: random.Rng, shape: Shape, is_first_half: Bool) -> Kind {
  match shape {
    :random => Kind.all[rng.below(3)]
    :nested => if is_first_half { :opener } else { :closer }
    :unbalanced => if is_first_half { :closer } else { :opener }
  }
}

// The answers are added up and printed, so that the compiler can't leave out the work.
fn time(name: Str, size: Int, call: fn(Int) -> Int) {
  var rng = random.new(1), total = 0
  start = Clock.monotonic()
  for _ in 0..calls { total += call(rng.below(size)) }
  nanoseconds = (Clock.monotonic() - start).micros() * 1000 / calls
  Console.print("  {name.pad_end(26)}{"{nanoseconds}".pad_start(6)} ns   (sum {total})")
}

fn measure(shape: Shape, size: Int) {
  var rng = random.new(0)
  tokens =
    List.filled_by(size, at => Token { kind: kind_at(edit rng, shape, at < size / 2), value: at })
  start = Clock.monotonic()
  var code = Sequence.of(tokens)
  Console.print("{size.with_commas()} tokens, {shape}, loaded in {Clock.monotonic() - start}")

  time("partner", size, at => code.partner(at) else 0)
  time("depth", size, gap => code.depth(gap))
  time("enclosing", size, gap => code.enclosing(gap)?.closer else 0)
  time("next_sibling", size, at => code.next_sibling(at)?.end else 0)
  time("grow", size, end => code.grow(Span { start: end / 2, end }).end)
  time("unmatched, of one token", size, at => code.unmatched(Span { start: at, end: at + 1 }).size)
  time("insert, partner and remove", size, gap => {
    code.insert(gap, :opener, 0)
    partner = code.partner(gap) else 0
    code.remove(gap)
    partner
  })
}

fn main() {
  for size in [10_000, 1_000_000, 30_000_000] {
    for shape in Shape.all { measure(shape, size) }
  }
}
