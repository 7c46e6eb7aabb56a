// Times uses that are unlike an editor's session, so that tuning for one doesn't spoil them.

import nesting { Kind, Sequence, Span, Token }
import random

const size = 1_000_000

// The answers are printed, so that the compiler can't leave out the work.
fn time(name: Str, calls: Int, call: fn(Int) -> Int) {
  var total = 0
  start = Clock.monotonic()
  for number in 0..calls { total += call(number) }
  nanoseconds = (Clock.monotonic() - start).micros() * 1000 / calls
  Console.print("{name.pad_end(34)}{"{nanoseconds}".pad_start(10)} ns   (sum {total})")
}

fn sample(count: Int) -> Sequence<Int> {
  Sequence.of(List.filled_by(count, at => Token { kind: Kind.all[at * at % 7 % 3], value: at }))
}

fn main() {
  var rng = random.new(1)
  time("make 10 tokens, and query", 200_000, n => sample(10).partner(n % 10) else 0)
  time("make 10 tokens, type and query", 200_000, n => {
    var tiny = sample(10)
    tiny.insert(n % 10, :opener, n)
    tiny.unmatched_count()
  })

  var code = Sequence<Int>.new()
  time("append", size, at => {
    code.insert(at, Kind.all[rng.below(3)], at)
    code.size()
  })

  time("prepend", size, n => {
    code.insert(0, Kind.all[rng.below(3)], n)
    code.size()
  })

  time("insert anywhere", size, n => {
    code.insert(rng.below(code.size()), Kind.all[rng.below(3)], n)
    code.size()
  })

  time("read each value by position", size, at => code.value(at))
  time("copy 600 tokens", 50_000, n => code.tokens(Span { start: n * 50, end: n * 50 + 600 }).size)
  time("hold backspace", size, n => code.remove(2 * size - 1 - n).value)
  time("hold delete", size / 2, _ => code.remove(size / 2).value)
  time("remove anywhere", size, _ => code.remove(rng.below(code.size())).value)

  strays = Sequence.of(List.filled(size, Token { kind: Kind.closer, value: 0 }))
  time("list a million unmatched", 3, _ => strays.unmatched(strays.whole()).size)

  var words = Sequence.of(List.filled_by(size, at => Token { kind: Kind.plain, value: "{at}" }))
  time("type Texts, five in each place", 100_000, n => {
    gap = rng.below(size)
    for at in gap..gap + 5 { words.insert(at, :plain, "{n}") }
    words.value(gap).size
  })
}
