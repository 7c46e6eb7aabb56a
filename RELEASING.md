# Releasing a program that uses nesting
`stet release` needs no option or extra step. This page says what a release has to prove, how long
that takes, and what to do about its three limits. README.md introduces the package.

## What a release proves
These times are for a first release, on four cores.
- **If your program has no claims or `must` line,** its release needs no proof of the package's
  claims, so it works for any type of value. README.md's first example takes about 6 seconds,
  and each further type of value typically adds as long again.
- **If it has any claim, even about other code,** or a `must` line over code that uses a Sequence,
  your release proves many of the package's claims again, for your type. That takes from 10
  seconds to a few minutes, by how many different calls you make. The type may be one that tasks
  share, or hold a sequence of its own type. `must terminate` asks nothing more of you. Under
  `must only panic explicitly`, test each position against `size()` before you pass it.
  `must not panic` has a section below, with its one limit.
- **Those proofs fail for a few types that hold a stored function,** such as `fn(Int) -> Int`, or a
  record of one and some numbers. Stet's prover can't follow a list of them, and `stet prove` says
  so too. A record that also has a Text works. If you have no use for one, add the field
  `unused: ProofOnly<Text> = proof_only("")`, which takes no memory.

`stet add` reports two calls of `panic`, 262 guards and one loop, since it doesn't read the claims.
The panics are the limits on size and on total width. The loop is proved here to end and the guards
never to fail, for Int values with extents and without. Your release keeps the guards as tests at
run time.

## Under `must not panic`
Your release has to prove that each call is within the limits, so test these just before it.

| Before | Test that | With extents, also test that |
|-|-|-|
| Passing a token, a gap or a span | `0 <= at < size()`, `0 <= gap <= size()` or `span.end <= size()` | |
| Passing an offset, a line or a column | It isn't negative, and a range doesn't run backward | |
| `insert` | `size() + 1 <= 1 << 48` | `total_width() + width <= 1 << 48` |
| `wrap` | `size() + 2 <= 1 << 48` | The same, with both values' widths |
| `replace` | | The same. You may subtract `extent(at).width` |
| `insert_all` | `size() + tokens.size <= 1 << 48` | The same, with all the widths, as `fit` does below |
| `of` | | The widths add up to at most `1 << 48` |

<!-- example: limits -->
```stet
must not panic

import local/nesting { Extent, Measured, MeasuredSequence, Token }

const limit = 1 << 48

fn fit(tokens: [Token<Measured<Text>>], room: Int) -> Bool {
  claim if result { tokens.sum(token => token.value.extent.width) <= room }

  var left = room
  for token in tokens {
    if left < token.value.extent.width { return false }
    left -= token.value.extent.width
  }

  left >= 0
}

fn main() {
  var code = MeasuredSequence<Text>.new()
  word = Measured<Text> { value: "abc", extent: Extent.unbroken(3) }
  if code.size() + 1 <= limit and code.total_width() + word.extent.width <= limit {
    code.insert(0, :plain, word)
  }

  copied = code.tokens(code.whole())
  if code.size() + copied.size <= limit and fit(copied, limit - code.total_width()) {
    code.insert_all(0, copied)
  }

  Console.print("{code.size()} {code.total_width()}")  // 2 6
}
```
If one test of a limit is missing, Stet reports every call that could reach that limit. Your own
code has to pass too, including a closure of `each`, and each `Span` or `Extent` that you build.

**Make your edits in a function that takes a `Sequence<T>` or a `MeasuredSequence<V>`.** One that's
for both kinds, as a trait's line always is, can only be relied on to read:
- It has no way to test the width, so it can't add or replace tokens.
- It can only remove or stretch if you also do so with extents. Stet charges it with the code for
  extents, and only proves that code if your program uses it.

## Claims about your sequence
A claim can ask a sequence any of its questions, with extents or without. Your running code needn't
ask them too.

<!-- example: claim -->
```stet
import local/nesting { Sequence }

fn type_pair(edit code: Sequence<Text>, gap: Size) {
  require gap <= code.size()
  claim code.size() == (old code).size() + 2
  claim code.kind(gap) == :opener and code.partner(gap) == gap + 1

  code.insert(gap, :opener, "(")
  code.insert(gap + 1, :closer, ")")
}

fn main() {
  var code = Sequence<Text>.new()
  type_pair(edit code, 0)
  Console.print("{code.size()}")  // 2
}
```
Your release proves that for every sequence and gap, or else builds nothing. It also has to prove
that each position in a claim is inside the sequence. To speak of all the tokens at once, a claim
can use the lists `contents()`, `kinds()` and `extents()`.

**Make and edit sequences in an ordinary `fn`, and put the claim there,** as above. If only a claim
or a `spec fn` calls `of`, `new` or an edit, Stet may say "the prover wasn't run on it, because it
assumes a claim that isn't confirmed". Nothing has to call your `fn`.
