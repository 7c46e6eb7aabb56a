# Reviews

## 2027-01-08, at 3303f2b
Two bugs, which both stop a user's release. I found no wrong answer, lost token, stray panic or slow
call.

### Bugs
Each input is src/main.stet of a new project (`stet new . tool empty`) that adds the package. Each
should be released at the first try. Rule 7 in NOTES.md says so, and its one limit is a value that
holds a stored function, where these have Ints. README.md also says that a program with "a `must`
line" is released, and excepts none of those lines.

**1. A program that has `must terminate` can't be released if it removes a token.**
```stet
must terminate

import local/nesting { Sequence }

fn main() {
  var code = Sequence<Int>.new()
  code.insert(0, :plain, 7)
  Console.print("{code.remove(0).value}")
}
```
The release should print `7`, as `stet run` does. `stet release` builds nothing, and says this of
node.stet:491 and node.stet:522:

> may-not-terminate: Can't prove that this recursion has a limited depth. This is in package
> `local/nesting`. Its author needs to fix it.

The same happens with `remove_all` or `stretch`, and with that line above README.md's second
example, which calls `replace`. Without the line, or with `value` in place of `remove`, it's
released.

**2. A program that has `must not panic` can't be released if it inserts a token or asks for a
partner.**
```stet
must not panic

import local/nesting { Sequence, Token }

fn main() {
  code = Sequence.of([Token { kind: :opener, value: 1 }, Token { kind: :closer, value: 2 }])
  if code.size() > 0 { Console.print("{code.partner(0) else -1}") }
}
```
The release should print `1`, as `stet run` does. `stet release` builds nothing, and says:

> unproved: This calls a library's code that recurses with no proved limit on its depth, so it may
> run out of stack. It's at deps/local.nesting/search.stet:137, and 1 other place.

One `insert` into an empty sequence is refused likewise, for node.stet:116. Under
`must only panic explicitly` the program above is released. README.md mentions the guards on the
stack, but not that they stop a release.

### Known gaps, for the owner to decide
- **A pair won't stretch over an unmatched bracket,** which is NOTES.md's open question. In
  `( a ) [ b` and `( a ) ] b`, `next_sibling(0)` finds token 3, but token 0 forward returns none.
  So does token 1 backward in `[ ( a )` and `] ( a )`. The ticket doesn't list that refusal. Nothing
  changes, and I'd keep it.
- **Stored functions as values,** already settled as a limit. With an unrelated claim, a record of
  just `fn(Int) -> Int` still fails to release, after about two minutes. Both of README.md's ways
  around it work.
- **A refused `wrap` drops its two values,** also settled. Two that can't be copied are lost, unless
  the caller asks `is_balanced` first.

### What I tried
- **A model of my own,** which scans with a stack and counts real text. It agreed with every query
  after each of 290,000 random steps of typing, cutting, pasting, replacing, wrapping, stretching
  and going back to a saved copy. That was on built code, with AVX-512 and without, with Text values
  and extents, up to 425,000 tokens, and with long runs of one bracket, of zero widths and of breaks.
- **Edges:** a stretch at a total width of exactly 2^48 with values that can't be copied, the
  largest Int as an offset, line and column, values of 16 KB, a sequence's own values inserted into
  it, a constant sequence, and one that four tasks share.
- **Time,** from 7,000 tokens to 7 million: edits at alternate ends, small cuts and pastes,
  replacing, deleting everything from the front, and stretching each way. A thousand times the
  tokens took 2 to 8 times as long for each call. README.md's figures for the session and for a
  million stretches hold.
- **Releases that have a claim,** for 27 types of value, each with extents and without. Only the
  stored function above failed. A program with `must be proved` is released, and JavaScript and Wasm
  releases gave the native answers.
- **A planted slip,** in a copy: `each` ignores its closure's failure, only with extents.
  `stet prove` and `stet test` still pass, though README.md called that proved. The committed code
  does stop there, and README.md is corrected in the next commit.

## 2027-01-08, a second review, at 5a9b4f2
Two more bugs, which each stop a user's release. I found no wrong answer, lost token, stray panic or
slow call. The code hasn't changed since the review above, so its two bugs and its gaps still stand.

### Bugs
Each input is src/main.stet of a new project (`stet new . tool empty`) that adds the package. Each
has one claim, which is about other code, and each is released without that claim. Rule 7 in
NOTES.md promises a release "whatever type its tokens' values have". Its one limit is a value that
holds a stored function, and these hold none.

**1. A program that has a claim can't be released if a token holds a `MeasuredSequence` of its own
type,** as for one document inside another.
```stet
import local/nesting { Extent, Measured, MeasuredSequence }

type Piece = word(Text) | quoted(MeasuredSequence<Piece>)

fn margin(width: Size) -> Size {
  claim result <= width

  width / 8
}

fn main() {
  var code = MeasuredSequence<Piece>.new()
  code.insert(0, :plain, Measured { value: :word("x"), extent: Extent.unbroken(1) })
  Console.print("{margin(80)} {code.size()}")
}
```
The release should print `10 1`, as `stet run` does, since rule 9 says that rule 7 also holds with
extents. `stet release` builds nothing, and says:

> release: FAILED: 7 claims aren't proved (deps/local.nesting/buffer.stet:168,
> deps/local.nesting/buffer.stet:380, deps/local.nesting/lemmas/buffer.stet:113 and 4 more).

A record with a Text and a field `inner: MeasuredSequence<Piece>?` fails too, even with README.md's
`unused` field. With `quoted(Sequence<Piece>)` or `quoted(List<Measured<Piece>>)` it's released.

**2. A program that has a claim can't be released if its values are of a `shared type`. Before
extents it could.**
```stet
import local/nesting { Sequence }

shared type Symbol { count: Int = 0 }

fn margin(width: Size) -> Size {
  claim result <= width

  width / 8
}

fn main() {
  var code = Sequence<Symbol>.new()
  code.insert(0, :plain, Symbol {})
  Console.print("{margin(8)} {code.size()}")
}
```
The release should print `1 1`, as `stet run` does. With the package at f87b319, just before
extents, it's released and prints that. So this also breaks rule 11, by which a program that gives
no extents needs no change for them. Today `stet release` builds nothing, and says:

> deps/local.nesting/measure.stet:17: not proved: it may not terminate. The code at line 16 uses a
> value that tasks share, so it may wait for a lock.

A record with a Text and a field `symbol: Symbol? = none` also fails today and is released at
f87b319. A `MeasuredSequence<Symbol>` fails at measure.stet:17 and 45.

### What I tried
- **Releases that have a claim, for unusual values:** types that hold themselves or another
  sequence, have a claim, a `where` or a cleanup, take no memory, or hold a file or a web client.
  Only those above failed.
- **Releases that have a claim, for closures of `each`** that fail, wait, recurse, call a stored
  function or edit another sequence. All were released, as was a sequence inside a `shared type`.
- **README.md's gap in `each`.** With extents, a closure that fails at each of 9,050 positions, with
  typed tokens among them, stopped there and passed its failure on. Four tasks that walked one
  sequence, and slept as they went, all saw the right tokens.
- **Other importers:** a web page, and a package that wraps this one, as a library for Python, C,
  Rust, JavaScript and Wasm. Also `must wipe memory`, `--min`, `--thorough`, arm64 Linux and WASI.
  All were released, though of these I only ran JavaScript, Wasm and `must wipe memory`. Mac and
  Windows releases weren't available. The package itself can be released and published.
- **The JavaScript and Wasm releases against a model of my own,** over 5,000 random steps each of
  typing, cutting, pasting and stretching, with nearly 300,000 tokens and widths of 5 billion.
- **Rule 11's tenth,** against f87b319, on 13 workloads that include tiny sequences, cut and paste,
  wrapping and copying. Memory grew by at most 5%. Time grew by at most 8%, except for random
  removals, whose runs varied too much to tell (0.6 to 1.3 s before, and 0.7 to 1.2 s now).
- **Values of 1 MB.** Reading, walking, moving and stretching take no longer than with 10 bytes.
