# Reviews

## 2027-01-08, at 3303f2b
Two bugs, which both stop a user's release. I found no wrong answer, lost token, stray panic or slow
call.

### Bugs
Each input is src/main.stet of a new project (`stet new . tool empty`) that adds the package. Each
should be released at the first try. Rule 7 in NOTES.md says so, and its one limit is a value that
holds a stored function, where these have Ints. README.md also says that a program with "a `must`
line" is released, and excepts none of those lines.

**1. A program that has `must terminate` can't be released if it removes a token.**
```stet
must terminate

import local/nesting { Sequence }

fn main() {
  var code = Sequence<Int>.new()
  code.insert(0, :plain, 7)
  Console.print("{code.remove(0).value}")
}
```
The release should print `7`, as `stet run` does. `stet release` builds nothing, and says this of
node.stet:491 and node.stet:522:

> may-not-terminate: Can't prove that this recursion has a limited depth. This is in package
> `local/nesting`. Its author needs to fix it.

The same happens with `remove_all` or `stretch`, and with that line above README.md's second
example, which calls `replace`. Without the line, or with `value` in place of `remove`, it's
released.

**2. A program that has `must not panic` can't be released if it inserts a token or asks for a
partner.**
```stet
must not panic

import local/nesting { Sequence, Token }

fn main() {
  code = Sequence.of([Token { kind: :opener, value: 1 }, Token { kind: :closer, value: 2 }])
  if code.size() > 0 { Console.print("{code.partner(0) else -1}") }
}
```
The release should print `1`, as `stet run` does. `stet release` builds nothing, and says:

> unproved: This calls a library's code that recurses with no proved limit on its depth, so it may
> run out of stack. It's at deps/local.nesting/search.stet:137, and 1 other place.

One `insert` into an empty sequence is refused likewise, for node.stet:116. Under
`must only panic explicitly` the program above is released. README.md mentions the guards on the
stack, but not that they stop a release.

### Known gaps, for the owner to decide
- **A pair won't stretch over an unmatched bracket,** which is NOTES.md's open question. In
  `( a ) [ b` and `( a ) ] b`, `next_sibling(0)` finds token 3, but token 0 forward returns none.
  So does token 1 backward in `[ ( a )` and `] ( a )`. The ticket doesn't list that refusal. Nothing
  changes, and I'd keep it.
- **Stored functions as values,** already settled as a limit. With an unrelated claim, a record of
  just `fn(Int) -> Int` still fails to release, after about two minutes. Both of README.md's ways
  around it work.
- **A refused `wrap` drops its two values,** also settled. Two that can't be copied are lost, unless
  the caller asks `is_balanced` first.

### What I tried
- **A model of my own,** which scans with a stack and counts real text. It agreed with every query
  after each of 290,000 random steps of typing, cutting, pasting, replacing, wrapping, stretching
  and going back to a saved copy. That was on built code, with AVX-512 and without, with Text values
  and extents, up to 425,000 tokens, and with long runs of one bracket, of zero widths and of breaks.
- **Edges:** a stretch at a total width of exactly 2^48 with values that can't be copied, the
  largest Int as an offset, line and column, values of 16 KB, a sequence's own values inserted into
  it, a constant sequence, and one that four tasks share.
- **Time,** from 7,000 tokens to 7 million: edits at alternate ends, small cuts and pastes,
  replacing, deleting everything from the front, and stretching each way. A thousand times the
  tokens took 2 to 8 times as long for each call. README.md's figures for the session and for a
  million stretches hold.
- **Releases that have a claim,** for 27 types of value, each with extents and without. Only the
  stored function above failed. A program with `must be proved` is released, and JavaScript and Wasm
  releases gave the native answers.
- **A planted slip,** in a copy: `each` ignores its closure's failure, only with extents.
  `stet prove` and `stet test` still pass, though README.md called that proved. The committed code
  does stop there, and README.md is corrected in the next commit.
