# nesting
A token sequence for structured editors. Insert and remove tokens, marking each as an opener, a
closer or plain, and then ask for a bracket's partner, the pair around the cursor or a balanced
selection. Each answer takes logarithmic time, even while the brackets are unbalanced. If you give
each token's extent, it also finds tokens by offset, line and column.

Add it to a Stet program with `stet add PATH/TO/THIS/FOLDER local/nesting`, and then:

<!-- example: brackets -->
```stet
import local/nesting { Sequence, Span }

fn main() {
  // Each token keeps a value of your own type. Here that's its text.
  var code = Sequence<Text>.new()
  code.insert(0, :opener, "(")
  code.insert(1, :plain, "x")
  Console.print("{code.unmatched(code.whole())}")  // [0]

  code.insert(2, :closer, ")")
  if code.partner(0) is some(at) { Console.print("{at}") }  // 2

  selection = code.grow(Span { start: 1, end: 3 })  // "x)" grows to "(x)".
  code.wrap(selection, "[", "]")  // This fails unless the span is balanced.
  Console.print(code.tokens(code.whole()).map(token => token.value).join(""))  // [(x)]
}
```
demo/main.stet is a longer example, which underlines what each call finds.

A value has to own its data, so use a Text and not a Str. Its type can't be a `must finish` one.

## Offsets, lines and columns
A `MeasuredSequence` also knows where its tokens lie in the text. It has all of a Sequence's calls,
and each of its values is a `Measured { value, extent }`. So every call that adds, cuts or copies a
token carries its extent too.

<!-- example: extents -->
```stet
import local/nesting { Extent, Measured, MeasuredSequence }

// The unit is yours, and you needn't keep the text. Here widths are in bytes.
fn measured(text: Str) -> Measured<Text> {
  tail = text.cut_last('\n').1 else text
  extent = Extent { width: text.size, breaks: text.count("\n"), tail: tail.size }
  Measured { value: text, extent }
}

fn main() {
  var code = MeasuredSequence<Text>.new()
  code.insert(0, :plain, measured("x"))
  code.wrap(code.whole(), measured("begin\n"), measured("\nend"))
  code.replace(1, :plain, measured("xyz"))

  place = code.place(2)  // This is the gap after "xyz".
  Console.print("{place.offset} {place.line}:{place.column}")  // 9 1:3
  if code.token_at(2, 0) is some(at) { Console.print("{code.partner(at) else at}") }  // 0
}
```
An `Extent` has a token's `width`, the number of line `breaks` in it, and its `tail`, which is the
width after its last break. `Extent.unbroken(width)` makes one that has no break. A width can be
zero, and no number is negative. Without a break the tail is the width, and otherwise breaks plus
tail are at most the width. Any other extent panics, as does a total width past 2^48.

Everything counts from 0, and a break belongs to the line that it ends. A negative offset, line or
column panics, and so does a range that runs backward.

| Call | What it does |
|-|-|
| `extent(at)` | Reads a token's extent. |
| `total_width()` | Adds up all the tokens' widths, in constant time. |
| `place(gap)` | Returns a gap's `Place { offset, line, column }`. |
| `token_at_offset(offset)` | Finds the token whose text covers an offset, so never one of zero width. There's none at or past the end. |
| `token_at(line, column)` | Does the same. A column past the end of its line finds the token that holds that line's break. |
| `span_of_offsets(from, to)` | Returns a selection's span, from the first token with selected text to the last. An offset past the end counts as the end. An empty selection gives the empty span at the first gap with that offset, or else the token that it's inside. |
| `span_of_lines(first, last)` | Returns a screen's span: each token with text on those lines, including both, and each of zero width that stands on one. If there are none, that's the empty span at the end. |

A function that's for both kinds of sequence takes a `Sequence<T, M>`, with
`<T: Owned, M: Measure<T>>`. A line for a trait of your own is always for both kinds, so it has to
say `Sequence<T, M> is YourTrait`, even if you give no extents.

## The calls
Token `i` lies between gap `i` and gap `i + 1`, so a cursor is a gap, and a `Span` runs from one gap
to another. As with a List, a position outside the sequence panics, and so does growing past 2^48
tokens.

| Call | What it does |
|-|-|
| `Sequence<T>.new()`, `Sequence.of(tokens)` | Makes a sequence that's empty, or has a list of `Token { kind, value }`. |
| `insert(gap, kind, value)`, `insert_all(gap, tokens)` | Inserts tokens. |
| `remove(at)`, `remove_all(span)` | Removes tokens, and returns them. |
| `replace(at, kind, value)` | Replaces one token, and returns the old one. |
| `wrap(span, opener, closer)` | Puts a new pair around a balanced span, or fails with `Unbalanced`. |
| `stretch(at, direction)` | Stretches the pair that has a bracket at `at`, `:forward` over its next sibling or `:backward` over its previous one, and returns that `Pair`. It moves one bracket, so `( a ) b` becomes `( a b )`. It returns none, and changes nothing, if the token has no partner, there's no such sibling, or the sibling is an unmatched bracket. |
| `size()`, `whole()`, `kind(at)`, `value(at)` | Reads the size, the span of all the tokens, or one token. |
| `each(span, visit)`, `tokens(span)` | Visits or copies the tokens in a span. |
| `partner(at)` | Finds a bracket's partner, if it has one. |
| `depth(gap)` | Counts the openers that are open there, including any that are never closed. |
| `enclosing(gap)` | Finds the innermost `Pair` around a gap. Its `inside()` and `outside()` are spans. |
| `item(at)` | Returns a matched bracket's whole pair, or any other token by itself. |
| `next_sibling(at)`, `previous_sibling(at)` | Returns the item beside that one, inside the same pair. |
| `unmatched(span)`, `unmatched_count()` | Lists or counts the closers with nothing open and the openers that are never closed. |
| `is_balanced(span)` | Says whether each bracket in a span has its partner there too. |
| `grow(selection)` | Returns the smallest span that holds the selection and separates no pair. |
| `expand(selection)` | Takes the next step outward: `grow`, the inside of the pair around it, that pair, and then everything. |

Any closer pairs with any opener. To flag `(` with `]`, compare the two tokens' values.

## Speed
The tokens are in a B-tree, whose every branch records the size and the lowest depth of each child,
so a search skips each node that can't hold its answer. Nodes are searched with vector instructions.
A call on many tokens also takes time for each one, and `unmatched` takes logarithmic time for each
bracket that it lists.

`insert` also leaves a cursor after its token. Typing there, backspacing over what was typed, and
asking for the `depth`, the `enclosing` pair or the last token's `partner` seldom touch the tree.
Moving the cursor is most of the cost of a lone `insert`. `replace` leaves one too, so lengthening
the same word again doesn't touch the tree, and `stretch` leaves one after the bracket that it
moved. The other edits don't place one. A million stretches in a row take 0.3 s, or 0.6 s with
extents.

bench/session.stet loads 2 million tokens and gives them 3 million keystrokes, with the queries that
an editor makes. That takes 0.6 s and 46 MB, of which the Int values are 32 MB. Without AVX-512 it
takes about a sixth longer.

With `--extents` it runs that session on a MeasuredSequence. After each keystroke it also asks for
the cursor's `place`, and finds the token there both by its offset and by its line and column.
**That takes 2 to 3 s and 148 MB.** The session ends with nearly 4 million tokens, whose extents are
95 MB of that, at 24 bytes each. A lookup takes about 0.2 µs, since each branch also records its
children's extents.

A Sequence that has no extents is built without that code. Compared with the version before extents,
the programs in bench/ take the same time, the session takes the same memory, and an empty sequence
is 5% larger.

bench/main.stet measured these at random positions, in a nest where partners are on average half the
sequence apart:

| Tokens | `partner` | `grow` | `insert`, `partner` and `remove` together |
|-:|-:|-:|-:|
| 10,000 | 0.12 µs | 0.15 µs | 0.2 µs |
| 1,000,000 | 0.17 µs | 0.26 µs | 0.5 µs |
| 30,000,000 | 0.85 µs | 1.1 µs | 1.7 µs |

bench/unusual.stet times other uses, such as tiny sequences. Even an empty one takes about 1 KB, and
the first `insert` adds about 4 KB.

## Releasing your program
`stet release` needs no option or extra step. If your program has a claim or a `must` line, read
RELEASING.md first. It says what to test under `must not panic`, and how to claim something about a
sequence. It also gives a way around each of the three limits on such a release.

## What's proved
rules.stet defines the left-to-right scan with a stack, and layout.stet defines counting the text
from its start. The claims in nesting.stet and proved.stet are written in their words. They're
proved of the code that runs, cursor and all, with extents and without, after any edits and at any
size:
- `of`, `insert`, `insert_all`, `remove`, `remove_all` and `replace` add or take out just the tokens
  that were named. `size`, `whole`, `kind`, `value`, `extent` and `tokens` read what's there.
- Replacing a token by one of the same kind changes no partner.
- `each` hands over each of a span's tokens once, in order. If your closure fails, `each` stops and
  passes that failure on.
- `partner`, `depth`, `enclosing`, `item` and `is_balanced` agree with the scan.
- `unmatched` lists exactly the span's brackets that have no partner, in order. `unmatched_count`
  counts those of the whole sequence.
- `next_sibling` and `previous_sibling` return the whole item beside a token's own, and never step
  into or out of a pair. They return none only at an end of the sequence or of the pair around it.
- `grow` returns the smallest span that holds the selection and separates no pair.
- `expand` takes the step that the table describes. That's always to a larger span, which holds the
  selection and separates no pair, until everything is selected.
- `wrap` succeeds exactly when the span is balanced. The two new brackets are then partners, and no
  other bracket's partner changes. A `wrap` that fails names the span, and leaves the sequence as
  it was.
- `stretch` succeeds exactly when the token has a partner and its pair has a sibling on that side
  that's a plain token or a pair. It moves one bracket to the far side of that sibling, and returns
  the pair's new positions. The other tokens stay in order, every token keeps its kind, value and
  extent, and no bracket's partner changes. A `stretch` that returns none changes nothing.
- A Pair's `inside` and `outside` are the spans without its brackets and with them.
- Every answer about brackets depends on the tokens' kinds alone, so extents never change one.
- `place` is what you get by adding up the extents from the first token, and `total_width` is the
  sum of all the widths.
- `token_at_offset`, `token_at`, `span_of_offsets` and `span_of_lines` give exactly what their table
  says, by those places. A token that's found never has zero width, and one that's found by its line
  has text on that line.
- A call with valid positions ends, and doesn't panic unless it would pass 2^48 tokens or a total
  width of 2^48, or runs out of memory or stack.
- The tree stays balanced: all its leaves are equally deep, and each further level needs eight times
  as many tokens. So it never has more than 14 levels of branches above its leaves.

### Where the proofs stop
- The tree's height is proved to be logarithmic, but that a call only goes down a few of its paths
  is only tested.
- `each` is only proved for the closures that this package passes it, one of which can fail at any
  token. Whether your own closure ends or panics is up to you.
- The whole list is only proved for Int values. If your program has a claim or a `must` line, your
  release proves part of it again for your type. That calls end and don't panic is usually only in
  that part if your `must` lines or claims ask for it.
- No recursion goes deeper than the tree's 14 levels, but only a release under `must not panic`
  checks that they fit on the stack. A `claim never panics` of yours still needs
  `except ["deep recursion"]`, as it does for any recursion.

## What's only tested
- That a position outside the sequence panics, as do a negative offset, line or column, a backward
  range and an impossible extent. They're checked on every call, and a test tries each.
- The logarithmic time. test/million.stet types into a nest that's a million pairs deep, and asks
  for far partners, siblings and selections, with a time limit. test/unbalanced.stet times small
  reads, cuts and pastes, and searches past a million unmatched brackets. test/long_text.stet
  times the questions about the text and the edits of one token, with a million tokens on one line
  and a million of zero width. test/stretch_time.sh times stretches over a million tokens, and a
  million in a row. The time of a call on many tokens is only measured, by the programs in bench/,
  and so is what extents cost a program that gives none.
- That the compiler's vector instructions do what the proved code says. test/session.stet compares
  the built code with a scan, between keystrokes too, on 9,000 tokens and on 300,000.
  test/without_avx512.sh runs it again without those instructions.
- That rules.stet says what the spec means. Every query, and `stretch`, is also compared with a
  separate plain model, on every sequence of up to seven tokens, and on long ones as they're typed
  into, cut and pasted.
- That layout.stet does too. Every question about the text is compared with a model that counts real
  text a character at a time, on short sequences and on long ones as they're edited.
- That your program can be released, and then gives the same answers as when it's run.
  test/release_no_claims.sh releases five programs in new projects, including the first two examples above.
  test/release_no_claims_any_type.sh tries eight types, and checks that the release needed none of our claims.
- That the proofs go through for other types, and under `must` lines. Other scripts in test/
  release small programs with shared values, inner documents, `must terminate` and `must not panic`.
  slow/every_call.sh does that for programs that make every call, and slow/claims_that_rest_on_ours.sh for some
  whose claims rest on ours.
- That your claim can ask a question that your code doesn't, and that a false one stops your
  release. The scripts test/release_unrun_*.sh release such programs, including RELEASING.md's example.
  Beside each call alone, slow/unrun_questions_beside_each_call.sh claims every question's answer, and that each but
  `unmatched` returns. slow/false_claim.sh tries a false claim.

The gate doesn't run the scripts in slow/, so run them after changing a claim or a proof.
