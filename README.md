# nesting
This Stet package holds the tokens of a structured editor, and keeps track of how their brackets
nest. You insert and remove tokens, marking each as an opener, a closer or plain. You can then ask
for a bracket's partner, the pair around the cursor or a balanced selection. Each answer takes
logarithmic time, even while the brackets are unbalanced. If you say how much text each token takes
up, the package also finds tokens by offset, line and column.

## Getting started
Add the package to your program with `stet add PATH/TO/THIS/FOLDER local/nesting`. Then put this in
src/main.stet and run `stet run`. The comments show what it prints.

<!-- example: brackets -->
```stet
import local/nesting { Sequence, Span }

fn main() {
  // Each token keeps a value of your own type. Here that's its text.
  var code = Sequence<Text>.new()
  code.insert(0, :opener, "(")
  code.insert(1, :plain, "x")
  Console.print("{code.unmatched(code.whole())}")  // [0]

  code.insert(2, :closer, ")")
  if code.partner(0) is some(at) { Console.print("{at}") }  // 2

  selection = code.grow(Span { start: 1, end: 3 })  // "x)" grows to "(x)".
  code.wrap(selection, "[", "]")  // This fails unless the span is balanced.
  Console.print(code.tokens(code.whole()).map(token => token.value).join(""))  // [(x)]
}
```
demo/main.stet is a longer example, which underlines what each call finds.

A value has to own its data, so use a Text and not a Str. Its type can't be a `must finish` one, so
keep such values elsewhere, and give the tokens their ids.

## The calls
Token `i` lies between gap `i` and gap `i + 1`, so a cursor is a gap, and a `Span` runs from one gap
to another. As with a List, a position outside the sequence panics, and so does growing past 2^48
tokens.

| Call | What it does |
|-|-|
| `Sequence<T>.new()`, `Sequence.of(tokens)` | Makes a sequence that's empty, or has a list of `Token { kind, value }`. |
| `insert(gap, kind, value)`, `insert_all(gap, tokens)` | Inserts tokens. |
| `remove(at)`, `remove_all(span)` | Removes tokens, and returns them. |
| `replace(at, kind, value)` | Replaces one token, and returns the old one. |
| `wrap(span, opener, closer)` | Puts a new pair around a balanced span, or fails with `Unbalanced`. |
| `stretch(at, direction)` | Stretches the pair that has a bracket at `at`, `:forward` over its next sibling or `:backward` over its previous one, and returns that `Pair`. It moves one bracket, so `( a ) b` becomes `( a b )`. It returns none, and changes nothing, if the token has no partner, there's no such sibling, or the sibling is an unmatched bracket. |
| `size()`, `whole()`, `kind(at)`, `value(at)` | Reads the size, the span of all the tokens, or one token. |
| `each(span, visit)`, `tokens(span)` | Visits or copies the tokens in a span. |
| `partner(at)` | Finds a bracket's partner, if it has one. |
| `depth(gap)` | Counts the openers that are open there, including any that are never closed. |
| `enclosing(gap)` | Finds the innermost `Pair` around a gap. Its `inside()` and `outside()` are spans. |
| `item(at)` | Returns a matched bracket's whole pair, or any other token by itself. |
| `next_sibling(at)`, `previous_sibling(at)` | Returns the item beside that one, inside the same pair. |
| `unmatched(span)`, `unmatched_count()` | Lists or counts the closers with nothing open and the openers that are never closed. |
| `is_balanced(span)` | Says whether each bracket in a span has its partner there too. |
| `grow(selection)` | Returns the smallest span that holds the selection and separates no pair. |
| `expand(selection)` | Takes the next step outward: `grow`, the inside of the pair around it, that pair, and then everything. |

Any closer pairs with any opener. To flag `(` with `]`, compare the two tokens' values.

## Offsets, lines and columns
A `MeasuredSequence` also knows where its tokens lie in the text. It has all of a Sequence's calls,
and each of its values is a `Measured { value, extent }`. So every call that adds, cuts or copies a
token carries its extent too.

<!-- example: extents -->
```stet
import local/nesting { Extent, Measured, MeasuredSequence }

// The unit is yours, and you needn't keep the text. Here widths are in bytes.
fn measured(text: Str) -> Measured<Text> {
  tail = text.cut_last('\n').1 else text
  extent = Extent { width: text.size, breaks: text.count("\n"), tail: tail.size }
  Measured { value: text, extent }
}

fn main() {
  var code = MeasuredSequence<Text>.new()
  code.insert(0, :plain, measured("x"))
  code.wrap(code.whole(), measured("begin\n"), measured("\nend"))
  code.replace(1, :plain, measured("xyz"))

  place = code.place(2)  // This is the gap after "xyz".
  Console.print("{place.offset} {place.line}:{place.column}")  // 9 1:3
  if code.token_at(2, 0) is some(at) { Console.print("{code.partner(at) else at}") }  // 0
}
```
An `Extent` has a token's `width`, the number of line `breaks` in it, and its `tail`, which is the
width after its last break. `Extent.unbroken(width)` makes one that has no break. A width can be
zero, and no number is negative. Without a break the tail is the width, and otherwise breaks plus
tail are at most the width. Any other extent panics, as does a total width past 2^48.

Everything counts from 0, and a break belongs to the line that it ends. A negative offset, line or
column panics, and so does a range that runs backward.

| Call | What it does |
|-|-|
| `extent(at)` | Reads a token's extent. |
| `total_width()` | Adds up all the tokens' widths, in constant time. |
| `place(gap)` | Returns a gap's `Place { offset, line, column }`. |
| `token_at_offset(offset)` | Finds the token whose text covers an offset, so never one of zero width. There's none at or past the end. |
| `token_at(line, column)` | Does the same. A column past the end of its line finds the token that holds that line's break. |
| `span_of_offsets(from, to)` | Returns a selection's span, from the first token with selected text to the last. An offset past the end counts as the end. An empty selection gives the empty span at the first gap with that offset, or else the token that it's inside. |
| `span_of_lines(first, last)` | Returns a screen's span: each token with text on those lines, including both, and each of zero width that stands on one. If there are none, that's the empty span at the end. |

A function that's for both kinds of sequence takes a `Sequence<T, M>`, with
`<T: Owned, M: Measure<T>>`. A line for a trait of your own is always for both kinds, so it has to
say `Sequence<T, M> is YourTrait`, even if you give no extents.

## Speed
On a million tokens, finding a partner takes about 0.2 µs, and an edit of one token takes about
0.5 µs. Typing on at the same place is faster still. A call on many tokens also takes time for each
one. A sequence takes at least 1 KB, and about 4 KB more after its first `insert`. bench/README.md
has the measurements.

## Releasing your program
`stet release` needs no option or extra step. If your program has a claim or a `must` line, read
RELEASING.md first. It says what to test under `must not panic`, and how to claim something about a
sequence. It also gives a way around each of the three limits on such a release.

## What's proved
rules.stet defines the left-to-right scan with a stack, and layout.stet defines counting the text
from its start. The claims on the calls are written in their words. Stet proves the following of the
code that runs, with extents and without, after any edits and at any size:
- `of`, `insert`, `insert_all`, `remove`, `remove_all` and `replace` add or take out just the tokens
  that were named. `size`, `whole`, `kind`, `value`, `extent` and `tokens` read what's there.
- Replacing a token by one of the same kind changes no partner.
- `each` hands over each of a span's tokens once, in order. If your closure fails, `each` stops and
  passes that failure on.
- `partner`, `depth`, `enclosing`, `item` and `is_balanced` agree with the scan.
- `unmatched` lists exactly the span's brackets that have no partner, in order. `unmatched_count`
  counts those of the whole sequence.
- `next_sibling` and `previous_sibling` return the whole item beside a token's own, and never step
  into or out of a pair. They return none only at an end of the sequence or of the pair around it.
- `grow` returns the smallest span that holds the selection and separates no pair.
- `expand` takes the step that the table describes. That's always to a larger span, which holds the
  selection and separates no pair, until everything is selected.
- `wrap` succeeds exactly when the span is balanced. The two new brackets are then partners, and no
  other bracket's partner changes. A `wrap` that fails names the span, and leaves the sequence as
  it was.
- `stretch` succeeds exactly when the token has a partner and its pair has a sibling on that side
  that's a plain token or a pair. It moves one bracket to the far side of that sibling, and returns
  the pair's new positions. The other tokens stay in order, every token keeps its kind, value and
  extent, and no bracket's partner changes. A `stretch` that returns none changes nothing.
- A Pair's `inside` and `outside` are the spans without its brackets and with them.
- Every answer about brackets depends on the tokens' kinds alone, so extents never change one.
- `place` is what you get by adding up the extents from the first token, and `total_width` is the
  sum of all the widths.
- `token_at_offset`, `token_at`, `span_of_offsets` and `span_of_lines` give exactly what their table
  says, by those places. A token that's found never has zero width, and one that's found by its line
  has text on that line.
- A call with valid positions ends, and doesn't panic unless it would pass 2^48 tokens or a total
  width of 2^48, or runs out of memory or stack.
- The tree stays balanced: all its leaves are equally deep, and each further level needs eight times
  as many tokens. So it never has more than 14 levels of branches above its leaves.

### Where the proofs stop
- The tree's height is proved to be logarithmic, but that a call only goes down a few of its paths
  is only tested.
- `each` is only proved for the closures that this package passes it, one of which can fail at any
  token. Whether your own closure ends or panics is up to you.
- The whole list is only proved for Int values. If your program has a claim or a `must` line, your
  release proves part of it again for your type. That calls end and don't panic is usually only in
  that part if your `must` lines or claims ask for it.
- No recursion goes deeper than the tree's 14 levels, but only a release under `must not panic`
  checks that they fit on the stack. A `claim never panics` of yours still needs
  `except ["deep recursion"]`, as it does for any recursion.

## What's only tested
- A position outside the sequence panics, as do a negative offset, line or column, a backward range
  and an impossible extent. They're checked on every call, and a test tries each.
- Calls take logarithmic time. The programs in test/ have time limits, and try a million tokens that
  are deeply nested, unmatched, on one line or of zero width. The time of a call on many tokens is
  only measured, by the programs in bench/, and so is what extents cost a program that gives none.
- The compiler's vector instructions do what the proved code says. test/session.stet compares the
  built code with a scan, on up to 300,000 tokens, with AVX-512 and without.
- rules.stet and layout.stet say what's meant. Every query, and `stretch`, is also compared with a
  separate plain model, on every sequence of up to seven tokens, and on long ones as they're edited.
  Every question about the text is compared with a model that counts real text.
- Your program can be released, and then gives the same answers as when it's run. Scripts release
  programs with many types of value, under `must` lines, and with claims that ask what their code
  doesn't. They include the examples here and in RELEASING.md. One checks that a false claim stops a
  release.

## Changing the package
INTERNALS.md says where things are, how to add a call, and which scripts to run. NOTES.md has the
rules that every change has to keep.
