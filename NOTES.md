# Notes

## Open questions
There are none.

## Rules that must always hold
1. An edit changes just the tokens that I named, and a stretch moves just one bracket. No token is
   lost, repeated or moved out of order, and each keeps its kind, value and extent.
2. Partners, depths and enclosing pairs are those of a left-to-right scan with a stack, after any
   edits and however unbalanced the tokens are.
3. A closer with nothing open is reported as unmatched, and so is an opener that's never closed.
   No other token is.
4. My selection grows to the smallest range that holds it and separates no pair.
5. No bracket's partner changes when I wrap a balanced range, stretch a pair, or replace a token by
   one of the same kind. Wrapping any other range is refused, and changes nothing.
6. A keystroke, a stretch or a query takes logarithmic time, whatever edits came before, however far
   away its answer is, and however large the pair or its sibling is. That includes replacing a token
   and each question about the text, even with a million tokens on one line or a million of zero
   width in a row.
7. I can release my program that imports the package, at the first try and with no extra option or
   step, whatever its values, claims and `must` lines. It gives the same answers as when I run it.
   Under `must not panic`, I test positions, size and width as RELEASING.md says. A claim of mine
   can ask any question, with extents and without, whether or not my running code asks it, and a
   false one stops my release. There are three limits, and RELEASING.md gives a way around each:
   - A value that holds a stored function, in a program that has a claim or a `must` line. Cut and
     paste may not get slower to lift it.
   - Under `must not panic`, an edit in a function of mine that's for both kinds of sequence.
   - A call of `of`, `new` or an edit that only a claim or a `spec fn` makes. Stet may say "the
     prover wasn't run on it, because it assumes a claim that isn't confirmed". I make the call in
     an ordinary `fn`, and put the claim there.
8. After any edits, every place and lookup is what I'd get by laying the tokens' text end to end and
   counting from the start.
9. Extents never change an answer about brackets, and all these rules hold with extents and without.
   If I give none, they add at most a tenth to my program's time and memory, and it needn't mention
   them. The one limit is that a trait of my own on the sequence may have to name one more type
   parameter.
10. A walk stops at the first visit that fails, and passes that failure on.

## Other rules
- An opener that's never closed encloses nothing.
- A selection can grow to a range that can't be wrapped, since that may hold an unmatched bracket.
- The tokens after an unclosed opener are its siblings, though they're deeper.
- An empty span is balanced, can be wrapped, and stays empty under `grow`.
- A cursor that touches a pair from outside isn't in it, so `expand` goes to the pair around both.
- A refused `wrap` drops its two values.
- A sibling of zero width counts like any other when a pair stretches.
- A range that runs backward panics even if it's all past the end of the text.
