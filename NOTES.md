# Notes

## Open questions
- Is the third limit in rule 7 acceptable? It's about edits inside a claim, and not questions. To
  lift it, every release that has a claim would have to prove all of the package's edits, used or
  not. That would be slower, so it stays until you say otherwise.

## Rules that must always hold
1. An edit changes just the tokens that I named. None is lost, repeated or moved out of order.
2. Partners, depths and enclosing pairs are those of a left-to-right scan with a stack, after any
   edits and however unbalanced the tokens are.
3. A closer with nothing open is reported as unmatched, and so is an opener that's never closed.
   No other token is.
4. My selection grows to the smallest range that holds it and separates no pair.
5. Wrapping a balanced range never changes any other bracket's partner. Wrapping any other range is
   refused, and changes nothing.
6. A keystroke or a query takes logarithmic time, however far away its answer is and whatever edits
   came before. That includes replacing a token and each question about the text, even with a
   million tokens on one line or a million of zero width in a row.
7. I can release my program that imports the package, at the first try and with no extra option or
   step, whatever its values, claims and `must` lines. It gives the same answers as when I run it.
   Under `must not panic`, I test positions, size and width as README.md says. A claim of mine can
   ask any question, with extents and without, whether or not my running code asks it, and a false
   one stops my release. There are three limits, and README.md gives a way around each:
   - A value that holds a stored function, in a program that has a claim or a `must` line. Cut and
     paste may not get slower to lift it.
   - Under `must not panic`, an edit in a function of mine that's for both kinds of sequence.
   - A call of `of`, `new` or an edit that only a claim or a `spec fn` makes. Stet may say "the
     prover wasn't run on it, because it assumes a claim that isn't confirmed". I make the call in
     an ordinary `fn`, and put the claim there.
8. After any edits, every place and lookup is what I'd get by laying the tokens' text end to end and
   counting from the start.
9. Extents never change an answer about brackets, and all these rules also hold with extents.
10. If I replace a token by one of the same kind, every partner stays.
11. A program that gives no extents needs no change for them and gets the same answers. They add at
    most a tenth to its time and memory. The one limit is that a program that gives the sequence a
    trait of its own may have to name one more type parameter.
12. A stretch moves one bracket. All the other tokens stay in their order, and every token keeps its
    kind, value and extent.
13. A stretch takes logarithmic time, however large the pair or its sibling is.
14. A walk stops at the first visit that fails, and passes that failure on, with extents and
    without.

## Other rules
- An opener that's never closed adds to the depth, and encloses nothing.
- A range that holds an unmatched bracket isn't balanced, and can't be wrapped. So a selection can
  grow to a range that can't be wrapped.
- Any closer pairs with any opener.
- An unmatched bracket is an item like any plain token, so the tokens after an unclosed opener are
  its siblings, though they're deeper.
- Either bracket of a pair stands for the whole pair when asking for a sibling.
- An empty span is balanced, can be wrapped, and stays empty under `grow`.
- A cursor that touches a pair from outside isn't in it, so `expand` goes to the pair around both.
- A refused `wrap` drops its two values.
- Either bracket of a pair stretches it, forward over its next sibling or backward over its previous
  one. A sibling that's a pair is taken in whole, and one of zero width counts like any other.
- A stretch changes nothing, and says so without a panic, if the token has no partner, or the pair
  has no sibling on that side, or that sibling is an unmatched bracket. So a pair never stretches
  out of the pair around it, and no bracket's partner changes.
- An extent has no negative number. Without a break its tail is its width, and otherwise its breaks
  plus its tail are at most its width. Any other panics, as does a total width past 2^48.
- Offsets, lines and columns count from 0, and a break belongs to the line that it ends. A negative
  one panics, and so does a range that runs backward, even if it's all past the end.
- A lookup never finds a token of zero width, and finds none at or past the end of the text. A
  column past the end of its line finds the token that holds that line's break.
- A selection's span runs from the first token with selected text to the last, and an offset past
  the end counts as the end. An empty selection gives the empty span at the first gap with its
  offset, or else the token that it's inside.
- A screen's span has each token with text on its lines, and each of zero width that stands on one.
  If there are none, it's the empty span at the end of the sequence.
