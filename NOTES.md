# Notes

## Open questions
- **Does an opener that's never closed add to the depth?** Here it does: the depth is the height of
  the scan's stack, so it never depends on what comes later. Such an opener isn't part of a pair, so
  it encloses nothing.
- **Is a range that holds an unmatched bracket balanced?** Here it isn't, even if it separates no
  pair. Wrapping `)` would give it a partner, so wrapping is refused. A selection can therefore grow
  to a range that can't be wrapped.
- **Are there several shapes of bracket?** The spec only marks openers and closers, so `(` pairs
  with `]`. A caller who cares can compare the two tokens' values.

## Rules that must always hold
1. An edit changes just the tokens that I named. None is lost, repeated or moved out of order.
2. Partners, depths and enclosing pairs are those of a left-to-right scan with a stack, after any
   edits and however unbalanced the tokens are.
3. A closer with nothing open is reported as unmatched, and so is an opener that's never closed.
   No other token is.
4. My selection grows to the smallest range that holds it and separates no pair.
5. Wrapping a balanced range never changes any other bracket's partner. Wrapping any other range is
   refused, and changes nothing.
6. A keystroke or a query takes logarithmic time, however far away its answer is and whatever edits
   came before.

## Other rules
- An unmatched bracket is an item like any plain token, so the tokens after an unclosed opener are
  its siblings, though they're deeper.
- Either bracket of a pair stands for the whole pair when asking for a sibling.
- An empty span is balanced, can be wrapped, and stays empty under `grow`.
- A cursor that touches a pair from outside isn't in it, so `expand` goes to the pair around both.
