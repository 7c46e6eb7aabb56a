# Notes

## Open questions
- **May every user's cut and paste be slower, so that rule 7 has no exception?** Here it may not. A
  program that has any claim, even about other code, or a `must` line over its use of the package,
  can't be released for a few types that hold a stored function, since Stet's prover can't follow a
  list of them. README.md gives the way around. Wrapping each value inside the package would spare
  users that, but costs 10 to 30% on a large cut or paste of numbers, since a list of records isn't
  reversed with vector instructions.
- **Should a refused `wrap` give back its two values?** Here it drops them, which matters if they
  can't be copied or have a cleanup. Such a caller can ask `is_balanced` first. Returning them in
  `Unbalanced` would make that type generic, for every caller.

## Rules that must always hold
1. An edit changes just the tokens that I named. None is lost, repeated or moved out of order.
2. Partners, depths and enclosing pairs are those of a left-to-right scan with a stack, after any
   edits and however unbalanced the tokens are.
3. A closer with nothing open is reported as unmatched, and so is an opener that's never closed.
   No other token is.
4. My selection grows to the smallest range that holds it and separates no pair.
5. Wrapping a balanced range never changes any other bracket's partner. Wrapping any other range is
   refused, and changes nothing.
6. A keystroke or a query takes logarithmic time, however far away its answer is and whatever edits
   came before.
7. I can release my program that imports the package, at the first try and with no extra option or
   step, whatever type its tokens' values have. It gives the same answers as when I run it. The
   first open question has the one known exception.

## Other rules
- An opener that's never closed adds to the depth, and encloses nothing.
- A range that holds an unmatched bracket isn't balanced, and can't be wrapped. So a selection can
  grow to a range that can't be wrapped.
- Any closer pairs with any opener.
- An unmatched bracket is an item like any plain token, so the tokens after an unclosed opener are
  its siblings, though they're deeper.
- Either bracket of a pair stands for the whole pair when asking for a sibling.
- An empty span is balanced, can be wrapped, and stays empty under `grow`.
- A cursor that touches a pair from outside isn't in it, so `expand` goes to the pair around both.
