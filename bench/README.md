# Speed
The tokens are in a B-tree, whose every branch records the size and the lowest depth of each child,
so a search skips each node that can't hold its answer. Nodes are searched with vector instructions.
A call on many tokens also takes time for each one, and `unmatched` takes logarithmic time for each
bracket that it lists.

`insert` also leaves a cursor after its token. Typing there, backspacing over what was typed, and
asking for the `depth`, the `enclosing` pair or the last token's `partner` seldom touch the tree.
Moving the cursor is most of the cost of a lone `insert`. `replace` leaves one too, so lengthening
the same word again doesn't touch the tree, and `stretch` leaves one after the bracket that it
moved. The other edits don't place one. A million stretches in a row take 0.3 s, or 0.6 s with
extents.

bench/session.stet loads 2 million tokens and gives them 3 million keystrokes, with the queries that
an editor makes. That takes 0.6 s and 46 MB, of which the Int values are 32 MB. Without AVX-512 it
takes about a sixth longer.

With `--extents` it runs that session on a MeasuredSequence. After each keystroke it also asks for
the cursor's `place`, and finds the token there both by its offset and by its line and column.
**That takes 2 to 3 s and 148 MB.** The session ends with nearly 4 million tokens, whose extents are
95 MB of that, at 24 bytes each. A lookup takes about 0.2 µs, since each branch also records its
children's extents.

A Sequence that has no extents is built without that code.

bench/main.stet measured these at random positions, in a nest where partners are on average half the
sequence apart:

| Tokens | `partner` | `grow` | `insert`, `partner` and `remove` together |
|-:|-:|-:|-:|
| 10,000 | 0.12 µs | 0.15 µs | 0.2 µs |
| 1,000,000 | 0.17 µs | 0.26 µs | 0.5 µs |
| 30,000,000 | 0.85 µs | 1.1 µs | 1.7 µs |

bench/unusual.stet times other uses, such as tiny sequences. Even an empty one takes about 1 KB, and
the first `insert` adds about 4 KB.
