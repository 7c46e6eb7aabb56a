# nesting
A token sequence for structured editors. Insert and remove tokens, marking each as an opener, a
closer or plain, and then ask for a bracket's partner, the pair around the cursor or a balanced
selection. Each answer takes logarithmic time, even while the brackets are unbalanced.

Add it to a Stet program with `stet add PATH/TO/THIS/FOLDER local/nesting`, and then:

```stet
import local/nesting { Sequence, Span }

fn main() {
  // Each token keeps a value of your own type. Here that's its text.
  var code = Sequence<Text>.new()
  code.insert(0, :opener, "(")
  code.insert(1, :plain, "x")
  Console.print("{code.unmatched(code.whole())}")  // [0]

  code.insert(2, :closer, ")")
  if code.partner(0) is some(at) { Console.print("{at}") }  // 2

  selection = code.grow(Span { start: 1, end: 3 })  // "x)" grows to "(x)".
  code.wrap(selection, "[", "]")  // This fails unless the span is balanced.
  Console.print(code.tokens(code.whole()).map(token => token.value).join(""))  // [(x)]
}
```
demo/main.stet is a longer example, which underlines what each call finds.

## The calls
Token `i` lies between gap `i` and gap `i + 1`, so a cursor is a gap, and a `Span` runs from one gap
to another. A position outside the sequence panics, as it does with a List.

| Call | What it does |
|-|-|
| `Sequence<T>.new()`, `Sequence.of(tokens)` | Makes a sequence that's empty, or has a list of `Token { kind, value }`. |
| `insert(gap, kind, value)`, `insert_all(gap, tokens)` | Inserts tokens. |
| `remove(at)`, `remove_all(span)` | Removes tokens, and returns them. |
| `wrap(span, opener, closer)` | Puts a new pair around a balanced span, or fails with `Unbalanced`. |
| `size()`, `whole()`, `kind(at)`, `value(at)` | Reads the size, the span of all the tokens, or one token. |
| `each(span, visit)`, `tokens(span)` | Visits or copies the tokens in a span. |
| `partner(at)` | Finds a bracket's partner, if it has one. |
| `depth(gap)` | Counts the openers that are open there, including any that are never closed. |
| `enclosing(gap)` | Finds the innermost `Pair` around a gap. Its `inside()` and `outside()` are spans. |
| `item(at)` | Returns a matched bracket's whole pair, or any other token by itself. |
| `next_sibling(at)`, `previous_sibling(at)` | Returns the item beside that one, inside the same pair. |
| `unmatched(span)`, `unmatched_count()` | Lists or counts the closers with nothing open and the openers that are never closed. |
| `is_balanced(span)` | Says whether each bracket in a span has its partner there too. |
| `grow(selection)` | Returns the smallest span that holds the selection and separates no pair. |
| `expand(selection)` | Takes the next step outward: `grow`, the inside of the pair around it, that pair, and then everything. |

Any closer pairs with any opener. To flag `(` with `]`, compare the two tokens' values.

## Speed
The tokens are in a B-tree, whose every node records the net change and the lowest depth of the
tokens below it, so a search skips each node that can't hold its answer. A call on many tokens also
takes time for each one, and `unmatched` takes logarithmic time for each bracket that it lists.

bench/main.stet measured these at random positions, in a nest where partners are on average half the
sequence apart:

| Tokens | `partner` | `grow` | `insert`, `partner` and `remove` together |
|-:|-:|-:|-:|
| 10,000 | 0.4 µs | 1.0 µs | 0.7 µs |
| 1,000,000 | 0.7 µs | 2.8 µs | 2.4 µs |
| 30,000,000 | 2.7 µs | 6.5 µs | 5.4 µs |

## What's proved
rules.stet defines the left-to-right scan with a stack. These hold after any edits, for every call
that returns:
- Inserting or removing changes just the tokens that were named, and `kind` and `value` read the
  right token.
- `partner`, `depth`, `enclosing`, `item` and `is_balanced` agree with the scan.
- `unmatched` lists exactly the span's brackets that have no partner, in order.
- `grow` returns the smallest span that holds the selection and separates no pair.
- `wrap` succeeds exactly when the span is balanced. The two new brackets are then partners, and no
  other bracket's partner changes. If it fails, nothing changes.

The proofs are checked for sequences of Int. No code looks inside a token's value.

## What's only tested
- The siblings, `expand` and `unmatched_count` are compared with a plain model, on every sequence of
  up to seven tokens and on long ones as they're edited. `each` and `tokens` have example tests.
- That a call with valid positions returns, and doesn't panic. Positions and the tree's own
  assumptions are checked at run time.
- The logarithmic time. Tests check that the tree stays balanced, and test/million.stet types into a
  nest that's a million pairs deep, with a time limit.
