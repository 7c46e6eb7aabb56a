#!/bin/sh
# Checks how the sequence's second type parameter looks to a program that gives no extents.
set -eu
. test/helpers/project.sh

new_project plain <<'END'
import local/nesting { Sequence, Token }

type Document { code: Sequence<Int> = Sequence() }

// A line is the one place that has to name the parameter, as README.md says.
trait Counted { tally(self) -> Int }
Sequence<T, M> is Counted { fn tally(self) -> Int { @size() } }

fn load<T: Owned>(take value: T) -> Sequence<T> { Sequence.of([Token { kind: :plain, value }]) }

fn main() {
  var code = load(7)
  copies = [code.tokens(code.whole())].map(Sequence.of)
  Token { kind, value } = code.remove(0)
  Console.print("{copies[0].tally()} {Document {}.code.size()} {kind} {value}")
}
END
stet add "$package" local/nesting
output=$(stet run)
[ "$output" = "1 0 plain 7" ] || fail "it printed $output"

echo 'pub fn line_of(code: Sequence<Int>) -> Int { code.place(0).line }' >> src/main.stet
if stet check > checked 2>&1; then fail "a sequence that has no extents gave a place"; fi
grep -q 'Only a `MeasuredSequence` knows' checked || fail "the error was $(cat checked)"
