#!/bin/sh
# Releases a claim about a call that the code never makes. The prover has to know that it returns.
set -eu
. test/helpers/project.sh

release jump <<'END'
import local/nesting { Sequence, Token }

// Pressing the key again jumps back.
fn jump(code: Sequence<Int>, at: Size) -> Size? {
  require at < code.size()
  claim if result is some(other) { code.partner(other) == at }

  code.partner(at)
}

fn main() {
  code = Sequence.of([Token { kind: :opener, value: 1 }, Token { kind: :closer, value: 2 }])
  Console.print("{jump(code, 0) else -1}")
}
END
prints 1
