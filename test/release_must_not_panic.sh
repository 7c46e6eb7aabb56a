#!/bin/sh
# Releases programs that say `must not panic`.
set -eu
. test/helpers/project.sh

release partner <<'END'
must not panic

import local/nesting { Sequence, Token }

fn main() {
  code = Sequence.of([Token { kind: :opener, value: 1 }, Token { kind: :closer, value: 2 }])
  if code.size() > 0 { Console.print("{code.partner(0) else -1}") }
}
END
prints 1

release insert <<'END'
must not panic

import local/nesting { Sequence }

fn main() {
  var code = Sequence<Int>.new()
  code.insert(0, :plain, 7)
  Console.print("{code.size()}")
}
END
prints 1
