#!/bin/sh
# Releases programs that say `must terminate`, and take tokens out.
set -eu
. test/helpers/project.sh

release remove <<'END'
must terminate

import local/nesting { Sequence }

fn main() {
  var code = Sequence<Int>.new()
  code.insert(0, :plain, 7)
  Console.print("{code.remove(0).value}")
}
END
prints 7

release stretch_and_cut <<'END'
must terminate

import local/nesting { Sequence, Span }

fn main() {
  var code = Sequence<Text>.new()
  code.insert(0, :opener, "(")
  code.insert(1, :plain, "a")
  code.insert(2, :closer, ")")
  code.insert(3, :plain, "b")
  _ = code.stretch(0, :forward)
  code.remove_all(Span { start: 1, end: 2 })
  Console.print(code.tokens(code.whole()).map(token => token.value).join(""))
}
END
prints "(b)"
