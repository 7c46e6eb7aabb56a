#!/bin/sh
# Releases a program whose claim asks about balance, though its running code doesn't.
set -eu
. test/helpers/project.sh

release balance <<'END'
import local/nesting { Sequence }

fn seven() -> Sequence<Int> {
  claim result.is_balanced(result.whole())

  var code = Sequence<Int>.new()
  code.insert(0, :plain, 7)
  code
}

fn main() { Console.print("{seven().size()}") }
END
prints 1
