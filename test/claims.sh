#!/bin/sh
# Releases programs whose claims ask questions that their running code doesn't.
set -eu
. test/helpers/project.sh

release kind <<'END'
import local/nesting { Sequence }

fn open(edit code: Sequence<Text>) {
  claim code.size() > 0 and code.kind(0) == :opener

  code.insert(0, :opener, "(")
}

fn main() {
  var code = Sequence<Text>.new()
  open(edit code)
  Console.print("{code.size()}")
}
END
prints 1

release value_and_depth <<'END'
import local/nesting { Sequence }

fn opened() -> Sequence<Text> {
  claim result.size() == 1 and result.value(0) == "(" and result.depth(1) == 1

  var code = Sequence<Text>.new()
  code.insert(0, :opener, "(")
  code
}

fn main() { Console.print("{opened().size()}") }
END
prints 1
