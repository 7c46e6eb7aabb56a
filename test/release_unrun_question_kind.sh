#!/bin/sh
# Releases a program whose claim asks for a kind, though its running code doesn't.
set -eu
. test/helpers/project.sh

release kind <<'END'
import local/nesting { Sequence }

fn open(edit code: Sequence<Text>) {
  claim code.size() > 0 and code.kind(0) == :opener

  code.insert(0, :opener, "(")
}

fn main() {
  var code = Sequence<Text>.new()
  open(edit code)
  Console.print("{code.size()}")
}
END
prints 1
