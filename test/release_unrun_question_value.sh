#!/bin/sh
# Releases a program whose claim asks for a value and a depth, though its running code doesn't.
set -eu
. test/helpers/project.sh

release value_and_depth <<'END'
import local/nesting { Sequence }

fn opened() -> Sequence<Text> {
  claim result.size() == 1 and result.value(0) == "(" and result.depth(1) == 1

  var code = Sequence<Text>.new()
  code.insert(0, :opener, "(")
  code
}

fn main() { Console.print("{opened().size()}") }
END
prints 1
