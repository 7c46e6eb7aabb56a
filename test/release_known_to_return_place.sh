#!/bin/sh
# Releases a claim that `place` returns, which the prover has to show through a recursion.
set -eu
. test/helpers/project.sh

release place <<'END'
import local/nesting { MeasuredSequence }

pub proof fn has_place(code: MeasuredSequence<Text>, gap: Size) {
  require gap <= code.size()
  claim code.place(gap) returns _
}

fn main() { Console.print("{MeasuredSequence<Text>.new().place(0).offset}") }
END
prints 0
