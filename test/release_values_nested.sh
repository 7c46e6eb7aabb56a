#!/bin/sh
# Releases programs that have a claim, and whose tokens can hold a sequence of their own type.
set -eu
. test/helpers/project.sh

# check NAME TYPE WORD: TYPE declares Piece, and WORD makes one.
check() {
  release "$1" <<END
import local/nesting { Extent, Measured, MeasuredSequence }

$2

$margin

fn main() {
  var code = MeasuredSequence<Piece>.new()
  code.insert(0, :plain, Measured { value: $3, extent: Extent.unbroken(1) })
  Console.print("{margin(80)} {code.size()}")
}
END
  prints "10 1"
}

check variant 'type Piece = word(Text) | quoted(MeasuredSequence<Piece>)' ':word("x")'
check record 'data Piece { text: Text, inner: MeasuredSequence<Piece>? = none }' 'Piece { text: "x" }'
