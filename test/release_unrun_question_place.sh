#!/bin/sh
# Releases a program whose claim asks about the text, though its running code doesn't.
set -eu
. test/helpers/project.sh

release extent_and_place <<'END'
import local/nesting { Extent, Measured, MeasuredSequence }

fn word() -> MeasuredSequence<Text> {
  claim result.size() == 1 and result.extent(0).width == 3 and result.place(1).offset == 3

  var code = MeasuredSequence<Text>.new()
  code.insert(0, :plain, Measured { value: "abc", extent: Extent.unbroken(3) })
  code
}

fn main() { Console.print("{word().size()}") }
END
prints 1
