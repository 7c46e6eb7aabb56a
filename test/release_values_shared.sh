#!/bin/sh
# Releases programs that have a claim, and whose tokens hold a value that tasks share.
set -eu
. test/helpers/project.sh

release symbols <<END
import local/nesting { Sequence }

shared type Symbol { count: Int = 0 }

$margin

fn main() {
  var code = Sequence<Symbol>.new()
  code.insert(0, :plain, Symbol {})
  Console.print("{margin(8)} {code.size()}")
}
END
prints "1 1"

release words <<END
import local/nesting { Extent, Measured, MeasuredSequence }

shared type Symbol { count: Int = 0 }
data Word { text: Text, symbol: Symbol? = none }

$margin

fn main() {
  var code = MeasuredSequence<Word>.new()
  code.insert(0, :plain, Measured { value: Word { text: "abc" }, extent: Extent.unbroken(3) })
  Console.print("{margin(8)} {code.place(1).offset}")
}
END
prints "1 3"
