#!/bin/sh
# Releases programs that import the package, each in a new project, and runs them.
set -eu
. test/helpers/project.sh

release readme <<END
$(example brackets)
END
prints "[0]|2|[(x)]"

release readme_text <<END
$(example extents)
END
prints "9 1:3|0"

release numbers <<'END'
import local/nesting { Sequence }

fn main() {
  var code = Sequence<Int>.new()
  code.insert(0, :opener, 10)
  code.insert(1, :closer, 20)
  if code.partner(0) is some(at) { Console.print("{at}") }
}
END
prints 1

release million <<'END'
import local/nesting { Sequence }

const pairs = 1_000_000

fn print_partner(code: Sequence<Int>, at: Int) {
  Console.print(if code.partner(at) is some(other) { "{other}" } else { "none" })
}

fn main() {
  var code = Sequence<Int>.new()
  for at in 0..2 * pairs { code.insert(at, if at < pairs { :opener } else { :closer }, at) }
  print_partner(code, 0)
  code.remove(code.size() - 1)
  print_partner(code, 0)
  print_partner(code, 1)
  Console.print("{code.unmatched(code.whole())}")
}
END
prints "1999999|none|1999998|[0]"

release position <<'END'
import io
import local/nesting { Sequence, Token }

fn main() {
  code = Sequence.of([Token { kind: :opener, value: '(' }, Token { kind: :closer, value: ')' }])
  at = io.read_stdin().trim().to_int() else panic("the input is a number")
  Console.print("{code.partner(at) else -1}")
}
END
prints 1 0
prints 0 1
for program in out/main "stet run"; do
  if echo 2 | $program > printed 2> logged; then fail "$program accepted a position outside"; fi
  [ ! -s printed ] || fail "$program printed a partner for a position outside"
  grep -q '^stopped: Requires' logged || fail "$program didn't panic: $(cat logged)"
done
