#!/bin/sh
# Releases programs whose claims ask questions that their running code doesn't.
set -eu
. test/helpers/project.sh

# opening KIND [LINE]: a program that claims that an inserted opener is of that kind, and runs LINE.
opening() {
  cat <<END
import local/nesting { Sequence }

fn open(edit code: Sequence<Text>) {
  claim code.size() > 0 and code.kind(0) == $1

  code.insert(0, :opener, "(")
}

fn main() {
  var code = Sequence<Text>.new()
  open(edit code)
  Console.print("{code.size()}")
${2-}
}
END
}

release kind <<END
$(opening :opener)
END
prints 1

for line in "" "  _ = code.kind(0)"; do
  rm -rf out
  opening :closer "$line" > src/main.stet
  if stet release > logged 2>&1; then fail "a false claim was released"; fi
  [ ! -e out/main ] || fail "a false claim's program was built"
  grep -q '^release: FAILED: the claim at src/main.stet:4 ' logged || fail "it said $(cat logged)"
  if grep -q "wasn't run" logged; then fail "the prover didn't try the false claim"; fi
done

release partner <<'END'
import local/nesting { Sequence }

fn wrap_all(edit code: Sequence<Text>) -> Bool {
  claim if result { code.size() > 0 and code.partner(0) is not none }

  _ = code.wrap(code.whole(), "(", ")") catch _ { return false }
  true
}

fn main() {
  var code = Sequence<Text>.new()
  is_wrapped = wrap_all(edit code)
  Console.print("{is_wrapped} {code.size()}")
}
END
prints "true 2"

release value_and_depth <<'END'
import local/nesting { Sequence }

fn opened() -> Sequence<Text> {
  claim result.size() == 1 and result.value(0) == "(" and result.depth(1) == 1

  var code = Sequence<Text>.new()
  code.insert(0, :opener, "(")
  code
}

fn main() { Console.print("{opened().size()}") }
END
prints 1

release balance <<'END'
import local/nesting { Sequence }

fn seven() -> Sequence<Int> {
  claim result.is_balanced(result.whole())

  var code = Sequence<Int>.new()
  code.insert(0, :plain, 7)
  code
}

fn main() { Console.print("{seven().size()}") }
END
prints 1
