#!/bin/sh
# Releases a program whose claim asks for a partner, though its running code doesn't.
set -eu
. test/helpers/project.sh

release partner <<'END'
import local/nesting { Sequence }

fn wrap_all(edit code: Sequence<Text>) -> Bool {
  claim if result { code.size() > 0 and code.partner(0) is not none }

  _ = code.wrap(code.whole(), "(", ")") catch _ { return false }
  true
}

fn main() {
  var code = Sequence<Text>.new()
  is_wrapped = wrap_all(edit code)
  Console.print("{is_wrapped} {code.size()}")
}
END
prints "true 2"
