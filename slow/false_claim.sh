#!/bin/sh
# Checks that a false claim stops a release, whether or not the running code asks its question. Run
# it from the package's top. Stet searches for over a minute before it gives up.
set -eu
. test/helpers/project.sh

new_project closer <<'END'
fn main() {}
END
stet add "$package" local/nesting

for line in "" "  _ = code.kind(0)"; do
  cat > src/main.stet <<END
import local/nesting { Sequence }

fn open(edit code: Sequence<Text>) {
  claim code.size() > 0 and code.kind(0) == :closer

  code.insert(0, :opener, "(")
}

fn main() {
  var code = Sequence<Text>.new()
  open(edit code)
  Console.print("{code.size()}")
$line
}
END
  if stet release > logged 2>&1; then fail "a false claim was released"; fi
  [ ! -e out/main ] || fail "a false claim's program was built"
  grep -q '^release: FAILED: the claim at src/main.stet:4 ' logged || fail "it said $(cat logged)"
  if grep -q "wasn't run" logged; then fail "the prover didn't try the false claim"; fi
done
