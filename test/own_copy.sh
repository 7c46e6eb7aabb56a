#!/bin/sh
# Runs a program that keeps the package as a folder of its own. Stet then checks the package's
# claims against the program's closures, which it doesn't do after `stet add`.
set -eu
. test/helpers/project.sh

new_project outline <<'END'
import nesting { Sequence, Token }

fn main() {
  var code = Sequence.of([Token { kind: :plain, value: "x" }])
  code.wrap(code.whole(), "(", ")")
  code.wrap(code.whole(), "[", "]")
  code.each(code.whole(), (at, kind, _) => if kind == :opener {
    Console.print(code.tokens(code.item(at)).map(token => token.value).join(""))
  })
}
END

mkdir nesting
cp -R "$package"/*.stet "$package/buffer" "$package/lemmas" "$package/sequence" nesting
rm nesting/package.stet nesting/proved.stet
echo "folder nesting restricted" >> package.stet
output=$(stet run)
[ "$output" = "$(printf '[(x)]\n(x)')" ] || fail "it printed $output"
