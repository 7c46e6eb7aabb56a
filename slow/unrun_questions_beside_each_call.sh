#!/bin/sh
# Proves claims that ask every question, whatever the program runs. Whether they can be proved
# depends on which of our functions its code reaches, as "Inline helper" in INTERNALS.md says. If
# some mix of calls reaches a helper and not its caller, then so does one of them alone. So this
# tries each call alone, on each kind of sequence. Run it from the package's top. It takes several
# minutes.
set -eu
. test/helpers/project.sh
. test/helpers/questions.sh
. test/helpers/values.sh

shared_calls='Code.new()
Code.of(tokens)
code.insert(at, :plain, tokens[0].value)
code.insert_all(at, tokens)
code.remove(at)
code.remove_all(span)
code.replace(at, :plain, tokens[0].value)
code.wrap(span, tokens[0].value, tokens[1].value)
code.stretch(at, :forward)
code.size()
code.whole()
code.kind(at)
code.value(at)
code.each(span, (_, _, _) => {})
code.tokens(span)
code.partner(at)
code.depth(at)
code.enclosing(at)
code.item(at)
code.next_sibling(at)
code.previous_sibling(at)
code.unmatched(span)
code.unmatched_count()
code.is_balanced(span)
code.grow(span)
code.expand(span)'

measured_calls='code.extent(at)
code.total_width()
code.place(at)
code.token_at_offset(at)
code.token_at(at, at)
code.span_of_offsets(at, at)
code.span_of_lines(at, at)'

new_project questions <<'END'
fn main() {}
END
stet add "$package" local/nesting

# try_each TYPE CALLS: proves the claims beside each line of CALLS, and notes those that fail.
try_each() {
  echo "$2" | while read -r call; do
    cat > src/main.stet <<END
import local/nesting { Span, Token }

pub type Value = Text
pub type Code = $1

$(questions)

pub fn run(edit code: Code, at: Int, span: Span, tokens: List<Token<$3>>) {
  _ = (code.size(), at, span, tokens.size)
  _ = $call
}

fn main() {}
END
    echo "Proving beside $call, for a $1"
    stet prove --thorough < /dev/null || echo "$1: $call" >> refused
  done
}

try_each 'nesting.Sequence<Value>' "$shared_calls" Value
try_each 'nesting.MeasuredSequence<Value>' "$shared_calls
$measured_calls" 'nesting.Measured<Value>'
[ ! -e refused ] || fail "claims were refused beside these calls:
$(cat refused)"

# check NAME LINES VALUES: releases the claims beside an insert, under those `must` lines.
check() {
  release "$1" <<END
$2

import local/nesting

$(echo "$3" | sed '1s/^/pub /')

pub $margin

$(questions)

fn main() {
  var code = nesting.Sequence<Value>.new()
  code.insert(0, :plain, value())
  Console.print("{code.size()}")
}
END
  prints 1
}

check strict_numbers "$strict" "$numbers"
check strict_shared "$strict" "$shared"
check strict_nested "$strict" "$nested"
check strict_stored "$strict" "$stored"
