#!/bin/sh
# Some files have to use every public call, since generic code is only proved and built where it's
# used. This tells whoever adds a call which of them still lack it.
set -eu

# public PARAMETERS: names the public calls whose parameters start like that.
public() {
  sed -nE "s/^pub (inline )?fn Sequence\.([a-z_]+)(<.*>)?\($1.*/\2/p" nesting.stet sequence/*.stet
}

calls=$(public '')

# A claim can't ask `each`, which has no answer.
questions=$(public self | grep -vx each)

# uses FILE NAMES WHY: complains of each name that the file doesn't call on a sequence.
status=0
uses() {
  for name in $2; do
    if ! grep -Eq "([Cc]ode|[Ss]equence(<[^(]*>)?)\.$name\(" "$1"; then
      echo "$1 doesn't call $name. It has to, $3." >&2
      status=1
    fi
  done
}

uses proved.stet "$calls" "so that the call is proved with extents and without"
uses test/release_no_claims_any_type.sh "$calls" "so that it's released for each type of value"
uses slow/every_call.sh "$calls" "so that it's released under each must line"
uses slow/unrun_questions_beside_each_call.sh "$calls" "so that claims are tried beside it alone"
uses test/helpers/questions.sh "$questions" "so that a claim which asks it is tried"
exit $status
