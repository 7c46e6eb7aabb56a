#!/bin/sh
# Releases RELEASING.md's example of a claim about a sequence.
set -eu
. test/helpers/project.sh

release pair <<END
$(example claim)
END
prints 2
