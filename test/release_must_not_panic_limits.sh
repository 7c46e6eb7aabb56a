#!/bin/sh
# Releases RELEASING.md's example of testing the limits under `must not panic`.
set -eu
. test/helpers/project.sh

release limits <<END
$(example limits)
END
prints "2 6"
