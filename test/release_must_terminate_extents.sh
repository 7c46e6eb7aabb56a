#!/bin/sh
# Releases README.md's example with extents under `must terminate`.
set -eu
. test/helpers/project.sh

release replace <<END
must terminate

$(example extents)
END
prints "9 1:3|0"
