#!/bin/sh
# Times stretches in an optimized build. A script in Stet is built for development, and that's ten
# times as slow, so it would miss the limit whenever the other scripts keep the machine busy.
set -eu

folder=$(mktemp -d)
trap 'rm -rf "$folder"' EXIT
stet build test/optimized/stretch.stet -o "$folder/stretch"
"$folder/stretch"
