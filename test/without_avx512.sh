#!/bin/sh
# Runs session.stet on the vector code that most users get, which a machine with AVX-512 would skip.
set -eu
folder=$(mktemp -d)
trap 'rm -rf "$folder"' EXIT

if [ "$(uname -m)" != x86_64 ]; then
  echo "only x86-64 has AVX-512 to leave out" > "$SKIP_FILE"
  exit 0
fi

stet build test/session.stet --no-avx512 -o "$folder/session"
"$folder/session"
