# For scripts that use the package as a user does. Source it from the package's top.

package=$PWD
projects=$(mktemp -d)
trap 'rm -rf "$projects"' EXIT

# A function whose claim is about other code. Any claim makes a release prove some of the package's.
margin='fn margin(width: Size) -> Size {
  claim result <= width

  width / 8
}'

fail() {
  echo "$1" >&2
  exit 1
}

# example NAME: prints the code that follows <!-- example: NAME --> in one of the package's pages.
example() {
  awk -v marker="<!-- example: $1 -->" '
    $0 == marker { found++; on = 1; getline; next }
    /^```$/ { on = 0 }
    on
    END { exit found != 1 }
  ' "$package"/*.md || fail "there isn't exactly one example named $1"
}

# new_project NAME: enters a new project, whose program is on standard input.
new_project() {
  mkdir "$projects/$1"
  cd "$projects/$1"
  stet new . tool empty < /dev/null > /dev/null
  cat > src/main.stet
}

# release NAME: does the same, adds the package, and releases the program.
release() {
  echo "Releasing $1"
  new_project "$1"
  stet add "$package" local/nesting
  stet release
}

# prints LINES [INPUT]: checks the released program's output, and that of `stet run`. LINES has a
# | between each line and the next.
prints() {
  for program in out/main "stet run"; do
    output=$(echo "${2-}" | $program) || fail "$program failed"
    [ "$output" = "$(echo "$1" | tr '|' '\n')" ] || fail "$program printed $output, and not $1"
  done
}
