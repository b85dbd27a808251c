# Builds and releases programs that import the package. The scripts in test/ and slow/ start in the
# project's top, and source this file.

set -e
package=$PWD
work=$(mktemp -d)
trap 'rm -rf "$work"' EXIT

# An importer's machine has none of this project's proofs in its cache.
export STET_CACHE="$work/cache"

# ships NAME ANSWER takes a program on standard input. It has to build, prove and release, and both
# builds have to print ANSWER.
ships() (
  name=$1 answer=$2
  build_importer
  prints_answer tmp/main
  passes stet prove
  passes stet release
  prints_answer out/main
)

# is_refused NAME takes a program in the same way. It has to build, but its release has to fail on
# one of the package's claims.
is_refused() (
  name=$1
  build_importer
  if output=$(stet release 2>&1); then fail "it was released"; fi
  echo "$output" | grep -q 'deps/local.fingertree/.*: not proved' || fail "it failed in another way"
)

# Builds the program in a new tool that adds the package as README.md says, and stays in its folder.
build_importer() {
  passes stet new "$work/$name" tool empty
  cd "$work/$name"
  cat > src/main.stet
  passes stet add "$package" local/fingertree
  passes stet build
}

# line N TEXT
line() { echo "$2" | sed -n "$1p"; }

passes() {
  output=$("$@" 2>&1) || fail "\`$*\` failed"
}

prints_answer() {
  passes "$1"
  [ "$output" = "$answer" ] || fail "$1 should have printed \"$answer\""
}

fail() {
  printf '%s: %s\n%s\n' "$name" "$1" "$output" >&2
  exit 1
}
