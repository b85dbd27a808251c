# What the release_*.sh scripts share. They start in the project's top, and source this file.

set -e
package=$PWD
work=$(mktemp -d)
trap 'rm -rf "$work"' EXIT

# An importer's machine has none of this project's proofs in its cache.
export STET_CACHE="$work/cache"

# ships NAME ANSWER takes a program on standard input, and puts it in a new tool that adds the
# package as README.md says. It has to build, prove and release, and both builds have to print
# ANSWER.
ships() (
  name=$1 answer=$2
  passes stet new "$work/$name" tool empty
  cd "$work/$name"
  cat > src/main.stet
  passes stet add "$package" local/fingertree
  passes stet build
  prints_answer tmp/main
  passes stet prove
  passes stet release
  prints_answer out/main
)

passes() {
  output=$("$@" 2>&1) || fail "\`$*\` failed"
}

prints_answer() {
  passes "$1"
  [ "$output" = "$answer" ] || fail "$1 should have printed \"$answer\""
}

fail() {
  printf '%s: %s\n%s\n' "$name" "$1" "$output" >&2
  exit 1
}
