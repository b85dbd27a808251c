#!/bin/sh
# Proves demo/claims.stet in a project of its own, which only sees what the package exports. Run it
# from the project's top after changing a public claim.
set -e
package=$PWD
project=$(mktemp -d)
trap 'rm -r "$project"' EXIT
cd "$project"

cp "$package/package.stet" .
mkdir src
sed 's|^import fingertree|import local/fingertree|' "$package/demo/claims.stet" > src/main.stet
cat >> src/main.stet <<'END'

fn main() {
  Console.print("{joined_length(["one "], ["two"])} {words_before(["one ", "two"], 5).size}")
  Console.print("{hash_after_rejoining([1, 2, 3], Hashing { base: 10 }, [true, false])}")
}
END

stet add "$package" local/fingertree
stet prove --thorough
