#!/bin/sh
# Proves and releases demo/claims.stet in a project of its own, which only sees what the package
# exports.
. test/support/releases.sh

ships claims '7 1 4 3 123' <<END
$(sed 's|^import fingertree|import local/fingertree|' demo/claims.stet)

fn main() {
  length = joined_length(["one "], ["two"])
  words = words_before(["one ", "two"], 5)
  (start, _) = word_around(["one ", "two"], 5) else panic("the offset is in the words")
  (after, _) = word_from_end(["one ", "two"], 5) else panic("the offset is in the words")
  hash = hash_after_rejoining([1, 2, 3], Hashing { base: 10 }, [true, false])
  Console.print("{length} {words.size} {start} {after} {hash}")
}
END
