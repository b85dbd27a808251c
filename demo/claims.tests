expect joined_length(["one ", "two "], ["three"]) == 13

test words_before {
  ["ab", "", "c"], 1 => []
  ["ab", "", "c"], 2 => ["ab", ""]
  ["ab", "", "c"], 9 => ["ab", "", "c"]
}

expect word_around(["one ", "", "two"], 4) == (4, "two")
expect word_around(["one ", "", "two"], 7) is none

expect word_from_end(["one ", "", "two"], 3) == (3, "one ")
expect word_from_end(["one ", "", "two"], 7) is none

expect hash_after_rejoining([1, 2, 3], Hashing { base: 10 }, [true, false]) == 123
