import ./tests/helpers { Spelling, spelling }

test "a branch's summary combines its children's from left to right" {
  pair = branch(:two(leaf('a', spelling), leaf('b', spelling)), spelling)
  triple = branch(:three(leaf('c', spelling), leaf('d', spelling), leaf('e', spelling)), spelling)
  expect branch(:two(pair, triple), spelling).summary == "abcde".bytes
}

test "an empty group's summary is the identity" {
  expect Group<Spelling>.zero.summary(spelling).is_empty()
}
