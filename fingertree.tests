import ./tests/helpers { Spelling, spelling }

test "pushes at both ends are summarized in order" {
  var tree = FingerTree<Spelling>(), expected = List<u8>()
  expect tree.summary(spelling).is_empty()
  for n in 0..100 {
    tree = tree.push_front(u8(n), spelling).push_back(u8(n + 100), spelling)
    expected = [u8(n)] + expected + [u8(n + 100)]
    expect tree.summary(spelling) == expected
  }
}
