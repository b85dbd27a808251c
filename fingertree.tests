import ./tests/helpers { Spelling, spelling }

test "pushes at both ends are summarized in order" {
  var tree = FingerTree<Spelling>(), expected = List<u8>()
  expect tree.summary(spelling).is_empty()
  for n in 0..100 {
    tree = tree.push_front(u8(n), spelling).push_back(u8(n + 100), spelling)
    expected = [u8(n)] + expected + [u8(n + 100)]
    expect tree.summary(spelling) == expected
  }
}

// The items 0, 1, 2 and so on.
fn counting(size: Int) -> List<u8> { List.filled_by(size, i => u8(i)) }

test "a tree of a list has its items and its summary" {
  items = counting(each(0..130))
  tree = FingerTree.of(items, spelling)
  expect tree.to_list() == items and tree.summary(spelling) == items
}

test "a walk can stop early, and leaves the tree as it was" {
  tree = FingerTree.of(counting(50), spelling)
  var walk = tree.iter()
  expect walk.next() == 0 and walk.next() == 1
  expect tree.iter().count() == 50
}
