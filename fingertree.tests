import ./levels { Level }
import ./rows { min_width, width }
import ./runs { Run }
import ./tests/helpers { Spelling, counting, expect_holds, levels_of, size_with_levels, spelling }
import ./tests/shapes { Side, grown }

test "pushes at both ends are summarized in order" {
  var tree = FingerTree<Spelling>(), expected = List<u8>()
  expect tree.summary(spelling).is_empty()
  for n in 0..100 {
    tree = tree.push_front(u8(n), spelling).push_back(u8(n + 100), spelling)
    expected = [u8(n)] + expected + [u8(n + 100)]
    expect tree.summary(spelling) == expected
  }
}

// The sizes on either side of those at which a tree gains a level.
fn turning_sizes() -> List<Int> {
  var sizes = List<Int>()
  for levels in 1..=3 {
    sizes.append([size_with_levels(levels) - 1, size_with_levels(levels)])
  }

  sizes
}

test "a tree of a list has its items and its summary" {
  for size in List.filled_by(130, size => size) + turning_sizes() {
    items = counting(size)
    tree = FingerTree.of(items, spelling)
    expect tree.to_list() == items and tree.summary(spelling) == items
  }
}

test "a walk can stop early, and leaves the tree as it was" {
  tree = FingerTree.of(counting(50), spelling)
  var walk = tree.iter()
  expect walk.next() == 0 and walk.next() == 1
  expect tree.iter().count() == 50
}

// If the layout changes, this says that the other tests no longer go as deep as they mean to.
test "the tests' sizes reach the lower levels" {
  (levels, side) = (each(1..=3), each(Side.all))
  items = counting(size_with_levels(levels))
  expect levels_of(grown(items, side, spelling), spelling) == levels
  expect levels_of(grown(items[1..], side, spelling), spelling) == levels - 1
}

test "popping the front returns the items in order, and then none" {
  items = counting(each(130, 2 * size_with_levels(2)))
  var tree = grown(items, each(Side.all), spelling)
  for at, expected in items {
    (item, rest) = try tree.pop_front(spelling)
    expect item == expected
    expect_holds(rest, items[at + 1..])
    tree = rest
  }

  expect tree.pop_front(spelling) is none
}

test "popping the back returns the items in reverse, and then none" {
  items = counting(each(130, 2 * size_with_levels(2)))
  var tree = grown(items, each(Side.all), spelling)
  for at, expected in reverse items {
    (item, rest) = try tree.pop_back(spelling)
    expect item == expected
    expect_holds(rest, items[..at])
    tree = rest
  }

  expect tree.pop_back(spelling) is none
}

test "concatenation keeps the order, for trees of all small sizes and either lean" {
  (left_side, right_side) = (each(Side.all), each(Side.all))
  items = counting(80)
  rights = List.filled_by(41, size => grown(items[40..40 + size], right_side, spelling))
  for left_size in 0..=40 {
    left = grown(items[40 - left_size..40], left_side, spelling)
    for right_size, right in rights {
      expect_holds(left.concat(right, spelling), items[40 - left_size..40 + right_size])
    }
  }
}

test "concatenation keeps the order, for trees of any two depths and either lean" {
  (left_side, right_side) = (each(Side.all), each(Side.all))
  sizes = [1, width] + turning_sizes()
  rights = sizes.map(size => grown(counting(size), right_side, spelling))
  for left_size in sizes {
    left = grown(counting(left_size), left_side, spelling)
    for at, right in rights {
      expect_holds(left.concat(right, spelling), counting(left_size) + counting(sizes[at]))
    }
  }
}

test "a tree can be concatenated with itself" {
  var tree = FingerTree.of(counting(3), spelling), items = counting(3)
  for _ in 0..10 {
    tree = tree.concat(tree, spelling)
    items = items + items
    expect_holds(tree, items)
  }
}

fn expect_splits_at(tree: FingerTree<Spelling>, items: [u8], at: Int) {
  (left, right) = tree.split(spelling, prefix => {
    expect items.starts_with(prefix)
    prefix.size > at
  })

  expect_holds(left, items[..at])
  expect_holds(right, items[at..])
  expect_holds(left.concat(right, spelling), items)
}

test "a split at any place has the right halves, which concatenate to the original" {
  items = counting(each(List.filled_by(12, i => i * 11) + [size_with_levels(2)]))
  tree = grown(items, each(Side.all), spelling)
  for at in 0..=items.size { expect_splits_at(tree, items, at) }
}

test "a split that goes down three levels has the right halves" {
  items = counting(size_with_levels(3))
  tree = grown(items, each(Side.all), spelling)
  for at in 0..items.size by 499 { expect_splits_at(tree, items, at) }
}

test "the test is only asked about prefixes" {
  items = counting(130)
  tree = grown(items, each(Side.all), spelling)
  for wanted in items {
    (left, _) = tree.split(spelling, prefix => {
      expect items.starts_with(prefix)
      prefix.has(wanted)
    })

    expect_holds(left, items[..wanted])
  }
}

test "a test that's always true leaves all on the right, and one that's never true on the left" {
  items = counting(each(0, 1, 2, 40))
  always = each(true, false)
  (left, right) = FingerTree.of(items, spelling).split(spelling, _ => always)
  expect_holds(if always { right } else { left }, items)
  expect_holds(if always { left } else { right }, [])
}

test "a test that answers at random loses no item" (size: u8, answers: List<Bool>) {
  items = counting(size)
  var script = answers + [true, false]  // The last two get past the checks of the tree's ends.
  (left, right) = FingerTree.of(items, spelling).split(spelling, _ => script.pop() else false)
  expect_holds(left.concat(right, spelling), items)
}

// A polynomial hash, whose summary is the hash and the base to the power of the size.
data Hashing { base: u64 }

Hashing is Measure {
  Item = u8
  Summary = (u64, u64)

  fn identity(self) -> (u64, u64) { (0, 1) }
  fn of(self, item: u8) -> (u64, u64) { (item, @base) }
  fn combine(self, left: (u64, u64), right: (u64, u64)) -> (u64, u64) {
    (left.0 *% right.1 +% right.0, left.1 *% right.1)
  }
}

test "a measure can have settings of its own" (base: u64, first: List<u8>, second: List<u8>) {
  hashing = Hashing { base }
  tree = FingerTree.of(first, hashing).concat(FingerTree.of(second, hashing), hashing)
  var hash: u64 = 0
  for item in first + second { hash = hash *% base +% u64(item) }
  expect tree.summary(hashing).0 == hash
}

// The sizes of all the rows below a run.
fn row_sizes(run: Run<Spelling>) -> List<Int> {
  var sizes = List<Int>()
  if run.row.is_leaf() { return sizes }
  for at in run.start..run.end {
    child = Run.of(run.row.child(at), [])
    sizes.append([child.size()] + row_sizes(child))
  }

  sizes
}

test "taking items out of the middle leaves every row at least half full" {
  var items = counting(900)
  var tree = FingerTree.of(items, spelling)
  stride = each(0, 1, 37)
  while items.size > 2 {
    at = 1 + (300 + items.size * stride) % (items.size - 2)
    (left, right) = tree.split(spelling, prefix => prefix.size > at)
    tree = left.concat((try right.pop_front(spelling)).1, spelling)
    items.remove(at)
    if items.size % 20 != 0 { continue }

    expect_holds(tree, items)
    var level = Level.of(copy tree.top.middle, spelling)
    while not level.is_empty() {
      for run in [level.front, level.back].filter_map(digit => digit) {
        expect row_sizes(run).all(size => size >= min_width)
      }

      level = Level.of(level.middle, spelling)
    }
  }
}
