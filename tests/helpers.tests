// What the test files share.

import ../fingertree { FingerTree, Measure }
import ../levels { Level }
import ../rows

// The most entries that a row has.
pub const width = rows.width

// Its summary is the items themselves, so any summary that's stale or out of order shows.
pub data Spelling {}

pub const spelling = Spelling {}

pub Spelling is Measure {
  Item = u8
  Summary = List<u8>

  fn identity(self) -> List<u8> { [] }
  fn of(self, item: u8) -> List<u8> { [item] }
  fn combine(self, left: List<u8>, right: List<u8>) -> List<u8> { left + right }
}

pub fn expect_holds(tree: FingerTree<Spelling>, items: [u8]) {
  expect tree.to_list() == items and tree.summary(spelling) == items
  expect tree.first() == items.first() and tree.last() == items.last()
  expect tree.is_empty() == items.is_empty()
}

pub data Joining {}

pub const joining = Joining {}

pub Joining is Measure {
  Item = Text
  Summary = Text

  fn identity(self) -> Text { "" }
  fn of(self, item: Text) -> Text { item }
  fn combine(self, left: Text, right: Text) -> Text { left + right }
}

pub data ByCount<T: Owned + Copy> {}

pub const by_count = ByCount<Int> {}

pub ByCount<T: Owned + Copy> is Measure {
  Item = T
  Summary = Int

  fn identity(self) -> Int { 0 }
  fn of(self, _item: T) -> Int { 1 }
  fn combine(self, left: Int, right: Int) -> Int { left + right }
}

pub type Numbers = FingerTree<ByCount<Int>>

pub fn numbers_below(size: Int) -> Numbers { Numbers.of(List.filled_by(size, n => n), by_count) }

// The items 0, 1, 2 and so on. They repeat after a prime number, so that neighboring rows differ.
pub fn counting(size: Int) -> List<u8> { List.filled_by(size, i => u8(i % 251)) }

// How many levels the tree has below its top.
pub fn levels_of<M: Measure>(tree: FingerTree<M>, measure: M) -> Int {
  var middle = copy tree.top.middle, levels = 0
  while middle is not none {
    (middle, levels) = (Level.of(middle, measure).middle, levels + 1)
  }

  levels
}

// The fewest pushes at one end that give a tree this many levels below its top. They fill a leaf at
// the far end, and leave one entry on the near side of each level.
pub fn size_with_levels(levels: Int) -> Int {
  width + List.filled_by(levels + 1, level => width.pow(level)).sum()
}
