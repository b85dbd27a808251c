// A sum of floats depends on how it's grouped, so a test may fall on either side of an item's edge.
// On one version, every call still has to go to the same side.

import fingertree { FingerTree, Measure }
import random
import ./helpers { size_with_levels, width }

data Line { number: Int, height: F64 }
data ByHeight {}

const by_height = ByHeight {}

ByHeight is Measure {
  Item = Line
  Summary = F64

  fn identity(self) -> F64 { 0.0 }
  fn of(self, line: Line) -> F64 { line.height }
  fn combine(self, left: F64, right: F64) -> F64 { left + right }
}

type Page = FingerTree<ByHeight>

// No page has this line.
const mark = Line { number: -1, height: 14.4 }

// Expects each call to go where a split does, and returns the line that starts the right half.
fn line_at(page: Page, top: F64) -> Line? {
  (left, right) = page.split(by_height, height => height > top)
  line = right.first()
  expect page.find(by_height, height => height > top)?.0 == line
  expect page.replace(mark, by_height, height => height > top)?.0 == line
  expect page.remove(by_height, height => height > top)?.0 == line

  var below = page.iter_from(by_height, height => height > top)
  var above = page.iter_back_from(by_height, height => height > top)
  expect below.next() == line and above.next() == left.last()

  // Half a line from any edge, rounding can't matter.
  longer = page.insert(mark, by_height, height => height > top)
  middle = left.summary(by_height) + mark.height / 2.0
  (before, after) = longer.split(by_height, height => height > middle)
  expect before.last() == left.last() and after.first() == mark
  line
}

test "the calls agree at each whole height of a thousand equal lines" {
  page = Page.of(List.filled_by(1000, number => Line { number, height: 14.4 }), by_height)
  for top in 0..=14_400 { _ = line_at(page, F64(top)) }
  expect line_at(page, 1296.0)?.number is some(89 | 90)
  expect line_at(page, 1300.0)?.number == 90
}

const heights = [14.4, 0.1, 17.3, 21.6]

// A page that has been through pushes, pops, splits and concatenations.
fn edited_page(size: Int, edit rng: random.Rng) -> Page {
  var page = Page()
  for number in 0..size {
    line = Line { number, height: heights[rng.below(heights.size)] }
    page = if rng.below(2) == 0 {
      page.push_front(line, by_height)
    } else {
      page.push_back(line, by_height)
    }

    match rng.below(50) {
      0 => page = page.pop_front(by_height)?.1 else Page()
      1 => page = page.pop_back(by_height)?.1 else Page()
      2 => {
        top = rng.float() * page.summary(by_height)
        (left, right) = page.split(by_height, height => height > top)
        page = right.concat(left, by_height)
      }
      else => {}
    }
  }

  page
}

test "the calls agree at each line's edge, in edited pages of mixed heights" {
  var rng = random.new(each(1..=6))
  page = edited_page(each(3, 8, 25, 60, 400, 3000), edit rng)
  var top = 0.0
  for line in page.iter() {
    top += line.height
    _ = line_at(page, top)
  }
}

// Floats only round now and then. This measure's `grouping` differs for any two ways of combining
// the same items, even if one only adds the identity.
data Tally { size: Int, grouping: u64 }
data ByGrouping {}

const by_grouping = ByGrouping {}

ByGrouping is Measure {
  Item = Int
  Summary = Tally

  fn identity(self) -> Tally { Tally { size: 0, grouping: 1 } }
  fn of(self, item: Int) -> Tally { Tally { size: 1, grouping: u64.wrap(item) } }
  fn combine(self, left: Tally, right: Tally) -> Tally {
    mixed = (left.grouping *% 31 +% right.grouping) *% 0x9e37_79b9_7f4a_7c15
    Tally { size: left.size + right.size, grouping: mixed ^ (mixed >> 32) }
  }
}

type Tree = FingerTree<ByGrouping>

// It stays true, but just at the edge its answer depends on the grouping.
fn Tally.is_past(self, edge: Int) -> Bool { @size + Int(@grouping & 1) > edge }

fn expect_one_place(tree: Tree, edge: Int) {
  (left, right) = tree.split(by_grouping, tally => tally.is_past(edge))
  (at, item) = (left.summary(by_grouping).size, right.first())
  expect tree.find(by_grouping, tally => tally.is_past(edge))?.0 == item
  expect tree.replace(-1, by_grouping, tally => tally.is_past(edge))?.0 == item
  expect tree.remove(by_grouping, tally => tally.is_past(edge))?.0 == item

  var ahead = tree.iter_from(by_grouping, tally => tally.is_past(edge))
  var behind = tree.iter_back_from(by_grouping, tally => tally.is_past(edge))
  expect ahead.next() == item and behind.next() == left.last()

  longer = tree.insert(-1, by_grouping, tally => tally.is_past(edge))
  expect longer.find(by_grouping, tally => tally.size > at)?.0 == -1
}

type Edit = push_front | push_back | pop_front | pop_back | swap_halves | replace | remove | insert

fn edited(take tree: Tree, change: Edit, item: Int, at: Int) -> Tree {
  match change {
    :push_front => tree.push_front(item, by_grouping)
    :push_back => tree.push_back(item, by_grouping)
    :pop_front => tree.pop_front(by_grouping)?.1 else tree
    :pop_back => tree.pop_back(by_grouping)?.1 else tree
    :swap_halves => {
      (left, right) = tree.split(by_grouping, tally => tally.size > at)
      right.concat(left, by_grouping)
    }
    :replace => tree.replace(item, by_grouping, tally => tally.size > at)?.1 else tree
    :remove => tree.remove(by_grouping, tally => tally.size > at)?.1 else tree
    :insert => tree.insert(item, by_grouping, tally => tally.size > at)
  }
}

test "on any version, the calls go to one place, however the grouping sways the test" {
  var rng = random.new(each(1..=3)), item = each(0, 20, 100, size_with_levels(2) + 70, 25_000)
  var tree = Tree.of(List.filled_by(item, n => n), by_grouping)
  for _ in 0..30 {
    // An edit comes in a run, which is how an end gets a long chain and a joint loses its credit.
    change = Edit.all[rng.below(Edit.all.size)]
    for _ in 0..=rng.below(2 * width) {
      tree = edited(tree, change, item, rng.below(tree.summary(by_grouping).size + 1))
      item += 1
    }

    size = tree.summary(by_grouping).size
    for steps in 0..=min(size, width + 3) {
      for edge in [steps, size - steps, rng.below(size + 1)] { expect_one_place(tree, edge) }
    }
  }
}
