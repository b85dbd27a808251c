// A sum of floats depends on how it's grouped, so a test may fall on either side of an item's edge.
// On one version, every call still has to go to the same side.

import fingertree { FingerTree, Measure }
import random

data Line { number: Int, height: F64 }
data ByHeight {}

const by_height = ByHeight {}

ByHeight is Measure {
  Item = Line
  Summary = F64

  fn identity(self) -> F64 { 0.0 }
  fn of(self, line: Line) -> F64 { line.height }
  fn combine(self, left: F64, right: F64) -> F64 { left + right }
}

type Page = FingerTree<ByHeight>

// No page has this line.
const mark = Line { number: -1, height: 14.4 }

// Expects each call to go where a split does, and returns the line that starts the right half.
fn line_at(page: Page, top: F64) -> Line? {
  (left, right) = page.split(by_height, height => height > top)
  line = right.first()
  expect page.find(by_height, height => height > top)?.0 == line
  expect page.replace(mark, by_height, height => height > top)?.0 == line
  expect page.remove(by_height, height => height > top)?.0 == line

  var below = page.iter_from(by_height, height => height > top)
  var above = page.iter_back_from(by_height, height => height > top)
  expect below.next() == line and above.next() == left.last()

  // Half a line from any edge, rounding can't matter.
  longer = page.insert(mark, by_height, height => height > top)
  middle = left.summary(by_height) + mark.height / 2.0
  (before, after) = longer.split(by_height, height => height > middle)
  expect before.last() == left.last() and after.first() == mark
  line
}

test "the calls agree at each whole height of a thousand equal lines" {
  page = Page.of(List.filled_by(1000, number => Line { number, height: 14.4 }), by_height)
  for top in 0..=14_400 { _ = line_at(page, F64(top)) }
  expect line_at(page, 1296.0)?.number is some(89 | 90)
  expect line_at(page, 1300.0)?.number == 90
}

const heights = [14.4, 0.1, 17.3, 21.6]

// A page that has been through pushes, pops, splits and concatenations.
fn edited_page(size: Int, edit rng: random.Rng) -> Page {
  var page = Page()
  for number in 0..size {
    line = Line { number, height: heights[rng.below(heights.size)] }
    page = if rng.below(2) == 0 {
      page.push_front(line, by_height)
    } else {
      page.push_back(line, by_height)
    }

    match rng.below(50) {
      0 => page = page.pop_front(by_height)?.1 else Page()
      1 => page = page.pop_back(by_height)?.1 else Page()
      2 => {
        top = rng.float() * page.summary(by_height)
        (left, right) = page.split(by_height, height => height > top)
        page = right.concat(left, by_height)
      }
      else => {}
    }
  }

  page
}

test "the calls agree at each line's edge, in edited pages of mixed heights" {
  var rng = random.new(each(1..=6))
  page = edited_page(each(3, 8, 25, 60, 400, 3000), edit rng)
  var top = 0.0
  for line in page.iter() {
    top += line.height
    _ = line_at(page, top)
  }
}
