// An editor's text of a million lines, measured by bytes and by lines.

import fingertree { FingerTree, Measure }
import random
import ./phases { time }

data Extent { bytes: Int, lines: Int }
data ByExtent {}

const by_extent = ByExtent {}

ByExtent is Measure {
  Item = Text
  Summary = Extent

  fn identity(self) -> Extent { Extent { bytes: 0, lines: 0 } }
  fn of(self, line: Text) -> Extent { Extent { bytes: line.size, lines: 1 } }
  fn combine(self, left: Extent, right: Extent) -> Extent {
    Extent { bytes: left.bytes + right.bytes, lines: left.lines + right.lines }
  }
}

type Document = FingerTree<ByExtent>

const letters = "abcdefghijklmnopqrstuvwxyz".repeat(5)
const undo_depth = 1000

fn any_line(edit rng: random.Rng) -> Text {
  start = rng.below(26)
  letters[start..start + 20 + rng.below(61)]
}

fn split_at(take text: Document, offset: Int) -> (Document, Document) {
  text.split(by_extent, extent => extent.bytes > offset)
}

fn with_line_replaced(take text: Document, offset: Int, take line: Text) -> Document {
  (left, right) = split_at(text, offset)
  (_, rest) = right.pop_front(by_extent) else panic("the offset is in the text")
  left.push_back(line, by_extent).concat(rest, by_extent)
}

fn with_block_moved(take text: Document, offset: Int, edit rng: random.Rng) -> Document {
  lines = 1 + rng.below(10_000)
  (left, right) = split_at(text, offset)
  (block, rest) = right.split(by_extent, extent => extent.lines > lines)
  others = left.concat(rest, by_extent)
  target = rng.below(others.summary(by_extent).bytes)
  (before, after) = split_at(others, target)
  before.concat(block, by_extent).concat(after, by_extent)
}

// Mostly near the last offset, as an editor's next edit is.
fn next_offset(last: Int, text: Document, edit rng: random.Rng) -> Int {
  size = text.summary(by_extent).bytes
  nearby = last + rng.below(2001) - 1000
  if rng.below(5) < 4 { nearby.clamp(0, size - 1) } else { rng.below(size) }
}

fn loaded(edit rng: random.Rng) -> Document {
  var text = Document()
  for _ in 0..1_000_000 { text = text.push_back(any_line(edit rng), by_extent) }
  text
}

// The same kind of work, by the calls at a place.
pub fn run_at_places() {
  var rng = random.new(1)
  var text = loaded(edit rng)
  time("find", () => {
    var checksum = 0
    for _ in 0..500_000 {
      offset = rng.below(text.summary(by_extent).bytes)
      (line, before) = text.find(by_extent, extent => extent.bytes > offset)
        else panic("the offset is in the text")
      checksum += before.lines + line.size
    }

    checksum
  })

  var history = Deque<Document>()
  time("edit", () => {
    var offset = 0
    for _ in 0..500_000 {
      history.push_back(text)
      if history.size > undo_depth { history.pop_front() }
      offset = next_offset(offset, text, edit rng)
      text = if rng.below(100) == 0 {
        (line, rest) = text.remove(by_extent, extent => extent.bytes > offset)
          else panic("the offset is in the text")
        rest.insert(line, by_extent, extent => extent.bytes > offset / 2)
      } else {
        (text.replace(any_line(edit rng), by_extent, extent => extent.bytes > offset)
          else panic("the offset is in the text")).1
      }
    }

    history.map(version => version.summary(by_extent).bytes).sum()
  })

  time("scroll", () => {
    var checksum = 0
    for _ in 0..50_000 {
      top = rng.below(1_000_000)
      checksum += text.summary_between(
        by_extent,
        extent => extent.lines > top,
        extent => extent.lines > top + 50,
      ).bytes
      var below = text.iter_from(by_extent, extent => extent.lines > top)
      var above = text.iter_back_from(by_extent, extent => extent.lines > top)
      for _ in 0..50 {
        checksum += (below.next()?.size else 0) + (above.next()?.size else 0)
      }
    }

    checksum + text.iter_back().count()
  })
}

pub fn run() {
  var rng = random.new(1)
  var text = Document()
  time("load", () => {
    text = loaded(edit rng)
    text.summary(by_extent).bytes
  })

  time("find", () => {
    var checksum = 0
    for _ in 0..500_000 {
      (left, right) = split_at(text, rng.below(text.summary(by_extent).bytes))
      line = right.first() else panic("the offset is in the text")
      checksum += left.summary(by_extent).lines + line.size
    }

    checksum
  })

  var history = Deque<Document>()
  time("edit", () => {
    var offset = 0
    for _ in 0..500_000 {
      history.push_back(text)
      if history.size > undo_depth { history.pop_front() }
      offset = next_offset(offset, text, edit rng)
      text = if rng.below(100) == 0 {
        with_block_moved(text, offset, edit rng)
      } else {
        with_line_replaced(text, offset, any_line(edit rng))
      }
    }

    history.map(version => version.summary(by_extent).bytes).sum()
  })

  time("save", () => {
    var checksum = 0
    for _ in 0..10 {
      for line in text.iter() { checksum = checksum *% 31 +% line.size +% Int(line[0]) }
    }

    checksum
  })
}
