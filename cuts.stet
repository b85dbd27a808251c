// Cuts a tree at the item where a test on the running summary turns true.
//
// A cut copies no row. Each half gets a run of the row that's cut, so only the rows on the way down
// to the item are read. In each function, `start` is the summary of all the items that come before
// the part being cut.

import ./digits { Cell, Digit, Side }
import ./levels { Level, Middle, joint }
import ./measures { Measure }
import ./rows { Entry }

// The entry where the test turns true, and what's on either side of it. `before` is the running
// summary just before that entry.
internal data Cut<M: Measure, Part> { left: Part, before: M.Summary, entry: Entry<M>, right: Part }

// The level mustn't be empty. Its last entry is taken without a test, so there's a cut whatever the
// test answers.
internal inline fn cut_level<M: Measure>(
  take level: Level<M>,
  take start: M.Summary,
  measure: M,
  test: fn(M.Summary) -> Bool,
) -> Cut<M, Level<M>> {
  Level { front, middle, back } = take level
  after_front = measure.combine(start, front.summary(measure))
  if not front.is_empty() and ((middle is none and back.is_empty()) or test(after_front)) {
    Cut { left, before, entry, right } = cut_digit(front, :front, start, measure, test)
    return Cut {
      left: Level { front: left, middle: none, back: Digit() },
      before,
      entry,
      right: Level { front: right, middle, back },
    }
  }

  after_middle = if middle is some(spine) {
    measure.combine(after_front, spine.summary)
  } else {
    after_front
  }

  if middle is none or not (back.is_empty() or test(after_middle)) {
    Cut { left, before, entry, right } = cut_digit(back, :back, after_middle, measure, test)
    return Cut {
      left: Level { front, middle, back: left },
      before,
      entry,
      right: Level { front: Digit(), middle: none, back: right },
    }
  }

  // allow(deep-input): the depth is logarithmic.
  outer = cut_middle(middle, after_front, measure, test)
  Cut { left, before, entry, right } = cut_run(Digit.of(outer.entry), outer.before, measure, test)
  Cut {
    left: Level { front, middle: outer.left, back: left },
    before,
    entry,
    right: Level { front: right, middle: outer.right, back },
  }
}

fn cut_middle<M: Measure>(
  take middle: Middle<M>,
  take start: M.Summary,
  measure: M,
  test: fn(M.Summary) -> Bool,
) -> Cut<M, Middle<M>> {
  spine = take middle else panic("the middle isn't empty")
  match spine.into_owned().body {
    :level(level) => {
      Cut { left, before, entry, right } = cut_level(level, start, measure, test)
      Cut { left: left.into_middle(measure), before, entry, right: right.into_middle(measure) }
    }
    :joint(left, leaf, right) => {
      before = if left is some(part) { measure.combine(start, part.summary) } else { start }
      if left is not none and test(before) {
        cut = cut_middle(left, start, measure, test)
        return Cut { ..cut, right: joint(cut.right, leaf, right, measure) }
      }

      after = measure.combine(before, leaf.summary)
      if right is none or test(after) { return Cut { left, before, entry: leaf, right } }
      cut = cut_middle(right, after, measure, test)
      Cut { ..cut, left: joint(left, leaf, cut.left, measure) }
    }
  }
}

// Both parts stay on the digit's side.
fn cut_digit<M: Measure>(
  take digit: Digit<M>,
  side: Side,
  take start: M.Summary,
  measure: M,
  test: fn(M.Summary) -> Bool,
) -> Cut<M, Digit<M>> {
  if digit is not :pushed(_, _, _) { return cut_run(digit, start, measure, test) }
  entry = digit.pop(side, measure)
  match side {
    :front => {
      after = measure.combine(start, entry.summary)
      if digit.is_empty() or test(after) {
        return Cut { left: Digit(), before: start, entry, right: digit }
      }

      // allow(deep-input): a digit has at most `width` entries.
      var cut = cut_digit(digit, side, after, measure, test)
      cut.left.push(entry, side, measure)
      cut
    }
    :back => {
      before = measure.combine(start, digit.summary(measure))
      if digit.is_empty() or not test(before) {
        return Cut { left: digit, before, entry, right: Digit() }
      }

      // allow(deep-input): a digit has at most `width` entries.
      var cut = cut_digit(digit, side, start, measure, test)
      cut.right.push(entry, side, measure)
      cut
    }
  }
}

inline fn cut_run<M: Measure>(
  take digit: Digit<M>,
  take start: M.Summary,
  measure: M,
  test: fn(M.Summary) -> Bool,
) -> Cut<M, Digit<M>> {
  :run(size, first, row, _) = digit else panic("the digit is a run")
  end = Int(first) + size
  var at = Int(first), passed = measure.identity()
  while at < end - 1 {
    with_next = measure.combine(passed, row.summaries[at])
    if test(measure.combine(start, with_next)) { break }
    (at, passed) = (at + 1, with_next)
  }

  Cut {
    before: measure.combine(start, passed),
    left: Digit.of_run(row, first, at, passed),
    entry: row.entry(at),
    right: Digit.of_run(row, at + 1, end, row.fold(at + 1, end, measure)),
  }
}
