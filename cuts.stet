// Cuts a tree at the item where a test on the running summary turns true.
//
// Each half gets a run of each row that's cut, so only the rows on the way down to the item are
// read. In each function, `start` is the summary of all the items that come before the part being
// cut. The last entry of a part is taken without a test, so there's a cut whatever the test
// answers.

import ./ends { End, few }
import ./levels { Level, Middle, Spine, joint }
import ./measures { Measure }
import ./rows { Place, Row }
import ./runs { Run, Side }

// What's on either side of the entry where the test turns true, which is at `at`. `before` is the
// running summary just before it.
internal data RowCut<M: Measure> { left: Run<M>?, right: Run<M>?, before: M.Summary, at: Int }

// The same for a middle, where `child` is the subtree that's left out.
internal data Cut<M: Measure> {
  left: Middle<M>,
  right: Middle<M>,
  before: M.Summary,
  child: read Frozen<Row<M>>,
}

// The spine's entries have this height.
internal fn cut_spine<M: Measure>(
  spine: Spine<M>,
  height: Int,
  start: M.Summary,
  measure: M,
  test: fn(M.Summary) -> Bool,
) -> Cut<M> {
  from spine

  match spine.body {
    :level(level) => cut_level(level, height, start, measure, test)
    :joint(left, leaf, right) => {
      var before = start
      if left is some(part) {
        before = measure.of_both(before, part.summary)
        if test(before) {
          cut = cut_spine(part.value, height, start, measure, test)
          return Cut { ..cut, right: joint(cut.right, leaf, right, measure) }
        }
      }

      if right is some(part) {
        after = measure.of_both(before, leaf.summary)
        if not test(after) {
          cut = cut_spine(part.value, height, after, measure, test)
          return Cut { ..cut, left: joint(left, leaf, cut.left, measure) }
        }
      }

      Cut { left, right, before, child: leaf.row }
    }
  }
}

inline fn cut_level<M: Measure>(
  level: Level<M>,
  height: Int,
  start: M.Summary,
  measure: M,
  test: fn(M.Summary) -> Bool,
) -> Cut<M> {
  from level

  var passed = start
  if level.front is some(run) {
    passed = measure.of_both(passed, run.summary)
    if (level.middle is none and level.back is none) or test(passed) {
      RowCut { left, right, before, at } =
        cut_row(run.row, run.start, run.end, false, start, measure, test)
      return Cut {
        left: half(none, none, left, height, measure),
        right: half(right, level.middle, level.back, height, measure),
        before,
        child: run.row.child(at),
      }
    }
  }

  if level.middle is some(spine) {
    after = measure.of_both(passed, spine.summary)
    if level.back is none or test(after) {
      outer = cut_spine(spine.value, height + 1, passed, measure, test)
      RowCut { left, right, before, at } =
        cut_row(outer.child, 0, outer.child.size(), false, outer.before, measure, test)
      return Cut {
        left: half(level.front, outer.left, left, height, measure),
        right: half(right, outer.right, level.back, height, measure),
        before,
        child: outer.child.child(at),
      }
    }

    passed = after
  }

  run = level.back else panic("the level isn't empty")
  RowCut { left, right, before, at } =
    cut_row(run.row, run.start, run.end, false, passed, measure, test)
  Cut {
    left: half(level.front, level.middle, left, height, measure),
    right: half(right, none, none, height, measure),
    before,
    child: run.row.child(at),
  }
}

inline fn half<M: Measure>(
  take front: Run<M>?,
  take middle: Middle<M>,
  take back: Run<M>?,
  height: Int,
  measure: M,
) -> Middle<M> {
  if middle is none and height > 1 {
    (front, back) = (trimmed(front, measure), trimmed(back, measure))
  }

  Level { front, middle, back }.into_middle(measure)
}

// A run keeps its whole row alive. At a half's deepest level that could be many times the size of
// the half, so there a small run of tall subtrees gets a row of its own.
inline fn trimmed<M: Measure>(take end: Run<M>?, measure: M) -> Run<M>? {
  if end is some(run) and 4 * run.size() <= run.row.size() {
    run.moved(:back, measure)
  } else {
    end
  }
}

// Cuts the row's entries from `first` up to `end`. The entry that's found starts the right side if
// `is_kept`, and is otherwise left out.
internal inline fn cut_row<M: Measure>(
  row: Frozen<Row<M>>,
  first: Place,
  end: Place,
  is_kept: Bool,
  start: M.Summary,
  measure: M,
  test: fn(M.Summary) -> Bool,
) -> RowCut<M> {
  row.prefetch()
  var at = Int(first), passed = measure.of_nothing()
  for summary in row.summaries[first..end - 1] {
    with_next = measure.of_both(passed, summary)
    if test(measure.of_both(start, with_next)) { break }
    (at, passed) = (at + 1, with_next)
  }

  RowCut {
    before: measure.of_both(start, passed),
    left: if at > first {
      Run { summary: passed, row, start: first, end: Place(at) }
    } else {
      none
    },
    right: Run.between(row, if is_kept { at } else { at + 1 }, end, measure),
    at,
  }
}

// Cuts an end, which mustn't be empty, into a back end and a front end.
internal inline fn cut_end<M: Measure>(
  take end: End<M>,
  side: Side,
  start: M.Summary,
  measure: M,
  test: fn(M.Summary) -> Bool,
) -> (End<M>, End<M>) {
  // Cutting off the last few pushes needs no leaf.
  var right_part = End<M>.empty, rest: read End<M> = end
  while side is :back and right_part.size() < few and rest is :pushed(_, cell, size) {
    right_part.push(cell.item, cell.summary, :front, measure)
    if size == 1 or not test(measure.of_both(start, cell.inner.summary(measure))) {
      return (cell.inner, right_part)
    }

    rest = cell.inner
  }

  run = end.into_run(side, measure) else panic("the end isn't empty")
  RowCut { left, right, .. } = cut_row(run.row, run.start, run.end, true, start, measure, test)
  (End.of(left), End.of(right))
}
