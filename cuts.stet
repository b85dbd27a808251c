// Cuts a tree at the item where a test on the running summary turns true.
//
// Each half gets a run of each row that's cut, so only the rows on the way down to the item are
// read. In each function, `start` is the summary of all the items that come before the part being
// cut. The last entry of a part is taken without a test, so there's a cut whatever the test
// answers.

import ./ends { End, few }
import ./levels {
  Level, Middle, Spine, height_of, is_balanced, is_joint, is_measured_by, items_of, joint,
}
import ./measures { Measure }
import ./nodes { items_of_parts }
import ./rows { Place, Row, min_width }
import ./runs { Run, Side, items_of_run, run_is_balanced, run_is_measured_by, trimmed }
import ./searches { Search, cuts_at, is_true_by, stays_false }

// What's on either side of the entry where the test turns true, which is at `at`. `before` is the
// running summary just before it.
internal data RowCut<M: Measure> { left: Run<M>?, right: Run<M>?, before: M.Summary, at: Int }

// The same for a middle, where `child` is the subtree that's left out.
internal data Cut<M: Measure> {
  left: Middle<M>,
  right: Middle<M>,
  before: M.Summary,
  child: read Frozen<Row<M>>,
}

// `is_tall` says that the spine's entries are taller than leaves.
internal fn cut_spine<M: Measure>(
  spine: Spine<M>,
  is_tall: Bool,
  start: M.Summary,
  measure: M,
  test: fn(M.Summary) -> Bool,
) -> Cut<M> {
  from spine
  spec whole = Frozen.of(spine)
  spec items = items_of(whole)
  spec is_measured = is_measured_by(whole, measure)

  proved require is_balanced(whole, height_of(whole))
  claim result.is_balanced(height_of(whole)) and identical(result.items(), items)
  claim result.child.extent() >= min_width
  claim is_joint(whole) or not (is_joint(result.left) or is_joint(result.right))
  claim if is_measured { result.is_measured_by(measure) }
  claim if is_measured { result.search(start, items).is_right(measure, test) }

  match spine.body {
    :level(level) => cut_level(level, is_tall, start, measure, test)
    :joint(left, leaf, right, _) => {
      var before = start
      if left is some(part) {
        before = measure.of_both(before, part.summary)
        if measure.passes(before, test) {
          cut = cut_spine(part.value, is_tall, start, measure, test)

          // A search that's right for a part is right for the whole.
          proof if is_measured {
            cut.search(start, items_of(left)).widen(start, [], items, measure, test)
          }

          return Cut { ..cut, right: joint(cut.right, leaf, right, measure) }
        }
      }

      if right is some(part) {
        after = measure.of_both(before, leaf.summary)
        if not measure.passes(after, test) {
          cut = cut_spine(part.value, is_tall, after, measure, test)
          proof if is_measured {
            cut.search(after, items_of(right))
              .widen(start, items_of(left) + leaf.items(), items, measure, test)
          }

          return Cut { ..cut, left: joint(left, leaf, cut.left, measure) }
        }
      }

      Cut { left, right, before, child: leaf.row }
    }
  }
}

inline fn cut_level<M: Measure>(
  level: Level<M>,
  is_tall: Bool,
  start: M.Summary,
  measure: M,
  test: fn(M.Summary) -> Bool,
) -> Cut<M> {
  from level
  spec items = level.items()
  spec is_measured = level.is_measured_by(measure)

  proved require level.is_balanced(level.height()) and level.height() > 0
  claim result.is_balanced(level.height()) and identical(result.items(), items)
  claim result.child.extent() >= min_width
  claim not (is_joint(result.left) or is_joint(result.right))
  claim if is_measured { result.is_measured_by(measure) }
  claim if is_measured { result.search(start, items).is_right(measure, test) }

  var passed = start
  if level.front is some(run) {
    passed = measure.of_both(passed, run.summary)
    if (level.middle is none and level.back is none) or measure.passes(passed, test) {
      cut = cut_row(run.row, run.start, run.end, false, start, measure, test)
      proof if is_measured {
        cut.search(run.row, start, run.items()).widen(start, [], items, measure, test)
      }

      return Cut {
        left: half(none, none, cut.left, is_tall, measure),
        right: half(cut.right, level.middle, level.back, is_tall, measure),
        before: cut.before,
        child: run.row.child(cut.at),
      }
    }
  }

  if level.middle is some(spine) {
    after = measure.of_both(passed, spine.summary)
    if level.back is none or measure.passes(after, test) {
      outer = cut_spine(spine.value, true, passed, measure, test)
      spec ahead = items_of_run(level.front)
      proof if is_measured {
        outer.search(passed, items_of(level.middle)).widen(start, ahead, items, measure, test)
      }

      cut = cut_row(outer.child, 0, outer.child.size(), false, outer.before, measure, test)
      proof if is_measured {
        cut.search(outer.child, outer.before, outer.found())
          .widen(start, ahead + items_of(outer.left), items, measure, test)
      }

      return Cut {
        left: half(level.front, outer.left, cut.left, is_tall, measure),
        right: half(cut.right, outer.right, level.back, is_tall, measure),
        before: cut.before,
        child: outer.child.child(cut.at),
      }
    }

    passed = after
  }

  run = level.back_run()
  cut = cut_row(run.row, run.start, run.end, false, passed, measure, test)
  proof if is_measured {
    cut.search(run.row, passed, run.items())
      .widen(start, items_of_run(level.front) + items_of(level.middle), items, measure, test)
  }

  Cut {
    left: half(level.front, level.middle, cut.left, is_tall, measure),
    right: half(cut.right, none, none, is_tall, measure),
    before: cut.before,
    child: run.row.child(cut.at),
  }
}

inline fn half<M: Measure>(
  take front: Run<M>?,
  take middle: Middle<M>,
  take back: Run<M>?,
  is_tall: Bool,
  measure: M,
) -> Middle<M> {
  spec level = old Level { front, middle, back }

  proved require level.is_empty() or (level.is_balanced(level.height()) and level.height() > 0)
  claim is_balanced(result, level.height()) and not is_joint(result)
  claim (result is none) == level.is_empty() and identical(items_of(result), level.items())
  claim if level.is_measured_by(measure) { is_measured_by(result, measure) }

  if middle is none and is_tall {
    (front, back) = (trimmed(front, measure), trimmed(back, measure))
  }

  Level { front, middle, back }.into_middle(measure)
}

// Cuts the row's entries from `first` up to `end`. The entry that's found starts the right side if
// `is_kept`, and is otherwise left out.
internal inline fn cut_row<M: Measure>(
  row: Frozen<Row<M>>,
  first: Place,
  end: Place,
  is_kept: Bool,
  start: M.Summary,
  measure: M,
  test: fn(M.Summary) -> Bool,
) -> RowCut<M> {
  spec height = row.height_at(first)
  spec items = row.items(first, end)
  spec is_measured = row.is_measured_by(first, end, measure)
  spec found = row.nodes()[result.at]
  spec left = items_of_run(result.left)
  spec right = items_of_run(result.right)

  proved require row.is_balanced(first, end, height)
  claim first <= result.at < end and found.is_balanced(height)
  claim identical(found.items(), row.items(result.at, result.at + 1))
  claim run_is_balanced(result.left, height) and run_is_balanced(result.right, height)
  claim identical(if is_kept { left + right } else { left + found.items() + right }, items)
  claim if is_kept and height == 0 {
    result.right is not none and identical(right.first_items(1), found.items())
  }

  claim if is_measured {
    run_is_measured_by(result.left, measure)
      and found.is_measured_by(measure)
      and run_is_measured_by(result.right, measure)
  }

  claim if is_measured { result.search(row, start, items).is_right(measure, test) }

  row.prefetch()
  var at = Int(first), passed = measure.of_nothing()
  for place in first..Int(end) - 1 {
    invariant at == place
    invariant if is_measured { measure.summarizes(passed, row.items(first, at)) }
    invariant if is_measured { stays_false(start, row.items(first, at), measure, test) }

    proof items_of_parts(row.nodes(), first, at, at + 1)
    proof row.entry_is_measured(first, at, end, measure)
    with_next = measure.of_both(passed, row.summaries[place])
    if measure.passes(measure.of_both(start, with_next), test) { break }
    (at, passed) = (at + 1, with_next)
  }

  prove at == first or row.is_balanced(first, at, height)
  prove row.is_balanced(at, end, height) and (at + 1 == end or row.is_balanced(at + 1, end, height))
  prove if is_measured {
    row.is_measured_by(first, at, measure)
      and row.is_measured_by(at, end, measure)
      and row.is_measured_by(at + 1, end, measure)
  }

  proof {
    items_of_parts(row.nodes(), first, at, at + 1)
    items_of_parts(row.nodes(), first, at, end)
    items_of_parts(row.nodes(), at, at + 1, end)
    row.entry_is_measured(first, at, end, measure)
  }

  prove if is_measured {
    is_true_by(row.items(first, at + 1), items, start, measure, test)
  }

  RowCut {
    before: measure.of_both(start, passed),
    left: if at > first {
      Run { summary: passed, row, start: first, end: Place(at) }
    } else {
      none
    },
    right: Run.between(row, if is_kept { at } else { at + 1 }, end, measure),
    at,
  }
}

// Cuts an end, which mustn't be empty, into a back end and a front end.
internal inline fn cut_end<M: Measure>(
  take end: End<M>,
  side: Side,
  start: M.Summary,
  measure: M,
  test: fn(M.Summary) -> Bool,
) -> (End<M>, End<M>) {
  spec items = old end.items(side)
  spec is_measured = (old end).is_measured_by(side, measure)

  proved require end is not :empty and end.is_balanced()
  claim result.0.is_balanced() and result.1.is_balanced() and result.1.items(:front).size > 0
  claim identical(result.0.items(:back) + result.1.items(:front), items)
  claim if is_measured {
    result.0.is_measured_by(:back, measure) and result.1.is_measured_by(:front, measure)
  }

  claim if is_measured {
    cuts_at(result.0.items(:back), result.1.items(:front), start, measure, test)
  }

  // Cutting off the last few pushes needs no leaf.
  var right_part = End<M>.empty, rest: read End<M> = end
  while side is :back and right_part.size() < few and rest is :pushed(_, cell, size) {
    invariant rest.is_balanced() and right_part.is_balanced()
    invariant if side is :back {
      identical(rest.items(:back) + right_part.items(:front), items)
    }

    invariant if is_measured {
      rest.is_measured_by(side, measure) and right_part.is_measured_by(:front, measure)
    }

    invariant if is_measured { is_true_by(rest.items(side), items, start, measure, test) }

    right_part.push(cell.item, cell.summary, :front, measure)
    if size == 1 or not measure.passes(measure.of_both(start, cell.inner.summary(measure)), test) {
      return (cell.inner, right_part)
    }

    rest = cell.inner
  }

  run = end.into_run(side, measure) else never
  RowCut { left, right, .. } = cut_row(run.row, run.start, run.end, true, start, measure, test)
  (End.of(left), End.of(right))
}

// The claims are written in terms of these definitions, which are never compiled.

internal spec fn Cut.items(self) -> [M.Item] { items_of(@left) + @found() + items_of(@right) }

internal spec fn Cut.found(self) -> [M.Item] { @child.items(0, @child.extent()) }

internal spec fn Cut.is_balanced(self, height: Int) -> Bool {
  is_balanced(@left, height)
    and @child.is_balanced(0, @child.extent(), height - 1)
    and is_balanced(@right, height)
}

internal spec fn Cut.is_measured_by(self, measure: M) -> Bool {
  is_measured_by(@left, measure)
    and @child.is_measured_by(0, @child.extent(), measure)
    and is_measured_by(@right, measure)
}

// The search that made this cut in these items.
internal spec fn Cut.search(self, start: M.Summary, items: [M.Item]) -> Search<M> {
  Search { start, items, left: items_of(@left), before: @before, found: @found() }
}

internal spec fn RowCut.search(
  self,
  row: Frozen<Row<M>>,
  start: M.Summary,
  items: [M.Item],
) -> Search<M> {
  Search {
    start,
    items,
    left: items_of_run(@left),
    before: @before,
    found: row.items(@at, @at + 1),
  }
}
