// Cuts a tree at the item where a test on the running summary turns true.
//
// Each half gets a run of each row that's cut, so only the rows on the way down to the item are
// read. In each function, a cursor that's looking at the part being cut chooses where.

import ./cursors { Cursor }
import ./ends { End, few }
import ./levels {
  Level, Middle, height_of, is_balanced, is_joint, is_measured_by, items_of, new_joint,
}
import ./measures { Measure }
import ./pieces { Thirds }
import ./rows { Slot, Row, min_width }
import ./runs { Digit, Run, Side, items_of_run, run_is_balanced, run_is_measured_by, trimmed }

// What's on either side of the entry where the test turns true, which is at `at`.
internal data RowCut<M: Measure> { left: Run<M>?, right: Run<M>?, at: Int }

// The same for a middle, where `child` is the subtree that's left out.
internal data Cut<M: Measure> { left: Middle<M>, right: Middle<M>, child: read Frozen<Row<M>> }

// `is_tall` says that the middle's entries are taller than leaves.
internal fn cut_middle<M: Measure>(
  middle: Middle<M>,
  is_tall: Bool,
  edit cursor: Cursor<M>,
  measure: M,
  test: fn(M.Summary) -> Bool,
) -> Cut<M> {
  from middle
  spec before = old cursor
  spec items = items_of(middle)

  proved require middle is not none and is_balanced(middle, height_of(middle))
  claim result.is_balanced(height_of(middle)) and identical(result.items(), items)
  claim result.child.extent() >= min_width
  claim is_joint(middle) or not (is_joint(result.left) or is_joint(result.right))
  claim cursor.has_skipped(before, items_of(result.left), items_of(result.right))
  claim if is_measured_by(middle, measure) { result.is_measured_by(measure) }
  claim if is_measured_by(middle, measure) and before.is_measured_by(measure) {
    cursor.has_kept_place(before, items, result.found(), measure, test)
  }

  spine = middle else panic("the search chose an empty middle")
  match spine.body {
    :level(level) => cut_level(level, is_tall, edit cursor, measure, test)
    :joint(left, leaf, right, _) => match cursor.choose(Thirds.of_spine(spine), measure, test) {
      :first => {
        cut = cut_middle(left, is_tall, edit cursor, measure, test)
        Cut { ..cut, right: new_joint(cut.right, leaf, right, measure) }
      }
      :second => Cut { left, right, child: leaf.row }
      :third => {
        cut = cut_middle(right, is_tall, edit cursor, measure, test)
        Cut { ..cut, left: new_joint(left, leaf, cut.left, measure) }
      }
    }
  }
}

inline fn cut_level<M: Measure>(
  level: Level<M>,
  is_tall: Bool,
  edit cursor: Cursor<M>,
  measure: M,
  test: fn(M.Summary) -> Bool,
) -> Cut<M> {
  from level
  spec before = old cursor
  spec items = level.items()

  proved require level.is_balanced(level.height()) and level.height() > 0
  claim result.is_balanced(level.height()) and identical(result.items(), items)
  claim result.child.extent() >= min_width
  claim not (is_joint(result.left) or is_joint(result.right))
  claim cursor.has_skipped(before, items_of(result.left), items_of(result.right))
  claim if level.is_measured_by(measure) { result.is_measured_by(measure) }
  claim if level.is_measured_by(measure) and before.is_measured_by(measure) {
    cursor.has_kept_place(before, items, result.found(), measure, test)
  }

  match cursor.choose(Thirds.of_level(level), measure, test) {
    :first => {
      run = level.front else panic("the search chose an empty digit")
      cut = cut_row(run.row, run.start, run.end, false, edit cursor, measure, test)
      Cut {
        left: half(none, none, cut.left, is_tall, measure),
        right: half(cut.right, level.middle, level.back, is_tall, measure),
        child: run.row.child(cut.at),
      }
    }
    :second => {
      outer = cut_middle(level.middle, true, edit cursor, measure, test)
      cut = cut_row(outer.child, 0, outer.child.size(), false, edit cursor, measure, test)
      Cut {
        left: half(level.front, outer.left, cut.left, is_tall, measure),
        right: half(cut.right, outer.right, level.back, is_tall, measure),
        child: outer.child.child(cut.at),
      }
    }
    :third => {
      run = level.back else panic("the search chose an empty digit")
      cut = cut_row(run.row, run.start, run.end, false, edit cursor, measure, test)
      Cut {
        left: half(level.front, level.middle, cut.left, is_tall, measure),
        right: half(cut.right, none, none, is_tall, measure),
        child: run.row.child(cut.at),
      }
    }
  }
}

inline fn half<M: Measure>(
  take front: Digit<M>,
  take middle: Middle<M>,
  take back: Digit<M>,
  is_tall: Bool,
  measure: M,
) -> Middle<M> {
  spec level = old Level { front, middle, back }

  proved require level.is_empty() or (level.is_balanced(level.height()) and level.height() > 0)
  claim is_balanced(result, level.height()) and not is_joint(result)
  claim (result is none) == level.is_empty() and identical(items_of(result), level.items())
  claim if level.is_measured_by(measure) { is_measured_by(result, measure) }

  if middle is none and is_tall {
    (front, back) = (trimmed(front, measure), trimmed(back, measure))
  }

  Level { front, middle, back }.into_middle(measure)
}

// Cuts the row's entries from `first` up to `end`. The entry that's found starts the right side if
// `is_kept`, and is otherwise left out.
internal inline fn cut_row<M: Measure>(
  row: Frozen<Row<M>>,
  first: Slot,
  end: Slot,
  is_kept: Bool,
  edit cursor: Cursor<M>,
  measure: M,
  test: fn(M.Summary) -> Bool,
) -> RowCut<M> {
  spec before = old cursor
  spec height = row.height_at(first)
  spec items = row.items(first, end)
  spec is_measured = row.is_measured_by(first, end, measure)
  spec found = row.nodes()[result.at]
  spec left = items_of_run(result.left)
  spec right = items_of_run(result.right)

  proved require row.is_balanced(first, end, height)
  claim first <= result.at < end and found.is_balanced(height)
  claim run_is_balanced(result.left, height) and run_is_balanced(result.right, height)
  claim identical(if is_kept { left + right } else { left + found.items() + right }, items)
  claim if is_kept and height == 0 {
    result.right is not none and identical([right[0]], found.items())
  }

  claim cursor.has_skipped(
    before,
    left,
    if is_kept { row.items(result.at + 1, end) } else { right },
  )
  claim if is_measured {
    run_is_measured_by(result.left, measure)
      and found.is_measured_by(measure)
      and run_is_measured_by(result.right, measure)
  }

  claim if is_measured and before.is_measured_by(measure) {
    cursor.has_kept_place(before, items, found.items(), measure, test)
  }

  row.prefetch()
  at = cursor.choose_entry(row.value, first, end, measure, test)
  proof row.entry_is_measured(first, at, end, measure)

  // The child loads while the two sides are summarized.
  if not row.is_leaf() { row.child(at).prefetch() }
  RowCut {
    left: Run.between(row, first, at, measure),
    right: Run.between(row, if is_kept { at } else { at + 1 }, end, measure),
    at,
  }
}

// Cuts an end, which mustn't be empty, into a back end and a front end.
internal inline fn cut_end<M: Measure>(
  take end: End<M>,
  side: Side,
  edit cursor: Cursor<M>,
  measure: M,
  test: fn(M.Summary) -> Bool,
) -> (End<M>, End<M>) {
  spec before = old cursor
  spec items = old end.items(side)
  spec is_measured = (old end).is_measured_by(side, measure)
  spec left = result.0.items(:back)
  spec right = result.1.items(:front)

  proved require end is not :empty and end.is_balanced()
  claim result.0.is_balanced() and result.1.is_balanced() and right.size > 0
  claim identical(left + right, items) and identical(cursor.passed(), before.passed() + left)
  claim if is_measured {
    result.0.is_measured_by(:back, measure) and result.1.is_measured_by(:front, measure)
  }

  claim if is_measured and before.is_measured_by(measure) {
    cursor.has_kept_place(before, items, [right[0]], measure, test)
  }

  inside = Int(cursor.choose_item(end, side, measure, test))
  at = if side is :front { end.size() - 1 - inside } else { inside }
  cut_end_at(end, side, at, measure)
}

inline fn cut_end_at<M: Measure>(
  take end: End<M>,
  side: Side,
  at: Int,
  measure: M,
) -> (End<M>, End<M>) {
  spec items = old end.items(side)
  spec is_measured = (old end).is_measured_by(side, measure)

  proved require end.is_balanced() and 0 <= at < end.size() == items.size
  claim result.0.is_balanced() and result.1.is_balanced()
  claim identical(result.0.items(:back), items[..at])
    and identical(result.1.items(:front), items[at..])
  claim if is_measured {
    result.0.is_measured_by(:back, measure) and result.1.is_measured_by(:front, measure)
  }

  // Cutting off the last few pushes needs no leaf.
  var right_part = End<M>.empty, rest: read End<M> = end
  while side is :back and end.size() - at <= few and rest is :pushed(_, cell, size) {
    invariant rest.is_balanced() and right_part.is_balanced()
    invariant at < rest.size() == end.size() - right_part.size()
    invariant if side is :back {
      identical(rest.items(:back) + right_part.items(:front), items)
    }

    invariant if is_measured {
      rest.is_measured_by(side, measure) and right_part.is_measured_by(:front, measure)
    }

    proof cell.inner.has_its_size(side)
    right_part.push(cell.item, cell.summary, :front, measure)
    if size - 1 == at { return (cell.inner, right_part) }
    rest = cell.inner
  }

  run = end.into_run(side, measure) else never
  slot = run.start + at
  proof run.row.parts_around(run.start, slot, run.end)
  proof run.row.leaf_items_around(run.start, slot, run.end)
  (
    End.of(Run.between(run.row, run.start, slot, measure)),
    End.of(Run.between(run.row, slot, run.end, measure)),
  )
}

// The claims are written in terms of these definitions, which are never compiled.

internal spec fn Cut.items(self) -> [M.Item] { items_of(@left) + @found() + items_of(@right) }

internal spec fn Cut.found(self) -> [M.Item] { @child.items(0, @child.extent()) }

internal spec fn Cut.is_balanced(self, height: Int) -> Bool {
  is_balanced(@left, height)
    and @child.is_balanced(0, @child.extent(), height - 1)
    and is_balanced(@right, height)
}

internal spec fn Cut.is_measured_by(self, measure: M) -> Bool {
  is_measured_by(@left, measure)
    and @child.is_measured_by(0, @child.extent(), measure)
    and is_measured_by(@right, measure)
}
