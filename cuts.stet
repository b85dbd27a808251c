// Cuts a tree at the item where a test on the running summary turns true.
//
// Each half gets a run of each row that's cut, so only the rows on the way down to the item are
// read. In each function, a cursor that's looking at the part being cut chooses where.

import ./cursors { Cursor }
import ./ends { End }
import ./levels {
  Level, Middle, height_of, is_balanced, is_joint, is_measured_by, items_of, new_joint,
}
import ./measures { Measure }
import ./pieces { Thirds }
import ./rows { Row, Slot, min_width }
import ./runs { Digit, Run, Side, items_of_run, run_is_balanced, run_is_measured_by, trimmed }

// Up to this many of the last pushes are quicker to chain again than to cut from a new leaf.
const max_cut_from_chain = 4

// A row's subtree that has the place, and what's on either side of it.
data RowCut<M: Measure> { left: Run<M>?, right: Run<M>?, child: read Frozen<Row<M>> }

// The same for a middle.
internal data Cut<M: Measure> { left: Middle<M>, right: Middle<M>, child: read Frozen<Row<M>> }

// What a middle's entries are. Only the top middle's are leaves.
internal type Entries = leaves | taller

internal fn cut_middle<M: Measure>(
  middle: Middle<M>,
  entries: Entries,
  edit cursor: Cursor<M>,
  measure: M,
  test: fn(M.Summary) -> Bool,
) -> Cut<M> {
  from middle
  spec before = old cursor
  spec items = items_of(middle)

  proved require middle is not none and is_balanced(middle, height_of(middle))
  claim result.is_balanced(height_of(middle)) and identical(result.items(), items)
  claim result.child.extent() >= min_width
  claim is_joint(middle) or not (is_joint(result.left) or is_joint(result.right))
  claim cursor.has_skipped(before, items_of(result.left), items_of(result.right))
  claim if is_measured_by(middle, measure) { result.is_measured_by(measure) }
  claim if is_measured_by(middle, measure) and before.is_measured_by(measure) {
    cursor.has_kept_place(before, items, result.found(), measure, test)
  }

  spine = middle else panic("the search chose an empty middle")
  match spine.body {
    :level(level) => cut_level(level, entries, edit cursor, measure, test)
    :joint(left, leaf, right, _) => match cursor.choose(Thirds.of_spine(spine), measure, test) {
      :first => {
        cut = cut_middle(left, entries, edit cursor, measure, test)
        Cut { ..cut, right: new_joint(cut.right, leaf, right, measure) }
      }
      :second => Cut { left, right, child: leaf.row }
      :third => {
        cut = cut_middle(right, entries, edit cursor, measure, test)
        Cut { ..cut, left: new_joint(left, leaf, cut.left, measure) }
      }
    }
  }
}

inline fn cut_level<M: Measure>(
  level: Level<M>,
  entries: Entries,
  edit cursor: Cursor<M>,
  measure: M,
  test: fn(M.Summary) -> Bool,
) -> Cut<M> {
  from level
  spec before = old cursor
  spec items = level.items()

  proved require level.is_balanced(level.height()) and level.height() > 0
  claim result.is_balanced(level.height()) and identical(result.items(), items)
  claim result.child.extent() >= min_width
  claim not (is_joint(result.left) or is_joint(result.right))
  claim cursor.has_skipped(before, items_of(result.left), items_of(result.right))
  claim if level.is_measured_by(measure) { result.is_measured_by(measure) }
  claim if level.is_measured_by(measure) and before.is_measured_by(measure) {
    cursor.has_kept_place(before, items, result.found(), measure, test)
  }

  match cursor.choose(Thirds.of_level(level), measure, test) {
    :first => {
      run = level.front else panic("the search chose an empty digit")
      cut = cut_row(run.row, run.start, run.end, edit cursor, measure, test)
      Cut {
        left: half(none, none, cut.left, entries, measure),
        right: half(cut.right, level.middle, level.back, entries, measure),
        child: cut.child,
      }
    }
    :second => {
      outer = cut_middle(level.middle, :taller, edit cursor, measure, test)
      cut = cut_row(outer.child, 0, outer.child.size(), edit cursor, measure, test)
      Cut {
        left: half(level.front, outer.left, cut.left, entries, measure),
        right: half(cut.right, outer.right, level.back, entries, measure),
        child: cut.child,
      }
    }
    :third => {
      run = level.back else panic("the search chose an empty digit")
      cut = cut_row(run.row, run.start, run.end, edit cursor, measure, test)
      Cut {
        left: half(level.front, level.middle, cut.left, entries, measure),
        right: half(cut.right, none, none, entries, measure),
        child: cut.child,
      }
    }
  }
}

inline fn half<M: Measure>(
  take front: Digit<M>,
  take middle: Middle<M>,
  take back: Digit<M>,
  entries: Entries,
  measure: M,
) -> Middle<M> {
  spec level = old Level { front, middle, back }

  proved require level.is_empty() or (level.is_balanced(level.height()) and level.height() > 0)
  claim is_balanced(result, level.height()) and not is_joint(result)
  claim (result is none) == level.is_empty() and identical(items_of(result), level.items())
  claim if level.is_measured_by(measure) { is_measured_by(result, measure) }

  if middle is none and entries is :taller {
    (front, back) = (trimmed(front, measure), trimmed(back, measure))
  }

  Level { front, middle, back }.into_middle(measure)
}

// Cuts the row's subtrees from `first` up to `end`, and leaves out the one that has the place.
inline fn cut_row<M: Measure>(
  row: Frozen<Row<M>>,
  first: Slot,
  end: Slot,
  edit cursor: Cursor<M>,
  measure: M,
  test: fn(M.Summary) -> Bool,
) -> RowCut<M> {
  from row
  spec before = old cursor
  spec height = row.height_at(first)
  spec items = row.items(first, end)
  spec is_measured = row.is_measured_by(first, end, measure)
  spec size = result.child.extent()
  spec found = result.child.items(0, size)
  spec left = items_of_run(result.left)
  spec right = items_of_run(result.right)

  proved require row.is_balanced(first, end, height) and height > 0
  claim result.child.is_balanced(0, size, height - 1) and size >= min_width
  claim run_is_balanced(result.left, height) and run_is_balanced(result.right, height)
  claim identical(left + found + right, items)
  claim cursor.has_skipped(before, left, right)
  claim if is_measured {
    run_is_measured_by(result.left, measure)
      and result.child.is_measured_by(0, size, measure)
      and run_is_measured_by(result.right, measure)
  }

  claim if is_measured and before.is_measured_by(measure) {
    cursor.has_kept_place(before, items, found, measure, test)
  }

  row.prefetch()
  at = cursor.choose_entry(row.value, first, end, measure, test)
  proof row.entry_is_measured(first, at, end, measure)

  // The child loads while the two sides are summarized.
  child = row.child(at)
  child.prefetch()
  RowCut {
    left: Run.between(row, first, at, measure),
    right: Run.between(row, at + 1, end, measure),
    child,
  }
}

// Cuts a whole leaf into a back end, and a front end that starts with the item at the place.
internal inline fn cut_leaf<M: Measure>(
  leaf: Frozen<Row<M>>,
  edit cursor: Cursor<M>,
  measure: M,
  test: fn(M.Summary) -> Bool,
) -> (End<M>, End<M>) {
  spec before = old cursor
  spec items = leaf.items(0, leaf.extent())
  spec is_measured = leaf.is_measured_by(0, leaf.extent(), measure)
  spec left = result.0.items(:back)
  spec right = result.1.items(:front)

  proved require leaf.is_balanced(0, leaf.extent(), 0)
  claim result.0.is_balanced() and result.1.is_balanced() and right.size > 0
  claim identical(left + right, items) and identical(cursor.passed(), before.passed() + left)
  claim if is_measured { halves_are_measured_by(result, measure) }
  claim if is_measured and before.is_measured_by(measure) {
    cursor.has_kept_place(before, items, [right[0]], measure, test)
  }

  leaf.prefetch()
  slot = cursor.choose_entry(leaf.value, 0, leaf.size(), measure, test)
  proof leaf.leaf_items_around(0, slot, leaf.extent())
  cut_leaf_at(leaf, 0, slot, leaf.size(), measure)
}

// Cuts an end, which mustn't be empty, into a back end and a front end.
internal inline fn cut_end<M: Measure>(
  take end: End<M>,
  side: Side,
  edit cursor: Cursor<M>,
  measure: M,
  test: fn(M.Summary) -> Bool,
) -> (End<M>, End<M>) {
  spec before = old cursor
  spec items = old end.items(side)
  spec is_measured = (old end).is_measured_by(side, measure)
  spec left = result.0.items(:back)
  spec right = result.1.items(:front)

  proved require end is not :empty and end.is_balanced()
  claim result.0.is_balanced() and result.1.is_balanced() and right.size > 0
  claim identical(left + right, items) and identical(cursor.passed(), before.passed() + left)
  claim if is_measured { halves_are_measured_by(result, measure) }
  claim if is_measured and before.is_measured_by(measure) {
    cursor.has_kept_place(before, items, [right[0]], measure, test)
  }

  at = Int(cursor.choose_item(end, side, measure, test))
  if side is :back
      and end.size() - at <= max_cut_from_chain
      and cut_chain_at(end, at, measure) is some(halves) {
    return halves
  }

  run = end.into_run(side, measure) else never
  cut_leaf_at(run.row, run.start, run.start + at, run.end, measure)
}

// Cuts a back end without making a leaf, by chaining its items from `at` on again. Returns none
// unless they're all on its chain.
inline fn cut_chain_at<M: Measure>(end: End<M>, at: Int, measure: M) -> (End<M>, End<M>)? {
  spec items = end.items(:back)
  spec is_measured = end.is_measured_by(:back, measure)

  proved require end.is_balanced() and 0 <= at < end.size() == items.size
  claim if result is some(halves) { are_halves(halves, items, at) }
  claim if result is some(halves) and is_measured { halves_are_measured_by(halves, measure) }

  var right = End<M>.empty, rest: read End<M> = end
  while rest is :pushed(_, cell, size) {
    invariant rest.is_balanced() and right.is_balanced()
    invariant at < rest.size() == end.size() - right.size()
    invariant identical(rest.items(:back) + right.items(:front), items)
    invariant if is_measured {
      rest.is_measured_by(:back, measure) and right.is_measured_by(:front, measure)
    }

    proof cell.inner.has_its_size(:back)
    right.push(cell.item, cell.summary, :front, measure)
    if size - 1 == at { return (cell.inner, right) }
    rest = cell.inner
  }

  none
}

// Cuts a leaf's items from `start` up to `end`, just before this slot.
inline fn cut_leaf_at<M: Measure>(
  leaf: Frozen<Row<M>>,
  start: Slot,
  slot: Int,
  end: Slot,
  measure: M,
) -> (End<M>, End<M>) {
  proved require leaf.is_balanced(start, end, 0) and start <= slot < end
  claim are_halves(result, leaf.items(start, end), slot - start)
  claim if leaf.is_measured_by(start, end, measure) { halves_are_measured_by(result, measure) }

  proof leaf.parts_around(start, slot, end)
  proof leaf.leaf_items_around(start, slot, end)
  (End.of(Run.between(leaf, start, slot, measure)), End.of(Run.between(leaf, slot, end, measure)))
}

// The claims are written in terms of these definitions, which are never compiled.

internal spec fn Cut.items(self) -> [M.Item] { items_of(@left) + @found() + items_of(@right) }

internal spec fn Cut.found(self) -> [M.Item] { @child.items(0, @child.extent()) }

internal spec fn Cut.is_balanced(self, height: Int) -> Bool {
  is_balanced(@left, height)
    and @child.is_balanced(0, @child.extent(), height - 1)
    and is_balanced(@right, height)
}

internal spec fn Cut.is_measured_by(self, measure: M) -> Bool {
  is_measured_by(@left, measure)
    and @child.is_measured_by(0, @child.extent(), measure)
    and is_measured_by(@right, measure)
}

// Whether these are a back end of the items before `at`, and a front end of the rest.
spec fn are_halves<M: Measure>(halves: (End<M>, End<M>), items: [M.Item], at: Int) -> Bool {
  halves.0.is_balanced()
    and halves.1.is_balanced()
    and 0 <= at < items.size
    and identical(halves.0.items(:back), items[..at])
    and identical(halves.1.items(:front), items[at..])
}

internal spec fn halves_are_measured_by<M: Measure>(halves: (End<M>, End<M>), measure: M) -> Bool {
  halves.0.is_measured_by(:back, measure) and halves.1.is_measured_by(:front, measure)
}
