// Some neighboring entries of a shared row. Cutting a row gives two runs of it, and copies nothing.

import ./measures { Measure }
import ./nodes { Node, items_of_parts }
import ./rows { Row, Slot, min_width, width }

internal type Side = front | back

// The summary of `outer`'s items and `inner`'s, with `outer`'s on this side.
internal inline fn Side.combined<M: Measure>(
  self,
  outer: M.Summary,
  inner: M.Summary,
  measure: M,
) -> M.Summary {
  if self is :front { measure.of_both(outer, inner) } else { measure.of_both(inner, outer) }
}

// A run is never empty. A subtree is passed around as a run of its whole row.
internal data Run<M: Measure> { summary: M.Summary, row: Frozen<Row<M>>, start: Slot, end: Slot }

// What a level keeps at its front or its back, which is none if that's empty.
internal type Digit<M: Measure> = Run<M>?

internal inline fn Run.of(take row: Frozen<Row<M>>, take summary: M.Summary) -> Run<M> {
  Run { summary, start: 0, end: row.size(), row }
}

// The row's entries from `start` up to `end`, if there are any.
internal inline fn Run.between(row: Frozen<Row<M>>, start: Int, end: Int, measure: M) -> Run<M>? {
  proved require 0 <= start <= end <= width
  claim (result is none) == (start == end)
  claim if result is some(run) {
    identical(run.row, row) and run.start == start and run.end == end
  }

  claim identical(items_of_run(result), row.items(start, end))
  claim if row.is_measured_by(start, end, measure) { run_is_measured_by(result, measure) }

  if start == end { return none }
  Run { summary: row.fold(start, end, measure), row, start: Slot(start), end: Slot(end) }
}

internal inline fn Run.size(self) -> Int { Int(@end) - @start }

internal inline fn size_of<M: Measure>(run: Run<M>?) -> Int {
  if run is some(it) { it.size() } else { 0 }
}

internal inline fn Run.is_whole(self) -> Bool { @start == 0 and @end == @row.size() }

// The same entries in a row of their own, where there's room for more on this side.
internal fn Run.moved(self, side: Side, measure: M) -> Run<M> {
  proved require @is_balanced(@height())
  claim if side is :front { result.end == width } else { result.start == 0 }
  claim result.size() == @size() and result.is_balanced(@height())
  claim identical(result.items(), @items())
  claim if @is_measured_by(measure) { result.is_measured_by(measure) }

  start = if side is :front { width - @size() } else { 0 }
  var row = Row<M>.blank(start + @size(), @row.is_leaf(), measure)
  row.set_all(start, @row.value, @start, @end)
  Run { summary: @summary, row: Frozen.of(row), start: Slot(start), end: Slot(start + @size()) }
}

// A run keeps its whole row alive. At a tree's deepest level that could be many times the size of
// the tree, so there a small run of tall subtrees gets a row of its own.
internal inline fn trimmed<M: Measure>(take digit: Digit<M>, measure: M) -> Digit<M> {
  spec height = old (digit?.height() else 0)

  proved require run_is_balanced(digit, height)
  claim (result is none) == (digit is none) and run_is_balanced(result, height)
  claim identical(items_of_run(result), items_of_run(digit))
  claim if run_is_measured_by(digit, measure) { run_is_measured_by(result, measure) }

  if digit is some(run) and 4 * run.size() <= run.row.size() {
    run.moved(:back, measure)
  } else {
    digit
  }
}

// The digit with one more subtree on this side. It mustn't be full.
internal inline fn with_child<M: Measure>(
  take digit: Digit<M>,
  take child: Run<M>,
  side: Side,
  measure: M,
) -> Run<M> {
  proved require child.is_subtree(child.height())
  proved require run_is_balanced(digit, child.height() + 1) and size_of(digit) < width
  claim result.is_balanced(child.height() + 1)
  claim identical(result.items(), side.added(child.items(), items_of_run(digit)))
  claim if run_is_measured_by(digit, measure) and child.is_measured_by(measure) {
    result.is_measured_by(measure)
  }

  spec node = child.row.as_node(child.summary)
  prove node.is_balanced(child.height() + 1) and identical(node.items(), child.items())

  var run = take digit else {
    at = if side is :front { width - 1 } else { 0 }
    var row = Row<M>.blank(at + 1, false, measure)
    row.set_child(at, child.row, child.summary)
    prove identical(row.nodes()[at..at + 1], [node])
    return Run { summary: child.summary, row: Frozen.of(row), start: Slot(at), end: Slot(at + 1) }
  }

  if (if side is :front { run.start == 0 } else { run.end == width }) {
    run = run.moved(side, measure)
  }

  at = if side is :front { run.start - 1 } else { run.end }
  spec others = run.row.nodes()[run.start..run.end]
  run.row.edit_value(row => row.set_child(at, child.row, child.summary))
  prove if side is :front {
    identical(run.row.nodes()[at..run.end], [node] + others)
  } else {
    identical(run.row.nodes()[run.start..at + 1], others + [node])
  }

  match side {
    :front => Run { ..run, summary: measure.of_both(child.summary, run.summary), start: at }
    :back => Run { ..run, summary: measure.of_both(run.summary, child.summary), end: at + 1 }
  }
}

// The subtree on this side, and the rest of the run. The row lets go of the subtree, so that a
// queue doesn't hold on to what has been popped.
internal inline fn Run.pop_child(take self, side: Side, measure: M) -> (Run<M>, Run<M>?) {
  proved require @is_balanced(@height()) and @height() > 0
  claim result.0.is_subtree(@height() - 1) and run_is_balanced(result.1, @height())
  claim identical(side.added(result.0.items(), items_of_run(result.1)), @items())
  claim if @is_measured_by(measure) {
    result.0.is_measured_by(measure) and run_is_measured_by(result.1, measure)
  }

  at = if side is :front { @start } else { @end - 1 }
  proof @outermost_entry(side)

  if @size() == 1 { return (Run.of(@row.child(at), @summary), none) }
  child = Run.of(@row.edit_value(row => row.take_child(at)), @row.summaries[at])
  match side {
    :front => (child, Run.between(@row, at + 1, @end, measure))
    :back => (child, Run.between(@row, @start, at, measure))
  }
}

// The first half of the run and the second. The one on this side has any entry that's left over.
internal fn Run.halves(self, side: Side, measure: M) -> (Run<M>?, Run<M>?) {
  proved require @is_balanced(0) and @size() > 1
  claim result.0 is not none and result.1 is not none
  claim run_is_balanced(result.0, 0) and run_is_balanced(result.1, 0)
  claim identical(items_of_run(result.0) + items_of_run(result.1), @items())
  claim if @is_measured_by(measure) {
    run_is_measured_by(result.0, measure) and run_is_measured_by(result.1, measure)
  }

  at = @start + (@size() + Int(side is :front)) / 2
  proof items_of_parts(@row.nodes(), @start, at, @end)
  (Run.between(@row, @start, at, measure), Run.between(@row, at, @end, measure))
}

// The claims are written in terms of these definitions, which are never compiled.

// `items`, with `outer` on this side of them.
internal spec fn Side.added<T: Exact>(self, outer: [T], items: [T]) -> [T] {
  if self is :front { outer + items } else { items + outer }
}

internal spec fn Side.end_of<T: Exact>(self, items: [T]) -> T? {
  if self is :front { items.first() } else { items.last() }
}

internal spec fn Run.nodes(self) -> [Node<M>] {
  if 0 <= @start <= @end <= width { @row.nodes()[@start..@end] } else { [] }
}

internal spec fn Run.items(self) -> [M.Item] { @row.items(@start, @end) }

// Whether the summary here, and each one below it, summarizes its items.
internal spec fn Run.is_measured_by(self, measure: M) -> Bool {
  measure.summarizes(@summary, @items()) and @row.is_measured_by(@start, @end, measure)
}

// Whether its entries all have this height.
internal spec fn Run.is_balanced(self, height: Int) -> Bool {
  @row.is_balanced(@start, @end, height)
}

// Whether it also has the whole of a row that's full enough to be another's child.
internal spec fn Run.is_subtree(self, height: Int) -> Bool {
  @is_balanced(height) and @start == 0 and @end == @row.extent() and @end >= min_width
}

// The height of its first entry.
internal spec fn Run.height(self) -> Int { @row.height_at(@start) }

// The same three for a run that may be missing.

internal spec fn items_of_run<M: Measure>(run: Run<M>?) -> [M.Item] { run?.items() else [] }

internal spec fn run_is_measured_by<M: Measure>(run: Run<M>?, measure: M) -> Bool {
  run?.is_measured_by(measure) else true
}

internal spec fn run_is_balanced<M: Measure>(run: Run<M>?, height: Int) -> Bool {
  run?.is_balanced(height) else true
}

// A run's items are those of its entry on this side, and those of the rest.
internal proof fn Run.outermost_entry(self, side: Side) {
  spec node = @row.nodes()[if side is :front { Int(@start) } else { @end - 1 }]
  spec rest = if side is :front {
    @row.items(@start + 1, @end)
  } else {
    @row.items(@start, @end - 1)
  }

  require @is_balanced(@height())

  claim node.is_balanced(@height()) and identical(side.added(node.items(), rest), @items())
}
