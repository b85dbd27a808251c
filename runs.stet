// Some neighboring entries of a shared row. Cutting a row gives two runs of it, and copies nothing.

import ./measures { Measure }
import ./rows { Place, Row, width }

internal type Side = front | back

// A run is never empty. A subtree is passed around as a run of its whole row.
internal data Run<M: Measure> { summary: M.Summary, row: Frozen<Row<M>>, start: Place, end: Place }

internal inline fn Run.of(take row: Frozen<Row<M>>, take summary: M.Summary) -> Run<M> {
  Run { summary, start: 0, end: row.size(), row }
}

// The row's entries from `start` up to `end`, if there are any.
internal inline fn Run.between(row: Frozen<Row<M>>, start: Int, end: Int, measure: M) -> Run<M>? {
  if start == end { return none }
  Run { summary: row.fold(start, end, measure), row, start: Place(start), end: Place(end) }
}

internal inline fn Run.size(self) -> Int { Int(@end) - @start }

internal inline fn size_of<M: Measure>(run: Run<M>?) -> Int {
  if run is some(it) { it.size() } else { 0 }
}

internal inline fn Run.is_whole(self) -> Bool { @start == 0 and @end == @row.size() }

// The same entries in a row of their own, where there's room for more on this side.
internal fn Run.moved(self, side: Side, measure: M) -> Run<M> {
  start = if side is :front { width - @size() } else { 0 }
  var row = Row<M>.blank(start + @size(), @row.is_leaf(), measure)
  row.set_all(start, @row.value, @start, @end)
  Run { summary: @summary, row: Frozen.of(row), start: Place(start), end: Place(start + @size()) }
}

// The run with one more subtree on this side. It mustn't be full.
internal inline fn with_child<M: Measure>(
  take digit: Run<M>?,
  take child: Run<M>,
  side: Side,
  measure: M,
) -> Run<M> {
  var run = take digit else {
    at = if side is :front { width - 1 } else { 0 }
    var row = Row<M>.blank(at + 1, false, measure)
    row.set_child(at, child.row, child.summary)
    return Run { summary: child.summary, row: Frozen.of(row), start: Place(at), end: Place(at + 1) }
  }

  if (if side is :front { run.start == 0 } else { run.end == width }) {
    run = run.moved(side, measure)
  }

  at = if side is :front { run.start - 1 } else { run.end }
  run.row.edit_value(row => row.set_child(at, child.row, child.summary))
  match side {
    :front => Run { ..run, summary: measure.of_both(child.summary, run.summary), start: at }
    :back => Run { ..run, summary: measure.of_both(run.summary, child.summary), end: at + 1 }
  }
}

// The subtree on this side, and the rest of the run. The row lets go of the subtree, so that a
// queue doesn't hold on to what has been popped.
internal inline fn Run.pop_child(take self, side: Side, measure: M) -> (Run<M>, Run<M>?) {
  at = if side is :front { @start } else { @end - 1 }
  if @size() == 1 { return (Run.of(@row.child(at), @summary), none) }
  child = Run.of(@row.edit_value(row => row.take_child(at)), @row.summaries[at])
  match side {
    :front => (child, Run.between(@row, at + 1, @end, measure))
    :back => (child, Run.between(@row, @start, at, measure))
  }
}

// The first half of the run and the second. The one on this side has any entry that's left over.
internal fn Run.halves(self, side: Side, measure: M) -> (Run<M>?, Run<M>?) {
  at = @start + (@size() + Int(side is :front)) / 2
  (Run.between(@row, @start, at, measure), Run.between(@row, at, @end, measure))
}

// The claims are written in terms of these definitions, which are never compiled.

internal spec fn Run.items(self) -> [M.Item] { @row.items(@start, @end) }

// Whether the summary here, and each one below it, summarizes its items.
internal spec fn Run.is_measured_by(self, measure: M) -> Bool {
  measure.summarizes(@summary, @items()) and @row.is_measured_by(@start, @end, measure)
}

internal spec fn Run.is_balanced(self, height: Int) -> Bool {
  @row.is_balanced(@start, @end, height)
}
