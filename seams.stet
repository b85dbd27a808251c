// Packs the entries where two trees meet into new rows.

import ./measures { Measure }
import ./nodes { Node, are_balanced, are_measured_by, items_in, items_of_parts }
import ./rows { Row, min_width, width }
import ./runs { Run, items_of_run, run_is_balanced, run_is_measured_by, size_of }

// The entries where two levels meet: those of two runs, with up to three subtrees between them.
internal data Seam<M: Measure> { left: Run<M>?, between: List<Run<M>>, right: Run<M>? }

internal inline fn Seam.size(self) -> Int { size_of(@left) + @between.size + size_of(@right) }

// One subtree whose children are all the entries.
internal inline fn Seam.subtree(self, measure: M) -> Run<M> {
  proved require @is_balanced(@height()) and @size() <= width
  claim result.is_balanced(@height()) and result.start == 0
  claim result.end == result.row.extent() == @size()
  claim identical(result.items(), @items())
  claim if @is_measured_by(measure) { result.is_measured_by(measure) }

  proof @agrees_with_nodes(measure)

  if @between.is_empty() and @right is none and @left is some(run) and run.is_whole() { return run }
  var summary = if @left is some(run) { run.summary } else { measure.of_nothing() }
  for _at, child in @between {
    invariant if @is_measured_by(measure) {
      measure.summarizes(summary, items_of_run(@left) + items_of_all(@between[.._at]))
    }

    summary = measure.of_both(summary, child.summary)
  }

  if @right is some(run) { summary = measure.of_both(summary, run.summary) }
  Run.of(@row(0, @size(), measure), summary)
}

// As few subtrees as will hold the entries, which share them evenly.
internal fn Seam.subtrees(self, measure: M) -> List<Run<M>> {
  proved require @is_balanced(@height()) and @size() > width
  claim result.size > 0 and are_subtrees(result, @height())
  claim identical(items_of_all(result), @items())
  claim if @is_measured_by(measure) { all_are_measured_by(result, measure) }

  size = @size()
  count = size.ceil_div(width)
  proof @agrees_with_nodes(measure)
  var subtrees = List<Run<M>>(), start = 0
  subtrees.reserve(count)
  for number in 0..count {
    // The entries so far have been shared out equally.
    invariant subtrees.size == number and start == size * number / count and 0 <= start <= size
    invariant identical(items_of_all(subtrees), items_in(@nodes()[0..start]))

    end = size * (number + 1) / count

    // Equal shares of more than one row are each at least half a row.
    prove min_width <= end - start <= width and end <= size by { cases count == 2 }
    proof items_of_parts(@nodes(), 0, start, end)
    subtrees.push(@part(start, end, measure))
    start = end
  }

  prove start == size
  subtrees
}

// A subtree whose children are the entries from `start` up to `end`.
inline fn Seam.part(self, start: Int, end: Int, measure: M) -> Run<M> {
  proved require @is_balanced(@height()) and 0 <= start and end <= @size()
  proved require min_width <= end - start <= width
  claim result.is_subtree(@height()) and identical(result.items(), items_in(@nodes()[start..end]))
  claim if @is_measured_by(measure) { result.is_measured_by(measure) }

  proof @agrees_with_nodes(measure)
  row = @row(start, end, measure)
  Run.of(row, row.fold(0, row.size(), measure))
}

// A row of the entries from `start` up to `end`.
fn Seam.row(self, start: Int, end: Int, measure: M) -> Frozen<Row<M>> {
  proved require @is_balanced(@height()) and 0 <= start < end <= min(@size(), start + width)
  claim result.extent() == end - start
  claim identical(result.nodes()[0..end - start], @nodes()[start..end])

  spec nodes = @nodes()

  is_leaf = @between.is_empty() and (@left else @right else never).row.is_leaf()
  var row = Row<M>.blank(end - start, is_leaf, measure), at = -start
  if @left is some(run) { at = copy_overlap(edit row, run, at) }
  for _done, child in @between {
    invariant at == size_of(@left) + _done - start
    invariant row.is_leaf() == is_leaf and row.extent() == end - start
    invariant every slot in 0..min(at, end - start) {
      identical(row.nodes()[slot], nodes[start + slot])
    }

    if 0 <= at < end - start { row.set_child(at, child.row, child.summary) }
    at += 1
  }

  if @right is some(run) { _ = copy_overlap(edit row, run, at) }
  Frozen.of(row)
}

// Lays the run over the row, starting at `at`, which may be outside it.
// Copies what overlaps, and returns the slot after the run.
inline fn copy_overlap<M: Measure>(edit row: Row<M>, run: Run<M>, at: Int) -> Int {
  proved require run.is_balanced(run.height()) and row.is_leaf() == run.row.is_leaf()
  proved require -3 * width <= at <= 3 * width
  claim result == at + run.size()
  claim row.is_leaf() == old row.is_leaf() and row.extent() == old row.extent()
  claim every slot in 0..row.extent() {
    identical(
      row.nodes()[slot],
      if at <= slot < result { run.nodes()[slot - at] } else { (old row).nodes()[slot] },
    )
  }

  (first, last) = (max(at, 0), min(at + run.size(), Int(row.size())))
  if first < last {
    row.set_all(first, run.row.value, run.start + first - at, run.start + last - at)
  }

  at + run.size()
}

// The claims are written in terms of these definitions, which are never compiled.

internal spec fn Seam.items(self) -> [M.Item] {
  items_of_run(@left) + items_of_all(@between) + items_of_run(@right)
}

internal spec fn items_of_all<M: Measure>(runs: [Run<M>]) -> [M.Item] {
  runs.flat_map(run => run.items())
}

internal spec fn Seam.is_measured_by(self, measure: M) -> Bool {
  run_is_measured_by(@left, measure)
    and all_are_measured_by(@between, measure)
    and run_is_measured_by(@right, measure)
}

internal spec fn all_are_measured_by<M: Measure>(runs: [Run<M>], measure: M) -> Bool {
  every run in runs { run.is_measured_by(measure) }
}

// Whether it has entries, and they all have this height.
internal spec fn Seam.is_balanced(self, height: Int) -> Bool {
  claim if result { height == @height() }

  (@left is not none or @between.size > 0 or @right is not none)
    and run_is_balanced(@left, height)
    and are_subtrees(@between, height - 1)
    and run_is_balanced(@right, height)
}

// Whether these can go between a seam's runs, and their own entries have this height.
internal spec fn are_subtrees<M: Measure>(runs: [Run<M>], height: Int) -> Bool {
  runs.size <= 3 and every run in runs { run.is_subtree(height) }
}

internal spec fn Seam.height(self) -> Int {
  if @between.size > 0 { @between[0].height() + 1 } else { (@left else @right)?.height() else 0 }
}

spec fn Seam.nodes(self) -> [Node<M>] {
  claim if @is_balanced(@height()) { result.size == @size() }

  (@left?.nodes() else []) + as_nodes(@between) + (@right?.nodes() else [])
}

spec fn as_nodes<M: Measure>(runs: [Run<M>]) -> [Node<M>] {
  runs.map(run => run.row.as_node(run.summary))
}

proof fn Seam.agrees_with_nodes(self, measure: M) {
  require @is_balanced(@height())
  claim identical(items_in(@nodes()), @items()) and are_balanced(@nodes(), @height())
  claim if @is_measured_by(measure) { are_measured_by(@nodes(), measure) }

  subtrees_agree_with_nodes(@between, @height() - 1, measure)
}

proof fn subtrees_agree_with_nodes<M: Measure>(runs: [Run<M>], height: Int, measure: M) {
  require are_subtrees(runs, height)
  claim identical(items_in(as_nodes(runs)), items_of_all(runs))
  claim are_balanced(as_nodes(runs), height + 1)
  claim if all_are_measured_by(runs, measure) { are_measured_by(as_nodes(runs), measure) }
}
