// Concatenates two trees. At each level, the two ends that meet are copied into new rows, which go
// between the two middles. So joining the halves of a cut makes one row for each that was cut.

import ./levels { Level, Middle, is_joint, joint, pushed }
import ./measures { Measure }
import ./rows { Row, min_width, width }
import ./runs { Run, size_of }

// The entries where two levels meet: those of two runs, with up to three subtrees between them.
data Seam<M: Measure> { left: Run<M>?, between: List<Run<M>>, right: Run<M>? }

// `left`'s entries, then the subtrees in `between`, and then `right`'s. There's at least one.
internal fn join_levels<M: Measure>(
  take left: Level<M>,
  take between: List<Run<M>>,
  take right: Level<M>,
  measure: M,
) -> Level<M> {
  // A level's only run always joins the seam.
  if left.middle is none and left.back is none { left.back = left.front.take() }
  if right.middle is none and right.front is none { right.front = right.back.take() }
  var seam = Seam { left: left.back, between, right: right.front }
  size = seam.size()
  if size > width {
    middle = join_middles(left.middle, seam.subtrees(measure), right.middle, measure)
    return Level { front: left.front, middle, back: right.back }
  }

  subtree = seam.subtree(measure)
  if left.middle is none and left.front is none {
    return Level { front: subtree, middle: right.middle, back: right.back }
  }

  if right.middle is none and right.back is none {
    return Level { front: left.front, middle: left.middle, back: subtree }
  }

  // A row that would be too short tries again with the entries that come before it.
  if size < min_width {
    left.back = none
    left.refill(:back, measure)
    right.front = subtree
    return join_levels(left, [], right, measure)
  }

  middle = if subtree.row.is_leaf() {
    joint_of(left.middle, subtree, right.middle, measure)
  } else {
    seam.between.clear()
    seam.between.push(subtree)
    join_middles(left.middle, seam.between, right.middle, measure)
  }

  Level { front: left.front, middle, back: right.back }
}

// There's at least one subtree between them. If those are leaves, the result is a joint.
inline fn join_middles<M: Measure>(
  take left: Middle<M>,
  take between: List<Run<M>>,
  take right: Middle<M>,
  measure: M,
) -> Middle<M> {
  if not between[0].row.is_leaf() {
    return join_levels(Level.of(left, measure), between, Level.of(right, measure), measure)
      .into_middle(measure)
  }

  last = between.pop() else panic("there's a subtree between them")
  for leaf in take between { left = pushed(left, leaf, :back, measure) }
  joint_of(left, last, right, measure)
}

inline fn joint_of<M: Measure>(
  take left: Middle<M>,
  take leaf: Run<M>,
  take right: Middle<M>,
  measure: M,
) -> Middle<M> {
  joint(joined(left, measure), leaf, joined(right, measure), measure)
}

// The same entries, in a middle that isn't a joint.
inline fn joined<M: Measure>(take middle: Middle<M>, measure: M) -> Middle<M> {
  if is_joint(middle) { Level.of(middle, measure).into_middle(measure) } else { middle }
}

// The level that a joint stands for.
internal fn join_parts<M: Measure>(
  take left: Middle<M>,
  take leaf: Run<M>,
  take right: Middle<M>,
  measure: M,
) -> Level<M> {
  join_levels(Level.of(left, measure), [leaf], Level.of(right, measure), measure)
}

inline fn Seam.size(self) -> Int { size_of(@left) + @between.size + size_of(@right) }

// One subtree whose children are all the entries.
inline fn Seam.subtree(self, measure: M) -> Run<M> {
  if @between.is_empty() and @right is none and @left is some(run) and run.is_whole() { return run }
  var summary = if @left is some(run) { run.summary } else { measure.of_nothing() }
  for child in @between { summary = measure.of_both(summary, child.summary) }
  if @right is some(run) { summary = measure.of_both(summary, run.summary) }
  Run.of(@row(0, @size(), measure), summary)
}

// As few subtrees as will hold the entries, which share them evenly.
fn Seam.subtrees(self, measure: M) -> List<Run<M>> {
  size = @size()
  count = size.ceil_div(width)
  List.filled_by(count, number => {
    row = @row(size * number / count, size * (number + 1) / count, measure)
    Run.of(row, row.fold(0, row.size(), measure))
  })
}

// A row of the entries from `start` up to `end`.
fn Seam.row(self, start: Int, end: Int, measure: M) -> Frozen<Row<M>> {
  is_leaf =
    @between.is_empty() and (@left else @right else panic("the seam isn't empty")).row.is_leaf()
  var row = Row<M>.blank(end - start, is_leaf, measure), at = -start
  if @left is some(run) { at = copy_overlap(edit row, run, at) }
  for child in @between {
    if 0 <= at < end - start { row.set_child(at, child.row, child.summary) }
    at += 1
  }

  if @right is some(run) { _ = copy_overlap(edit row, run, at) }
  Frozen.of(row)
}

// Lays the run over the row, starting at `at`, which may be outside it.
// Copies what overlaps, and returns the place after the run.
inline fn copy_overlap<M: Measure>(edit row: Row<M>, run: Run<M>, at: Int) -> Int {
  (first, last) = (max(at, 0), min(at + run.size(), Int(row.size())))
  if first < last {
    row.set_all(first, run.row.value, run.start + first - at, run.start + last - at)
  }

  at + run.size()
}
