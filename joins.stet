// Concatenates two trees. At each level, the two digits that meet are copied into new rows, which
// go between the two middles. So joining the halves of a cut makes one row for each that was cut.

import ./digits { Digit }
import ./levels { Level, Middle, is_joint, joint }
import ./measures { Measure }
import ./rows { Count, Entry, Row, min_width, width }

// The entries where two levels meet. `right` is a front digit, and the others are back digits.
data Seam<M: Measure> { left: Digit<M>, between: Digit<M>, right: Digit<M> }

// `left`'s entries, then those of the back digit `between`, and then `right`'s.
internal inline fn join_levels<M: Measure>(
  take left: Level<M>,
  take between: Digit<M>,
  take right: Level<M>,
  measure: M,
) -> Level<M> {
  // A level's only digit always joins the seam.
  if left.middle is none and left.back.is_empty() {
    left.back = replace(edit left.front, Digit()).packed(:front, measure)
  }

  if right.middle is none and right.front.is_empty() {
    right.front = replace(edit right.back, Digit()).packed(:back, measure)
  }

  seam = Seam { left: left.back, between, right: right.front }
  size = seam.size()
  if size > width {
    // allow(deep-input): the depth is logarithmic.
    middle = join_middles(left.middle, seam.parents(measure), right.middle, measure)
    return Level { front: left.front, middle, back: right.back }
  }

  parent = seam.parent(measure)
  if left.middle is none and left.front.is_empty() {
    return Level { front: Digit.of(parent), middle: right.middle, back: right.back }
  }

  if right.middle is none and right.back.is_empty() {
    return Level { front: left.front, middle: left.middle, back: Digit.of(parent) }
  }

  if size < min_width {
    (left.back, right.front) = (Digit(), Digit())
    return join_short(left, Digit.of(parent), right, measure)
  }

  middle = if seam.has_items() {
    joint(joined(left.middle, measure), parent, joined(right.middle, measure), measure)
  } else {
    join_middles(left.middle, Digit.of_one(parent), right.middle, measure)
  }

  Level { front: left.front, middle, back: right.back }
}

// `between` is too short for a row, so this tries again with the entries that come before it.
fn join_short<M: Measure>(
  take left: Level<M>,
  take between: Digit<M>,
  take right: Level<M>,
  measure: M,
) -> Level<M> {
  left.refill(:back, measure)
  join_levels(left, between, right, measure)
}

fn join_middles<M: Measure>(
  take left: Middle<M>,
  take between: Digit<M>,
  take right: Middle<M>,
  measure: M,
) -> Middle<M> {
  join_levels(Level.of(left, measure), between, Level.of(right, measure), measure)
    .into_middle(measure)
}

// The same entries, in a middle that isn't a joint.
inline fn joined<M: Measure>(take middle: Middle<M>, measure: M) -> Middle<M> {
  if is_joint(middle) { Level.of(middle, measure).into_middle(measure) } else { middle }
}

// The level that a joint stands for.
internal fn join_parts<M: Measure>(
  take left: Middle<M>,
  take leaf: Entry<M>,
  take right: Middle<M>,
  measure: M,
) -> Level<M> {
  var left_level = Level.of(left, measure), right_level = Level.of(right, measure)
  if left_level.is_empty() {
    right_level.push(leaf, :front, measure)
    return right_level
  }

  if right_level.is_empty() {
    left_level.push(leaf, :back, measure)
    return left_level
  }

  join_levels(left_level, Digit.of_one(leaf), right_level, measure)
}

inline fn Seam.has_items(self) -> Bool {
  @left.has_items() or @between.has_items() or @right.has_items()
}

inline fn Seam.size(self) -> Int { Int(@left.size()) + @between.size() + @right.size() }

// A row of the entries from `start` up to `end`.
fn Seam.row(self, start: Int, end: Int, measure: M) -> Frozen<Row<M>> {
  var row = Row<M>.blank(Count(end - start), @has_items(), measure)
  @left.copy_to(edit row, -start, :back)
  @between.copy_to(edit row, @left.size() - start, :back)
  @right.copy_to(edit row, Int(@left.size()) + @between.size() - start, :front)
  Frozen.of(row)
}

// One subtree whose children are all the entries.
inline fn Seam.parent(self, measure: M) -> Entry<M> {
  summary = measure.combine(
    measure.combine(@left.summary(measure), @between.summary(measure)),
    @right.summary(measure),
  )
  Entry { summary, link: :row(@row(0, @size(), measure)) }
}

// A back digit of as few subtrees as will hold the entries, which share them evenly.
fn Seam.parents(self, measure: M) -> Digit<M> {
  size = @size()
  count = size.ceil_div(width)
  var parents = Digit<M>()
  for number in 0..count {
    row = @row(size * number / count, size * (number + 1) / count, measure)
    parents.push(
      Entry { summary: row.fold(0, row.size(), measure), link: :row(row) },
      :back,
      measure,
    )
  }

  parents
}
