// Concatenates two trees. At each level, the two ends that meet are copied into new rows, which go
// between the two middles. So joining the halves of a cut makes one row for each that was cut.

import ./levels { Level, Middle, is_joint, joint, pushed }
import ./measures { Measure }
import ./rows { min_width, width }
import ./runs { Run }
import ./seams { Seam }

// `left`'s entries, then the subtrees in `between`, and then `right`'s. There's at least one.
internal fn join_levels<M: Measure>(
  take left: Level<M>,
  take between: List<Run<M>>,
  take right: Level<M>,
  measure: M,
) -> Level<M> {
  // A level's only run always joins the seam.
  if left.middle is none and left.back is none { left.back = left.front.take() }
  if right.middle is none and right.front is none { right.front = right.back.take() }
  var seam = Seam { left: left.back, between, right: right.front }
  size = seam.size()
  if size > width {
    middle = join_middles(left.middle, seam.subtrees(measure), right.middle, measure)
    return Level { front: left.front, middle, back: right.back }
  }

  subtree = seam.subtree(measure)
  if left.middle is none and left.front is none {
    return Level { front: subtree, middle: right.middle, back: right.back }
  }

  if right.middle is none and right.back is none {
    return Level { front: left.front, middle: left.middle, back: subtree }
  }

  // A row that would be too short tries again with the entries that come before it.
  if size < min_width {
    left.back = none
    left.refill(:back, measure)
    right.front = subtree
    return join_levels(left, [], right, measure)
  }

  middle = if subtree.row.is_leaf() {
    joint_of(left.middle, subtree, right.middle, measure)
  } else {
    seam.between.clear()
    seam.between.push(subtree)
    join_middles(left.middle, seam.between, right.middle, measure)
  }

  Level { front: left.front, middle, back: right.back }
}

// There's at least one subtree between them. If those are leaves, the result is a joint.
inline fn join_middles<M: Measure>(
  take left: Middle<M>,
  take between: List<Run<M>>,
  take right: Middle<M>,
  measure: M,
) -> Middle<M> {
  if not between[0].row.is_leaf() {
    return join_levels(Level.of(left, measure), between, Level.of(right, measure), measure)
      .into_middle(measure)
  }

  last = between.pop() else panic("there's a subtree between them")
  for leaf in take between { left = pushed(left, leaf, :back, measure) }
  joint_of(left, last, right, measure)
}

inline fn joint_of<M: Measure>(
  take left: Middle<M>,
  take leaf: Run<M>,
  take right: Middle<M>,
  measure: M,
) -> Middle<M> {
  joint(joined(left, measure), leaf, joined(right, measure), measure)
}

// The same entries, in a middle that isn't a joint.
inline fn joined<M: Measure>(take middle: Middle<M>, measure: M) -> Middle<M> {
  if is_joint(middle) { Level.of(middle, measure).into_middle(measure) } else { middle }
}

// The level that a joint stands for.
internal fn join_parts<M: Measure>(
  take left: Middle<M>,
  take leaf: Run<M>,
  take right: Middle<M>,
  measure: M,
) -> Level<M> {
  join_levels(Level.of(left, measure), [leaf], Level.of(right, measure), measure)
}
