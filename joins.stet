// Concatenates two trees. At each level, the two digits that meet are copied into new rows, which
// go between the two middles. So joining the halves of a cut makes one row for each that was cut.

import ./levels {
  Level, Middle, can_be_joint, is_balanced, is_joint, is_measured_by, items_of, new_joint, pushed,
}
import ./measures { Measure }
import ./rows { min_width, width }
import ./runs { Run }
import ./seams { Seam, all_are_measured_by, are_subtrees, items_of_all }

// `left`'s entries, then the subtrees in `between`, and then `right`'s. There's at least one.
//
// Each further call has fewer items on the left or the right, or else has given `left` a back.
// levels.stet explains the first part of each `decreases`.
internal fn join_levels<M: Measure>(
  take left: Level<M>,
  take between: List<Run<M>>,
  take right: Level<M>,
  measure: M,
) -> Level<M> {
  spec height = old max(left.height(), height_of_all(between))

  proved require between.size > 0
    or (not left.is_empty() and (left.back is not none or left.middle is none))
  proved require left.is_balanced(height)
    and are_subtrees(between, height - 1)
    and right.is_balanced(height)
  decreases (
    if left.height() == 0 and between.is_empty() { 7 } else { 1 },
    2 * left.items().size + Int(left.back is none),
    2 * right.items().size,
  )
  claim terminates
  claim result.is_balanced(height) and not result.is_empty()
  claim identical(result.items(), left.items() + items_of_all(between) + right.items())
  claim if left.is_measured_by(measure)
      and all_are_measured_by(between, measure)
      and right.is_measured_by(measure) {
    result.is_measured_by(measure)
  }

  // A level's only run always joins the seam.
  if left.middle is none and left.back is none { left.back = left.front.take() }
  if right.middle is none and right.front is none { right.front = right.back.take() }
  var seam = Seam { left: left.back, between, right: right.front }
  prove seam.is_balanced(height)
  size = seam.size()
  if size > width {
    middle = join_middles(left.middle, seam.subtrees(measure), right.middle, measure)
    return Level { front: left.front, middle, back: right.back }
  }

  subtree = seam.subtree(measure)
  if left.middle is none and left.front is none {
    return Level { front: subtree, middle: right.middle, back: right.back }
  }

  if right.middle is none and right.back is none {
    return Level { front: left.front, middle: left.middle, back: subtree }
  }

  // A row that would be too short tries again with the entries that come before it.
  if size < min_width {
    left.back = none
    left.refill(:back, measure)
    right.front = subtree
    return join_levels(left, [], right, measure)
  }

  middle = if subtree.row.is_leaf() {
    new_joint_closing_old(left.middle, subtree, right.middle, measure)
  } else {
    seam.between.clear()
    seam.between.push(subtree)
    join_middles(left.middle, seam.between, right.middle, measure)
  }

  Level { front: left.front, middle, back: right.back }
}

// There's at least one subtree between them. If those are leaves, the result is a joint.
inline fn join_middles<M: Measure>(
  take left: Middle<M>,
  take between: List<Run<M>>,
  take right: Middle<M>,
  measure: M,
) -> Middle<M> {
  spec height = old height_of_all(between)

  proved require between.size > 0 and are_subtrees(between, height - 1)
  proved require is_balanced(left, height) and is_balanced(right, height)
  decreases (
    if height_of_all(between) == 1 { 6 } else { 1 },
    2 * items_of(left).size + 1,
    2 * items_of(right).size + 1,
  )
  claim terminates
  claim result is not none and is_balanced(result, height)
  claim identical(items_of(result), items_of(left) + items_of_all(between) + items_of(right))
  claim if is_measured_by(left, measure)
      and all_are_measured_by(between, measure)
      and is_measured_by(right, measure) {
    is_measured_by(result, measure)
  }

  if not between[0].row.is_leaf() {
    return join_levels(Level.of(left, measure), between, Level.of(right, measure), measure)
      .into_middle(measure)
  }

  last = between.pop() else never
  spec leaves = between
  prove identical(old between, leaves + [last])
  for _at, leaf in take between {
    invariant identical(items_of(left), items_of(old left) + items_of_all(leaves[.._at]))

    left = pushed(left, leaf, :back, measure)
  }

  new_joint_closing_old(left, last, right, measure)
}

// Joints don't nest, so this first closes `left` or `right` if it's one.
internal inline fn new_joint_closing_old<M: Measure>(
  take left: Middle<M>,
  take leaf: Run<M>,
  take right: Middle<M>,
  measure: M,
  credit: i8 = 0,
) -> Middle<M> {
  proved require is_balanced(left, 1) and leaf.is_subtree(0) and is_balanced(right, 1)
  decreases (5, 0, 0)
  claim terminates
  claim result is not none and is_balanced(result, 1)
  claim identical(items_of(result), items_of(left) + leaf.items() + items_of(right))
  claim if is_measured_by(left, measure)
      and leaf.is_measured_by(measure)
      and is_measured_by(right, measure) {
    is_measured_by(result, measure)
  }

  new_joint(without_joint(left, measure), leaf, without_joint(right, measure), measure, credit)
}

// The same entries, in a middle that isn't a joint.
inline fn without_joint<M: Measure>(take middle: Middle<M>, measure: M) -> Middle<M> {
  proved require is_balanced(middle, 1)
  decreases (4, 0, 0)
  claim terminates
  claim is_balanced(result, 1) and not is_joint(result)
  claim identical(items_of(result), items_of(middle))
  claim if is_measured_by(middle, measure) { is_measured_by(result, measure) }

  if is_joint(middle) { Level.of(middle, measure).into_middle(measure) } else { middle }
}

// The level that a joint stands for.
internal fn close_joint<M: Measure>(
  take left: Middle<M>,
  take leaf: Run<M>,
  take right: Middle<M>,
  measure: M,
) -> Level<M> {
  proved require can_be_joint(left, leaf, right)
  decreases (2, 0, 0)
  claim terminates
  claim result.is_balanced(1) and not result.is_empty()
  claim identical(result.items(), items_of(left) + leaf.items() + items_of(right))
  claim if is_measured_by(left, measure)
      and leaf.is_measured_by(measure)
      and is_measured_by(right, measure) {
    result.is_measured_by(measure)
  }

  join_levels(Level.of(left, measure), [leaf], Level.of(right, measure), measure)
}

// The height of these subtrees, or 0 if there are none.
internal spec fn height_of_all<M: Measure>(subtrees: [Run<M>]) -> Int {
  if subtrees.is_empty() { 0 } else { subtrees[0].height() + 1 }
}
