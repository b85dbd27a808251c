// The finger tree itself, after Hinze and Paterson, "Finger trees: a simple general-purpose data
// structure" (2006), but with wide nodes and nothing lazy.
//
// Each level keeps a digit on either side, and the rest in a level whose entries are one taller. So
// a tree's first and last items are near the top, and the depth is logarithmic. A digit may be
// empty, which saves a cut from having to refill any.

import ./joins { close_joint }
import ./measures { Measure }
import ./nodes { height_is_logarithmic }
import ./rows { width }
import ./runs {
  Digit, Run, Side, items_of_run, run_is_balanced, run_is_measured_by, trimmed, with_child,
}

internal data Level<M: Measure> { front: Digit<M>, middle: Middle<M>, back: Digit<M> }

// The levels below this one, or none if they have no entries.
internal type Middle<M: Measure> = Frozen<Spine<M>>?

internal data Spine<M: Measure> { summary: M.Summary, body: Body<M> }

// A concatenation leaves the top middle as a joint, which is two middles and the leaf between them.
// It's only closed into a level when it has to be, so a series of cuts and concatenations in one
// place never visits the levels below. No other middle is a joint. `credit` is a hint that only
// replacements.stet reads.
internal type Body<M: Measure> =
  | level(Level<M>)
  | joint(left: Middle<M>, leaf: Run<M>, right: Middle<M>, credit: i8)

// Neither `left` nor `right` may be a joint. If one might be, use `new_joint_closing_old`.
internal inline fn new_joint<M: Measure>(
  take left: Middle<M>,
  take leaf: Run<M>,
  take right: Middle<M>,
  measure: M,
  credit: i8 = 0,
) -> Middle<M> {
  proved require can_be_joint(left, leaf, right)
  claim result is not none and is_balanced(result, 1)
  claim identical(items_of(result), items_of(left) + leaf.items() + items_of(right))
  claim if is_measured_by(left, measure)
      and leaf.is_measured_by(measure)
      and is_measured_by(right, measure) {
    is_measured_by(result, measure)
  }

  var summary = leaf.summary
  if left is some(spine) { summary = measure.of_both(spine.summary, summary) }
  if right is some(spine) { summary = measure.of_both(summary, spine.summary) }
  Frozen.of(Spine { summary, body: :joint(left, leaf, right, credit) })
}

internal inline fn is_joint<M: Measure>(middle: Middle<M>) -> Bool {
  middle is some(spine) and spine.body is :joint(_, _, _, _)
}

// Closing a joint calls the functions here and in joins.stet, which in turn close joints. So the
// first part of each `decreases` is a stage, which only falls:
//
//     7 to 5  working on the top level, whose middle may be a joint
//     4 to 2  closing a joint
//     1       joining the levels below, which have no joints
//     0       pushing and popping on those
internal inline fn Level.of(take middle: Middle<M>, measure: M) -> Level<M> {
  proved require is_balanced(middle, height_of(middle))
  decreases (if is_joint(middle) { 3 } else { 0 }, 0, 0)
  claim terminates
  claim result.is_balanced(height_of(middle)) and result.is_empty() == (middle is none)
  claim is_joint(middle) or result.depth() == depth_of(middle)
  claim identical(result.items(), items_of(middle))
  claim if is_measured_by(middle, measure) { result.is_measured_by(measure) }

  spine = take middle else return Level { front: none, middle: none, back: none }
  match spine.into_owned().body {
    :level(level) => level
    // allow(deep-input): the depth is logarithmic.
    :joint(left, leaf, right, _) => close_joint(left, leaf, right, measure)
  }
}

internal inline fn Level.into_middle(take self, measure: M) -> Middle<M> {
  claim (result is none) == @is_empty() and not is_joint(result)
  claim if @is_balanced(@height()) and @height() > 0 { is_balanced(result, @height()) }
  claim identical(items_of(result), @items())
  claim if @is_measured_by(measure) { is_measured_by(result, measure) }

  if @is_empty() { return none }
  var summary = if @front is some(run) { run.summary } else { measure.of_nothing() }
  if @middle is some(spine) { summary = measure.of_both(summary, spine.summary) }
  if @back is some(run) { summary = measure.of_both(summary, run.summary) }
  Frozen.of(Spine { summary, body: :level(self) })
}

internal inline fn Level.is_empty(self) -> Bool {
  @front is none and @middle is none and @back is none
}

// Adds a subtree. A full digit goes down whole, and only a second pop would then have to bring it
// back. So each level is visited at most half as often as the one above, and pushes and pops take
// constant time on average.
internal inline fn Level.push(edit self, take child: Run<M>, side: Side, measure: M) {
  proved require child.is_subtree(child.height()) and @is_balanced(child.height() + 1)
  decreases (0, @depth(), 0)
  claim terminates
  claim @is_balanced(child.height() + 1) and not @is_empty()
  claim identical(@items(), side.added(child.items(), (old self).items()))
  claim if (old self).is_measured_by(measure) and child.is_measured_by(measure) {
    @is_measured_by(measure)
  }

  edit near = if side is :front { @front } else { @back }
  if near is some(run) and run.size() == width {
    // allow(deep-input): the depth is logarithmic.
    @middle = pushed(@middle, near.take() else never, side, measure)
  }

  near = with_child(near.take(), child, side, measure)
}

internal fn pushed<M: Measure>(
  take middle: Middle<M>,
  take child: Run<M>,
  side: Side,
  measure: M,
) -> Middle<M> {
  proved require child.is_subtree(child.height()) and is_balanced(middle, child.height() + 1)
  decreases (if is_joint(middle) { 4 } else { 0 }, depth_of(middle), 1)
  claim terminates
  claim is_balanced(result, child.height() + 1)
  claim identical(items_of(result), side.added(child.items(), items_of(middle)))
  claim if is_measured_by(middle, measure) and child.is_measured_by(measure) {
    is_measured_by(result, measure)
  }

  var level = Level.of(middle, measure)
  level.push(child, side, measure)
  level.into_middle(measure)
}

// The subtree on this side, and the rest of the middle.
internal fn popped<M: Measure>(
  take middle: Middle<M>,
  side: Side,
  measure: M,
) -> (Run<M>?, Middle<M>) {
  spec height = old height_of(middle)

  proved require middle is not none and is_balanced(middle, height)
  decreases (if is_joint(middle) { 4 } else { 0 }, depth_of(middle), 1)
  claim terminates
  claim result.0 is some(child) and child.is_subtree(height - 1) and is_balanced(result.1, height)
  claim identical(side.added(items_of_run(result.0), items_of(result.1)), items_of(middle))
  claim if is_measured_by(middle, measure) {
    run_is_measured_by(result.0, measure) and is_measured_by(result.1, measure)
  }

  var level = Level.of(middle, measure)
  level.refill(side, measure)

  // If this side is still empty then so is the middle, and the other side's run moves across.
  if (if side is :front { level.front } else { level.back }) is none {
    swap(edit level.front, edit level.back)
  }

  edit near = if side is :front { level.front } else { level.back }
  run = near.take() else return (none, none)
  prove run.is_balanced(height) and height > 0
  (child, rest) = run.pop_child(side, measure)

  // A queue will want this subtree's children next, and then the subtree beside it.
  child.row.prefetch_links()
  if rest is some(next) {
    proof next.outermost_entry(side)
    next.row.child(if side is :front { next.start } else { next.end - 1 }).prefetch()
  }

  near = rest
  if level.middle is none and not child.row.is_leaf() {
    level.front = trimmed(level.front.take(), measure)
    level.back = trimmed(level.back.take(), measure)
  }

  (child, level.into_middle(measure))
}

// If this side is empty, fills it from the middle.
internal inline fn Level.refill(edit self, side: Side, measure: M) {
  spec before = old self

  proved require @is_balanced(@height())
  decreases (if is_joint(@middle) { 5 } else { 0 }, @depth(), 0)
  claim terminates
  claim @is_balanced(before.height()) and @is_empty() == before.is_empty()
  claim (if side is :front { @front } else { @back }) is not none or @middle is none
  claim if before.middle is not none {
    (if side is :front { @front } else { @back }) is not none
  }

  claim identical(@items(), before.items())
  claim if before.is_measured_by(measure) { @is_measured_by(measure) }

  edit near = if side is :front { @front } else { @back }

  // allow(deep-input): the depth is logarithmic.
  if near is none and @middle is not none { (near, @middle) = popped(@middle, side, measure) }
}

// The claims are written in terms of these definitions, which are never compiled.

internal spec fn Level.items(self) -> [M.Item] {
  items_of_run(@front) + items_of(@middle) + items_of_run(@back)
}

internal spec fn items_of<M: Measure>(middle: Middle<M>) -> [M.Item] {
  spine = middle else return []
  match spine.body {
    :level(level) => level.items()
    :joint(left, leaf, right, _) => items_of(left) + leaf.items() + items_of(right)
  }
}

// Whether every cached summary is a summary of its items.
internal spec fn Level.is_measured_by(self, measure: M) -> Bool {
  run_is_measured_by(@front, measure)
    and is_measured_by(@middle, measure)
    and run_is_measured_by(@back, measure)
}

internal spec fn is_measured_by<M: Measure>(middle: Middle<M>, measure: M) -> Bool {
  spine = middle else return true
  measure.summarizes(spine.summary, items_of(middle)) and match spine.body {
    :level(level) => level.is_measured_by(measure)
    :joint(left, leaf, right, _) => is_measured_by(left, measure)
      and leaf.is_measured_by(measure)
      and is_measured_by(right, measure)
  }
}

// Whether this level's entries have this height, each level's are one taller than the last's, and
// no middle is kept with nothing in it.
internal spec fn Level.is_balanced(self, height: Int) -> Bool {
  run_is_balanced(@front, height)
    and is_balanced(@middle, height + 1)
    and run_is_balanced(@back, height)
}

internal spec fn is_balanced<M: Measure>(middle: Middle<M>, height: Int) -> Bool {
  claim if result and middle is not none {
    height == height_of(middle) > 0 and items_of(middle).size > 0
  }

  spine = middle else return true
  match spine.body {
    :level(level) => height > 0 and not level.is_empty() and level.is_balanced(height)
    :joint(left, leaf, right, _) => height == 1 and can_be_joint(left, leaf, right)
  }
}

internal spec fn can_be_joint<M: Measure>(left: Middle<M>, leaf: Run<M>, right: Middle<M>) -> Bool {
  leaf.is_subtree(0)
    and is_balanced(left, 1)
    and is_balanced(right, 1)
    and not (is_joint(left) or is_joint(right))
}

// The height of its entries, or 0 if there are none.
internal spec fn Level.height(self) -> Int {
  if (@front else @back) is some(run) { run.height() } else { max(height_of(@middle) - 1, 0) }
}

internal spec fn height_of<M: Measure>(middle: Middle<M>) -> Int {
  spine = middle else return 0
  if spine.body is :level(level) { level.height() } else { 1 }
}

internal spec fn Level.depth(self) -> Int {
  if @is_empty() { 0 } else { depth_of(@middle) + 1 }
}

internal spec fn depth_of<M: Measure>(middle: Middle<M>) -> Int {
  claim result >= 0

  spine = middle else return 0
  match spine.body {
    :level(level) => depth_of(level.middle) + 1
    :joint(left, _, right, _) => max(1, max(depth_of(left), depth_of(right)))
  }
}

// The deepest level has an entry, and each level's entries hold at least twice what the last's do.
internal proof fn depth_is_logarithmic<M: Measure>(middle: Middle<M>, height: Int) {
  require middle is not none and is_balanced(middle, height)
  claim items_of(middle).size >= 1 << (height + depth_of(middle) - 1)

  if middle?.body is some(:level(level)) {
    if level.middle is not none {
      depth_is_logarithmic(level.middle, height + 1)
    } else {
      if (level.front else level.back) is some(run) {
        run.outermost_entry(:front)
        height_is_logarithmic(run.row.nodes()[run.start], height)
      }
    }
  }

  if middle?.body is some(:joint(left, leaf, right, _)) {
    height_is_logarithmic(leaf.row.as_node(leaf.summary), 1)
    if left is not none { depth_is_logarithmic(left, 1) }
    if right is not none { depth_is_logarithmic(right, 1) }
  }
}
