// The finger tree itself, after Hinze and Paterson, "Finger trees: a simple general-purpose data
// structure" (2006), but with wide nodes and nothing lazy.
//
// Each level keeps a digit at either end, and the rest in a level whose entries are one taller. So
// the items at the ends are near the top, and the depth is logarithmic. A digit may be empty, which
// saves a cut from having to refill any.

import ./digits { Digit, Side }
import ./joins { join_parts }
import ./measures { Measure }
import ./rows { Entry, width }

internal data Level<M: Measure> { front: Digit<M>, middle: Middle<M>, back: Digit<M> }

// The levels below this one, or none if they have no entries.
internal type Middle<M: Measure> = Frozen<Spine<M>>?

internal data Spine<M: Measure> { summary: M.Summary, body: Body<M> }

// A concatenation leaves the top middle as a joint, which is two middles and the leaf between them.
// They're only joined when they have to be, so a series of cuts and concatenations in one place
// never visits the levels below. No other middle is a joint.
internal type Body<M: Measure> =
  | level(Level<M>)
  | joint(left: Middle<M>, leaf: Entry<M>, right: Middle<M>)

internal inline fn joint<M: Measure>(
  take left: Middle<M>,
  take leaf: Entry<M>,
  take right: Middle<M>,
  measure: M,
) -> Middle<M> {
  before_right = if left is some(spine) {
    measure.combine(spine.summary, leaf.summary)
  } else {
    leaf.summary
  }

  summary = if right is some(spine) {
    measure.combine(before_right, spine.summary)
  } else {
    before_right
  }

  Frozen.of(Spine { summary, body: :joint(left, leaf, right) })
}

internal inline fn Level.new() -> Level<M> { Level { front: Digit(), middle: none, back: Digit() } }

internal inline fn Level.of(take middle: Middle<M>, measure: M) -> Level<M> {
  spine = take middle else return Level()
  match spine.into_owned().body {
    :level(level) => level
    :joint(left, leaf, right) => join_parts(left, leaf, right, measure)
  }
}

internal inline fn Level.into_middle(take self, measure: M) -> Middle<M> {
  if @is_empty() { return none }
  Frozen.of(Spine { summary: @summary(measure), body: :level(self) })
}

internal inline fn Level.is_empty(self) -> Bool {
  @front.is_empty() and @back.is_empty() and @middle is none
}

internal inline fn Level.summary(self, measure: M) -> M.Summary {
  spine = @middle else return measure.combine(@front.summary(measure), @back.summary(measure))
  measure.combine(measure.combine(@front.summary(measure), spine.summary), @back.summary(measure))
}

// A full digit goes down whole. Only a second pop would then have to bring it back, so each level
// is visited at most half as often as the one above, and pushes and pops take constant time on
// average.
internal inline fn Level.push(edit self, take entry: Entry<M>, side: Side, measure: M) {
  edit near = if side is :front { @front } else { @back }
  if near.size() == width {
    // allow(deep-input): the depth is logarithmic.
    @middle = with_row(@middle, replace(edit near, Digit()), side, measure)
  }

  near.push(entry, side, measure)
}

fn with_row<M: Measure>(
  take middle: Middle<M>,
  take children: Digit<M>,
  side: Side,
  measure: M,
) -> Middle<M> {
  var level = Level.of(middle, measure)
  level.push(children.into_parent(side, measure), side, measure)
  level.into_middle(measure)
}

// The level mustn't be empty.
internal inline fn Level.pop(edit self, side: Side, measure: M) -> Entry<M> {
  @refill(side, measure)
  if side is :front {
    if @front.is_empty() { (@front, @back) = halves(@back, :back, measure) }
    @front.pop(side, measure)
  } else {
    if @back.is_empty() { (@back, @front) = halves(@front, :front, measure) }
    @back.pop(side, measure)
  }
}

// Fills this side's digit from the middle, if the digit is empty and the middle isn't.
internal inline fn Level.refill(edit self, side: Side, measure: M) {
  edit near = if side is :front { @front } else { @back }
  if near.is_empty() and @middle is not none {
    // allow(deep-input): the depth is logarithmic.
    (near, @middle) = without_row(@middle, side, measure)
  }
}

internal inline fn Level.refilled(take self, measure: M) -> Level<M> {
  @refill(:front, measure)
  @refill(:back, measure)
  self
}

// The children of the middle's outermost subtree, and the rest of the middle.
internal fn without_row<M: Measure>(
  take middle: Middle<M>,
  side: Side,
  measure: M,
) -> (Digit<M>, Middle<M>) {
  var level = Level.of(middle, measure)
  children = Digit.of(level.pop(side, measure))
  (children, level.into_middle(measure))
}

// A digit's inner half, to go on the other side, and its outer half. The inner one has any entry
// that's left over.
fn halves<M: Measure>(take digit: Digit<M>, side: Side, measure: M) -> (Digit<M>, Digit<M>) {
  size = Int(digit.size())
  if size == 1 { return (digit, Digit()) }
  run = digit.packed(side, measure)
  match side {
    :front => (run.part(size / 2, size, measure), run.part(0, size / 2, measure))
    :back => (run.part(0, size - size / 2, measure), run.part(size - size / 2, size, measure))
  }
}

// The claims are written in terms of these definitions, which are never compiled.

internal spec fn Level.items(self) -> [M.Item] {
  @front.items(:front) + items_of(@middle) + @back.items(:back)
}

internal spec fn items_of<M: Measure>(middle: Middle<M>) -> [M.Item] {
  spine = middle else return []
  match spine.body {
    :level(level) => level.items()
    :joint(left, leaf, right) => items_of(left) + leaf.items() + items_of(right)
  }
}

// Whether every cached summary is the fold of its items.
internal spec fn Level.is_measured_by(self, measure: M) -> Bool {
  @front.is_measured_by(:front, measure)
    and is_measured_by(@middle, measure)
    and @back.is_measured_by(:back, measure)
}

internal spec fn is_measured_by<M: Measure>(middle: Middle<M>, measure: M) -> Bool {
  spine = middle else return true
  identical(spine.summary, measure.fold(items_of(middle))) and match spine.body {
    :level(level) => level.is_measured_by(measure)
    :joint(left, leaf, right) => is_measured_by(left, measure)
      and leaf.is_measured_by(measure)
      and is_measured_by(right, measure)
  }
}

// Whether this level's entries have this height, each level's are one taller than the last's, and
// no middle is kept with nothing in it.
internal spec fn Level.is_balanced(self, height: Int) -> Bool {
  @front.is_balanced(height) and is_balanced(@middle, height + 1) and @back.is_balanced(height)
}

internal spec fn is_balanced<M: Measure>(middle: Middle<M>, height: Int) -> Bool {
  spine = middle else return true
  match spine.body {
    :level(level) => not level.is_empty() and level.is_balanced(height)
    :joint(left, leaf, right) => height == 1
      and leaf.is_balanced(1)
      and is_balanced(left, 1)
      and is_balanced(right, 1)
      and not (is_joint(left) or is_joint(right))
  }
}

internal fn is_joint<M: Measure>(middle: Middle<M>) -> Bool {
  middle is some(spine) and spine.body is :joint(_, _, _)
}
