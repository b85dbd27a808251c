// The finger tree itself, after Hinze and Paterson, "Finger trees: a simple general-purpose data
// structure" (2006), but with wide nodes and nothing lazy.
//
// Each level keeps a digit at either end, and the rest in a level whose entries are one taller. So
// the items at the ends are near the top, and the depth is logarithmic. A digit may be empty, which
// saves a cut from having to refill any.

import ./digits { Digit, Side }
import ./measures { Measure }
import ./rows { Entry, width }

internal data Level<M: Measure> { front: Digit<M>, middle: Middle<M>, back: Digit<M> }

// The levels below this one, or none if they have no entries.
internal type Middle<M: Measure> = Frozen<Spine<M>>?

internal data Spine<M: Measure> { summary: M.Summary, level: Level<M> }

internal inline fn Level.new() -> Level<M> { Level { front: Digit(), middle: none, back: Digit() } }

internal inline fn Level.of(take middle: Middle<M>) -> Level<M> {
  if take middle is some(spine) { spine.into_owned().level } else { Level() }
}

internal inline fn Level.into_middle(take self, measure: M) -> Middle<M> {
  if @is_empty() { return none }
  Frozen.of(Spine { summary: @summary(measure), level: self })
}

internal inline fn Level.is_empty(self) -> Bool {
  @front.is_empty() and @back.is_empty() and @middle is none
}

internal inline fn Level.summary(self, measure: M) -> M.Summary {
  spine = @middle else return measure.combine(@front.summary(measure), @back.summary(measure))
  measure.combine(measure.combine(@front.summary(measure), spine.summary), @back.summary(measure))
}

// A full digit goes down whole. Only a second pop would then have to bring it back, so each level
// is visited at most half as often as the one above, and pushes and pops take constant time on
// average.
internal inline fn Level.push(edit self, take entry: Entry<M>, side: Side, measure: M) {
  edit near = if side is :front { @front } else { @back }
  if near.size() == width {
    // allow(deep-input): the depth is logarithmic.
    @middle = with_row(@middle, replace(edit near, Digit()), side, measure)
  }

  near.push(entry, side, measure)
}

fn with_row<M: Measure>(
  take middle: Middle<M>,
  take children: Digit<M>,
  side: Side,
  measure: M,
) -> Middle<M> {
  var level = Level.of(middle)
  level.push(children.into_parent(side, measure), side, measure)
  level.into_middle(measure)
}

// The level mustn't be empty.
internal inline fn Level.pop(edit self, side: Side, measure: M) -> Entry<M> {
  @refill(side, measure)
  if side is :front {
    if @front.is_empty() { (@front, @back) = halves(@back, :back, measure) }
    @front.pop(side, measure)
  } else {
    if @back.is_empty() { (@back, @front) = halves(@front, :front, measure) }
    @back.pop(side, measure)
  }
}

// Fills this side's digit from the middle, if the digit is empty and the middle isn't.
internal inline fn Level.refill(edit self, side: Side, measure: M) {
  edit near = if side is :front { @front } else { @back }
  if near.is_empty() and @middle is not none {
    // allow(deep-input): the depth is logarithmic.
    (near, @middle) = without_row(@middle, side, measure)
  }
}

internal inline fn Level.refilled(take self, measure: M) -> Level<M> {
  @refill(:front, measure)
  @refill(:back, measure)
  self
}

// The children of the middle's outermost subtree, and the rest of the middle.
internal fn without_row<M: Measure>(
  take middle: Middle<M>,
  side: Side,
  measure: M,
) -> (Digit<M>, Middle<M>) {
  var level = Level.of(middle)
  children = Digit.of(level.pop(side, measure))
  (children, level.into_middle(measure))
}

// A digit's inner half, to go on the other side, and its outer half. The inner one has any entry
// that's left over.
fn halves<M: Measure>(take digit: Digit<M>, side: Side, measure: M) -> (Digit<M>, Digit<M>) {
  size = Int(digit.size())
  if size == 1 { return (digit, Digit()) }
  run = digit.packed(side, measure)
  match side {
    :front => (run.part(size / 2, size, measure), run.part(0, size / 2, measure))
    :back => (run.part(0, size - size / 2, measure), run.part(size - size / 2, size, measure))
  }
}

// The claims are written in terms of these definitions, which are never compiled.

internal spec fn Level.items(self) -> [M.Item] {
  @front.items(:front)
    + (if @middle is some(spine) { spine.level.items() } else { [] })
    + @back.items(:back)
}

// Whether every cached summary is the fold of its items.
internal spec fn Level.is_measured_by(self, measure: M) -> Bool {
  @front.is_measured_by(:front, measure)
    and @back.is_measured_by(:back, measure)
    and if @middle is some(spine) {
      identical(spine.summary, measure.fold(spine.level.items()))
        and spine.level.is_measured_by(measure)
    } else {
      true
    }
}

// Whether this level's entries have this height, each level's are one taller than the last's, and
// no middle is kept with nothing in it.
internal spec fn Level.is_balanced(self, height: Int) -> Bool {
  @front.is_balanced(height)
    and @back.is_balanced(height)
    and if @middle is some(spine) {
      not spine.level.is_empty() and spine.level.is_balanced(height + 1)
    } else {
      true
    }
}
