// The top level of a tree, whose ends hold items and not subtrees.

import ./cuts { RowCut, cut_end, cut_row, cut_spine }
import ./ends { End, few, leaf_of }
import ./joins { join_levels }
import ./levels { Level, Middle, depth_of, is_balanced, is_measured_by, items_of, popped, pushed }
import ./measures { Measure }
import ./rows { width }
import ./runs { Side }

// Unless the middle is empty, both ends have items, so the first and the last are always in reach.
internal data Top<M: Measure> { front: End<M>, middle: Middle<M>, back: End<M> }

internal inline fn Top.summary(self, measure: M) -> M.Summary {
  claim if @is_measured_by(measure) { measure.summarizes(result, @items()) }

  spine = @middle else return measure.of_both(@front.summary(measure), @back.summary(measure))
  measure.of_both(measure.of_both(@front.summary(measure), spine.summary), @back.summary(measure))
}

internal inline fn Top.push(edit self, take item: M.Item, side: Side, measure: M) {
  match side {
    :front => push(edit @front, edit @middle, edit @back, item, side, measure)
    :back => push(edit @back, edit @middle, edit @front, item, side, measure)
  }
}

internal inline fn Top.pop(edit self, side: Side, measure: M) -> M.Item? {
  match side {
    :front => pop(edit @front, edit @middle, edit @back, side, measure)
    :back => pop(edit @back, edit @middle, edit @front, side, measure)
  }
}

// Neither tree may be empty.
internal inline fn Top.concat(take self, take other: Top<M>, measure: M) -> Top<M> {
  var left_back = @back, right_front = other.front
  if other.middle is none
      and right_front.size() + other.back.size() <= min(few, width - left_back.size()) {
    left_back.append(right_front, :front, measure)
    left_back.append(other.back, :back, measure)
    return top_of(@front, @middle, left_back, measure)
  }

  // If the two ends that meet fit in a leaf, this saves making one for each.
  if 0 < left_back.size() + right_front.size() <= width {
    (left_back, right_front) = (End.of(leaf_of(left_back, right_front, measure)), :empty)
  }

  left = level_of(@front, @middle, left_back, measure)
  right = level_of(right_front, other.middle, other.back, measure)
  Level { front, middle, back } = join_levels(left, [], right, measure)
  top_of(End.of(front), middle, End.of(back), measure)
}

// The tree mustn't be empty. The right half starts with the item that turns the test true, or with
// the last item if none does.
internal inline fn Top.split(
  take self,
  measure: M,
  test: fn(M.Summary) -> Bool,
) -> (Top<M>, Top<M>) {
  start = measure.of_nothing()
  Top { front, middle, back } = take self
  var passed = front.summary(measure)
  if front is not :empty and (back is :empty or test(passed)) {
    (left, right) = cut_end(front, :front, start, measure, test)
    return (top_of(:empty, none, left, measure), top_of(right, middle, back, measure))
  }

  if middle is some(spine) {
    after = measure.of_both(passed, spine.summary)
    if test(after) {
      cut = cut_spine(spine.value, false, passed, measure, test)

      // The caller will want the item that's found, and a concatenation will want the others.
      cut.child.prefetch_links(0, cut.child.size())
      RowCut { left, right, .. } =
        cut_row(cut.child, 0, cut.child.size(), true, cut.before, measure, test)
      return (
        top_of(front, cut.left, End.of(left), measure),
        top_of(End.of(right), cut.right, back, measure),
      )
    }

    passed = after
  }

  (left, right) = cut_end(back, :back, passed, measure, test)
  (top_of(front, middle, left, measure), top_of(right, none, :empty, measure))
}

inline fn level_of<M: Measure>(
  take front: End<M>,
  take middle: Middle<M>,
  take back: End<M>,
  measure: M,
) -> Level<M> {
  Level { front: front.into_run(:front, measure), middle, back: back.into_run(:back, measure) }
}

inline fn top_of<M: Measure>(
  take front: End<M>,
  take middle: Middle<M>,
  take back: End<M>,
  measure: M,
) -> Top<M> {
  refill(edit front, edit middle, :front, measure)
  refill(edit back, edit middle, :back, measure)
  Top { front, middle, back }
}

// If the end is empty, gives it the middle's nearest leaf.
inline fn refill<M: Measure>(edit end: End<M>, edit middle: Middle<M>, side: Side, measure: M) {
  if end is :empty and middle is not none {
    (leaf, rest) = popped(middle.take(), side, measure)
    (end, middle) = (End.of(leaf), rest)
  }
}

inline fn push<M: Measure>(
  edit near: End<M>,
  edit middle: Middle<M>,
  edit far: End<M>,
  take item: M.Item,
  side: Side,
  measure: M,
) {
  if near.size() == width { rebalance(edit near, edit middle, edit far, side, measure) }
  summary = measure.of_item(item)
  near.push(Frozen.of([item]), summary, side, measure)
}

// Deals with an end that's too full to push on, or has nothing to pop. Having one function for both
// keeps it from being inlined, which would slow the caller's loop by about a sixth.
fn rebalance<M: Measure>(
  edit near: End<M>,
  edit middle: Middle<M>,
  edit far: End<M>,
  side: Side,
  measure: M,
) {
  if near is :empty {
    share(edit near, edit far, side, measure)
  } else {
    spill(edit near, edit middle, edit far, side, measure)
  }
}

// Empties a full end into the middle, or into the far end if that's empty.
fn spill<M: Measure>(
  edit near: End<M>,
  edit middle: Middle<M>,
  edit far: End<M>,
  side: Side,
  measure: M,
) {
  leaf = replace(edit near, :empty).into_run(side, measure) else panic("the end is full")
  if far is :empty {
    far = End.of(leaf)
  } else {
    middle = pushed(middle.take(), leaf, side, measure)
  }
}

inline fn pop<M: Measure>(
  edit near: End<M>,
  edit middle: Middle<M>,
  edit far: End<M>,
  side: Side,
  measure: M,
) -> M.Item? {
  if near is :empty { rebalance(edit near, edit middle, edit far, side, measure) }
  item = near.pop(side, measure)
  refill(edit near, edit middle, side, measure)
  item
}

// Gives an empty end half of the other.
fn share<M: Measure>(edit near: End<M>, edit far: End<M>, side: Side, measure: M) {
  if far.size() <= 1 { return swap(edit near, edit far) }
  run = replace(edit far, :empty).into_run(if side is :front { :back } else { :front }, measure)
    else panic("the end isn't empty")
  (first, second) = run.halves(side, measure)
  (near, far) = if side is :front {
    (End.of(first), End.of(second))
  } else {
    (End.of(second), End.of(first))
  }
}

// The claims are written in terms of these definitions, which are never compiled.

internal spec fn Top.items(self) -> [M.Item] {
  @front.items(:front) + items_of(@middle) + @back.items(:back)
}

internal spec fn Top.is_measured_by(self, measure: M) -> Bool {
  @front.is_measured_by(:front, measure)
    and is_measured_by(@middle, measure)
    and @back.is_measured_by(:back, measure)
}

internal spec fn Top.is_balanced(self) -> Bool {
  @front.is_balanced()
    and is_balanced(@middle, 1)
    and @back.is_balanced()
    and (@middle is none or (@front is not :empty and @back is not :empty))
}

// The number of levels below this one.
internal spec fn Top.depth(self) -> Int { depth_of(@middle) }
