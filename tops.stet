// The top level of a tree, whose ends hold items and not subtrees.

import ./cursors { Cursor }
import ./cuts { cut_end, cut_leaf, cut_middle }
import ./ends { End, leaf_of }
import ./joins { join_levels }
import ./levels { Level, Middle, depth_of, is_balanced, is_measured_by, items_of, popped, pushed }
import ./measures { Measure, summary_of_parts }
import ./pieces { Thirds }
import ./rows { width }
import ./runs { Side }

// A tree of up to this many items is quicker to push on another than to join with it in a new leaf.
const max_pushed_by_concat = 4

// Unless the middle is empty, both ends have items, so the first and the last are always in reach.
internal data Top<M: Measure> { front: End<M>, middle: Middle<M>, back: End<M> }

// A measure's `of` may call this, for a tree inside an item. So neither it nor what it calls may
// have a claim that leads back to `of`, and `summary_is_of_items` says what it returns.
internal inline fn Top.summary(self, measure: M) -> M.Summary {
  front = @front.cached() else measure.identity()
  back = @back.cached() else measure.identity()
  spine = @middle else return measure.combine(front, back)
  measure.combine(measure.combine(front, spine.summary), back)
}

internal inline fn Top.push(edit self, take item: M.Item, side: Side, measure: M) {
  proved require @is_balanced()
  claim @is_balanced() and identical(@items(), side.added([item], (old self).items()))
  claim if (old self).is_measured_by(measure) { @is_measured_by(measure) }

  match side {
    :front => push(edit @front, edit @middle, edit @back, item, side, measure)
    :back => push(edit @back, edit @middle, edit @front, item, side, measure)
  }
}

internal inline fn Top.pop(edit self, side: Side, measure: M) -> M.Item? {
  proved require @is_balanced()
  claim @is_balanced() and is_pop(result, @items(), (old self).items(), side)
  claim if (old self).is_measured_by(measure) { @is_measured_by(measure) }

  match side {
    :front => pop(edit @front, edit @middle, edit @back, side, measure)
    :back => pop(edit @back, edit @middle, edit @front, side, measure)
  }
}

// Neither tree may be empty.
internal inline fn Top.concat(take self, take other: Top<M>, measure: M) -> Top<M> {
  spec items = old (@items() + other.items())
  spec is_measured = (old self).is_measured_by(measure) and (old other).is_measured_by(measure)

  proved require @is_balanced()
    and other.is_balanced()
    and @items().size > 0
    and other.items().size > 0
  claim result.is_balanced() and identical(result.items(), items)
  claim if is_measured { result.is_measured_by(measure) }

  var left_back = @back, right_front = other.front
  if other.middle is none
      and right_front.size() + other.back.size()
        <= min(max_pushed_by_concat, width - left_back.size()) {
    left_back.append(right_front, :front, measure)
    left_back.append(other.back, :back, measure)
    return top_of(@front, @middle, left_back, measure)
  }

  // If the two ends that meet fit in a leaf, this saves making one for each.
  if 0 < left_back.size() + right_front.size() <= width {
    (left_back, right_front) = (End.of(leaf_of(left_back, right_front, measure)), :empty)
  }

  left = level_of(@front, @middle, left_back, measure)
  right = level_of(right_front, other.middle, other.back, measure)
  prove identical(left.items() + right.items(), items)
  prove if is_measured {
    left.is_measured_by(measure) and right.is_measured_by(measure)
  }

  Level { front, middle, back } = join_levels(left, [], right, measure)
  top_of(End.of(front), middle, End.of(back), measure)
}

// The right half starts with the item that the cursor goes to.
internal inline fn Top.split(
  take self,
  edit cursor: Cursor<M>,
  measure: M,
  test: fn(M.Summary) -> Bool,
) -> (Top<M>, Top<M>) {
  spec before = old cursor
  spec items = old @items()
  spec is_measured = (old self).is_measured_by(measure)

  proved require @is_balanced() and items.size > 0
  claim result.0.is_balanced() and result.1.is_balanced() and result.1.items().size > 0
  claim identical(result.0.items() + result.1.items(), items)
  claim identical(cursor.passed(), before.passed() + result.0.items())
  claim if is_measured {
    result.0.is_measured_by(measure) and result.1.is_measured_by(measure)
  }

  claim if is_measured and before.is_measured_by(measure) {
    cursor.has_kept_place(before, items, [result.1.items()[0]], measure, test)
  }

  which = cursor.choose(Thirds.of_top(self), measure, test)
  Top { front, middle, back } = take self
  spec (ahead, behind) = (front.items(:front), back.items(:back))
  spec (skipped, part) = match which {
    :first => (items[..0], ahead)
    :second => (ahead, items_of(middle))
    :third => (ahead + items_of(middle), behind)
  }

  // The cursor is now looking at one of the three parts.
  proof {
    prove identical(items, ahead + items_of(middle) + behind)
    prove part.size > 0 and identical(cursor.passed(), before.passed() + skipped)
    prove if is_measured and before.is_measured_by(measure) {
      cursor.has_kept_place(before, items, part, measure, test)
    }
  }

  match which {
    :first => {
      (left, right) = cut_end(front, :front, edit cursor, measure, test)
      (top_of(:empty, none, left, measure), top_of(right, middle, back, measure))
    }
    :second => {
      cut = cut_middle(middle, :leaves, edit cursor, measure, test)

      // The caller will want the item that's found, and a concatenation will want the others.
      cut.child.prefetch_links()
      (left, right) = cut_leaf(cut.child, edit cursor, measure, test)
      (top_of(front, cut.left, left, measure), top_of(right, cut.right, back, measure))
    }
    :third => {
      (left, right) = cut_end(back, :back, edit cursor, measure, test)
      (top_of(front, middle, left, measure), top_of(right, none, :empty, measure))
    }
  }
}

inline fn level_of<M: Measure>(
  take front: End<M>,
  take middle: Middle<M>,
  take back: End<M>,
  measure: M,
) -> Level<M> {
  spec top = old Top { front, middle, back }

  proved require top.has_balanced_parts()
  claim result.is_balanced(0) and identical(result.items(), top.items())
  claim (result.back is none) == (back is :empty) and identical(result.middle, middle)
  claim if top.is_measured_by(measure) { result.is_measured_by(measure) }

  Level { front: front.into_run(:front, measure), middle, back: back.into_run(:back, measure) }
}

inline fn top_of<M: Measure>(
  take front: End<M>,
  take middle: Middle<M>,
  take back: End<M>,
  measure: M,
) -> Top<M> {
  spec top = old Top { front, middle, back }

  proved require top.has_balanced_parts()
  claim result.is_balanced() and identical(result.items(), top.items())
  claim if top.is_measured_by(measure) { result.is_measured_by(measure) }

  refill(edit front, edit middle, :front, measure)
  refill(edit back, edit middle, :back, measure)
  Top { front, middle, back }
}

// If the end is empty, gives it the middle's nearest leaf.
inline fn refill<M: Measure>(edit end: End<M>, edit middle: Middle<M>, side: Side, measure: M) {
  proved require end.is_balanced() and is_balanced(middle, 1)
  claim end.is_balanced() and is_balanced(middle, 1) and (end is not :empty or middle is none)
  claim if old middle is none { middle is none }
  claim identical(
    side.added(end.items(side), items_of(middle)),
    old side.added(end.items(side), items_of(middle)),
  )
  claim if (old end).is_measured_by(side, measure) and is_measured_by(old middle, measure) {
    end.is_measured_by(side, measure) and is_measured_by(middle, measure)
  }

  if end is :empty and middle is not none {
    (leaf, rest) = popped(middle.take(), side, measure)
    (end, middle) = (End.of(leaf), rest)
  }
}

inline fn push<M: Measure>(
  edit near: End<M>,
  edit middle: Middle<M>,
  edit far: End<M>,
  take item: M.Item,
  side: Side,
  measure: M,
) {
  spec before = old seen_from(side, near, middle, far)

  proved require before.is_balanced()
  claim seen_from(side, near, middle, far).is_balanced()
    and identical(seen_from(side, near, middle, far).items(), side.added([item], before.items()))
  claim if before.is_measured_by(measure) {
    seen_from(side, near, middle, far).is_measured_by(measure)
  }

  if near.size() == width { rebalance(edit near, edit middle, edit far, side, measure) }
  summary = measure.of_item(item)
  near.push(Frozen.of([item]), summary, side, measure)
}

// Deals with an end that's too full to push on, or has nothing to pop. Having one function for both
// keeps it from being inlined, which would slow the caller's loop by about a sixth.
fn rebalance<M: Measure>(
  edit near: End<M>,
  edit middle: Middle<M>,
  edit far: End<M>,
  side: Side,
  measure: M,
) {
  spec before = old seen_from(side, near, middle, far)

  proved require before.is_balanced() and (near is :empty or near.size() == width)
  claim seen_from(side, near, middle, far).has_balanced_parts()
    and identical(seen_from(side, near, middle, far).items(), before.items())
  claim if old near is :empty {
    middle is none and (near is not :empty or far is :empty)
  } else {
    near is :empty and far is not :empty
  }

  claim if before.is_measured_by(measure) {
    seen_from(side, near, middle, far).is_measured_by(measure)
  }

  if near is :empty {
    share(edit near, edit far, side, measure)
  } else {
    spill(edit near, edit middle, edit far, side, measure)
  }
}

// Empties a full end into the middle, or into the far end if that's empty.
fn spill<M: Measure>(
  edit near: End<M>,
  edit middle: Middle<M>,
  edit far: End<M>,
  side: Side,
  measure: M,
) {
  spec before = old seen_from(side, near, middle, far)

  proved require before.is_balanced() and near.size() == width
  claim seen_from(side, near, middle, far).has_balanced_parts()
    and identical(seen_from(side, near, middle, far).items(), before.items())
  claim near is :empty and far is not :empty
  claim if before.is_measured_by(measure) {
    seen_from(side, near, middle, far).is_measured_by(measure)
  }

  leaf = replace(edit near, :empty).into_run(side, measure) else never
  if far is :empty {
    far = End.of(leaf)
  } else {
    middle = pushed(middle.take(), leaf, side, measure)
  }
}

inline fn pop<M: Measure>(
  edit near: End<M>,
  edit middle: Middle<M>,
  edit far: End<M>,
  side: Side,
  measure: M,
) -> M.Item? {
  spec before = old seen_from(side, near, middle, far)

  proved require before.is_balanced()
  claim seen_from(side, near, middle, far).is_balanced()
    and is_pop(result, seen_from(side, near, middle, far).items(), before.items(), side)
  claim if before.is_measured_by(measure) {
    seen_from(side, near, middle, far).is_measured_by(measure)
  }

  if near is :empty { rebalance(edit near, edit middle, edit far, side, measure) }
  item = near.pop(side, measure)
  refill(edit near, edit middle, side, measure)
  item
}

// Gives an empty end half of the other.
fn share<M: Measure>(edit near: End<M>, edit far: End<M>, side: Side, measure: M) {
  spec before = old seen_from(side, near, none, far)

  proved require near is :empty and far.is_balanced()
  claim seen_from(side, near, none, far).is_balanced()
    and identical(seen_from(side, near, none, far).items(), before.items())
  claim near is not :empty or far is :empty
  claim if before.is_measured_by(measure) {
    seen_from(side, near, none, far).is_measured_by(measure)
  }

  if far.size() <= 1 { return swap(edit near, edit far) }
  run = replace(edit far, :empty).into_run(if side is :front { :back } else { :front }, measure)
    else never
  (first, second) = run.halves(side, measure)
  (near, far) = if side is :front {
    (End.of(first), End.of(second))
  } else {
    (End.of(second), End.of(first))
  }
}

// The claims are written in terms of these definitions, which are never compiled.

internal spec fn Top.items(self) -> [M.Item] {
  @front.items(:front) + items_of(@middle) + @back.items(:back)
}

internal spec fn Top.is_measured_by(self, measure: M) -> Bool {
  @front.is_measured_by(:front, measure)
    and is_measured_by(@middle, measure)
    and @back.is_measured_by(:back, measure)
}

// Whether `summary` returns this.
internal spec fn Top.has_summary(self, summary: M.Summary, measure: M) -> Bool {
  @summary(measure) returns _ and identical(@summary(measure), summary)
}

internal proof fn Top.summary_is_of_items(self, summary: M.Summary, measure: M) {
  require @is_measured_by(measure), @has_summary(summary, measure)
  claim measure.summarizes(summary, @items())

  measure.identity_summarizes_nothing()
  (front, back) = (@front.cached() else measure.identity(), @back.cached() else measure.identity())
  (ahead, behind) = (@front.items(:front), @back.items(:back))
  if @middle is some(spine) and measure.combine(front, spine.summary) returns before {
    summary_of_parts(measure, front, spine.summary, before, ahead, items_of(@middle))
    summary_of_parts(measure, before, back, summary, ahead + items_of(@middle), behind)
  }

  if @middle is none {
    summary_of_parts(measure, front, back, summary, ahead, behind)
  }
}

internal spec fn Top.is_balanced(self) -> Bool {
  @has_balanced_parts() and (@middle is none or (@front is not :empty and @back is not :empty))
}

spec fn Top.has_balanced_parts(self) -> Bool {
  @front.is_balanced() and is_balanced(@middle, 1) and @back.is_balanced()
}

// The top that has `near` on this side.
spec fn seen_from<M: Measure>(side: Side, near: End<M>, middle: Middle<M>, far: End<M>) -> Top<M> {
  if side is :front {
    Top { front: near, middle, back: far }
  } else {
    Top { front: far, middle, back: near }
  }
}

// Whether popping this side of a list of these items would give this item, and leave `rest`.
internal spec fn is_pop<T: Exact>(item: T?, rest: [T], items: [T], side: Side) -> Bool {
  if item is some(it) { identical(side.added([it], rest), items) } else { items.is_empty() }
}

// The number of levels below this one.
internal spec fn Top.depth(self) -> Int { depth_of(@middle) }
