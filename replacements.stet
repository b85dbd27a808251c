// Replaces the item at a place, and leaves it where it's quick to replace again. That matters to an
// editor that stays in one place and keeps every version, since each shared node on the way down to
// the item has to be copied. All of that policy is in this file:
//
// - In an end, one of the outermost few items is left on the chain, and any other in a leaf. So the
//   next swap there makes a few small blocks or one row (`Swap.in_end_at`).
// - In the middle, editing the nodes on the way down is quickest for a place that's new. Cutting
//   there leaves a joint, after which an edit nearby only reaches a node or two. That's cheap
//   unless there's another joint to close first. So it makes a joint if there's none, and otherwise
//   goes by the joint's credit (`plan_for_joint`).
// - After an edit elsewhere, a very short back takes in the leaf before it (`lengthen_back`).

import ./cursors { Cursor }
import ./cuts { cut_middle }
import ./ends { End }
import ./joins { new_joint_closing_old }
import ./levels {
  Middle, Spine, depth_of, height_of, is_balanced, is_joint, is_measured_by, items_of, new_joint,
}
import ./measures { Measure }
import ./pieces { Third, Thirds }
import ./rows { Held, Row, Slot }
import ./runs { Digit, Run, Side }
import ./tops { Top }

// This many of an end's outermost items are quicker to replace on its chain than in a leaf.
const chain_reach = 4

// A replacement in a joint's leaf gives it the most credit, and any other takes one away. The joint
// follows the edits while it has some. After that it only moves when it's down to the least, in
// case they've settled somewhere else, which adds about a tenth to edits that are all far apart.
const max_credit: i8 = 6
const min_credit: i8 = -31

// What a replacement does with the top middle's joint, and the credit that it then has.
data Plan { moves_joint: Bool, credit: i8 }

// `which` is the third of the joint that has the place. The second is its leaf.
inline fn plan_for_joint(credit: i8, which: Third) -> Plan {
  if which is :second { return Plan { moves_joint: false, credit: max_credit } }
  if credit <= min_credit { return Plan { moves_joint: true, credit: 0 } }
  Plan { moves_joint: credit > 0, credit: credit - 1 }
}

// A search that carries an item down, and swaps it for the one at the place. `summary` is that of
// the new item.
internal data Swap<M: Measure> { cursor: Cursor<M>, item: Held<M>, summary: M.Summary }

internal inline fn Swap.in_top(
  edit self,
  edit top: Top<M>,
  measure: M,
  test: fn(M.Summary) -> Bool,
) {
  spec was = old top.items()
  spec is_measured = (old self).is_measured_by(measure) and (old top).is_measured_by(measure)

  proved require top.is_balanced() and was.size > 0
  claim top.is_balanced() and @has_swapped(old self, was, top.items())
  claim if is_measured { top.is_measured_by(measure) }
  claim if is_measured { @has_kept_place(old self, was, measure, test) }

  which = @cursor.choose(Thirds.of_top(top), measure, test)
  match which {
    :first => @in_end(edit top.front, :front, measure, test)
    :second => top.middle = @in_top_middle(top.middle.take(), measure, test)
    :third => @in_end(edit top.back, :back, measure, test)
  }

  // The item may be one of the last few, which are quickest to replace again if they're in the
  // back.
  if which is not :third and top.back.size() < chain_reach { lengthen_back(edit top, measure) }
}

// Joins the back with the leaf before it, if that's the front or the last of a joint.
fn lengthen_back<M: Measure>(edit top: Top<M>, measure: M) {
  proved require top.is_balanced() and top.front is not :empty
  claim terminates
  claim top.is_balanced() and identical(top.items(), (old top).items())
  claim if (old top).is_measured_by(measure) { top.is_measured_by(measure) }

  earlier = match top.middle?.body {
    none => Top<M> {
      front: :empty,
      middle: none,
      back: End.of(top.front.into_run(:front, measure)),
    }
    some(:joint(left, leaf, none, _)) => Top { front: top.front, middle: left, back: End.of(leaf) }
    else => return
  }

  top = if top.back is :empty {
    earlier
  } else {
    earlier.concat(Top { front: :empty, middle: none, back: top.back }, measure)
  }
}

inline fn Swap.in_end(
  edit self,
  edit end: End<M>,
  side: Side,
  measure: M,
  test: fn(M.Summary) -> Bool,
) {
  spec was = old end.items(side)
  spec is_measured = (old self).is_measured_by(measure) and (old end).is_measured_by(side, measure)

  proved require end.is_balanced() and end is not :empty
  claim terminates
  claim end.is_balanced() and end is not :empty and end.size() == old end.size()
  claim @has_swapped(old self, was, end.items(side))
  claim if is_measured { end.is_measured_by(side, measure) }
  claim if is_measured { @has_kept_place(old self, was, measure, test) }

  at = @cursor.choose_item(end, side, measure, test)
  @in_end_at(edit end, at, side, measure)
}

// Swaps the item that has `at` others before it in the end.
fn Swap.in_end_at(edit self, edit end: End<M>, at: Int, side: Side, measure: M) {
  spec was = old end.items(side)
  spec is_measured = (old self).is_measured_by(measure) and (old end).is_measured_by(side, measure)

  proved require end.is_balanced() and 0 <= at < end.size()
  decreases end.size()
  claim terminates
  claim end.is_balanced() and end.size() == old end.size() == was.size
  claim identical(@cursor, old @cursor) and identical(@item[0], was[at])
  claim identical(end.items(side), was[..at] + [(old @item)[0]] + was[at + 1..])
  claim if is_measured { end.is_measured_by(side, measure) }

  proof end.has_its_size(side)
  further_out = if side is :front { at } else { end.size() - 1 - at }
  if further_out >= chain_reach {
    run = replace(edit end, :empty).into_run(side, measure) else never
    proof run.row.leaf_items_around(run.start, run.start + at, run.end)
    end = :run(@in_leaf(run.row, run.start, run.start + at, run.end, measure), none)
    return
  }

  outermost = replace(edit end, :empty).into_cell(side, measure)
  end = outermost.inner
  if further_out == 0 {
    end.push(replace(edit @item, outermost.item), @summary, side, measure)
  } else {
    // allow(deep-input): it goes no deeper than `chain_reach`.
    @in_end_at(edit end, at - Int(side is :front), side, measure)
    end.push(outermost.item, outermost.summary, side, measure)
  }
}

fn Swap.in_top_middle(
  edit self,
  take middle: Middle<M>,
  measure: M,
  test: fn(M.Summary) -> Bool,
) -> Middle<M> {
  spec was = old items_of(middle)
  spec is_measured = (old self).is_measured_by(measure) and is_measured_by(old middle, measure)

  proved require middle is not none and is_balanced(middle, 1)
  claim result is not none and is_balanced(result, 1)
  claim @has_swapped(old self, was, items_of(result))
  claim if is_measured { is_measured_by(result, measure) }
  claim if is_measured { @has_kept_place(old self, was, measure, test) }

  spine = take middle else panic("the search chose an empty middle")
  :joint(_, _, _, credit) = spine.body else return @by_cutting(spine, 0, measure, test)

  // A copy of the cursor looks ahead, since a cut needs one that's still on the whole middle.
  var scout = copy @cursor
  which = scout.choose(Thirds.of_spine(spine), measure, test)
  plan = plan_for_joint(credit, which)
  if plan.moves_joint { return @by_cutting(spine, plan.credit, measure, test) }

  @cursor = scout
  @in_joint(spine, which, plan.credit, measure, test)
}

// Leaves the joint where it is, with this much credit. The cursor is on that third of it.
inline fn Swap.in_joint(
  edit self,
  take spine: Frozen<Spine<M>>,
  which: Third,
  credit: i8,
  measure: M,
  test: fn(M.Summary) -> Bool,
) -> Middle<M> {
  Spine { body, .. } = spine.into_owned()
  :joint(left, leaf, right, _) = take body else panic("it's a joint")
  match which {
    :first => new_joint(@in_middle(left, measure, test), leaf, right, measure, credit)
    :second => new_joint(left, @in_run(leaf, measure, test), right, measure, credit)
    :third => new_joint(left, leaf, @in_middle(right, measure, test), measure, credit)
  }
}

// Leaves a joint at the place, with this much credit.
fn Swap.by_cutting(
  edit self,
  middle: Middle<M>,
  credit: i8,
  measure: M,
  test: fn(M.Summary) -> Bool,
) -> Middle<M> {
  spec was = items_of(middle)
  spec is_measured = (old self).is_measured_by(measure) and is_measured_by(middle, measure)

  proved require middle is not none and is_balanced(middle, 1)
  claim result is not none and is_balanced(result, 1)
  claim @has_swapped(old self, was, items_of(result))
  claim if is_measured { is_measured_by(result, measure) }
  claim if is_measured { @has_kept_place(old self, was, measure, test) }

  cut = cut_middle(middle, :leaves, edit @cursor, measure, test)
  cut.child.prefetch()
  leaf = @in_row(cut.child, 0, cut.child.size(), measure, test)
  new_joint_closing_old(cut.left, leaf, cut.right, measure, credit)
}

fn Swap.in_middle(
  edit self,
  take middle: Middle<M>,
  measure: M,
  test: fn(M.Summary) -> Bool,
) -> Middle<M> {
  spec was = old items_of(middle)
  spec height = old height_of(middle)
  spec is_measured = (old self).is_measured_by(measure) and is_measured_by(old middle, measure)

  proved require middle is not none and is_balanced(middle, height) and not is_joint(middle)
  decreases depth_of(middle)
  claim terminates
  claim result is not none and is_balanced(result, height) and not is_joint(result)
  claim @has_swapped(old self, was, items_of(result))
  claim if is_measured { is_measured_by(result, measure) }
  claim if is_measured { @has_kept_place(old self, was, measure, test) }

  spine = take middle else panic("the search chose an empty middle")
  which = @cursor.choose(Thirds.of_spine(spine), measure, test)
  Spine { body, .. } = spine.into_owned()
  :level(opened) = take body else panic("only the top middle can be a joint")
  var level = opened
  prove level.is_balanced(height) and identical(was, level.items())
  prove if is_measured { level.is_measured_by(measure) }
  match which {
    :first => level.front = @in_run(level.front.take(), measure, test)
    // allow(deep-input): the depth is logarithmic.
    :second => level.middle = @in_middle(level.middle.take(), measure, test)
    :third => level.back = @in_run(level.back.take(), measure, test)
  }

  prove level.is_balanced(height) and not level.is_empty()
  prove if is_measured { level.is_measured_by(measure) }
  prove @has_swapped(old self, was, level.items()) by { cases which }
  prove if is_measured { @has_kept_place(old self, was, measure, test) } by { cases which }
  level.into_middle(measure)
}

inline fn Swap.in_run(
  edit self,
  take digit: Digit<M>,
  measure: M,
  test: fn(M.Summary) -> Bool,
) -> Run<M> {
  run = take digit else panic("the search chose an empty digit")
  @in_row(run.row, run.start, run.end, measure, test)
}

// The run of the row's entries from `start` up to `end`, once the item has been swapped.
fn Swap.in_row(
  edit self,
  take row: Frozen<Row<M>>,
  start: Slot,
  end: Slot,
  measure: M,
  test: fn(M.Summary) -> Bool,
) -> Run<M> {
  spec before = old row.value
  spec was = before.items(start, end)
  spec height = before.height_at(start)
  spec is_measured =
    (old self).is_measured_by(measure) and before.is_measured_by(start, end, measure)

  proved require row.is_balanced(start, end, height)
  decreases row.height_at(start)
  claim terminates
  claim result.is_balanced(height) and result.row.extent() == before.extent()
  claim result.start == start and result.end == end
  claim @has_swapped(old self, was, result.items())
  claim if is_measured { result.is_measured_by(measure) }
  claim if is_measured { @has_kept_place(old self, was, measure, test) }

  row.prefetch_links()  // Copying the row counts another owner of each.
  at = @cursor.choose_entry(row.value, start, end, measure, test)
  proof if is_measured { row.parts_are_measured(start, at, end, measure) }
  if row.is_leaf() { return @in_leaf(row, start, at, end, measure) }

  row.child(at).prefetch()
  subtree = row.edit_value(it => it.take_child(at))
  size = subtree.size()
  prove identical(subtree.items(0, size), before.items(at, at + 1))
  child = @in_row(subtree, 0, size, measure, test)
  row.edit_value(it => it.set_child(at, child.row, child.summary))
  proof row.differs_in_one(before, start, at, end, measure)
  prove identical(row.nodes()[at].items(), child.items())
  Run { summary: row.fold(start, end, measure), row, start, end }
}

// The same for a leaf, whose item is in this slot.
inline fn Swap.in_leaf(
  edit self,
  take leaf: Frozen<Row<M>>,
  start: Slot,
  slot: Int,
  end: Slot,
  measure: M,
) -> Run<M> {
  spec before = old leaf.value

  proved require leaf.is_balanced(start, end, 0) and start <= slot < end
  claim result.is_balanced(0) and result.row.extent() == before.extent()
  claim result.start == start and result.end == end
  claim identical(@cursor, old @cursor) and identical([@item[0]], before.items(slot, slot + 1))
  claim identical(
    result.items(),
    before.items(start, slot) + [(old @item)[0]] + before.items(slot + 1, end),
  )
  claim if (old self).is_measured_by(measure) and before.is_measured_by(start, end, measure) {
    result.is_measured_by(measure)
  }

  item = replace(edit @item, copy leaf.held(slot))
  leaf.edit_value(it => it.set_item(slot, item, @summary))
  proof leaf.differs_in_one(before, start, slot, end, measure)
  Run { summary: leaf.fold(start, end, measure), row: leaf, start, end }
}

// The claims are written in terms of these definitions, which are never compiled.

internal spec fn Swap.is_measured_by(self, measure: M) -> Bool {
  measure.summarizes(@summary, [@item[0]])
}

// Whether the items that `start` was looking at have gone from `was` to `now` by a swap, here.
internal spec fn Swap.has_swapped(self, start: Swap<M>, was: [M.Item], now: [M.Item]) -> Bool {
  identical(start.cursor.all_with(was, :front), @cursor.all_with([@item[0]], :front))
    and identical(start.cursor.all_with(now, :front), @cursor.all_with([start.item[0]], :front))
}

// Whether the swap was at the place, if that was among the items that `start` was looking at.
internal spec fn Swap.has_kept_place(
  self,
  start: Swap<M>,
  was: [M.Item],
  measure: M,
  test: fn(M.Summary) -> Bool,
) -> Bool {
  if start.cursor.is_measured_by(measure) and start.cursor.has_place(was, measure, test, :front) {
    @cursor.has_place([@item[0]], measure, test, :front)
  }
}
