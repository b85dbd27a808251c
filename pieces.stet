// Borrowed stretches of a tree's items, which let a search go down a tree without building any.

import ./ends { End }
import ./levels {
  Level, Middle, Spine, depth_of, height_of, is_balanced, is_joint, is_measured_by, items_of,
}
import ./measures { Items, Measure }
import ./rows { Row, Slot }
import ./runs { Digit, Run, Side, items_of_run, run_is_balanced, run_is_measured_by }
import ./tops { Top }

// Only `:nothing` has no items. Some of a row's entries only have a cached summary if they're a
// run.
internal type Piece<M: Measure> =
  | nothing
  | item(read M.Item, summary: read M.Summary)
  | entries(read Row<M>, start: Slot, end: Slot, summary: read M.Summary?)
  | chain(read End<M>, Side)
  | middle(read Frozen<Spine<M>>)

// The pieces that make up a larger one, in order.
internal data Thirds<M: Measure> { first: Piece<M>, second: Piece<M>, third: Piece<M> }

internal type Third = first | second | third

internal inline fn Piece.of_run(run: Run<M>) -> Piece<M> {
  :entries(run.row.value, run.start, run.end, run.summary)
}

inline fn Piece.of_digit(digit: Digit<M>) -> Piece<M> {
  if digit is some(run) { Piece.of_run(run) } else { :nothing }
}

inline fn Piece.of_middle(middle: Middle<M>) -> Piece<M> {
  if middle is some(spine) { :middle(spine) } else { :nothing }
}

inline fn Piece.of_end(end: End<M>, side: Side) -> Piece<M> {
  match end {
    :empty => :nothing
    :run(run, _) => Piece.of_run(run)
    :pushed(_, _, _) => :chain(end, side)
  }
}

// The item or the subtree at this slot in a row.
inline fn Piece.of_entry(row: Row<M>, at: Int) -> Piece<M> {
  proved require row.is_balanced(at, at + 1, row.height_at(at))
  claim result.is_balanced() and identical(result.items(), row.items(at, at + 1))
  claim result.rank() == row.height_at(at)
  claim every measure: M {
    if row.is_measured_by(at, at + 1, measure) { result.is_measured_by(measure) }
  }

  if row.is_leaf() { return :item(row.held(at)[0], row.summaries[at]) }
  child = row.child(at)
  child.prefetch()  // Reading its size first would wait for memory twice.
  :entries(child.value, 0, child.size(), none)
}

// The summary of this piece's items and those that `outer` summarizes, which are on this side of
// it.
internal inline fn Piece.added_to(self, outer: M.Summary, side: Side, measure: M) -> M.Summary {
  proved require @is_balanced()
  claim every others: Items<M> {
    if @is_measured_by(measure) and measure.summarizes(outer, others.all) {
      measure.summarizes(result, side.added(others.all, @items()))
    }
  }

  match self {
    :nothing => outer
    :item(_, summary) | :entries(_, _, _, some(summary)) => side.combined(outer, summary, measure)
    :entries(row, start, end, none) => side.combined(outer, row.fold(start, end, measure), measure)
    :chain(end, _) => side.combined(outer, end.summary(measure), measure)
    :middle(spine) => side.combined(outer, spine.summary, measure)
  }
}

internal inline fn Thirds.of_top(top: Top<M>) -> Thirds<M> {
  proved require top.is_balanced()
  claim result.is_balanced() and identical(result.items(), top.items())
  claim every measure: M {
    if top.is_measured_by(measure) { result.is_measured_by(measure) }
  }

  Thirds {
    first: Piece.of_end(top.front, :front),
    second: Piece.of_middle(top.middle),
    third: Piece.of_end(top.back, :back),
  }
}

internal inline fn Thirds.of_level(level: Level<M>) -> Thirds<M> {
  proved require level.is_balanced(level.height())
  claim result.is_balanced() and identical(result.items(), level.items())
  claim every measure: M {
    if level.is_measured_by(measure) { result.is_measured_by(measure) }
  }

  Thirds {
    first: Piece.of_digit(level.front),
    second: Piece.of_middle(level.middle),
    third: Piece.of_digit(level.back),
  }
}

internal inline fn Thirds.of_spine(spine: Frozen<Spine<M>>) -> Thirds<M> {
  proved require is_balanced(spine, height_of(spine))
  claim result.is_balanced() and identical(result.items(), items_of(spine))
  claim result.rank() < Piece<M>.middle(spine).rank()
  claim every measure: M {
    if is_measured_by(spine, measure) { result.is_measured_by(measure) }
  }

  match spine.body {
    :level(level) => Thirds.of_level(level)
    :joint(left, leaf, right, _) => Thirds {
      first: Piece.of_middle(left),
      second: Piece.of_run(leaf),
      third: Piece.of_middle(right),
    }
  }
}

// The last item that was pushed on the end comes first or third, and the rest second.
internal inline fn Thirds.of_end(end: End<M>, side: Side) -> Thirds<M> {
  proved require end.is_balanced()
  claim result.is_balanced() and identical(result.items(), end.items(side))
  claim if end is :pushed(_, _, _) { result.rank() <= end.size() }
  claim every measure: M {
    if end.is_measured_by(side, measure) { result.is_measured_by(measure) }
  }

  :pushed(_, cell, _) = end
    else return Thirds { first: :nothing, second: Piece.of_end(end, side), third: :nothing }
  (item, second) = (Piece<M>.item(cell.item[0], cell.summary), Piece.of_end(cell.inner, side))
  match side {
    :front => Thirds { first: item, second, third: :nothing }
    :back => Thirds { first: :nothing, second, third: item }
  }
}

// The entry at `at` comes second, between the others from `start` up to `end`.
internal inline fn Thirds.around(row: Row<M>, start: Slot, at: Int, end: Slot) -> Thirds<M> {
  proved require row.is_balanced(start, end, row.height_at(start)) and start <= at < end
  claim result.is_balanced()
    and result.second is not :nothing
    and result.second.rank() == row.height_at(start)
  claim identical(result.first.items(), row.items(start, at))
  claim identical(result.second.items(), row.items(at, at + 1))
  claim identical(result.third.items(), row.items(at + 1, end))
  claim every measure: M {
    if row.is_measured_by(start, end, measure) { result.is_measured_by(measure) }
  }

  proof row.parts_around(start, at, end)
  Thirds {
    first: if at > start { :entries(row, start, Slot(at), none) } else { :nothing },
    second: Piece.of_entry(row, at),
    third: if at + 1 < end { :entries(row, Slot(at + 1), end, none) } else { :nothing },
  }
}

internal inline fn Thirds.get(self, which: Third) -> Piece<M> {
  match which {
    :first => @first
    :second => @second
    :third => @third
  }
}

// The third that's on this side, and the one that's on the other.
internal inline fn Third.near_and_far(side: Side) -> (Third, Third) {
  if side is :front { (:first, :third) } else { (:third, :first) }
}

// The claims are written in terms of these definitions, which are never compiled.

internal spec fn Piece.items(self) -> [M.Item] {
  claim if @is_balanced() { result.is_empty() == (self is :nothing) }

  match self {
    :nothing => []
    :item(item, _) => [item]
    :entries(row, start, end, _) => row.items(start, end)
    :chain(end, side) => end.items(side)
    :middle(spine) => items_of(spine)
  }
}

internal spec fn Piece.is_balanced(self) -> Bool {
  match self {
    :nothing | :item(_, _) => true
    :entries(row, start, end, _) => row.is_balanced(start, end, row.height_at(start))
    :chain(end, _) => end is :pushed(_, _, _) and end.is_balanced()
    :middle(spine) => is_balanced(spine, height_of(spine))
  }
}

// Whether any summary here, and each one below it, summarizes its items.
internal spec fn Piece.is_measured_by(self, measure: M) -> Bool {
  match self {
    :nothing => true
    :item(item, summary) => measure.summarizes(summary, [item])
    :entries(row, start, end, cached) => row.is_measured_by(start, end, measure)
      and if cached is some(summary) { measure.summarizes(summary, @items()) } else { true }
    :chain(end, side) => end.is_measured_by(side, measure)
    :middle(spine) => is_measured_by(spine, measure)
  }
}

// A number that's smaller for each piece inside this one, which shows that a search ends.
internal spec fn Piece.rank(self) -> Int {
  claim if @is_balanced() { result >= 0 }

  match self {
    :nothing | :item(_, _) => 0
    :entries(row, start, _, _) => row.height_at(start) + 1
    :chain(end, _) => end.size() + 1
    :middle(spine) => height_of(spine) + 2 * depth_of(spine) + Int(is_joint(spine))
  }
}

internal spec fn Thirds.items(self) -> [M.Item] {
  @first.items() + @second.items() + @third.items()
}

internal spec fn Thirds.rank(self) -> Int { max(@first.rank(), max(@second.rank(), @third.rank())) }

internal spec fn Thirds.is_balanced(self) -> Bool {
  @first.is_balanced() and @second.is_balanced() and @third.is_balanced()
}

internal spec fn Thirds.is_measured_by(self, measure: M) -> Bool {
  @first.is_measured_by(measure)
    and @second.is_measured_by(measure)
    and @third.is_measured_by(measure)
}

internal spec fn Thirds.items_before(self, which: Third) -> [M.Item] {
  match which {
    :first => []
    :second => @first.items()
    :third => @first.items() + @second.items()
  }
}

internal spec fn Thirds.items_after(self, which: Third) -> [M.Item] {
  match which {
    :first => @second.items() + @third.items()
    :second => @third.items()
    :third => []
  }
}

// The items that a search from this side passes on its way to that third.
internal spec fn Thirds.items_up_to(self, which: Third, origin: Side) -> [M.Item] {
  if origin is :front { @items_before(which) } else { @items_after(which) }
}

// The items that it doesn't reach.
internal spec fn Thirds.items_beyond(self, which: Third, origin: Side) -> [M.Item] {
  if origin is :front { @items_after(which) } else { @items_before(which) }
}

internal proof fn Thirds.items_around(self, which: Third, origin: Side) {
  spec reached = origin.added(@items_up_to(which, origin), @get(which).items())

  claim identical(origin.added(reached, @items_beyond(which, origin)), @items())
}
