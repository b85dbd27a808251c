// The entries at one end of one level of a tree.
//
// A digit is a run of some row's entries, with any that were pushed since chained outside it. So a
// push or a pop takes at most one small block, and no row ever has to be edited.

import ./measures { Measure }
import ./rows { Count, Entry, Row, width }

// A digit doesn't know which side it's on, so each call has to be given the same one. A run, or a
// digit of one entry, may change sides.
internal type Side = front | back

internal type Digit<M: Measure> =
  | empty
  | run(size: Count, start: Count, row: Frozen<Row<M>>, summary: M.Summary)
  | pushed(size: Count, cell: Frozen<Cell<M>>, summary: M.Summary)

// `inner` is the digit as it was before the push, so a pop has nothing to combine.
internal data Cell<M: Measure> { inner: Digit<M>, entry: Entry<M> }

internal fn Digit.new() -> Digit<M> { :empty }

// A digit of all of a subtree's children.
internal inline fn Digit.of(take parent: Entry<M>) -> Digit<M> {
  :row(row) = take parent.link else panic("only the top level has items")
  :run(row.size(), 0, row, parent.summary)
}

internal inline fn Digit.of_one(take entry: Entry<M>) -> Digit<M> {
  summary = entry.summary
  :pushed(1, Frozen.of(Cell { inner: :empty, entry }), summary)
}

// A row's entries from `start` up to `end`, which have this summary.
internal inline fn Digit.of_run(
  row: Frozen<Row<M>>,
  start: Int,
  end: Int,
  take summary: M.Summary,
) -> Digit<M> {
  if start == end { :empty } else { :run(Count(end - start), Count(start), row, summary) }
}

internal inline fn Digit.size(self) -> Count {
  match self {
    :empty => 0
    :run(size, _, _, _) | :pushed(size, _, _) => size
  }
}

internal inline fn Digit.is_empty(self) -> Bool { self is :empty }

internal inline fn Digit.summary(self, measure: M) -> M.Summary {
  match self {
    :empty => measure.identity()
    :run(_, _, _, summary) | :pushed(_, _, summary) => summary
  }
}

internal inline fn Digit.push(edit self, take entry: Entry<M>, side: Side, measure: M) {
  summary = match self {
    :empty => entry.summary
    :run(_, _, _, inner) | :pushed(_, _, inner) => match side {
      :front => measure.combine(entry.summary, inner)
      :back => measure.combine(inner, entry.summary)
    }
  }

  size = @size() + 1
  self = :pushed(size, Frozen.of(Cell { inner: self, entry }), summary)
}

// Removes the outermost entry.
internal inline fn Digit.pop(edit self, side: Side, measure: M) -> Entry<M> {
  if self is :run(_, _, _, _) { self = @unpacked(side, measure) }
  :pushed(_, cell, _) = replace(edit self, Digit()) else panic("the digit isn't empty")
  Cell { inner, entry } = cell.into_owned()
  self = inner
  entry
}

// The same entries as a chain. This lets go of the row, so that what's popped can be freed.
fn Digit.unpacked(take self, side: Side, measure: M) -> Digit<M> {
  :run(size, start, row, _) = self else return self
  var chain = Digit<M>()
  match side {
    :front => for at in reverse start..start + size { chain.push(row.entry(at), side, measure) }
    :back => for at in start..start + size { chain.push(row.entry(at), side, measure) }
  }

  chain
}

// The same entries as a run, which can go on either side.
internal fn Digit.packed(take self, side: Side, measure: M) -> Digit<M> {
  if self is :pushed(_, _, _) { Digit.of(@into_parent(side, measure)) } else { self }
}

// A run's entries from `from` up to `to`.
internal fn Digit.part(self, from: Int, to: Int, measure: M) -> Digit<M> {
  :run(_, start, row, _) = self else panic("the digit has been packed")
  Digit.of_run(row, start + from, start + to, row.fold(start + from, start + to, measure))
}

// A subtree whose children are these entries.
internal fn Digit.into_parent(take self, side: Side, measure: M) -> Entry<M> {
  if self is :run(size, _, row, _) and size == row.size() {
    return Entry { summary: @summary(measure), link: :row(row) }
  }

  var row = Row<M>.blank(@size(), @has_items(), measure)
  @copy_to(edit row, 0, side)
  Entry { summary: @summary(measure), link: :row(Frozen.of(row)) }
}

// Whether it has items, and not subtrees.
internal fn Digit.has_items(self) -> Bool {
  match self {
    :empty => false
    :run(_, _, row, _) => row.links is :items(_, _)
    :pushed(_, cell, _) => cell.entry.link is :item(_)
  }
}

// Sets the row's entries from `offset` on, leaving out any that would fall before or after the row.
internal inline fn Digit.copy_to(self, edit row: Row<M>, offset: Int, side: Side) {
  end = Int(row.size())
  var rest: read Digit<M> = self, first = offset
  while rest is :pushed(size, cell, _) {
    at = if side is :front { first } else { first + size - 1 }
    if 0 <= at < end { row.set(at, cell.entry) }
    first += Int(side is :front)
    rest = cell.inner
  }

  if rest is :run(size, start, source, _) {
    skipped = max(0, -first)
    count = min(Int(size), end - first) - skipped
    row.set_run(first + skipped, source.value, start + skipped, count)
  }
}

// The item that's nearest to `end`, in a digit of items that's on `side`.
internal inline fn Digit.item_at(self, end: Side, side: Side) -> read M.Item? {
  var rest: read Digit<M> = self
  while rest is :pushed(size, cell, _) {
    if end == side or size == 1 {
      :item(item) = cell.entry.link else panic("the top level only has items")
      return item.value
    }

    rest = cell.inner
  }

  :run(size, start, row, _) = rest else return none
  row.item(if end is :front { Int(start) } else { Int(start) + size - 1 })
}

// The claims are written in terms of these definitions, which are never compiled.

internal spec fn Digit.items(self, side: Side) -> [M.Item] {
  match self {
    :empty => []
    :run(size, start, row, _) => row.items_between(start, start + size)
    :pushed(_, cell, _) if side is :front => cell.entry.items() + cell.inner.items(side)
    :pushed(_, cell, _) => cell.inner.items(side) + cell.entry.items()
  }
}

// Whether the summary here, and each one below it, is the fold of its items.
internal spec fn Digit.is_measured_by(self, side: Side, measure: M) -> Bool {
  identical(@summary(measure), measure.fold(@items(side))) and match self {
    :empty => true
    :run(_, _, row, _) => row.is_measured_by(measure)
    :pushed(_, cell, _) =>
      cell.entry.is_measured_by(measure) and cell.inner.is_measured_by(side, measure)
  }
}

// Whether its size is right, and each entry has this height.
internal spec fn Digit.is_balanced(self, height: Int) -> Bool {
  match self {
    :empty => true
    :run(size, start, row, _) => 0 < size <= row.size() - start and row.is_balanced(height)
    :pushed(size, cell, _) => size == cell.inner.size() + 1
      and cell.entry.is_balanced(height)
      and cell.inner.is_balanced(height)
  }
}
