// The entries at one end of one level of a tree.
//
// A digit is a run of some row's entries, with any that were pushed since chained outside it. So a
// push or a pop takes at most one small block, and no row ever has to be edited.

import ./measures { Measure }
import ./rows { Count, Entry, Row, width }

// A digit doesn't know which side it's on, so each call has to be given the same one. A run, or a
// digit of one entry, may change sides.
internal type Side = front | back

internal type Digit<M: Measure> {
  internal readonly summary: M.Summary,
  internal readonly body: Body<M>,
}

internal type Body<M: Measure> =
  | empty
  | run(size: Count, start: Count, row: Frozen<Row<M>>)
  | pushed(size: Count, cell: Frozen<Cell<M>>)

// `inner` is the digit as it was before the push, so a pop has nothing to combine.
internal data Cell<M: Measure> { inner: Digit<M>, entry: Entry<M> }

internal inline fn Digit.new(measure: M) -> Digit<M> {
  Digit { summary: measure.identity(), body: :empty }
}

// A digit of all of a subtree's children.
internal inline fn Digit.of(take parent: Entry<M>) -> Digit<M> {
  :row(row) = take parent.link else panic("only the top level has items")
  Digit { summary: parent.summary, body: :run(row.size(), 0, row) }
}

// A row's entries from `start` up to `end`, which have this summary.
internal inline fn Digit.run(
  row: Frozen<Row<M>>,
  start: Int,
  end: Int,
  take summary: M.Summary,
) -> Digit<M> {
  Digit { summary, body: if start == end { :empty } else { :run(Count(end - start), Count(start), row) } }
}

internal inline fn Digit.size(self) -> Count {
  match @body {
    :empty => 0
    :run(size, _, _) | :pushed(size, _) => size
  }
}

internal inline fn Digit.is_empty(self) -> Bool { @body is :empty }

internal inline fn Digit.push(edit self, take entry: Entry<M>, side: Side, measure: M) {
  summary = match side {
    :front => measure.combine(entry.summary, @summary)
    :back => measure.combine(@summary, entry.summary)
  }

  size = @size() + 1
  self = Digit { summary, body: :pushed(size, Frozen.of(Cell { inner: self, entry })) }
}

// Removes the outermost entry.
internal inline fn Digit.pop(edit self, side: Side, measure: M) -> Entry<M> {
  if @body is :run(_, _, _) { self = @unpacked(side, measure) }
  :pushed(_, cell) = replace(edit @body, :empty) else panic("the digit isn't empty")
  Cell { inner, entry } = cell.into_owned()
  self = inner
  entry
}

// The same entries as a chain. This lets go of the row, so that what's popped can be freed.
fn Digit.unpacked(take self, side: Side, measure: M) -> Digit<M> {
  :run(size, start, row) = @body else return self
  var chain = Digit<M>(measure)
  match side {
    :front => for at in reverse start..start + size { chain.push(row.entry(at), side, measure) }
    :back => for at in start..start + size { chain.push(row.entry(at), side, measure) }
  }

  chain
}

// The same entries as a run, which can go on either side.
internal fn Digit.packed(take self, side: Side, measure: M) -> Digit<M> {
  if @body is :pushed(_, _) { Digit.of(@into_parent(side, measure)) } else { self }
}

// A run's entries from `from` up to `to`.
internal fn Digit.part(self, from: Int, to: Int, measure: M) -> Digit<M> {
  :run(_, start, row) = @body else panic("the digit has been packed")
  Digit.run(row, start + from, start + to, row.fold(start + from, start + to, measure))
}

// A subtree whose children are these entries.
internal fn Digit.into_parent(take self, side: Side, measure: M) -> Entry<M> {
  if @body is :run(size, _, row) and size == row.size() {
    return Entry { summary: @summary, link: :row(row) }
  }

  var row = Row<M>.blank(@size(), @has_items(), measure)
  @copy_to(edit row, 0, side)
  Entry { summary: @summary, link: :row(Frozen.of(row)) }
}

// Whether it has items, and not subtrees.
internal fn Digit.has_items(self) -> Bool {
  match @body {
    :empty => false
    :run(_, _, row) => row.links is :items(_, _)
    :pushed(_, cell) => cell.entry.link is :item(_)
  }
}

// Sets the row's entries from `offset` on, leaving out any that would fall before or after the row.
internal inline fn Digit.copy_to(self, edit row: Row<M>, offset: Int, side: Side) {
  end = Int(row.size())
  var rest: read Digit<M> = self, first = offset
  while rest.body is :pushed(size, cell) {
    at = if side is :front { first } else { first + size - 1 }
    if 0 <= at < end { row.set(at, cell.entry) }
    first += Int(side is :front)
    rest = cell.inner
  }

  if rest.body is :run(size, start, source) {
    skipped = max(0, -first)
    count = min(Int(size), end - first) - skipped
    row.set_run(first + skipped, source.value, start + skipped, count)
  }
}
