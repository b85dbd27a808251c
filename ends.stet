// The items at one end of a tree.
//
// An end is a run of some leaf, with any items that were pushed since chained outside it. Editing
// a shared row would move it to a new block, so this way a push only takes one small block, even if
// every version is kept.

import ./measures { Measure }
import ./nodes { Node, are_balanced, are_measured_by, items_in, items_of_parts, one_item_each }
import ./rows { Held, Row, Slot, width }
import ./runs { Run, Side, items_of_run, run_is_balanced, run_is_measured_by, size_of }

// An end doesn't know which side it's on, so each call has to be given the same one. Only an end
// of one item, or a run, may change sides.
internal type End<M: Measure> =
  | empty
  | run(Run<M>, rests: Rests<M>?)
  | pushed(summary: M.Summary, cell: Frozen<Cell<M>>, size: Slot)

// For each slot in a leaf, the summary of what's left once that item has been popped. A measure
// has no inverse, so without these a pop has to combine the rest of the run again.
type Rests<M: Measure> = Frozen<[M.Summary; width]>

// An item and its summary. `inner` is the end as it was before the push.
internal data Cell<M: Measure> { inner: End<M>, item: Held<M>, summary: M.Summary }

internal inline fn End.of(take run: Run<M>?) -> End<M> {
  claim (result is :empty) == (run is none) and result.is_balanced() == run_is_balanced(run, 0)
  claim every side: Side { identical(result.items(side), items_of_run(run)) }

  if take run is some(it) { :run(it, none) } else { :empty }
}

fn rests_of<M: Measure>(leaf: Row<M>, side: Side, measure: M) -> Rests<M> {
  claim if leaf.is_measured_by(0, leaf.extent(), measure) {
    are_rests(result, leaf, 0, leaf.extent(), side, measure)
  }

  spec size = leaf.extent()
  spec is_measured = leaf.is_measured_by(0, size, measure)

  var rests = [measure.of_nothing(); width], rest = measure.of_nothing()
  match side {
    :front => for at in reverse 1..leaf.size() {
      invariant if is_measured { measure.summarizes(rest, leaf.items(at, size)) }
      invariant if is_measured {
        every done in max(at - 1, 0)..size {
          measure.summarizes(rests[done], leaf.items(done + 1, size))
        }
      }

      proof leaf.entry_is_measured(0, at, size, measure)
      rest = measure.of_both(leaf.summaries[at], rest)
      rests[at - 1] = rest
    }
    :back => for at in 1..leaf.size() {
      invariant if is_measured { measure.summarizes(rest, leaf.items(0, at - 1)) }
      invariant if is_measured {
        every done in 0..at { measure.summarizes(rests[done], leaf.items(0, done)) }
      }

      proof items_of_parts(leaf.nodes(), 0, at - 1, at)
      rest = measure.of_both(rest, leaf.summaries[at - 1])
      rests[at] = rest
    }
  }

  Frozen.of(rests)
}

internal inline fn End.into_run(take self, side: Side, measure: M) -> Run<M>? {
  proved require @is_balanced()
  claim size_of(result) == @size() and run_is_balanced(result, 0)
  claim identical(items_of_run(result), @items(side))
  claim if @is_measured_by(side, measure) { run_is_measured_by(result, measure) }

  match take self {
    :empty => none
    :run(run, _) => run
    chain => if side is :front {
      leaf_of(:empty, chain, measure)
    } else {
      leaf_of(chain, :empty, measure)
    }
  }
}

// A new leaf of the items of a back end, followed by those of a front end. They have to fit.
internal fn leaf_of<M: Measure>(take back: End<M>, take front: End<M>, measure: M) -> Run<M> {
  proved require back.is_balanced() and front.is_balanced()
  proved require 0 < back.size() + front.size() <= width
  claim result.size() == back.size() + front.size() and result.is_balanced(0)
  claim identical(result.items(), back.items(:back) + front.items(:front))
  claim if back.is_measured_by(:back, measure) and front.is_measured_by(:front, measure) {
    result.is_measured_by(measure)
  }

  spec nodes = back.nodes(:back) + front.nodes(:front)
  proof back.agrees_with_nodes(:back, measure)
  proof front.agrees_with_nodes(:front, measure)

  summary = measure.of_both(back.summary(measure), front.summary(measure))
  var row = Row<M>.blank(back.size() + front.size(), true, measure)
  back.move_to(edit row, :back)
  front.move_to(edit row, :front)
  prove identical(row.nodes()[..row.extent()], nodes)
  Run.of(Frozen.of(row), summary)
}

// A back end's items go at the start of the row, and a front end's at its end. Taking the chain
// apart on the way is quicker than reading it and then dropping it.
inline fn End.move_to(take self, edit row: Row<M>, side: Side) {
  spec nodes = old @nodes(side)
  spec first = if side is :front { old row.extent() - nodes.size } else { 0 }

  proved require @is_balanced() and row.is_leaf() and @size() <= row.extent()
  claim row.is_leaf() and row.extent() == old row.extent()
  claim every slot in 0..width {
    identical(
      row.nodes()[slot],
      if first <= slot < first + nodes.size {
        nodes[slot - first]
      } else {
        (old row).nodes()[slot]
      },
    )
  }

  var rest = take self
  loop {
    spec moved = nodes.size - rest.size()
    spec done = if side is :front { first } else { rest.size() }

    invariant rest.is_balanced()
      and moved >= 0
      and row.is_leaf()
      and row.extent() == old row.extent()
    invariant identical(
      rest.nodes(side),
      if side is :front { nodes[moved..] } else { nodes[..rest.size()] },
    )
    invariant every slot in 0..width {
      identical(
        row.nodes()[slot],
        if done <= slot < done + moved { nodes[slot - first] } else { (old row).nodes()[slot] },
      )
    }

    decreases rest.size()

    match take rest {
      :empty => return
      :run(run, _) => {
        at = if side is :front { row.size() - run.size() } else { 0 }
        prove every slot in run.start..run.end { run.row.nodes()[slot].is_balanced(0) }
        return row.set_all(at, run.row.value, run.start, run.end)
      }
      :pushed(_, cell, size) => {
        Cell { inner, item, summary } = cell.into_owned()
        row.set_item(if side is :front { row.size() - size } else { size - 1 }, item, summary)
        rest = inner
      }
    }
  }
}

internal inline fn End.size(self) -> Int {
  match self {
    :empty => 0
    :run(run, _) => run.size()
    :pushed(_, _, size) => size
  }
}

internal inline fn End.summary(self, measure: M) -> M.Summary {
  claim every side: Side {
    if @is_measured_by(side, measure) { measure.summarizes(result, @items(side)) }
  }

  @cached() else measure.of_nothing()
}

// The summary of its items, or none if it has none.
internal inline fn End.cached(self) -> read M.Summary? {
  match self {
    :empty => none
    :run(run, _) => run.summary
    :pushed(summary, _, _) => summary
  }
}

// The first item or the last, as `which` says, of an end that's on `side`.
internal inline fn End.item(self, which: Side, side: Side) -> read M.Item? {
  proved require @is_balanced()
  claim identical(result, which.end_of(@items(side)))

  var rest: read End<M> = self
  while rest is :pushed(_, cell, size) {
    invariant rest.is_balanced()
    invariant identical(which.end_of(rest.items(side)), which.end_of(@items(side)))

    if which == side or size == 1 { return cell.item[0] }
    rest = cell.inner
  }

  :run(run, _) = rest else return none
  proof run.outermost_entry(which)
  run.row.held(if which is :front { run.start } else { run.end - 1 })[0]
}

// The end mustn't be full.
internal inline fn End.push(
  edit self,
  take item: Held<M>,
  take summary: M.Summary,
  side: Side,
  measure: M,
) {
  proved require @is_balanced() and @size() < width
  claim @is_balanced() and @size() == old @size() + 1
  claim identical(@items(side), side.added([item[0]], (old self).items(side)))
  claim if (old self).is_measured_by(side, measure) and measure.summarizes(summary, [item[0]]) {
    @is_measured_by(side, measure)
  }

  total = match side {
    :front => measure.of_both(summary, @summary(measure))
    :back => measure.of_both(@summary(measure), summary)
  }

  size = Slot(@size() + 1)
  cell = Cell { inner: replace(edit self, :empty), item, summary }
  self = :pushed(total, Frozen.of(cell), size)
}

// Pushes the items of `other`, which is on `side`, on a back end that has room for them.
internal fn End.append(edit self, other: End<M>, side: Side, measure: M) {
  spec is_measured =
    (old self).is_measured_by(:back, measure) and other.is_measured_by(side, measure)

  proved require @is_balanced() and other.is_balanced() and @size() + other.size() <= width
  claim @is_balanced() and @size() == old @size() + other.size()
  claim identical(@items(:back), (old self).items(:back) + other.items(side))
  claim if is_measured { @is_measured_by(:back, measure) }

  match other {
    :empty => {}
    :run(run, _) => for at in run.start..run.end {
      invariant @is_balanced() and @size() == old @size() + at - run.start
      invariant identical(@items(:back), (old self).items(:back) + run.row.items(run.start, at))

      proof run.row.entry_is_measured(run.start, at, run.end, measure)
      @push(run.row.held(at), run.row.summaries[at], :back, measure)
    }
    :pushed(_, cell, _) => {
      if side is :back { @append(cell.inner, side, measure) }
      @push(cell.item, cell.summary, :back, measure)
      if side is :front { @append(cell.inner, side, measure) }
    }
  }
}

// Removes the outermost item, if there is one.
internal inline fn End.pop(edit self, side: Side, measure: M) -> M.Item? {
  proved require @is_balanced()
  claim @is_balanced()
  claim if result is some(item) {
    identical(side.added([item], @items(side)), (old self).items(side))
  } else {
    old self is :empty and self is :empty
  }

  claim if (old self).is_measured_by(side, measure) { @is_measured_by(side, measure) }

  if edit self is :run(run, rests) {
    proof run.outermost_entry(side)

    // A whole leaf is likely to be drained. What a cut has left of one is often popped only once.
    if rests is none and run.is_whole() { rests = rests_of(run.row.value, side, measure) }
    at = if side is :front { run.start } else { run.end - 1 }
    item = copy run.row.held(at)[0]
    if side is :front { run.start += 1 } else { run.end -= 1 }
    if run.size() == 0 {
      self = :empty
    } else {
      run.summary = if rests is some(known) {
        known[at]
      } else {
        run.row.fold(run.start, run.end, measure)
      }
    }

    return item
  }

  :pushed(_, cell, _) = replace(edit self, :empty) else return none
  Cell { inner, item, .. } = cell.into_owned()
  self = inner
  item[0]
}

// The outermost item, of which there has to be one, and the rest.
internal inline fn End.into_cell(take self, side: Side, measure: M) -> Cell<M> {
  proved require @is_balanced() and self is not :empty
  claim result.inner.is_balanced() and result.inner.size() == @size() - 1
  claim identical(side.added([result.item[0]], result.inner.items(side)), @items(side))
  claim if @is_measured_by(side, measure) {
    result.inner.is_measured_by(side, measure)
      and measure.summarizes(result.summary, [result.item[0]])
  }

  match take self {
    :empty => panic("the end has no items")
    :run(run, _) => {
      proof run.outermost_entry(side)
      at = if side is :front { Int(run.start) } else { Int(run.end) - 1 }
      rest = match side {
        :front => Run.between(run.row, at + 1, run.end, measure)
        :back => Run.between(run.row, run.start, at, measure)
      }

      Cell { inner: End.of(rest), item: run.row.held(at), summary: run.row.summaries[at] }
    }
    :pushed(_, cell, _) => cell.into_owned()
  }
}

// The claims are written in terms of these definitions, which are never compiled.

internal spec fn End.items(self, side: Side) -> [M.Item] {
  claim if @is_balanced() { result.is_empty() == (self is :empty) }

  match self {
    :empty => []
    :run(run, _) => run.items()
    :pushed(_, cell, _) if side is :front => [cell.item[0]] + cell.inner.items(side)
    :pushed(_, cell, _) => cell.inner.items(side) + [cell.item[0]]
  }
}

// Whether the summary here, and each one below it, summarizes its items.
internal spec fn End.is_measured_by(self, side: Side, measure: M) -> Bool {
  match self {
    :empty => true
    :run(run, rests) => run.is_measured_by(measure)
      and if rests is some(known) {
        are_rests(known, run.row.value, run.start, run.end, side, measure)
      } else {
        true
      }
    :pushed(summary, cell, _) => measure.summarizes(summary, @items(side))
      and measure.summarizes(cell.summary, [cell.item[0]])
      and cell.inner.is_measured_by(side, measure)
  }
}

spec fn are_rests<M: Measure>(
  rests: Rests<M>,
  leaf: Row<M>,
  start: Int,
  end: Int,
  side: Side,
  measure: M,
) -> Bool {
  0 <= start and end <= width and every at in start..end {
    measure.summarizes(
      rests[at],
      if side is :front { leaf.items(at + 1, end) } else { leaf.items(start, at) },
    )
  }
}

// Whether its size is right, and any run is of a leaf.
internal spec fn End.is_balanced(self) -> Bool {
  claim if result { @size() >= 0 and (@size() == 0) == (self is :empty) }

  match self {
    :empty => true
    :run(run, _) => run.is_balanced(0)
    :pushed(_, cell, size) => size == cell.inner.size() + 1 and cell.inner.is_balanced()
  }
}

// The entries that its items would be in a leaf.
spec fn End.nodes(self, side: Side) -> [Node<M>] {
  claim if @is_balanced() { result.size == @size() }

  match self {
    :empty => []
    :run(run, _) => run.nodes()
    :pushed(_, cell, _) => side.added(
      [Node<M> { summary: cell.summary, item: cell.item[0], children: [] }],
      cell.inner.nodes(side),
    )
  }
}

proof fn End.agrees_with_nodes(self, side: Side, measure: M) {
  require @is_balanced()
  claim identical(items_in(@nodes(side)), @items(side)) and are_balanced(@nodes(side), 0)
  claim if @is_measured_by(side, measure) { are_measured_by(@nodes(side), measure) }

  if self is :pushed(_, cell, _) { cell.inner.agrees_with_nodes(side, measure) }
}

internal proof fn End.has_its_size(self, side: Side) {
  require @is_balanced()
  claim @items(side).size == @size()

  if self is :run(run, _) { one_item_each(run.nodes()) }
  if self is :pushed(_, cell, _) { cell.inner.has_its_size(side) }
}
