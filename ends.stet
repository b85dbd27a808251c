// The items at one end of a tree.
//
// An end is a run of some leaf, with any items that were pushed since chained outside it. Editing
// a shared row would move it to a new block, so this way a push only takes one small block, even if
// every version is kept.

import ./measures { Measure }
import ./rows { Held, Place, Row, width }
import ./runs { Run, Side }

// Up to this many items are quicker to chain again than to put in a new leaf.
internal const few = 4

// An end doesn't know which side it's on, so each call has to be given the same one. Only an end
// of one item, or a run, may change sides.
internal type End<M: Measure> =
  | empty
  | run(Run<M>, rests: Rests<M>?)
  | pushed(summary: M.Summary, cell: Frozen<Cell<M>>, size: Place)

// For each place in a leaf, the summary of what's left once that item has been popped. A measure
// has no inverse, so without these a pop has to combine the rest of the run again.
type Rests<M: Measure> = Frozen<[M.Summary; width]>

// An item and its summary. `inner` is the end as it was before the push.
internal data Cell<M: Measure> { inner: End<M>, item: Held<M>, summary: M.Summary }

internal inline fn End.of(take run: Run<M>?) -> End<M> {
  if take run is some(it) { :run(it, none) } else { :empty }
}

fn rests_of<M: Measure>(leaf: Row<M>, side: Side, measure: M) -> Rests<M> {
  var rests = [measure.of_nothing(); width], rest = measure.of_nothing()
  match side {
    :front => for at in reverse 1..leaf.size() {
      rest = measure.of_both(leaf.summaries[at], rest)
      rests[at - 1] = rest
    }
    :back => for at in 1..leaf.size() {
      rest = measure.of_both(rest, leaf.summaries[at - 1])
      rests[at] = rest
    }
  }

  Frozen.of(rests)
}

internal inline fn End.into_run(take self, side: Side, measure: M) -> Run<M>? {
  match take self {
    :empty => none
    :run(run, _) => run
    chain => if side is :front {
      leaf_of(:empty, chain, measure)
    } else {
      leaf_of(chain, :empty, measure)
    }
  }
}

// A new leaf of the items of a back end, followed by those of a front end. They have to fit.
internal fn leaf_of<M: Measure>(take back: End<M>, take front: End<M>, measure: M) -> Run<M> {
  summary = measure.of_both(back.summary(measure), front.summary(measure))
  var row = Row<M>.blank(back.size() + front.size(), true, measure)
  back.move_to(edit row, :back)
  front.move_to(edit row, :front)
  Run.of(Frozen.of(row), summary)
}

// A back end's items go at the start of the row, and a front end's at its end. Taking the chain
// apart on the way is quicker than reading it and then dropping it.
inline fn End.move_to(take self, edit row: Row<M>, side: Side) {
  var rest = take self
  loop {
    match take rest {
      :empty => return
      :run(run, _) => {
        at = if side is :front { row.size() - run.size() } else { 0 }
        return row.set_all(at, run.row.value, run.start, run.end)
      }
      :pushed(_, cell, size) => {
        Cell { inner, item, summary } = cell.into_owned()
        row.set_item(if side is :front { row.size() - size } else { size - 1 }, item, summary)
        rest = inner
      }
    }
  }
}

internal inline fn End.size(self) -> Int {
  match self {
    :empty => 0
    :run(run, _) => run.size()
    :pushed(_, _, size) => size
  }
}

internal inline fn End.summary(self, measure: M) -> M.Summary {
  claim every side: Side {
    if @is_measured_by(side, measure) { measure.summarizes(result, @items(side)) }
  }

  match self {
    :empty => measure.of_nothing()
    :run(run, _) => run.summary
    :pushed(summary, _, _) => summary
  }
}

// The first item or the last, as `which` says, of an end that's on `side`.
internal inline fn End.item(self, which: Side, side: Side) -> read M.Item? {
  var rest: read End<M> = self
  while rest is :pushed(_, cell, size) {
    if which == side or size == 1 { return cell.item[0] }
    rest = cell.inner
  }

  :run(run, _) = rest else return none
  run.row.held(if which is :front { run.start } else { run.end - 1 })[0]
}

// The end mustn't be full.
internal inline fn End.push(
  edit self,
  take item: Held<M>,
  take summary: M.Summary,
  side: Side,
  measure: M,
) {
  total = match side {
    :front => measure.of_both(summary, @summary(measure))
    :back => measure.of_both(@summary(measure), summary)
  }

  size = Place(@size() + 1)
  cell = Cell { inner: replace(edit self, :empty), item, summary }
  self = :pushed(total, Frozen.of(cell), size)
}

// Pushes the items of `other`, which is on `side`, on a back end that has room for them.
internal fn End.append(edit self, other: End<M>, side: Side, measure: M) {
  match other {
    :empty => {}
    :run(run, _) => for at in run.start..run.end {
      @push(run.row.held(at), run.row.summaries[at], :back, measure)
    }
    :pushed(_, cell, _) => {
      if side is :back { @append(cell.inner, side, measure) }
      @push(cell.item, cell.summary, :back, measure)
      if side is :front { @append(cell.inner, side, measure) }
    }
  }
}

// Removes the outermost item, if there is one.
internal inline fn End.pop(edit self, side: Side, measure: M) -> M.Item? {
  if edit self is :run(run, rests) {
    // A whole leaf is likely to be drained. What a cut has left of one is often popped only once.
    if rests is none and run.is_whole() { rests = rests_of(run.row.value, side, measure) }
    at = if side is :front { run.start } else { run.end - 1 }
    item = copy run.row.held(at)[0]
    if side is :front { run.start += 1 } else { run.end -= 1 }
    if run.size() == 0 {
      self = :empty
    } else {
      run.summary = if rests is some(known) {
        known[at]
      } else {
        run.row.fold(run.start, run.end, measure)
      }
    }

    return item
  }

  :pushed(_, cell, _) = replace(edit self, :empty) else return none
  Cell { inner, item, .. } = cell.into_owned()
  self = inner
  item[0]
}

// The claims are written in terms of these definitions, which are never compiled.

internal spec fn End.items(self, side: Side) -> [M.Item] {
  match self {
    :empty => []
    :run(run, _) => run.items()
    :pushed(_, cell, _) if side is :front => [cell.item[0]] + cell.inner.items(side)
    :pushed(_, cell, _) => cell.inner.items(side) + [cell.item[0]]
  }
}

// Whether the summary here, and each one below it, summarizes its items.
internal spec fn End.is_measured_by(self, side: Side, measure: M) -> Bool {
  match self {
    :empty => true
    :run(run, rests) => run.is_measured_by(measure)
      and if rests is some(known) {
        run.end <= width and every at in run.start..run.end {
          measure.summarizes(
            known[at],
            if side is :front {
              run.row.items(at + 1, run.end)
            } else {
              run.row.items(run.start, at)
            },
          )
        }
      } else {
        true
      }
    :pushed(summary, cell, _) => measure.summarizes(summary, @items(side))
      and measure.summarizes(cell.summary, [cell.item[0]])
      and cell.inner.is_measured_by(side, measure)
  }
}

// Whether its size is right, and any run is of a leaf.
internal spec fn End.is_balanced(self) -> Bool {
  match self {
    :empty => true
    :run(run, _) => run.is_balanced(0)
    :pushed(_, cell, size) => size == cell.inner.size() + 1 and cell.inner.is_balanced()
  }
}
