// Goes down a tree to the item at a place, and only reads it.
//
// Every call that takes a test finds its place with a cursor, on the version that it was given. A
// sum of floats depends on how it's grouped, so a second way to search could reach another item.
// The farthest piece of any part is taken without a test, so a search reaches exactly one item,
// whatever the test answers.
//
// A search starts at the front, unless each of its steps is given `origin: :back`. That's an
// argument and not a field, so that it's a constant wherever a step is inlined.

import ./ends { End }
import ./fingertree { is_cut_at }
import ./measures { Items, Measure }
import ./pieces { Piece, Third, Thirds }
import ./rows { Row, Slot }
import ./runs { Side }
import ./tops { Top }

// How far a search has got. It's looking at the items between those that it has `passed()` and
// those that it would reach `later()`.
internal type Cursor<M: Measure> {
  // The summary of the items that it has passed.
  internal readonly summary: M.Summary,

  // The test is already true of no items, so the search passes none.
  internal readonly passes_nothing: Bool,
  around: ProofOnly<Around<M>>,
}

// A cursor on the whole tree, or none if there's no item at the place. It only asks about no items
// and about all of them, so it starts a search from either side.
internal inline fn Cursor.start(
  top: Top<M>,
  measure: M,
  test: fn(M.Summary) -> Bool,
) -> Cursor<M>? {
  proved require top.is_balanced()
  claim if result is some(cursor) {
    top.items().size > 0 and cursor.passed().is_empty() and cursor.later().is_empty()
  }

  claim if result is some(cursor) { cursor.is_measured_by(measure) }
  claim if top.is_measured_by(measure) and result is some(cursor) {
    cursor.has_place(top.items(), measure, test, :front)
  }

  claim if top.is_measured_by(measure) and result is none {
    is_cut_at(top.items(), top.items().size, measure, test)
  }

  summary = measure.of_nothing()
  passes_nothing = measure.passes(summary, test)
  if top.front is :empty and top.back is :empty { return none }
  if not passes_nothing {
    total = top.summary(measure)
    proof if top.is_measured_by(measure) { top.summary_is_of_items(total, measure) }
    if not measure.passes(total, test) { return none }
  }

  Cursor { summary, passes_nothing, around: proof_only(Around { passed: [], later: [] }) }
}

// Goes on from here with another test. Returns false if that one's place is no further on.
// `nothing` is the summary of no items.
internal inline fn Cursor.switch_to(
  edit self,
  nothing: M.Summary,
  measure: M,
  test: fn(M.Summary) -> Bool,
) -> Bool {
  if measure.passes(nothing, test) or measure.passes(@summary, test) { return false }
  @passes_nothing = false
  true
}

// Tells the proofs that it's now looking at just what comes before these items. It does nothing at
// run time.
internal inline fn Cursor.leave_for_later(edit self, items: ProofOnly<Items<M>>) {
  @around = proof_only(Around { passed: @passed(), later: items.all })
}

// Passes the piece, unless the test is true with it counted in.
internal inline fn Cursor.pass(
  edit self,
  piece: Piece<M>,
  measure: M,
  test: fn(M.Summary) -> Bool,
  origin: Side = :front,
) -> Bool {
  spec before = old self
  spec is_measured = before.is_measured_by(measure) and piece.is_measured_by(measure)
  spec with_piece = origin.added(before.passed(), piece.items())

  proved require piece.is_balanced()
  claim @passes_nothing == before.passes_nothing and identical(@later(), before.later())
  claim if result {
    identical(@passed(), with_piece) and not @passes_nothing
  } else {
    identical(self, before)
  }

  claim if is_measured { @is_measured_by(measure) }
  claim if is_measured and not @passes_nothing { measure.gets_answer(with_piece, test, not result) }

  if @passes_nothing { return false }
  longer = piece.added_to(@summary, origin, measure)
  if measure.passes(longer, test) { return false }
  @summary = longer
  @around = proof_only(Around { passed: with_piece, later: @later() })
  true
}

// Moves to the third that has the place.
internal inline fn Cursor.choose(
  edit self,
  thirds: Thirds<M>,
  measure: M,
  test: fn(M.Summary) -> Bool,
  origin: Side = :front,
) -> Third {
  spec before = old self
  spec is_measured = before.is_measured_by(measure) and thirds.is_measured_by(measure)

  proved require thirds.is_balanced() and thirds.items().size > 0
  claim thirds.get(result) is not :nothing
  claim if origin is :front and @passes_nothing and thirds.first is not :nothing {
    result is :first
  }

  claim identical(@passed(), origin.added(before.passed(), thirds.items_up_to(result, origin)))
  claim identical(@later(), origin.added(thirds.items_beyond(result, origin), before.later()))
  claim if is_measured { @is_measured_by(measure) }
  claim if is_measured and before.has_place(thirds.items(), measure, test, origin) {
    @has_place(thirds.get(result).items(), measure, test, origin)
  }

  (near, far) = Third.near_and_far(origin)
  (nearest, second, farthest) = (thirds.get(near), thirds.second, thirds.get(far))
  var which = far
  if nearest is not :nothing
      and ((second is :nothing and farthest is :nothing)
        or not @pass(nearest, measure, test, origin)) {
    which = near
  } else if second is not :nothing
      and (farthest is :nothing or not @pass(second, measure, test, origin)) {
    which = :second
  }

  @around = proof_only(
    Around { passed: @passed(), later: origin.added(thirds.items_beyond(which, origin), @later()) }
  )
  which
}

// Moves to the entry that has the place, of those from `start` up to `end`.
internal inline fn Cursor.choose_entry(
  edit self,
  row: Row<M>,
  start: Slot,
  end: Slot,
  measure: M,
  test: fn(M.Summary) -> Bool,
  origin: Side = :front,
) -> Int {
  spec before = old self
  spec items = row.items(start, end)
  spec is_measured = before.is_measured_by(measure) and row.is_measured_by(start, end, measure)

  proved require row.is_balanced(start, end, row.height_at(start))
  claim start <= result < end and row.is_balanced(result, result + 1, row.height_at(start))
  claim identical(
    @passed(),
    origin.added(before.passed(), row.items_up_to(start, result, end, origin)),
  )
  claim identical(
    @later(),
    origin.added(row.items_beyond(start, result, end, origin), before.later()),
  )
  claim identical(
    row.items(start, result) + row.items(result, result + 1) + row.items(result + 1, end),
    items,
  )
  claim if is_measured {
    @is_measured_by(measure) and row.is_measured_by(result, result + 1, measure)
  }

  claim if is_measured and before.has_place(items, measure, test, origin) {
    @has_place(row.items(result, result + 1), measure, test, origin)
  }

  var at = if origin is :front { Int(start) } else { Int(end) - 1 }
  while (if origin is :front { at + 1 < end } else { at > start }) {
    spec passed = row.items_up_to(start, at, end, origin)
    spec rest = if origin is :front { row.items(at, end) } else { row.items(start, at + 1) }

    invariant start <= at < end and identical(@later(), before.later())
    invariant identical(@passed(), origin.added(before.passed(), passed))
    invariant if is_measured { @is_measured_by(measure) }
    invariant if is_measured and before.has_place(items, measure, test, origin) {
      @has_place(rest, measure, test, origin)
    }

    decreases if origin is :front { end - at } else { at - start }

    proof row.parts_around(start, at, end)
    proof if is_measured { row.parts_are_measured(start, at, end, measure) }
    entry = Piece<M>.entries(row, Slot(at), Slot(at + 1), row.summaries[at])
    if not @pass(entry, measure, test, origin) { break }
    at += if origin is :front { 1 } else { -1 }
  }

  proof row.parts_around(start, at, end)
  proof if is_measured { row.parts_are_measured(start, at, end, measure) }
  @around = proof_only(
    Around {
      passed: @passed(),
      later: origin.added(row.items_beyond(start, at, end, origin), @later()),
    }
  )
  at
}

// Moves to the item at the place, and returns how many of the end's items come before it. The
// narrow type shows that a caller's sums can't overflow, which a claim can't do for importers.
internal fn Cursor.choose_item(
  edit self,
  end: End<M>,
  side: Side,
  measure: M,
  test: fn(M.Summary) -> Bool,
) -> i8 {
  spec before = old self
  spec items = end.items(side)
  spec is_measured = before.is_measured_by(measure) and end.is_measured_by(side, measure)

  proved require end.is_balanced() and end is not :empty
  claim 0 <= result < end.size() == items.size
  claim @has_skipped(before, items[..result], items[result + 1..])
  claim if is_measured {
    @has_kept_place(before, items, [items[result]], measure, test)
  }

  proof end.has_its_size(side)
  var rest: read End<M> = end
  while rest is :pushed(_, cell, size) {
    spec skipped = if side is :front { end.size() - rest.size() } else { 0 }

    // It's looking at the items of `rest`, which come after `skipped` others.
    invariant rest.is_balanced() and rest is not :empty and rest.size() <= end.size()
    invariant identical(rest.items(side), items[skipped..skipped + rest.size()])
    invariant @has_skipped(before, items[..skipped], items[skipped + rest.size()..])
    invariant if is_measured {
      rest.is_measured_by(side, measure)
        and @has_kept_place(before, items, rest.items(side), measure, test)
    }

    decreases rest.size()

    match @choose(Thirds.of_end(rest, side), measure, test) {
      :first => return i8(end.size() - size)
      :second => rest = cell.inner
      :third => return i8(size) - 1
    }
  }

  :run(run, _) = rest else panic("the search chose an empty end")
  slot = @choose_entry(run.row.value, run.start, run.end, measure, test)
  proof run.row.leaf_items_around(run.start, slot, run.end)
  chained_ahead = if side is :front { end.size() - run.size() } else { 0 }
  i8(chained_ahead + slot - run.start)
}

// Divides a piece that's more than an item, and moves to the third that has the place.
internal inline fn Cursor.open(
  edit self,
  piece: Piece<M>,
  measure: M,
  test: fn(M.Summary) -> Bool,
  origin: Side = :front,
) -> (Thirds<M>, Third) {
  from piece
  spec before = old self
  spec thirds = result.0
  spec chosen = thirds.get(result.1)
  spec is_measured = before.is_measured_by(measure) and piece.is_measured_by(measure)

  proved require piece.is_balanced() and piece is not :nothing and piece is not :item(_, _)
  claim thirds.is_balanced() and chosen is not :nothing and chosen.rank() < piece.rank()
  claim identical(@passed(), origin.added(before.passed(), thirds.items_up_to(result.1, origin)))
  claim identical(@later(), origin.added(thirds.items_beyond(result.1, origin), before.later()))
  claim identical(@all_with(chosen.items(), origin), before.all_with(piece.items(), origin)) by {
    // Importers repeat this proof, and it's much slower without these.
    prove identical(thirds.items(), piece.items())
    thirds.items_around(result.1, origin)
  }

  claim if is_measured { @is_measured_by(measure) and thirds.is_measured_by(measure) }
  claim if is_measured and before.has_place(piece.items(), measure, test, origin) {
    @has_place(chosen.items(), measure, test, origin)
  }

  parts = match piece {
    :nothing | :item(_, _) => panic("the piece has no parts")
    :entries(row, start, end, _) => {
      at = @choose_entry(row, start, end, measure, test, origin)
      return (Thirds.around(row, start, at, end), :second)
    }
    :chain(end, side) => Thirds.of_end(end, side)
    :middle(spine) => Thirds.of_spine(spine)
  }

  (parts, @choose(parts, measure, test, origin))
}

// Moves to the item at the place.
internal inline fn Cursor.find(
  edit self,
  whole: Thirds<M>,
  measure: M,
  test: fn(M.Summary) -> Bool,
  origin: Side = :front,
) -> read M.Item {
  from whole
  spec before = old self
  spec items = before.all_with(whole.items(), origin)
  spec is_measured = before.is_measured_by(measure) and whole.is_measured_by(measure)

  proved require whole.is_balanced() and whole.items().size > 0
  claim identical(@all_with([result], origin), items)
  claim if is_measured { @is_measured_by(measure) }
  claim if is_measured and before.has_place(whole.items(), measure, test, origin) {
    @has_place([result], measure, test, origin)
  }

  var piece = whole.get(@choose(whole, measure, test, origin))
  loop {
    // There's always an item left to find.
    invariant piece.is_balanced() and piece is not :nothing
    invariant identical(@all_with(piece.items(), origin), items)
    invariant if is_measured { @is_measured_by(measure) and piece.is_measured_by(measure) }
    invariant if is_measured and before.has_place(whole.items(), measure, test, origin) {
      @has_place(piece.items(), measure, test, origin)
    }

    decreases piece.rank()

    if piece is :item(item, _) { return item }
    (thirds, which) = @open(piece, measure, test, origin)
    piece = thirds.get(which)
  }
}

// The claims are written in terms of these definitions, which are never compiled.

// These can't be a cursor's own fields. To the prover, the texts in a `ProofOnly<List<Text>>` may
// be too long for a measure, and an importer with such items couldn't be released.
spec data Around<M: Measure> { passed: List<M.Item>, later: List<M.Item> }

internal spec fn Cursor.passed(self) -> [M.Item] { @around.passed }

internal spec fn Cursor.later(self) -> [M.Item] { @around.later }

// All of the tree's items, if these are the ones that it's looking at.
internal spec fn Cursor.all_with(self, items: [M.Item], origin: Side) -> [M.Item] {
  origin.added(origin.added(@passed(), items), @later())
}

internal spec fn Cursor.is_measured_by(self, measure: M) -> Bool {
  measure.summarizes(@summary, @passed())
}

// Whether the test turns true among these items, which come next.
internal spec fn Cursor.has_place(
  self,
  items: [M.Item],
  measure: M,
  test: fn(M.Summary) -> Bool,
  origin: Side,
) -> Bool {
  if @passes_nothing {
    return @passed().is_empty() and measure.gets_answer([], test, true)
  }

  measure.gets_answer([], test, false)
    and measure.gets_answer(@passed(), test, false)
    and measure.gets_answer(origin.added(@passed(), items), test, true)
}

// Whether it has moved on from `start`, and left out these items on either side.
internal spec fn Cursor.has_skipped(
  self,
  start: Cursor<M>,
  left: [M.Item],
  right: [M.Item],
) -> Bool {
  identical(@passed(), start.passed() + left) and identical(@later(), right + start.later())
}

// Whether its summary is still right, and it has followed a place in `items` to those it `found`.
internal spec fn Cursor.has_kept_place(
  self,
  start: Cursor<M>,
  items: [M.Item],
  found: [M.Item],
  measure: M,
  test: fn(M.Summary) -> Bool,
) -> Bool {
  @is_measured_by(measure)
    and (not start.has_place(items, measure, test, :front)
      or @has_place(found, measure, test, :front))
}

// A cursor that has come down to one item is where a split would cut.
internal proof fn Cursor.is_at_the_cut(
  self,
  item: M.Item,
  items: [M.Item],
  measure: M,
  test: fn(M.Summary) -> Bool,
) {
  require identical(@all_with([item], :front), items) and @has_place([item], measure, test, :front)
  claim is_cut_at(items, @passed().size, measure, test)
}
