// Goes down a tree to the item that turns a test true, counting from the back.
//
// This mirrors a cursor, over the same pieces. The first piece of any part is taken without a test,
// so a search reaches exactly one item, whatever the test answers.

import ./measures { Items, Measure }
import ./pieces { Piece, Third, Thirds }
import ./rows { Slot, Row }

// The tree's last items, which a search has passed.
internal data Suffix<M: Measure> { summary: M.Summary, passed: ProofOnly<Items<M>> }

// Passes the piece, unless the test is true with it counted in.
inline fn Suffix.pass(edit self, piece: Piece<M>, measure: M, test: fn(M.Summary) -> Bool) -> Bool {
  spec before = old self
  spec is_measured = before.is_measured_by(measure) and piece.is_measured_by(measure)
  spec with_piece = piece.items() + before.items()

  proved require piece.is_balanced()
  claim if result { identical(@items(), with_piece) } else { identical(self, before) }
  claim if is_measured {
    @is_measured_by(measure) and measure.gets_answer(with_piece, test, not result)
  }

  longer = piece.followed_by(@summary, measure)
  if measure.passes(longer, test) { return false }
  @summary = longer
  @passed = proof_only(Items { all: with_piece })
  true
}

// Moves to the third that has the turn.
inline fn Suffix.choose(
  edit self,
  thirds: Thirds<M>,
  measure: M,
  test: fn(M.Summary) -> Bool,
) -> Third {
  spec before = old self
  spec is_measured = before.is_measured_by(measure) and thirds.is_measured_by(measure)

  proved require thirds.is_balanced() and thirds.items().size > 0
  claim thirds.get(result) is not :nothing
  claim identical(@items(), thirds.items_after(result) + before.items())
  claim if is_measured { @is_measured_by(measure) }
  claim if is_measured and before.has_turn(thirds.items(), measure, test) {
    @has_turn(thirds.get(result).items(), measure, test)
  }

  Thirds { first, second, third } = thirds
  if third is not :nothing
      and ((second is :nothing and first is :nothing) or not @pass(third, measure, test)) {
    :third
  } else if second is not :nothing and (first is :nothing or not @pass(second, measure, test)) {
    :second
  } else {
    :first
  }
}

// Moves to the entry that has the turn, of those from `start` up to `end`.
inline fn Suffix.choose_entry(
  edit self,
  row: Row<M>,
  start: Slot,
  end: Slot,
  measure: M,
  test: fn(M.Summary) -> Bool,
) -> Int {
  spec before = old self
  spec items = row.items(start, end)
  spec is_measured = before.is_measured_by(measure) and row.is_measured_by(start, end, measure)

  proved require row.is_balanced(start, end, row.height_at(start))
  claim start <= result < end
  claim identical(@items(), row.items(result + 1, end) + before.items())
  claim if is_measured { @is_measured_by(measure) }
  claim if is_measured and before.has_turn(items, measure, test) {
    @has_turn(row.items(result, result + 1), measure, test)
  }

  var at = Int(end) - 1
  while at > start {
    // The entries after `at` have been passed.
    invariant start <= at < end and identical(@items(), row.items(at + 1, end) + before.items())
    invariant if is_measured { @is_measured_by(measure) }
    invariant if is_measured and before.has_turn(items, measure, test) {
      @has_turn(row.items(start, at + 1), measure, test)
    }

    proof row.parts_around(start, at, end)
    proof if is_measured { row.parts_are_measured(start, at, end, measure) }
    entry = Piece<M>.entries(row, Slot(at), Slot(at + 1), row.summaries[at])
    if not @pass(entry, measure, test) { break }
    at -= 1
  }

  at
}

// Divides a piece that's more than an item, and moves to the third that has the turn.
inline fn Suffix.open(
  edit self,
  piece: Piece<M>,
  measure: M,
  test: fn(M.Summary) -> Bool,
) -> (Thirds<M>, Third) {
  from piece
  spec before = old self
  spec thirds = result.0
  spec chosen = thirds.get(result.1)
  spec is_measured = before.is_measured_by(measure) and piece.is_measured_by(measure)

  proved require piece.is_balanced() and piece is not :nothing and piece is not :item(_, _)
  claim chosen.is_balanced() and chosen is not :nothing and chosen.rank() < piece.rank()
  claim identical(
    thirds.items_before(result.1) + chosen.items() + @items(),
    piece.items() + before.items(),
  )
  claim if is_measured { @is_measured_by(measure) and chosen.is_measured_by(measure) }
  claim if is_measured and before.has_turn(piece.items(), measure, test) {
    @has_turn(chosen.items(), measure, test)
  }

  parts = match piece {
    :nothing | :item(_, _) => panic("the piece has no parts")
    :entries(row, start, end, _) => {
      at = @choose_entry(row, start, end, measure, test)
      return (Thirds.around(row, start, at, end), :second)
    }
    :chain(end, side) => Thirds.of_end(end, side)
    :middle(spine) => Thirds.of_spine(spine)
  }

  (parts, @choose(parts, measure, test))
}

// Moves to the item that turns the test true.
internal inline fn Suffix.find(
  edit self,
  whole: Thirds<M>,
  measure: M,
  test: fn(M.Summary) -> Bool,
) -> read M.Item {
  from whole
  spec before = old self
  spec items = whole.items() + before.items()
  spec is_measured = before.is_measured_by(measure) and whole.is_measured_by(measure)

  proved require whole.is_balanced() and whole.items().size > 0
  claim @items().size < items.size
  claim identical(items[items.size - @items().size - 1..], [result] + @items())
  claim if is_measured { @is_measured_by(measure) }
  claim if is_measured and before.has_turn(whole.items(), measure, test) {
    @has_turn([result], measure, test)
  }

  top = @choose(whole, measure, test)
  var piece = whole.get(top)
  spec var earlier = whole.items_before(top)
  loop {
    // There's always an item left to find.
    invariant piece.is_balanced() and piece is not :nothing
    invariant identical(earlier + piece.items() + @items(), items)
    invariant if is_measured { @is_measured_by(measure) and piece.is_measured_by(measure) }
    invariant if is_measured and before.has_turn(whole.items(), measure, test) {
      @has_turn(piece.items(), measure, test)
    }

    decreases piece.rank()

    if piece is :item(item, _) { return item }
    (thirds, which) = @open(piece, measure, test)
    piece = thirds.get(which)
    spec earlier = earlier + thirds.items_before(which)
  }
}

// The claims are written in terms of these definitions, which are never compiled.

internal spec fn Suffix.items(self) -> [M.Item] { @passed.all }

spec fn Suffix.is_measured_by(self, measure: M) -> Bool { measure.summarizes(@summary, @items()) }

// Whether the test turns true among these items, which come just before the suffix.
spec fn Suffix.has_turn(self, items: [M.Item], measure: M, test: fn(M.Summary) -> Bool) -> Bool {
  measure.gets_answer(@items(), test, false) and measure.gets_answer(items + @items(), test, true)
}
