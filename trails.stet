// The pieces that a search leaves on one side of it, as it goes down to a place.

import ./cursors { Cursor }
import ./fingertree { is_cut_at }
import ./measures { Items, Measure }
import ./pieces { Piece, Third, Thirds }
import ./runs { Side }

// Neighboring pieces, in a stack whose top is their `side`. So if that's the front, they're the
// right half of a split, and if it's the back, they're the left. There are at most two for each
// step of the search.
internal data Trail<M: Measure> { side: Side, pieces: List<Piece<M>> }

// Moves the cursor to the item at the place, and returns one half of `whole`.
internal fn Trail.of(
  whole: Thirds<M>,
  side: Side,
  edit cursor: Cursor<M>,
  measure: M,
  test: fn(M.Summary) -> Bool,
) -> Trail<M> {
  from whole
  spec before = old cursor
  spec items = before.all_with(whole.items(), :front)
  spec is_measured = before.is_measured_by(measure) and whole.is_measured_by(measure)

  proved require whole.is_balanced() and whole.items().size > 0
  claim terminates
  claim result.side == side and result.is_balanced()
  claim cursor.passed().size < items.size
    and identical(items[..cursor.passed().size], cursor.passed())
  claim if side is :front {
    identical(cursor.passed() + result.items() + before.later(), items)
  } else {
    identical(before.passed() + result.items(), cursor.passed())
  }

  claim if is_measured {
    cursor.is_measured_by(measure) and result.is_measured_by(measure)
  }

  claim if is_measured and before.has_place(whole.items(), measure, test, :front) {
    is_cut_at(items, cursor.passed().size, measure, test)
  }

  var trail = Trail<M> { side, pieces: [] }
  chosen = cursor.choose(whole, measure, test)
  trail.keep(whole, chosen)
  var piece = whole.get(chosen)
  while piece is not :item(_, _) {
    invariant piece.is_balanced() and piece is not :nothing
    invariant trail.side == side and trail.is_balanced()
    invariant identical(cursor.all_with(piece.items(), :front), items)
    invariant if side is :front {
      identical(trail.items() + before.later(), cursor.later())
    } else {
      identical(before.passed() + trail.items(), cursor.passed())
    }

    invariant if is_measured {
      cursor.is_measured_by(measure)
        and piece.is_measured_by(measure)
        and trail.is_measured_by(measure)
    }

    invariant if is_measured and before.has_place(whole.items(), measure, test, :front) {
      cursor.has_place(piece.items(), measure, test, :front)
    }

    decreases piece.rank()

    (thirds, which) = cursor.open(piece, measure, test)
    trail.keep(thirds, which)
    piece = thirds.get(which)
  }

  proof if is_measured and before.has_place(whole.items(), measure, test, :front) {
    cursor.is_at_the_cut(piece.items()[0], items, measure, test)
  }

  if side is :front { trail.push(piece) }
  trail
}

// The summary of the items that `before` summarizes, followed by those of a left half.
internal fn Trail.added_to(self, before: M.Summary, measure: M) -> M.Summary {
  proved require @side is :back and @is_balanced()
  claim every earlier: Items<M> {
    if @is_measured_by(measure) and measure.summarizes(before, earlier.all) {
      measure.summarizes(result, earlier.all + @items())
    }
  }

  var total = before
  for _at, piece in @pieces {
    invariant every earlier: Items<M> {
      if @is_measured_by(measure) and measure.summarizes(before, earlier.all) {
        measure.summarizes(total, earlier.all + piled_items(@pieces[.._at], :back))
      }
    }

    total = piece.added_to(total, :front, measure)
  }

  total
}

// Keeps the pieces that are on this half's side of the one that was chosen.
inline fn Trail.keep(edit self, thirds: Thirds<M>, which: Third) {
  from thirds
  spec kept = if old @side is :front {
    thirds.items_after(which)
  } else {
    thirds.items_before(which)
  }

  proved require @is_balanced() and thirds.is_balanced()
  claim @side == old @side and @is_balanced()
  claim identical(@items(), @side.added(kept, (old self).items()))
  claim every measure: M {
    if (old self).is_measured_by(measure) and thirds.is_measured_by(measure) {
      @is_measured_by(measure)
    }
  }

  match @side {
    :front => {
      if which is not :third { @push(thirds.third) }
      if which is :first { @push(thirds.second) }
    }
    :back => {
      if which is not :first { @push(thirds.first) }
      if which is :third { @push(thirds.second) }
    }
  }
}

inline fn Trail.push(edit self, piece: Piece<M>) {
  from piece
  proved require @is_balanced() and piece.is_balanced()
  claim @side == old @side and @is_balanced()
  claim identical(@items(), @side.added(piece.items(), (old self).items()))
  claim every measure: M {
    if (old self).is_measured_by(measure) and piece.is_measured_by(measure) {
      @is_measured_by(measure)
    }
  }

  if piece is not :nothing { @pieces.push(piece) }
}

// The claims are written in terms of these definitions, which are never compiled.

// In the tree's order.
internal spec fn Trail.items(self) -> [M.Item] { piled_items(@pieces, @side) }

internal spec fn piled_items<M: Measure>(pieces: [Piece<M>], side: Side) -> [M.Item] {
  top = pieces.last() else return []
  side.added(top.items(), piled_items(pieces[..pieces.size - 1], side))
}

internal spec fn Trail.is_balanced(self) -> Bool {
  every piece in @pieces { piece is not :nothing and piece.is_balanced() }
}

internal spec fn Trail.is_measured_by(self, measure: M) -> Bool {
  every piece in @pieces { piece.is_measured_by(measure) }
}
