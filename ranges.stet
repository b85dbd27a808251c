// Summarizes the items between two places. A measure has no inverse, so this can't subtract one
// running summary from another. It combines the pieces that lie between the places instead.

import ./cursors { Cursor }
import ./fingertree { is_cut_at, is_range }
import ./measures { Items, Measure }
import ./pieces { Thirds }
import ./tops { Top }
import ./trails { Trail }

internal fn summary_between<M: Measure>(
  top: Top<M>,
  measure: M,
  starts: fn(M.Summary) -> Bool,
  stops: fn(M.Summary) -> Bool,
) -> M.Summary {
  spec items = top.items()
  spec is_measured = top.is_measured_by(measure)

  proved require top.is_balanced()
  claim terminates
  claim if is_measured {
    any start in 0..=items.size {
      any end in start..=items.size {
        is_range(items, start, end, measure, starts, stops)
          and measure.summarizes(result, items[start..end])
      }
    }
  }

  nothing = measure.of_nothing()
  var cursor = Cursor.start(top, measure, starts) else {
    prove if is_measured {
      is_range(items, items.size, items.size, measure, starts, stops)
        and measure.summarizes(nothing, items[items.size..items.size])
    }

    return nothing
  }

  ahead = Trail.of(Thirds.of_top(top), :front, edit cursor, measure, starts)
  spec start = cursor.passed().size
  if not cursor.switch_to(nothing, measure, stops) {
    prove if is_measured {
      is_range(items, start, start, measure, starts, stops)
        and measure.summarizes(nothing, items[start..start])
    }

    return nothing
  }

  inside = summary_up_to(ahead, edit cursor, measure, stops)
  spec end = cursor.passed().size
  prove if is_measured {
    is_range(items, start, end, measure, starts, stops)
      and measure.summarizes(inside, items[start..end])
  }

  inside
}

// The summary of a right half's items, up to the place. The cursor starts just before them.
fn summary_up_to<M: Measure>(
  take ahead: Trail<M>,
  edit cursor: Cursor<M>,
  measure: M,
  test: fn(M.Summary) -> Bool,
) -> M.Summary {
  spec before = old cursor
  spec start = before.passed().size
  spec items = before.passed() + (old ahead).items()
  spec is_measured = before.is_measured_by(measure) and (old ahead).is_measured_by(measure)
  spec is_open =
    measure.gets_answer([], test, false) and measure.gets_answer(before.passed(), test, false)

  proved require ahead.side is :front and ahead.is_balanced() and not cursor.passes_nothing
  claim terminates
  claim start <= cursor.passed().size <= items.size
  claim if is_measured {
    measure.summarizes(result, items[start..cursor.passed().size])
  }

  claim if is_measured and is_open { is_cut_at(items, cursor.passed().size, measure, test) }

  var inside = measure.of_nothing()
  spec var taken = items[..0]
  loop {
    invariant ahead.side is :front and ahead.is_balanced() and not cursor.passes_nothing
    invariant identical(cursor.passed(), before.passed() + taken)
    invariant identical(cursor.passed() + ahead.items(), items)
    invariant if is_measured {
      cursor.is_measured_by(measure)
        and ahead.is_measured_by(measure)
        and measure.summarizes(inside, taken)
    }

    invariant if is_measured and is_open { measure.gets_answer(cursor.passed(), test, false) }
    decreases ahead.pieces.size

    piece = ahead.pieces.pop() else {
      prove identical(items[start..cursor.passed().size], taken)
        and identical(items[..items.size], cursor.passed())
      return inside
    }

    if not cursor.pass(piece, measure, test) {
      // The place is in this piece, so the range ends with what's on its left there.
      cursor.leave_for_later(proof_only(Items { all: ahead.items() }))
      whole = Thirds { first: piece, second: :nothing, third: :nothing }
      behind = Trail.of(whole, :back, edit cursor, measure, test)
      prove identical(items[start..cursor.passed().size], taken + behind.items())
      return behind.added_to(inside, measure)
    }

    inside = piece.added_to(inside, :front, measure)
    spec taken = taken + piece.items()
  }
}
