import ./tests/helpers { Spelling, spelling }

// An end of these letters, with `pushed` of them chained outside a run of the rest.
fn end_of(letters: [u8], pushed: Int, side: Side) -> End<Spelling> {
  require letters.size <= width  // A tree empties a full end before it pushes on it.

  var end = End<Spelling>.empty
  outward = if side is :front { letters.reversed() } else { letters.list() }
  for at, item in outward {
    end.push(Frozen.of([item]), [item], side, spelling)
    if at + 1 == letters.size - pushed { end = End.of(end.into_run(side, spelling)) }
  }

  end
}

test "an end's summary is in order after each pop, however it's kept" {
  side = each(Side.all)
  var letters = "abcde".bytes.list()
  var end = end_of(letters, each(0..=5), side)
  while not letters.is_empty() {
    expect end.summary(spelling) == letters and end.size() == letters.size
    expect end.item(:front, side) == letters.first() and end.item(:back, side) == letters.last()
    outermost = letters.remove(if side is :front { 0 } else { letters.size - 1 })
    expect end.pop(side, spelling) == outermost
  }

  expect end.pop(side, spelling) is none and end.summary(spelling).is_empty()
}

test "a leaf of two ends has their items in order" {
  leaf = leaf_of(end_of("abc", each(0..=3), :back), end_of("defg", each(0..=4), :front), spelling)
  expect leaf.summary == "abcdefg".bytes and leaf.row.fold(0, 7, spelling) == leaf.summary
  expect List.filled_by(leaf.size(), at => leaf.row.held(at)[0]) == leaf.summary
}
