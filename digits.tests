import ./tests/helpers { Spelling, spelling }

fn letter(item: u8) -> Entry<Spelling> { Entry { summary: [item], link: :item(Frozen.of(item)) } }

// A digit of these letters, with `pushed` of them chained outside a run of the rest.
fn digit_of(letters: [u8], pushed: Int, side: Side) -> Digit<Spelling> {
  var digit = Digit<Spelling>()
  outward = if side is :front { letters.reversed() } else { letters.list() }
  for at, item in outward {
    digit.push(letter(item), side, spelling)
    if at + 1 == letters.size - pushed { digit = digit.packed(side, spelling) }
  }

  digit
}

test "a digit's summary is in order after each pop, however it's kept" {
  side = each(Side.all)
  var letters = "abcde".bytes.list()
  var digit = digit_of(letters, each(0..=5), side)
  while not digit.is_empty() {
    expect digit.summary(spelling) == letters and digit.size() == letters.size
    outermost = letters.remove(if side is :front { 0 } else { letters.size - 1 })
    expect digit.pop(side, spelling).link is :item(item) and item.value == outermost
  }

  expect letters.is_empty() and digit.summary(spelling).is_empty()
}

test "a row gets the part of a digit that overlaps it" {
  side = each(Side.all)
  offset = each(-6..=4)
  var row = Row.blank(3, true, spelling)
  digit_of("abcde", each(0..=5), side).copy_to(edit row, offset, side)
  expect row.fold(0, width, spelling) == "abcde".bytes.filter(c => 0 <= offset + c - 'a' < 3)
}
