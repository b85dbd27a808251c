import ./tests/helpers { Spelling, spelling }

test "entries come out in order from either side, through three levels" {
  (entry_side, exit_side) = (each(Side.all), each(Side.all))
  var level = Level<Spelling>(), expected = List<u8>()
  for n in 0..600 {
    item = u8(n % 251)
    level.push(Entry { summary: [item], link: :item(Frozen.of(item)) }, entry_side, spelling)
    expected.insert(if entry_side is :front { 0 } else { expected.size }, item)
  }

  while not level.is_empty() {
    expect level.summary(spelling) == expected
    outermost = expected.remove(if exit_side is :front { 0 } else { expected.size - 1 })
    expect level.pop(exit_side, spelling).link is :item(item) and item.value == outermost
  }

  expect expected.is_empty()
}
