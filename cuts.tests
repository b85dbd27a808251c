import ./tests/helpers { Spelling, spelling }

fn entry_of(item: u8) -> Entry<Spelling> { Entry { summary: [item], link: :item(Frozen.of(item)) } }

test "a cut at any place has the right parts, in runs and in chains" {
  items = List.filled_by(300, i => u8(i % 251))
  middle = each(0, 150, 300)
  var level = Level<Spelling>()
  for item in items[middle..] { level.push(entry_of(item), :back, spelling) }
  for item in reverse items[..middle] { level.push(entry_of(item), :front, spelling) }

  for at, item in items {
    cut = cut_level(copy level, [], spelling, prefix => prefix.size > at)
    expect cut.left.summary(spelling) == items[..at] and cut.before == items[..at]
    expect cut.entry.link is :item(found) and found.value == item
    expect cut.right.summary(spelling) == items[at + 1..]
  }
}
