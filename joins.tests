import ./cuts { cut_level }
import ./tests/helpers { Spelling, spelling }

fn level_of(items: [u8]) -> Level<Spelling> {
  var level = Level<Spelling>()
  for item in items {
    level.push(Entry { summary: [item], link: :item(Frozen.of(item)) }, :back, spelling)
  }

  level
}

// The sizes of the rows in an entry's subtree.
fn row_sizes(entry: Entry<Spelling>) -> List<Int> {
  :row(row) = entry.link else return []
  var sizes: List<Int> = [row.size()]
  for at in 0..row.size() { sizes.append(row_sizes(row.entry(at))) }
  sizes
}

test "joining the parts of a cut keeps the order, and leaves every row at least half full" {
  var items = List.filled_by(700, i => u8(i % 251))
  var level = level_of(items)
  stride = each(0, 1, 37)
  while items.size > 2 {
    at = 1 + (300 + items.size * stride) % (items.size - 2)
    cut = cut_level(level, [], spelling, prefix => prefix.size > at)
    level = join_levels(cut.left, Digit<Spelling>(), cut.right, spelling)
    items.remove(at)
    expect level.summary(spelling) == items

    if items.size % 20 != 0 { continue }
    var middle = Level.of(copy level.middle, spelling)
    while not middle.is_empty() {
      expect row_sizes(middle.pop(:front, spelling)).all(size => size >= min_width)
    }
  }
}
