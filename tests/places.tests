// Tries each call at the places of trees of every shape, and compares it with a plain list.

import fingertree { FingerTree }
import ./helpers { Spelling, counting, expect_holds, size_with_levels, spelling, width }
import ./shapes { Shape, shaped }

// `places` has every place of a small tree, and a spread of a large one's.
data Sample { tree: FingerTree<Spelling>, items: List<u8>, places: List<Int> }

fn any_sample() -> Sample {
  size = each(0, 1, 2, 5, width + 1, 130, size_with_levels(2) + 70, size_with_levels(3) + 900)
  (items, stride) = (counting(size), 1 + size * size / 300_000)
  places = List.filled_by(size.ceil_div(stride), n => n * stride) + [size]
  shape = each(Shape.all)
  extra = counting(if shape is :popped { width + 3 } else { size / 3 })
  Sample { tree: shaped(items, shape, extra, spelling, summary => summary.size), items, places }
}

// A test that names this place, and expects to be asked only about prefixes.
fn Sample.is_past(self, prefix: [u8], at: Int) -> Bool {
  expect @items.starts_with(prefix)
  prefix.size > at
}

test "find gives the item at the place, and the summary of those before it" {
  sample = any_sample()
  Sample { tree, items, places } = sample
  for at in places {
    found = tree.find(spelling, prefix => sample.is_past(prefix, at))
    expect found?.0 == items.get(at)
    if found is some((_, before)) { expect before == items[..at] }
  }
}

test "from the back, find asks about suffixes, and gives an item and the summary of those after" {
  Sample { tree, items, places } = any_sample()
  for count in places {
    found = tree.find_from_back(spelling, suffix => {
      expect items.ends_with(suffix)
      suffix.size > count
    })

    expect found?.0 == items.get(items.size - 1 - count)
    if found is some((_, after)) { expect after == items.last_items(count) }
  }
}

test "from the back, a test that's true of no items gets the last item and the identity" {
  Sample { tree, items, .. } = any_sample()
  found = tree.find_from_back(spelling, suffix => suffix.is_empty())
  expect found?.0 == items.last()
  if found is some((_, after)) { expect after.is_empty() }
}

// No sample has this item.
const mark: u8 = 255

test "replace swaps the item at the place, in a kept version or in the only one" {
  sample = any_sample()
  Sample { tree, items, places } = sample
  for at in places {
    swapped = tree.replace(mark, spelling, prefix => sample.is_past(prefix, at))
    expect swapped?.0 == items.get(at)
    if swapped is some((_, edited)) { expect_holds(edited, items[..at] + [mark] + items[at + 1..]) }
  }

  var latest = tree, expected = copy items
  for at in places[..places.size - 1] {
    (replaced, edited) = try latest.replace(mark, spelling, prefix => prefix.size > at)
    expect replaced == items[at]
    (latest, expected[at]) = (edited, mark)
    expect latest.summary(spelling) == expected
  }

  // The summaries that pops go by have to be those of the new items.
  for count in 1..=min(items.size, 2 * width) / 2 {
    latest = (try (try latest.pop_front(spelling)).1.pop_back(spelling)).1
    expect_holds(latest, expected[count..items.size - count])
  }

  expect_holds(tree, items)
}

test "remove takes out the item at the place, and insert puts one there" {
  sample = any_sample()
  Sample { tree, items, places } = sample
  for at in places {
    removal = tree.remove(spelling, prefix => sample.is_past(prefix, at))
    expect removal?.0 == items.get(at)
    if removal is some((_, rest)) { expect_holds(rest, items[..at] + items[at + 1..]) }

    longer = tree.insert(mark, spelling, prefix => sample.is_past(prefix, at))
    expect_holds(longer, items[..at] + [mark] + items[at..])
  }

  expect_holds(tree, items)
}

test "a test that's true of no items names the front, as it does for a split" {
  Sample { tree, items, .. } = any_sample()
  expect tree.find(spelling, prefix => prefix.is_empty())?.0 == items.first()
  expect tree.replace(mark, spelling, prefix => prefix.is_empty())?.0 == items.first()
  expect tree.remove(spelling, prefix => prefix.is_empty())?.0 == items.first()
  expect tree.insert(mark, spelling, prefix => prefix.is_empty()).first() == mark
  expect tree.iter_from(spelling, prefix => prefix.is_empty()).count() == items.size
  expect tree.iter_back_from(spelling, prefix => prefix.is_empty()).count() == 0
  expect tree.summary_between(spelling, prefix => prefix.is_empty(), _ => false) == items
  expect tree
    .summary_between(spelling, prefix => prefix.size > 1, prefix => prefix.is_empty())
    .is_empty()
}

test "a walk backward gives all the items, last first" {
  Sample { tree, items, .. } = any_sample()
  expect tree.iter_back().map(item => copy item) == items.reversed()
}

test "the walks from a place give the two halves, starting at the cut" {
  sample = any_sample()
  Sample { tree, items, places } = sample
  for at in places {
    forward = tree.iter_from(spelling, prefix => sample.is_past(prefix, at)).map(item => copy item)
    backward =
      tree.iter_back_from(spelling, prefix => sample.is_past(prefix, at)).map(item => copy item)
    expect forward == items[at..] and backward == items[..at].reversed()
  }
}

test "a range's summary is of the items between the places, or of none if they're swapped" {
  sample = any_sample()
  Sample { tree, items, places } = sample
  for start in places {
    for length in [-width, -1, 0, 1, 2, width, items.size / 3, items.size] {
      end = (start + length).clamp(0, items.size)
      summary = tree.summary_between(
        spelling,
        prefix => sample.is_past(prefix, start),
        prefix => sample.is_past(prefix, end),
      )
      expect summary == items[start..max(start, end)]
    }
  }
}
