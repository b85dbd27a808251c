// The wide nodes that hold a tree's items.
//
// A large tree spends most of its time waiting for memory. So a row is one block, and it keeps its
// children's summaries itself, which lets a search choose a child without reading the others.

import ./measures { Measure }

// The most entries that a row has. With a summary of one word or two, a row of 27 just fills one of
// the allocator's sizes. Widths from 17 to 33 took about the same time.
internal const width = 27

// The fewest that a subtree's row has, which keeps the tree shallow and its rows half full.
internal const min_width = width / 2

internal type Place = u8 where it <= width

// An item that versions of a tree share. It's in an array so that it can be prefetched.
internal type Held<M: Measure> = Frozen<[M.Item; 1]>

// Items, or subtrees of one height, with their summaries. Versions of a tree share both, so copying
// a row never copies an item.
internal type Row<M: Measure> {
  internal readonly summaries: [M.Summary; width],
  internal readonly links: Links<M>,
}

// `size` is one past the last link. Only a row at the end of a level can have gaps before that.
internal type Links<M: Measure> =
  | items(size: Place, [Held<M>?; width])
  | rows(size: Place, [Frozen<Row<M>>?; width])

// A row whose entries are still to be set.
internal inline fn Row.blank(size: Int, is_leaf: Bool, measure: M) -> Row<M> {
  links: Links<M> = if is_leaf {
    :items(Place(size), [none; width])
  } else {
    :rows(Place(size), [none; width])
  }

  Row { links, summaries: [measure.of_nothing(); width] }
}

internal inline fn Row.is_leaf(self) -> Bool { @links is :items(_, _) }

internal inline fn Row.size(self) -> Place {
  match @links {
    :items(size, _) | :rows(size, _) => size
  }
}

// Starts loading the row, without reading any of it. The links lie just past the summaries.
internal inline fn Row.prefetch(self) {
  for at in 0..width + width / 2 + 1 by 4 { @summaries.prefetch(at) }
}

// Starts loading what these entries link to.
internal inline fn Row.prefetch_links(self, start: Int, end: Int) {
  match @links {
    :items(_, items) => for link in items[start..end] {
      if link is some(item) { item.prefetch(0) }
    }
    :rows(_, rows) => for link in rows[start..end] {
      if link is some(row) { row.summaries.prefetch(0) }
    }
  }
}

internal inline fn Row.held(self, at: Int) -> read Held<M> {
  :items(_, items) = @links else panic("the row is a leaf")
  items[at] else panic("the row has an item there")
}

internal inline fn Row.child(self, at: Int) -> read Frozen<Row<M>> {
  :rows(_, rows) = @links else panic("the row isn't a leaf")
  rows[at] else panic("the row has a child there")
}

internal inline fn Row.set_item(edit self, at: Int, take item: Held<M>, take summary: M.Summary) {
  @summaries[at] = summary
  :items(_, items) = edit @links else panic("the row is a leaf")
  items[at] = item
}

internal inline fn Row.set_child(
  edit self,
  at: Int,
  take row: Frozen<Row<M>>,
  take summary: M.Summary,
) {
  @summaries[at] = summary
  :rows(size, rows) = edit @links else panic("the row isn't a leaf")
  rows[at] = row
  size = max(size, Place(at + 1))
}

internal inline fn Row.take_child(edit self, at: Int) -> Frozen<Row<M>> {
  :rows(_, rows) = edit @links else panic("the row isn't a leaf")
  rows[at].take() else panic("the row has a child there")
}

// Sets the entries, from `at` on, to those of `source` from `start` up to `end`.
internal inline fn Row.set_all(edit self, at: Int, source: Row<M>, start: Int, end: Int) {
  match edit @links {
    :items(_, items) => {
      :items(_, from) = source.links else panic("both rows are leaves")
      copy_entries(
        edit @summaries[at..],
        edit items[at..],
        source.summaries[start..end],
        from[start..end],
      )
    }
    :rows(_, rows) => {
      :rows(_, from) = source.links else panic("neither row is a leaf")
      copy_entries(
        edit @summaries[at..],
        edit rows[at..],
        source.summaries[start..end],
        from[start..end],
      )
    }
  }
}

inline fn copy_entries<S: Owned + Copy, T: Owned + Copy>(
  edit summaries: [S],
  edit links: [Frozen<T>?],
  from_summaries: [S],
  from_links: [Frozen<T>?],
) {
  require summaries.size == links.size >= from_links.size, from_summaries.size == from_links.size

  for at, summary in from_summaries {
    summaries[at] = summary

    // Copying the optional itself would be a call.
    if from_links[at] is some(link) { links[at] = link }
  }
}

// The summary of the entries from `start` up to `end`, of which there's at least one.
internal inline fn Row.fold(self, start: Int, end: Int, measure: M) -> M.Summary {
  var total = @summaries[start], at = start + 1

  // A `for` loop would be vectorized, which is slower for so few.
  while at < end {
    total = measure.of_both(total, @summaries[at])
    at += 1
  }

  total
}

// The claims are written in terms of these definitions, which are never compiled.

internal spec fn Row.items(self, start: Int, end: Int) -> [M.Item] {
  if not 0 <= start <= end <= width { return [] }
  match @links {
    :items(_, items) =>
      items[start..end].flat_map(link => if link is some(item) { [item[0]] } else { [] })
    :rows(_, rows) => rows[start..end].flat_map(link => if link is some(row) {
      row.items(0, row.size())
    } else {
      []
    })
  }
}

// Whether each of these entries' summaries, and each one below them, summarizes its items.
internal spec fn Row.is_measured_by(self, start: Int, end: Int, measure: M) -> Bool {
  0 <= start <= end <= width and every at in start..end {
    measure.summarizes(@summaries[at], @items(at, at + 1))
      and if @links is :rows(_, rows) and rows[at] is some(row) {
        row.is_measured_by(0, row.size(), measure)
      } else {
        true
      }
  }
}

// Whether these entries are all there and have this height, and each row below them is at least
// half full.
internal spec fn Row.is_balanced(self, start: Int, end: Int, height: Int) -> Bool {
  0 <= start < end <= @size() and every at in start..end {
    match @links {
      :items(_, items) => height == 0 and items[at] is not none
      :rows(_, rows) => height > 0
        and rows[at] is some(row)
        and row.size() >= min_width
        and row.is_balanced(0, row.size(), height - 1)
    }
  }
}
