// The wide nodes that hold a tree's items.
//
// A large tree spends most of its time waiting for memory. So a row is one block, and it keeps its
// children's summaries itself, which lets a search choose a child without reading the others.

import ./measures { Measure }

// The most entries that a row has.
internal const width = 16

// The fewest that a subtree's row has, which keeps the tree shallow and its rows half full.
internal const min_width = width / 2

internal type Count = u8 where it <= width

// An item or a subtree, with its summary. Versions of a tree share both, so copying an entry never
// copies an item.
internal data Entry<M: Measure> { summary: M.Summary, link: Link<M> }

internal type Link<M: Measure> = item(Frozen<M.Item>) | row(Frozen<Row<M>>)

// Entries of one height, in order. A row never changes once it's shared.
internal type Row<M: Measure> {
  internal readonly links: Links<M>,
  internal readonly summaries: [M.Summary; width],
}

// Saying once what all the links are halves their size.
internal type Links<M: Measure> =
  | items(Count, [Frozen<M.Item>?; width])
  | rows(Count, [Frozen<Row<M>>?; width])

// A row whose first `size` entries are still to be set.
internal inline fn Row.blank(size: Count, is_leaf: Bool, measure: M) -> Row<M> {
  links: Links<M> = if is_leaf { :items(size, [none; width]) } else { :rows(size, [none; width]) }
  Row { links, summaries: [measure.identity(); width] }
}

internal fn Row.size(self) -> Count {
  match @links {
    :items(size, _) | :rows(size, _) => size
  }
}

internal inline fn Row.entry(self, at: Int) -> Entry<M> {
  link: Link<M> = match @links {
    :items(_, items) => :item(items[at] else panic("a row has no gaps"))
    :rows(_, rows) => :row(rows[at] else panic("a row has no gaps"))
  }

  Entry { summary: @summaries[at], link }
}

internal inline fn Row.set(edit self, at: Int, take entry: Entry<M>) {
  @summaries[at] = entry.summary
  match take entry.link {
    :item(item) => if edit @links is :items(_, items) { items[at] = item }
    :row(row) => if edit @links is :rows(_, rows) { rows[at] = row }
  }
}

// Sets `count` entries, from `at` on, to those of `source` from `start` on.
internal inline fn Row.set_run(edit self, at: Int, source: Row<M>, start: Int, count: Int) {
  for i in 0..count { @summaries[at + i] = source.summaries[start + i] }
  match edit @links {
    :items(_, items) => if source.links is :items(_, from) {
      for i in 0..count {
        if from[start + i] is some(item) { items[at + i] = item }
      }
    }
    :rows(_, rows) => if source.links is :rows(_, from) {
      for i in 0..count {
        if from[start + i] is some(row) { rows[at + i] = row }
      }
    }
  }
}

// The summary of the entries from `start` up to `end`.
internal inline fn Row.fold(self, start: Int, end: Int, measure: M) -> M.Summary {
  if start == end { return measure.identity() }
  var total = @summaries[start]
  for summary in @summaries[start + 1..end] { total = measure.combine(total, summary) }
  total
}

// The item of a leaf's entry.
internal inline fn Row.item(self, at: Int) -> read M.Item {
  :items(_, items) = @links else panic("the top level only has items")
  (items[at] else panic("a row has no gaps")).value
}

// The claims are written in terms of these definitions, which are never compiled.

internal spec fn Entry.items(self) -> [M.Item] {
  match @link {
    :item(item) => [item.value]
    :row(row) => row.items()
  }
}

internal spec fn Row.items(self) -> [M.Item] { @items_between(0, @size()) }

internal spec fn Row.items_between(self, start: Int, end: Int) -> [M.Item] {
  range_list(start, end).flat_map(at => @entry(at).items())
}

// Whether the summary here, and each one below it, is the fold of its items.
internal spec fn Entry.is_measured_by(self, measure: M) -> Bool {
  identical(@summary, measure.fold(@items()))
    and if @link is :row(row) { row.is_measured_by(measure) } else { true }
}

internal spec fn Row.is_measured_by(self, measure: M) -> Bool {
  every at in 0..@size() { @entry(at).is_measured_by(measure) }
}

// Whether all of its items are this far below it, and each row on the way is at least half full.
internal spec fn Entry.is_balanced(self, height: Int) -> Bool {
  if @link is :row(row) {
    row.size() >= min_width and row.is_balanced(height - 1)
  } else {
    height == 0
  }
}

// Whether it has no gaps, and each entry has this height.
internal spec fn Row.is_balanced(self, height: Int) -> Bool {
  height >= 0 and every at in 0..@size() {
    match @links {
      :items(_, items) => items[at] is not none and height == 0
      :rows(_, rows) => rows[at] is not none and @entry(at).is_balanced(height)
    }
  }
}
