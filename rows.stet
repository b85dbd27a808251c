// The wide nodes that hold a tree's items.
//
// A large tree spends most of its time waiting for memory. So a row is one block, and it keeps its
// children's summaries itself, which lets a search choose a child without reading the others.

import ./measures { Measure }
import ./nodes {
  Node, are_balanced, are_measured_by, height_is_logarithmic, items_in, items_of_parts,
  one_item_each,
}
import ./runs { Side }

// The most entries that a row has. With a summary of one word or two, a row of 27 just fills one of
// the allocator's sizes. Widths from 17 to 33 took about the same time.
internal const width = 27

// The fewest that a subtree's row has, which keeps the tree shallow and its rows half full.
internal const min_width = width / 2

// A position in a row, or one past its last. It also counts a row's entries.
internal type Slot = u8 where it <= width

// An item that versions of a tree share. It's in an array so that it can be prefetched.
internal type Held<M: Measure> = Frozen<[M.Item; 1]>

// Items, or subtrees of one height, with their summaries. Versions of a tree share both, so copying
// a row never copies an item.
internal type Row<M: Measure> {
  internal readonly summaries: [M.Summary; width],
  internal readonly links: Links<M>,
}

// `size` is one past the last link. Only the row of a digit can have gaps before that.
internal type Links<M: Measure> =
  | items(size: Slot, [Held<M>?; width])
  | rows(size: Slot, [Frozen<Row<M>>?; width])

// A row whose entries are still to be set.
internal inline fn Row.blank(size: Int, is_leaf: Bool, measure: M) -> Row<M> {
  proved require 0 <= size <= width
  claim result.size() == size and result.is_leaf() == is_leaf

  links: Links<M> = if is_leaf {
    :items(Slot(size), [none; width])
  } else {
    :rows(Slot(size), [none; width])
  }

  Row { links, summaries: [measure.of_nothing(); width] }
}

internal inline fn Row.is_leaf(self) -> Bool { @links is :items(_, _) }

internal inline fn Row.size(self) -> Slot {
  match @links {
    :items(size, _) | :rows(size, _) => size
  }
}

// Starts loading the row, without reading any of it. The links lie just past the summaries.
internal inline fn Row.prefetch(self) {
  for at in 0..width + width / 2 + 1 by 4 { @summaries.prefetch(at) }
}

// Starts loading what the entries link to.
internal inline fn Row.prefetch_links(self) {
  match @links {
    :items(size, items) => for link in items[..size] {
      if link is some(item) { item.prefetch(0) }
    }
    :rows(size, rows) => for link in rows[..size] {
      if link is some(row) { row.summaries.prefetch(0) }
    }
  }
}

internal inline fn Row.held(self, at: Int) -> read Held<M> {
  proved require 0 <= at < width and @nodes()[at].is_balanced(0)
  claim identical(@nodes()[at].items(), [result[0]])

  :items(_, items) = @links else never
  items[at] else never
}

internal inline fn Row.child(self, at: Int) -> read Frozen<Row<M>> {
  proved require 0 <= at < width and @nodes()[at].children.size > 0
  claim identical(@nodes()[at], result.as_node(@summaries[at]))

  :rows(_, rows) = @links else never
  rows[at] else never
}

internal inline fn Row.set_item(edit self, at: Int, take item: Held<M>, take summary: M.Summary) {
  proved require @is_leaf() and 0 <= at < width
  claim @is_leaf() and @size() == old @size()
  claim identical(
    @nodes(),
    (old self).nodes().with_item_at(at, Node<M> { summary, item: item[0], children: [] }),
  )

  @summaries[at] = summary
  :items(_, items) = edit @links else never
  items[at] = item
}

internal inline fn Row.set_child(
  edit self,
  at: Int,
  take row: Frozen<Row<M>>,
  take summary: M.Summary,
) {
  proved require not @is_leaf() and 0 <= at < width
  claim not @is_leaf() and @size() == max(old @size(), at + 1)
  claim identical(@nodes(), (old self).nodes().with_item_at(at, row.as_node(summary)))

  @summaries[at] = summary
  :rows(size, rows) = edit @links else never
  rows[at] = row
  size = max(size, Slot(at + 1))
}

internal inline fn Row.take_child(edit self, at: Int) -> Frozen<Row<M>> {
  proved require 0 <= at < width and @nodes()[at].children.size > 0
  claim identical((old self).nodes()[at], result.as_node(@summaries[at])) and @size() == old @size()
  claim every other in 0..width {
    other == at or identical(@nodes()[other], (old self).nodes()[other])
  }

  :rows(_, rows) = edit @links else never
  rows[at].take() else never
}

// Sets the entries, from `at` on, to those of `source` from `start` up to `end`.
internal inline fn Row.set_all(edit self, at: Int, source: Row<M>, start: Int, end: Int) {
  proved require @is_leaf() == source.is_leaf()
  proved require 0 <= start <= end <= width and 0 <= at <= width - (end - start)
  proved require every slot in start..end { not source.nodes()[slot].is_gap() }
  claim @is_leaf() == old @is_leaf() and @size() == old @size()
  claim every slot in 0..width {
    identical(
      @nodes()[slot],
      if at <= slot < at + end - start {
        source.nodes()[slot - at + start]
      } else {
        (old self).nodes()[slot]
      },
    )
  }

  match edit @links {
    :items(_, items) => {
      :items(_, from) = source.links else never
      copy_entries(
        edit @summaries[at..],
        edit items[at..],
        source.summaries[start..end],
        from[start..end],
      )
    }
    :rows(_, rows) => {
      :rows(_, from) = source.links else never
      copy_entries(
        edit @summaries[at..],
        edit rows[at..],
        source.summaries[start..end],
        from[start..end],
      )
    }
  }
}

inline fn copy_entries<S: Owned + Copy, T: Owned + Copy>(
  edit summaries: [S],
  edit links: [Frozen<T>?],
  from_summaries: [S],
  from_links: [Frozen<T>?],
) {
  require summaries.size == links.size >= from_links.size, from_summaries.size == from_links.size
  claim every at in 0..links.size {
    identical(
      summaries[at],
      if at < from_links.size { from_summaries[at] } else { (old summaries)[at] },
    )
  }

  claim every at in 0..links.size {
    identical(
      links[at],
      if at < from_links.size and from_links[at] is not none {
        from_links[at]
      } else {
        (old links)[at]
      },
    )
  }

  for at, summary in from_summaries {
    summaries[at] = summary

    // Copying the optional itself would be a call.
    if from_links[at] is some(link) { links[at] = link }
  }
}

// The summary of the entries from `start` up to `end`, of which there's at least one.
internal inline fn Row.fold(self, start: Int, end: Int, measure: M) -> M.Summary {
  proved require 0 <= start < end <= width
  claim if @is_measured_by(start, end, measure) { measure.summarizes(result, @items(start, end)) }

  var total = @summaries[start], at = start + 1

  // A `for` loop would be vectorized, which is slower for so few.
  while at < end {
    invariant if @is_measured_by(start, end, measure) {
      measure.summarizes(total, @items(start, at))
    }

    total = measure.of_both(total, @summaries[at])
    at += 1
  }

  total
}

// The claims are written in terms of these definitions, which are never compiled.

// The row's size. A definition can't call `size`, since code isn't known to return.
internal spec fn Row.extent(self) -> Int {
  match @links {
    :items(size, _) | :rows(size, _) => size
  }
}

// What's in each of the row's slots.
internal spec fn Row.nodes(self) -> [Node<M>] {
  opaque

  claim result.size == width
  claim every at in 0..width { identical(result[at], @node(at)) }

  range_list(0, width).map(at => @node(at))
}

internal spec fn Row.node(self, at: Int) -> Node<M> {
  require 0 <= at < width

  summary = @summaries[at]
  match @links {
    :items(_, items) if items[at] is some(item) => Node { summary, item: item[0], children: [] }
    :rows(_, rows) if rows[at] is some(row) => Node {
      summary,
      item: none,
      children: range_list(0, row.extent()).map(slot => row.node(slot)),
    }
    else => Node { summary, item: none, children: [] }
  }
}

// The entry that has this row as its child.
internal spec fn Row.as_node(self, summary: M.Summary) -> Node<M> {
  Node { summary, item: none, children: @nodes()[..@extent()] }
}

internal spec fn Row.items(self, start: Int, end: Int) -> [M.Item] {
  if 0 <= start <= end <= width { items_in(@nodes()[start..end]) } else { [] }
}

// The items of these entries that a search from this side passes on its way to the one at `at`.
internal spec fn Row.items_up_to(self, start: Int, at: Int, end: Int, origin: Side) -> [M.Item] {
  if origin is :front { @items(start, at) } else { @items(at + 1, end) }
}

// The items that it doesn't reach.
internal spec fn Row.items_beyond(self, start: Int, at: Int, end: Int, origin: Side) -> [M.Item] {
  if origin is :front { @items(at + 1, end) } else { @items(start, at) }
}

internal spec fn Row.is_measured_by(self, start: Int, end: Int, measure: M) -> Bool {
  0 <= start <= end <= width and are_measured_by(@nodes()[start..end], measure)
}

// Whether there's at least one of these entries, and they're all there and have this height.
internal spec fn Row.is_balanced(self, start: Int, end: Int, height: Int) -> Bool {
  claim if result { height == @height_at(start) and @items(start, end).size > 0 } by {
    height_is_logarithmic(@nodes()[start], height)
    items_of_parts(@nodes(), start, start + 1, end)
  }

  claim if result { (@links is :items(_, _)) == (height == 0) } by {
    prove @nodes()[start].is_balanced(height)
  }

  0 <= start < end <= @extent() and are_balanced(@nodes()[start..end], height)
}

internal spec fn Row.height_at(self, at: Int) -> Int {
  opaque

  claim result >= 0

  @nodes().get(at)?.height() else 0
}

internal proof fn Row.entry_is_measured(self, start: Int, at: Int, end: Int, measure: M) {
  require 0 <= start <= at < end <= width
  claim identical(@items(at, at + 1), @nodes()[at].items())
  claim if @is_measured_by(start, end, measure) {
    @nodes()[at].is_measured_by(measure) and measure.summarizes(@summaries[at], @items(at, at + 1))
  }
}

// What holds of some entries holds of the one at `at`, and of those on either side of it.
internal proof fn Row.parts_around(self, start: Int, at: Int, end: Int) {
  spec height = @height_at(start)

  require @is_balanced(start, end, height) and start <= at < end

  claim at == start or @is_balanced(start, at, height)
  claim @is_balanced(at, at + 1, height)
  claim at + 1 == end or @is_balanced(at + 1, end, height)
  claim identical(@items(start, at + 1), @items(start, at) + @items(at, at + 1))
  claim identical(@items(at, end), @items(at, at + 1) + @items(at + 1, end))
  claim identical(@items(start, end), @items(start, at) + @items(at, end))
}

internal proof fn Row.parts_are_measured(self, start: Int, at: Int, end: Int, measure: M) {
  require @is_measured_by(start, end, measure) and start <= at < end
  claim @is_measured_by(start, at, measure) and @is_measured_by(at + 1, end, measure)
  claim @is_measured_by(at, at + 1, measure)
    and measure.summarizes(@summaries[at], @items(at, at + 1))
}

// What holds of a row that's the same as `before` but for the entry at `at`.
internal proof fn Row.differs_in_one(
  self,
  before: Row<M>,
  start: Int,
  at: Int,
  end: Int,
  measure: M,
) {
  spec height = before.height_at(start)

  require before.is_balanced(start, end, height) and start <= at < end
  require @extent() == before.extent() and @nodes()[at].is_balanced(height)
  require every other in 0..width {
    other == at or identical(@nodes()[other], before.nodes()[other])
  }

  claim @is_balanced(start, end, height)
  claim identical(
    @items(start, end),
    before.items(start, at) + @nodes()[at].items() + before.items(at + 1, end),
  )
  claim if before.is_measured_by(start, end, measure) and @nodes()[at].is_measured_by(measure) {
    @is_measured_by(start, end, measure)
  }

  prove identical(
    @nodes()[start..end],
    before.nodes()[start..at] + [@nodes()[at]] + before.nodes()[at + 1..end],
  )
}

// Each of a leaf's entries is one item.
internal proof fn Row.leaf_items_around(self, start: Int, at: Int, end: Int) {
  spec items = @items(start, end)

  require @is_balanced(start, end, 0) and start <= at < end

  claim items.size == end - start
  claim identical(@items(start, at), items[..at - start])
  claim identical(@items(at, at + 1), [items[at - start]])
  claim identical(@items(at + 1, end), items[at - start + 1..])

  @parts_around(start, at, end)
  one_item_each(@nodes()[start..at])
}
