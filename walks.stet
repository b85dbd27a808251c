// Visits a tree's items in order, without measuring or copying them.

import ./ends { End }
import ./levels { Middle, height_of, is_balanced, items_of }
import ./measures { Measure }
import ./rows { Held, Row }
import ./runs { Run, Side }
import ./tops { Top }

// The rest of the current leaf, and then what's still to be visited, with the next part last.
pub type Walk<M: Measure> { leaf: [Held<M>?], stack: List<Part<M>> }
  claim has_no_gaps(@leaf) and every part in @stack { part.is_whole() }

type Part<M: Measure> = item(read M.Item) | items([Held<M>?]) | rows([Frozen<Row<M>>?])

internal fn start<M: Measure>(top: Top<M>) -> Walk<M> {
  proved require top.is_balanced()
  claim identical(result.remaining(), top.items())

  var walk = Walk<M> { leaf: [], stack: [] }
  walk.put_end_first(top.back, :back)
  walk.put_middle_first(top.middle)
  walk.put_end_first(top.front, :front)
  walk
}

pub Walk<M: Measure> is Iterator {
  fn next(edit self) -> read M.Item? {
    claim terminates
    claim if result is some(item) {
      identical((old self).remaining(), [item] + @remaining())
    } else {
      (old self).remaining().is_empty()
    }

    while @leaf.is_empty() {
      invariant has_no_gaps(@leaf) and every part in @stack { part.is_whole() }
      invariant identical(held_items(@leaf) + stacked_items(@stack), (old self).remaining())
      decreases if @leaf.is_empty() { @stack.last()?.height() else 0 } else { 0 }

      match try @stack.pop() {
        :item(item) => return item
        :items(items) => @leaf = items
        :rows(rows) => {
          prove identical(rows, [rows[0]] + rows[1..])
          if rows.size > 1 { @stack.push(:rows(rows[1..])) }
          row = rows[0] else never
          @stack.push(part_of(row.value, 0, row.size()))

          // Each row is asked for two visits ahead, and what it links to one visit ahead.
          if rows.get(2) is some(some(later)) { later.prefetch() }
          if rows.get(1) is some(some(next)) { next.prefetch_links() }
        }
      }
    }

    links = @leaf
    prove identical(links, [links[0]] + links[1..])
    @leaf = links[1..]
    (links[0] else never)[0]
  }
}

inline fn part_of<M: Measure>(row: Row<M>, start: Int, end: Int) -> Part<M> {
  proved require row.is_balanced(start, end, row.height_at(start))
  claim result.is_whole() and result.height() == row.height_at(start) + 1
  claim identical(result.all_items(), row.items(start, end))

  spec nodes = row.nodes()[start..end]
  prove every at in start..end { row.nodes()[at].is_balanced(row.height_at(start)) }
  proof if row.links is :items(_, items) {
    flat_map_same(items[start..end], link => item_in(link), nodes, node => node.items())
  }

  proof if row.links is :rows(_, rows) {
    prove every at in start..end {
      rows[at] is some(child)
        and identical(row.nodes()[at].children, child.nodes()[0..child.extent()])
    }

    prove every at in start..end {
      rows[at] is some(child) and child.is_balanced(0, child.extent(), row.height_at(start) - 1)
    }

    flat_map_same(rows[start..end], link => items_under(link), nodes, node => node.items())
  }

  match row.links {
    :items(_, items) => :items(items[start..end])
    :rows(_, rows) => :rows(rows[start..end])
  }
}

fn Walk.put_end_first(edit self, end: End<M>, side: Side) {
  from end
  proved require @leaf.is_empty() and end.is_balanced()
  claim @leaf.is_empty() and identical(@remaining(), end.items(side) + (old self).remaining())

  match end {
    :empty => {}
    :run(run, _) => @put_first(run)
    :pushed(_, cell, _) => {
      if side is :front { @put_end_first(cell.inner, side) }
      @stack.push(:item(cell.item[0]))
      if side is :back { @put_end_first(cell.inner, side) }
    }
  }
}

fn Walk.put_middle_first(edit self, middle: Middle<M>) {
  from middle
  proved require @leaf.is_empty() and is_balanced(middle, height_of(middle))
  claim @leaf.is_empty() and identical(@remaining(), items_of(middle) + (old self).remaining())

  spine = middle else return
  match spine.body {
    :level(level) => {
      if level.back is some(run) { @put_first(run) }
      @put_middle_first(level.middle)
      if level.front is some(run) { @put_first(run) }
    }
    :joint(left, leaf, right, _) => {
      @put_middle_first(right)
      @put_first(leaf)
      @put_middle_first(left)
    }
  }
}

fn Walk.put_first(edit self, run: Run<M>) {
  from run
  proved require @leaf.is_empty() and run.is_balanced(run.height())
  claim @leaf.is_empty() and identical(@remaining(), run.items() + (old self).remaining())

  @stack.push(part_of(run.row.value, run.start, run.end))
}

// The items that are still to come.
pub spec fn Walk.remaining(self) -> [M.Item] { held_items(@leaf) + stacked_items(@stack) }

spec fn stacked_items<M: Measure>(stack: [Part<M>]) -> [M.Item] {
  next = stack.last() else return []
  next.all_items() + stacked_items(stack[..stack.size - 1])
}

spec fn Part.all_items(self) -> [M.Item] {
  match self {
    :item(item) => [item]
    :items(items) => held_items(items)
    :rows(rows) => rows.flat_map(link => items_under(link))
  }
}

spec fn held_items<Item: Owned + Copy>(links: [Frozen<[Item; 1]>?]) -> [Item] {
  links.flat_map(link => item_in(link))
}

spec fn item_in<Item: Owned + Copy>(link: Frozen<[Item; 1]>?) -> [Item] {
  if link is some(item) { [item[0]] } else { [] }
}

spec fn items_under<M: Measure>(link: Frozen<Row<M>>?) -> [M.Item] {
  if link is some(row) { row.items(0, row.extent()) } else { [] }
}

// Whether it has entries, and there's no gap among them or below them.
spec fn Part.is_whole(self) -> Bool {
  match self {
    :item(_) => true
    :items(items) => items.size > 0 and has_no_gaps(items)
    :rows(rows) => rows.size > 0 and every link in rows {
      link is some(row) and row.is_balanced(0, row.extent(), row.height_at(0))
    }
  }
}

spec fn has_no_gaps<T: Exact>(links: [T?]) -> Bool {
  every link in links { link is not none }
}

// How many parts have to be opened to reach its first item.
spec fn Part.height(self) -> Int {
  if self is :rows(rows) and rows.first() is some(some(row)) { row.height_at(0) + 2 } else { 1 }
}
