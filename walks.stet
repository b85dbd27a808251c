// Visits a tree's items in order, without measuring or copying them.

import ./ends { End }
import ./levels { Middle }
import ./measures { Measure }
import ./rows { Held, Row }
import ./runs { Run, Side }
import ./tops { Top }

// The rest of the current leaf, and then what's still to be visited, with the next part last.
pub type Walk<M: Measure> { leaf: [Held<M>?], stack: List<Part<M>> }

type Part<M: Measure> = item(read M.Item) | items([Held<M>?]) | rows([Frozen<Row<M>>?])

internal fn start<M: Measure>(top: Top<M>) -> Walk<M> {
  var walk = Walk<M> { leaf: [], stack: [] }
  walk.put_end_first(top.back, :back)
  walk.put_middle_first(top.middle)
  walk.put_end_first(top.front, :front)
  walk
}

pub Walk<M: Measure> is Iterator {
  fn next(edit self) -> read M.Item? {
    tested claim if result is some(item) {
      identical((old self).remaining(), [item] + @remaining())
    } else {
      (old self).remaining().is_empty()
    }

    while @leaf.is_empty() {
      match try @stack.pop() {
        :item(item) => return item
        :items(items) => @leaf = items
        :rows(rows) => {
          if rows.size > 1 { @stack.push(:rows(rows[1..])) }
          row = rows[0] else panic("a run has no gaps")
          @stack.push(part_of(row.value, 0, row.size()))

          // Each row is asked for two visits ahead, and what it links to one visit ahead.
          if rows.get(2) is some(some(later)) { later.prefetch() }
          if rows.get(1) is some(some(next)) { next.prefetch_links(0, next.size()) }
        }
      }
    }

    links = @leaf
    @leaf = links[1..]
    (links[0] else panic("a run has no gaps"))[0]
  }
}

inline fn part_of<M: Measure>(row: Row<M>, start: Int, end: Int) -> Part<M> {
  match row.links {
    :items(_, items) => :items(items[start..end])
    :rows(_, rows) => :rows(rows[start..end])
  }
}

fn Walk.put_end_first(edit self, end: End<M>, side: Side) {
  from end

  match end {
    :empty => {}
    :run(run, _) => @put_first(run)
    :pushed(_, cell, _) => {
      if side is :front { @put_end_first(cell.inner, side) }
      @stack.push(:item(cell.item[0]))
      if side is :back { @put_end_first(cell.inner, side) }
    }
  }
}

fn Walk.put_middle_first(edit self, middle: Middle<M>) {
  from middle

  spine = middle else return
  match spine.body {
    :level(level) => {
      if level.back is some(run) { @put_first(run) }
      @put_middle_first(level.middle)
      if level.front is some(run) { @put_first(run) }
    }
    :joint(left, leaf, right) => {
      @put_middle_first(right)
      @put_first(leaf)
      @put_middle_first(left)
    }
  }
}

fn Walk.put_first(edit self, run: Run<M>) {
  from run

  @stack.push(part_of(run.row.value, run.start, run.end))
}

// The items that are still to come.
pub spec fn Walk.remaining(self) -> [M.Item] {
  Part<M>.items(@leaf).all_items() + @stack.reversed().flat_map(part => part.all_items())
}

spec fn Part.all_items(self) -> [M.Item] {
  match self {
    :item(item) => [item]
    :items(items) => items.flat_map(link => if link is some(item) { [item[0]] } else { [] })
    :rows(rows) =>
      rows.flat_map(link => if link is some(row) { row.items(0, row.size()) } else { [] })
  }
}
