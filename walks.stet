// Visits a tree's items in order, without measuring or copying them.

import ./digits { Digit, Side }
import ./levels { Level, Middle }
import ./measures { Measure }
import ./rows { Entry, Row }

// The rest of the current leaf, and then what's still to be visited, with the next part last.
pub type Walk<M: Measure> { leaf: [Frozen<M.Item>?], stack: List<Part<M>> }

type Part<M: Measure> = item(read M.Item) | items([Frozen<M.Item>?]) | rows([Frozen<Row<M>>?])

internal fn start<M: Measure>(level: Level<M>) -> Walk<M> {
  var walk = Walk<M> { leaf: [], stack: [] }
  walk.put_level_first(level)
  walk
}

pub Walk<M: Measure> is Iterator {
  fn next(edit self) -> read M.Item? {
    tested claim if result is some(item) {
      identical((old self).remaining(), [item] + @remaining())
    } else {
      (old self).remaining().is_empty()
    }

    while @leaf.is_empty() {
      match try @stack.pop() {
        :item(item) => return item
        :items(items) => @leaf = items
        :rows(rows) => {
          if rows.size > 1 { @stack.push(:rows(rows[1..])) }
          row = rows[0] else panic("a row has no gaps")
          @stack.push(part_of(row.value, 0, row.size()))
        }
      }
    }

    links = @leaf
    @leaf = links[1..]
    (links[0] else panic("a row has no gaps")).value
  }
}

inline fn part_of<M: Measure>(row: Row<M>, start: Int, end: Int) -> Part<M> {
  match row.links {
    :items(_, items) => :items(items[start..end])
    :rows(_, rows) => :rows(rows[start..end])
  }
}

fn part_for<M: Measure>(entry: Entry<M>) -> Part<M> {
  match entry.link {
    :item(item) => :item(item.value)
    :row(row) => part_of(row.value, 0, row.size())
  }
}

fn Walk.put_level_first(edit self, level: Level<M>) {
  from level

  @put_first(level.back, :back)
  @put_middle_first(level.middle)
  @put_first(level.front, :front)
}

fn Walk.put_middle_first(edit self, middle: Middle<M>) {
  from middle

  spine = middle else return
  match spine.body {
    :level(level) => @put_level_first(level)
    :joint(left, leaf, right) => {
      @put_middle_first(right)
      @stack.push(part_for(leaf))
      @put_middle_first(left)
    }
  }
}

fn Walk.put_first(edit self, digit: Digit<M>, side: Side) {
  from digit

  match digit {
    :empty => {}
    :run(size, start, row, _) => @stack.push(part_of(row.value, start, Int(start) + size))
    :pushed(_, cell, _) => {
      // allow(deep-input): a digit has at most `width` entries.
      if side is :front { @put_first(cell.inner, side) }
      @stack.push(part_for(cell.entry))
      if side is :back { @put_first(cell.inner, side) }
    }
  }
}

// The items that are still to come.
pub spec fn Walk.remaining(self) -> [M.Item] {
  Part<M>.items(@leaf).all_items() + @stack.reversed().flat_map(part => part.all_items())
}

spec fn Part.all_items(self) -> [M.Item] {
  match self {
    :item(item) => [item]
    :items(items) => items.flat_map(link => if link is some(item) { [item.value] } else { [] })
    :rows(rows) => rows.flat_map(link => if link is some(row) { row.items() } else { [] })
  }
}
