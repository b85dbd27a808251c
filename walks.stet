// Visits a tree's items in either direction, without measuring or copying them.

import ./ends { End }
import ./levels { Middle, Spine, height_of, is_balanced, items_of }
import ./measures { Measure }
import ./pieces { Piece }
import ./rows { Held, Row }
import ./runs { Run, Side }
import ./tops { Top }
import ./trails { Trail, piled_items }

// Each direction has its own type, so that a step needn't ask which way it's going. That would slow
// a tight loop by a fifth or more.
pub type Walk<M: Measure> { route: Route<M> }
  claim @route.side is :front

pub type BackWalk<M: Measure> { route: Route<M> }
  claim @route.side is :back

// The rest of the current leaf, and then what's still to be visited, with the next part last. Items
// are taken from `side` of each.
internal type Route<M: Measure> {
  internal readonly side: Side,
  leaf: [Held<M>?],
  stack: List<Part<M>>,
}
  claim has_no_gaps(@leaf) and every part in @stack { part.is_whole() }

type Part<M: Measure> = item(read M.Item) | items([Held<M>?]) | rows([Frozen<Row<M>>?])

internal inline fn Walk.of(take route: Route<M>) -> Walk<M> {
  proved require route.side is :front
  claim identical(result.remaining(), route.unvisited())

  Walk { route }
}

pub Walk<M: Measure> is Iterator {
  fn next(edit self) -> read M.Item? {
    claim terminates
    claim if result is some(item) {
      identical((old self).remaining(), [item] + @remaining())
    } else {
      (old self).remaining().is_empty()
    }

    @route.step(:front)
  }
}

internal inline fn BackWalk.of(take route: Route<M>) -> BackWalk<M> {
  proved require route.side is :back
  claim identical(result.remaining(), route.unvisited().reversed())

  BackWalk { route }
}

pub BackWalk<M: Measure> is Iterator {
  fn next(edit self) -> read M.Item? {
    claim terminates
    claim if result is some(item) {
      identical((old self).remaining(), [item] + @remaining())
    } else {
      (old self).remaining().is_empty()
    }

    @route.step(:back)
  }
}

internal fn Route.of_top(top: Top<M>, side: Side) -> Route<M> {
  proved require top.is_balanced()
  claim result.side == side and identical(result.unvisited(), top.items())

  var route = Route<M> { side, leaf: [], stack: [] }
  if side is :front {
    route.put_end_first(top.back, :back)
  } else {
    route.put_end_first(top.front, :front)
  }

  route.put_middle_first(top.middle)
  if side is :front {
    route.put_end_first(top.front, :front)
  } else {
    route.put_end_first(top.back, :back)
  }

  route
}

internal fn Route.along(take trail: Trail<M>) -> Route<M> {
  proved require trail.is_balanced()
  claim result.side == trail.side and identical(result.unvisited(), trail.items())

  var route = Route<M> { side: trail.side, leaf: [], stack: [] }
  for _at, piece in trail.pieces {
    // The two stacks hold the same items.
    invariant route.side == trail.side and route.leaf.is_empty()
    invariant identical(route.unvisited(), piled_items(trail.pieces[.._at], trail.side))

    route.put_piece_first(piece)
  }

  route
}

inline fn Route.step(edit self, side: Side) -> read M.Item? {
  proved require side == @side
  claim terminates
  claim @side == side
  claim if result is some(item) {
    identical((old self).unvisited(), side.added([item], @unvisited()))
  } else {
    (old self).unvisited().is_empty()
  }

  while @leaf.is_empty() {
    invariant has_no_gaps(@leaf) and @side == side and every part in @stack { part.is_whole() }
    invariant identical(
      side.added(held_items(@leaf), stacked_items(@stack, side)),
      (old self).unvisited(),
    )
    decreases if @leaf.is_empty() { @stack.last()?.height(side) else 0 } else { 0 }

    match try @stack.pop() {
      :item(item) => return item
      :items(items) => @leaf = items
      :rows(rows) => {
        rest = inner_part(rows, side)
        if rest.size > 0 { @stack.push(:rows(rest)) }
        row = rows[index_from(side, 0, rows.size)] else never
        prove identical(
          Part<M>.rows(rows).all_items(),
          side.added(row.items(0, row.extent()), Part<M>.rows(rest).all_items()),
        ) by {
          cases side
        }

        @stack.push(part_of(row.value, 0, row.size()))

        // Each row is asked for two visits ahead, and what it links to one visit ahead.
        if rows.get(index_from(side, 2, rows.size)) is some(some(later)) { later.prefetch() }
        if rows.get(index_from(side, 1, rows.size)) is some(some(next)) { next.prefetch_links() }
      }
    }
  }

  links = @leaf
  @leaf = inner_part(links, side)
  (links[index_from(side, 0, links.size)] else never)[0]
}

// The index of the link that's this many steps in from this side.
inline fn index_from(side: Side, steps: u8, size: Size) -> Int {
  if side is :front { steps } else { size - 1 - steps }
}

// All the links but the one on this side.
inline fn inner_part<T: Owned>(links: [T], side: Side) -> [T] {
  require links.size > 0
  claim identical(links, side.added([links[index_from(side, 0, links.size)]], result))

  if side is :front { links[1..] } else { links[..links.size - 1] }
}

inline fn part_of<M: Measure>(row: Row<M>, start: Int, end: Int) -> Part<M> {
  proved require row.is_balanced(start, end, row.height_at(start))
  claim result.is_whole() and every side: Side { result.height(side) == row.height_at(start) + 1 }
  claim identical(result.all_items(), row.items(start, end))

  spec nodes = row.nodes()[start..end]
  prove every at in start..end { row.nodes()[at].is_balanced(row.height_at(start)) }
  proof if row.links is :items(_, items) {
    flat_map_same(items[start..end], link => item_in(link), nodes, node => node.items())
  }

  proof if row.links is :rows(_, rows) {
    prove every at in start..end {
      rows[at] is some(child)
        and identical(row.nodes()[at].children, child.nodes()[0..child.extent()])
    }

    prove every at in start..end {
      rows[at] is some(child) and child.is_balanced(0, child.extent(), row.height_at(start) - 1)
    }

    flat_map_same(rows[start..end], link => items_under(link), nodes, node => node.items())
  }

  match row.links {
    :items(_, items) => :items(items[start..end])
    :rows(_, rows) => :rows(rows[start..end])
  }
}

inline fn Route.put_piece_first(edit self, piece: Piece<M>) {
  from piece
  proved require @leaf.is_empty() and piece.is_balanced()
  claim @has_first(piece.items(), old self)

  match piece {
    :nothing => {}
    :item(item, _) => @stack.push(:item(item))
    :entries(row, start, end, _) => @stack.push(part_of(row, start, end))
    :chain(end, side) => @put_end_first(end, side)
    :middle(spine) => @put_spine_first(spine)
  }
}

fn Route.put_end_first(edit self, end: End<M>, side: Side) {
  from end
  proved require @leaf.is_empty() and end.is_balanced()
  claim @has_first(end.items(side), old self)

  match end {
    :empty => {}
    :run(run, _) => @put_first(run)
    :pushed(_, cell, _) => {
      if side == @side { @put_end_first(cell.inner, side) }
      @stack.push(:item(cell.item[0]))
      if side != @side { @put_end_first(cell.inner, side) }
    }
  }
}

inline fn Route.put_middle_first(edit self, middle: Middle<M>) {
  from middle
  proved require @leaf.is_empty() and is_balanced(middle, height_of(middle))
  claim @has_first(items_of(middle), old self)

  if middle is some(spine) { @put_spine_first(spine) }
}

fn Route.put_spine_first(edit self, spine: Frozen<Spine<M>>) {
  from spine
  proved require @leaf.is_empty() and is_balanced(spine, height_of(spine))
  claim @has_first(items_of(spine), old self)

  is_forward = @side is :front
  match spine.body {
    :level(level) => {
      if (if is_forward { level.back } else { level.front }) is some(run) { @put_first(run) }
      @put_middle_first(level.middle)
      if (if is_forward { level.front } else { level.back }) is some(run) { @put_first(run) }
    }
    :joint(left, leaf, right, _) => {
      if is_forward { @put_middle_first(right) } else { @put_middle_first(left) }
      @put_first(leaf)
      if is_forward { @put_middle_first(left) } else { @put_middle_first(right) }
    }
  }
}

fn Route.put_first(edit self, run: Run<M>) {
  from run
  proved require @leaf.is_empty() and run.is_balanced(run.height())
  claim @has_first(run.items(), old self)

  @stack.push(part_of(run.row.value, run.start, run.end))
}

// The items that are still to come, in the order that they will.
pub spec fn Walk.remaining(self) -> [M.Item] { @route.unvisited() }

pub spec fn BackWalk.remaining(self) -> [M.Item] { @route.unvisited().reversed() }

// The same items, in the tree's order.
internal spec fn Route.unvisited(self) -> [M.Item] {
  @side.added(held_items(@leaf), stacked_items(@stack, @side))
}

// Whether it's `earlier`, but with these items to visit first.
spec fn Route.has_first(self, items: [M.Item], earlier: Route<M>) -> Bool {
  @side == earlier.side
    and @leaf.is_empty()
    and identical(@unvisited(), @side.added(items, earlier.unvisited()))
}

spec fn stacked_items<M: Measure>(stack: [Part<M>], side: Side) -> [M.Item] {
  next = stack.last() else return []
  side.added(next.all_items(), stacked_items(stack[..stack.size - 1], side))
}

spec fn Part.all_items(self) -> [M.Item] {
  match self {
    :item(item) => [item]
    :items(items) => held_items(items)
    :rows(rows) => rows.flat_map(link => items_under(link))
  }
}

spec fn held_items<Item: Owned + Copy>(links: [Frozen<[Item; 1]>?]) -> [Item] {
  links.flat_map(link => item_in(link))
}

spec fn item_in<Item: Owned + Copy>(link: Frozen<[Item; 1]>?) -> [Item] {
  if link is some(item) { [item[0]] } else { [] }
}

spec fn items_under<M: Measure>(link: Frozen<Row<M>>?) -> [M.Item] {
  if link is some(row) { row.items(0, row.extent()) } else { [] }
}

// Whether it has entries, and there's no gap among them or below them.
spec fn Part.is_whole(self) -> Bool {
  match self {
    :item(_) => true
    :items(items) => items.size > 0 and has_no_gaps(items)
    :rows(rows) => rows.size > 0 and every link in rows {
      link is some(row) and row.is_balanced(0, row.extent(), row.height_at(0))
    }
  }
}

spec fn has_no_gaps<T: Exact>(links: [T?]) -> Bool {
  every link in links { link is not none }
}

// How many parts have to be opened to reach the item on this side.
spec fn Part.height(self, side: Side) -> Int {
  if self is :rows(rows) and side.end_of(rows) is some(some(row)) {
    row.height_at(0) + 2
  } else {
    1
  }
}
