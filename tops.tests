// Tests that a tree lets go of what has been removed from it.

import random
import ./rows { Row }
import ./tests/helpers { ByCount, Numbers, by_count, numbers_below }

// The items that a tree keeps alive, whether or not they're still in it.
type Kept { items: Set<Int> = Set() }

fn Kept.add_row(edit self, row: Row<ByCount<Int>>) {
  match row.links {
    :items(_, items) => for link in items {
      if link is some(item) { @items.add(item[0]) }
    }
    :rows(_, rows) => for link in rows {
      if link is some(child) { @add_row(child.value) }
    }
  }
}

fn Kept.add_end(edit self, end: End<ByCount<Int>>) {
  match end {
    :empty => {}
    :run(run, _) => @add_row(run.row.value)
    :pushed(_, cell, _) => {
      @items.add(cell.item[0])
      @add_end(cell.inner)
    }
  }
}

fn Kept.add_middle(edit self, middle: Middle<ByCount<Int>>) {
  spine = middle else return
  match spine.body {
    :level(level) => {
      if level.front is some(run) { @add_row(run.row.value) }
      @add_middle(level.middle)
      if level.back is some(run) { @add_row(run.row.value) }
    }
    :joint(left, leaf, right, _) => {
      @add_middle(left)
      @add_row(leaf.row.value)
      @add_middle(right)
    }
  }
}

fn kept_by(tree: Numbers) -> Int {
  var kept = Kept {}
  kept.add_end(tree.top.front)
  kept.add_middle(tree.top.middle)
  kept.add_end(tree.top.back)
  kept.items.size
}

type Spot = front | second | near_front | middle | near_back | back | anywhere

fn Spot.in_tree_of(self, size: Int, edit rng: random.Rng) -> Int {
  match self {
    :front => 0
    :second => min(1, size - 1)
    :near_front => min(100, size - 1)
    :middle => size / 2
    :near_back => max(size - 100, 0)
    :back => size - 1
    :anywhere => rng.below(size)
  }
}

// Removes items until this many are left, and checks what's kept each time a fifth have gone.
fn shrink(edit tree: Numbers, goal: Int, place_in: fn(Int) -> Int) {
  var next_check = tree.summary(by_count)
  for size in reverse goal + 1..=tree.summary(by_count) {
    if size == next_check {
      expect kept_by(tree) <= 5 * size + width * width
      next_check = size * 4 / 5
    }

    at = place_in(size)
    (_, rest) = replace(edit tree, Numbers()).remove(by_count, count => count > at)
      else panic("it has that many")
    tree = rest
  }
}

test "a tree lets go of what has been removed, wherever that was" {
  var rng = random.new(1), tree = numbers_below(25_000)
  spot = each(Spot.all)
  shrink(edit tree, 0, size => spot.in_tree_of(size, edit rng))
}

// The first removals cut a row of tall subtrees, while there's still a level below it. The rest
// drain that level from the other end, and never cut anything.
test "so does one that has lost one end to cuts, and then the other to pops" {
  cut = 2 * width.pow(3) + each(1, 7) * width.pow(2) + 100
  var tree = numbers_below(cut + width.pow(3) - 200)
  shrink(edit tree, cut, _ => cut)
  shrink(edit tree, 0, _ => 0)
}

test "a million items can be removed from between two, which then keep only their own leaves" {
  set_time_limit(120s)
  million = numbers_below(1_000_000)
  var tree = million
  for expected in 1..=999_998 {
    (item, rest) = try tree.remove(by_count, count => count > 1)
    expect item == expected
    tree = rest
  }

  expect tree.to_list() == [0, 999_999] and kept_by(tree) <= 2 * width
  expect million.to_list() == List.filled_by(1_000_000, n => n)
}
