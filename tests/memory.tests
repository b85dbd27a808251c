// Tests that a tree lets go of what has been popped, cut off or removed.

import random
import ../ends { End }
import ../levels { Middle }
import ../rows { Row }
import ./helpers { ByCount, Numbers, by_count, numbers_below, width }

// How many items a tree keeps alive, whether or not they're still in it. One that it can reach in
// two ways counts twice.
fn kept_by(tree: Numbers) -> Int {
  kept_by_end(tree.top.front) + kept_by_middle(tree.top.middle) + kept_by_end(tree.top.back)
}

fn kept_by_end(end: End<ByCount<Int>>) -> Int {
  match end {
    :empty => 0
    :run(run, _) => kept_by_row(run.row.value)
    :pushed(_, cell, _) => 1 + kept_by_end(cell.inner)
  }
}

fn kept_by_middle(middle: Middle<ByCount<Int>>) -> Int {
  spine = middle else return 0
  match spine.body {
    :level(level) => {
      runs = [level.front, level.back].filter_map(digit => digit)
      runs.sum(run => kept_by_row(run.row.value)) + kept_by_middle(level.middle)
    }
    :joint(left, leaf, right, _) =>
      kept_by_middle(left) + kept_by_row(leaf.row.value) + kept_by_middle(right)
  }
}

fn kept_by_row(row: Row<ByCount<Int>>) -> Int {
  match row.links {
    :items(_, items) => items.count(link => link is not none)
    :rows(_, rows) =>
      rows.sum(link => if link is some(child) { kept_by_row(child.value) } else { 0 })
  }
}

test "a queue's middle lets go of what has been popped" {
  var queue = numbers_below(3000)
  for round in 0..10_000 {
    queue = (try queue.push_back(0, by_count).pop_front(by_count)).1
    if round % 100 == 0 { expect kept_by_middle(queue.top.middle) < 3000 }
  }
}

test "a small half doesn't keep the rest of a large tree alive" {
  tree = numbers_below(20_000)
  for size in 1..20_000 by 199 {
    (left, _) = (copy tree).split(by_count, count => count > size)
    (_, right) = (copy tree).split(by_count, count => count > 20_000 - size)
    expect kept_by_middle(left.top.middle) <= 5 * size + width * width
    expect kept_by_middle(right.top.middle) <= 5 * size + width * width
  }
}

type Spot = front | second | near_front | middle | near_back | back | anywhere

fn Spot.in_tree_of(self, size: Int, edit rng: random.Rng) -> Int {
  match self {
    :front => 0
    :second => min(1, size - 1)
    :near_front => min(100, size - 1)
    :middle => size / 2
    :near_back => max(size - 100, 0)
    :back => size - 1
    :anywhere => rng.below(size)
  }
}

// Removes items until this many are left, and checks what's kept each time a fifth have gone.
fn shrink(edit tree: Numbers, goal: Int, place_in: fn(Int) -> Int) {
  var next_check = tree.summary(by_count)
  for size in reverse goal + 1..=tree.summary(by_count) {
    if size == next_check {
      expect kept_by(tree) <= 5 * size + width * width
      next_check = size * 4 / 5
    }

    at = place_in(size)
    (_, rest) = replace(edit tree, Numbers()).remove(by_count, count => count > at)
      else panic("it has that many")
    tree = rest
  }
}

test "a tree lets go of what has been removed, wherever that was" {
  var rng = random.new(1), tree = numbers_below(25_000)
  spot = each(Spot.all)
  shrink(edit tree, 0, size => spot.in_tree_of(size, edit rng))
}

// The first removals cut a row of tall subtrees, while there's still a level below it. The rest
// drain that level from the other end, and never cut anything.
test "so does one that has lost one end to cuts, and then the other to pops" {
  cut = 2 * width.pow(3) + each(1, 7) * width.pow(2) + 100
  var tree = numbers_below(cut + width.pow(3) - 200)
  shrink(edit tree, cut, _ => cut)
  shrink(edit tree, 0, _ => 0)
}

test "a million items can be removed from between two, which then keep only their own leaves" {
  set_time_limit(120s)
  million = numbers_below(1_000_000)
  var tree = million
  for expected in 1..=999_998 {
    (item, rest) = try tree.remove(by_count, count => count > 1)
    expect item == expected
    tree = rest
  }

  expect tree.to_list() == [0, 999_999] and kept_by(tree) <= 2 * width
  expect million.to_list() == List.filled_by(1_000_000, n => n)
}
