import random
import ./rows { Row, min_width }
import ./tests/helpers { ByCount, by_count, numbers_below }

// How many items a row keeps alive, whether or not they're in the run that leads to it.
fn held_by_row(row: Row<ByCount<Int>>) -> Int {
  match row.links {
    :items(_, items) => items.count(link => link is not none)
    :rows(_, rows) =>
      rows.sum(link => if link is some(child) { held_by_row(child.value) } else { 0 })
  }
}

fn held_by(take middle: Middle<ByCount<Int>>) -> Int {
  if middle is none { return 0 }
  level = Level.of(middle, by_count)
  ends = [level.front, level.back].filter_map(end => end)
  ends.sum(run => held_by_row(run.row.value)) + held_by(level.middle)
}

test "a queue's middle lets go of what has been popped" {
  var queue = numbers_below(3000)
  for round in 0..10_000 {
    queue = (try queue.push_back(0, by_count).pop_front(by_count)).1
    if round % 100 == 0 { expect held_by(copy queue.top.middle) < 3000 }
  }
}

test "a small half doesn't keep the rest of a large tree alive" {
  tree = numbers_below(20_000)
  for size in 1..20_000 by 199 {
    (left, _) = (copy tree).split(by_count, count => count > size)
    (_, right) = (copy tree).split(by_count, count => count > 20_000 - size)
    expect held_by(left.top.middle) <= 5 * size + width * width
    expect held_by(right.top.middle) <= 5 * size + width * width
  }
}

fn depth(take middle: Middle<ByCount<Int>>) -> Int {
  if middle is none { 0 } else { depth(Level.of(middle, by_count).middle) + 1 }
}

// Sharing lets this reach 2^55 items.
test "however a tree was built, its depth is logarithmic" (seed: u64) {
  var rng = random.new(seed)
  var tree = numbers_below(3)
  while tree.summary(by_count) < 1 << 55 {
    at = rng.below(tree.summary(by_count))
    (left, right) = (copy tree).split(by_count, count => count > at)
    tree = right.concat(tree, by_count).concat(left, by_count)
    for part in [left, right, tree] {
      expect part.is_empty() or part.summary(by_count) >= min_width.pow(depth(copy part.top.middle))
    }
  }
}
