// Tests of the time bounds. Every level that a call visits combines some summaries, so these count
// the calls of `combine`, which unlike a clock gives the same answer on every machine.

import fingertree { FingerTree, Measure }
import random

port Meter {
  tick()
  reading() -> Int
}

type Tally { ticks: Int = 0 }

Tally is Meter {
  fn tick(edit self) { @ticks += 1 }
  fn reading(self) -> Int { @ticks }
}

with Meter = Tally {}

data Metered {}

const metered = Metered {}

Metered is Measure {
  Item = u8
  Summary = Int

  fn identity(self) -> Int { 0 }
  fn of(self, _item: u8) -> Int { 1 }
  fn combine(self, left: Int, right: Int) -> Int {
    Meter.tick()
    left + right
  }
}

type Tree = FingerTree<Metered>
type End = front | back

fn cost_of(work: fn()) -> Int {
  before = Meter.reading()
  work()
  Meter.reading() - before
}

fn pushed(take tree: Tree, end: End) -> Tree {
  if end is :front { tree.push_front(0, metered) } else { tree.push_back(0, metered) }
}

fn popped(take tree: Tree, end: End) -> Tree {
  removal = if end is :front { tree.pop_front(metered) } else { tree.pop_back(metered) }
  (removal else panic("the test popped an empty tree")).1
}

fn grown(size: Int, end: End) -> Tree {
  var tree = Tree()
  for _ in 0..size { tree = pushed(tree, end) }
  tree
}

// One more than log2 of the tree's size.
fn levels(tree: Tree) -> Int { tree.summary(metered).to_radix(2).size }

test "filling and draining take constant time for each item" {
  size = each(100, 30_000)
  (entry, exit) = (each(End.all), each(End.all))
  var tree = Tree()
  expect cost_of(() => tree = grown(size, entry)) <= 3 * size
  expect cost_of(() => for _ in 0..size { tree = popped(tree, exit) }) <= 10 * size
}

// Pushes at one end leave every level full at this size: a leaf at the far end, and at the near end
// a leaf, a row of leaves and a row of those. The next push goes all the way down, and combines at
// least once for each of the two full middles, as well as for its leaf and its item.
const all_full = 2 * 27 + 27 * 27 + 27 * 27 * 27

test "pushing and popping in turn doesn't repeat the worst push" {
  end = each(End.all)
  var tree = grown(all_full, end)
  expect 4 <= cost_of(() => tree = pushed(tree, end)) <= 3 * levels(tree)
  expect cost_of(() => for _ in 0..1000 { tree = pushed(popped(tree, end), end) }) <= 8 * 1000
}

test "no push or pop takes more than logarithmic time" {
  (entry, exit) = (each(End.all), each(End.all))
  var tree = grown(1, entry)
  for _ in 0..6000 {
    expect cost_of(() => tree = pushed(tree, entry)) <= 3 * levels(tree)
  }

  for _ in 0..6000 {
    expect cost_of(() => tree = popped(tree, exit)) <= 8 * levels(tree)
  }
}

// Sharing lets a small test reach 2^60 items, where anything much worse than logarithmic would
// show.
test "concatenation and splitting take logarithmic time" (seed: u64) {
  var rng = random.new(seed)
  var tree = grown(7, :back)
  while levels(tree) <= 60 {
    at = rng.below(tree.summary(metered) + 1)
    var halves = (Tree(), Tree())
    expect cost_of(() => halves = tree.split(metered, size => size > at)) <= 30 * levels(tree)
    expect halves.0.summary(metered) == at

    part = if rng.below(2) == 0 { halves.0 } else { halves.1 }
    expect cost_of(() => tree = tree.concat(part, metered)) <= 20 * levels(tree)
    expect cost_of(() => tree = part.concat(tree, metered)) <= 20 * levels(tree)
  }
}

fn with_item_replaced(take tree: Tree, at: Int) -> Tree {
  (left, right) = tree.split(metered, size => size > at)
  pushed(left, :back).concat(popped(right, :front), metered)
}

// It may still cut and repack two leaves, each of which takes about three calls for each item.
test "a second edit in the same place doesn't visit the levels below" {
  var tree = grown(40, :back)
  for _ in 0..each(5, 50) { tree = tree.concat(tree, metered) }
  at = tree.summary(metered) / 3 + each(0..30)
  tree = with_item_replaced(tree, at)
  expect cost_of(() => tree = with_item_replaced(tree, at)) <= 6 * 27
}
