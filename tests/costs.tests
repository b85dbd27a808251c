// Tests of the time bounds. These count the calls of the user's code, which unlike a clock gives
// the same answer on every machine. Every level that a call visits combines some summaries.

import fingertree { FingerTree, Measure }
import random
import ./helpers { size_with_levels, width }
import ./shapes { Side, grown, popped, pushed }

type Call = identity | of | combine | asked

data Calls { identity: Int = 0, of: Int = 0, combine: Int = 0, asked: Int = 0 }

port Meter {
  tick(call: Call)

  // The calls since the last reading.
  reading() -> Calls
}

type Tally { calls: Calls = Calls {} }

Tally is Meter {
  fn tick(edit self, call: Call) {
    match call {
      :identity => @calls.identity += 1
      :of => @calls.of += 1
      :combine => @calls.combine += 1
      :asked => @calls.asked += 1
    }
  }

  fn reading(edit self) -> Calls { replace(edit @calls, Calls {}) }
}

with Meter = Tally {}

fn counted(call: Call, size: Int) -> Int {
  Meter.tick(call)
  size
}

data Metered {}

const metered = Metered {}

Metered is Measure {
  Item = u8
  Summary = Int

  fn identity(self) -> Int { counted(:identity, 0) }
  fn of(self, _item: u8) -> Int { counted(:of, 1) }
  fn combine(self, left: Int, right: Int) -> Int { counted(:combine, left + right) }
}

type Tree = FingerTree<Metered>

fn calls_in(work: fn()) -> Calls {
  _ = Meter.reading()
  work()
  Meter.reading()
}

// The most calls of any one kind, so a bound on this holds for each.
fn cost_of(work: fn()) -> Int {
  calls = calls_in(work)
  max(max(calls.identity, calls.of), max(calls.combine, calls.asked))
}

fn split_at(take tree: Tree, at: Int) -> (Tree, Tree) {
  tree.split(metered, size => counted(:asked, size) > at)
}

// A test that names this place.
fn is_past(size: Int, at: Int) -> Bool { counted(:asked, size) > at }

fn zeros(size: Int, side: Side) -> Tree { grown(List.filled(size, u8(0)), side, metered) }

// One more than log2 of the tree's size.
fn log_size(tree: Tree) -> Int { tree.summary(metered).to_radix(2).size }

test "filling and draining take constant time for each item" {
  size = each(100, 30_000)
  (entry, exit) = (each(Side.all), each(Side.all))
  var tree = Tree()
  expect cost_of(() => tree = zeros(size, entry)) <= 3 * size
  expect cost_of(() => for _ in 0..size { tree = popped(tree, exit, metered) }) <= 10 * size
}

// Pushes at one end leave every level full at this size: a leaf at the far end, and at the near end
// a leaf, a row of leaves and a row of those. The next push goes all the way down, and combines at
// least once for each of the two full middles, as well as for its leaf and its item.
const all_full = size_with_levels(3) - 1

test "pushing and popping in turn doesn't repeat the worst push" {
  side = each(Side.all)
  var tree = zeros(all_full, side)
  expect 4 <= cost_of(() => tree = pushed(tree, 0, side, metered)) <= 3 * log_size(tree)
  expect cost_of(
    () => for _ in 0..1000 { tree = pushed(popped(tree, side, metered), 0, side, metered) }
  ) <= 8 * 1000
}

test "no push or pop takes more than logarithmic time" {
  (entry, exit) = (each(Side.all), each(Side.all))
  var tree = zeros(1, entry)
  for _ in 0..6000 {
    expect cost_of(() => tree = pushed(tree, 0, entry, metered)) <= 3 * log_size(tree)
  }

  for _ in 0..6000 {
    expect cost_of(() => tree = popped(tree, exit, metered)) <= 8 * log_size(tree)
  }
}

// Sharing lets a small test reach 2^60 items, where anything much worse than logarithmic would
// show.
test "concatenation and splitting take logarithmic time" (seed: u64) {
  var rng = random.new(seed)
  var tree = zeros(7, :back)
  while log_size(tree) <= 60 {
    at = rng.below(tree.summary(metered) + 1)
    var halves = (Tree(), Tree())
    expect cost_of(() => halves = split_at(tree, at)) <= 30 * log_size(tree)
    expect halves.0.summary(metered) == at

    part = if rng.below(2) == 0 { halves.0 } else { halves.1 }
    expect cost_of(() => tree = tree.concat(part, metered)) <= 20 * log_size(tree)
    expect cost_of(() => tree = part.concat(tree, metered)) <= 20 * log_size(tree)
  }
}

fn with_item_replaced(take tree: Tree, at: Int) -> Tree {
  (left, right) = split_at(tree, at)
  pushed(left, 0, :back, metered).concat(popped(right, :front, metered), metered)
}

// It may still cut and repack two leaves, each of which takes about three calls for each item.
test "a second edit in the same place doesn't visit the levels below" {
  var tree = zeros(40, :back)
  for _ in 0..each(5, 50) { tree = tree.concat(tree, metered) }
  at = tree.summary(metered) / 3 + each(0..30)
  tree = with_item_replaced(tree, at)
  expect cost_of(() => tree = with_item_replaced(tree, at)) <= 6 * width
}

fn replaced_at(take tree: Tree, at: Int) -> Tree {
  (tree.replace(0, metered, size => is_past(size, at)) else panic("it has that many")).1
}

test "replacing again and again in one place soon stops visiting the levels below" {
  var tree = zeros(40, :back)
  for _ in 0..50 { tree = tree.concat(tree, metered) }
  for at in [tree.summary(metered) / 3, tree.summary(metered) / 7] {
    for _ in 0..40 { tree = replaced_at(tree, at) }
    for _ in 0..300 {
      expect cost_of(() => tree = replaced_at(tree, at)) <= 3 * width
    }
  }
}

test "replacements that come in bursts only visit the levels below once for each burst" {
  var rng = random.new(1), tree = zeros(40, :back)
  for _ in 0..50 { tree = tree.concat(tree, metered) }

  // A concatenation's joint doesn't follow the edits until some have stayed in one place.
  for _ in 0..40 { tree = replaced_at(tree, 1 << 40) }
  for _ in 0..40 {
    at = rng.below(tree.summary(metered))
    tree = replaced_at(tree, at)
    for _ in 0..3 {
      expect cost_of(() => tree = replaced_at(tree, at)) <= 3 * width
    }
  }
}

test "find and replace make fewer calls than doing them by hand" {
  var rng = random.new(1), called = zeros(all_full, :back), by_hand = called
  places = List.filled_by(500, _ => rng.below(all_full))
  finds = cost_of(() => for at in places { _ = called.find(metered, size => is_past(size, at)) })
  expect 2 * finds < cost_of(() => for at in places { _ = split_at(by_hand, at) })

  replacements = cost_of(() => for at in places { called = replaced_at(called, at) })
  expect replacements
    < cost_of(() => for at in places { by_hand = with_item_replaced(by_hand, at) })
}

test "an item is measured once, when it's added, and never again" {
  (size, entry, exit) = (each(1, 5, 40, 2000), each(Side.all), each(Side.all))
  var tree = Tree()
  expect calls_in(() => tree = Tree.of(List.filled(size, u8(0)), metered)).of == size
  expect calls_in(() => tree = zeros(size, entry)).of == size

  later = calls_in(() => {
    for at in 0..=size by 1 + size / 100 {
      _ = split_at(copy tree, size - at)
      (left, right) = split_at(tree, at)
      tree = right.concat(left, metered)
    }

    for _ in 0..size { tree = popped(tree, exit, metered) }
  })

  expect later.of == 0
}

test "reading the items makes no call of the measure, and a summary makes at most three" {
  tree = zeros(each(0, 1, 40, 2000), each(Side.all))
  expect calls_in(() => _ = (tree.first(), tree.last(), tree.is_empty(), tree.to_list()))
    == Calls {}
  expect calls_in(() => _ = tree.iter_back().count()) == Calls {}
  calls = calls_in(() => _ = tree.summary(metered))
  expect calls.of == 0 and calls.identity + calls.combine <= 3
}

// A split asks about no items and about all of them. At the top and at each level below, it then
// asks about two of the three parts, and all but one of a row's entries.
test "a split asks its test about one row at each level" {
  below = each(1..=2)
  size = size_with_levels(below + 1) - 1
  tree = zeros(size, each(Side.all))
  for at in 0..=size by 1 + size / 1100 {
    expect calls_in(() => _ = split_at(copy tree, at)).asked <= 2 + (below + 1) * (width + 1)
  }
}

// The dearest of enough pushes, and of enough pops, to get past either end into the middle.
fn dearest_step(tree: Tree) -> Int {
  var dearest = 0
  for side in Side.all {
    var longer = tree, shorter = tree
    for _ in 0..=2 * width {
      dearest = max(dearest, cost_of(() => longer = pushed(longer, 0, side, metered)))
      if shorter.is_empty() { continue }
      dearest = max(dearest, cost_of(() => shorter = popped(shorter, side, metered)))
    }
  }

  dearest
}

// A cut leaves levels without a digit, and a concatenation leaves a joint. A later call pays.
test "a push or a pop takes logarithmic time after a split or a concatenation" {
  var rng = random.new(each(1..=8))
  var tree = zeros(7, :back)
  while log_size(tree) <= 60 {
    (left, right) = split_at(copy tree, rng.below(tree.summary(metered) + 1))
    rejoined = left.concat(right, metered)
    tree = right.concat(tree, metered).concat(left, metered)
    for made in [left, right, rejoined, tree] { expect dearest_step(made) <= 8 * log_size(made) }
  }
}

test "a long series of concatenations and edits doesn't pile up work for a later call" {
  (piece, side) = (zeros(each(10, 60, 900), :back), each(Side.all))
  is_edited = each(false, true)
  var tree = piece
  for round in 1..=1000 {
    tree = if side is :front { piece.concat(tree, metered) } else { tree.concat(piece, metered) }
    if is_edited {
      tree = with_item_replaced(tree, round * 7919 % tree.summary(metered))
    }

    if round % 50 != 0 { continue }

    expect dearest_step(tree) <= 8 * log_size(tree)
    expect cost_of(() => _ = split_at(copy tree, tree.summary(metered) / 2)) <= 30 * log_size(tree)
  }
}

test "each call at a place takes logarithmic time, and measures only a new item" {
  var rng = random.new(each(1..=8))
  var tree = zeros(7, :back)
  while log_size(tree) <= 60 {
    (left, right) = split_at(copy tree, rng.below(tree.summary(metered) + 1))
    tree = right.concat(tree, metered).concat(left, metered)
    for made in [left, right, tree] { expect_cheap_at(made, rng.below(made.summary(metered) + 1)) }
  }
}

fn expect_costs(new_items: Int, limit: Int, work: fn()) {
  calls = calls_in(work)
  expect calls.of == new_items and max(calls.identity, max(calls.combine, calls.asked)) <= limit
}

fn expect_cheap_at(tree: Tree, at: Int) {
  steps = log_size(tree)
  expect_costs(0, 8 * steps, () => _ = tree.find(metered, size => is_past(size, at)))
  expect_costs(0, 8 * steps, () => _ = tree.find_from_back(metered, size => is_past(size, at)))
  expect_costs(0, 8 * steps, () => _ = tree.iter_from(metered, size => is_past(size, at)).next())
  expect_costs(
    0,
    8 * steps,
    () => _ = tree.iter_back_from(metered, size => is_past(size, at)).next(),
  )
  for length in [1, at] {
    expect_costs(
      0,
      30 * steps,
      () => _ = tree.summary_between(
        metered,
        size => is_past(size, at / 2),
        size => is_past(size, at / 2 + length),
      ),
    )
  }

  is_there = at < tree.summary(metered)
  expect_costs(
    Int(is_there),
    40 * steps,
    () => _ = tree.replace(0, metered, size => is_past(size, at)),
  )
  expect_costs(1, 40 * steps, () => _ = tree.insert(0, metered, size => is_past(size, at)))
  expect_costs(0, 40 * steps, () => _ = tree.remove(metered, size => is_past(size, at)))
}
