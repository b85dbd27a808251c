// Compares the tree with the plainest version of it, which is a list that's searched from the
// start. The histories are long enough to fill, drain and cut several levels of wide nodes.

import fingertree { FingerTree, Measure }
import random

// `hash` depends on the items' order, and `scale` is what it's multiplied by to make room for them.
data Digest { count: Int, highest: u16, hash: u64, scale: u64 }
data ByDigest {}

const by_digest = ByDigest {}

ByDigest is Measure {
  Item = u16
  Summary = Digest

  fn identity(self) -> Digest { Digest { count: 0, highest: 0, hash: 0, scale: 1 } }
  fn of(self, item: u16) -> Digest { Digest { count: 1, highest: item, hash: item, scale: 31 } }
  fn combine(self, left: Digest, right: Digest) -> Digest {
    Digest {
      count: left.count + right.count,
      highest: max(left.highest, right.highest),
      hash: left.hash *% right.scale +% right.hash,
      scale: left.scale *% right.scale,
    }
  }
}

// How many items come before the one that turns the test true, and their summary.
fn plain_search(items: [u16], test: fn(Digest) -> Bool) -> (Int, Digest) {
  var before = by_digest.identity()
  if test(before) { return (0, before) }
  for at, item in items {
    after = by_digest.combine(before, by_digest.of(item))
    if test(after) { return (at, before) }
    before = after
  }

  (items.size, before)
}

// Tries the last item, then the last two, and so on.
fn plain_search_from_back(items: [u16], test: fn(Digest) -> Bool) -> (u16, Digest)? {
  var after = by_digest.identity()
  for item in reverse items {
    longer = by_digest.combine(by_digest.of(item), after)
    if test(longer) { return (item, after) }
    after = longer
  }

  none
}

// A tree and a list that have had the same things done to them.
data Pair { tree: FingerTree<ByDigest>, items: List<u16> }

fn any_pair(size: Int, edit rng: random.Rng) -> Pair {
  items = List.filled_by(size, _ => u16(rng.below(65_536)))
  Pair { tree: FingerTree.of(items, by_digest), items }
}

fn Pair.expect_same_ends(self) {
  expect @tree.first() == @items.first() and @tree.last() == @items.last()
  expect @tree.is_empty() == @items.is_empty() and @tree.summary(by_digest).count == @items.size
}

fn Pair.expect_same(self) {
  @expect_same_ends()
  expect @tree.to_list() == @items and @tree.iter_back().map(item => copy item) == @items.reversed()
  expect @tree.summary(by_digest) == plain_search(@items, _ => false).1
}

fn Pair.push(edit self, at_front: Bool, item: u16) {
  @tree = if at_front {
    @tree.push_front(item, by_digest)
  } else {
    @tree.push_back(item, by_digest)
  }

  @items.insert(if at_front { 0 } else { @items.size }, item)
  @expect_same_ends()
}

fn Pair.pop(edit self, at_front: Bool) {
  popped = if at_front { @tree.pop_front(by_digest) } else { @tree.pop_back(by_digest) }
  expect (popped is none) == @items.is_empty()
  (item, rest) = popped else return
  expect item == @items.remove(if at_front { 0 } else { @items.size - 1 })
  @tree = rest
  @expect_same_ends()
}

// Keeps the left half, and returns the right.
fn Pair.split_off(edit self, test: fn(Digest) -> Bool) -> Pair {
  (at, before) = plain_search(@items, test)
  (left, right) = @tree.split(by_digest, test)
  expect left.summary(by_digest) == before
  @tree = left
  rest = Pair { tree: right, items: @items.split_off(at) }
  @expect_same_ends()
  rest.expect_same_ends()
  rest
}

fn Pair.append(edit self, take other: Pair) {
  @tree = @tree.concat(other.tree, by_digest)
  @items.append(other.items)
  @expect_same_ends()
}

fn Pair.expect_same_at(self, test: fn(Digest) -> Bool) {
  (at, before) = plain_search(@items, test)
  found = @tree.find(by_digest, test)
  expect found?.0 == @items.get(at) and (found?.1 else before) == before

  inside = @items[at..min(at + 1 + at % 1000, @items.size)]
  expect @tree.summary_between(by_digest, test, digest => digest.count > at + inside.size)
    == plain_search(inside, _ => false).1

  var forward = @tree.iter_from(by_digest, test), backward = @tree.iter_back_from(by_digest, test)
  for step in 0..60 {
    expect forward.next() == @items.get(at + step) and backward.next() == @items.get(at - 1 - step)
  }
}

fn Pair.expect_same_from_back(self, test: fn(Digest) -> Bool) {
  (found, expected) = (@tree.find_from_back(by_digest, test), plain_search_from_back(@items, test))
  expect found?.0 == expected?.0 and found?.1 == expected?.1
}

type Edit = replace | remove | insert

fn Pair.edit_at(edit self, change: Edit, item: u16, test: fn(Digest) -> Bool) {
  (at, _) = plain_search(@items, test)
  match change {
    :replace => {
      swapped = @tree.replace(item, by_digest, test)
      expect swapped?.0 == @items.get(at)
      @tree = (swapped else return).1
      @items[at] = item
    }
    :remove => {
      removal = @tree.remove(by_digest, test)
      expect removal?.0 == @items.get(at)
      @tree = (removal else return).1
      @items.remove(at)
    }
    :insert => {
      @tree = @tree.insert(item, by_digest, test)
      @items.insert(at, item)
    }
  }

  @expect_same_ends()
}

// A number up to `limit`, which is as likely to have few digits as many.
fn any_amount(limit: Int, edit rng: random.Rng) -> Int { rng.below((limit >> rng.below(12)) + 1) }

fn any_place(size: Int, edit rng: random.Rng) -> Int {
  distance = any_amount(size, edit rng)
  if rng.below(2) == 0 { distance } else { size - distance }
}

fn Pair.take_any_step(edit self, edit rng: random.Rng) {
  at_front = rng.below(2) == 0
  at = any_place(@items.size, edit rng)
  @expect_same_at(digest => digest.count > at)
  @expect_same_from_back(digest => digest.count > at)
  @expect_same_from_back(digest => digest.highest >= @tree.summary(by_digest).highest)
  match rng.below(7) {
    0 => for _ in 0..any_amount(700, edit rng) { @push(at_front, u16(rng.below(65_536))) }
    1 => for _ in 0..any_amount(700, edit rng) { @pop(at_front) }
    2 => {
      var right = @split_off(digest => digest.count > at)
      if at_front { swap(edit self, edit right) }
      @append(right)
    }
    3 => {
      right = @split_off(digest => digest.count > at)
      @append(any_pair(any_amount(3000, edit rng), edit rng))
      @append(right)
    }
    4 => {
      var removed = @split_off(digest => digest.count > at)
      count = any_amount(removed.items.size, edit rng)
      @append(removed.split_off(digest => digest.count > count))
      removed.expect_same()
    }
    5 => for _ in 0..any_amount(60, edit rng) {
      (change, nearby) = (Edit.all[rng.below(Edit.all.size)], at + any_amount(100, edit rng))
      @edit_at(change, u16(rng.below(65_536)), digest => digest.count > nearby)
    }
    else => {
      // A scheduler's step, which is an editor's too if the item is replaced.
      highest = @tree.summary(by_digest).highest
      var right = @split_off(digest => digest.highest >= highest)
      right.pop(true)
      if at_front { @push(false, u16(rng.below(65_536))) }
      @append(right)
    }
  }
}

test "a long history gives a plain list's answers, and leaves kept versions alone" (seed: u64) {
  var rng = random.new(seed)
  var pair = any_pair(any_amount(20_000, edit rng), edit rng), kept = List<Pair>()
  for _ in 0..40 {
    if rng.below(8) == 0 { kept.push(pair) }
    pair.take_any_step(edit rng)
  }

  for version in kept + [pair] { version.expect_same() }
}

test "taking out the highest item until none is left gives a plain list's answers" {
  var rng = random.new(1)
  var pair = any_pair(1200, edit rng)
  while not pair.items.is_empty() {
    highest = pair.tree.summary(by_digest).highest
    var right = pair.split_off(digest => digest.highest >= highest)
    right.pop(true)
    pair.append(right)
  }
}

test "a window has a plain list's summary as it slides either way" {
  var rng = random.new(1)
  var pair = any_pair(each(0, 1, 17, 40, 700), edit rng)
  at_front = each(true, false)
  for _ in 0..800 {
    pair.push(at_front, u16(rng.below(65_536)))
    pair.pop(not at_front)
    expect pair.tree.summary(by_digest) == plain_search(pair.items, _ => false).1
  }
}
