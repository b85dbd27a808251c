// Takes a million items through every operation, in a real build, with a measure that isn't
// commutative.

import fingertree { FingerTree, Measure }
import random

// `drops` counts the items that are smaller than the one before. With no items, the rest are 0.
data Digest { count: Size, first: u64, last: u64, drops: Size }
data ByOrder {}

ByOrder is Measure {
  Item = u64
  Summary = Digest

  fn identity(self) -> Digest { Digest { count: 0, first: 0, last: 0, drops: 0 } }
  fn of(self, item: u64) -> Digest { Digest { count: 1, first: item, last: item, drops: 0 } }
  fn combine(self, left: Digest, right: Digest) -> Digest {
    if left.count == 0 { return right }
    if right.count == 0 { return left }
    drops = left.drops + Int(right.first < left.last) + right.drops
    Digest { count: left.count + right.count, first: left.first, last: right.last, drops }
  }
}

const size = 1_000_000
const by_order = ByOrder {}

fn check(holds: Bool, what: Str) {
  if not holds { panic("wrong: {what}") }
}

fn digest_of(items: [u64]) -> Digest {
  var drops = 0
  for i in 1..items.size { drops += Int(items[i] < items[i - 1]) }
  Digest { count: items.size, first: items[0], last: items[items.size - 1], drops }
}

fn main() {
  var rng = random.new(1)
  items = List.filled_by(size, _ => u64(rng.below(1 << 40)))
  original = FingerTree.of(items, by_order)

  // Swapping the halves of a split rotates the sequence.
  var tree = original, turned = 0
  for _ in 0..100_000 {
    at = rng.below(size)
    (left, right) = tree.split(by_order, digest => digest.count > at)
    tree = right.concat(left, by_order)
    turned = (turned + at) % size
  }

  rotated = items[turned..] + items[..turned]
  check(tree.to_list() == rotated, "the items after rotating")
  check(tree.summary(by_order) == digest_of(rotated), "the summary after rotating")

  // Moving each item from one front to another reverses it.
  var mirror = FingerTree<ByOrder>()
  while tree.pop_front(by_order) is some((item, rest)) {
    (tree, mirror) = (rest, mirror.push_front(item, by_order))
  }

  check(mirror.summary(by_order) == digest_of(rotated.reversed()), "the summary after reversing")
  for expected in rotated {
    (item, rest) = mirror.pop_back(by_order) else panic("the tree ran out early")
    check(item == expected, "an item from the back")
    mirror = rest
  }

  check(mirror.is_empty(), "the tree after draining")
  check(original.to_list() == items, "the first version's items")
  check(original.summary(by_order) == digest_of(items), "the first version's summary")
}
