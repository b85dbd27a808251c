// Takes a million items through every operation, in a real build, with a measure that isn't
// commutative.

import fingertree { FingerTree, Measure }
import random

// `drops` counts the items that are smaller than the one before. With no items, the rest are 0.
data Digest { count: Size, first: u64, last: u64, drops: Size }
data ByOrder {}

ByOrder is Measure {
  Item = u64
  Summary = Digest

  fn identity(self) -> Digest { Digest { count: 0, first: 0, last: 0, drops: 0 } }
  fn of(self, item: u64) -> Digest { Digest { count: 1, first: item, last: item, drops: 0 } }
  fn combine(self, left: Digest, right: Digest) -> Digest {
    if left.count == 0 { return right }
    if right.count == 0 { return left }
    drops = left.drops + Int(right.first < left.last) + right.drops
    Digest { count: left.count + right.count, first: left.first, last: right.last, drops }
  }
}

const size = 1_000_000
const by_order = ByOrder {}

fn check(holds: Bool, what: Str) {
  if not holds { panic("wrong: {what}") }
}

fn digest_of(items: [u64]) -> Digest {
  var drops = 0
  for i in 1..items.size { drops += Int(items[i] < items[i - 1]) }
  Digest { count: items.size, first: items[0], last: items[items.size - 1], drops }
}

// Edits at random places, some of them near the last. Each removal is undone by an insertion, so
// that the plain list never has to move its items.
fn check_places(take tree: FingerTree<ByOrder>, take items: List<u64>, edit rng: random.Rng) {
  var at = 0
  for _ in 0..300_000 {
    at = if rng.below(40) == 0 { rng.below(size) } else { (at + rng.below(100)) % size }
    (found, before) =
      tree.find(by_order, digest => digest.count > at) else panic("it has that many")
    check(found == items[at] and before.count == at, "the item that was found")
    (last, after) = tree.find_from_back(by_order, digest => digest.count >= size - at)
      else panic("it has that many")
    check(last == items[at] and after.count == size - at - 1, "the item found from the back")

    added = u64(rng.below(1 << 40))
    if rng.below(4) == 0 {
      (_, rest) = tree.remove(by_order, digest => digest.count > at) else panic("it has that many")
      tree = rest.insert(added, by_order, digest => digest.count > at)
    } else {
      tree = (tree.replace(added, by_order, digest => digest.count > at)
        else panic("it has that many")).1
    }

    items[at] = added
  }

  for _ in 0..20 {
    start = rng.below(size)
    end = start + 1 + rng.below(size - start)
    range =
      tree.summary_between(by_order, digest => digest.count > start, digest => digest.count > end)
    check(range == digest_of(items[start..end]), "a range's summary")
    ahead = tree.iter_from(by_order, digest => digest.count > start).map(item => copy item)
    behind = tree.iter_back_from(by_order, digest => digest.count > start).map(item => copy item)
    check(behind.reversed() + ahead == items and behind.size == start, "the walks from a place")
  }

  for _ in 0..20 {
    count = 1 + rng.below(size - 1)
    (_, after) =
      tree.find_from_back(by_order, digest => digest.count > count) else panic("it has that many")
    check(after == digest_of(items.last_items(count)), "the summary of the last items")
  }

  check(tree.iter_back().map(item => copy item) == items.reversed(), "the walk backward")
}

fn main() {
  var rng = random.new(1)
  items = List.filled_by(size, _ => u64(rng.below(1 << 40)))
  original = FingerTree.of(items, by_order)

  // Swapping the halves of a split rotates the sequence.
  var tree = original, turned = 0
  for _ in 0..100_000 {
    at = rng.below(size)
    (left, right) = tree.split(by_order, digest => digest.count > at)
    tree = right.concat(left, by_order)
    turned = (turned + at) % size
  }

  rotated = items[turned..] + items[..turned]
  check(tree.to_list() == rotated, "the items after rotating")
  check(tree.summary(by_order) == digest_of(rotated), "the summary after rotating")

  // Moving each item from one front to another reverses it.
  var mirror = FingerTree<ByOrder>()
  while tree.pop_front(by_order) is some((item, rest)) {
    (tree, mirror) = (rest, mirror.push_front(item, by_order))
  }

  check(mirror.summary(by_order) == digest_of(rotated.reversed()), "the summary after reversing")
  for expected in rotated {
    (item, rest) = mirror.pop_back(by_order) else panic("the tree ran out early")
    check(item == expected, "an item from the back")
    mirror = rest
  }

  check(mirror.is_empty(), "the tree after draining")
  check_places(original, items, edit rng)
  check(original.to_list() == items, "the first version's items")
  check(original.summary(by_order) == digest_of(items), "the first version's summary")
}
