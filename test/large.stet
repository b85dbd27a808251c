// Takes a million items through every operation, in a real build, with a measure that isn't
// commutative.

import fingertree { FingerTree, Measure }
import random

// A polynomial hash. `scale` is the base to the power of `count`.
data Digest { count: u64, hash: u64, scale: u64 }

// The base is a field, so this also tries a measure that has a setting.
data Hashing { base: u64 }

Hashing is Measure {
  Item = u64
  Summary = Digest

  fn identity(self) -> Digest { Digest { count: 0, hash: 0, scale: 1 } }
  fn of(self, item: u64) -> Digest { Digest { count: 1, hash: item, scale: @base } }
  fn combine(self, left: Digest, right: Digest) -> Digest {
    Digest {
      count: left.count +% right.count,
      hash: left.hash *% right.scale +% right.hash,
      scale: left.scale *% right.scale,
    }
  }
}

const size = 1_000_000
const hashing = Hashing { base: 1_000_003 }

fn check(holds: Bool, what: Str) {
  if not holds { panic("wrong: {what}") }
}

fn hash_of(items: [u64]) -> u64 {
  var hash: u64 = 0
  for item in items { hash = hash *% hashing.base +% item }
  hash
}

fn main() {
  items = List.filled_by(size, i => u64(i))
  original = FingerTree.of(items, hashing)

  // Swapping the halves of a split rotates the sequence.
  var tree = original, rng = random.new(1), turned = 0
  for _ in 0..100_000 {
    at = rng.below(size)
    (left, right) = tree.split(hashing, digest => digest.count > at)
    tree = right.concat(left, hashing)
    turned = (turned + at) % size
  }

  rotated = items[turned..] + items[..turned]
  check(tree.to_list() == rotated, "the items after rotating")
  check(tree.summary(hashing).hash == hash_of(rotated), "the summary after rotating")

  // Moving each item from one front to another reverses it.
  var mirror = FingerTree<Hashing>()
  while tree.pop_front(hashing) is some((item, rest)) {
    (tree, mirror) = (rest, mirror.push_front(item, hashing))
  }

  check(mirror.summary(hashing).hash == hash_of(rotated.reversed()), "the summary after reversing")
  for expected in rotated {
    (item, rest) = mirror.pop_back(hashing) else panic("the tree ran out early")
    check(item == expected, "an item from the back")
    mirror = rest
  }

  check(mirror.is_empty(), "the tree after draining")
  check(original.to_list() == items, "the first version's items")
  check(original.summary(hashing).hash == hash_of(items), "the first version's summary")
}
