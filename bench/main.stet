// Times each operation on trees of several sizes, to show how its cost grows.

import fingertree { FingerTree, Measure }
import random

data ByCount {}

const by_count = ByCount {}

ByCount is Measure {
  Item = Int
  Summary = Int

  fn identity(self) -> Int { 0 }
  fn of(self, _item: Int) -> Int { 1 }
  fn combine(self, left: Int, right: Int) -> Int { left + right }
}

const calls = 1_000_000

// `call` returns a number that depends on its work, so that the compiler can't drop that.
fn time(name: Str, call: fn() -> Int) {
  start = Clock.monotonic()
  var checksum = 0
  for _ in 0..calls { checksum += call() }
  nanoseconds = (Clock.monotonic() - start).micros() * 1000 / calls
  Console.print("  {name.pad_end(28)} {"{nanoseconds}".pad_start(6)} ns  (checksum {checksum})")
}

fn replaced_by_hand(take tree: FingerTree<ByCount>, at: Int) -> (Int, FingerTree<ByCount>) {
  (left, right) = tree.split(by_count, count => count > at)
  (item, rest) = right.pop_front(by_count) else panic("it has that many")
  (item, left.push_back(0, by_count).concat(rest, by_count))
}

fn time_operations(size: Size) {
  Console.print("{size.with_commas()} items")
  var rng = random.new(1)
  var tree = FingerTree.of(List.filled_by(size, i => i), by_count)

  time("pop front, push back", () => {
    (item, rest) = replace(edit tree, FingerTree()).pop_front(by_count) else panic("it isn't empty")
    tree = rest.push_back(item, by_count)
    item
  })

  time("push on a kept version", () => tree.push_front(0, by_count).summary(by_count))
  time("split anywhere", () => {
    at = rng.below(size)
    tree.split(by_count, count => count > at).0.summary(by_count)
  })

  time("concatenate", () => tree.concat(tree, by_count).summary(by_count))
  time("find anywhere", () => {
    at = rng.below(size)
    (item, before) = tree.find(by_count, count => count > at) else panic("it has that many")
    item + before
  })

  time("find by hand", () => {
    at = rng.below(size)
    (left, right) = tree.split(by_count, count => count > at)
    (right.first() else panic("it has that many")) + left.summary(by_count)
  })

  time("find from the back", () => {
    at = rng.below(size)
    (item, after) =
      tree.find_from_back(by_count, count => count > at) else panic("it has that many")
    item - after
  })

  time("replace", () => {
    at = rng.below(size)
    (item, edited) = replace(edit tree, FingerTree()).replace(0, by_count, count => count > at)
      else panic("it has that many")
    tree = edited
    item
  })

  time("replace by hand", () => {
    (item, edited) = replaced_by_hand(replace(edit tree, FingerTree()), rng.below(size))
    tree = edited
    item
  })

  time("replace in a kept version", () => {
    at = rng.below(size)
    (tree.replace(0, by_count, count => count > at) else panic("it has that many")).0
  })

  time("the same by hand", () => replaced_by_hand(tree, rng.below(size)).0)
}

fn main() {
  for size in [1000, 1_000_000, 10_000_000] { time_operations(size) }
}
