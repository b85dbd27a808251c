// Times each operation on trees of several sizes, to show how its cost grows.

import fingertree { FingerTree, Measure }
import random

data ByCount {}

const by_count = ByCount {}

ByCount is Measure {
  Item = Int
  Summary = Int

  fn identity(self) -> Int { 0 }
  fn of(self, _item: Int) -> Int { 1 }
  fn combine(self, left: Int, right: Int) -> Int { left + right }
}

const calls = 1_000_000

// `call` returns a number that depends on its work, so that the compiler can't drop that.
fn time(name: Str, call: fn() -> Int) {
  start = Clock.monotonic()
  var checksum = 0
  for _ in 0..calls { checksum += call() }
  nanoseconds = (Clock.monotonic() - start).micros() * 1000 / calls
  Console.print("  {name.pad_end(28)} {"{nanoseconds}".pad_start(6)} ns  (checksum {checksum})")
}

fn replaced_by_hand(take tree: FingerTree<ByCount>, at: Int) -> (Int, FingerTree<ByCount>) {
  (left, right) = tree.split(by_count, count => count > at)
  (item, rest) = right.pop_front(by_count) else panic("it has that many")
  (item, left.push_back(0, by_count).concat(rest, by_count))
}

fn time_operations(size: Size) {
  Console.print("{size.with_commas()} items")
  var rng = random.new(1)
  var tree = FingerTree.of(List.filled_by(size, i => i), by_count)

  time("pop front, push back", () => {
    (item, rest) = replace(edit tree, FingerTree()).pop_front(by_count) else panic("it isn't empty")
    tree = rest.push_back(item, by_count)
    item
  })

  time("push on a kept version", () => tree.push_front(0, by_count).summary(by_count))
  time("split anywhere", () => {
    at = rng.below(size)
    tree.split(by_count, count => count > at).0.summary(by_count)
  })

  time("concatenate", () => tree.concat(tree, by_count).summary(by_count))
  time("find anywhere", () => {
    at = rng.below(size)
    (item, before) = tree.find(by_count, count => count > at) else panic("it has that many")
    item + before
  })

  time("find by hand", () => {
    at = rng.below(size)
    (left, right) = tree.split(by_count, count => count > at)
    (right.first() else panic("it has that many")) + left.summary(by_count)
  })

  time("find from the back", () => {
    at = rng.below(size)
    (item, after) =
      tree.find_from_back(by_count, count => count > at) else panic("it has that many")
    item - after
  })

  time("replace", () => {
    (item, edited) = replaced(replace(edit tree, FingerTree()), rng.below(size))
    tree = edited
    item
  })

  time("replace by hand", () => {
    (item, edited) = replaced_by_hand(replace(edit tree, FingerTree()), rng.below(size))
    tree = edited
    item
  })

  time("replace in a kept version", () => replaced(tree, rng.below(size)).0)
  time("the same by hand", () => replaced_by_hand(tree, rng.below(size)).0)
}

fn replaced(take tree: FingerTree<ByCount>, at: Int) -> (Int, FingerTree<ByCount>) {
  tree.replace(0, by_count, count => count > at) else panic("it has that many")
}

// The nanoseconds for each edit, which is built on the last, if undo keeps this many versions.
fn time_edits(start: FingerTree<ByCount>, places: [Int], undo: Size, is_by_hand: Bool) -> Int {
  var tree = start, history = Deque<FingerTree<ByCount>>()
  began = Clock.monotonic()
  for at in places {
    if undo > 0 { history.push_back(tree) }
    if history.size > undo { history.pop_front() }
    latest = replace(edit tree, FingerTree())
    (_, tree) = if is_by_hand { replaced_by_hand(latest, at) } else { replaced(latest, at) }
  }

  (Clock.monotonic() - began).micros() * 1000 / places.size
}

data Times { called: Int, by_hand: Int }

fn best_times(tree: FingerTree<ByCount>, places: [Int], undo: Size) -> Times {
  var best = Times { called: Int.max_value(), by_hand: Int.max_value() }
  for _ in 0..9 {
    best.called = min(best.called, time_edits(tree, places, undo, false))
    best.by_hand = min(best.by_hand, time_edits(tree, places, undo, true))
  }

  best
}

// Prints the times for whichever of these runs of edits `replace` does worst in.
fn compare_edits(size: Size, name: Str, runs: [List<Int>]) {
  tree = FingerTree.of(List.filled_by(size, i => i), by_count)
  var line = "  {size.with_commas().pad_start(9)} items, {name.pad_end(24)}"
  for undo in [0, 64] {
    times = runs.map(places => best_times(tree, places, undo))
    worst = times.max_by(it => F64(it.called) / F64(it.by_hand)) else panic("there's a run")
    line.add("{worst.called} ns, {worst.by_hand} by hand".pad_start(24))
  }

  Console.print(line)
}

fn time_replacing() {
  Console.print("Replacing, without undo and with it")
  var rng = random.new(1)
  for size in [50_000, 999_999] {
    compare_edits(size, "20th from the back", [List.filled(50_000, size - 20)])
  }

  compare_edits(27, "the first", [List.filled(50_000, 0)])
  for size in [27, 100] {
    compare_edits(size, "scattered", [List.filled_by(50_000, _ => rng.below(size))])
  }

  for size in [20, 100, 5000, 1_000_000] {
    ends = List.filled_by(min(size, 40), n => n).flat_map(n => [n, size - 1 - n])
    compare_edits(size, "the worst near an end", ends.map(at => List.filled(5000, at)))
  }
}

fn main() {
  time_replacing()
  for size in [1000, 1_000_000, 10_000_000] { time_operations(size) }
}
