// Tests of what's copied. Nothing can watch a copy being made, so these count the bytes that a call
// allocates, with items so large that one copy outweighs all of the call's own nodes.

import fingertree { FingerTree }
import sim
import ./helpers { ByCount, size_with_levels, width }
import ./shapes { Side, popped, pushed }

const by_count = ByCount<List<u8>> {}

type Tree = FingerTree<ByCount<List<u8>>>

const item_bytes = 100_000

fn copies_in(work: fn()) -> Int { sim.bytes_allocated(work) / item_bytes }

// Also expects each push to take its item without a copy.
fn large_items(size: Int, side: Side) -> Tree {
  var tree = Tree()
  for _ in 0..size {
    kept = copy tree
    made = copies_in(() => tree = pushed(tree, List.filled(item_bytes, u8(0)), side, by_count))
    expect made == 1 and tree.summary(by_count) == kept.summary(by_count) + 1
  }

  tree
}

// Trees of every depth up to three, which share a few items.
fn any_tree() -> Tree {
  var tree = large_items(each(1, 3, width + 2, 3 * width), each(Side.all))
  size = each(0, size_with_levels(2), size_with_levels(3))
  while tree.summary(by_count) < size { tree = tree.concat(tree, by_count) }
  tree
}

test "a split or a concatenation copies no item" {
  tree = any_tree()
  size = tree.summary(by_count)
  for at in [0, 1, 2, size / 3, size / 2, size - 2, size - 1, size] {
    var left = Tree(), right = Tree()
    expect copies_in(() => (left, right) = tree.split(by_count, count => count > at)) == 0
    expect copies_in(() => _ = (left.concat(right, by_count), right.concat(left, by_count))) == 0
  }
}

test "a pop copies only the item that it returns" {
  original = any_tree()
  side = each(Side.all)
  var tree = original
  for _ in 0..min(original.summary(by_count), 3 * width) {
    expect copies_in(() => tree = popped(tree, side, by_count)) == 1
  }
}

test "keeping a version, or reading it, copies no item" {
  tree = any_tree()
  var kept = Tree(), bytes = 0
  expect sim.bytes_allocated(() => kept = copy tree) == 0
  expect copies_in(() => bytes += (kept.first()?.size else 0) + (kept.last()?.size else 0)) == 0
  expect copies_in(() => for item in kept.iter() { bytes += item.size }) == 0
  expect copies_in(() => for item in kept.iter_back() { bytes += item.size }) == 0
  expect bytes == (2 + 2 * tree.summary(by_count)) * item_bytes
}

test "find allocates nothing" {
  tree = any_tree()
  size = tree.summary(by_count)
  for at in [0, size / 3, size - 1] {
    var bytes = 0
    expect sim.bytes_allocated(
      () => bytes = tree.find(by_count, count => count > at)?.0.size else 0
    ) == 0
    expect bytes == item_bytes
  }
}

test "a find from the back allocates nothing" {
  tree = any_tree()
  size = tree.summary(by_count)
  for after in [-1, 0, size / 3, size - 1] {
    var bytes = 0
    expect sim.bytes_allocated(
      () => bytes = tree.find_from_back(by_count, count => count > after)?.0.size else 0
    ) == 0
    expect bytes == item_bytes
  }
}

test "a walk from a place, or a range's summary, copies no item" {
  tree = any_tree()
  size = tree.summary(by_count)
  for at in [0, size / 3, size - 1] {
    var bytes = 0
    copies = copies_in(() => {
      for item in tree.iter_from(by_count, count => count > at) { bytes += item.size }
      for item in tree.iter_back_from(by_count, count => count > at) { bytes += item.size }
      _ = tree.summary_between(by_count, count => count > at / 2, count => count > at)
    })

    expect copies == 0 and bytes == size * item_bytes
  }
}

test "an edit copies only the item that it returns" {
  tree = any_tree()
  size = tree.summary(by_count)
  for at in [0, size / 3, size - 1] {
    expect copies_in(() => _ = tree.remove(by_count, count => count > at)) == 1

    // Making the new item counts as one.
    expect copies_in(
      () => _ = tree.replace(List.filled(item_bytes, u8(0)), by_count, count => count > at)
    ) == 2
    expect copies_in(
      () => _ = tree.insert(List.filled(item_bytes, u8(0)), by_count, count => count > at)
    ) == 1
  }
}

test "going to a list, or from one, copies each item once" {
  size = each(1, 3 * width)
  var tree = large_items(size, :back), items = List<List<u8>>()
  expect copies_in(() => items = tree.to_list()) == size
  expect copies_in(() => tree = Tree.of(items, by_count)) == size
}
