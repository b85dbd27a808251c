// Replace should be about as fast as doing it by hand, or better. Either spends its time making
// nodes and letting go of them, so these compare the bytes that they allocate, which unlike a clock
// gives the same answer on every machine.

import random
import sim
import ./helpers { Numbers, by_count, numbers_below, width }
import ./shapes { Shape, shaped }

fn replaced(take tree: Numbers, at: Int) -> Numbers {
  (tree.replace(0, by_count, count => count > at) else panic("it has that many")).1
}

fn replaced_by_hand(take tree: Numbers, at: Int) -> Numbers {
  (left, right) = tree.split(by_count, count => count > at)
  (_, rest) = right.pop_front(by_count) else panic("it has that many")
  left.push_back(0, by_count).concat(rest, by_count)
}

// The bytes for the second half of the edits, by when the tree has settled into its shape.
fn bytes_for(
  start: Numbers,
  places: [Int],
  has_undo: Bool,
  edited: fn(take Numbers, Int) -> Numbers,
) -> Int {
  var tree = start, history = List<Numbers>(), total = 0
  for done, at in places {
    if has_undo { history.push(tree) }
    bytes = sim.bytes_allocated(() => tree = edited(replace(edit tree, Numbers()), at))
    if done >= places.size / 2 { total += bytes }
  }

  total
}

// A tenth more is about as much. A leaf that replace leaves in a joint may go to an end by hand.
fn expect_no_dearer(tree: Numbers, places: [Int]) {
  for has_undo in [false, true] {
    by_hand = bytes_for(tree, places, has_undo, replaced_by_hand)
    expect bytes_for(tree, places, has_undo, replaced) <= by_hand + by_hand / 10
  }
}

test "typing near the end of a file costs no more by replace than by hand" {
  size = each(50_000, 999_999)
  expect_no_dearer(numbers_below(size), List.filled(20, size - 20))
}

test "nor does editing a tree of 27 items, at its first or at scattered places" {
  var rng = random.new(1)
  expect_no_dearer(numbers_below(27), List.filled(20, 0))
  expect_no_dearer(numbers_below(27), List.filled_by(400, _ => rng.below(27)))
}

fn expect_no_dearer_near_the_ends(tree: Numbers, edits: Size = 8) {
  size = tree.summary(by_count)
  for steps in 0..min(size, 40) {
    for at in [steps, size - 1 - steps] { expect_no_dearer(tree, List.filled(edits, at)) }
  }
}

test "nor does it at any of the first and last 40 places" {
  expect_no_dearer_near_the_ends(numbers_below(each(20, 100, 5000, 1_000_000)))
}

// What an edit costs depends on how the ends were made, and how many items each has.
test "nor at any size, however the tree was made" {
  (shape, size) = (each(Shape.all), each(1..=3 * width + 5))
  extra = List.filled(if shape is :popped { 20 } else { 40 }, -1)
  tree = shaped(List.filled_by(size, n => n), shape, extra, by_count, count => count)

  // A concatenation's joint only moves to the edits after 32 of them, which cost more until then.
  expect_no_dearer_near_the_ends(tree, if shape is :rejoined { 72 } else { 8 })

  var rng = random.new(1)
  expect_no_dearer(tree, List.filled_by(200, _ => rng.below(tree.summary(by_count))))
}
