// README.md promises that a bad test, or a measure that breaks the laws, loses no item.
//
// Only such a caller can send a cut past the end of a part, and it takes earlier cuts to leave the
// lower levels without a front or a back. So these cut the halves of large trees again and again.

import fingertree { FingerTree, Measure }
import random
import ./helpers { counting, size_with_levels, spelling }

// It isn't associative, and has no identity. Each salt gives other summaries.
data Scrambling { salt: u64 }

Scrambling is Measure {
  Item = u32
  Summary = u64

  fn identity(self) -> u64 { @salt }
  fn of(self, item: u32) -> u64 { u64(item) +% @salt }
  fn combine(self, left: u64, right: u64) -> u64 { (left *% 31 +% right) *% 0x9e37_79b9_7f4a_7c15 }
}

type Tree = FingerTree<Scrambling>

// How a test answers, once it has sent the cut into the tree.
type Answers = at_random | by_the_summary | only_once | always

fn any_measure(edit rng: random.Rng) -> Scrambling { Scrambling { salt: u64(rng.below(1000)) } }

fn cut_badly(tree: Tree, answers: Answers, edit rng: random.Rng) -> (Tree, Tree) {
  measure = any_measure(edit rng)
  rarity = 2 + rng.below(8)
  var asked = 0
  tree.split(measure, summary => {
    asked += 1

    // The first two questions are about no items, and about all of them.
    if asked <= 2 { return asked == 2 }
    match answers {
      :at_random => rng.below(rarity) == 0
      :by_the_summary => Int(summary >> 32) % rarity == 0
      :only_once => asked == rarity
      :always => true
    }
  })
}

// Cuts the tree, does the same to each half, and returns them all joined up again.
fn shredded(tree: Tree, items: [u32], rounds: Int, answers: Answers, edit rng: random.Rng) -> Tree {
  expect tree.to_list() == items and tree.first() == items.first() and tree.last() == items.last()
  if rounds == 0 or items.size < 2 { return tree }

  (left, right) = cut_badly(tree, answers, edit rng)
  at = left.iter().count()
  first = shredded(left, items[..at], rounds - 1, answers, edit rng)
  second = shredded(right, items[at..], rounds - 1, answers, edit rng)
  first.concat(second, any_measure(edit rng))
}

test "bad tests and lawless measures lose no item, at any depth" {
  (levels, answers) = (each(0..=3), each(Answers.all))
  var rng = random.new(each(1, 2))
  var items = List.filled_by(2 * size_with_levels(levels), i => u32(i))
  var tree = Tree.of(items, any_measure(edit rng))
  for _ in 0..12 {
    (left, right) = cut_badly(shredded(tree, items, 5, answers, edit rng), :at_random, edit rng)
    at = left.iter().count()
    (tree, items) = (right.concat(left, any_measure(edit rng)), items[at..] + items[..at])
  }

  expect tree.to_list() == items
}

test "pushes and pops lose no item, though every call gets another lawless measure" {
  var rng = random.new(1)
  size = size_with_levels(3)
  var tree = Tree()
  for n in 0..size {
    tree = tree.push_front(u32(2 * n), any_measure(edit rng))
    tree = tree.push_back(u32(2 * n + 1), any_measure(edit rng))
  }

  for n in reverse 0..size {
    (first, rest) = try tree.pop_front(any_measure(edit rng))
    (last, inner) = try rest.pop_back(any_measure(edit rng))
    expect first == 2 * n and last == 2 * n + 1
    tree = inner
  }

  expect tree.is_empty()
}

// Lets a search into the tree, and then answers at random.
type Coin { rng: random.Rng, asked: Int = 0 }

fn Coin.toss(edit self) -> Bool {
  @asked += 1
  if @asked <= 2 { @asked == 2 } else { @rng.below(6) == 0 }
}

fn any_coin(edit rng: random.Rng) -> Coin { Coin { rng: random.new(u64(rng.below(1 << 40))) } }

test "with bad tests and lawless measures, an edit still touches only one item" {
  var rng = random.new(each(1, 2))
  var items = List.filled_by(2 * size_with_levels(each(0..=3)), i => u32(i))
  var tree = Tree.of(items, any_measure(edit rng))
  for round in 0..150 {
    var coin = any_coin(edit rng)
    (measure, added) = (any_measure(edit rng), u32(1_000_000 + round))
    match rng.below(4) {
      0 => {
        (removed, rest) = try tree.remove(measure, _ => coin.toss())
        items.remove(try items.find(removed))
        tree = rest
      }
      1 => {
        tree = tree.insert(added, measure, _ => coin.toss())
        items.insert(try tree.to_list().find(added), added)
      }
      else => {
        (replaced, edited) = try tree.replace(added, measure, _ => coin.toss())
        items[try items.find(replaced)] = added
        tree = edited
      }
    }

    expect tree.to_list() == items
  }
}

test "with a bad test, a search of a large tree still goes to just one place" {
  var rng = random.new(1)
  items = counting(size_with_levels(3) + 500)
  (left, right) = FingerTree.of(items, spelling).split(spelling, prefix => prefix.size > 9000)
  tree = left.concat(right, spelling)
  for _ in 0..100 {
    coin = any_coin(edit rng)
    var (first, second, third) = (copy coin, copy coin, copy coin)
    (item, before) = try tree.find(spelling, _ => first.toss())
    expect items.starts_with(before + [item])
    expect tree.iter_from(spelling, _ => second.toss()).count() == items.size - before.size
    expect tree.iter_back_from(spelling, _ => third.toss()).count() == before.size
  }
}

test "with a bad test, a find from the back still has the summary of the items after its own" {
  var rng = random.new(1)
  items = counting(size_with_levels(3) + 500)
  var tree = FingerTree.of(items, spelling)
  for _ in 0..100 {
    at = 1 + rng.below(items.size - 1)
    (left, right) = tree.split(spelling, prefix => prefix.size > at)
    tree = left.concat(right, spelling)
    for made in [left, right, tree] {
      var coin = any_coin(edit rng)
      (item, after) = try made.find_from_back(spelling, _ => coin.toss())
      expect made.summary(spelling).ends_with([item] + after)
    }
  }
}
