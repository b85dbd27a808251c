// Small worked examples of the calls at a place.

import fingertree { FingerTree, Measure }

data ByLength {}

const by_length = ByLength {}

ByLength is Measure {
  Item = Text
  Summary = Int

  fn identity(self) -> Int { 0 }
  fn of(self, word: Text) -> Int { word.size }
  fn combine(self, left: Int, right: Int) -> Int { left + right }
}

type Words = FingerTree<ByLength>

fn three_words() -> Words { Words.of(["one ", "two ", "three"], by_length) }

fn word_at(words: Words, test: fn(Int) -> Bool) -> (Text, Int)? {
  (word, before) = try words.find(by_length, test)
  (copy word, before)
}

test "find gives the word at an offset, and the length before it" {
  words = three_words()
  expect word_at(words, length => length > 6) == ("two ", 4)
  expect word_at(words, length => length > 4) == ("two ", 4)
  expect word_at(words, length => length >= 4) == ("one ", 0)
  expect word_at(words, _ => true) == ("one ", 0)
  expect word_at(words, length => length > 13) is none

  answer = each(true, false)
  expect word_at(Words(), _ => answer) is none
}

data Totals { count: Int, sum: Int }
data ByTotals {}

const by_totals = ByTotals {}

ByTotals is Measure {
  Item = Int
  Summary = Totals

  fn identity(self) -> Totals { Totals { count: 0, sum: 0 } }
  fn of(self, number: Int) -> Totals { Totals { count: 1, sum: number } }
  fn combine(self, left: Totals, right: Totals) -> Totals {
    Totals { count: left.count + right.count, sum: left.sum + right.sum }
  }
}

const far = 1 << 50

test "a tree that has been doubled 50 times answers at once" {
  var tree = FingerTree.of([1, 2, 3], by_totals)
  for _ in 0..50 { tree = tree.concat(tree, by_totals) }

  (item, before) = try tree.find(by_totals, totals => totals.count > far)
  expect item == 2 and before == Totals { count: far, sum: 2 * far - 1 }
}
