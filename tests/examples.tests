// Small worked examples of the calls at a place.

import fingertree { FingerTree, Measure }

data ByLength {}

const by_length = ByLength {}

ByLength is Measure {
  Item = Text
  Summary = Int

  fn identity(self) -> Int { 0 }
  fn of(self, word: Text) -> Int { word.size }
  fn combine(self, left: Int, right: Int) -> Int { left + right }
}

type Words = FingerTree<ByLength>

fn three_words() -> Words { Words.of(["one ", "two ", "three"], by_length) }

fn word_at(words: Words, test: fn(Int) -> Bool) -> (Text, Int)? {
  (word, before) = try words.find(by_length, test)
  (copy word, before)
}

test "find gives the word at an offset, and the length before it" {
  words = three_words()
  expect word_at(words, length => length > 6) == ("two ", 4)
  expect word_at(words, length => length > 4) == ("two ", 4)
  expect word_at(words, length => length >= 4) == ("one ", 0)
  expect word_at(words, _ => true) == ("one ", 0)
  expect word_at(words, length => length > 13) is none

  answer = each(true, false)
  expect word_at(Words(), _ => answer) is none
}

fn expect_words(tree: Words, words: [Text], length: Int) {
  expect tree.to_list() == words and tree.summary(by_length) == length
}

test "an edit makes a new version, and leaves the first as it was" {
  words = three_words()

  (replaced, edited) = try words.replace("eleven ", by_length, length => length > 6)
  expect replaced == "two "
  expect_words(edited, ["one ", "eleven ", "three"], 16)

  (removed, shorter) = try words.remove(by_length, length => length > 6)
  expect removed == "two "
  expect_words(shorter, ["one ", "three"], 9)

  expect_words(
    words.insert("and ", by_length, length => length > 8),
    ["one ", "two ", "and ", "three"],
    17,
  )
  expect_words(
    words.insert("!", by_length, length => length > 13),
    ["one ", "two ", "three", "!"],
    14,
  )
  expect words.replace("!", by_length, length => length > 13) is none
  expect words.remove(by_length, length => length > 13) is none
  expect_words(words, ["one ", "two ", "three"], 13)
}

data ByPriority {}

const by_priority = ByPriority {}

ByPriority is Measure {
  Item = (Text, Int)
  Summary = Int

  fn identity(self) -> Int { 0 }
  fn of(self, job: (Text, Int)) -> Int { job.1 }
  fn combine(self, left: Int, right: Int) -> Int { max(left, right) }
}

test "removing at the highest priority gives the jobs by urgency, and then by age" {
  var queue = FingerTree.of([("a", 3), ("b", 9), ("c", 8), ("d", 9), ("e", 1)], by_priority)
  var names = ""
  while queue.remove(by_priority, highest => highest >= queue.summary(by_priority))
      is some((job, rest)) {
    names.add(job.0)
    queue = rest
  }

  expect names == "bdcae" and queue.is_empty()
}

data Joining {}

const joining = Joining {}

Joining is Measure {
  Item = Text
  Summary = Text

  fn identity(self) -> Text { "" }
  fn of(self, letter: Text) -> Text { letter }
  fn combine(self, left: Text, right: Text) -> Text { left + right }
}

fn six_letters() -> FingerTree<Joining> { FingerTree.of(["a", "b", "c", "d", "e", "f"], joining) }

fn spelled(letters: [read Text]) -> Text { letters.map(letter => copy letter).join("") }

test "the walks from a place go either way" {
  letters = six_letters()
  expect spelled(letters.iter_from(joining, text => text.size > 3).list()) == "def"
  expect spelled(letters.iter_back_from(joining, text => text.size > 3).list()) == "cba"
  expect spelled(letters.iter_from(joining, _ => false).list()) == ""
  expect spelled(letters.iter_back_from(joining, _ => false).list()) == "fedcba"
  expect spelled(letters.iter_back().list()) == "fedcba"
  expect spelled(letters.iter_from(joining, _ => true).list()) == "abcdef"
  expect spelled(letters.iter_back_from(joining, _ => true).list()) == ""
}

test "a range's summary is in order, and is the identity unless its end comes after its start" {
  letters = six_letters()
  between = [(1, 4), (4, 1), (1, 1), (4, 4)].map(
    ((start, end)) => letters.summary_between(
      joining,
      text => text.size > start,
      text => text.size > end,
    )
  )
  expect between == ["bcd", "", "", ""]
  expect letters.summary_between(joining, text => text.size > 1, _ => false) == "bcdef"
}

data Peak { count: Int, highest: Int }
data ByPeak {}

ByPeak is Measure {
  Item = Int
  Summary = Peak

  fn identity(self) -> Peak { Peak { count: 0, highest: 0 } }
  fn of(self, reading: Int) -> Peak { Peak { count: 1, highest: reading } }
  fn combine(self, left: Peak, right: Peak) -> Peak {
    Peak { count: left.count + right.count, highest: max(left.highest, right.highest) }
  }
}

test "a range has its own maximum" {
  readings = FingerTree.of([7, 2, 5, 3, 9], ByPeak {})
  expect readings.summary_between(ByPeak {}, peak => peak.count > 1, peak => peak.count > 4)
    == Peak { count: 3, highest: 5 }
}

data Totals { count: Int, sum: Int }
data ByTotals {}

const by_totals = ByTotals {}

ByTotals is Measure {
  Item = Int
  Summary = Totals

  fn identity(self) -> Totals { Totals { count: 0, sum: 0 } }
  fn of(self, number: Int) -> Totals { Totals { count: 1, sum: number } }
  fn combine(self, left: Totals, right: Totals) -> Totals {
    Totals { count: left.count + right.count, sum: left.sum + right.sum }
  }
}

const far = 1 << 50

test "a tree that has been doubled 50 times answers at once" {
  var tree = FingerTree.of([1, 2, 3], by_totals)
  for _ in 0..50 { tree = tree.concat(tree, by_totals) }

  (item, before) = try tree.find(by_totals, totals => totals.count > far)
  expect item == 2 and before == Totals { count: far, sum: 2 * far - 1 }

  var walk = tree.iter_back_from(by_totals, totals => totals.count > far)
  expect walk.next() == 1 and walk.next() == 3 and walk.next() == 2

  (_, edited) = try tree.replace(7, by_totals, totals => totals.count > far)
  expect edited.summary(by_totals).sum == 6 * far + 5

  range =
    tree.summary_between(by_totals, totals => totals.count > far, totals => totals.count > 2 * far)
  expect range == Totals { count: far, sum: 2 * far }
}
