// Small worked examples of the calls at a place, and of finding from the back.

import fingertree { FingerTree, Measure }
import ./helpers { Joining, joining }

data ByLength {}

const by_length = ByLength {}

ByLength is Measure {
  Item = Text
  Summary = Int

  fn identity(self) -> Int { 0 }
  fn of(self, word: Text) -> Int { word.size }
  fn combine(self, left: Int, right: Int) -> Int { left + right }
}

type Words = FingerTree<ByLength>

fn three_words() -> Words { Words.of(["one ", "two ", "three"], by_length) }

fn word_at(words: Words, test: fn(Int) -> Bool) -> (Text, Int)? {
  (word, before) = try words.find(by_length, test)
  (copy word, before)
}

test "find gives the word at an offset, and the length before it" {
  words = three_words()
  expect word_at(words, length => length > 6) == ("two ", 4)
  expect word_at(words, length => length > 4) == ("two ", 4)
  expect word_at(words, length => length >= 4) == ("one ", 0)
  expect word_at(words, _ => true) == ("one ", 0)
  expect word_at(words, length => length > 13) is none

  answer = each(true, false)
  expect word_at(Words(), _ => answer) is none
}

fn word_from_back(words: Words, test: fn(Int) -> Bool) -> (Text, Int)? {
  (word, after) = try words.find_from_back(by_length, test)
  (copy word, after)
}

test "from the back, find gives the word that turns the test true, and the length after it" {
  words = three_words()
  expect word_from_back(words, length => length > 5) == ("two ", 5)
  expect word_from_back(words, length => length >= 5) == ("three", 0)
  expect word_from_back(words, length => length > 9) == ("one ", 9)
  expect_words(words, ["one ", "two ", "three"], 13)
}

test "from the back, a test that's always true gets the last word, and one that never is none" {
  expect word_from_back(three_words(), _ => true) == ("three", 0)
  expect word_from_back(three_words(), length => length > 13) is none

  answer = each(true, false)
  expect word_from_back(Words(), _ => answer) is none
}

fn expect_words(tree: Words, words: [Text], length: Int) {
  expect tree.to_list() == words and tree.summary(by_length) == length
}

test "an edit makes a new version, and leaves the first as it was" {
  words = three_words()

  (replaced, edited) = try words.replace("eleven ", by_length, length => length > 6)
  expect replaced == "two "
  expect_words(edited, ["one ", "eleven ", "three"], 16)

  (removed, shorter) = try words.remove(by_length, length => length > 6)
  expect removed == "two "
  expect_words(shorter, ["one ", "three"], 9)

  expect_words(
    words.insert("and ", by_length, length => length > 8),
    ["one ", "two ", "and ", "three"],
    17,
  )
  expect_words(
    words.insert("!", by_length, length => length > 13),
    ["one ", "two ", "three", "!"],
    14,
  )
  expect words.replace("!", by_length, length => length > 13) is none
  expect words.remove(by_length, length => length > 13) is none
  expect_words(words, ["one ", "two ", "three"], 13)
}

test "words of no length are passed until one turns the test true" {
  words = Words.of(["", "ab", "", "", "c", ""], by_length)
  (left, right) = words.split(by_length, length => length > 2)
  expect_words(left, ["", "ab", "", ""], 2)
  expect_words(right, ["c", ""], 1)
  expect word_at(words, length => length > 0) == ("ab", 0)
  expect word_from_back(words, length => length > 0) == ("c", 0)
  expect word_at(words, length => length > 3) is none

  longer = words.insert("x", by_length, length => length >= 2)
  expect_words(longer, ["", "x", "ab", "", "", "c", ""], 4)
}

test "a walk that's paused goes on through its own version, and then stays at its end" {
  words = Words.of(["a", "b", "c", "d"], by_length)
  var walk = words.iter_from(by_length, length => length > 1)
  expect walk.next() == "b"

  (_, shorter) = try words.remove(by_length, length => length > 2)
  (_, edited) = try shorter.replace("z", by_length, length => length > 2)
  expect_words(edited, ["a", "b", "z"], 3)

  expect walk.next() == "c" and walk.next() == "d"
  for _ in 0..3 { expect walk.next() is none }
}

test "removing the only word leaves an empty tree, which takes a new one at any place" {
  (removed, empty) = try Words.of(["only"], by_length).remove(by_length, length => length > 3)
  expect removed == "only"
  expect_words(empty, [], 0)
  expect empty.is_empty() and empty.first() is none
  expect empty.pop_front(by_length) is none and empty.pop_back(by_length) is none

  answer = each(true, false)
  expect_words(empty.insert("new", by_length, _ => answer), ["new"], 3)
}

data ByMissing {}

const by_missing = ByMissing {}

ByMissing is Measure {
  Item = Int?
  Summary = Int

  fn identity(self) -> Int { 0 }
  fn of(self, number: Int?) -> Int { Int(number is none) }
  fn combine(self, left: Int, right: Int) -> Int { left + right }
}

test "an item that's none isn't taken for the lack of an item" {
  numbers = FingerTree.of([none, 4, none, 7], by_missing)
  expect numbers.summary(by_missing) == 2
  expect numbers.iter().count() == 4 and numbers.iter_back().count() == 4

  (first, rest) = try numbers.pop_front(by_missing)
  expect first is none and rest.to_list() == [4, none, 7]

  (replaced, edited) = try numbers.replace(5, by_missing, count => count > 1)
  expect replaced is none and edited.to_list() == [none, 4, 5, 7]
  expect edited.summary(by_missing) == 1
}

data ByMinimum {}

const by_minimum = ByMinimum {}

ByMinimum is Measure {
  Item = u8
  Summary = u8

  fn identity(self) -> u8 { 255 }
  fn of(self, byte: u8) -> u8 { byte }
  fn combine(self, left: u8, right: u8) -> u8 { min(left, right) }
}

test "the summary of no items is the identity, even if that isn't zero" {
  expect FingerTree<ByMinimum>().summary(by_minimum) == 255

  bytes = FingerTree.of([9, 4, 6, 4, 8], by_minimum)
  (first, before) = try bytes.find(by_minimum, lowest => lowest <= 4)
  (last, after) = try bytes.find_from_back(by_minimum, lowest => lowest <= 4)
  expect first == 4 and before == 9 and last == 4 and after == 8
  expect bytes.find(by_minimum, lowest => lowest <= 9)?.1 == 255
  expect bytes.summary_between(by_minimum, lowest => lowest <= 3, _ => false) == 255
}

data ByPriority {}

const by_priority = ByPriority {}

ByPriority is Measure {
  Item = (Text, Int)
  Summary = Int

  fn identity(self) -> Int { 0 }
  fn of(self, job: (Text, Int)) -> Int { job.1 }
  fn combine(self, left: Int, right: Int) -> Int { max(left, right) }
}

test "removing at the highest priority gives the jobs by urgency, and then by age" {
  var queue = FingerTree.of([("a", 3), ("b", 9), ("c", 8), ("d", 9), ("e", 1)], by_priority)
  var names = ""
  while queue.remove(by_priority, highest => highest >= queue.summary(by_priority))
      is some((job, rest)) {
    names.add(job.0)
    queue = rest
  }

  expect names == "bdcae" and queue.is_empty()
}

test "the newest of the most urgent jobs is found from the back, and the oldest from the front" {
  queue = FingerTree.of([("a", 3), ("b", 9), ("c", 8), ("d", 9), ("e", 1)], by_priority)
  (newest, after) = try queue.find_from_back(by_priority, highest => highest >= 9)
  (oldest, before) = try queue.find(by_priority, highest => highest >= 9)
  expect newest.0 == "d" and after == 1 and oldest.0 == "b" and before == 3
  expect queue.find_from_back(by_priority, highest => highest >= 10) is none
}

fn six_letters() -> FingerTree<Joining> { FingerTree.of(["a", "b", "c", "d", "e", "f"], joining) }

fn spelled(letters: [read Text]) -> Text { letters.map(letter => copy letter).join("") }

test "the walks from a place go either way" {
  letters = six_letters()
  expect spelled(letters.iter_from(joining, text => text.size > 3).list()) == "def"
  expect spelled(letters.iter_back_from(joining, text => text.size > 3).list()) == "cba"
  expect spelled(letters.iter_from(joining, _ => false).list()) == ""
  expect spelled(letters.iter_back_from(joining, _ => false).list()) == "fedcba"
  expect spelled(letters.iter_back().list()) == "fedcba"
  expect spelled(letters.iter_from(joining, _ => true).list()) == "abcdef"
  expect spelled(letters.iter_back_from(joining, _ => true).list()) == ""
}

test "a range's summary is in order, and is the identity unless its end comes after its start" {
  letters = six_letters()
  between = [(1, 4), (4, 1), (1, 1), (4, 4)].map(
    ((start, end)) => letters.summary_between(
      joining,
      text => text.size > start,
      text => text.size > end,
    )
  )
  expect between == ["bcd", "", "", ""]
  expect letters.summary_between(joining, text => text.size > 1, _ => false) == "bcdef"
}

data Peak { count: Int, highest: Int }
data ByPeak {}

ByPeak is Measure {
  Item = Int
  Summary = Peak

  fn identity(self) -> Peak { Peak { count: 0, highest: 0 } }
  fn of(self, reading: Int) -> Peak { Peak { count: 1, highest: reading } }
  fn combine(self, left: Peak, right: Peak) -> Peak {
    Peak { count: left.count + right.count, highest: max(left.highest, right.highest) }
  }
}

test "a range has its own maximum" {
  readings = FingerTree.of([7, 2, 5, 3, 9], ByPeak {})
  expect readings.summary_between(ByPeak {}, peak => peak.count > 1, peak => peak.count > 4)
    == Peak { count: 3, highest: 5 }
}

data Totals { count: Int, sum: Int }
data ByTotals {}

const by_totals = ByTotals {}

ByTotals is Measure {
  Item = Int
  Summary = Totals

  fn identity(self) -> Totals { Totals { count: 0, sum: 0 } }
  fn of(self, number: Int) -> Totals { Totals { count: 1, sum: number } }
  fn combine(self, left: Totals, right: Totals) -> Totals {
    Totals { count: left.count + right.count, sum: left.sum + right.sum }
  }
}

const far = 1 << 50

test "a tree that has been doubled 50 times answers at once" {
  var tree = FingerTree.of([1, 2, 3], by_totals)
  for _ in 0..50 { tree = tree.concat(tree, by_totals) }

  (item, before) = try tree.find(by_totals, totals => totals.count > far)
  expect item == 2 and before == Totals { count: far, sum: 2 * far - 1 }

  var walk = tree.iter_back_from(by_totals, totals => totals.count > far)
  expect walk.next() == 1 and walk.next() == 3 and walk.next() == 2

  (_, edited) = try tree.replace(7, by_totals, totals => totals.count > far)
  expect edited.summary(by_totals).sum == 6 * far + 5

  range =
    tree.summary_between(by_totals, totals => totals.count > far, totals => totals.count > 2 * far)
  expect range == Totals { count: far, sum: 2 * far }
}

test "a tree that has been doubled 50 times answers at once from the back" {
  var tree = FingerTree.of([1, 2, 3], by_totals)
  for _ in 0..50 { tree = tree.concat(tree, by_totals) }

  (item, after) = try tree.find_from_back(by_totals, totals => totals.count > far)
  expect item == 2 and after == Totals { count: far, sum: 2 * far + 1 }
}

data Line { number: Int, has_error: Bool }
data Counts { lines: Int, errors: Int }
data ByErrors {}

const by_errors = ByErrors {}

ByErrors is Measure {
  Item = Line
  Summary = Counts

  fn identity(self) -> Counts { Counts { lines: 0, errors: 0 } }
  fn of(self, line: Line) -> Counts { Counts { lines: 1, errors: Int(line.has_error) } }
  fn combine(self, left: Counts, right: Counts) -> Counts {
    Counts { lines: left.lines + right.lines, errors: left.errors + right.errors }
  }
}

// The number of the line whose error has this many after it, and the counts after that line.
fn error_from_back(file: FingerTree<ByErrors>, skipped: Int) -> (Int, Counts)? {
  (line, after) = try file.find_from_back(by_errors, counts => counts.errors > skipped)
  (line.number, after)
}

test "each version of a million lines has its own last error" {
  lines = List.filled_by(1_000_000, number => Line { number, has_error: number is 17 | 400_000 })
  file = FingerTree.of(lines, by_errors)
  expect error_from_back(file, 0) == (400_000, Counts { lines: 599_999, errors: 0 })
  expect error_from_back(file, 1) == (17, Counts { lines: 999_982, errors: 1 })

  mended = Line { number: 400_000, has_error: false }
  (_, edited) = try file.replace(mended, by_errors, counts => counts.lines > 400_000)
  expect error_from_back(edited, 0) == (17, Counts { lines: 999_982, errors: 0 })
  expect error_from_back(file, 0) == (400_000, Counts { lines: 599_999, errors: 0 })
}

data ByNarrowSum {}
data ByWideSum {}

ByNarrowSum is Measure {
  Item = i32
  Summary = i32

  fn identity(self) -> i32 { 0 }
  fn of(self, number: i32) -> i32 { number }
  fn combine(self, left: i32, right: i32) -> i32 { left + right }
}

ByWideSum is Measure {
  Item = i32
  Summary = Int

  fn identity(self) -> Int { 0 }
  fn of(self, number: i32) -> Int { number }
  fn combine(self, left: Int, right: Int) -> Int { left + right }
}

// README.md's warning. Every running total fits in an i32, but the third and fourth together don't.
test "a sum needs room for every stretch of neighboring items" {
  var numbers: List<i32> = [0, -1_500_000_000, 1_500_000_000, 1_500_000_000]
  numbers.grow_by(36, 0)
  expect FingerTree.of(numbers, ByNarrowSum {}).summary(ByNarrowSum {}) == 1_500_000_000

  (first, rest) = try FingerTree.of(numbers, ByWideSum {}).pop_front(ByWideSum {})
  expect first == 0 and rest.summary(ByWideSum {}) == 1_500_000_000
}
