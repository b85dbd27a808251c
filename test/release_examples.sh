#!/bin/sh
# Releases README.md's example and a few other small programs, each from a project of its own.
. test/support/releases.sh
. test/support/programs.sh

sed -n '/^```stet$/,/^```$/p' README.md | grep -v '^```' |
  ships readme "$(printf '%s\n' 'two starts at 4' 'one six three' 'one two three')"

ships tour "$(printf '%s\n' 'one is at 5' 'two is at 4' 'six or three' 7 three 'six ' \
  three 'two ' 'one ' 'two has 5 after it')" <<'END'
import local/fingertree { FingerTree, Measure }

data ByLength {}

ByLength is Measure {
  Item = Text
  Summary = Int

  fn identity(self) -> Int { 0 }
  fn of(self, word: Text) -> Int { word.size }
  fn combine(self, left: Int, right: Int) -> Int { left + right }
}

fn main() {
  by_length = ByLength {}
  words = FingerTree.of(["one ", "two ", "three"], by_length)
  longer = words.push_front("zero ", by_length)

  // The right half starts with the word that has offset 6 in it.
  (left, right) = longer.split(by_length, length => length > 6)
  Console.print("{right.first() else "nothing"}is at {left.summary(by_length)}")  // one is at 5

  // The same kind of test names a place to read or edit, without taking the tree apart.
  (found, start) = words.find(by_length, length => length > 6) else panic("it's longer")
  Console.print("{found}is at {start}")  // two is at 4
  (_, edited) = words.replace("six ", by_length, length => length > 6) else panic("it's longer")
  (_, shorter) = edited.remove(by_length, length => length > 0) else panic("it's longer")
  revised = shorter.insert("or ", by_length, length => length > 4)
  Console.print(revised.to_list().join(""))  // six or three

  between = revised.summary_between(by_length, length => length > 0, length => length > 7)
  Console.print("{between}")  // 7, for "six " and "or "
  for word in revised.iter_from(by_length, length => length > 7) { Console.print(word) }  // three
  for word in revised.iter_back_from(by_length, length => length > 4) { Console.print(word) }  // six
  for word in words.iter_back() { Console.print(word) }  // Still the first three words, last first.

  // From the back, the test is asked about the last word, the last two, and so on.
  (word, after) = words.find_from_back(by_length, length => length > 5) else panic("it's longer")
  Console.print("{word}has {after} after it")  // two has 5 after it
}
END

ships queue '1 2' <<'END'
import local/fingertree { FingerTree, Measure }

data ByCount {}

ByCount is Measure {
  Item = Int
  Summary = Int

  fn identity(self) -> Int { 0 }
  fn of(self, _number: Int) -> Int { 1 }
  fn combine(self, left: Int, right: Int) -> Int { left + right }
}

fn main() {
  by_count = ByCount {}
  var queue = FingerTree<ByCount>()
  for number in 1..=3 { queue = queue.push_back(number, by_count) }
  (item, rest) = queue.pop_front(by_count) else panic("the queue has items")
  Console.print("{item} {rest.summary(by_count)}")
}
END

ships priorities '9 8' <<'END'
import local/fingertree { FingerTree, Measure }

data ByMaximum {}

ByMaximum is Measure {
  Item = u8
  Summary = u8

  fn identity(self) -> u8 { 0 }
  fn of(self, priority: u8) -> u8 { priority }
  fn combine(self, left: u8, right: u8) -> u8 { max(left, right) }
}

fn main() {
  by_maximum = ByMaximum {}
  tree = FingerTree.of([3, 9, 8, 1], by_maximum)
  highest = tree.summary(by_maximum)
  (left, right) = tree.split(by_maximum, maximum => maximum >= highest)
  (item, rest) = right.pop_front(by_maximum) else panic("the right half starts with the highest")
  Console.print("{item} {left.concat(rest, by_maximum).summary(by_maximum)}")
}
END

ships texts "$(printf '%s\n' abcdabcd 'a d' 'abc dabcd' 'bcdabc false' '6 6' abcd)" <<'END'
import local/fingertree { FingerTree, Measure }

data Joining {}

Joining is Measure {
  Item = Text
  Summary = Text

  fn identity(self) -> Text { "" }
  fn of(self, text: Text) -> Text { text }
  fn combine(self, left: Text, right: Text) -> Text { left + right }
}

fn main() {
  joining = Joining {}
  four = FingerTree.of(["b", "c"], joining).push_front("a", joining).push_back("d", joining)
  doubled = four.concat(four, joining)
  Console.print(doubled.summary(joining))
  Console.print("{doubled.first() else "none"} {doubled.last() else "none"}")

  (left, right) = doubled.split(joining, text => text.size > 3)
  Console.print("{left.summary(joining)} {right.summary(joining)}")

  (_, shorter) = doubled.pop_front(joining) else panic("the tree has items")
  (_, rest) = shorter.pop_back(joining) else panic("the tree has items")
  Console.print("{rest.summary(joining)} {rest.is_empty()}")
  Console.print("{rest.iter().count()} {rest.to_list().size}")
  Console.print(four.summary(joining))
}
END

# The item at which the test first turns true starts the right half.
ships halves "$(printf '%s\n' '[one ] [two |three]' '[] [one |two |three]')" <<'END'
import local/fingertree { FingerTree, Measure }

data ByLength {}

ByLength is Measure {
  Item = Text
  Summary = Int

  fn identity(self) -> Int { 0 }
  fn of(self, word: Text) -> Int { word.size }
  fn combine(self, left: Int, right: Int) -> Int { left + right }
}

fn show(halves: (FingerTree<ByLength>, FingerTree<ByLength>)) {
  Console.print("[{halves.0.to_list().join("|")}] [{halves.1.to_list().join("|")}]")
}

fn main() {
  by_length = ByLength {}
  words = FingerTree.of(["one ", "two ", "three"], by_length)
  show(words.split(by_length, length => length > 4))
  show(words.split(by_length, length => length >= 4))
}
END

# A measure may ask a port, as an editor asks its font how wide a word is.
ships widths '88 two' <<END
$(measuring_width 0 'Font.width(word)' 'left + right')

fn main() {
  with Font = Monospace { pixels: 8 } {
    by_width = ByWidth {}
    words = FingerTree.of(["one", "two", "three"], by_width)
    (_, right) = words.split(by_width, width => width > 30)
    Console.print("{words.summary(by_width)} {right.first() else "nothing"}")
  }
}
END
