#!/bin/sh
# Releases a program that has a claim and makes every call, and whose measure asks a port in `of`.
# The prover can't use the package's claims about summaries for it, so this takes a few minutes.
. test/support/releases.sh
. test/support/programs.sh

ships font "$(printf '%s\n' 'two at 24' 'one two three: 88 px' 'two two one six ten three' '24 2 1 3' 'two before 40' 'a b b a 2 false')" <<END
$(measuring_width 0 'Font.width(word)' 'left + right')

const by_width = ByWidth {}

type Words = FingerTree<ByWidth>

fn label(words: Words) -> Text {
  claim not result.is_empty()

  "{words.to_list().join(" ")}: {words.summary(by_width)} px"
}

fn use_places(words: Words) {
  (word, before) = words.find(by_width, width => width > 30) else panic("it's wider")
  Console.print("{word} at {before}")
  (left, right) = words.split(by_width, width => width > 30)
  Console.print(label(left.concat(right, by_width)))

  (replaced, edited) = words.replace("six", by_width, width => width > 30) else panic("it's wider")
  (removed, _) = words.remove(by_width, width => width > 30) else panic("it's wider")
  longer = edited.insert("ten", by_width, width => width > 50)
  Console.print("{replaced} {removed} {longer.to_list().join(" ")}")

  between = words.summary_between(by_width, width => width > 30, width => width > 50)
  ahead = words.iter_from(by_width, width => width > 30).count()
  behind = words.iter_back_from(by_width, width => width > 30).count()
  Console.print("{between} {ahead} {behind} {words.iter_back().count()}")

  (last, after) = words.find_from_back(by_width, width => width > 50) else panic("it's wider")
  Console.print("{last} before {after}")
}

fn use_ends() {
  pair = Words().push_front("a", by_width).push_back("b", by_width)
  (back, rest) = pair.pop_back(by_width) else panic("it has two")
  (front, _) = rest.pop_front(by_width) else panic("it has one")
  ends = "{pair.first() else ""} {pair.last() else ""}"
  Console.print("{ends} {back} {front} {pair.iter().count()} {pair.is_empty()}")
}

fn main() {
  with Font = Monospace { pixels: 8 } {
    use_places(Words.of(["one", "two", "three"], by_width))
    use_ends()
  }
}
END
