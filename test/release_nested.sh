#!/bin/sh
# Releases a program whose items hold trees, and whose measure asks those for their summaries. It
# has a claim of its own, so its release proves the package's claims again, for every call.
#
# Keep `of` this plain. With a call of `first` or `iter` in it too, the program is released even if
# the claims about `summary` lead back to `of`.
. test/support/releases.sh

ships outline "$(printf '%s\n' '3 lines, 6 lines, 3 lines' '2 2 false true' '3 7 lines 3 1 1 2' 3)" <<'END'
import local/fingertree { FingerTree, Measure }

type Outline = FingerTree<ByLines>

data Section { subsections: Outline }
data ByLines {}

const by_lines = ByLines {}

ByLines is Measure {
  Item = Section
  Summary = Int

  fn identity(self) -> Int { 0 }
  fn of(self, section: Section) -> Int { 1 + section.subsections.summary(self) }
  fn combine(self, left: Int, right: Int) -> Int { left + right }
}

fn label(outline: Outline) -> Text {
  claim not result.is_empty()

  "{outline.summary(by_lines)} lines"
}

fn main() {
  leaf = Section { subsections: Outline() }
  chapter = Section { subsections: Outline.of([leaf, leaf], by_lines) }
  book = Outline().push_back(chapter, by_lines).push_front(chapter, by_lines)
  (left, right) = book.split(by_lines, lines => lines > 3)
  longer = right.concat(left, by_lines).concat(left, by_lines)
  (_, shorter) = longer.pop_front(by_lines) else panic("it has three chapters")
  (_, rest) = shorter.pop_back(by_lines) else panic("it has two chapters")
  Console.print("{label(left)}, {label(shorter)}, {label(rest)}")
  has_ends = book.first() is not none and book.last() is not none
  Console.print("{book.iter().count()} {book.to_list().size} {book.is_empty()} {has_ends}")

  (_, before) = book.find(by_lines, lines => lines > 3) else panic("it has two chapters")
  (_, edited) = book.replace(leaf, by_lines, lines => lines > 3) else panic("it has two chapters")
  (_, cut) = edited.remove(by_lines, lines => lines > 0) else panic("it has a chapter")
  revised = cut.concat(left, by_lines).insert(chapter, by_lines, lines => lines > 1)
  between = book.summary_between(by_lines, lines => lines > 0, lines => lines > 3)
  ahead = book.iter_from(by_lines, lines => lines > 3).count()
  behind = book.iter_back_from(by_lines, lines => lines > 3).count()
  Console.print("{before} {label(revised)} {between} {ahead} {behind} {book.iter_back().count()}")

  (_, after) = book.find_from_back(by_lines, lines => lines > 3) else panic("it has two chapters")
  Console.print("{after}")
}
END
