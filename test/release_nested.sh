#!/bin/sh
# Releases a program whose items hold trees, and whose measure reads those. It has a claim of its
# own, so its release proves the package's claims again for that measure.
. test/importing.sh

ships outline '3 lines' <<'END'
import local/fingertree { FingerTree, Measure }

data Section { subsections: FingerTree<ByLines> }
data ByLines {}

const by_lines = ByLines {}

ByLines is Measure {
  Item = Section
  Summary = Int

  fn identity(self) -> Int { 0 }
  fn of(self, section: Section) -> Int { 1 + section.subsections.summary(self) }
  fn combine(self, left: Int, right: Int) -> Int { left + right }
}

fn label(lines: Int) -> Text {
  claim not result.is_empty()

  "{lines} lines"
}

fn main() {
  leaf = Section { subsections: FingerTree() }
  chapter = Section { subsections: FingerTree.of([leaf, leaf], by_lines) }
  Console.print(label(FingerTree.of([chapter], by_lines).summary(by_lines)))
}
END
