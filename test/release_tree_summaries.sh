#!/bin/sh
# Releases programs with a claim, whose summary is itself a tree that their tests read.
. test/support/releases.sh
. test/support/programs.sh

replace='(replaced, _) = tree.replace(9, by_items, items => items.summary(by_count) > 1)
    else panic("it has three")
  Console.print(label(replaced))'

split='(_, right) = tree.split(by_items, items => items.iter().has(6))
  Console.print(label(right.first() else panic("it has three")))'

# ships_calls NAME ANSWER CALLS
ships_calls() {
  ships "$1" "$2" <<END
$counting

data ByItems {}

const by_items = ByItems {}

ByItems is Measure {
  Item = Int
  Summary = Numbers

  fn identity(self) -> Numbers { Numbers() }
  fn of(self, item: Int) -> Numbers { Numbers.of([item], by_count) }
  fn combine(self, left: Numbers, right: Numbers) -> Numbers { left.concat(right, by_count) }
}

fn main() {
  tree = FingerTree.of([5, 6, 7], by_items)
  $3
}
END
}

ships_calls replace 'item 6' "$replace"
ships_calls split 'item 6' "$split"
ships_calls both "$(printf '%s\n' 'item 6' 'item 6')" "$replace
  $split"
