#!/bin/sh
# Releases programs with a claim, whose tests read the tree to find its middle.
. test/support/releases.sh
. test/support/programs.sh

# ships_reading NAME ANSWER TEST takes statements on standard input, and puts TEST in each.
ships_reading() {
  statements=$(sed "s|TEST|$3|")
  ships "$1" "$2" <<END
$counting

fn main() {
  tree = Numbers.of([1, 2, 3], by_count)
$statements
}
END
}

replace='(replaced, edited) = tree.replace(9, by_count, TEST)
    else panic("it has three")'

ships_reading halving 'item 2 [1, 9, 3]' 'count => count > tree.summary(by_count) / 2' <<END
  $replace
  Console.print("{label(replaced)} {edited.to_list()}")
END

ships_reading walking "$(printf '%s\n' 'item 2' '[1, 9, 2, 3]' '2 [1, 3]' '2 [1, 9, 3]')" \
  'count => count > tree.iter().count() / 2' <<END
  (_, right) = tree.split(by_count, TEST)
  Console.print(label(right.first() else panic("it has three")))

  longer = tree.insert(9, by_count, TEST)
  Console.print("{longer.to_list()}")

  (removed, rest) = tree.remove(by_count, TEST)
    else panic("it has three")
  Console.print("{removed} {rest.to_list()}")

  $replace
  Console.print("{replaced} {edited.to_list()}")
END
