#!/bin/sh
# Releases a program with a claim, whose tests count a tree's items by walking it.
. test/counting.sh

ships walking "$(printf '%s\n' 'item 2' '[1, 9, 2, 3]' '2 [1, 3]' '2 [1, 9, 3]')" <<END
$counting

fn main() {
  tree = Numbers.of([1, 2, 3], by_count)
  (_, right) = tree.split(by_count, count => count > tree.iter().count() / 2)
  Console.print(label(right.first() else panic("it has three")))

  longer = tree.insert(9, by_count, count => count > tree.iter().count() / 2)
  Console.print("{longer.to_list()}")

  (removed, rest) = tree.remove(by_count, count => count > tree.iter().count() / 2)
    else panic("it has three")
  Console.print("{removed} {rest.to_list()}")

  (replaced, edited) = tree.replace(9, by_count, count => count > tree.iter().count() / 2)
    else panic("it has three")
  Console.print("{replaced} {edited.to_list()}")
}
END
