#!/bin/sh
# Releases a program with a claim, whose test asks a tree for its summary.
. test/counting.sh

ships halving 'item 2 [1, 9, 3]' <<END
$counting

fn main() {
  tree = Numbers.of([1, 2, 3], by_count)
  (replaced, edited) = tree.replace(9, by_count, count => count > tree.summary(by_count) / 2)
    else panic("it has three")
  Console.print("{label(replaced)} {edited.to_list()}")
}
END
