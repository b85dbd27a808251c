#!/bin/sh
# Gives a test that reads a tree to every call that takes one, in a program that has a claim. It
# releases a program for each such test, and one for a test that does all of their reading.
. test/support/releases.sh
. test/support/programs.sh
. test/support/reads.sh

# ships_test NAME TEST
ships_test() {
  ships "$1" "$(printf '%s\n' 'item 2 [1] 2 2 2 [1, 9, 2, 3]' '1 2 2 1')" <<END
$counting

fn use_places(tree: Numbers, test: fn(Int) -> Bool) {
  (found, _) = tree.find(by_count, test) else panic("it has three")
  (left, _) = tree.split(by_count, test)
  (from_back, _) = tree.find_from_back(by_count, test) else panic("it has three")
  (replaced, _) = tree.replace(9, by_count, test) else panic("it has three")
  (removed, _) = tree.remove(by_count, test) else panic("it has three")
  longer = tree.insert(9, by_count, test).to_list()
  Console.print("{label(found)} {left.to_list()} {from_back} {replaced} {removed} {longer}")

  before = tree.summary_between(by_count, _ => true, test)
  after = tree.summary_between(by_count, test, _ => false)
  ahead = tree.iter_from(by_count, test).count()
  behind = tree.iter_back_from(by_count, test).count()
  Console.print("{before} {after} {ahead} {behind}")
}

fn main() {
  tree = Numbers.of([1, 2, 3], by_count)
  use_places(tree, count => $2)
}
END
}

for n in $(seq "$(echo "$all_reads" | wc -l)"); do
  ships_test "test_$n" "$(line "$n" "$all_reads")"
done

ships_test every_read "$(echo "$all_reads" | sed '2,$s/^/    and /')"
