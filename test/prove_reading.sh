#!/bin/sh
# All that the package knows of a test is the claim on `Measure.passes`. A release may get by without
# it, if the prover happens to find another way. So this asks for that claim by name, in a copy of
# the package, for tests that read a tree. slow/release_each_read.sh releases a program for each.
. test/support/releases.sh
. test/support/programs.sh
. test/support/reads.sh

name=passes
cp -r . "$work/package"
mkdir "$work/package/reading"
cat > "$work/package/reading/main.stet" <<END
$(echo "$counting" | sed 's|local/fingertree|fingertree|')

fn main() {
  tree = Numbers.of([1, 2, 3], by_count)
$(echo "$basic_reads" | sed 's/.*/  Console.print(label(tree.find(by_count, count => &)?.0 else 0))/')
}
END
cd "$work/package"
passes stet prove reading/main.stet Measure.passes
