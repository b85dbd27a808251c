#!/bin/sh
# Shows the limit that README.md gives for ports: a program that has a claim isn't released if its
# measure uses a port in `identity` or `combine`. If this fails, the limit may be out of date. The
# prover takes several minutes to give up on each.
. test/support/releases.sh
. test/support/programs.sh

# measure_is_refused NAME IDENTITY COMBINE
measure_is_refused() {
  is_refused "$1" <<END
$(measuring_width "$2" '8 * word.size' "$3")

fn label(width: Int) -> Text {
  claim not result.is_empty()

  "{width} px"
}

fn main() {
  with Font = Monospace { pixels: 8 } {
    by_width = ByWidth {}
    words = FingerTree.of(["one", "two", "three"], by_width)
    (left, right) = words.split(by_width, width => width > 30)
    (_, rest) = right.concat(left, by_width).pop_front(by_width) else panic("it has words")
    Console.print(label(rest.summary(by_width)))
  }
}
END
}

measure_is_refused identity 'Font.width("")' 'left + right'
measure_is_refused combine 0 'left + Font.width("") + right'
