#!/bin/sh
# Shows the limit that README.md gives for ports: a program that has a claim isn't released if its
# measure uses a port in `identity` or `combine`. If this fails, the limit may be out of date. The
# prover takes several minutes to give up on each.
. test/importing.sh

# is_refused NAME IDENTITY COMBINE
is_refused() (
  name=$1
  passes stet new "$work/$name" tool empty
  cd "$work/$name"
  cat > src/main.stet <<END
import local/fingertree { FingerTree, Measure }

port Font {
  gap() -> Int
}

type Monospace {}

Monospace is Font {
  fn gap(self) -> Int { 0 }
}

data ByWidth {}

ByWidth is Measure {
  Item = Text
  Summary = Int

  fn identity(self) -> Int { $2 }
  fn of(self, word: Text) -> Int { 8 * word.size }
  fn combine(self, left: Int, right: Int) -> Int { $3 }
}

fn label(width: Int) -> Text {
  claim not result.is_empty()

  "{width} px"
}

fn main() {
  with Font = Monospace {} {
    by_width = ByWidth {}
    words = FingerTree.of(["one", "two", "three"], by_width)
    (left, right) = words.split(by_width, width => width > 30)
    (_, rest) = right.concat(left, by_width).pop_front(by_width) else panic("it has words")
    Console.print(label(rest.summary(by_width)))
  }
}
END
  passes stet add "$package" local/fingertree
  passes stet build
  if output=$(stet release 2>&1); then fail "it was released"; fi
  echo "$output" | grep -q 'deps/local.fingertree/.*: not proved' || fail "it failed in another way"
)

is_refused identity 'Font.gap()' 'left + right'
is_refused combine 0 'left + Font.gap() + right'
