# The start of a program that counts Ints. It has a claim of its own, which isn't about trees, so
# its release proves the package's claims again for each test that it passes.

. test/importing.sh

counting='import local/fingertree { FingerTree, Measure }

data ByCount {}

const by_count = ByCount {}

ByCount is Measure {
  Item = Int
  Summary = Int

  fn identity(self) -> Int { 0 }
  fn of(self, _item: Int) -> Int { 1 }
  fn combine(self, left: Int, right: Int) -> Int { left + right }
}

type Numbers = FingerTree<ByCount>

fn label(item: Int) -> Text {
  claim not result.is_empty()

  "item {item}"
}'
