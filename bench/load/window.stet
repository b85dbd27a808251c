// The maximum of the last 100,000 numbers in a stream.

import fingertree { FingerTree, Measure }
import random
import ./phases { time }

data ByMaximum {}

const by_maximum = ByMaximum {}

ByMaximum is Measure {
  Item = Int
  Summary = Int

  fn identity(self) -> Int { Int.min_value() }
  fn of(self, number: Int) -> Int { number }
  fn combine(self, left: Int, right: Int) -> Int { max(left, right) }
}

pub fn run() {
  var rng = random.new(1)
  time("slide", () => {
    var window = FingerTree<ByMaximum>(), checksum = 0
    for seen in 0..20_000_000 {
      window = window.push_back(rng.below(1 << 30), by_maximum)
      if seen >= 100_000 {
        (_, rest) = window.pop_front(by_maximum) else panic("the window isn't empty")
        window = rest
      }

      checksum += window.summary(by_maximum)
    }

    checksum
  })
}
