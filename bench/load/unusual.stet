// Callers that a design for the other loads could make slower.

import fingertree { FingerTree, Measure }
import random
import ./phases { time }

data ByBytes {}
data ByBreaks {}

const by_bytes = ByBytes {}
const by_breaks = ByBreaks {}

ByBytes is Measure {
  Item = Text
  Summary = Int

  fn identity(self) -> Int { 0 }
  fn of(self, piece: Text) -> Int { piece.size }
  fn combine(self, left: Int, right: Int) -> Int { left + right }
}

// Measuring an item takes as long as reading it.
ByBreaks is Measure {
  Item = Text
  Summary = Int

  fn identity(self) -> Int { 0 }
  fn of(self, piece: Text) -> Int { piece.count("\n") }
  fn combine(self, left: Int, right: Int) -> Int { left + right }
}

// Swaps the halves of a kept version, at random places.
fn rotate<M: Measure>(tree: FingerTree<M>, measure: M, size_of: fn(M.Summary) -> Int) -> Int {
  var rng = random.new(1), checksum = 0
  for _ in 0..200_000 {
    at = rng.below(size_of(tree.summary(measure)))
    (left, right) = tree.split(measure, summary => size_of(summary) > at)
    checksum += size_of(left.summary(measure))
    checksum += size_of(right.concat(left, measure).summary(measure))
  }

  checksum
}

pub fn run() {
  time("trees of three items", () => {
    var checksum = 0
    for round in 0..2_000_000 {
      tree = FingerTree.of(["a", "bc", "def"], by_bytes)
      (left, right) = tree.split(by_bytes, size => size > round % 6)
      checksum += right.concat(left, by_bytes).first()?.size else 0
    }

    checksum
  })

  time("a queue that runs backward", () => {
    var queue = FingerTree.of(List.filled_by(100_000, n => "job {n}"), by_bytes)
    var checksum = 0
    for round in 0..5_000_000 {
      (job, rest) = queue.pop_back(by_bytes) else panic("it isn't empty")
      queue = rest.push_front(job, by_bytes)
      checksum += queue.last()?.size else 0
      if round % 500_000 == 0 { checksum += queue.to_list().size }
    }

    checksum
  })

  time("finds from the back", () => {
    jobs = FingerTree.of(List.filled_by(100_000, n => "job {n}"), by_bytes)
    var rng = random.new(1), checksum = 0
    for _ in 0..1_000_000 {
      at = rng.below(jobs.summary(by_bytes))
      (job, after) = jobs.find_from_back(by_bytes, size => size > at) else panic("it's that long")
      checksum += job.size + after
    }

    checksum
  })

  time("typing near the ends", () => {
    var checksum = 0
    for size in [20, 1000, 5000] {
      var lines = FingerTree.of(List.filled_by(size, n => n.zero_pad(4)), by_bytes)
      var history = Deque<FingerTree<ByBytes>>()
      for round in 0..200_000 {
        history.push_back(lines)
        if history.size > 64 { history.pop_front() }
        at = 4 * (round / 100 % 40 - 20).floor_mod(size)
        (line, edited) =
          lines.replace("text", by_bytes, bytes => bytes > at) else panic("it's that long")
        (lines, checksum) = (edited, checksum + line.size)
      }
    }

    checksum
  })

  pages = List.filled(2000, "A line of a long page.\n".repeat(1000))
  time("large items", () => rotate(FingerTree.of(pages, by_bytes), by_bytes, size => size))
  time("a slow measure", () => rotate(FingerTree.of(pages, by_breaks), by_breaks, size => size))

  time("a queue whose every version is kept", () => {
    var versions = List<FingerTree<ByBytes>>(), tree = FingerTree<ByBytes>()
    for round in 0..1_000_000 {
      tree = tree.push_back("job {round}", by_bytes)
      if round % 3 == 2 {
        tree = (tree.pop_front(by_bytes) else panic("it isn't empty")).1
      }

      versions.push(tree)
    }

    versions.sum(version => version.summary(by_bytes))
  })
}
