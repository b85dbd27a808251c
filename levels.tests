import random
import ./rows { min_width }
import ./tests/helpers { by_count, levels_of, numbers_below }

// Sharing lets this reach 2^55 items.
test "however a tree was built, its depth is logarithmic" (seed: u64) {
  var rng = random.new(seed)
  var tree = numbers_below(3)
  while tree.summary(by_count) < 1 << 55 {
    at = rng.below(tree.summary(by_count))
    (left, right) = (copy tree).split(by_count, count => count > at)
    tree = right.concat(tree, by_count).concat(left, by_count)
    for part in [left, right, tree] {
      expect part.is_empty() or part.summary(by_count) >= min_width.pow(levels_of(part, by_count))
    }
  }
}
