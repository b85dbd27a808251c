// Makes sample trees. Trees of the same items have other shapes if they were made in other ways.

import ../fingertree { FingerTree, Measure }

pub type Side = front | back

pub fn pushed<M: Measure>(
  take tree: FingerTree<M>,
  take item: M.Item,
  side: Side,
  measure: M,
) -> FingerTree<M> {
  if side is :front { tree.push_front(item, measure) } else { tree.push_back(item, measure) }
}

pub fn popped<M: Measure>(take tree: FingerTree<M>, side: Side, measure: M) -> FingerTree<M> {
  removal = if side is :front { tree.pop_front(measure) } else { tree.pop_back(measure) }
  (removal else panic("the test popped an empty tree")).1
}

// A tree of these items, all pushed on this side. That fills the same side of each level.
pub fn grown<M: Measure>(items: [M.Item], side: Side, measure: M) -> FingerTree<M> {
  if side is :back { return FingerTree.of(items, measure) }
  var tree = FingerTree<M>()
  for item in reverse items { tree = tree.push_front(item, measure) }
  tree
}

// Pushes leave chains at the ends, a cut leaves levels without a digit, and a concatenation leaves
// a joint. Pops leave a run that remembers the summaries of its rests.
pub type Shape = pushed_back | pushed_front | pushed_on_both | cut_out | rejoined | popped

// A tree of `items`. One that's `:cut_out` or `:popped` had `extra` on each side of them at first.
// `size_of` says how many items a summary is of.
pub fn shaped<M: Measure>(
  items: [M.Item],
  shape: Shape,
  extra: [M.Item],
  measure: M,
  size_of: fn(M.Summary) -> Int,
) -> FingerTree<M> {
  match shape {
    :pushed_back => grown(items, :back, measure)
    :pushed_front => grown(items, :front, measure)
    :pushed_on_both => {
      var tree = FingerTree<M>()
      middle = items.size.ceil_div(2)
      for steps in 0..middle {
        tree = tree.push_front(items[middle - 1 - steps], measure)
        if items.get(middle + steps) is some(item) { tree = tree.push_back(item, measure) }
      }

      tree
    }
    :cut_out => {
      padded = FingerTree.of(extra + items + extra, measure)
      (_, right) = padded.split(measure, summary => size_of(summary) > extra.size)
      right.split(measure, summary => size_of(summary) > items.size).0
    }
    :rejoined => {
      whole = FingerTree.of(items, measure)
      (left, right) = whole.split(measure, summary => size_of(summary) > items.size / 2)
      left.concat(right, measure)
    }
    :popped => {
      var tree = FingerTree.of(extra + items + extra, measure)
      for _ in extra { tree = popped(popped(tree, :front, measure), :back, measure) }
      tree
    }
  }
}
