// A persistent sequence that caches a summary of every subtree.
//
// No call changes a tree. Each returns a new version, which shares nearly all of its memory with
// the old one, and copying a tree takes constant time. Pass the same measure to every call on a
// tree, and on the trees that are made from it.

pub module

// Every `never` in the package is proved to be out of reach.
must only panic explicitly

import ./measures { fold_of_parts }
import ./nodes { leaf }
import ./spines { Spine, depth_is_logarithmic }
import ./splits { Cut, cut_spine }
import ./walks

// How to summarize items. It names the types `Item` and `Summary`, and has three functions:
// `identity()`, `of(item)` and an associative `combine(left, right)`.
pub trait Measure = measures.Measure

// A sequence of M's items. The M keeps a tree from being used with another kind of measure.
pub type FingerTree<M: Measure> { spine: Spine<M> }
  claim @spine.is_balanced(0)

// An iterator that borrows a tree's items.
pub type Walk<M: Measure> = walks.Walk<M>

// An empty tree.
pub fn FingerTree.new() -> FingerTree<M> {
  claim result.items().is_empty()
  claim every measure: M { result.is_measured_by(measure) }

  FingerTree { spine: :empty }
}

// A tree of copies of these items, which takes linear time.
pub fn FingerTree.of(items: [M.Item], measure: M) -> FingerTree<M> {
  claim identical(result.items(), items)
  claim if measure.is_lawful() { result.is_measured_by(measure) }

  var tree = FingerTree<M>()
  for item in items { tree = tree.push_back(item, measure) }

  tree
}

// Visits the items from front to back, as in `for item in tree.iter()`.
pub fn FingerTree.iter(self) -> Walk<M> {
  claim identical(result.remaining(), @items())

  walks.start(@spine)
}

// Copies of the items, from front to back.
pub fn FingerTree.to_list(self) -> List<M.Item> {
  claim terminates
  claim identical(result, @items())

  var items = List<M.Item>()
  for item in @iter() {
    invariant identical(items + _rest.remaining(), @items())
    decreases _rest.remaining().size

    items.push(item)
  }

  items
}

// The left-to-right fold of all the items. It's cached, so this takes constant time.
pub fn FingerTree.summary(self, measure: M) -> M.Summary {
  claim if measure.is_lawful() and @is_measured_by(measure) {
    identical(result, measure.fold(@items()))
  }

  @spine.summary(measure)
}

pub fn FingerTree.is_empty(self) -> Bool {
  claim result == @items().is_empty()

  @spine is :empty
}

// The item at the front, or none if the tree is empty. This and `last` take constant time.
pub fn FingerTree.first(self) -> read M.Item? {
  claim identical(result, @items().first())

  match @spine {
    :empty => none
    :single(node) => node.item()
    :deep(_, front, _, _) => front.first().item()
  }
}

pub fn FingerTree.last(self) -> read M.Item? {
  claim identical(result, @items().last())

  match @spine {
    :empty => none
    :single(node) => node.item()
    :deep(_, _, _, back) => back.last().item()
  }
}

// Pushes and pops take logarithmic time at worst, and constant time on average if each version is
// built on the last.
pub fn FingerTree.push_front(take self, take item: M.Item, measure: M) -> FingerTree<M> {
  claim identical(result.items(), [item] + @items())
  claim if measure.is_lawful() and @is_measured_by(measure) { result.is_measured_by(measure) }

  FingerTree { spine: @spine.push_front(leaf(item, measure), measure) }
}

pub fn FingerTree.push_back(take self, take item: M.Item, measure: M) -> FingerTree<M> {
  claim identical(result.items(), @items() + [item])
  claim if measure.is_lawful() and @is_measured_by(measure) { result.is_measured_by(measure) }

  FingerTree { spine: @spine.push_back(leaf(item, measure), measure) }
}

// A copy of the first item and the tree without it, or none if the tree is empty.
pub fn FingerTree.pop_front(take self, measure: M) -> (M.Item, FingerTree<M>)? {
  claim if result is some((item, rest)) {
    identical([item] + rest.items(), @items())
  } else {
    @items().is_empty()
  }

  claim if result is some((_, rest)) and measure.is_lawful() and @is_measured_by(measure) {
    rest.is_measured_by(measure)
  }

  if @is_empty() { return none }
  (node, spine) = @spine.pop_front(measure)
  (node.item(), FingerTree { spine })
}

// A copy of the last item and the tree without it, or none if the tree is empty.
pub fn FingerTree.pop_back(take self, measure: M) -> (M.Item, FingerTree<M>)? {
  claim if result is some((item, rest)) {
    identical(rest.items() + [item], @items())
  } else {
    @items().is_empty()
  }

  claim if result is some((_, rest)) and measure.is_lawful() and @is_measured_by(measure) {
    rest.is_measured_by(measure)
  }

  if @is_empty() { return none }
  (node, spine) = @spine.pop_back(measure)
  (node.item(), FingerTree { spine })
}

// This tree's items followed by `other`'s, in logarithmic time.
pub fn FingerTree.concat(take self, take other: FingerTree<M>, measure: M) -> FingerTree<M> {
  claim identical(result.items(), @items() + other.items())
  claim if measure.is_lawful() and @is_measured_by(measure) and other.is_measured_by(measure) {
    result.is_measured_by(measure)
  }

  FingerTree { spine: @spine.concat(:zero, other.spine, measure) }
}

// Cuts the tree in two, in logarithmic time. `test` is asked about the summaries of prefixes, and
// has to stay true once it turns true. The right half starts with the item that turns it true, and
// is empty if none does. Any other test gets a cut at an unspecified place, but loses no item.
pub fn FingerTree.split(
  take self,
  measure: M,
  test: fn(M.Summary) -> Bool,
) -> (FingerTree<M>, FingerTree<M>) {
  claim identical(result.0.items() + result.1.items(), @items())
  claim if measure.is_lawful() and @is_measured_by(measure) {
    result.0.is_measured_by(measure) and result.1.is_measured_by(measure)
  }

  claim if measure.is_lawful() and @is_measured_by(measure) {
    turns_true_at(@items(), result.0.items().size, measure, test)
  }

  start = measure.identity()
  if test(start) { return (FingerTree(), self) }
  if @is_empty() or not test(@summary(measure)) { return (self, FingerTree()) }
  spec items = @items()
  Cut { left, node, right, .. } = cut_spine(@spine, start, measure, test)
  proof if measure.is_lawful() { fold_of_parts(measure, left.items(), node.items()) }
  prove identical(items[..left.items().size + 1], left.items() + node.items())
  (FingerTree { spine: left }, FingerTree { spine: right.push_front(node, measure) })
}

// The claims are written in terms of these definitions, which are never compiled.

// All the items, in order.
pub spec fn FingerTree.items(self) -> [M.Item] { @spine.items() }

// Whether every cached summary is this measure's fold of the items under it.
pub spec fn FingerTree.is_measured_by(self, measure: M) -> Bool { @spine.is_measured_by(measure) }

// Whether the test is false of the items before `at`, and true with one more, if there is one. A
// test that's already true of no items turns true at 0.
pub spec fn turns_true_at<M: Measure>(
  items: [M.Item],
  at: Int,
  measure: M,
  test: fn(M.Summary) -> Bool,
) -> Bool {
  if test(measure.fold([])) { return at == 0 }
  0 <= at <= items.size
    and not test(measure.fold(items[..at]))
    and (at == items.size or test(measure.fold(items[..at + 1])))
}

// However a tree was built, at most log2(n) of its levels have two ends.
pub proof fn is_shallow<M: Measure>(tree: FingerTree<M>) {
  claim tree.items().is_empty() or tree.items().size >= 1 << tree.spine.depth()

  if tree.spine is not :empty { depth_is_logarithmic(tree.spine, 0) }
}
