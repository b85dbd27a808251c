// A persistent sequence that caches a summary of every subtree.
//
// No call changes a tree. Each returns a new version, which shares nearly all of its memory with
// the old one, and copying a tree takes constant time. Pass the same measure to every call on a
// tree, and on the trees that are made from it.

pub module

import ./tree/measures
import ./tree/nodes { leaf }
import ./tree/spines { Spine }
import ./tree/walks

// How to summarize items. It names the types `Item` and `Summary`, and has three functions:
// `identity()`, `of(item)` and an associative `combine(left, right)`.
pub trait Measure = measures.Measure

// A sequence of M's items. The M keeps a tree from being used with another kind of measure.
pub type FingerTree<M: Measure> { spine: Spine<M> }
  claim @spine.is_balanced(0)

// An iterator that borrows a tree's items.
pub type Walk<M: Measure> = walks.Walk<M>

// An empty tree.
pub fn FingerTree.new() -> FingerTree<M> {
  claim result.items().is_empty()
  claim every measure: M { result.is_measured_by(measure) }

  FingerTree { spine: :empty }
}

// A tree of copies of these items, which takes linear time.
pub fn FingerTree.of(items: [M.Item], measure: M) -> FingerTree<M> {
  claim identical(result.items(), items)
  claim if measure.is_lawful() { result.is_measured_by(measure) }

  var tree = FingerTree<M>()
  for at, item in items {
    invariant identical(tree.items(), items[..at])
    invariant if measure.is_lawful() { tree.is_measured_by(measure) }

    tree = tree.push_back(item, measure)
  }

  tree
}

// Visits the items from front to back, as in `for item in tree.iter()`.
pub fn FingerTree.iter(self) -> Walk<M> {
  claim identical(result.remaining(), @items())

  walks.start(@spine)
}

// Copies of the items, from front to back.
pub fn FingerTree.to_list(self) -> List<M.Item> {
  claim identical(result, @items())

  var items = List<M.Item>()
  for item in @iter() {
    invariant identical(items + _rest.remaining(), @items())

    items.push(item)
  }

  items
}

// The left-to-right fold of all the items. It's cached, so this takes constant time.
pub fn FingerTree.summary(self, measure: M) -> M.Summary {
  claim if measure.is_lawful() and @is_measured_by(measure) {
    identical(result, measure.fold(@items()))
  }

  @spine.summary(measure)
}

// Pushes and pops take logarithmic time at worst, and constant time on average if each version is
// built on the last.
pub fn FingerTree.push_front(take self, take item: M.Item, measure: M) -> FingerTree<M> {
  claim identical(result.items(), [item] + @items())
  claim if measure.is_lawful() and @is_measured_by(measure) { result.is_measured_by(measure) }

  FingerTree { spine: @spine.push_front(leaf(item, measure), measure) }
}

pub fn FingerTree.push_back(take self, take item: M.Item, measure: M) -> FingerTree<M> {
  claim identical(result.items(), @items() + [item])
  claim if measure.is_lawful() and @is_measured_by(measure) { result.is_measured_by(measure) }

  FingerTree { spine: @spine.push_back(leaf(item, measure), measure) }
}

// The claims are written in terms of these definitions, which are never compiled.

// All the items, in order.
pub spec fn FingerTree.items(self) -> [M.Item] { @spine.items() }

// Whether every cached summary is this measure's fold of the items under it.
pub spec fn FingerTree.is_measured_by(self, measure: M) -> Bool { @spine.is_measured_by(measure) }
