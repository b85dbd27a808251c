// A persistent sequence that caches a summary of every subtree.
//
// No call changes a tree. Each returns a new version, which shares nearly all of its memory with
// the old one, and copying a tree takes constant time. Pass the same measure to every call on a
// tree, and on the trees that are made from it.

pub module

// Every `never` in the package is proved to be out of reach.
must only panic explicitly

import hint
import ./cuts { RowCut, cut_end, cut_row, cut_spine }
import ./ends { End, few, leaf_of }
import ./joins { join_levels }
import ./levels { Level, Middle, is_balanced, is_measured_by, items_of, popped, pushed }
import ./measures
import ./rows { width }
import ./runs { Side }
import ./walks

// How to summarize items. It names the types `Item` and `Summary`, and has three functions:
// `identity()`, `of(item)` and an associative `combine(left, right)`.
pub trait Measure = measures.Measure

// A sequence of M's items. The M keeps a tree from being used with another kind of measure.
pub type FingerTree<M: Measure> { front: End<M>, middle: Middle<M>, back: End<M> }
  tested claim @front.is_balanced() and is_balanced(@middle, 1) and @back.is_balanced()
  // So the first and last items are always in reach.
  tested claim @middle is none or (@front is not :empty and @back is not :empty)

// An iterator that borrows a tree's items.
pub type Walk<M: Measure> = walks.Walk<M>

// An empty tree.
pub fn FingerTree.new() -> FingerTree<M> {
  tested claim result.items().is_empty()
  tested claim every measure: M { result.is_measured_by(measure) }

  FingerTree { front: :empty, middle: none, back: :empty }
}

// A tree of copies of these items, which takes linear time.
pub fn FingerTree.of(items: [M.Item], measure: M) -> FingerTree<M> {
  tested claim identical(result.items(), items)
  tested claim if measure.is_lawful() { result.is_measured_by(measure) }

  var tree = FingerTree<M>()
  for item in items { tree = tree.push_back(item, measure) }

  tree
}

// Visits the items from front to back, as in `for item in tree.iter()`.
pub fn FingerTree.iter(self) -> Walk<M> {
  tested claim identical(result.remaining(), @items())

  walks.start(@front, @middle, @back)
}

// Copies of the items, from front to back.
pub fn FingerTree.to_list(self) -> List<M.Item> {
  claim terminates
  tested claim identical(result, @items())

  var items = List<M.Item>()
  for item in @iter() { items.push(item) }
  items
}

// The left-to-right fold of all the items. Its parts are cached, so this takes constant time.
pub inline fn FingerTree.summary(self, measure: M) -> M.Summary {
  tested claim if measure.is_lawful() and @is_measured_by(measure) {
    identical(result, measure.fold(@items()))
  }

  spine = @middle else return measure.combine(@front.summary(measure), @back.summary(measure))
  measure.combine(measure.combine(@front.summary(measure), spine.summary), @back.summary(measure))
}

pub fn FingerTree.is_empty(self) -> Bool {
  tested claim result == @items().is_empty()

  @front is :empty and @back is :empty
}

// The item at the front, or none if the tree is empty. This and `last` take constant time.
pub fn FingerTree.first(self) -> read M.Item? {
  tested claim identical(result, @items().first())

  @front.item(:front, :front) else @back.item(:front, :back)
}

pub fn FingerTree.last(self) -> read M.Item? {
  tested claim identical(result, @items().last())

  @back.item(:back, :back) else @front.item(:back, :front)
}

// Pushes and pops take logarithmic time at worst, and constant time on average if each version is
// built on the last.
pub inline fn FingerTree.push_front(take self, take item: M.Item, measure: M) -> FingerTree<M> {
  tested claim identical(result.items(), [item] + @items())
  tested claim if measure.is_lawful() and @is_measured_by(measure) {
    result.is_measured_by(measure)
  }

  push(edit @front, edit @middle, edit @back, item, :front, measure)
  self
}

pub inline fn FingerTree.push_back(take self, take item: M.Item, measure: M) -> FingerTree<M> {
  tested claim identical(result.items(), @items() + [item])
  tested claim if measure.is_lawful() and @is_measured_by(measure) {
    result.is_measured_by(measure)
  }

  push(edit @back, edit @middle, edit @front, item, :back, measure)
  self
}

// A copy of the first item and the tree without it, or none if the tree is empty.
pub inline fn FingerTree.pop_front(take self, measure: M) -> (M.Item, FingerTree<M>)? {
  tested claim if result is some((item, rest)) {
    identical([item] + rest.items(), @items())
  } else {
    @items().is_empty()
  }

  tested claim if result is some((_, rest)) and measure.is_lawful() and @is_measured_by(measure) {
    rest.is_measured_by(measure)
  }

  item = try pop(edit @front, edit @middle, edit @back, :front, measure)
  (item, self)
}

// A copy of the last item and the tree without it, or none if the tree is empty.
pub inline fn FingerTree.pop_back(take self, measure: M) -> (M.Item, FingerTree<M>)? {
  tested claim if result is some((item, rest)) {
    identical(rest.items() + [item], @items())
  } else {
    @items().is_empty()
  }

  tested claim if result is some((_, rest)) and measure.is_lawful() and @is_measured_by(measure) {
    rest.is_measured_by(measure)
  }

  item = try pop(edit @back, edit @middle, edit @front, :back, measure)
  (item, self)
}

// This tree's items followed by `other`'s, in logarithmic time.
pub fn FingerTree.concat(take self, take other: FingerTree<M>, measure: M) -> FingerTree<M> {
  tested claim identical(result.items(), @items() + other.items())
  tested claim if measure.is_lawful()
      and @is_measured_by(measure)
      and other.is_measured_by(measure) {
    result.is_measured_by(measure)
  }

  if other.is_empty() { return self }
  if @is_empty() { return other }
  var left_back = @back, right_front = other.front
  if other.middle is none
      and right_front.size() + other.back.size() <= min(few, width - left_back.size()) {
    left_back.append(right_front, :front, measure)
    left_back.append(other.back, :back, measure)
    return tree_of(@front, @middle, left_back, measure)
  }

  // If the two ends that meet fit in a leaf, this saves making one for each.
  if 0 < left_back.size() + right_front.size() <= width {
    (left_back, right_front) = (End.of(leaf_of(left_back, right_front, measure)), :empty)
  }

  left = level_of(@front, @middle, left_back, measure)
  right = level_of(right_front, other.middle, other.back, measure)
  Level { front, middle, back } = join_levels(left, [], right, measure)
  tree_of(End.of(front), middle, End.of(back), measure)
}

// Cuts the tree in two, in logarithmic time. `test` is asked about the summaries of prefixes, and
// has to stay true once it turns true. The right half starts with the item that turns it true, and
// is empty if none does. Any other test gets a cut at an unspecified place, but loses no item.
pub fn FingerTree.split(
  take self,
  measure: M,
  test: fn(M.Summary) -> Bool,
) -> (FingerTree<M>, FingerTree<M>) {
  tested claim identical(result.0.items() + result.1.items(), @items())
  tested claim if measure.is_lawful() and @is_measured_by(measure) {
    result.0.is_measured_by(measure) and result.1.is_measured_by(measure)
  }

  tested claim if measure.is_lawful() and @is_measured_by(measure) {
    turns_true_at(@items(), result.0.items().size, measure, test)
  }

  start = measure.identity()
  if test(start) { return (FingerTree(), self) }
  if @is_empty() or not test(@summary(measure)) { return (self, FingerTree()) }
  FingerTree { front, middle, back } = take self
  var passed = front.summary(measure)
  if front is not :empty and (back is :empty or test(passed)) {
    (left, right) = cut_end(front, :front, start, measure, test)
    return (tree_of(:empty, none, left, measure), tree_of(right, middle, back, measure))
  }

  if middle is some(spine) {
    after = measure.combine(passed, spine.summary)
    if test(after) {
      cut = cut_spine(spine.value, 1, passed, measure, test)

      // The caller will want the item that's found, and a concatenation will want the others.
      cut.child.prefetch_links(0, cut.child.size())
      RowCut { left, right, .. } =
        cut_row(cut.child, 0, cut.child.size(), true, cut.before, measure, test)
      return (
        tree_of(front, cut.left, End.of(left), measure),
        tree_of(End.of(right), cut.right, back, measure),
      )
    }

    passed = after
  }

  (left, right) = cut_end(back, :back, passed, measure, test)
  (tree_of(front, middle, left, measure), tree_of(right, none, :empty, measure))
}

inline fn level_of<M: Measure>(
  take front: End<M>,
  take middle: Middle<M>,
  take back: End<M>,
  measure: M,
) -> Level<M> {
  Level { front: front.into_run(:front, measure), middle, back: back.into_run(:back, measure) }
}

inline fn tree_of<M: Measure>(
  take front: End<M>,
  take middle: Middle<M>,
  take back: End<M>,
  measure: M,
) -> FingerTree<M> {
  proved require front.is_balanced() and is_balanced(middle, 1) and back.is_balanced()

  refill(edit front, edit middle, :front, measure)
  refill(edit back, edit middle, :back, measure)
  FingerTree { front, middle, back }
}

// If the end is empty, gives it the middle's nearest leaf.
inline fn refill<M: Measure>(edit end: End<M>, edit middle: Middle<M>, side: Side, measure: M) {
  if end is :empty and middle is not none {
    (leaf, rest) = popped(middle.take(), side, measure)
    (end, middle) = (End.of(leaf), rest)
  }
}

inline fn push<M: Measure>(
  edit near: End<M>,
  edit middle: Middle<M>,
  edit far: End<M>,
  take item: M.Item,
  side: Side,
  measure: M,
) {
  if near.size() == width { spill(edit near, edit middle, edit far, side, measure) }
  summary = measure.of(item)
  near.push(Frozen.of([item]), summary, side, measure)
}

// Empties a full end into the middle, or into the far end if that's empty.
fn spill<M: Measure>(
  edit near: End<M>,
  edit middle: Middle<M>,
  edit far: End<M>,
  side: Side,
  measure: M,
) {
  hint.no_inline()
  leaf = replace(edit near, :empty).into_run(side, measure) else panic("the end is full")
  if far is :empty {
    far = End.of(leaf)
  } else {
    middle = pushed(middle.take(), leaf, side, measure)
  }
}

inline fn pop<M: Measure>(
  edit near: End<M>,
  edit middle: Middle<M>,
  edit far: End<M>,
  side: Side,
  measure: M,
) -> M.Item? {
  if near is :empty { share(edit near, edit far, side, measure) }
  item = near.pop(side, measure)
  refill(edit near, edit middle, side, measure)
  item
}

// Gives an empty end half of the other.
fn share<M: Measure>(edit near: End<M>, edit far: End<M>, side: Side, measure: M) {
  hint.no_inline()
  if far.size() <= 1 { return swap(edit near, edit far) }
  run = replace(edit far, :empty).into_run(if side is :front { :back } else { :front }, measure)
    else panic("the end isn't empty")
  (first, second) = run.halves(side, measure)
  (near, far) = if side is :front {
    (End.of(first), End.of(second))
  } else {
    (End.of(second), End.of(first))
  }
}

// The claims are written in terms of these definitions, which are never compiled.

// All the items, in order.
pub spec fn FingerTree.items(self) -> [M.Item] {
  @front.items(:front) + items_of(@middle) + @back.items(:back)
}

// Whether every cached summary is this measure's fold of the items under it.
pub spec fn FingerTree.is_measured_by(self, measure: M) -> Bool {
  @front.is_measured_by(:front, measure)
    and is_measured_by(@middle, measure)
    and @back.is_measured_by(:back, measure)
}

// Whether the test is false of the items before `at`, and true with one more, if there is one. A
// test that's already true of no items turns true at 0.
pub spec fn turns_true_at<M: Measure>(
  items: [M.Item],
  at: Int,
  measure: M,
  test: fn(M.Summary) -> Bool,
) -> Bool {
  if test(measure.fold([])) { return at == 0 }
  0 <= at <= items.size
    and not test(measure.fold(items[..at]))
    and (at == items.size or test(measure.fold(items[..at + 1])))
}
