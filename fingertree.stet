// A persistent sequence that caches a summary of every subtree.
//
// No call changes a tree. Each returns a new version, which shares nearly all of its memory with
// the old one, and copying a tree takes constant time. Pass the same measure to every call on a
// tree, and on the trees that are made from it.
//
// DESIGN.md says which of the other files to read first.

pub module

import ./cursors { Cursor }
import ./levels { depth_is_logarithmic }
import ./measures
import ./pieces { Thirds }
import ./ranges
import ./replacements { Swap }
import ./tops { Top }
import ./trails { Trail }
import ./walks { Route }

// How to summarize items. It names the types `Item` and `Summary`, and has three functions:
// `identity()`, `of(item)` and an associative `combine(left, right)`.
pub trait Measure = measures.Measure

// A sequence of M's items. The M keeps a tree from being used with another kind of measure.
pub type FingerTree<M: Measure> { top: Top<M> }
  claim @top.is_balanced()

// An iterator that borrows a tree's items.
pub type Walk<M: Measure> = walks.Walk<M>

// The same, from back to front.
pub type BackWalk<M: Measure> = walks.BackWalk<M>

// An empty tree.
pub fn FingerTree.new() -> FingerTree<M> {
  claim result.items().is_empty()
  claim every measure: M { result.is_measured_by(measure) }

  FingerTree { top: Top { front: :empty, middle: none, back: :empty } }
}

// A tree of copies of these items, which takes linear time.
pub fn FingerTree.of(items: [M.Item], measure: M) -> FingerTree<M> {
  claim terminates
  claim identical(result.items(), items)
  claim result.is_measured_by(measure)

  var tree = FingerTree<M>()
  for item in items { tree = tree.push_back(item, measure) }

  tree
}

// Visits the items from front to back, as in `for item in tree.iter()`.
pub fn FingerTree.iter(self) -> Walk<M> {
  claim terminates
  claim identical(result.remaining(), @items())

  Walk.of(Route.of_top(@top, :front))
}

// Visits the items from back to front.
pub fn FingerTree.iter_back(self) -> BackWalk<M> {
  claim terminates
  claim identical(result.remaining(), @items().reversed())

  BackWalk.of(Route.of_top(@top, :back))
}

// Copies of the items, from front to back.
pub fn FingerTree.to_list(self) -> List<M.Item> {
  claim terminates
  claim identical(result, @items())

  var items = List<M.Item>()
  for item in @iter() {
    invariant identical(items + _rest.remaining(), @items())
    decreases _rest.remaining().size

    items.push(item)
  }

  items
}

// The left-to-right fold of all the items. Its parts are cached, so this takes constant time.
pub inline fn FingerTree.summary(self, measure: M) -> M.Summary {
  // So it summarizes the items, by `summary_is_of_items`, and is `measure.fold(@items())` if the
  // measure is lawful, by `Measure.gives_the_fold`.
  claim @has_summary(result, measure)

  @top.summary(measure)
}

pub fn FingerTree.is_empty(self) -> Bool {
  claim result == @items().is_empty()

  @top.front is :empty and @top.back is :empty
}

// The item at the front, or none if the tree is empty. This and `last` take constant time.
pub fn FingerTree.first(self) -> read M.Item? {
  claim terminates
  claim identical(result, @items().first())

  @top.front.item(:front, :front) else @top.back.item(:front, :back)
}

pub fn FingerTree.last(self) -> read M.Item? {
  claim terminates
  claim identical(result, @items().last())

  @top.back.item(:back, :back) else @top.front.item(:back, :front)
}

// Pushes and pops take logarithmic time at worst, and constant time on average if each version is
// built on the last.
pub inline fn FingerTree.push_front(take self, take item: M.Item, measure: M) -> FingerTree<M> {
  claim terminates
  claim identical(result.items(), [item] + @items())
  claim if @is_measured_by(measure) { result.is_measured_by(measure) }

  @top.push(item, :front, measure)
  self
}

pub inline fn FingerTree.push_back(take self, take item: M.Item, measure: M) -> FingerTree<M> {
  claim terminates
  claim identical(result.items(), @items() + [item])
  claim if @is_measured_by(measure) { result.is_measured_by(measure) }

  @top.push(item, :back, measure)
  self
}

// A copy of the first item and the tree without it, or none if the tree is empty.
pub inline fn FingerTree.pop_front(take self, measure: M) -> (M.Item, FingerTree<M>)? {
  claim terminates
  claim if result is some((item, rest)) {
    identical([item] + rest.items(), @items())
  } else {
    @items().is_empty()
  }

  claim if result is some((_, rest)) and @is_measured_by(measure) { rest.is_measured_by(measure) }

  item = try @top.pop(:front, measure)
  (item, self)
}

// A copy of the last item and the tree without it, or none if the tree is empty.
pub inline fn FingerTree.pop_back(take self, measure: M) -> (M.Item, FingerTree<M>)? {
  claim terminates
  claim if result is some((item, rest)) {
    identical(rest.items() + [item], @items())
  } else {
    @items().is_empty()
  }

  claim if result is some((_, rest)) and @is_measured_by(measure) { rest.is_measured_by(measure) }

  item = try @top.pop(:back, measure)
  (item, self)
}

// This tree's items followed by `other`'s, in logarithmic time.
pub fn FingerTree.concat(take self, take other: FingerTree<M>, measure: M) -> FingerTree<M> {
  claim terminates
  claim identical(result.items(), @items() + other.items())
  claim if @is_measured_by(measure) and other.is_measured_by(measure) {
    result.is_measured_by(measure)
  }

  if other.is_empty() { return self }
  if @is_empty() { return other }
  FingerTree { top: @top.concat(other.top, measure) }
}

// Cuts the tree in two, in logarithmic time. `test` is asked about the summaries of prefixes, and
// has to stay true once it turns true. The right half starts with the item that turns it true, and
// is empty if none does. Any other test gets a cut at an unspecified place, but loses no item.
pub fn FingerTree.split(
  take self,
  measure: M,
  test: fn(M.Summary) -> Bool,
) -> (FingerTree<M>, FingerTree<M>) {
  claim terminates
  claim identical(result.0.items() + result.1.items(), @items())
  claim if @is_measured_by(measure) {
    result.0.is_measured_by(measure) and result.1.is_measured_by(measure)
  }

  // So the test `turns_true_at` the cut if the measure is lawful, by `lawful_cut`.
  claim if @is_measured_by(measure) { is_cut_at(@items(), result.0.items().size, measure, test) }

  var cursor = Cursor.start(@top, measure, test) else return (self, FingerTree())
  if cursor.passes_nothing { return (FingerTree(), self) }
  (left, right) = @top.split(edit cursor, measure, test)
  (FingerTree { top: left }, FingerTree { top: right })
}

// A test names a place, which is where `split` would cut. The item at the place is the one that
// would start the right half, if there is one. Each of the calls below takes logarithmic time.

// The item at the place, and the summary of the items before it.
pub fn FingerTree.find(self, measure: M, test: fn(M.Summary) -> Bool) -> (read M.Item, M.Summary)? {
  from self
  spec items = @items()

  claim terminates

  // The next claim calls `test`, so it says nothing if that edits a variable or uses a port. This
  // one holds for any test.
  claim if @is_measured_by(measure) and result is some((item, before)) {
    any at in 0..items.size {
      identical(item, items[at]) and measure.summarizes(before, items[..at])
    }
  }

  claim if @is_measured_by(measure) {
    if result is some((item, before)) {
      any at in 0..items.size {
        is_cut_at(items, at, measure, test)
          and identical(item, items[at])
          and measure.summarizes(before, items[..at])
      }
    } else {
      is_cut_at(items, items.size, measure, test)
    }
  }

  var cursor = try Cursor.start(@top, measure, test)
  item: read M.Item = cursor.find(Thirds.of_top(@top), measure, test)
  prove identical(items[..cursor.passed().size], cursor.passed())
    and identical(items[cursor.passed().size], item)
  (item, cursor.summary)
}

// A copy of the item at the place, and the tree with this one in its stead.
pub fn FingerTree.replace(
  take self,
  take item: M.Item,
  measure: M,
  test: fn(M.Summary) -> Bool,
) -> (M.Item, FingerTree<M>)? {
  spec items = old @items()
  spec is_measured = (old self).is_measured_by(measure)

  claim terminates
  claim if result is some((replaced, tree)) {
    any at in 0..items.size { is_spliced(tree.items(), items, at, [replaced], [item]) }
  }

  claim if result is some((_, tree)) and is_measured { tree.is_measured_by(measure) }
  claim if is_measured {
    if result is some((replaced, tree)) {
      any at in 0..items.size {
        is_cut_at(items, at, measure, test)
          and is_spliced(tree.items(), items, at, [replaced], [item])
      }
    } else {
      is_cut_at(items, items.size, measure, test)
    }
  }

  cursor = try Cursor.start(@top, measure, test)
  summary = measure.of_item(item)
  var swap = Swap { cursor, item: Frozen.of([item]), summary }
  swap.in_top(edit @top, measure, test)
  proof splice_between(swap.cursor.passed(), [swap.item[0]], [old item], swap.cursor.later())
  proof if is_measured {
    swap.cursor.is_at_the_cut(swap.item[0], items, measure, test)
  }

  (swap.item[0], self)
}

// A copy of the item at the place, and the tree without it.
pub fn FingerTree.remove(
  take self,
  measure: M,
  test: fn(M.Summary) -> Bool,
) -> (M.Item, FingerTree<M>)? {
  spec items = old @items()
  spec is_measured = (old self).is_measured_by(measure)

  claim terminates
  claim if result is some((item, rest)) {
    any at in 0..items.size { is_spliced(rest.items(), items, at, [item], []) }
  }

  claim if result is some((_, rest)) and is_measured { rest.is_measured_by(measure) }
  claim if is_measured {
    if result is some((item, rest)) {
      any at in 0..items.size {
        is_cut_at(items, at, measure, test) and is_spliced(rest.items(), items, at, [item], [])
      }
    } else {
      is_cut_at(items, items.size, measure, test)
    }
  }

  (left, right) = @split(measure, test)
  (item, rest) = try right.pop_front(measure)
  proof splice_between(left.items(), [item], [], rest.items())
  (item, left.concat(rest, measure))
}

// The tree with this item at the place, which is the back if the test never turns true.
pub fn FingerTree.insert(
  take self,
  take item: M.Item,
  measure: M,
  test: fn(M.Summary) -> Bool,
) -> FingerTree<M> {
  spec items = old @items()
  spec is_measured = (old self).is_measured_by(measure)

  claim terminates
  claim any at in 0..=items.size { is_spliced(result.items(), items, at, [], [item]) }
  claim if is_measured { result.is_measured_by(measure) }
  claim if is_measured {
    any at in 0..=items.size {
      is_cut_at(items, at, measure, test) and is_spliced(result.items(), items, at, [], [item])
    }
  }

  (left, right) = @split(measure, test)
  proof splice_between(left.items(), [], [item], right.items())
  left.push_back(item, measure).concat(right, measure)
}

// The left-to-right fold of the items from the place that `starts` names, up to the one that
// `stops` names. It leaves out the item there, and is the identity unless that place is the later
// one. Both tests are asked about summaries from the front of the whole tree.
pub fn FingerTree.summary_between(
  self,
  measure: M,
  starts: fn(M.Summary) -> Bool,
  stops: fn(M.Summary) -> Bool,
) -> M.Summary {
  spec items = @items()

  claim terminates
  claim if @is_measured_by(measure) {
    any start in 0..=items.size {
      any end in start..=items.size {
        is_range(items, start, end, measure, starts, stops)
          and measure.summarizes(result, items[start..end])
      }
    }
  }

  ranges.summary_between(@top, measure, starts, stops)
}

// Visits what the right half would hold, from the item at the place to the back.
pub fn FingerTree.iter_from(self, measure: M, test: fn(M.Summary) -> Bool) -> Walk<M> {
  from self
  spec items = @items()
  spec at = items.size - result.remaining().size

  claim terminates
  claim at >= 0 and identical(result.remaining(), items[at..])
  claim if @is_measured_by(measure) { is_cut_at(items, at, measure, test) }

  var cursor = Cursor.start(@top, measure, test)
    else return Walk.of(Route.along(Trail<M> { side: :front, pieces: [] }))
  Walk.of(Route.along(Trail.of(Thirds.of_top(@top), :front, edit cursor, measure, test)))
}

// Visits what the left half would hold, from the item just before the place to the front.
pub fn FingerTree.iter_back_from(self, measure: M, test: fn(M.Summary) -> Bool) -> BackWalk<M> {
  from self
  spec items = @items()
  spec at = result.remaining().size

  claim terminates
  claim at <= items.size and identical(result.remaining(), items[..at].reversed())
  claim if @is_measured_by(measure) { is_cut_at(items, at, measure, test) }

  var cursor = Cursor.start(@top, measure, test) else return @iter_back()
  BackWalk.of(Route.along(Trail.of(Thirds.of_top(@top), :back, edit cursor, measure, test)))
}

// A find that starts at the back, in logarithmic time. `test` is asked about the summaries of the
// tree's last items, and has to stay true once it turns true. This returns the item that turns it
// true and the summary of the items after that one, or none if no item does. A test that's already
// true of no items gets the last. Any other test gets an unspecified item or none, and the summary
// is still of the items after it.
pub fn FingerTree.find_from_back(
  self,
  measure: M,
  test: fn(M.Summary) -> Bool,
) -> (read M.Item, M.Summary)? {
  from self
  spec items = @items()

  claim terminates

  // As in `find`, this holds for the tests that the next claim leaves out.
  claim if @is_measured_by(measure) and result is some((item, after)) {
    any at in 0..items.size {
      identical(item, items[at]) and measure.summarizes(after, items[at + 1..])
    }
  }

  claim if @is_measured_by(measure) {
    if result is some((item, after)) {
      any at in 0..items.size {
        is_turn_from_back(items, at, measure, test)
          and identical(item, items[at])
          and measure.summarizes(after, items[at + 1..])
      }
    } else {
      items.is_empty()
        or (measure.gets_answer([], test, false) and measure.gets_answer(items, test, false))
    }
  }

  var cursor = try Cursor.start(@top, measure, test)
  item: read M.Item = if cursor.passes_nothing {
    try @last()
  } else {
    cursor.find(Thirds.of_top(@top), measure, test, origin: :back)
  }

  (item, cursor.summary)
}

// The claims are written in terms of these definitions, which are never compiled.

// All the items, in order.
pub spec fn FingerTree.items(self) -> [M.Item] { @top.items() }

// Whether every cached summary is one that this measure gives for the items under it. If the
// measure obeys the laws, that's their left-to-right fold.
pub spec fn FingerTree.is_measured_by(self, measure: M) -> Bool { @top.is_measured_by(measure) }

// Whether `summary` returns this. Unlike `is_measured_by`, it never calls the measure's `of`, which
// may itself ask a tree for its summary.
pub spec fn FingerTree.has_summary(self, summary: M.Summary, measure: M) -> Bool {
  opaque

  @top.has_summary(summary, measure)
}

// A proof that calls `summary` gets this lemma without asking.
pub proof fn FingerTree.summary_is_of_items(self, summary: M.Summary, measure: M) {
  require @is_measured_by(measure), @has_summary(summary, measure)

  about @has_summary(summary, measure)
  claim measure.summarizes(summary, @items())

  @top.summary_is_of_items(summary, measure)
}

// Whether the test is false of the items before `at`, and true with one more, if there is one. A
// test that's already true of no items turns true at 0.
pub spec fn turns_true_at<M: Measure>(
  items: [M.Item],
  at: Int,
  measure: M,
  test: fn(M.Summary) -> Bool,
) -> Bool {
  if test(measure.fold([])) { return at == 0 }
  0 <= at <= items.size
    and not test(measure.fold(items[..at]))
    and (at == items.size or test(measure.fold(items[..at + 1])))
}

// The same for any measure, where each prefix may have been grouped in its own way.
pub spec fn is_cut_at<M: Measure>(
  items: [M.Item],
  at: Int,
  measure: M,
  test: fn(M.Summary) -> Bool,
) -> Bool {
  if at == 0 and measure.gets_answer([], test, true) { return true }
  0 <= at <= items.size
    and measure.gets_answer([], test, false)
    and measure.gets_answer(items[..at], test, false)
    and (at == items.size or measure.gets_answer(items[..at + 1], test, true))
}

// Whether the test is false of the items after `at`, and true with that one too. A test that's
// already true of no items turns at the last.
pub spec fn is_turn_from_back<M: Measure>(
  items: [M.Item],
  at: Int,
  measure: M,
  test: fn(M.Summary) -> Bool,
) -> Bool {
  if not 0 <= at < items.size { return false }
  if at == items.size - 1 and measure.gets_answer([], test, true) { return true }
  measure.gets_answer([], test, false)
    and measure.gets_answer(items[at + 1..], test, false)
    and measure.gets_answer(items[at..], test, true)
}

// Whether `starts` cuts at `start`, and `stops` at `end`. If the range is empty, it's enough that
// it starts at the back, or that `stops` is true by then.
pub spec fn is_range<M: Measure>(
  items: [M.Item],
  start: Int,
  end: Int,
  measure: M,
  starts: fn(M.Summary) -> Bool,
  stops: fn(M.Summary) -> Bool,
) -> Bool {
  if not is_cut_at(items, start, measure, starts) or not 0 <= start <= end { return false }
  is_cut_at(items, end, measure, stops)
    or (end == start
      and (start == items.size
        or measure.gets_answer([], stops, true)
        or measure.gets_answer(items[..start], stops, true)))
}

pub proof fn lawful_cut<M: Measure>(
  items: [M.Item],
  at: Int,
  measure: M,
  test: fn(M.Summary) -> Bool,
) {
  require measure.is_lawful(), is_cut_at(items, at, measure, test)
  claim turns_true_at(items, at, measure, test)
}

// Whether `items` has `removed` at `at`, and `edited` is the same but for having `added` instead.
pub spec fn is_spliced<T: Exact>(
  edited: [T],
  items: [T],
  at: Int,
  removed: [T],
  added: [T],
) -> Bool {
  0 <= at <= items.size - removed.size
    and identical(items[at..at + removed.size], removed)
    and identical(edited, items[..at] + added + items[at + removed.size..])
}

proof fn splice_between<T: Exact>(left: [T], removed: [T], added: [T], right: [T]) {
  claim is_spliced(left + added + right, left + removed + right, left.size, removed, added)
}

// However a tree was built, it has at most log2(n) levels below its top.
pub proof fn is_shallow<M: Measure>(tree: FingerTree<M>) {
  claim tree.items().is_empty() or tree.items().size >= 1 << tree.top.depth()

  if tree.top.middle is not none { depth_is_logarithmic(tree.top.middle, 1) }
}
