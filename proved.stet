// Laws about several calls, in a user's terms. This file is only here for its proofs, and the
// package's users can't import it.
//
// A generic function is only proved for the measures that it's called with, so the generic laws
// here have to call every function of the package. That proves them for an arbitrary measure.

// This asks for a proof of the guards in all that it imports. It has to be here: in a module that
// users import, it would bind each of their releases too, which can't always find those proofs.
must only panic explicitly

import ./fingertree { FingerTree, Measure, is_cut_at, is_range, lawful_cut }

pub type Step<M: Measure> =
  | push_front(M.Item)
  | push_back(M.Item)
  | pop_front
  | pop_back
  | append(List<M.Item>)
  | double
  | swap_halves
  | replace(M.Item)
  | remove
  | insert(M.Item)

// What a user can see of a tree.
pub data View<M: Measure> { items: List<M.Item>, summary: M.Summary, first: M.Item?, last: M.Item? }

// Whatever has been done to a tree, its summary and its ends never disagree with its items.
pub fn view_after<M: Measure>(
  steps: [Step<M>],
  measure: M,
  test: fn(M.Summary) -> Bool,
) -> View<M> {
  claim never panics except ["deep recursion"]
  claim measure.summarizes(result.summary, result.items)
  claim if measure.is_lawful() { identical(result.summary, measure.fold(result.items)) }
  claim identical(result.first, result.items.first())
    and identical(result.last, result.items.last())

  var tree = FingerTree<M>()
  for step in steps {
    invariant tree.is_measured_by(measure)

    match step {
      :push_front(item) => tree = tree.push_front(item, measure)
      :push_back(item) => tree = tree.push_back(item, measure)
      :pop_front => if tree.pop_front(measure) is some((_, rest)) { tree = rest }
      :pop_back => if tree.pop_back(measure) is some((_, rest)) { tree = rest }
      :append(items) => tree = tree.concat(FingerTree.of(items, measure), measure)
      :double => tree = tree.concat(tree, measure)
      :swap_halves => {
        (left, right) = tree.split(measure, test)
        tree = right.concat(left, measure)
      }
      :replace(item) => if tree.replace(item, measure, test) is some((_, edited)) { tree = edited }
      :remove => if tree.remove(measure, test) is some((_, rest)) { tree = rest }
      :insert(item) => tree = tree.insert(item, measure, test)
    }
  }

  View {
    items: tree.to_list(),
    summary: tree.summary(measure),
    first: tree.first(),
    last: tree.last(),
  }
}

// A walk backward gives the items of one forward, in the opposite order.
pub fn walked_back<M: Measure>(tree: FingerTree<M>) -> List<M.Item> {
  claim never panics except ["deep recursion"]
  claim identical(result, tree.items().reversed())

  tree.iter_back().map(item => copy item)
}

// Concatenating the halves of a split gives back the sequence, whatever the measure and the test
// do.
pub fn split_and_rejoin<M: Measure>(
  tree: FingerTree<M>,
  measure: M,
  test: fn(M.Summary) -> Bool,
) -> FingerTree<M> {
  claim identical(result.items(), tree.items())

  (left, right) = tree.split(measure, test)
  left.concat(right, measure)
}

// A split doesn't panic or lose an item, even if its test answers as it pleases. The other laws
// don't show that: the prover supposes that their `test` gives a summary the same answer each time,
// and the `must` line only reaches a split that's given an actual closure.
pub fn split_by_answers<M: Measure>(
  tree: FingerTree<M>,
  measure: M,
  take answers: List<Bool>,
) -> (FingerTree<M>, FingerTree<M>) {
  claim never panics except ["deep recursion"]
  claim identical(result.0.items() + result.1.items(), tree.items())

  tree.split(measure, _ => answers.pop() else false)
}

// A split is never early or late. If the test stays true, an item is in the left half exactly when
// the test is still false with that item counted in.
pub fn left_half<M: Measure>(
  items: [M.Item],
  measure: M,
  test: fn(M.Summary) -> Bool,
) -> List<M.Item> {
  claim result.size <= items.size and identical(result, items[..result.size])
  claim if measure.is_lawful() and stays_true(items, measure, test) {
    every i in 0..items.size { (i < result.size) == not test(measure.fold(items[..i + 1])) }
  }

  FingerTree.of(items, measure).split(measure, test).0.to_list()
}

spec fn stays_true<M: Measure>(items: [M.Item], measure: M, test: fn(M.Summary) -> Bool) -> Bool {
  every longer in 0..=items.size {
    every shorter in 0..longer {
      if test(measure.fold(items[..shorter])) { test(measure.fold(items[..longer])) }
    }
  }
}

// What a call at a place gives, and what a user would get from splitting the tree instead.
pub data Answers<T: Owned + Copy> { called: T, by_hand: T }

spec fn is_used_rightly<M: Measure>(
  tree: FingerTree<M>,
  measure: M,
  test: fn(M.Summary) -> Bool,
) -> Bool {
  measure.is_lawful() and tree.is_measured_by(measure) and stays_true(tree.items(), measure, test)
}

// A test that stays true names only one place, so every call goes to the same one.
proof fn has_one_place<M: Measure>(
  items: [M.Item],
  at: Int,
  measure: M,
  test: fn(M.Summary) -> Bool,
) {
  require measure.is_lawful(), stays_true(items, measure, test), is_cut_at(items, at, measure, test)
  claim every other in 0..=items.size {
    if is_cut_at(items, other, measure, test) { other == at }
  }
}

// A split, along with the fact that no other place would do.
fn halves<M: Measure>(
  tree: FingerTree<M>,
  measure: M,
  test: fn(M.Summary) -> Bool,
) -> (FingerTree<M>, FingerTree<M>) {
  spec items = tree.items()
  spec at = result.0.items().size

  claim at <= items.size
    and identical(result.0.items(), items[..at])
    and identical(result.1.items(), items[at..])
  claim if tree.is_measured_by(measure) {
    result.0.is_measured_by(measure) and result.1.is_measured_by(measure)
  }

  claim if is_used_rightly(tree, measure, test) {
    every other in 0..=items.size { is_cut_at(items, other, measure, test) == (other == at) }
  }

  (left, right) = tree.split(measure, test)
  proof if is_used_rightly(tree, measure, test) {
    has_one_place(items, left.items().size, measure, test)
  }

  (left, right)
}

pub fn finding<M: Measure>(
  tree: FingerTree<M>,
  measure: M,
  test: fn(M.Summary) -> Bool,
) -> Answers<(M.Item, M.Summary)?> {
  claim if is_used_rightly(tree, measure, test) { identical(result.called, result.by_hand) }

  (left, right) = halves(tree, measure, test)
  Answers {
    called: if tree.find(measure, test) is some((item, before)) {
      (copy item, before)
    } else {
      none
    },
    by_hand: if right.first() is some(item) { (copy item, left.summary(measure)) } else { none },
  }
}

pub fn replacing<M: Measure>(
  tree: FingerTree<M>,
  item: M.Item,
  measure: M,
  test: fn(M.Summary) -> Bool,
) -> Answers<(M.Item, List<M.Item>)?> {
  claim if is_used_rightly(tree, measure, test) { identical(result.called, result.by_hand) }

  (left, right) = halves(tree, measure, test)
  Answers {
    called: if tree.replace(item, measure, test) is some((replaced, edited)) {
      (replaced, edited.to_list())
    } else {
      none
    },
    by_hand: if right.pop_front(measure) is some((replaced, rest)) {
      (replaced, left.push_back(item, measure).concat(rest, measure).to_list())
    } else {
      none
    },
  }
}

pub fn removing<M: Measure>(
  tree: FingerTree<M>,
  measure: M,
  test: fn(M.Summary) -> Bool,
) -> Answers<(M.Item, List<M.Item>)?> {
  claim if is_used_rightly(tree, measure, test) { identical(result.called, result.by_hand) }

  (left, right) = halves(tree, measure, test)
  Answers {
    called: if tree.remove(measure, test) is some((item, rest)) {
      (item, rest.to_list())
    } else {
      none
    },
    by_hand: if right.pop_front(measure) is some((item, rest)) {
      (item, left.concat(rest, measure).to_list())
    } else {
      none
    },
  }
}

pub fn inserting<M: Measure>(
  tree: FingerTree<M>,
  item: M.Item,
  measure: M,
  test: fn(M.Summary) -> Bool,
) -> Answers<List<M.Item>> {
  claim if is_used_rightly(tree, measure, test) { identical(result.called, result.by_hand) }

  (left, right) = halves(tree, measure, test)
  Answers {
    called: tree.insert(item, measure, test).to_list(),
    by_hand: left.concat(right.push_front(item, measure), measure).to_list(),
  }
}

// By hand, a range is the end of the left half at `stops`, from where `starts` cuts the whole tree.
pub fn summarizing<M: Measure>(
  tree: FingerTree<M>,
  measure: M,
  starts: fn(M.Summary) -> Bool,
  stops: fn(M.Summary) -> Bool,
) -> Answers<M.Summary> {
  claim if is_used_rightly(tree, measure, starts) and is_used_rightly(tree, measure, stops) {
    identical(result.called, result.by_hand)
  }

  (skipped, prefix) =
    (halves(tree, measure, starts).0.to_list(), halves(tree, measure, stops).0.to_list())
  inside = prefix[min(skipped.size, prefix.size)..]
  proof if is_used_rightly(tree, measure, starts) and is_used_rightly(tree, measure, stops) {
    has_one_range(tree.items(), skipped.size, prefix.size, measure, starts, stops)
  }

  Answers {
    called: tree.summary_between(measure, starts, stops),
    by_hand: FingerTree.of(inside, measure).summary(measure),
  }
}

proof fn has_one_range<M: Measure>(
  items: [M.Item],
  first: Int,
  second: Int,
  measure: M,
  starts: fn(M.Summary) -> Bool,
  stops: fn(M.Summary) -> Bool,
) {
  require measure.is_lawful(), stays_true(items, measure, starts), stays_true(items, measure, stops)
  require 0 <= first <= items.size, 0 <= second <= items.size
  require is_cut_at(items, first, measure, starts), is_cut_at(items, second, measure, stops)
  claim every start in 0..=items.size {
    every end in start..=items.size {
      if is_range(items, start, end, measure, starts, stops) {
        start == first and end == max(first, second)
      }
    }
  } by {
    has_one_place(items, first, measure, starts)
    has_one_place(items, second, measure, stops)
    lawful_cut(items, second, measure, stops)
  }
}

// A range's summary doesn't panic, even if its tests answer as they please.
pub fn range_by_answers<M: Measure>(
  tree: FingerTree<M>,
  measure: M,
  take first: List<Bool>,
  take second: List<Bool>,
) -> M.Summary {
  claim never panics

  tree.summary_between(measure, _ => first.pop() else false, _ => second.pop() else false)
}

// The walks backward and forward from a place.
pub fn walking<M: Measure>(
  tree: FingerTree<M>,
  measure: M,
  test: fn(M.Summary) -> Bool,
) -> Answers<(List<M.Item>, List<M.Item>)> {
  claim if is_used_rightly(tree, measure, test) { identical(result.called, result.by_hand) }

  (left, right) = halves(tree, measure, test)
  backward = tree.iter_back_from(measure, test).map(item => copy item)
  forward = tree.iter_from(measure, test).map(item => copy item)
  prove if is_used_rightly(tree, measure, test) { identical(backward, left.items().reversed()) }
  Answers { called: (backward, forward), by_hand: (left.to_list().reversed(), right.to_list()) }
}

// A walk from a place doesn't panic or skip an item, even if its test answers as it pleases.
pub fn walks_by_answers<M: Measure>(
  tree: FingerTree<M>,
  measure: M,
  take answers: List<Bool>,
) -> (List<M.Item>, List<M.Item>) {
  spec items = tree.items()

  claim never panics except ["deep recursion"]
  claim result.0.size <= items.size and identical(result.0, items[..result.0.size].reversed())
  claim result.1.size <= items.size and identical(result.1, items[items.size - result.1.size..])

  backward = tree.iter_back_from(measure, _ => answers.pop() else false).map(item => copy item)
  (backward, tree.iter_from(measure, _ => answers.pop() else false).map(item => copy item))
}

pub type Edit<M: Measure> = replace(M.Item) | remove | insert(M.Item)

// An edit doesn't panic, and touches one item at most, even if its test answers as it pleases.
pub fn edit_by_answers<M: Measure>(
  tree: FingerTree<M>,
  change: Edit<M>,
  measure: M,
  take answers: List<Bool>,
) -> FingerTree<M> {
  spec before = tree.items()
  spec after = result.items()

  claim never panics except ["deep recursion"]
  claim identical(after, before) or any at in 0..=before.size {
    match change {
      :replace(item) =>
        at < before.size and identical(after, before[..at] + [item] + before[at + 1..])
      :remove => at < before.size and identical(after, before[..at] + before[at + 1..])
      :insert(item) => identical(after, before[..at] + [item] + before[at..])
    }
  }

  match change {
    :replace(item) => tree.replace(item, measure, _ => answers.pop() else false)?.1 else tree
    :remove => tree.remove(measure, _ => answers.pop() else false)?.1 else tree
    :insert(item) => tree.insert(item, measure, _ => answers.pop() else false)
  }
}

// Find doesn't panic, and its summary is of the items before the one that it gives, even if its
// test answers as it pleases.
pub fn find_by_answers<M: Measure>(
  tree: FingerTree<M>,
  measure: M,
  take answers: List<Bool>,
) -> (M.Item, M.Summary)? {
  spec items = tree.items()

  claim never panics
  claim if tree.is_measured_by(measure) and result is some((item, before)) {
    any at in 0..items.size {
      identical(item, items[at]) and measure.summarizes(before, items[..at])
    }
  }

  (item, before) = try tree.find(measure, _ => answers.pop() else false)
  (copy item, before)
}

// A find from the back never stops early or goes too far. If the test stays true, it's true of the
// items from the one that's found to the back, and of no fewer, or else there's no such item.
pub fn found_from_back<M: Measure>(
  tree: FingerTree<M>,
  measure: M,
  test: fn(M.Summary) -> Bool,
) -> (M.Item, M.Summary)? {
  spec items = tree.items()

  claim if measure.is_lawful()
      and tree.is_measured_by(measure)
      and stays_true_from_back(items, measure, test) {
    if result is some((item, after)) {
      any at in 0..items.size {
        identical(item, items[at])
          and identical(after, measure.fold(items[at + 1..]))
          and every i in 0..items.size { test(measure.fold(items[i..])) == (i <= at) }
      }
    } else {
      every i in 0..items.size { not test(measure.fold(items[i..])) }
    }
  }

  (item, after) = try tree.find_from_back(measure, test)
  (copy item, after)
}

spec fn stays_true_from_back<M: Measure>(
  items: [M.Item],
  measure: M,
  test: fn(M.Summary) -> Bool,
) -> Bool {
  every later in 0..=items.size {
    every earlier in 0..later {
      if test(measure.fold(items[later..])) { test(measure.fold(items[earlier..])) }
    }
  }
}

// It doesn't panic, and its summary is of the items after the one that it gives, even if its test
// answers as it pleases.
pub fn find_from_back_by_answers<M: Measure>(
  tree: FingerTree<M>,
  measure: M,
  take answers: List<Bool>,
) -> (M.Item, M.Summary)? {
  spec items = tree.items()

  claim never panics
  claim if tree.is_measured_by(measure) and result is some((item, after)) {
    any at in 0..items.size {
      identical(item, items[at]) and measure.summarizes(after, items[at + 1..])
    }
  }

  (item, after) = try tree.find_from_back(measure, _ => answers.pop() else false)
  (copy item, after)
}

// A measure that isn't commutative: the last item, if there is one.
pub data Latest {}

pub Latest is Measure {
  Item = Int
  Summary = Int?

  fn identity(self) -> Int? { none }
  fn of(self, item: Int) -> Int? { item }
  fn combine(self, left: Int?, right: Int?) -> Int? { right else left }
}

// The claims about summaries can be put to use: `is_lawful` is true of a real measure, and a
// summary that has been through concatenation and a push is the one that a user expects.
pub fn latest_of(first: [Int], second: [Int], pushed: Int) -> Int? {
  claim result == (second.last() else first.last() else pushed)

  latest = Latest {}
  prove latest.is_lawful()  // The claim of `summary` depends on this.
  joined = FingerTree.of(first, latest).concat(FingerTree.of(second, latest), latest)
  joined.push_front(pushed, latest).summary(latest)
}
