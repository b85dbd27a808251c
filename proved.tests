// Runs the laws on real values, which checks the definitions that their claims are written in.

import ./tests/helpers { Spelling, spelling }

test "a tree's summary and ends agree with its items" (steps: List<Step<Spelling>>) {
  // Each step may double the tree.
  view = view_after(steps.first_items(8), spelling, prefix => prefix.has(0) or prefix.size > 30)
  expect view.summary == view.items
}

test "a split is neither early nor late, and its halves rejoin" (items: List<u8>, wanted: u8) {
  at = items.find(wanted) else items.size
  expect left_half(items, spelling, prefix => prefix.has(wanted)) == items[..at]

  tree = FingerTree.of(items, spelling)
  expect split_and_rejoin(tree, spelling, prefix => prefix.has(wanted)).to_list() == items
}

expect walked_back(FingerTree.of([1, 2, 3], spelling)) == [3, 2, 1]

test "a split by any answers loses no item" (items: List<u8>, answers: List<Bool>) {
  (left, right) = split_by_answers(FingerTree.of(items, spelling), spelling, answers)
  expect left.to_list() + right.to_list() == items
}

test "each call at a place agrees with a split" (items: List<u8>, wanted: u8) {
  tree = FingerTree.of(items, spelling)
  found = finding(tree, spelling, prefix => prefix.has(wanted))
  expect found.called == found.by_hand
  replaced = replacing(tree, 7, spelling, prefix => prefix.has(wanted))
  expect replaced.called == replaced.by_hand
  removed = removing(tree, spelling, prefix => prefix.has(wanted))
  expect removed.called == removed.by_hand
  inserted = inserting(tree, 7, spelling, prefix => prefix.has(wanted))
  expect inserted.called == inserted.by_hand
  walked = walking(tree, spelling, prefix => prefix.has(wanted))
  expect walked.called == walked.by_hand
  range = summarizing(tree, spelling, prefix => prefix.size > 2, prefix => prefix.has(wanted))
  expect range.called == range.by_hand
}

test "a find by any answers has the summary before its item" (
  items: List<u8>,
  answers: List<Bool>,
) {
  if find_by_answers(FingerTree.of(items, spelling), spelling, answers) is some((item, before)) {
    expect items.starts_with(before + [item])
  }
}

test "a find from the back gives the last of the wanted items" (items: List<u8>, wanted: u8) {
  found = found_from_back(FingerTree.of(items, spelling), spelling, suffix => suffix.has(wanted))
  expect found == items.find_last(wanted).map(at => (wanted, copy items[at + 1..]))
}

test "a find from the back by any answers has the summary after its item" (
  items: List<u8>,
  answers: List<Bool>,
) {
  found = find_from_back_by_answers(FingerTree.of(items, spelling), spelling, answers)
  if found is some((item, after)) { expect items.ends_with([item] + after) }
}

test "an edit by any answers touches one item at most" (
  items: List<u8>,
  change: Edit<Spelling>,
  answers: List<Bool>,
) {
  edited = edit_by_answers(FingerTree.of(items, spelling), change, spelling, answers).to_list()
  places = List.filled_by(items.size + 1, at => at)
  expect match change {
    :replace(item) => edited == items
      or places[..items.size].any(at => edited == items[..at] + [item] + items[at + 1..])
    :remove => places.any(at => edited == items[..at] + items[min(at + 1, items.size)..])
    :insert(item) => places.any(at => edited == items[..at] + [item] + items[at..])
  }
}

test "a walk by any answers skips no item" (items: List<u8>, answers: List<Bool>) {
  (backward, forward) = walks_by_answers(FingerTree.of(items, spelling), spelling, answers)
  expect items.starts_with(backward.reversed()) and items.ends_with(forward)
}

test "a range by any answers is of neighboring items" (
  items: List<u8>,
  first: List<Bool>,
  second: List<Bool>,
) {
  expect items.contains(range_by_answers(FingerTree.of(items, spelling), spelling, first, second))
}

expect latest_of([1, 2], [], 3) == 2
