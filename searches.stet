// What it means to cut part of a tree in the right place. None of this is compiled.
//
// A part doesn't know which items come before it, but only their summary, which is `start`. So each
// definition holds for any `earlier` items that `start` summarizes.

import ./measures { Items, Measure }

// A search of `items` passes `left`, and stops at the item or subtree that holds `found`. `before`
// is the running summary there.
internal spec data Search<M: Measure> {
  start: M.Summary,
  items: List<M.Item>,
  left: List<M.Item>,
  before: M.Summary,
  found: List<M.Item>,
}

// Whether a test that turns true among the items does so in those that were found.
internal spec fn Search.is_right(self, measure: M, test: fn(M.Summary) -> Bool) -> Bool {
  opaque

  runs_on(@start, @left, @before, measure)
    and stays_false(@start, @left, measure, test)
    and is_true_by(@left + @found, @items, @start, measure, test)
}

// A search of the right part, which follows `ahead`, is also a search of the whole.
internal proof fn Search.widen(
  self,
  start: M.Summary,
  ahead: [M.Item],
  items: [M.Item],
  measure: M,
  test: fn(M.Summary) -> Bool,
) {
  require @is_right(measure, test)
  require Search<M> { start, items, left: ahead, before: @start, found: @items }.is_right(
    measure, test,
  )
  claim Search { ..self, start, items, left: ahead + @left }.is_right(measure, test)
}

// What a search says of the items that really come before it.
internal proof fn Search.follows(self, earlier: [M.Item], measure: M, test: fn(M.Summary) -> Bool) {
  require @is_right(measure, test) and measure.summarizes(@start, earlier)
  claim measure.summarizes(@before, earlier + @left)
  claim if measure.gets_answer(earlier, test, false) {
    measure.gets_answer(earlier + @left, test, false)
  }

  claim if measure.gets_answer(earlier + @items, test, true) {
    measure.gets_answer(earlier + @left + @found, test, true)
  }
}

// Whether a test that turns true in one of these halves does so at the right one's first item.
internal spec fn cuts_at<M: Measure>(
  left: [M.Item],
  right: [M.Item],
  start: M.Summary,
  measure: M,
  test: fn(M.Summary) -> Bool,
) -> Bool {
  opaque

  stays_false(start, left, measure, test)
    and is_true_by(left + right.first_items(1), left + right, start, measure, test)
}

// A search that found the first item of `right` makes a cut there.
internal proof fn Search.is_a_cut(
  self,
  right: [M.Item],
  later: [M.Item],
  measure: M,
  test: fn(M.Summary) -> Bool,
) {
  require @is_right(measure, test) and identical(@items, @left + right + later)
  require right.size > 0 and identical(@found, right.first_items(1))
  claim cuts_at(@left, right + later, @start, measure, test)

  prove identical((right + later).first_items(1), right.first_items(1))
}

// What the cut of a part says of a whole tree, which has `earlier` and `later` items too.
internal proof fn cut_of_whole<M: Measure>(
  earlier: [M.Item],
  left: [M.Item],
  right: [M.Item],
  later: [M.Item],
  start: M.Summary,
  measure: M,
  test: fn(M.Summary) -> Bool,
) {
  require measure.summarizes(start, earlier) and right.size > 0
  require cuts_at(left, right, start, measure, test)
  claim if measure.gets_answer(earlier, test, false) {
    measure.gets_answer(earlier + left, test, false)
  }

  claim if measure.gets_answer(earlier + left + right, test, true) {
    measure.gets_answer(earlier + left + (right + later).first_items(1), test, true)
  }
}

// Whether `end` is the running summary once these items have been passed.
spec fn runs_on<M: Measure>(start: M.Summary, items: [M.Item], end: M.Summary, measure: M) -> Bool {
  every earlier: Items<M> {
    if measure.summarizes(start, earlier.all) { measure.summarizes(end, earlier.all + items) }
  }
}

// Whether a test that's false at the start is still false after these items.
internal spec fn stays_false<M: Measure>(
  start: M.Summary,
  items: [M.Item],
  measure: M,
  test: fn(M.Summary) -> Bool,
) -> Bool {
  every earlier: Items<M> {
    if measure.summarizes(start, earlier.all) and measure.gets_answer(earlier.all, test, false) {
      measure.gets_answer(earlier.all + items, test, false)
    }
  }
}

// Whether a test that's true after all the items is already true after this prefix of them.
internal spec fn is_true_by<M: Measure>(
  prefix: [M.Item],
  items: [M.Item],
  start: M.Summary,
  measure: M,
  test: fn(M.Summary) -> Bool,
) -> Bool {
  every earlier: Items<M> {
    if measure.summarizes(start, earlier.all)
        and measure.gets_answer(earlier.all + items, test, true) {
      measure.gets_answer(earlier.all + prefix, test, true)
    }
  }
}
