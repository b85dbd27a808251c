// What can be said of a summary, whatever its measure does.
//
// A tree combines its items' summaries in order, but groups them as it likes. The proofs about
// trees show only that, so they need no law, and never look inside a measure. What follows for a
// measure that obeys the laws, or for a sum that may overflow, is worked out once, here.

part of measures

// Whether the measure gives this summary for these items, in order, under some grouping. Each call
// that it takes has to return, so one that overflows gives no summary at all.
//
// A claim mustn't reach this under `old`, or a measure that uses a port won't compile. Put `old` on
// the arguments, as in `(old self).is_measured_by(measure)`.
pub spec fn Measure.summarizes(self, summary: Self.Summary, items: [Self.Item]) -> Bool {
  opaque

  any grouping: Grouping<Self> { grouping.gives(self, summary, items) }
}

// Whether the test returns this answer for a summary of these items.
pub spec fn Measure.gets_answer(
  self,
  items: [Self.Item],
  test: fn(Self.Summary) -> Bool,
  answer: Bool,
) -> Bool {
  opaque

  any summary: Self.Summary {
    @summarizes(summary, items) and @ask(summary, test) returns _ and @ask(summary, test) == answer
  }
}

// The package calls a measure and a test through these four, so that its proofs can go by their
// claims. An importer proves it all again for its own measure, and would otherwise get lost in that
// one's arithmetic.

internal inline fn Measure.of_nothing(self) -> Self.Summary {
  claim @summarizes(result, []) by { by_grouping(self, Grouping<Self>.nothing(result)) }

  @identity()
}

internal inline fn Measure.of_item(self, item: Self.Item) -> Self.Summary {
  claim @summarizes(result, [item]) by { by_grouping(self, Grouping<Self>.item(result, item)) }

  @of(item)
}

internal inline fn Measure.of_both(self, left: Self.Summary, right: Self.Summary) -> Self.Summary {
  claim every first: Items<Self> {
    every second: Items<Self> {
      if @summarizes(left, first.all) and @summarizes(right, second.all) {
        @summarizes(result, first.all + second.all)
      }
    }
  } by {
    summary_of_parts(self, left, right, result, first.all, second.all)
  }

  @combine(left, right)
}

internal inline fn Measure.passes(
  self,
  summary: Self.Summary,
  test: fn(Self.Summary) -> Bool,
) -> Bool {
  claim every items: Items<Self> {
    if @summarizes(summary, items.all) { @gets_answer(items.all, test, result) }
  }

  @ask(summary, test)
}

// Both code and claims reach a test through this. So the prover knows that they get the same
// answer, without looking inside a test that may loop, or call the package itself. That's lost if
// this is `inline`.
fn Measure.ask(self, summary: Self.Summary, test: fn(Self.Summary) -> Bool) -> Bool {
  test(summary)
}

// Any items at all. A tree can share its way to more of them than a List holds.
internal spec data Items<M: Measure> { all: List<M.Item> }

spec fn Measure.combines(
  self,
  left: Self.Summary,
  right: Self.Summary,
  both: Self.Summary,
) -> Bool {
  opaque

  @combine(left, right) returns _ and identical(@combine(left, right), both)
}

// A record of the calls that gave a summary.
spec type Grouping<M: Measure> =
  | nothing(M.Summary)
  | item(M.Summary, M.Item)
  | pair(M.Summary, Grouping<M>, Grouping<M>)

spec fn Grouping.gives(self, measure: M, summary: M.Summary, items: [M.Item]) -> Bool {
  @is_made_by(measure) and identical(@summary(), summary) and identical(@items(), items)
}

spec fn Grouping.summary(self) -> M.Summary {
  match self {
    :nothing(summary) | :item(summary, _) | :pair(summary, _, _) => summary
  }
}

spec fn Grouping.items(self) -> [M.Item] {
  match self {
    :nothing(_) => []
    :item(_, item) => [item]
    :pair(_, left, right) => left.items() + right.items()
  }
}

spec fn Grouping.is_made_by(self, measure: M) -> Bool {
  match self {
    :nothing(summary) => measure.identity() returns _ and identical(measure.identity(), summary)
    :item(summary, item) => measure.of(item) returns _ and identical(measure.of(item), summary)
    :pair(summary, left, right) => left.is_made_by(measure)
      and right.is_made_by(measure)
      and measure.combines(left.summary(), right.summary(), summary)
  }
}

proof fn by_grouping<M: Measure>(measure: M, grouping: Grouping<M>) {
  require grouping.is_made_by(measure)
  claim measure.summarizes(grouping.summary(), grouping.items())
}

internal proof fn Measure.identity_summarizes_nothing(self) {
  claim if @identity() returns summary { @summarizes(summary, []) }

  if @identity() returns summary { by_grouping(self, Grouping<Self>.nothing(summary)) }
}

// Combining the summaries of two parts gives a summary of the whole.
internal proof fn summary_of_parts<M: Measure>(
  measure: M,
  first: M.Summary,
  second: M.Summary,
  both: M.Summary,
  left: [M.Item],
  right: [M.Item],
) {
  require measure.summarizes(first, left), measure.summarizes(second, right)
  require measure.combines(first, second, both)
  claim measure.summarizes(both, left + right)

  prove every a: Grouping<M> {
    every b: Grouping<M> {
      if a.gives(measure, first, left) and b.gives(measure, second, right) {
        measure.summarizes(both, left + right)
      }
    }
  } by {
    by_grouping(measure, Grouping<M>.pair(both, a, b))
  }
}

// If a measure obeys the laws, every grouping gives the left-to-right fold. A proof that mentions
// `is_lawful` gets this lemma without asking.
pub proof fn Measure.gives_the_fold(self, summary: Self.Summary, items: [Self.Item]) {
  require @is_lawful(), @summarizes(summary, items)

  about Measure.is_lawful
  claim identical(summary, @fold(items))

  prove every grouping: Grouping<Self> {
    if grouping.gives(self, summary, items) { identical(summary, @fold(items)) }
  } by {
    grouping_is_fold(self, grouping)
  }
}

proof fn grouping_is_fold<M: Measure>(measure: M, grouping: Grouping<M>) {
  require measure.is_lawful(), grouping.is_made_by(measure)
  claim identical(grouping.summary(), measure.fold(grouping.items()))

  if grouping is :pair(_, left, right) {
    grouping_is_fold(measure, left)
    grouping_is_fold(measure, right)
    fold_of_parts(measure, left.items(), right.items())
  }
}

// Whether the `amount` in a summary is a sum of its items' `weight`s. The measure may panic, as a
// plain `+` does when it overflows, since this is only about the calls that return.
pub spec fn Measure.adds_up(
  self,
  weight: fn(Self.Item) -> Int,
  amount: fn(Self.Summary) -> Int,
) -> Bool {
  (if @identity() returns summary { amount(summary) == 0 })
    and (every item: Self.Item {
      if @of(item) returns summary { amount(summary) == weight(item) }
    })
    and every a: Self.Summary {
      every b: Self.Summary {
        if @combine(a, b) returns both { amount(both) == amount(a) + amount(b) }
      }
    }
}

// Every grouping of such a sum gives the exact total.
pub proof fn Measure.gives_the_sum(
  self,
  items: [Self.Item],
  weight: fn(Self.Item) -> Int,
  amount: fn(Self.Summary) -> Int,
) {
  require @adds_up(weight, amount)
  claim every summary: Self.Summary {
    if @summarizes(summary, items) { amount(summary) == items.sum(weight) }
  }

  prove every grouping: Grouping<Self> {
    if grouping.is_made_by(self) { amount(grouping.summary()) == grouping.items().sum(weight) }
  } by {
    grouping_is_sum(self, grouping, weight, amount)
  }
}

proof fn grouping_is_sum<M: Measure>(
  measure: M,
  grouping: Grouping<M>,
  weight: fn(M.Item) -> Int,
  amount: fn(M.Summary) -> Int,
) {
  require measure.adds_up(weight, amount), grouping.is_made_by(measure)
  claim amount(grouping.summary()) == grouping.items().sum(weight)

  if grouping is :pair(_, left, right) {
    grouping_is_sum(measure, left, weight, amount)
    grouping_is_sum(measure, right, weight, amount)
  }
}
