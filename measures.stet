// What a tree asks of its user, and what its summaries are supposed to be.

part groupings

// How to summarize a sequence of items. `combine` has to be associative, and `identity` has to
// leave a summary as it is on either side. `combine` needn't be commutative.
pub trait Measure {
  type Item: Owned + Copy
  type Summary: Owned + Copy

  // The summary of no items.
  identity(self) -> Self.Summary

  // The summary of one item.
  of(self, item: Self.Item) -> Self.Summary

  // The summary of `left`'s items followed by `right`'s.
  combine(self, left: Self.Summary, right: Self.Summary) -> Self.Summary
}

// The left-to-right fold, which every cached summary is claimed to equal.
pub spec fn Measure.fold(self, items: [Self.Item]) -> Self.Summary {
  opaque

  last = items.last() else return @identity()
  combined(self, @fold(items[..items.size - 1]), @of(last))
}

// What the claims about summaries suppose of a measure.
pub spec fn Measure.is_lawful(self) -> Bool {
  opaque

  always_returns(self) and has_identity(self) and is_associative(self)
}

// The laws are stated of this, and not of `combine` itself. Once the prover has multiplied out a
// measure's arithmetic, it can no longer see where a law applies.
spec fn combined<M: Measure>(measure: M, left: M.Summary, right: M.Summary) -> M.Summary {
  opaque

  measure.combine(left, right)
}

spec fn always_returns<M: Measure>(measure: M) -> Bool {
  measure.identity() returns _
    and (every item: M.Item { measure.of(item) returns _ })
    and every a: M.Summary {
      every b: M.Summary { measure.combine(a, b) returns _ }
    }
}

spec fn has_identity<M: Measure>(measure: M) -> Bool {
  every a: M.Summary {
    identical(combined(measure, measure.identity(), a), a)
      and identical(combined(measure, a, measure.identity()), a)
  }
}

spec fn is_associative<M: Measure>(measure: M) -> Bool {
  every a: M.Summary {
    every b: M.Summary {
      every c: M.Summary {
        identical(
          combined(measure, combined(measure, a, b), c),
          combined(measure, a, combined(measure, b, c)),
        )
      }
    }
  }
}

// This is why a summary can be worked out from those of its parts, however they're grouped.
pub proof fn fold_of_parts<M: Measure>(measure: M, left: [M.Item], right: [M.Item]) {
  require measure.is_lawful()

  about measure.fold(left + right)
  claim identical(
    measure.fold(left + right),
    combined(measure, measure.fold(left), measure.fold(right)),
  )

  if right.last() is some(last) {
    rest = right[..right.size - 1]
    fold_of_parts(measure, left, rest)
  }
}
