// What a tree asks of its user, and what its summaries are supposed to be.

part groupings

// How to summarize a sequence of items. `combine` has to be associative, and `identity` has to
// leave a summary as it is on either side. `combine` needn't be commutative.
pub trait Measure {
  type Item: Owned + Copy
  type Summary: Owned + Copy

  // The summary of no items.
  identity(self) -> Self.Summary

  // The summary of one item.
  of(self, item: Self.Item) -> Self.Summary

  // The summary of `left`'s items followed by `right`'s.
  combine(self, left: Self.Summary, right: Self.Summary) -> Self.Summary
}

// The left-to-right fold, which every cached summary is claimed to equal.
pub spec fn Measure.fold(self, items: [Self.Item]) -> Self.Summary {
  opaque

  last = items.last() else return @identity()
  @combine(@fold(items[..items.size - 1]), @of(last))
}

// What the claims about summaries suppose of a measure.
pub spec fn Measure.is_lawful(self) -> Bool {
  opaque

  always_returns(self) and has_identity(self) and is_associative(self)
}

spec fn always_returns<M: Measure>(measure: M) -> Bool {
  measure.identity() returns _
    and (every item: M.Item { measure.of(item) returns _ })
    and every a: M.Summary {
      every b: M.Summary { measure.combine(a, b) returns _ }
    }
}

spec fn has_identity<M: Measure>(measure: M) -> Bool {
  every a: M.Summary {
    identical(measure.combine(measure.identity(), a), a)
      and identical(measure.combine(a, measure.identity()), a)
  }
}

spec fn is_associative<M: Measure>(measure: M) -> Bool {
  every a: M.Summary {
    every b: M.Summary {
      every c: M.Summary {
        identical(
          measure.combine(measure.combine(a, b), c),
          measure.combine(a, measure.combine(b, c)),
        )
      }
    }
  }
}

// This is why a summary can be worked out from those of its parts, however they're grouped.
pub proof fn fold_of_parts<M: Measure>(measure: M, left: [M.Item], right: [M.Item]) {
  require measure.is_lawful()

  about measure.fold(left + right)
  claim identical(
    measure.fold(left + right),
    measure.combine(measure.fold(left), measure.fold(right)),
  )

  if right.size > 0 { fold_of_parts(measure, left, right[..right.size - 1]) }
}
