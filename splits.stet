// Cuts a tree at the item where a test on the running summary turns true.
//
// In each function, `start` is the summary of all the items that come before the part being cut.

import ./measures { Measure, run_over_parts }
import ./nodes { Group, Link }
import ./spines { Spine, of_group, refill_back, refill_front }

// The node where the test turns true, and what's on either side of it. `before` is the running
// summary just before that node.
internal data Cut<M: Measure, Side> { left: Side, before: M.Summary, node: Link<M>, right: Side }

internal fn cut_spine<M: Measure>(
  take spine: Spine<M>,
  take start: M.Summary,
  measure: M,
  test: fn(M.Summary) -> Bool,
) -> Cut<M, Spine<M>> {
  spec height = old spine.height()

  require spine is not :empty
  proved require spine.is_balanced(height)
  decreases spine.depth()
  claim terminates
  claim identical(result.left.items() + result.node.items() + result.right.items(), spine.items())
  claim result.left.is_balanced(height)
    and result.node.height() == height
    and result.right.is_balanced(height)
  claim if measure.is_lawful() and spine.is_measured_by(measure) {
    result.left.is_measured_by(measure)
      and result.node.is_measured_by(measure)
      and result.right.is_measured_by(measure)
  }

  claim if measure.is_lawful() and spine.is_measured_by(measure) {
    identical(result.before, measure.combine(start, measure.fold(result.left.items())))
  }

  claim if measure.is_lawful() and not test(start) { not test(result.before) }
  claim if measure.is_lawful()
      and spine.is_measured_by(measure)
      and test(measure.combine(start, measure.fold(spine.items()))) {
    test(measure.combine(result.before, result.node.summary))
  }

  match take spine {
    :empty => never
    :single(node) => Cut { left: :empty, before: start, node, right: :empty }
    :deep(_, front, middle, back) => {
      proof run_over_parts(measure, start, front.items(), middle.items())
      proof run_over_parts(measure, start, front.items() + middle.items(), back.items())
      after_front = measure.combine(start, front.summary(measure))
      if test(after_front) {
        Cut { left, before, node, right } = cut_group(front, start, measure, test)
        return Cut {
          left: of_group(left, measure),
          before,
          node,
          right: refill_front(right, middle, back, measure),
        }
      }

      after_middle = measure.combine(after_front, middle.summary(measure))
      if middle is :empty or not test(after_middle) {
        Cut { left, before, node, right } = cut_group(back, after_middle, measure, test)
        return Cut {
          left: refill_back(front, middle, left, measure),
          before,
          node,
          right: of_group(right, measure),
        }
      }

      // allow(deep-input): the depth is logarithmic.
      outer = cut_spine(middle.into_owned(), after_front, measure, test)
      Cut { left, before, node, right } =
        cut_group(outer.node.children(), outer.before, measure, test)
      Cut {
        left: refill_back(front, Frozen.of(outer.left), left, measure),
        before,
        node,
        right: refill_front(right, Frozen.of(outer.right), back, measure),
      }
    }
  }
}

// The last node is taken without a test, so there's a cut whatever the test answers.
fn cut_group<M: Measure>(
  take group: Group<M>,
  take start: M.Summary,
  measure: M,
  test: fn(M.Summary) -> Bool,
) -> Cut<M, Group<M>> {
  spec height = old group.height()

  proved require group is not :zero and group.is_level(height)
  decreases group.size()
  claim identical(result.left.items() + result.node.items() + result.right.items(), group.items())
  claim result.left.size() < group.size()
  claim result.left.is_level(height)
    and result.node.height() == height
    and result.right.is_level(height)
  claim if group.is_measured_by(measure) {
    result.left.is_measured_by(measure)
      and result.node.is_measured_by(measure)
      and result.right.is_measured_by(measure)
  }

  claim if measure.is_lawful() and group.is_measured_by(measure) {
    identical(result.before, measure.combine(start, measure.fold(result.left.items())))
  }

  claim if not test(start) { not test(result.before) }
  claim if measure.is_lawful()
      and group.is_measured_by(measure)
      and test(measure.combine(start, measure.fold(group.items()))) {
    test(measure.combine(result.before, result.node.summary))
  }

  (first, rest) = group.pop_front()
  proof run_over_parts(measure, start, first.items(), rest.items())
  after_first = measure.combine(start, first.summary)
  if rest is :zero or test(after_first) {
    return Cut { left: :zero, before: start, node: first, right: rest }
  }

  // allow(deep-input): a group has at most four nodes.
  Cut { left, before, node, right } = cut_group(rest, after_first, measure, test)
  Cut { left: left.push_front(first), before, node, right }
}
