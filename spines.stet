// The finger tree itself, after Hinze and Paterson, "Finger trees: a simple general-purpose data
// structure" (2006), but with nothing lazy.
//
// Each level of a spine keeps one to four nodes at either end, and the rest in a spine whose nodes
// are one taller. So the items at the ends are near the top, and the depth is logarithmic.

import ./measures { Measure, fold_of_parts }
import ./nodes { Group, Link, branch, height_is_logarithmic, pack }

internal type Spine<M: Measure> =
  | empty
  | single(Link<M>)
  | deep(summary: M.Summary, front: Group<M>, middle: Frozen<Spine<M>>, back: Group<M>)

internal fn Spine.summary(self, measure: M) -> M.Summary {
  claim if measure.is_lawful() and @is_measured_by(measure) {
    identical(result, measure.fold(@items()))
  }

  match self {
    :empty => measure.identity()
    :single(node) => node.summary
    :deep(summary, _, _, _) => summary
  }
}

// A full end sends three nodes down and keeps two, so that neither the next push nor the next pop
// has to go down again. That's what makes both take constant time on average.
internal fn Spine.push_front(take self, take node: Link<M>, measure: M) -> Spine<M> {
  proved require @is_balanced(node.height())
  claim terminates
  claim identical(result.items(), node.items() + @items()) and result.is_balanced(node.height())
  claim if measure.is_lawful() and @is_measured_by(measure) and node.is_measured_by(measure) {
    result.is_measured_by(measure)
  } by {
    fold_of_parts(measure, node.items(), @items())
  }

  match take self {
    :empty => :single(node)
    :single(only) => shallow(node, :one(only), measure)
    :deep(summary, front, middle, back) => {
      total = measure.combine(node.summary, summary)
      match take front {
        :four(a, b, c, d) => {
          // allow(deep-input): the depth is logarithmic.
          grown = middle.into_owned().push_front(branch(:three(b, c, d), measure), measure)
          :deep(total, :two(node, a), Frozen.of(grown), back)
        }
        fewer => :deep(total, fewer.push_front(node), middle, back)
      }
    }
  }
}

internal fn Spine.push_back(take self, take node: Link<M>, measure: M) -> Spine<M> {
  proved require @is_balanced(node.height())
  claim terminates
  claim identical(result.items(), @items() + node.items()) and result.is_balanced(node.height())
  claim if measure.is_lawful() and @is_measured_by(measure) and node.is_measured_by(measure) {
    result.is_measured_by(measure)
  } by {
    // The old summary is only extended, and needn't be worked out again.
    fold_of_parts(measure, @items(), node.items())
  }

  match take self {
    :empty => :single(node)
    :single(only) => shallow(only, :one(node), measure)
    :deep(summary, front, middle, back) => {
      total = measure.combine(summary, node.summary)
      match take back {
        :four(a, b, c, d) => {
          // allow(deep-input): the depth is logarithmic.
          grown = middle.into_owned().push_back(branch(:three(a, b, c), measure), measure)
          :deep(total, front, Frozen.of(grown), :two(d, node))
        }
        fewer => :deep(total, front, middle, fewer.push_back(node))
      }
    }
  }
}

internal fn Spine.pop_front(take self, measure: M) -> (Link<M>, Spine<M>) {
  proved require self is not :empty and @is_balanced(@height())
  decreases (@depth(), 0)
  claim terminates
  claim identical(result.0.items() + result.1.items(), @items())
  claim result.0.height() == @height() and result.1.is_balanced(@height())
  claim if measure.is_lawful() and @is_measured_by(measure) {
    result.0.is_measured_by(measure) and result.1.is_measured_by(measure)
  }

  match take self {
    :empty => never
    :single(node) => (node, :empty)
    :deep(_, front, middle, back) => {
      (node, rest) = front.pop_front()
      (node, refill_front(rest, middle, back, measure))
    }
  }
}

internal fn Spine.pop_back(take self, measure: M) -> (Link<M>, Spine<M>) {
  proved require self is not :empty and @is_balanced(@height())
  decreases (@depth(), 0)
  claim terminates
  claim identical(result.1.items() + result.0.items(), @items())
  claim result.0.height() == @height() and result.1.is_balanced(@height())
  claim if measure.is_lawful() and @is_measured_by(measure) {
    result.0.is_measured_by(measure) and result.1.is_measured_by(measure)
  }

  match take self {
    :empty => never
    :single(node) => (node, :empty)
    :deep(_, front, middle, back) => {
      (node, rest) = back.pop_back()
      (node, refill_back(front, middle, rest, measure))
    }
  }
}

// This spine's nodes, then those of `between`, and then `other`'s. The two ends that meet are
// packed into branches, which go between the two middles.
internal fn Spine.concat(
  take self,
  take between: Group<M>,
  take other: Spine<M>,
  measure: M,
) -> Spine<M> {
  // An empty part has the height 0, and the others agree.
  spec height = old max(@height(), max(between.height(), other.height()))

  proved require @is_balanced(height) and between.is_level(height) and other.is_balanced(height)
  decreases @depth()
  claim terminates
  claim identical(result.items(), @items() + between.items() + other.items())
  claim result.is_balanced(height)
  claim if measure.is_lawful()
      and @is_measured_by(measure)
      and between.is_measured_by(measure)
      and other.is_measured_by(measure) {
    result.is_measured_by(measure)
  }

  match (take self, take other) {
    (:empty, right) => right.push_all_front(between, measure)
    (left, :empty) => left.push_all_back(between, measure)
    (:single(node), right) => right.push_all_front(between, measure).push_front(node, measure)
    (left, :single(node)) => left.push_all_back(between, measure).push_back(node, measure)
    (:deep(_, front, left_middle, left_back), :deep(_, right_front, right_middle, back)) => {
      seam = pack(left_back, between, right_front, measure)

      // allow(deep-input): the depth is logarithmic.
      middle = left_middle.into_owned().concat(seam, right_middle.into_owned(), measure)
      deep(front, Frozen.of(middle), back, measure)
    }
  }
}

fn Spine.push_all_front(take self, take group: Group<M>, measure: M) -> Spine<M> {
  spec height = old max(@height(), group.height())

  proved require @is_balanced(height) and group.is_level(height)
  decreases group.size()
  claim identical(result.items(), group.items() + @items()) and result.is_balanced(height)
  claim if measure.is_lawful() and @is_measured_by(measure) and group.is_measured_by(measure) {
    result.is_measured_by(measure)
  }

  if group is :zero { return self }
  (node, rest) = group.pop_back()

  // allow(deep-input): a group has at most four nodes.
  @push_front(node, measure).push_all_front(rest, measure)
}

fn Spine.push_all_back(take self, take group: Group<M>, measure: M) -> Spine<M> {
  spec height = old max(@height(), group.height())

  proved require @is_balanced(height) and group.is_level(height)
  decreases group.size()
  claim identical(result.items(), @items() + group.items()) and result.is_balanced(height)
  claim if measure.is_lawful() and @is_measured_by(measure) and group.is_measured_by(measure) {
    result.is_measured_by(measure)
  }

  if group is :zero { return self }
  (node, rest) = group.pop_front()

  // allow(deep-input): a group has at most four nodes.
  @push_back(node, measure).push_all_back(rest, measure)
}

// Makes a spine of three parts. If `front` is empty, it opens the middle's first node to fill it.
internal fn refill_front<M: Measure>(
  take front: Group<M>,
  take middle: Frozen<Spine<M>>,
  take back: Group<M>,
  measure: M,
) -> Spine<M> {
  proved require back is not :zero and are_balanced(front, middle.value, back, back.height())
  decreases (middle.depth(), 1)
  claim identical(result.items(), front.items() + middle.items() + back.items())
  claim result.is_balanced(back.height())
  claim if measure.is_lawful() and are_measured_by(front, middle.value, back, measure) {
    result.is_measured_by(measure)
  }

  if front is not :zero { return deep(front, middle, back, measure) }
  if middle is :empty { return of_group(back, measure) }

  // allow(deep-input): the depth is logarithmic.
  (node, rest) = middle.into_owned().pop_front(measure)
  deep(node.children(), Frozen.of(rest), back, measure)
}

// Makes a spine of three parts. If `back` is empty, it opens the middle's last node to fill it.
internal fn refill_back<M: Measure>(
  take front: Group<M>,
  take middle: Frozen<Spine<M>>,
  take back: Group<M>,
  measure: M,
) -> Spine<M> {
  proved require front is not :zero and are_balanced(front, middle.value, back, front.height())
  decreases (middle.depth(), 1)
  claim identical(result.items(), front.items() + middle.items() + back.items())
  claim result.is_balanced(front.height())
  claim if measure.is_lawful() and are_measured_by(front, middle.value, back, measure) {
    result.is_measured_by(measure)
  }

  if back is not :zero { return deep(front, middle, back, measure) }
  if middle is :empty { return of_group(front, measure) }

  // allow(deep-input): the depth is logarithmic.
  (node, rest) = middle.into_owned().pop_back(measure)
  deep(front, Frozen.of(rest), node.children(), measure)
}

// A measure has no inverse, so after a removal the summary has to be worked out from the parts.
fn deep<M: Measure>(
  take front: Group<M>,
  take middle: Frozen<Spine<M>>,
  take back: Group<M>,
  measure: M,
) -> Spine<M> {
  claim if measure.is_lawful() and are_measured_by(front, middle.value, back, measure) {
    result.is_measured_by(measure)
  }

  before_back = measure.combine(front.summary(measure), middle.summary(measure))
  :deep(measure.combine(before_back, back.summary(measure)), front, middle, back)
}

internal fn of_group<M: Measure>(take group: Group<M>, measure: M) -> Spine<M> {
  claim identical(result.items(), group.items())
  claim if group.is_level(group.height()) { result.is_balanced(group.height()) }
  claim if measure.is_lawful() and group.is_measured_by(measure) { result.is_measured_by(measure) }

  if group is :zero { return :empty }
  (first, rest) = group.pop_front()
  if rest is :zero { :single(first) } else { shallow(first, rest, measure) }
}

// A spine with nothing in its middle.
fn shallow<M: Measure>(take first: Link<M>, take rest: Group<M>, measure: M) -> Spine<M> {
  summary = measure.combine(first.summary, rest.summary(measure))
  :deep(summary, :one(first), Frozen.of(Spine<M>.empty), rest)
}

// The claims are written in terms of these definitions, which are never compiled.

internal spec fn Spine.items(self) -> [M.Item] {
  match self {
    :empty => []
    :single(node) => node.items()
    :deep(_, front, middle, back) => front.items() + middle.items() + back.items()
  }
}

// Whether the summary here, and each one below it, is the fold of its items.
internal spec fn Spine.is_measured_by(self, measure: M) -> Bool {
  match self {
    :empty => true
    :single(node) => node.is_measured_by(measure)
    :deep(summary, front, middle, back) => identical(summary, measure.fold(@items()))
      and are_measured_by(front, middle.value, back, measure)
  }
}

internal spec fn are_measured_by<M: Measure>(
  front: Group<M>,
  middle: Spine<M>,
  back: Group<M>,
  measure: M,
) -> Bool {
  front.is_measured_by(measure) and middle.is_measured_by(measure) and back.is_measured_by(measure)
}

// Whether the top level's nodes have this height, each level's are one taller than the last's, and
// no end is empty.
internal spec fn Spine.is_balanced(self, height: Int) -> Bool {
  match self {
    :empty => true
    :single(node) => node.height() == height
    :deep(_, front, middle, back) =>
      front is not :zero and back is not :zero and are_balanced(front, middle.value, back, height)
  }
}

internal spec fn are_balanced<M: Measure>(
  front: Group<M>,
  middle: Spine<M>,
  back: Group<M>,
  height: Int,
) -> Bool {
  front.is_level(height) and middle.is_balanced(height + 1) and back.is_level(height)
}

// The height of the first node, or 0 if there's none.
internal spec fn Spine.height(self) -> Int {
  match self {
    :empty => 0
    :single(node) => node.height()
    :deep(_, front, _, _) => front.height()
  }
}

// The number of levels that have two ends.
internal spec fn Spine.depth(self) -> Int {
  claim result >= 0

  if self is :deep(_, _, middle, _) { middle.depth() + 1 } else { 0 }
}

// Each level at least doubles the number of items.
internal proof fn depth_is_logarithmic<M: Measure>(spine: Spine<M>, height: Int) {
  require spine is not :empty and spine.is_balanced(height) and height >= 0
  decreases spine.depth()
  claim spine.items().size >= 1 << (height + spine.depth())

  if spine is :single(node) { height_is_logarithmic(node.value) }
  if spine is :deep(_, front, middle, back) {
    // Each end has a node, so the two make up a level's doubling even if the middle is empty.
    height_is_logarithmic(front.first())
    height_is_logarithmic(back.first())
    if middle is not :empty { depth_is_logarithmic(middle.value, height + 1) }
  }
}
