// The finger tree itself, after Hinze and Paterson, "Finger trees: a simple general-purpose data
// structure" (2006), but with nothing lazy.
//
// Each level of a spine keeps one to four nodes at either end, and the rest in a spine whose nodes
// are one taller. So the items at the ends are near the top, and the depth is logarithmic.

import ./measures { Measure, fold_of_parts }
import ./nodes { Group, Link, branch }

pub type Spine<M: Measure> =
  | empty
  | single(Link<M>)
  | deep(summary: M.Summary, front: Group<M>, middle: Frozen<Spine<M>>, back: Group<M>)

pub fn Spine.summary(self, measure: M) -> M.Summary {
  claim if measure.is_lawful() and @is_measured_by(measure) {
    identical(result, measure.fold(@items()))
  }

  match self {
    :empty => measure.identity()
    :single(node) => node.summary
    :deep(summary, _, _, _) => summary
  }
}

// A full end sends three nodes down and keeps two, so that neither the next push nor the next pop
// has to go down again. That's what makes both take constant time on average.
pub fn Spine.push_front(take self, take node: Link<M>, measure: M) -> Spine<M> {
  proved require @is_balanced(node.height())
  claim terminates
  claim identical(result.items(), node.items() + @items()) and result.is_balanced(node.height())
  claim if measure.is_lawful() and @is_measured_by(measure) and node.is_measured_by(measure) {
    result.is_measured_by(measure)
  } by {
    prove identical(result.items(), node.items() + @items())
    fold_of_parts(measure, node.items(), @items())
  }

  match take self {
    :empty => :single(node)
    :single(only) => shallow(node, :one(only), measure)
    :deep(summary, front, middle, back) => {
      total = measure.combine(node.summary, summary)
      match take front {
        :four(a, b, c, d) => {
          // allow(deep-input): the depth is logarithmic.
          grown = middle.into_owned().push_front(branch(:three(b, c, d), measure), measure)
          :deep(total, :two(node, a), Frozen.of(grown), back)
        }
        fewer => :deep(total, fewer.push_front(node), middle, back)
      }
    }
  }
}

pub fn Spine.push_back(take self, take node: Link<M>, measure: M) -> Spine<M> {
  proved require @is_balanced(node.height())
  claim terminates
  claim identical(result.items(), @items() + node.items()) and result.is_balanced(node.height())
  claim if measure.is_lawful() and @is_measured_by(measure) and node.is_measured_by(measure) {
    result.is_measured_by(measure)
  } by {
    prove identical(result.items(), @items() + node.items())
    fold_of_parts(measure, @items(), node.items())
  }

  match take self {
    :empty => :single(node)
    :single(only) => shallow(only, :one(node), measure)
    :deep(summary, front, middle, back) => {
      total = measure.combine(summary, node.summary)
      match take back {
        :four(a, b, c, d) => {
          // allow(deep-input): the depth is logarithmic.
          grown = middle.into_owned().push_back(branch(:three(a, b, c), measure), measure)
          :deep(total, front, Frozen.of(grown), :two(d, node))
        }
        fewer => :deep(total, front, middle, fewer.push_back(node))
      }
    }
  }
}

// A spine with nothing in its middle.
fn shallow<M: Measure>(take first: Link<M>, take rest: Group<M>, measure: M) -> Spine<M> {
  summary = measure.combine(first.summary, rest.summary(measure))
  :deep(summary, :one(first), Frozen.of(Spine<M>.empty), rest)
}

// The claims are written in terms of these definitions, which are never compiled.

pub spec fn Spine.items(self) -> [M.Item] {
  match self {
    :empty => []
    :single(node) => node.items()
    :deep(_, front, middle, back) => front.items() + middle.items() + back.items()
  }
}

// Whether the summary here, and each one below it, is the fold of its items.
pub spec fn Spine.is_measured_by(self, measure: M) -> Bool {
  match self {
    :empty => true
    :single(node) => node.is_measured_by(measure)
    :deep(summary, front, middle, back) => identical(summary, measure.fold(@items()))
      and front.is_measured_by(measure)
      and middle.is_measured_by(measure)
      and back.is_measured_by(measure)
  }
}

// Whether the top level's nodes have this height, each level's are one taller than the last's, and
// no end is empty.
pub spec fn Spine.is_balanced(self, height: Int) -> Bool {
  match self {
    :empty => true
    :single(node) => node.height() == height
    :deep(_, front, middle, back) => front is not :zero
      and front.is_level(height)
      and back is not :zero
      and back.is_level(height)
      and middle.is_balanced(height + 1)
  }
}
