// The 2-3 trees that hold the items, and the small groups that they're kept in.
//
// Keep the functions here, and in spines.stet and splits.stet, `internal`. A `proved require` on a
// `pub` function would have to be proved again by every program that imports the package.

import ./measures { Measure }

// A 2-3 tree, which has all of its leaves at the same depth.
internal type Node<M: Measure> {
  internal readonly summary: M.Summary,
  internal readonly body: Body<M>,
}
  claim if @body is :branch(children) {
    2 <= children.size() <= 3 and children.is_level(children.height())
  }

internal type Body<M: Measure> = leaf(M.Item) | branch(Group<M>)

// Versions of a tree share their nodes, so copying a link never copies an item.
internal type Link<M: Measure> = Frozen<Node<M>>

// Up to four nodes in order: a branch's children, or one end of a spine. Unlike a List, it needs no
// allocation of its own.
internal type Group<M: Measure> =
  | zero
  | one(Link<M>)
  | two(Link<M>, Link<M>)
  | three(Link<M>, Link<M>, Link<M>)
  | four(Link<M>, Link<M>, Link<M>, Link<M>)

internal fn leaf<M: Measure>(take item: M.Item, measure: M) -> Link<M> {
  claim identical(result.items(), [item]) and result.height() == 0
  claim if measure.is_lawful() { result.is_measured_by(measure) }

  Frozen.of(Node<M> { summary: measure.of(item), body: :leaf(item) })
}

internal fn branch<M: Measure>(take children: Group<M>, measure: M) -> Link<M> {
  proved require 2 <= children.size() <= 3 and children.is_level(children.height())
  claim identical(result.items(), children.items()) and result.height() == children.height() + 1
  claim if measure.is_lawful() and children.is_measured_by(measure) {
    result.is_measured_by(measure)
  }

  Frozen.of(Node<M> { summary: children.summary(measure), body: :branch(children) })
}

internal fn Node.item(self) -> read M.Item {
  proved require @height() == 0

  :leaf(item) = @body else never
  item
}

internal fn Node.children(self) -> Group<M> {
  proved require @height() > 0

  :branch(children) = @body else never
  children
}

internal fn Group.size(self) -> Int {
  match self {
    :zero => 0
    :one(_) => 1
    :two(_, _) => 2
    :three(_, _, _) => 3
    :four(_, _, _, _) => 4
  }
}

internal fn Group.summary(self, measure: M) -> M.Summary {
  claim if measure.is_lawful() and @is_measured_by(measure) {
    identical(result, measure.fold(@items()))
  }

  match self {
    :zero => measure.identity()
    :one(a) => a.summary
    :two(a, b) => measure.combine(a.summary, b.summary)
    :three(a, b, c) => measure.combine(measure.combine(a.summary, b.summary), c.summary)
    :four(a, b, c, d) => {
      first_two = measure.combine(a.summary, b.summary)
      measure.combine(measure.combine(first_two, c.summary), d.summary)
    }
  }
}

internal fn Group.push_front(take self, take node: Link<M>) -> Group<M> {
  proved require @size() < 4
  claim identical(result.items(), node.items() + @items())

  match take self {
    :zero => :one(node)
    :one(a) => :two(node, a)
    :two(a, b) => :three(node, a, b)
    :three(a, b, c) => :four(node, a, b, c)
    :four(_, _, _, _) => never
  }
}

internal fn Group.push_back(take self, take node: Link<M>) -> Group<M> {
  proved require @size() < 4
  claim identical(result.items(), @items() + node.items())

  match take self {
    :zero => :one(node)
    :one(a) => :two(a, node)
    :two(a, b) => :three(a, b, node)
    :three(a, b, c) => :four(a, b, c, node)
    :four(_, _, _, _) => never
  }
}

internal fn Group.first(self) -> read Node<M> {
  proved require self is not :zero

  match self {
    :zero => never
    :one(a) | :two(a, _) | :three(a, _, _) | :four(a, _, _, _) => a.value
  }
}

internal fn Group.last(self) -> read Node<M> {
  proved require self is not :zero

  match self {
    :zero => never
    :one(z) | :two(_, z) | :three(_, _, z) | :four(_, _, _, z) => z.value
  }
}

internal fn Group.pop_front(take self) -> (Link<M>, Group<M>) {
  proved require self is not :zero
  claim identical(result.0.items() + result.1.items(), @items())

  match take self {
    :zero => never
    :one(a) => (a, :zero)
    :two(a, b) => (a, :one(b))
    :three(a, b, c) => (a, :two(b, c))
    :four(a, b, c, d) => (a, :three(b, c, d))
  }
}

internal fn Group.pop_back(take self) -> (Link<M>, Group<M>) {
  proved require self is not :zero
  claim identical(result.1.items() + result.0.items(), @items())

  match take self {
    :zero => never
    :one(a) => (a, :zero)
    :two(a, b) => (b, :one(a))
    :three(a, b, c) => (c, :two(a, b))
    :four(a, b, c, d) => (d, :three(a, b, c))
  }
}

// Packs the nodes of three groups, in order, into as few branches as will hold them.
internal fn pack<M: Measure>(
  take first: Group<M>,
  take second: Group<M>,
  take third: Group<M>,
  measure: M,
) -> Group<M> {
  spec size = old (first.size() + second.size() + third.size())
  spec height = old first.height()

  proved require first is not :zero and size >= 2
  proved require first.is_level(height) and second.is_level(height) and third.is_level(height)
  decreases 2 * third.size() + second.size()
  claim terminates
  claim identical(result.items(), first.items() + second.items() + third.items())
  claim result.size() == (size + 2) / 3 and result.is_level(height + 1)
  claim if measure.is_lawful()
      and first.is_measured_by(measure)
      and second.is_measured_by(measure)
      and third.is_measured_by(measure) {
    result.is_measured_by(measure)
  }

  // allow(deep-input): there are at most twelve nodes.
  if second is :zero and third is not :zero { return pack(first, third, :zero, measure) }
  if second is :zero {
    return match take first {
      :four(a, b, c, d) => :two(branch(:two(a, b), measure), branch(:two(c, d), measure))
      fewer => :one(branch(fewer, measure))
    }
  }

  // Three nodes are only packed once two more are in hand, so that none is left over.
  (next, rest) = second.pop_front()
  match take first {
    :four(a, b, c, d) =>
      pack(:two(d, next), rest, third, measure).push_front(branch(:three(a, b, c), measure))
    fewer => pack(fewer.push_back(next), rest, third, measure)
  }
}

// The claims are written in terms of these definitions, which are never compiled.

internal spec fn Node.items(self) -> [M.Item] {
  claim result.size > 0

  match @body {
    :leaf(item) => [item]
    :branch(children) => children.items()
  }
}

internal spec fn Group.items(self) -> [M.Item] {
  claim self is :zero or result.size > 0

  match self {
    :zero => []
    :one(a) => a.items()
    :two(a, b) => a.items() + b.items()
    :three(a, b, c) => a.items() + b.items() + c.items()
    :four(a, b, c, d) => a.items() + b.items() + c.items() + d.items()
  }
}

// Whether the summary here, and each one below it, is the fold of its items.
internal spec fn Node.is_measured_by(self, measure: M) -> Bool {
  identical(@summary, measure.fold(@items()))
    and if @body is :branch(children) { children.is_measured_by(measure) } else { true }
}

internal spec fn Group.is_measured_by(self, measure: M) -> Bool {
  match self {
    :zero => true
    :one(a) => a.is_measured_by(measure)
    :two(a, b) => a.is_measured_by(measure) and b.is_measured_by(measure)
    :three(a, b, c) =>
      a.is_measured_by(measure) and b.is_measured_by(measure) and c.is_measured_by(measure)
    :four(a, b, c, d) => a.is_measured_by(measure)
      and b.is_measured_by(measure)
      and c.is_measured_by(measure)
      and d.is_measured_by(measure)
  }
}

internal spec fn Node.height(self) -> Int {
  claim result >= 0

  if @body is :branch(children) { children.height() + 1 } else { 0 }
}

// The height of the first node, or 0 if there's none.
internal spec fn Group.height(self) -> Int {
  claim result >= 0

  match self {
    :zero => 0
    :one(a) | :two(a, _) | :three(a, _, _) | :four(a, _, _, _) => a.height()
  }
}

// Whether each node has this height.
internal spec fn Group.is_level(self, height: Int) -> Bool {
  match self {
    :zero => true
    :one(a) => a.height() == height
    :two(a, b) => a.height() == b.height() == height
    :three(a, b, c) => a.height() == b.height() == c.height() == height
    :four(a, b, c, d) => a.height() == b.height() == c.height() == d.height() == height
  }
}

internal proof fn height_is_logarithmic<M: Measure>(node: Node<M>) {
  decreases node.height()
  claim node.items().size >= 1 << node.height()

  if node.body is :branch(children) and children is :two(a, b) | :three(a, b, _) {
    height_is_logarithmic(a.value)
    height_is_logarithmic(b.value)
  }
}
