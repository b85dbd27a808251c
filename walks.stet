// Visits a tree's items in order, without measuring or copying them.

import ./measures { Measure }
import ./nodes { Group, Node }
import ./spines { Spine }

// The nodes that are still to be visited, with the next one last.
pub type Walk<M: Measure> { stack: List<read Node<M>> }

internal fn start<M: Measure>(spine: Spine<M>) -> Walk<M> {
  claim identical(result.remaining(), spine.items())

  var walk = Walk<M> { stack: [] }
  walk.put_spine_first(spine)
  walk
}

pub Walk<M: Measure> is Iterator {
  fn next(edit self) -> read M.Item? {
    claim terminates
    claim if result is some(item) {
      identical((old self).remaining(), [item] + @remaining())
    } else {
      (old self).remaining().is_empty()
    }

    while @stack.pop() is some(node) {
      invariant identical(@remaining(), (old self).remaining())
      decreases @remaining().size - @stack.size  // Opening a branch makes the stack taller.

      match node.body {
        :leaf(item) => return item
        :branch(children) => @put_first(children)
      }
    }

    none
  }
}

fn Walk.put_spine_first(edit self, spine: Spine<M>) {
  from spine
  claim terminates
  claim identical(@remaining(), spine.items() + (old self).remaining())

  match spine {
    :empty => {}
    :single(node) => @stack.push(node.value)
    :deep(_, front, middle, back) => {
      @put_first(back)
      @put_spine_first(middle.value)  // allow(deep-input): the depth is logarithmic.
      @put_first(front)
    }
  }
}

fn Walk.put_first(edit self, group: Group<M>) {
  from group
  claim identical(@remaining(), group.items() + (old self).remaining())
  claim @stack.size == old @stack.size + group.size()

  if group is :four(_, _, _, d) { @stack.push(d.value) }
  if group is :three(_, _, c) | :four(_, _, c, _) { @stack.push(c.value) }
  if group is :two(_, b) | :three(_, b, _) | :four(_, b, _, _) { @stack.push(b.value) }
  if group is :one(a) | :two(a, _) | :three(a, _, _) | :four(a, _, _, _) { @stack.push(a.value) }
}

// The items that are still to come.
pub spec fn Walk.remaining(self) -> [M.Item] { stacked_items(@stack) }

spec fn stacked_items<M: Measure>(stack: [read Node<M>]) -> [M.Item] {
  claim result.size >= stack.size

  top = stack.last() else return []
  top.items() + stacked_items(stack[..stack.size - 1])
}
