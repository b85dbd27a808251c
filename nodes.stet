// A row's entries as the proofs see them: plain trees, with no arrays and nothing shared. None of
// this is compiled.

import ./measures { Measure }
import ./rows { min_width }

// An item, a subtree, or a gap, which has neither an item nor children.
internal spec data Node<M: Measure> { summary: M.Summary, item: M.Item?, children: List<Node<M>> }

internal spec fn Node.is_gap(self) -> Bool { @item is none and @children.is_empty() }

internal spec fn Node.items(self) -> [M.Item] {
  if @item is some(item) { [item] } else { items_in(@children) }
}

internal spec fn items_in<M: Measure>(nodes: [Node<M>]) -> [M.Item] {
  nodes.flat_map(node => node.items())
}

// Whether the summary here, and each one below it, summarizes its items.
internal spec fn Node.is_measured_by(self, measure: M) -> Bool {
  measure.summarizes(@summary, @items()) and are_measured_by(@children, measure)
}

internal spec fn are_measured_by<M: Measure>(nodes: [Node<M>], measure: M) -> Bool {
  every node in nodes { node.is_measured_by(measure) }
}

// Whether all of its items are this far down, with no gaps, in rows that are at least half full.
internal spec fn Node.is_balanced(self, height: Int) -> Bool {
  if @item is not none { return height == 0 }
  height > 0 and @children.size >= min_width and are_balanced(@children, height - 1)
}

internal spec fn are_balanced<M: Measure>(nodes: [Node<M>], height: Int) -> Bool {
  every node in nodes { node.is_balanced(height) }
}

// How far down its first item is.
internal spec fn Node.height(self) -> Int {
  claim result >= 0

  if @item is none and @children.size > 0 { @children[0].height() + 1 } else { 0 }
}

internal proof fn height_is_logarithmic<M: Measure>(node: Node<M>, height: Int) {
  require node.is_balanced(height)
  decreases height
  claim node.height() == height and node.items().size >= 1 << height

  if height > 0 {
    children = node.children
    height_is_logarithmic(children[0], height - 1)
    height_is_logarithmic(children[1], height - 1)
    items_of_parts(children, 0, 1, 2)
    items_of_parts(children, 0, 2, children.size)  // The other children only add to those two.
  }
}

internal proof fn items_of_parts<M: Measure>(nodes: [Node<M>], start: Int, at: Int, end: Int) {
  require 0 <= start <= at <= end <= nodes.size
  claim identical(
    items_in(nodes[start..end]),
    items_in(nodes[start..at]) + items_in(nodes[at..end]),
  )
}

internal proof fn one_item_each<M: Measure>(nodes: [Node<M>]) {
  require are_balanced(nodes, 0)
  claim items_in(nodes).size == nodes.size
}
