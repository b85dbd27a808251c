// Runs generated histories on trees and on plain lists. Each step may build on any earlier version,
// and all the versions are kept.

import fingertree { FingerTree }
import parallel
import ./helpers { Joining, Spelling, counting, expect_holds, joining, size_with_levels, spelling }

// A Pick chooses one of the versions so far, counting back from the newest.
type Pick = u8

type Step =
  | push_front(Pick, u8)
  | push_back(Pick, u8)
  | pop_front(Pick)
  | pop_back(Pick)
  | concat(Pick, Pick)
  | split_at(Pick, u8)
  | split_before(Pick, u8)
  | replace(Pick, u8, u8)
  | remove(Pick, u8)
  | insert(Pick, u8, u8)

data Version { tree: FingerTree<Spelling>, items: List<u8> }

// Concatenation can double a version at each step, so the model's lists need a limit.
const longest = 50_000

fn picked(versions: [Version], pick: Pick) -> read Version {
  versions[versions.size - 1 - Int(pick) % versions.size]
}

fn halves(from: Version, at: Int, test: fn(List<u8>) -> Bool) -> List<Version> {
  (left, right) = from.tree.split(spelling, test)
  [
    Version { tree: left, items: from.items[..at] },
    Version { tree: right, items: from.items[at..] },
  ]
}

// The versions that a step makes.
fn made_by(step: Step, versions: [Version]) -> List<Version> {
  match step {
    :push_front(pick, item) => {
      Version { tree, items } = picked(versions, pick)
      [Version { tree: tree.push_front(item, spelling), items: [item] + items }]
    }
    :push_back(pick, item) => {
      Version { tree, items } = picked(versions, pick)
      [Version { tree: tree.push_back(item, spelling), items: items + [item] }]
    }
    :pop_front(pick) => {
      Version { tree, items } = picked(versions, pick)
      popped = tree.pop_front(spelling)
      expect popped?.0 == items.first()
      if popped is some((_, rest)) { [Version { tree: rest, items: items[1..] }] } else { [] }
    }
    :pop_back(pick) => {
      Version { tree, items } = picked(versions, pick)
      popped = tree.pop_back(spelling)
      expect popped?.0 == items.last()
      if popped is some((_, rest)) {
        [Version { tree: rest, items: items[..items.size - 1] }]
      } else {
        []
      }
    }
    :concat(first, second) => {
      left = picked(versions, first)
      right = picked(versions, second)
      if left.items.size + right.items.size > longest { return [] }
      [Version { tree: left.tree.concat(right.tree, spelling), items: left.items + right.items }]
    }
    :split_at(pick, share) => {
      from = picked(versions, pick)
      at = from.items.size * Int(share) / 255
      halves(from, at, prefix => prefix.size > at)
    }
    :split_before(pick, item) => {
      from = picked(versions, pick)
      halves(from, from.items.find(item) else from.items.size, prefix => prefix.has(item))
    }
    :replace(pick, share, item) => {
      Version { tree, items } = picked(versions, pick)
      at = items.size * Int(share) / 255
      (_, edited) = tree.replace(item, spelling, prefix => prefix.size > at) else return []
      [Version { tree: edited, items: items[..at] + [item] + items[at + 1..] }]
    }
    :remove(pick, share) => {
      Version { tree, items } = picked(versions, pick)
      at = items.size * Int(share) / 255
      (_, rest) = tree.remove(spelling, prefix => prefix.size > at) else return []
      [Version { tree: rest, items: items[..at] + items[at + 1..] }]
    }
    :insert(pick, share, item) => {
      Version { tree, items } = picked(versions, pick)
      at = items.size * Int(share) / 255
      longer = tree.insert(item, spelling, prefix => prefix.size > at)
      [Version { tree: longer, items: items[..at] + [item] + items[at..] }]
    }
  }
}

fn expect_versions_agree(size: Int, steps: [Step]) {
  start = counting(size)
  var versions: List<Version> = [Version { tree: FingerTree.of(start, spelling), items: start }]
  for step in steps { versions.append(made_by(step, versions)) }

  for Version { tree, items } in versions { expect_holds(tree, items) }
}

test "every version agrees with a plain list, and never changes" (size: u8, steps: List<Step>) {
  expect_versions_agree(size, steps)
}

test "so does every version of a tree with two lower levels" (extra: u8, steps: List<Step>) {
  expect_versions_agree(size_with_levels(2) + 5 * Int(extra), steps)
}

test "and of one with three" (steps: [Step; 8]) {
  expect_versions_agree(size_with_levels(3), steps)
}

test "several threads can build on one version at the same time" {
  items = counting(each(200, size_with_levels(3)))
  tree = FingerTree.of(items, spelling)
  places = List.filled_by(200, at => at * items.size / 200)
  rotations = parallel.map(places, at => {
    (left, right) = tree.split(spelling, prefix => prefix.size > at)
    right.concat(left, spelling)
  })

  for i, at in places { expect rotations[i].to_list() == items[at..] + items[..at] }
  expect tree.to_list() == items
}

test "several threads can replace items of one version at the same time" {
  items = counting(each(200, size_with_levels(3)))
  tree = FingerTree.of(items, spelling)
  places = List.filled_by(200, at => at * items.size / 200)
  swaps = parallel.map(places, at => tree.replace(255, spelling, prefix => prefix.size > at))
  for i, at in places {
    expect swaps[i]?.1.to_list() == items[..at] + [255] + items[at + 1..]
  }

  expect tree.to_list() == items
}

test "editing an item that was pushed or popped doesn't reach into the tree" {
  var word: Text = "tea"
  tree = FingerTree<Joining>().push_back(word, joining)
  word.add("pot")
  var (popped, _) = try tree.pop_front(joining)
  popped.add("cup")
  expect (word, popped) == ("teapot", "teacup")
  expect tree.first() == "tea" and tree.summary(joining) == "tea"
}
