# fingertree

This Stet package is an immutable sequence that finds an item by a running total, in logarithmic time. An editor can measure text by length to find an offset, and a scheduler can measure jobs by priority to take out the most urgent. Every edit returns a new version, so undo only has to keep the old one.

Add it to your project with `stet add PATH/TO/THIS/FOLDER local/fingertree`. This program finds the word at offset 6 and replaces it:

```stet
import local/fingertree { FingerTree, Measure }

data ByLength {}

ByLength is Measure {
  Item = Text
  Summary = Int

  fn identity(self) -> Int { 0 }
  fn of(self, word: Text) -> Int { word.size }
  fn combine(self, left: Int, right: Int) -> Int { left + right }
}

fn main() {
  by_length = ByLength {}
  words = FingerTree.of(["one ", "two ", "three"], by_length)

  (word, start) = words.find(by_length, length => length > 6) else panic("it's too short")
  Console.print("{word}starts at {start}")  // two starts at 4

  (_, edited) = words.replace("six ", by_length, length => length > 6) else panic("it's too short")
  Console.print(edited.to_list().join(""))  // one six three
  Console.print(words.to_list().join(""))  // one two three
}
```

`ByLength` is a **measure**. It gives each item a **summary**, and says how to combine two summaries. The **test** `length => length > 6` is asked about the summary of the tree's first items. It names a **place**, which is just before the item that turns it true. The place is the front if the test is true of the identity, and the back if it never turns true.

demo/main.stet has a small editor and a scheduler. Build it with `stet build demo/main.stet -o tmp/demo`. To work on the package itself, start with [DESIGN.md](DESIGN.md).

## Calls

| Call | What it returns | Time |
|-|-|-|
| `FingerTree<M>()` | An empty tree | constant |
| `FingerTree.of(items, measure)` | A tree of those items | linear |
| `summary(measure)` | The left-to-right fold of the items | constant |
| `is_empty()` | Whether it has no items | constant |
| `first()`, `last()` | That item, or none | constant |
| `push_front(item, measure)`, `push_back` | A tree with one more item | see below |
| `pop_front(measure)`, `pop_back` | `(item, rest)`, or none | see below |
| `concat(other, measure)` | This tree's items followed by the other's | logarithmic |
| `iter()`, `iter_back()` | A `Walk<M>` or a `BackWalk<M>`, which borrows each item in turn | linear |
| `to_list()` | Copies of the items | linear |

Pushes and pops take logarithmic time at worst, and constant time on average when each version is built on the last. Keeping a version takes constant time and memory.

The calls that take a test need logarithmic time, and a walk adds time for the items that you take from it.

| Call | What it returns |
|-|-|
| `split(measure, test)` | `(left, right)`, cut at the place |
| `find(measure, test)` | `(item, before)`: the borrowed item at the place, and the summary of those before it |
| `replace(item, measure, test)` | `(replaced, tree)` |
| `remove(measure, test)` | `(removed, rest)` |
| `insert(item, measure, test)` | A tree with your item at the place |
| `iter_from(measure, test)` | A walk of what `right` would hold |
| `iter_back_from(measure, test)` | A walk of what `left` would hold, last item first |
| `summary_between(measure, starts, stops)` | The summary of the items between two places |
| `find_from_back(measure, test)` | `(item, after)`: a borrowed item, and the summary of those after it |

The item at the place is the one that would start `right`. If there isn't one, `find`, `replace` and `remove` return none.

Both tests of `summary_between` count from the front of the whole tree. It returns the identity unless the second place is after the first.

Only `find_from_back` counts from the back. Its test is asked about the tree's last items, still folded from left to right, and it gives the item that turns the test true. A test that's true of the identity gets the last item. It returns none if the test never turns true, or if the tree is empty.

## What you have to get right

The package doesn't check these rules. If you break one, summaries and places may be wrong, or your measure may panic.

- `combine` must be associative, and `identity` must leave a summary as it is on either side. `combine` needn't be commutative.
- A test must stay true once it turns true. For `find_from_back`, that's as items are added on the left.
- Every call on a tree, and on the trees made from it, must get the same measure. A measure of another type doesn't compile, but if yours has fields, keep them the same.
- The total of every stretch of neighboring items must fit your summary's type, since a plain `+` panics if it overflows. In 0, -1,500,000,000, 1,500,000,000, 1,500,000,000, every running total fits an `i32`. The last two items together don't, so a pop can panic. Sum them in an Int.

## Limits

### Rounding

Adding floats isn't quite associative, so a test that falls on the edge between two items may name either. On one version, a test that stays true still names one place for `split`, `find`, `replace`, `remove`, `insert` and both walks.

Another version may round differently even if it holds the same items, so find and edit on the same one. The ends of a range and `find_from_back` may round differently too. The summaries that calls return may also differ from each other, and from what your test was asked about.

### Memory

Versions share nodes of up to 27 entries. So a tree may keep alive some items that were popped, cut off, replaced or removed, until the nodes near them are replaced.

### What a release refuses

Once your program has any claim, even one that isn't about trees, `stet prove` and a release prove the package's claims again for each of your measures. If you make every call, that takes a few minutes of processor time for each measure, and about 20 for one that uses a port. It fails for two kinds of measure:

- A measure can't use a port in `identity` or `combine`. Keep the port's answer in a field of the measure instead. A port in `of` is fine.
- Some measures that themselves build, cut or search trees of the same measure send the proofs in a circle. Reading a tree inside an item, or asking for its summary, is fine.

With or without claims, a release refuses `must not panic` and `must terminate` over the package's calls. Give your function `claim never panics except ["deep recursion"]` or `claim terminates` instead. You can also use `must only panic explicitly`, if you write `tree.first() else panic("why")` and not `else never`.

## What's proved

These hold for trees of any size, with any measure and any test, even ones that break the rules above:

- Pushes, pops, concatenation, `first`, `last` and the walks of a whole tree give exactly the items that they would on a plain list, in order.
- So do a split, an edit and a walk from a place, though a bad test or measure may choose the wrong place. The halves of a split concatenate to the original, and an edit touches one item at most.
- A tree of n items has at most log2(n) levels below its top.
- The package's own code doesn't panic, and its calls and walks end. That covers the guards that `stet add` and `stet prove` report to you as unproved, which your release doesn't prove again.

These hold if every call gets the same measure:

- A tree's summary, or a range's, combines each of its items once, in order, though they may be grouped in any way.
- Whatever the test, an item that `find` gives is one of the tree's, and the summary is of those before it. For `find_from_back`, it's of those after it.
- A sum with a plain `+` is exact unless it overflows. A split's test is false of the exact total before the item at the cut, and true with that item added, unless it's already true of the identity.

These also need tests that stay true, and a *lawful* measure:

- Each summary is the left-to-right fold.
- A split cuts exactly where the test first turns true.
- Each call at a place gives the items and summaries that you'd get by splitting the tree yourself.
- `find_from_back` gives what you'd get by trying the last item, then the last two, and so on.

A lawful measure obeys the rule for `combine` and `identity` and never panics, for every value of its types. Many everyday measures aren't lawful. A count with a plain `+` could overflow, and 0 isn't the identity of a maximum of Ints, though it is for `u8`s. It's for you to prove that yours is lawful.

The proofs say nothing of a call in which your measure or your test panics or hangs, or that runs out of memory or stack. The depth of recursion is checked at run time. If your test edits a variable or uses a port, it's proved that no item is lost, but not which place the call goes to, or what a range's summary is.

### In your own proofs

demo/claims.stet proves claims about a sum and a hash. The package's claims are in terms of `tree.items()`, `tree.is_measured_by(measure)`, `measure.summarizes(summary, items)`, `is_cut_at` and `is_turn_from_back`. After `prove measure.is_lawful()`, each summary is `measure.fold(items)`, and the lemma `lawful_cut` says where a split cuts. For a sum, cite `measure.gives_the_sum`.

## What's only tested

- A program that imports the package builds, proves and releases, even if its tests read a tree, and the release gives the same answers as the build.
- A measure that uses a port gives the right answers.
- The calls keep to the rule under Rounding.
- Older versions never change, on branching histories and across threads.
- The time bounds hold, in trees of up to 2^60 items. The tests count calls of the measure and the test, so they miss work that calls neither.
- An item is measured once, when it's added.
- A pop, `replace` or `remove` copies only the item that it returns. No other call copies any, except `of` and `to_list`. The finds, a range's summary and the walks build no tree, and the finds allocate nothing of their own.
- `replace` allocates about as much as doing it by hand, or less, once a run of edits has settled.
- A queue lets go of what has been popped, and a small half doesn't keep the rest of a large tree. After removals, a tree keeps at most five times its own items, and 729 more.

## Speed

The time bounds count a call of your measure, or a copy of a summary or an item, as one step. So keep summaries small.

These times are in nanoseconds, for Ints measured by count, at random places. They all come from bench/main.stet, on one machine. "By hand" means with a split and the calls on its halves. Such a tree takes about 33 bytes for each item.

| Items | Pop and push | `concat` | `split` | `find` | By hand | `replace` | By hand |
|-|-|-|-|-|-|-|-|
| 1,000 | 22 | 300 | 150 | 54 | 150 | 260 | 580 |
| 1,000,000 | 22 | 390 | 510 | 390 | 580 | 840 | 1,700 |

`find_from_back` takes about as long as `find`. `insert` and `remove` take as long as a split and a concatenation.

`replace` is clearly faster than by hand at scattered places in 100 items or more, and elsewhere it's usually about as fast or better. It gains less if you keep the old versions, and only a few percent if the edits also come in short bursts. If every edit near an end is of the same kept version, it can take a fifth longer than by hand. Just after a concatenation, the first 32 replacements in one place can also cost more than by hand.

package.counts is a profile that your build uses to favor the package's usual branches. It changes no answer.
