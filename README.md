# fingertree

A persistent sequence for Stet that caches a summary of every subtree. You choose the summary: measure text by length to find an offset, or jobs by priority to take out the most urgent. It pushes and pops at both ends, and concatenates. Where a test on the running summary turns true, it splits, finds, edits or starts a walk. It can also find from the back.

Add it to a project with `stet add PATH/TO/THIS/FOLDER local/fingertree`. This is a whole program:

```stet
import local/fingertree { FingerTree, Measure }

data ByLength {}

ByLength is Measure {
  Item = Text
  Summary = Int

  fn identity(self) -> Int { 0 }
  fn of(self, word: Text) -> Int { word.size }
  fn combine(self, left: Int, right: Int) -> Int { left + right }
}

fn main() {
  by_length = ByLength {}
  words = FingerTree.of(["one ", "two ", "three"], by_length)
  longer = words.push_front("zero ", by_length)

  // The right half starts with the word that has offset 6 in it.
  (left, right) = longer.split(by_length, length => length > 6)
  Console.print("{right.first() else "nothing"}is at {left.summary(by_length)}")  // one is at 5

  // The same kind of test names a place to read or edit, without taking the tree apart.
  (found, start) = words.find(by_length, length => length > 6) else panic("it's longer")
  Console.print("{found}is at {start}")  // two is at 4
  (_, edited) = words.replace("six ", by_length, length => length > 6) else panic("it's longer")
  (_, shorter) = edited.remove(by_length, length => length > 0) else panic("it's longer")
  revised = shorter.insert("or ", by_length, length => length > 4)
  Console.print(revised.to_list().join(""))  // six or three

  between = revised.summary_between(by_length, length => length > 0, length => length > 7)
  Console.print("{between}")  // 7, for "six " and "or "
  for word in revised.iter_from(by_length, length => length > 7) { Console.print(word) }  // three
  for word in revised.iter_back_from(by_length, length => length > 4) { Console.print(word) }  // six
  for word in words.iter_back() { Console.print(word) }  // Still the first three words, last first.

  // From the back, the test is asked about the last word, the last two, and so on.
  (word, after) = words.find_from_back(by_length, length => length > 5) else panic("it's longer")
  Console.print("{word}has {after} after it")  // two has 5 after it
}
```

demo/main.stet has an editor's insertion and a scheduler's queue, which use the calls at a place. Build it with `stet build demo/main.stet -o tmp/demo`.

## Calls

| Call | What it returns | Time |
|-|-|-|
| `FingerTree<M>()` | An empty tree | constant |
| `FingerTree.of(items, measure)` | A tree of those items | linear |
| `summary(measure)` | The left-to-right fold of the items | constant |
| `is_empty()`, `first()`, `last()` | What they say. An end of an empty tree is none | constant |
| `push_front(item, measure)`, `push_back` | A tree with one more item | see below |
| `pop_front(measure)`, `pop_back` | `(item, rest)`, or none if the tree is empty | see below |
| `concat(other, measure)` | This tree's items followed by the other's | logarithmic |
| `split(measure, test)` | `(left, right)`, where `right` starts with the item that turns the test true | logarithmic |
| `find_from_back(measure, test)` | `(item, after)`, or none. See below | logarithmic |
| `iter()`, `to_list()` | The items in order, borrowed or copied | linear |
| `iter_back()` | The items from last to first, borrowed | linear |

A test also names a **place**, which is where `split` would cut. The item at the place is the one that would start the right half, and there's none if that half would be empty.

| Call | What it returns |
|-|-|
| `find(measure, test)` | `(item, before)`: the item at the place, borrowed, and the summary of the items before it. Or none |
| `replace(item, measure, test)` | `(replaced, tree)`, with your item in its stead. Or none, if there's no item at the place |
| `remove(measure, test)` | `(removed, rest)`, or none |
| `insert(item, measure, test)` | A tree with your item at the place, which is the back if the test never turns true |
| `summary_between(measure, starts, stops)` | The fold of the items from the first place up to the second, without the item there. It's the identity unless the second is after the first. Both tests are asked about summaries from the front of the whole tree |
| `iter_from(measure, test)` | A walk of what the right half would hold |
| `iter_back_from(measure, test)` | A walk of what the left half would hold, last item first |

Each of these takes logarithmic time at worst, and a walk adds time for the items that you take from it. `find`, `summary_between` and the walks build no tree and copy no item. A walk forward is a `Walk<M>`, and one backward is a `BackWalk<M>`.

On one version, a test that stays true names one place, even if your sums round. `split`, `find`, `replace`, `remove`, `insert`, `iter_from` and `iter_back_from` all go there. With floats, a test that falls on the edge between two items may name either, and the rule has limits:

- Another version may round differently, even if it holds the same items. So find and edit on the same one.
- The summaries that calls return may round differently, from each other and from what your test was asked about.
- So may the ends of `summary_between`'s range, and `find_from_back`.

`find_from_back` finds the last place where something happens, such as the newest of the most urgent jobs. Its test is asked about summaries of the tree's last items, each folded from left to right as usual. It gives the item that turns the test true, borrowed, and the summary of the items after that one. If the test is already true of the identity, that's the last item and the identity. It gives none if the test never turns true, or if the tree is empty. Like `find`, it builds no tree, and copies and measures no item. No other call counts from the back.

No call changes a tree, and keeping a version takes constant time and memory. Pushes and pops take logarithmic time at worst, and amortized constant time when each version is built on the last. These times count a call of your measure, and a copy of a summary or an item, as one step, so keep summaries small. Versions share their items, so a concatenation or a split copies none.

Items sit in nodes of up to 27, and a tree shares whole nodes with the one it was made from. So it may keep alive some items that were popped, cut off, replaced or removed, until the nodes near them are replaced. A small half doesn't keep the rest of a large tree, and nor does a tree that removals have made small.

If a split's test never turns true, `right` is empty. If it's already true of the identity, `left` is.

## What you have to get right

The package doesn't check these. If you break one, summaries and places may be wrong, or your measure may panic, but no item is lost, and an edit touches one item at most.

- `combine` is associative, and `identity` leaves a summary as it is on either side. It needn't be commutative. Adding floats isn't quite associative, so see above for what rounding can change.
- The total of every stretch of neighboring items fits your summary's type, and not just each running total from the front. Any call may combine such a stretch, and a plain `+` panics if it overflows. In 0, -1,500,000,000, 1,500,000,000, 1,500,000,000, every running total fits an `i32`, but the last two items together don't, so a pop can panic. Sum them in an Int.
- Every call on a tree, and on trees made from it, gets the same measure. A measure of another type doesn't compile, but if yours has fields, keep them the same.
- A test stays true once it turns true. For `find_from_back`, that's as items are added on the left.

## What's proved

These hold for trees of any size, with any measure and any test, even ones that break the rules above:

- Pushes, pops, concatenation, the ends and the walks of a whole tree give exactly the items that they would on a plain list, in order.
- So do a split, an edit and a walk from a place, though a bad test or measure may choose the wrong place. Concatenating the halves of a split gives back the original sequence, and an edit adds, replaces or removes one item at most.
- The tree stays balanced: with n items, it has at most log2(n) levels below its top.
- The package's own code doesn't panic, and its calls and walks end.

These hold if every call gets the same measure:

- A tree's summary, or a range's, combines each of its items once, in order, though they may be grouped in any way.
- Whatever the test, if `find` gives an item, it's one of the tree's, and the summary is of those before it. For `find_from_back`, it's of those after it.
- For a sum with a plain `+`, a call that doesn't overflow gives the exact total. Splits go by exact totals too: the test is false of the total before the item at the cut, and true with that item added.

These also need a *lawful* measure, and tests that stay true. A measure is lawful if it obeys the laws above and never panics, for every value of its types, even one that your program never makes.

- Each summary is the left-to-right fold.
- A split cuts exactly where the test first turns true.
- Each call at a place gives the items and summaries that you'd get by splitting the tree yourself.
- `find_from_back` gives what you'd get by trying the last item, then the last two, and so on.

### Where the proofs stop

- Many everyday measures aren't lawful, so the third list doesn't cover them. A count or a length with a plain `+` isn't, since it could overflow. Nor is a maximum with identity 0 whose summary is an Int, since an Int can be negative. With a `u8` summary, it's lawful.
- That your measure is lawful is for you to prove. It's done here for two that aren't commutative: the latest item, and a polynomial hash.
- The proofs say nothing of a call in which your measure or your test panics or hangs, or that runs out of memory or stack. The depth of recursion is checked at run time.
- `stet add` and `stet prove` report some unproved guards in the package. It's proved here that those can't fail, and your release doesn't prove that again.
- A measure that uses a port is only tested.
- If your test edits a variable or uses a port, it's still proved that no item is lost. Which place or item the call goes to, and a range's summary, aren't.

### In your own proofs

demo/claims.stet proves an importer's claims about a sum, a find from each end and a hash. A tree's claims are in terms of `tree.items()`, `tree.is_measured_by(measure)`, `measure.summarizes(summary, items)` and, for a place, `is_cut_at` or `is_turn_from_back`.

- For a lawful measure, write `prove measure.is_lawful()`. Each summary is then `measure.fold(items)`, and the lemma `lawful_cut` says where a split cuts.
- For a sum, cite `measure.gives_the_sum`.
- To prove that a function of yours doesn't panic or hang, give it `claim never panics except ["deep recursion"]` or `claim terminates`.

Once your program has any claim, even one that isn't about trees, its `stet prove` and its release prove the package's claims again for each of your measures. If you make every call, that takes a few minutes of processor time for each, and some 20 for one that uses a port.

### What a release refuses

- **A measure that uses a port in `identity` or `combine`, in a program that has claims.** slow/release_refused.sh has a program for each. Keep the port's answer in a field of the measure instead. A port in `of` is fine, as when you ask a font for a word's width.
- **Some measures that themselves build, cut or search trees of the same measure, in a program that has claims.** The proofs then go in a circle. Reading a tree inside an item, or asking for its summary, is fine.
- **`must not panic` or `must terminate` over the package's calls.** Its recursion has no fixed depth, and some of its checks and loops are only proved by its claims. Use the two claims above, or `must only panic explicitly`. Under that line, write `tree.first() else panic("why")` and not `else never`.

## What's only tested

- A program that imports the package builds, proves and releases, and its release gives the same answers as its build. test/release_*.sh try the example above, each call by itself and several kinds of measure, each in a project of its own. They include a measure that uses a port, items and summaries that hold trees, tests that walk a tree or ask for its summary, and programs with claims of their own. Two more are run by hand: slow/release_font.sh has both a port and a claim, and slow/release_each_read.sh gives every call each of 17 tests that read a tree.
- The calls on one version go to one place, even if sums round. They share one search, and tests/rounding.tests tries them with floats, and with a measure that shows any change of grouping.
- Older versions never change, on branching histories and across threads. The language copies a shared node before it's edited.
- The time bounds. tests/costs.tests counts the calls of `identity`, `of`, `combine` and the test. It goes up to 2^60 items for concatenation, splitting, the calls at a place and `find_from_back`, and for the pushes and pops that follow a split or a concatenation. Work that calls none of those isn't counted.
- `replace` costs about as much as doing it by hand, or less. tests/replacing.tests compares the bytes that each allocates, in small trees and near the ends of large ones.
- An item is measured once, when it's added. A pop, a `replace` or a `remove` copies only the item that it returns. A split, a concatenation, an `insert`, a range's summary or a walk copies none, and `find` and `find_from_back` allocate nothing of their own. tests/copies.tests goes by the bytes that a call allocates.
- A queue lets go of what has been popped, and a small half doesn't keep the rest of a large tree. After removals, tops.tests finds that a tree keeps at most five times its own items, and 729 more.

## Speed

bench/main.stet times the calls. With Ints, on one machine:

| Items | Pop and push | Split | Concatenate |
|-|-|-|-|
| 1,000 | 56 ns | 0.3 µs | 0.8 µs |
| 1,000,000 | 58 ns | 1.0 µs | 0.9 µs |
| 10,000,000 | 58 ns | 1.3 µs | 1.3 µs |

Such a tree takes about 33 bytes for each item.

It also times `find` and `replace` at random places, beside doing the same by hand. These are from another machine:

| Items | `find` | By hand | `replace` | By hand |
|-|-|-|-|-|
| 1,000 | 0.07 µs | 0.17 µs | 0.35 µs | 0.8 µs |
| 1,000,000 | 0.45 µs | 0.6 µs | 1.0 µs | 2.1 µs |
| 10,000,000 | 0.7 µs | 0.9 µs | 1.4 µs | 3.0 µs |

`find_from_back` takes about as long as `find`.

Near the ends and in small trees, `replace` is about as fast as by hand, or faster. Here each edit is built on the last, and undo keeps 64 versions:

| Items | Where | `replace` | By hand | `replace`, with undo | By hand, with undo |
|-|-|-|-|-|-|
| 50,000 | 20th from the back | 42 ns | 103 ns | 95 ns | 131 ns |
| 999,999 | 20th from the back | 46 ns | 110 ns | 99 ns | 134 ns |
| 27 | the first | 42 ns | 117 ns | 90 ns | 135 ns |
| 27 | scattered | 70 ns | 126 ns | 125 ns | 171 ns |
| 100 | scattered | 114 ns | 259 ns | 214 ns | 356 ns |

At the worst of the first and last 40 places, with undo, the two are within about a tenth of each other. If every edit near an end is of the same kept version, `replace` can take a fifth longer.

`replace` gains less if you keep the old versions, since either way has to copy nodes. On a million lines with undo, it takes about a quarter less time at scattered places or in one. It's only a few percent quicker for bursts of edits with a jump after every few, or if every edit is of the same kept version. `insert` and `remove` are a split and a concatenation, and take as long.

bench/load/main.stet times whole callers. Build it with `stet build`, and name a load as its argument.

| Load | What it does | Time | Peak memory |
|-|-|-|-|
| `editor` | 500,000 searches, 500,000 edits with undo and ten saves, on a million lines | 2.1 s | 126 MB |
| `places` | Much the same by the calls at a place, with 50,000 screens read in place of the saves | 1.6 s | 125 MB |
| `scheduler` | Takes the most urgent of 100,000 jobs and adds another, 2,000,000 times | 1.1 s | 6.3 MB |
| `deadlines` | The same, where the most urgent job is seldom a recent one | 5.2 s | 5.9 MB |
| `window` | The maximum of the last 100,000 numbers, for each of 20,000,000 | 1.1 s | 3.6 MB |

package.counts is a profile of those calls, which your build uses to favor the usual branches. It changes no answer. bench/counts.sh writes it again.
