# fingertree

A persistent sequence for Stet that caches a summary of every subtree. You choose the summary: measure text by length to find an offset, or jobs by priority to take out the most urgent. It pushes and pops at both ends, concatenates, and splits where a test on the running summary turns true.

Add it to a project with `stet add PATH/TO/THIS/FOLDER local/fingertree`. This is a whole program:

```stet
import local/fingertree { FingerTree, Measure }

data ByLength {}

ByLength is Measure {
  Item = Text
  Summary = Int

  fn identity(self) -> Int { 0 }
  fn of(self, word: Text) -> Int { word.size }
  fn combine(self, left: Int, right: Int) -> Int { left + right }
}

fn main() {
  by_length = ByLength {}
  words = FingerTree.of(["one ", "two ", "three"], by_length)
  longer = words.push_front("zero ", by_length)

  // The right half starts with the word that has offset 6 in it.
  (left, right) = longer.split(by_length, length => length > 6)
  Console.print("{right.first() else "nothing"}is at {left.summary(by_length)}")  // one is at 5
  for word in words.iter() { Console.print(word) }  // Still the first three words.
}
```

demo/main.stet has an editor's insertion and a scheduler's queue. Build it with `stet build demo/main.stet -o tmp/demo`.

## Calls

| Call | What it returns | Time |
|-|-|-|
| `FingerTree<M>()` | An empty tree | constant |
| `FingerTree.of(items, measure)` | A tree of those items | linear |
| `summary(measure)` | The left-to-right fold of the items | constant |
| `is_empty()`, `first()`, `last()` | What they say. An end of an empty tree is none | constant |
| `push_front(item, measure)`, `push_back` | A tree with one more item | see below |
| `pop_front(measure)`, `pop_back` | `(item, rest)`, or none if the tree is empty | see below |
| `concat(other, measure)` | This tree's items followed by the other's | logarithmic |
| `split(measure, test)` | `(left, right)`, where `right` starts with the item that turns the test true | logarithmic |
| `iter()`, `to_list()` | The items in order, borrowed or copied | linear |

No call changes a tree, and keeping a version takes constant time and memory. Pushes and pops take logarithmic time at worst, and amortized constant time when each version is built on the last. These times count a call of your measure, and a copy of a summary or an item, as one step, so keep summaries small. Versions share their items, so a concatenation or a split copies none.

Items sit in nodes of up to 27, and a tree shares whole nodes with the one it was made from. So it may keep alive some items that were popped or cut off, until the nodes at that end are replaced. A small half doesn't keep the rest of a large tree.

If a split's test never turns true, `right` is empty. If it's already true of the identity, `left` is.

## What you have to get right

Nothing checks these as the program runs. If you break one, summaries and the places of cuts may be wrong, but no item is lost.

- `combine` is associative, and `identity` leaves a summary as it is on either side. It needn't be commutative. Adding floats isn't quite associative.
- Every call on a tree, and on trees made from it, gets the same measure. A measure of another type doesn't compile, but if yours has fields, keep them the same.
- A split's test stays true once it turns true.

## What's proved

These hold for trees of any size, with any measure and any test, even ones that break the rules above:

- Each call and each walk gives exactly the items that it would on a plain list, in order. So concatenating the halves of a split gives back the original sequence.
- The tree stays balanced: with n items, it has at most log2(n) levels below its top.
- The package's own code doesn't panic, and its calls and walks end.

These hold if every call gets the same measure:

- Each cached summary is what your measure gives for its items, in order, under some grouping.
- If the measure obeys the laws above and never panics, that's the left-to-right fold, and a split cuts exactly where a test that stays true first turns true.
- A sum with a plain `+` can panic, since it can overflow. But in any call that doesn't, its summary is the exact total, and a split goes by the exact totals on either side of the item that it finds.

### Where the proofs stop

- They say nothing of a call in which your measure or your test panics or hangs, or that runs out of memory or stack. The depth of recursion is checked at run time.
- That the package doesn't panic is proved here, so your release doesn't have to prove it again. Your build keeps some checks that those proofs show can't fail, and `stet add` and `stet prove` count them as unproved guards.
- They're for a measure that uses no ports. One that does is only tested.
- Where a split cuts is only proved for a test that edits nothing and uses no ports. That it loses no item needs neither.
- That your measure obeys the laws is for you to prove. It's done here for two that aren't commutative: the latest item, and a polynomial hash.

### In your own proofs

demo/claims.stet proves an importer's claims about a sum and about a hash. A tree's claims are in terms of `tree.items()`, `tree.is_measured_by(measure)` and `measure.summarizes(summary, items)`.

- For a measure that never panics, write `prove measure.is_lawful()`. Each summary is then `measure.fold(items)`, and the lemma `lawful_cut` says where a split cuts.
- For a sum, cite `measure.gives_the_sum`.
- To prove that a function of yours doesn't panic or hang, give it `claim never panics except ["deep recursion"]` or `claim terminates`.

Once your program has any claim, even one that isn't about trees, its `stet prove` and its release prove the package's claims again for each of your measures. That takes about a minute of processor time for each.

### What a release refuses

- **A measure that uses a port, in a program that has claims.** Nothing can be proved of a summary that a port might answer differently later. Ask the port before you push, and keep its answer in the item.
- **Some measures that themselves build or split trees of the same measure, in a program that has claims.** The proofs then go in a circle. Reading a tree inside an item, or asking for its summary, is fine.
- **`must not panic` or `must terminate` over the package's calls.** Its recursion has no fixed depth, and some of its checks and loops are only proved by its claims. Use the two claims above, or `must only panic explicitly`. Under that line, write `tree.first() else panic("why")` and not `else never`.

## What's only tested

- A program that imports the package builds, proves and releases, and its release gives the same answers as its build. test/release_*.sh try the example above, each call by itself and several kinds of measure, each in a project of its own. They include a measure that uses a port, items that hold trees, and programs with claims of their own.
- Older versions never change, on branching histories and across threads. The language copies a shared node before it's edited.
- The time bounds. tests/costs.tests counts the calls of `identity`, `of`, `combine` and the test. It goes up to 2^60 items for concatenation and splitting, and for the pushes and pops that follow them. Work that calls none of those isn't counted.
- An item is measured once, when it's added. A pop copies only the item that it returns, and a split, a concatenation or a walk copies none. tests/copies.tests goes by the bytes that a call allocates.
- A queue lets go of what has been popped, and a small half doesn't keep the rest of a large tree.

## Speed

bench/main.stet times the calls. With Ints, on one machine:

| Items | Pop and push | Split | Concatenate |
|-|-|-|-|
| 1,000 | 56 ns | 0.3 µs | 0.8 µs |
| 1,000,000 | 58 ns | 1.0 µs | 0.9 µs |
| 10,000,000 | 58 ns | 1.3 µs | 1.3 µs |

Such a tree takes about 33 bytes for each item.

bench/load/main.stet times whole callers. Build it with `stet build`, and name a load as its argument.

| Load | What it does | Time | Peak memory |
|-|-|-|-|
| `editor` | 500,000 searches, 500,000 edits with undo and ten saves, on a million lines | 2.1 s | 126 MB |
| `scheduler` | Takes the most urgent of 100,000 jobs and adds another, 2,000,000 times | 1.1 s | 6.3 MB |
| `deadlines` | The same, where the most urgent job is seldom a recent one | 5.2 s | 5.9 MB |
| `window` | The maximum of the last 100,000 numbers, for each of 20,000,000 | 1.1 s | 3.6 MB |

package.counts is a profile of those calls, which your build uses to favor the usual branches. It changes no answer. bench/counts.sh writes it again.
