# fingertree

A persistent sequence for Stet that caches a summary of every subtree. You choose the summary: measure text by length to find an offset, or jobs by priority to take out the most urgent. It pushes and pops at both ends, concatenates, and splits where a test on the running summary turns true.

Add it to a project with `stet add PATH/TO/THIS/FOLDER local/fingertree`. This is a whole program:

```stet
import local/fingertree { FingerTree, Measure }

data ByLength {}

ByLength is Measure {
  Item = Text
  Summary = Int

  fn identity(self) -> Int { 0 }
  fn of(self, word: Text) -> Int { word.size }
  fn combine(self, left: Int, right: Int) -> Int { left + right }
}

fn main() {
  by_length = ByLength {}
  words = FingerTree.of(["one ", "two ", "three"], by_length)
  longer = words.push_front("zero ", by_length)

  // The right half starts with the word that has offset 6 in it.
  (left, right) = longer.split(by_length, length => length > 6)
  Console.print("{right.first() else "nothing"}is at {left.summary(by_length)}")  // one is at 5
  for word in words.iter() { Console.print(word) }  // Still the first three words.
}
```

demo/main.stet has an editor's insertion and a scheduler's queue. Build it with `stet build demo/main.stet -o tmp/demo`.

## Calls

| Call | What it returns | Time |
|-|-|-|
| `FingerTree<M>()` | An empty tree | constant |
| `FingerTree.of(items, measure)` | A tree of those items | linear |
| `summary(measure)` | The left-to-right fold of the items | constant |
| `is_empty()`, `first()`, `last()` | What they say. An end of an empty tree is none | constant |
| `push_front(item, measure)`, `push_back` | A tree with one more item | see below |
| `pop_front(measure)`, `pop_back` | `(item, rest)`, or none if the tree is empty | see below |
| `concat(other, measure)` | This tree's items followed by the other's | logarithmic |
| `split(measure, test)` | `(left, right)`, where `right` starts with the item that turns the test true | logarithmic |
| `iter()`, `to_list()` | The items in order, borrowed or copied | linear |

No call changes a tree, and keeping a version takes constant time and memory. Pushes and pops take logarithmic time at worst, and amortized constant time when each version is built on the last. These times count a call of your measure, and a copy of a summary or an item, as one step, so keep summaries small. Versions share their items, so a concatenation or a split copies none.

If a split's test never turns true, `right` is empty. If it's already true of the identity, `left` is.

## What you have to get right

Nothing checks these as the program runs. If you break one, summaries and the places of cuts may be wrong, but no item is lost.

- `combine` is associative, and `identity` leaves a summary as it is on either side. It needn't be commutative. Adding floats isn't quite associative.
- Every call on a tree, and on trees made from it, gets the same measure. A measure of another type doesn't compile, but if yours has fields, keep them the same.
- A split's test stays true once it turns true.

## What's proved

For any measure and any test, of every call that returns:

- Each call gives exactly the items that it would on a plain list, in order. So concatenating the halves of a split gives back the original sequence.
- The tree stays balanced: with n items, its spine has at most log2(n) + 1 levels.
- The package's own code doesn't panic, short of running out of memory or stack. Your measure or your test still can.

For any measure that obeys the laws above and never panics, if every call gets the same one:

- The summary, and each one that's cached inside the tree, equals the left-to-right fold of its items.
- If the test stays true, a split cuts exactly where it first turns true.

A sum with `+`, like the one in the example, can overflow and panic, so strictly those last two don't cover it. They do cover the same sum with `+%`, which gives the same answers until it overflows. If a claim of yours relies on these, your build proves them again for your measure, and that may not go through for one that multiplies, such as a hash.

Older versions never change because the language has no way to change a shared node. That's tested too, on branching histories and across threads.

## What's only tested

The time bounds. The tests count the calls of `combine`, on trees of up to 2^60 items for concatenation and splitting. bench/main.stet times the calls. With Ints, on one machine:

| Items | Pop and push | Split | Concatenate |
|-|-|-|-|
| 1,000 | 50 ns | 0.8 µs | 1.1 µs |
| 1,000,000 | 55 ns | 3.0 µs | 2.2 µs |
| 10,000,000 | 56 ns | 3.9 µs | 2.7 µs |

Such a tree takes about 72 bytes for each item.
