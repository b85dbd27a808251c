# Reviews

## 2027-01-07, of 35dd609

I found two bugs. Neither loses an item or gives a wrong answer.

### 1. A program with a claim can't be released if `replace`'s test asks a tree for its summary

Put this in src/main.stet of a new tool, and add the package as README.md says. It replaces the middle item.

```stet
import local/fingertree { FingerTree, Measure }

data ByCount {}

const by_count = ByCount {}

ByCount is Measure {
  Item = Int
  Summary = Int

  fn identity(self) -> Int { 0 }
  fn of(self, _item: Int) -> Int { 1 }
  fn combine(self, left: Int, right: Int) -> Int { left + right }
}

fn label(item: Int) -> Text {
  claim not result.is_empty()

  "replaced {item}"
}

fn main() {
  tree = FingerTree.of([1, 2, 3], by_count)
  (middle, _) = tree.replace(9, by_count, count => count > tree.summary(by_count) / 2)
    else panic("it has three")
  Console.print(label(middle))
}
```

**Right answer:** it builds, proves and releases, and prints `replaced 2`. That's rule 7 in NOTES.md, and none of the rule's exceptions applies.

**What happened:** `stet build` passes, and that program prints `replaced 2`. But `stet prove` fails, and so does `stet release`, after four minutes with a cold cache:

    release: FAILED: the claim at deps/local.fingertree/cursors.stet:30 isn't proved.

- It releases in 38 s if `half = tree.summary(by_count) / 2` is worked out before the call.
- A program that makes every call but `replace`, with tests that ask a tree for its summary, releases.
- It's also refused if the measure's summary is a tree of another measure, and the test is `ids => ids.summary(ByCount {}) > 1`. There the call can't be moved out of the test, and tops.stet:325 is reported too.

### 2. `replace` can take three or four times as long as doing it by hand

The items are Ints, measured by count, in a tree from `FingerTree.of`. Each figure is the best of nine runs of 50,000 edits, each built on the last. By hand is a split, a pop, a push and a concatenation, as in bench/main.stet. With undo, the last 64 versions are kept.

| Items | Where | `replace` | By hand | `replace`, with undo | By hand, with undo |
|-|-|-|-|-|-|
| 50,000 | always the 20th from the back | 621 ns | 204 ns | 1,005 ns | 221 ns |
| 999,999 | always the 20th from the back | 544 ns | 191 ns | 958 ns | 235 ns |
| 27 | scattered | 373 ns | 241 ns | 728 ns | 323 ns |
| 20 | scattered | 296 ns | 240 ns | 499 ns | 306 ns |

**Right answer:** clearly faster than by hand at scattered places, and about as fast or better elsewhere, as TICKET.md and NOTES.md say. The first two rows are someone typing on a line near the end of a file.

**What happened:** it's slower in each case above. It depends on the size: at the same place in 5,000 or 1,000,000 items, `replace` is the faster by far. No call took much more than a microsecond, so few users would notice.

### For the owner to decide

README.md warns of both of these, and both give a wrong answer without a word.

- **With a sum of floats, `find` and `remove` can go to different items for the same test.** Take 1,000 lines, numbered from 0 and each 14.4 high. At "height over 1296", `find` gives line 89, and `remove` takes out line 90. They differ at 15 of the 14,400 whole heights. So an editor that measures pixels in floats could show one line and delete the next.
- **A measure whose fields have changed is accepted.** Two lines added at a height of 10, and a third at 20, have a summary of 40, which is right for neither height. An editor would meet this when its font size changes.

### What else I tried

- 200,000 random steps against plain lists, on branching versions of up to about 60,000 items, with a hash that isn't commutative. They used every call, and places at and past each end. A shorter run passed as JavaScript and as WebAssembly too.
- Releases of some 30 programs that make every call, nearly all with a claim. Apart from bug 1, each was released and printed what its build did. They had optional items; floats, money, sets, maps, arrays and records with a `where` as summaries; measures that loop, recurse, panic, store a function, read the clock or search other trees; tests that edit a variable, use a port or search a tree; and `must only panic explicitly`.
- Summaries of up to 32 KB, in `main` and in tasks.
- What a tree keeps alive after runs of removals at random places, and as a window that's trimmed by splits. Both stayed within README.md's bound.

## 2027-01-07, a second review, of f4c7676

I found one more bug. It loses no item and gives no wrong answer. The code hasn't changed since the review above, so I didn't try its two again.

### 3. A program with a claim can't be released if the test of a split or an edit walks a tree

Put this in src/main.stet of a new tool, and add the package as README.md says. It splits a tree in half.

```stet
import local/fingertree { FingerTree, Measure }

data ByCount {}

const by_count = ByCount {}

ByCount is Measure {
  Item = Int
  Summary = Int

  fn identity(self) -> Int { 0 }
  fn of(self, _item: Int) -> Int { 1 }
  fn combine(self, left: Int, right: Int) -> Int { left + right }
}

fn label(item: Int) -> Text {
  claim not result.is_empty()

  "starts with {item}"
}

fn main() {
  tree = FingerTree.of([1, 2, 3], by_count)
  (_, right) = tree.split(by_count, count => count > tree.iter().count() / 2)
  Console.print(label(right.first() else panic("it has three")))
}
```

**Right answer:** it builds, proves and releases, and prints `starts with 2`. That's rule 7 in NOTES.md. None of the rule's exceptions applies, and README.md's "What a release refuses" doesn't list this.

**What happened:** `stet build` passes, and that program prints `starts with 2`. But `stet prove` fails, and so does `stet release`, after 75 s with a cold cache:

    release: FAILED: the claim at deps/local.fingertree/groupings.stet:67 isn't proved.

- `insert`, `remove` and `replace` are refused too with `iter().count()` in their test. `find`, `find_from_back`, `summary_between` and `iter_from` release.
- The walk can be of another tree. `split` is also refused if it ends in `has`, `all` or `last`. With `list` or `filter`, the claim that's reported is at cuts.stet:275.
- It's also refused if the measure's summary is a tree of another measure, and the test is `ids => ids.iter().has(2)`. There the walk can't be moved out of the test.
- It releases if the count is worked out before the call, or if the program has no claim. So do tests that use `to_list()`, a `for` loop, `iter().next()` or `iter().any(…)`.

Bug 1 is reported at another claim, and only affects `replace`, so try both after a fix.

### For the owner to decide

- **A sum of signed numbers can overflow in a call whose answers all fit.** Take 40 `i32`s, measured by a plain `+`. Items 1, 2 and 3 are -1,500,000,000, 1,500,000,000 and 1,500,000,000, and the rest are 0. Every running total fits, before and after a pop, and `summary` gives 1,500,000,000. But `pop_front` panics with an overflow. README.md says that such a measure isn't lawful, but not that a total has to fit for every stretch of items.

### What else I tried

- Releases of programs that have a claim and make every call, with 12 kinds of measure or test that the first review doesn't list. They include generic, wrapping and borrowing measures, summaries that are empty or recursive, and claims on the item, the summary, the measure or its methods. Each printed what its build did.
- `claim terminates` and `claim never panics except ["deep recursion"]` on a caller of each call, tests that recurse or are passed through a generic function, measures whose `of` walks a tree, and `stet prove deps`. All passed.
- A library built on the package, released for Python, Go, Rust, C, JavaScript and WebAssembly, and imported by a Stet program. Random edits agreed with a list in Go, and in Python with four threads on snapshots of one tree.
- A server with a million lines in `shared_state`. Four callers at once made 8,000 inserts, while another request was stopped in the middle of its edits. None was lost, and the server releases.
- Trees of up to 2^51 items passed out of `tasks.isolated`, a tree doubled 2,000 times, and two million items that each hold the version before.
- 300,000 random steps on a sorted set whose `combine` panics if its arguments are out of order. It never did.
- Bursts of pushes and pops at sizes where every level is about to spill. They averaged fewer than 9 calls of `combine` each, at every depth tried.
- `find` against doing it by hand, for 3 to a million items, at scattered places and near each end. It was always at least 1.5 times as fast. Four of bench/load's loads are within 7% of their times before the ticket.
- What's kept alive by 3,000 slices of a large tree, and after long runs of edits. The worst for its size was a slice of 59 items that kept 1,458.
