# Reviews

## 2027-01-07, of 35dd609

I found two bugs. Neither loses an item or gives a wrong answer.

### 1. A program with a claim can't be released if `replace`'s test asks a tree for its summary

Put this in src/main.stet of a new tool, and add the package as README.md says. It replaces the middle item.

```stet
import local/fingertree { FingerTree, Measure }

data ByCount {}

const by_count = ByCount {}

ByCount is Measure {
  Item = Int
  Summary = Int

  fn identity(self) -> Int { 0 }
  fn of(self, _item: Int) -> Int { 1 }
  fn combine(self, left: Int, right: Int) -> Int { left + right }
}

fn label(item: Int) -> Text {
  claim not result.is_empty()

  "replaced {item}"
}

fn main() {
  tree = FingerTree.of([1, 2, 3], by_count)
  (middle, _) = tree.replace(9, by_count, count => count > tree.summary(by_count) / 2)
    else panic("it has three")
  Console.print(label(middle))
}
```

**Right answer:** it builds, proves and releases, and prints `replaced 2`. That's rule 7 in NOTES.md, and none of the rule's exceptions applies.

**What happened:** `stet build` passes, and that program prints `replaced 2`. But `stet prove` fails, and so does `stet release`, after four minutes with a cold cache:

    release: FAILED: the claim at deps/local.fingertree/cursors.stet:30 isn't proved.

- It releases in 38 s if `half = tree.summary(by_count) / 2` is worked out before the call.
- A program that makes every call but `replace`, with tests that ask a tree for its summary, releases.
- It's also refused if the measure's summary is a tree of another measure, and the test is `ids => ids.summary(ByCount {}) > 1`. There the call can't be moved out of the test, and tops.stet:325 is reported too.

### 2. `replace` can take three or four times as long as doing it by hand

The items are Ints, measured by count, in a tree from `FingerTree.of`. Each figure is the best of nine runs of 50,000 edits, each built on the last. By hand is a split, a pop, a push and a concatenation, as in bench/main.stet. With undo, the last 64 versions are kept.

| Items | Where | `replace` | By hand | `replace`, with undo | By hand, with undo |
|-|-|-|-|-|-|
| 50,000 | always the 20th from the back | 621 ns | 204 ns | 1,005 ns | 221 ns |
| 999,999 | always the 20th from the back | 544 ns | 191 ns | 958 ns | 235 ns |
| 27 | scattered | 373 ns | 241 ns | 728 ns | 323 ns |
| 20 | scattered | 296 ns | 240 ns | 499 ns | 306 ns |

**Right answer:** clearly faster than by hand at scattered places, and about as fast or better elsewhere, as TICKET.md and NOTES.md say. The first two rows are someone typing on a line near the end of a file.

**What happened:** it's slower in each case above. It depends on the size: at the same place in 5,000 or 1,000,000 items, `replace` is the faster by far. No call took much more than a microsecond, so few users would notice.

### For the owner to decide

README.md warns of both of these, and both give a wrong answer without a word.

- **With a sum of floats, `find` and `remove` can go to different items for the same test.** Take 1,000 lines, numbered from 0 and each 14.4 high. At "height over 1296", `find` gives line 89, and `remove` takes out line 90. They differ at 15 of the 14,400 whole heights. So an editor that measures pixels in floats could show one line and delete the next.
- **A measure whose fields have changed is accepted.** Two lines added at a height of 10, and a third at 20, have a summary of 40, which is right for neither height. An editor would meet this when its font size changes.

### What else I tried

- 200,000 random steps against plain lists, on branching versions of up to about 60,000 items, with a hash that isn't commutative. They used every call, and places at and past each end. A shorter run passed as JavaScript and as WebAssembly too.
- Releases of some 30 programs that make every call, nearly all with a claim. Apart from bug 1, each was released and printed what its build did. They had optional items; floats, money, sets, maps, arrays and records with a `where` as summaries; measures that loop, recurse, panic, store a function, read the clock or search other trees; tests that edit a variable, use a port or search a tree; and `must only panic explicitly`.
- Summaries of up to 32 KB, in `main` and in tasks.
- What a tree keeps alive after runs of removals at random places, and as a window that's trimmed by splits. Both stayed within README.md's bound.
