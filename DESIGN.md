# Finding your way in the code

README.md says what the package does, and NOTES.md has the rules that a change must keep.

## A tree's parts

    Top      End     middle     End        items
                       |
    Level    digit   middle     digit      leaves
                       |
    Level    digit   middle     digit      rows of leaves, and so on

| Word | What it means |
|-|-|
| row | A node of up to 27 *entries*, which are items or subtrees. A *leaf* is a row of items |
| slot | A position in a row. `start` and `end` are the bounds of a range of slots |
| run | Some neighboring entries of a shared row |
| `End` | The items at the top's front or back: a run, with a *chain* of later pushes outside it |
| digit | The run, if any, at a level's front or back |
| middle | Everything below the top, or below a level |
| joint | A top middle that's still two middles and a leaf. *Closing* it makes it a level |
| side | The front or the back |
| place | Where a test cuts the sequence |
| piece | A borrowed stretch of items. A search divides it into *thirds*, and goes into one |

## What to read

Read these first, in order:

1. fingertree.stet has every public call and its claims, and measures.stet has the trait that users implement.
2. rows.stet, runs.stet, ends.stet, levels.stet and tops.stet build a tree from the bottom up, and push and pop.
3. pieces.stet and cursors.stet are the search, which every call with a test uses.

Then read the files for the call that you're changing:

| Call | Files |
|-|-|
| `split` | cuts.stet |
| `concat` | joins.stet, seams.stet |
| `replace` | replacements.stet |
| The walks | trails.stet, walks.stet |
| `summary_between` | trails.stet, ranges.stet |

Three files are there for the proofs. nodes.stet is a plain view of rows, groupings.stet says when a summary is right, and proved.stet states the laws in a user's terms. `stet doc FILE --code` prints any file without its proofs.

## Checking a change

- Run `stet test --fix` as you work. tests/helpers.tests has the shared measures, and tests/shapes.tests makes the sample trees.
- .ci/run is the gate. Its scripts in test/ release programs that import the package, with helpers from test/support.
- An importer repeats the proofs for its own measure, so a proof that passes here can fail there. After changing claims or proof steps, run the scripts in slow/ too. For the same reason, `stet prove --prune` may drop steps that an importer needs.
- bench/main.stet times each call, and bench/load/main.stet times whole callers, named by its argument. Build them with `stet build`. Run bench/counts.sh after changing the busiest code.
