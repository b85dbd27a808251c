# Notes

## Open questions
None.

## Rules that must always hold
A test names a *place*, which is where a split with that test would cut. The item at the place is
the one that would start the right half.

1. My items stay in the order that I put them in. None is lost, repeated or changed, other than the
   one that I ask to pop, replace or remove. So concatenating the halves of a split gives me back
   the sequence that I split. Even if my test doesn't stay true, an edit adds, replaces or removes
   one item at most.
2. A tree's summary is what I'd get by folding its items from left to right, even if the order of
   combining matters. Even if my test doesn't stay true, find's summary is that of the items before
   the one it gives. From the back, it's that of those after it.
3. A split cuts exactly where my test first turns true, and the item at which it does starts the
   right half. Finding, replacing, removing, inserting, a range's summary and the walks from a place
   give the items and summaries that I'd get by splitting, popping, pushing and concatenating by
   hand. Even if my sums round, on one version a test that stays true names one place for splitting,
   finding, replacing, removing, inserting and both walks.
4. With a test that stays true, finding from the back gives the item that I'd reach by trying the
   last item, then the last two, and so on.
5. A version that I've kept never changes, whatever I build from it.
6. No push, pop, concatenation, split, call at a place or find from the back takes more than
   logarithmic time, after any run of edits. A walk adds time in proportion to the items that I take
   from it. Pushes and pops take constant time on average when I build each version on the last.
7. Find from either end, a range's summary and the walks build no tree and copy no item. A new item
   is measured once, and no old one is measured again.
8. A tree that removals have made small lets go of the memory of the large one.
9. The package never stops my program from being built, proved or released, whatever my measure,
   whichever calls I make, and even if my test reads a tree. The released program gives the same
   answers as the built one. This doesn't cover a program:
   - that says `must not panic` or `must terminate`
   - with claims, whose measure itself builds, cuts or searches trees of the same measure
   - with claims, whose measure uses a port in `identity` or `combine`. A port in `of` is covered.

## Other rules
- If there's no item at the place, replace doesn't measure my item.
