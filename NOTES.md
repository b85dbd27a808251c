# Notes

## Open questions
- Is replace meant to be clearly faster than doing it by hand for every pattern of edits? It's taken
  to mean edits at scattered places, where it takes half the time, or three quarters with undo. It's
  only a few percent quicker for short bursts of edits between jumps, or if every edit is of the
  same kept version. Both ways then wait for the same memory and copy the same leaf, and it would
  take another layout to change that, which might slow the old calls.

## Rules that must always hold
A test names a *place*, which is where a split with that test would cut. The item at the place is
the one that would start the right half.

1. My items stay in the order that I put them in. None is lost, repeated or changed, other than the
   one that I ask to pop, replace or remove.
2. A tree's summary is what I'd get by folding its items from left to right, even if the order of
   combining matters.
3. A split cuts exactly where my test first turns true, and the item at which it does starts the
   right half.
4. Concatenating the halves of a split gives me back the sequence that I split.
5. A version that I've kept never changes, whatever I build from it.
6. No push, pop, concatenation, split or call at a place takes more than logarithmic time, after any
   run of edits. A walk adds time in proportion to the items that I take from it. Pushes and pops
   take constant time on average when I build each version on the last.
7. The package never stops my program from being built, proved or released, whatever my measure and
   whichever calls I make. The released program gives the same answers as the built one. This
   doesn't cover a program:
   - that says `must not panic` or `must terminate`
   - with claims, whose measure itself builds, cuts or searches trees of the same measure
   - with claims, whose measure uses a port in `identity` or `combine`. A port in `of` is covered.
8. Finding, replacing, removing, inserting, a range's summary and the walks from a place give the
   items and summaries that I'd get by splitting, popping, pushing and concatenating by hand.
9. Even if my test doesn't stay true, an edit adds, replaces or removes one item at most, and find's
   summary is that of the items before the one it gives.
10. Find, a range's summary and the walks build no tree and copy no item. A new item is measured
    once, and no old one is measured again.
11. A tree that removals have made small lets go of the memory of the large one.

## Other rules
- Find and replace are clearly faster than doing them by hand, apart from the open question above.
- If there's no item at the place, replace doesn't measure my item.
