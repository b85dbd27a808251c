# Notes

## Open questions
- Is rule 7 meant to cover a program that has claims of its own, and a measure that uses a port, or
  that itself builds or splits trees of the same measure? It's taken not to. Such a program builds,
  but its release is refused, and it has to work out the value first and keep it in the item. The
  alternative is to take the claims about summaries off the package's functions, and every importer
  would then lose them.
- Is rule 7 meant to cover a program that says `must not panic` or `must terminate`? It's taken not
  to. Those lines refuse the package's recursion, and also the checks and loops that only its claims
  prove, so even `first` or `to_list` alone is refused. The alternative is a fixed depth, which would
  limit the size of a tree, and a layout that's safe without claims.

## Rules that must always hold
1. My items stay in the order that I put them in. None is lost, repeated or changed.
2. A tree's summary is what I'd get by folding its items from left to right, even if the order of
   combining matters.
3. A split cuts exactly where my test first turns true, and the item at which it does starts the
   right half.
4. Concatenating the halves of a split gives me back the sequence that I split.
5. A version that I've kept never changes, whatever I build from it.
6. No push, pop, concatenation or split takes more than logarithmic time, and pushes and pops take
   constant time on average when I build each version on the last.
7. The package never stops my program from being built, proved or released, whatever my measure and
   whichever calls I make. The released program gives the same answers as the built one.
