# Notes

## Open questions about the spec
- **What does a withdrawal weigh?** The spec has moisture results for loads, and none for what leaves
  a pile. So chips are taken to keep the moisture that they were delivered with. If rain makes a pile
  heavier than its books, the draw that would overdraw it is refused. If it dries, a manager writes
  off what's left on the books.
- **What is a load's dry weight before its result?** It's estimated at 50% moisture.
- **Can a wrong ticket be undone?** The spec has no corrections, so it can't. A write-off takes wrong
  stock out of a pile, but the load stays in its supplier's tonnage.
- **When does age start?** At delivery, since nothing says when the wood was chipped.
- **Can one load have several species?** It has one. A scale can post a mixed load as several
  tickets, or under a name such as `spruce-pine-fir`.

## Rules that must always hold
1. Dry kilograms delivered equal those remaining plus those consumed or written off.
2. Moving chips between piles never resets their age.
3. Any blend containing a load without a moisture result is marked provisional.
4. Chips leave a pile from the end that its equipment draws from, and only if they were there.
5. A ticket that was accepted counts exactly once, however often it's sent.
6. A supplier sees their own tonnage, and nobody else's.
