# Notes

## Open questions about the spec
- **Do stations keep in step?** The spec doesn't say, so each goes at its own pace. "No round uses more plates than the gym owns" is taken to cover all that the stations hold at one moment, whatever their round numbers. So plates from a round that one station has finished may go to another station's round of the same number.
- **What if a target is lighter than the empty bar?** There's no lighter substitute, and a heavier one isn't allowed. The request is refused, and the refusal names the lifter.
- **When is a station finished?** Only when it says so. A silent station may still have plates on its bar, so they're never taken back by a timer.
- **Must heavier plates go on the inside?** The spec only says that outer plates come off first, so a heavy plate may go outside a light one when that saves a change.

## Rules that must always hold
1. Both ends of my bar match, and it weighs exactly what the display says.
2. The stations are never told to use more plates than the gym owns.
3. I never get more than I asked for, and if I get less, it's marked as a substitute.
4. I get my target if the plates that other stations don't hold can make it, and otherwise the nearest weight below it.
5. I'm never told to take off a plate that has another outside it, and following the changes gives the stated stack.
6. Everyone at my station gets exactly one turn in a round.
7. A repeated or late datagram, or a restart, never changes a plan that we're lifting or gives our plates away.
