# Notes

## Open questions about the spec
- **Do stations keep in step?** The spec doesn't say, so each goes at its own pace. "No round uses more plates than the gym owns" is taken to cover all that the stations hold at one moment, whatever their round numbers. So plates from a round that one station has finished may go to another station's round of the same number.
- **What if a target is lighter than the empty bar?** There's no lighter substitute, and a heavier one isn't allowed. The request is refused, and the refusal names the lifter.
- **When is a station finished?** Only when it says so. A silent station may still have plates on its bar, so they're never taken back by a timer.
- **Should a request name its class?** It doesn't, so only the two minutes after a `clear` tell one class's round 1 from another's. That leaves two ways for a late datagram to break rule 5 or 7. A class number in each request would close both, but every display would have to change.
  - A request that's refused as stale just before they end can have a copy that arrives just after, and is carried out. If the display has given that request up, a `plan` leaves the server believing in plates that were never loaded, and a `clear` can end the next class's round.
  - They go by the server's date, so setting it forward cuts them short. Setting it back makes them longer, until the `clear` is sent again.
- **Must heavier plates go on the inside?** The spec only says that outer plates come off first, so a heavy plate may go outside a light one when that saves a change.
- **Should a lifter get a rest between rounds?** The spec asks only for small changes, so whoever lifts last in one round is often first in the next.

## Rules that must always hold
1. Both ends of my bar match, and it weighs exactly what the display says.
2. The stations are never told to use more plates than the gym owns.
3. I never get more than I asked for, and if I get less, it's marked as a substitute.
4. I get my target if the plates that other stations don't hold can make it, and otherwise the nearest weight below it.
5. I'm never told to take off a plate that has another outside it, and following the changes gives the stated stack.
6. Everyone at my station gets exactly one turn in a round.
7. A repeated or late datagram, or a restart, never changes a plan that we're lifting or gives our plates away.

## Other rules
- Plates go to the station that asks first, and a plan is never revised for a station that asks later.
- A plate with no partner is never used, though `stock` counts it as free.
- A stack has at most one plate more than the fewest free ones that make its weight, unless they're all on the bar when the round starts. That costs some changes, but leaves small plates for other stations.
- Making each lifter's target comes before saving changes. Between plans with equally few changes, the one that holds fewer plates wins.
- Lifters who get the same weight go one after another, in the order that they were sent.
- To correct a round that already has a plan, strip the bar, `clear` the round, and ask for the next number.
- A name may have any character outside ASCII, except a space, a control or a mark that changes the direction of text. Names are compared byte by byte, so two can look alike.
- The gym's file is read at startup. The server exits with 2 if the file takes away plates, a bar or a station that a round is using. Start it with the old file, and clear those stations first.
- After a power failure, the server exits with 1 if the disk is full. Free some space and start it again, and the rounds are still there.
