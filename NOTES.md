# Notes

## Open questions about the spec
None.

## Rules that must always hold
1. Both ends of my bar match, and it weighs exactly what the display says.
2. When my turn is planned, I get my target if the plates that other stations don't hold can make it. Otherwise I get the nearest weight below it, marked as a substitute.
3. I'm never told to take off a plate that has another outside it, and following the changes gives the stated stack.
4. Everyone at my station gets exactly one turn in a round.
5. The stations never hold more plates than the gym owns, and a plate that one holds is never given to another. We hold the plates of our furthest loaded turn and of our turns to come. While our round is short, we also hold those that our `back` needed and no other station held. Every other plate is free.
6. A restart, or a repeated or late copy of a request that was carried out, never changes a plan that we're lifting, gives our plates away, undoes our progress or brings back an old edition. Only our own `back` moves us to an earlier turn, and once it has got its round or `short`, no copy of it changes anything in that round. A copy of a refused request counts as a new one.
7. An amend never changes a turn that's been loaded, and never gives me less than the edition that it replaces if my target is the same. A turn that a `back` took back counts as never loaded.
8. Once we've reported a turn in a round, the next round never starts from a stack that we haven't reported, unless we clear.

## Other rules
- Plates go to the station that asks first, and a plan changes only when its own station asks.
- Stations go at their own pace, so plates that one has finished with may go to another station's round of the same number.
- A plate with no partner is never used, though `stock` counts it as free.
- A stack has at most one plate more than the fewest free ones that make its weight, unless they're all on the bar when the round starts, or at the TURN of the amend that planned it. That leaves small plates for other stations.
- A heavy plate may go outside a light one when that saves a change.
- Making each lifter's target comes before saving changes. Among the plans that the search finds, a tie for the fewest changes goes to the one that holds fewer plates. The search can miss a plan that would hold fewer still.
- Lifters who get the same weight go one after another, in the order that they were sent. After an amend, that holds among the lifters that it listed.
- No rest is promised between rounds, so whoever lifts last in one is often first in the next.
- A `back` never plans a substitute. If several weights are short, `short` names the one in the earliest turn, and the innermost there.
- A name may have any character outside ASCII, except a space, a control or a mark that changes the direction of text. Names are compared byte by byte, so two can look alike.
- The gym's file is read at startup. The server exits with 2 if the file takes away plates, a bar or a station that a round is using. Start it with the old file, and clear those stations first. It may take away plates that were only for turns before the furthest loaded, unless a short round holds them.
- After a power failure, the server exits with 1 if the disk is full. Free some space and start it again, and the rounds are still there.
