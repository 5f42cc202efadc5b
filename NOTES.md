# Notes

## Open questions about the spec
None.

## Rules that must always hold
1. Both ends of my bar match, and it weighs exactly what the display says.
2. The turns that are on the bars or still to come never use more plates than the gym owns.
3. I never get more than I asked for, and if I get less, it's marked as a substitute.
4. When my turn is planned, I get my target if the plates that other stations don't hold can make it, and otherwise the nearest weight below it.
5. I'm never told to take off a plate that has another outside it, and following the changes gives the stated stack.
6. Everyone at my station gets exactly one turn in a round.
7. A repeated or late datagram, or a restart, never changes a plan that we're lifting or gives our plates away.
8. A plate that's on my bar, or that one of our turns still to come needs, is never given to another station. A plate that no station needs in that way is free. The server goes by our furthest loaded turn, and also by rule 14 while our round is short.
9. An amend never changes a turn that's been loaded, and never gives me less than the edition that it replaces if my target is the same. A turn that a `back` took back counts as never loaded.
10. A repeated or late `load`, `amend` or `plan`, or a restart, never undoes our progress or brings back an old edition.
11. Once a `back` has got its round or `short`, no copy of it changes anything in that round. So it never takes back a turn that we've loaded since.
12. Nothing but our own `back` moves us to an earlier turn of our round.
13. Once we've reported a turn in a round, the next round never starts from a stack that we haven't reported, unless we clear.
14. A plate that our `back` needs, and that no other station holds, stays ours until we move on.

Rules 7 and 10 are about copies of requests that were carried out. A refusal changes nothing, so a copy of a refused request counts as a new one.

## Other rules
- Stations go at their own pace, so plates that one has finished with may go to another station's round of the same number.
- Plates go to the station that asks first, and a plan changes only when its own station asks.
- A `load` of turn 0 at edition 0 reports no turn, so it doesn't make the round unfinished.
- A silent station keeps its plates. They're never taken back by a timer.
- A heavy plate may go outside a light one when that saves a change.
- No rest is promised between rounds, so whoever lifts last in one is often first in the next.
- A plate with no partner is never used, though `stock` counts it as free.
- A stack has at most one plate more than the fewest free ones that make its weight, unless they're all on the bar when the round starts, or at the TURN of the amend that planned it. That costs some changes, but leaves small plates for other stations.
- Making each lifter's target comes before saving changes. Among the plans that the search finds, a tie for the fewest changes goes to the one that holds fewer plates. The search can miss a plan that would hold fewer still.
- Lifters who get the same weight go one after another, in the order that they were sent. After an amend, that holds among the lifters that it listed.
- A `back` needs the plates of its TURN and of every later turn, and never plans a substitute. If several weights are short, `short` names the one in the earliest turn, and the innermost there.
- An `amend` that lists more than 8 lifters is refused with `turns`, though such a `plan` is `malformed`. Listing a name twice is `malformed` in both.
- A name may have any character outside ASCII, except a space, a control or a mark that changes the direction of text. Names are compared byte by byte, so two can look alike.
- The gym's file is read at startup. The server exits with 2 if the file takes away plates, a bar or a station that a round is using. Start it with the old file, and clear those stations first. It may take away plates that were only for turns before the furthest loaded, unless a short round holds them.
- After a power failure, the server exits with 1 if the disk is full. Free some space and start it again, and the rounds are still there.
