# Reviews

## 2027-01-09, after `back` was added

**No bug found.** Five gaps that README.md or NOTES.md already names can hurt a user, and are listed for the owner.

### What was tried
All of it was on the built server, apart from setting the date, which was simulated.
- 60,000 random requests in four gyms, with repeats, late copies and `kill -9`. Each reply, and `show` and `stock` after it, agreed with a separate model written from README.md.
- 360 rounds of 3, 5 and 8 lifters, in kilograms, in pounds and with small change plates, against an exhaustive search of the stacks that NOTES.md allows. 343 had the fewest moves, and the worst was three over. With 8 lifters, 8 rounds in 40 missed in pounds, and 7 in 40 with change plates. So README.md's 95% holds only for the small gyms that it names.
- 300 races between a `back` and another station's `plan` for the same plates. Just one of them got the plates each time.
- Odd numbers, about 130,000 characters in names, datagrams of 0, 1,024, 1,025 and 65,000 bytes, the highest edition, broken gym files, and a file that drops plates and then brings them back.
- The largest gym. The slowest plan took 160 ms, 64 plans at once took 5 s, and the server used 13 MB.
- Writes that fail, a second server, data reached through a link, and each data file cut short, damaged or removed. The server kept its rounds, answered `retry` or refused to start, with two exceptions. After a `kill -9`, a journal cut short by hand lost its last changes, with a warning in the log. And if the data folder is moved away and replaced while the server runs, it goes on saving to the moved one, without a warning.

Not tried: a sender outside the local network, and a real power failure or full disk.

### For the owner to decide
The gym has two plates each of 20, 10 and 5, and stations `a`, `b` and `c` with bars of 20. Each case starts with no data. The worst is first.

1. **After a refused `back`, plates that are on a bar are still given away** (rules 6 and 8).

       plan a 1 ann=80
       plan a 2 ann=80 bo=20    ann lifts first, with 20,10 on the bar
       load a 2 0 2             one tap too many
       plan b 1 cy=40           gets the 10s
       back a 2 1 1             refused a 2 no-plates plate=10
       plan c 1 di=60           gets the 20s

   The server couldn't have known about the 10s. But it gave out the 20s after `a` had said that they were on its bar. Nor can `a` plan bo's turn again: `amend a 2 2 1 bo=20` gets `behind loaded=2`, and `amend a 2 3 2 bo=20` gets `already-lifted`, though bo hasn't lifted. Should a `back` that's short of plates keep those that it can, or let the station amend from where it really is?

2. **A late copy of a refused `back` takes back a turn that was loaded since** (rule 11, and the ticket's first "Must hold").

       plan a 1 ann=60 bo=80
       load a 1 0 1
       back a 1 1 1             refused a 1 turns
       load a 1 0 2
       back a 1 1 1             a late copy, which works

   `show a` then ends with `loaded a 1 1 1`, while turn 2 is on the bar. The ticket also says that a refusal changes nothing, so the server can't tell the copy from a new request. Should `back` name the turn that it steps back from?

3. **A `plan` sent too soon can't be taken back** (rules 5 and 8). It's the same extra tap that `back` was added for.

       plan a 1 ann=80
       plan a 2 ann=80 bo=20
       load a 2 0 1             20,10 is on the bar
       plan a 3 ann=30          start=-, and ann is told remove=- add=5
       back a 2 1 1             refused a 2 stale latest=3
       plan b 1 cy=80           gets the 20s and the 10s

   If ann follows that, her bar weighs 90, and the display says 30. README.md tells displays to wait for the last turn. Should the server refuse the next round when a station has sent a `load` in this one, but not for its last turn?

4. **A late datagram can end the next class's round** (rule 7). After `clear a 3`, a `clear a 2` at 118 s was refused as stale. At 121 s, `plan a 1 ann=60` got the 20s. A copy of `clear a 2` then worked, and `plan b 1 cy=60` got the same 20s. Setting the date forward an hour let a late `clear` through at once. Should a request name its class?

5. **Anyone on the network can act for any station.** From another socket, `clear b 4294967295` freed the plates on `b`'s bar, and `b`'s next `plan` was refused as stale. Is the gym's network closed to its members' phones?

## 2027-01-09, a second look, where the first didn't

**No bug found.** Five more gaps can hurt a user, and are listed for the owner. In two of them, 7 and 9, README.md or NOTES.md promises more than the server does.

### What was tried
All of it was on the built server.
- Upgrades and rollbacks, with the servers from before `load`, `amend` and `back`, each after a clean stop and a `kill -9`. Old data always opened with its rounds. An old server either showed the same rounds, or refused to start and lost nothing, with one exception. After an `amend` at turn 0, the build from halfway through that ticket, which has `load` but no `amend`, started and left `edition=1` out of `show`.
- Syncs that fail, find the disk full, or take 40 s, injected with `strace`. A failed one got `retry`, and no reply showed a change before it was saved.
- 240 starts with a changed gym file, each killed or given an error at a different file call. The next start had every round.
- 60 stops by `KILL`, `TERM`, `INT` or `HUP` while 16 senders were planning. No answered plan was lost.
- 950,000 changes in four minutes, on 64 stations. Memory stayed at 8 MB, and the data at about 5 MB or less.
- About 5,000 rounds in three gyms, with three stations sharing the plates and each bar carried over to the next round, against an exhaustive search of the stacks that NOTES.md allows. 76 missed the fewest moves, by at most three. All kept NOTES.md's rules for spare plates and for lifters with the same weight. Another 165 rounds were too large for the search.
- 2,400 rounds with 16 nearly equal weights of plate and up to 24 at each end. The slowest took 150 ms, and the longest reply was 2.7 KB.
- IPv6 and IPv4-mapped loopback, a port that's in use, odd `--data` paths, and other ways to write a number in the gym's file.

Still not tried: a sender outside the local network, and a real power failure or full disk.

### For the owner to decide
The numbers go on from the first review's, and the worst is first. Cases with stations `a` and `b` use its gym, and those with `rack1` use gym.json. Each starts with no data.

6. **A `clear` sent too soon can't be taken back** (rules 5 and 8). It's like gap 3.

       plan a 1 ann=80 bo=90
       load a 1 0 1             20,10 is on the bar
       clear a 1                a tap by mistake
       back a 1 1 0             refused a 1 stale latest=1
       plan b 1 cy=80           gets the 20s and the 10s
       plan a 2 bo=30           start=-, and bo is told remove=- add=5

   Unless bo sees `start=-` and strips the bar, it weighs 90, and the display says 30. Should a display have to confirm a `clear`, or be able to undo it?

7. **The refusal of a late copy can pass for the answer to a newer request** (rule 7). A refusal names only the station and the round.

       plan a 1 ann=60 bo=80
       load a 1 0 1
       amend a 1 1 1 bo=70      works, but its reply is lost
       load a 1 0 1             a late copy: refused a 1 edition latest=1
       plan b 1 cy=40           gets the 10s

   The display is waiting for its amend's reply, and README.md doesn't tell it to ignore this one. If it takes the amend as refused, it goes on with edition 0, and bo loads the 10s that `b` was given. It could tell from `latest=1`, or by using a new socket for each request. Should README.md say so, or should a refusal name its request?

   README.md's "a copy that's under a minute late does no harm" also leaves out a request that was refused with `no-plan`. A copy of such a `load` was carried out once the round had a plan, and freed plates that were on the bar. That takes a display that sends `load` before it has the plan.

8. **The limit on spare plates can strip a whole bar to add 2.5 kg.** NOTES.md says that it "costs some changes", and the tests and the first review compare only with stacks that are within it.

       plan rack1 1 ann=147.5 bo=157.5 cy=32.5    ends with 1.25,25,20,15,2.5,5
       plan rack1 2 bo=160                        remove=5,2.5,15,20,25,1.25 add=25,20,20,5

   That's ten moves at each end. Adding a free 1.25 would take one, and the station would hold seven pairs either way. This was the worst of 2,789 random rounds of three, after which the last lifter alone went up by 2.5 and a pair of 1.25s was free. 1,119 of them took four moves or more. Should plates that stay on the bar be left out of the limit?

9. **A tie doesn't always go to the plan that holds fewer plates,** though NOTES.md says that it does. It isn't counted as a bug, since README.md says that the search can miss the best plan.

       plan rack1 1 ann=22.5 bo=47.5 cy=105    8 moves, and holds 6 pairs, with all the 1.25s
       plan rack2 1 di=62.5                    weight=60 SUBSTITUTE

   The stacks `1.25`, `2.5,10,1.25` and `2.5,10,20,10` also take 8 moves. They hold 5 pairs, and leave di the 1.25s that she needs. Of all 9,880 rounds of three different targets from 22.5 to 120, 42 held one pair too many. Should the planner find these, or should NOTES.md promise less?

10. **One station can leave the others with empty bars.**
    - After the typo `plan rack1 1 ann=1000`, rack1 held every plate in the gym, and `plan rack2 1 bo=60` got the empty bar. Both had to `amend`. Should a target that's far over what the gym owns be refused?
    - A class that leaves after `plan a 5 ann=80`, with no `clear`, keeps its plates, so `plan b 1 cy=60` got 30. The next class's `plan a 1` is stale, and stays so for two minutes after `clear a 5`, unless it counts from 6. Should a coach be able to reset the floor?
