# Reviews

## 2027-01-09, after `back` was added

**No bug found.** Five gaps that README.md or NOTES.md already names can hurt a user, and are listed for the owner.

### What was tried
All of it was on the built server, apart from setting the date, which was simulated.
- 60,000 random requests in four gyms, with repeats, late copies and `kill -9`. Each reply, and `show` and `stock` after it, agreed with a separate model written from README.md.
- 360 rounds of 3, 5 and 8 lifters, in kilograms, in pounds and with small change plates, against an exhaustive search of the stacks that NOTES.md allows. 343 had the fewest moves, and the worst was three over. With 8 lifters, 8 rounds in 40 missed in pounds, and 7 in 40 with change plates. So README.md's 95% holds only for the small gyms that it names.
- 300 races between a `back` and another station's `plan` for the same plates. Just one of them got the plates each time.
- Odd numbers, about 130,000 characters in names, datagrams of 0, 1,024, 1,025 and 65,000 bytes, the highest edition, broken gym files, and a file that drops plates and then brings them back.
- The largest gym. The slowest plan took 160 ms, 64 plans at once took 5 s, and the server used 13 MB.
- Writes that fail, a second server, data reached through a link, and each data file cut short, damaged or removed. The server kept its rounds, answered `retry` or refused to start, with two exceptions. After a `kill -9`, a journal cut short by hand lost its last changes, with a warning in the log. And if the data folder is moved away and replaced while the server runs, it goes on saving to the moved one, without a warning.

Not tried: a sender outside the local network, and a real power failure or full disk.

### For the owner to decide
The gym has two plates each of 20, 10 and 5, and stations `a`, `b` and `c` with bars of 20. Each case starts with no data. The worst is first.

1. **After a refused `back`, plates that are on a bar are still given away** (rules 6 and 8).

       plan a 1 ann=80
       plan a 2 ann=80 bo=20    ann lifts first, with 20,10 on the bar
       load a 2 0 2             one tap too many
       plan b 1 cy=40           gets the 10s
       back a 2 1 1             refused a 2 no-plates plate=10
       plan c 1 di=60           gets the 20s

   The server couldn't have known about the 10s. But it gave out the 20s after `a` had said that they were on its bar. Nor can `a` plan bo's turn again: `amend a 2 2 1 bo=20` gets `behind loaded=2`, and `amend a 2 3 2 bo=20` gets `already-lifted`, though bo hasn't lifted. Should a `back` that's short of plates keep those that it can, or let the station amend from where it really is?

2. **A late copy of a refused `back` takes back a turn that was loaded since** (rule 11, and the ticket's first "Must hold").

       plan a 1 ann=60 bo=80
       load a 1 0 1
       back a 1 1 1             refused a 1 turns
       load a 1 0 2
       back a 1 1 1             a late copy, which works

   `show a` then ends with `loaded a 1 1 1`, while turn 2 is on the bar. The ticket also says that a refusal changes nothing, so the server can't tell the copy from a new request. Should `back` name the turn that it steps back from?

3. **A `plan` sent too soon can't be taken back** (rules 5 and 8). It's the same extra tap that `back` was added for.

       plan a 1 ann=80
       plan a 2 ann=80 bo=20
       load a 2 0 1             20,10 is on the bar
       plan a 3 ann=30          start=-, and ann is told remove=- add=5
       back a 2 1 1             refused a 2 stale latest=3
       plan b 1 cy=80           gets the 20s and the 10s

   If ann follows that, her bar weighs 90, and the display says 30. README.md tells displays to wait for the last turn. Should the server refuse the next round when a station has sent a `load` in this one, but not for its last turn?

4. **A late datagram can end the next class's round** (rule 7). After `clear a 3`, a `clear a 2` at 118 s was refused as stale. At 121 s, `plan a 1 ann=60` got the 20s. A copy of `clear a 2` then worked, and `plan b 1 cy=60` got the same 20s. Setting the date forward an hour let a late `clear` through at once. Should a request name its class?

5. **Anyone on the network can act for any station.** From another socket, `clear b 4294967295` freed the plates on `b`'s bar, and `b`'s next `plan` was refused as stale. Is the gym's network closed to its members' phones?
