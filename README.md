# Plates for the Next Set

This is a UDP server that tells a barbell class which plates to load, when several stations share one stock of plates. Each station's display sends its lifters' targets for a round. The server answers with a lifting order and the plates to remove and add for each turn. It keeps the changes small, and uses only plates that no other station holds.

## Running it

    stet build
    tmp/main --listen 127.0.0.1:9000 --gym gym.json

Then play a display from bash, in another terminal. This plans a round, reports the first turn, lowers Ann's target after the second, and ends the class:

    exec 3<>/dev/udp/127.0.0.1/9000
    ask() { echo "$*" >&3; timeout 2 dd bs=64k count=1 status=none <&3; }

    ask plan rack1 1 ann=100 bo=60 cy=83
    ask load rack1 1 0 1
    ask amend rack1 1 1 2 ann=92.5
    ask clear rack1 1

It prints:

    round rack1 1 bar=20 start=-
    turn bo target=60 weight=60 exact remove=- add=20 stack=20
    turn cy target=83 weight=82.5 SUBSTITUTE remove=- add=10,1.25 stack=20,10,1.25
    turn ann target=100 weight=100 exact remove=1.25 add=10 stack=20,10,10
    loaded rack1 1 0 1
    round rack1 1 bar=20 start=- edition=1
    turn bo target=60 weight=60 exact remove=- add=20 stack=20
    turn cy target=83 weight=82.5 SUBSTITUTE remove=- add=10,1.25 stack=20,10,1.25
    turn ann target=92.5 weight=92.5 exact remove=- add=5 stack=20,10,1.25,5
    cleared rack1 1

[gym.json](gym.json) is a sample gym. It lists how many single plates the gym owns of each weight, and the weight of each station's empty bar and collars. Use kilograms or pounds, but the same throughout. For real displays, listen on the gym's own network, since only loopback, private and link-local addresses are answered.

The rounds are saved in `data/`, or in the folder that `--data` names, so a restart doesn't interrupt a class. An older server's data still opens. But an older server won't start once this one has saved a change, so copy the folder before you upgrade if you may want to go back.

## The protocol

A request is one datagram of UTF-8 words, and its reply is one datagram of lines, which always fits in 8 KB. A datagram gets no reply if it doesn't begin with a command, or is over 1,024 bytes.

| Request | Reply |
|-|-|
| `plan STATION ROUND NAME=WEIGHT ...` | A `round` line, and then a `turn` line for each lifter, in lifting order |
| `load STATION ROUND EDITION TURN` | `loaded` and the same four values |
| `amend STATION ROUND EDITION TURN NAME=WEIGHT ...` | The whole round, as for `plan`, with ` edition=N` ending its first line |
| `back STATION ROUND EDITION TURN` | The whole round, as for `amend`, or `short STATION ROUND EDITION plate=WEIGHT` |
| `clear STATION ROUND` | `cleared STATION ROUND` |
| `show STATION` | `idle STATION`, or the current edition of its round. Then comes `loaded STATION ROUND EDITION TURN` for the furthest loaded turn, unless that's 0, and the `short` line if the round is short |
| `stock` | `inventory`, then `plate WEIGHT owned=N free=N` for each weight, and `busy STATION ROUND` for each station that has a plan |

Each list of plates is for **each end** of the bar, and `-` is an empty one. `start` is what the last round left on, and `stack` is what's on for the turn, both from the inside out. `remove` and `add` are in the order that you handle the plates. `weight` includes the bar. A turn is `exact`, or else a `SUBSTITUTE` at the nearest lighter weight that the free plates can make.

ROUND, EDITION and TURN are whole numbers up to 4294967295. TURN counts turns in lifting order from 1, and 0 is the round's start. A weight is at most 2000, with up to two decimal places. A name is 1 to 32 bytes of letters, digits, `-` and `_`.

### What each request does

**`plan`** starts a round at edition 0, from the last turn's stack of the station's previous round. The station then holds every plate that appears in the new round. Round numbers have to go up, and may skip. A repeat gets the same plan.

**`load`** reports that a turn's stack is on the bar. The station then holds only the plates of that turn and the later ones. Turns may be skipped, and a display needn't send `load` at all. A repeat or an earlier TURN is answered and changes nothing, except that naming the furthest turn again ends a shortage.

**`amend`** reports its TURN as `load` does, and replaces all later turns with the lifters listed, or with none. They're planned from TURN's stack with the plates that other stations don't hold now, so listing the same targets can improve a substitute.

**`back`** says which turn is really on the bar, such as after a `load` sent by mistake. TURN may be any turn of the round, and becomes the furthest loaded. The turns stay the same, and the station holds the plates from TURN on. The later turns count as never loaded, so they can be loaded or amended again.

An `amend` or a `back` makes the round edition EDITION, which has to be higher than the round's and may skip. While the round is on that edition, an exact repeat gets the same reply and changes nothing, even after a `load` or once more plates are free.

**`clear`** ends the station's round at any turn, and frees its plates. ROUND may be one that the station hasn't reached. Its next round starts from an empty bar. Two minutes after the last `clear` that was answered `cleared`, even a repeat, round numbers can start again from any number.

### Short rounds

A mistaken `load` can free plates that never left the bar. If a `back` needs some that another station holds by now, or that the gym's file has dropped, its reply is `short`. The round still becomes edition EDITION, but its furthest loaded turn stays as it was. Of the plates needed from TURN on, the station holds all that no other station holds at that moment. Only a new `back` takes any that are freed later.

The round stays short until an `amend`, another `back` or a `clear` is carried out, or a `load` names the furthest turn or a later one.

### Refusals and other replies

A refusal changes nothing. Its first line is `refused STATION ROUND REASON`, with the first reason below that fits. Its second line is `request` and then the request's words as they were sent, with one space between them.

| Reason | Meaning |
|-|-|
| `unknown-station` | The station isn't in the gym's file. For `show`, ROUND is `-` |
| `stale latest=N` | The station is on the later round N. Or it was cleared after round N under two minutes ago, and this is neither for a higher round nor a repeat of that `clear` |
| `no-plan` | A `load`, an `amend` or a `back` names a round that the station isn't on |
| `edition latest=N` | The round is on edition N. This is a `load` of another edition, an `amend` or a `back` of a lower one, or a `plan` for a round that's past edition 0 |
| `changed` | This round and edition were made by a different request. The same lifters in another order count as different |
| `behind loaded=N` | An `amend`'s TURN is before turn N, which has been loaded |
| `turns` | TURN is past the last turn, or an `amend` wouldn't leave 1 to 8 turns |
| `already-lifted lifter=NAME` | An `amend` lists a lifter who has a turn up to TURN |
| `unfinished` | A `plan` is for a later round, but the current one is short. Or it's past turn 0 or edition 0, and its last turn isn't loaded |
| `under-bar lifter=NAME bar=WEIGHT` | The empty bar is heavier than that lifter's target |

`retry STATION ROUND` means that the server couldn't be sure that it saved the change. `malformed MESSAGE` says what was expected of a request that couldn't be read. That includes one that lists a name twice, and a `plan` that doesn't have 1 to 8 lifters.

## What a display must do

- Send a `load` or an `amend` only once its turn's stack is on the bar, and the next `plan` only once the last turn's is. To end a round early, first `amend` it with no lifters.
- Send `clear` when the class has stripped its bar, and have someone confirm it first.
- If there's no reply, or the reply is `retry`, send the same request again. Wait for its answer before you send the station's next `plan`, `amend`, `back` or `clear`.
- Send no `load`, `amend` or `back` before you have the round's plan, and no `load` while a `back` is unanswered.
- Leave the bar as it is while an `amend` or a `back` is unanswered. Give each new one a higher EDITION than any you've sent in that round, even one that was refused.
- Ignore a reply that names another round or an earlier edition, and a refusal of any request but the one that you're waiting on.
- After `unfinished`, ask again with the same round number, and not a higher one. If your lifters differ by then and you get `changed`, `show` the round and `amend` it from turn 0.

## Known limits

- A gym can have 16 weights of plate and 64 stations, a round 8 lifters, and a bar 24 plates at each end. The hardest rounds that we found take about 150 ms to plan and save.
- There's no sign-in, so anyone on the gym's network can act for any station.
- The server takes a station's word for what's on its bar, so a mistake can give away plates that are still on it. A `clear` can't be taken back. Nor can a `plan` that's sent too soon by a station that has reported no turn, which then starts from the wrong stack.
- A short station can't `amend` from the turn that it's really at, and is told `behind`. The plates that it lacks can go to yet another station before its new `back` arrives.
- A target that's far too high can take every free plate until it's amended.
- A class that leaves without a `clear` keeps its plates and its round numbers, since no timer takes them back.
- The search for few changes is bounded, so it can miss the best plan. Large rounds in other gyms miss the fewest moves more often than the test's 5%. With eight lifters in pounds, 8 rounds in 40 missed. The limit on spare plates in [NOTES.md](NOTES.md) can also strip a whole bar to add 2.5 kg.
- The server can't tell a new request from a late copy of one that was refused or hasn't been answered. So such a copy can be carried out once the reason has gone, as after `no-plan` or `unfinished`. Any other copy that's under a minute late does no harm, except between classes.
- Only the two minutes after a `clear` tell one class's round 1 from another's. A request that's refused as stale just before they end can have a copy that's carried out just after. That can start a round that nobody loads, or free, take back or end the next class's turns. The two minutes go by the server's date, so setting it forward cuts them short, and setting it back makes them longer until the `clear` is sent again.

## What is proved, and what is only tested

Both ends of a bar always match, because one list of plates stands for both. These rules are **proved** for every gym and request within the sizes above:

- A turn's weight is exactly the bar plus two of each plate in its stack. Each lifter has exactly one turn, which is at their target, or else is lighter and is marked as a substitute.
- A `plan` or an `amend` gives each lifter that it lists the heaviest weight that isn't over their target, from the plates that other stations don't hold. An `amend` keeps the turns up to its TURN, and nobody whose target is the same gets less from it.
- A turn starts from the one before, takes plates off from the outside only, leaves on all that could stay, and ends with its stated stack.
- A round starts from the last turn of the one before, or from an empty bar if the station was idle or cleared. If the one before was past turn 0 or edition 0 and wasn't cleared, that's also the stack that the station reported.
- The gym owns enough plates for all the bars at once, whether each station is at its furthest loaded turn or at any later one. A station holds no more than those turns need, or while it's short, than the turns from its `back`'s TURN on.
- A `load` or a `back` keeps every turn. A `back` holds each plate that it needs and no other station holds. It leaves the round short just when those aren't enough, and a `load` ends the shortage just when it names the furthest turn or a later one.
- A round never returns to an earlier edition, and no turn up to the furthest loaded is changed. Only a `back` moves it to an earlier turn. It ends only when its station goes on to a later round, or is cleared at that round or a later one.
- A known station's `plan`, `load`, `amend`, `back` or `clear` is refused just when a reason in the table fits. So none is refused for lack of plates. A refusal changes nothing, and a request changes only the station that it names.
- Once a `plan`, an `amend` or a `back` has been carried out, no copy of it changes anything in that round. A repeated `clear` only starts the two minutes again, unless the station has gone on to a later round.
- Reading the gym's file at startup keeps each round that's under way, or else fails and changes nothing. The same file as before is always accepted, and changes nothing.
- Planning and amending always end with a plan or a refusal. Reading a request, loading, stepping back, clearing and writing a reply's text never panic.
- A request is carried out or answered only after its sender's address has been checked.

The proofs assume that the server's clock is right, that the disk gives back what was saved, and that the planner has room for its calls, which nest once for each kind of plate. They don't limit time or memory.

These are **only tested**:

- The code between the datagrams and the rules is tested. It reads a request, passes its values to the right rule and writes the reply, including the printed weights, the word `SUBSTITUTE` and the counts in `stock`. A referee that calls none of the server's code follows whole classes, with late copies and power failures, and [test/run.stet](test/run.stet) follows the built server in the largest gym.
- Tests check which reason a refusal gives, which plate `short` names, and which addresses are answered.
- Tests check that a late `plan` or `clear` changes no round when classes count from 1 again, if each datagram is lost or takes under a minute.
- A test compares plans in small kilogram gyms with an exhaustive search of the stacks that NOTES.md allows. At least 95% of its rounds have the fewest moves, and none is more than three over.
- Tests check how the gym's file is read, that a changed file is accepted if it leaves what's in use, and that an older server's data gets the same answers.
- Tests check that a change is saved before any reply shows it, and survives crashes, power failures and a full disk.
