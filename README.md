# Plates for the Next Set

A UDP server that tells a barbell class which plates to load. Each station's display sends its lifters' targets for a round. It gets back a lifting order, and what to remove and add for each turn, using only plates that no other station holds. It can then report each turn as it's loaded, which frees plates for the others, amend the turns to come, and step back after a load sent by mistake.

## Running it

    stet build
    tmp/main --listen 127.0.0.1:9000 --gym gym.json

[gym.json](gym.json) is a sample. It lists each weight of plate with how many single plates the gym owns, and each station with the weight of its empty bar and collars. Use kilograms or pounds, but the same throughout. The stations' rounds are saved in `data/`, or in the folder that `--data` names, so a restart doesn't interrupt a class. An older server's data still opens. But an older server won't start once this one has saved a change, so copy the folder before you upgrade if you may want to go back.

For real displays, listen on the gym's own network. There's no sign-in, so anyone on that network can act for any station. Only loopback, private and link-local addresses are answered.

To play a display from bash:

    exec 3<>/dev/udp/127.0.0.1/9000
    ask() { echo "$*" >&3; timeout 2 dd bs=64k count=1 status=none <&3; }

    ask plan rack1 1 ann=100 bo=60 cy=83
    ask plan rack1 2 ann=105 bo=65 cy=85
    ask load rack1 2 0 1
    ask amend rack1 2 1 2 ann=95
    ask clear rack1 2

That prints:

    round rack1 1 bar=20 start=-
    turn bo target=60 weight=60 exact remove=- add=20 stack=20
    turn cy target=83 weight=82.5 SUBSTITUTE remove=- add=10,1.25 stack=20,10,1.25
    turn ann target=100 weight=100 exact remove=1.25 add=10 stack=20,10,10
    round rack1 2 bar=20 start=20,10,10
    turn bo target=65 weight=65 exact remove=10,10 add=2.5 stack=20,2.5
    turn cy target=85 weight=85 exact remove=- add=10 stack=20,2.5,10
    turn ann target=105 weight=105 exact remove=- add=10 stack=20,2.5,10,10
    loaded rack1 2 0 1
    round rack1 2 bar=20 start=20,10,10 edition=1
    turn bo target=65 weight=65 exact remove=10,10 add=2.5 stack=20,2.5
    turn cy target=85 weight=85 exact remove=- add=10 stack=20,2.5,10
    turn ann target=95 weight=95 exact remove=- add=5 stack=20,2.5,10,5
    cleared rack1 2

## The protocol

A request is one datagram of UTF-8 words, and its reply is one datagram of lines.

| Request | Reply |
|-|-|
| `plan STATION ROUND NAME=WEIGHT ...` | `round`, and then a `turn` for each lifter, in lifting order |
| `load STATION ROUND EDITION TURN`, once that turn's stack is on the bar | `loaded` and the same four values |
| `amend STATION ROUND EDITION TURN NAME=WEIGHT ...`, once that turn's stack is on the bar | The whole round, as for `plan`, with ` edition=N` ending its first line |
| `back STATION ROUND EDITION TURN`, if the stack on the bar is really that turn's | The whole round, as for `amend`, or `short` if some of its plates have gone |
| `clear STATION ROUND`, once the bar has been stripped | `cleared STATION ROUND`. Its plates are now free |
| `show STATION` | The current edition of the station's plan, or `idle STATION`. Once a turn is loaded, another line gives the furthest, as `loaded STATION ROUND EDITION TURN`. A short round ends with its `short` line |
| `stock` | `inventory`, then `plate WEIGHT owned=N free=N` for each weight, and `busy STATION ROUND` for each station that has a plan |

Each list of plates is for **each end** of the bar, and `-` is an empty one. `start` is what the last round left on, and `stack` is what's on for the turn, both from the inside out. `remove` and `add` are in the order that you handle the plates. `weight` includes the bar. A turn is `exact`, or else a `SUBSTITUTE` at the nearest lighter weight that the free plates can make.

A round's first plan is edition 0. TURN counts turns in lifting order from 1, and 0 is the round's start.

A station holds every plate that appears in its plan, until it asks for a higher round or is cleared. After a `load`, it holds only the plates of that turn's stack and of its later turns. Turns may be skipped, and a repeat or an earlier TURN is answered and changes nothing, except that naming the furthest turn again ends a shortage (see `back`). A display needn't send `load` at all. A silent station keeps its plates, since no timer takes them back.

An `amend` says the same of its TURN, and replaces all later turns with the lifters listed, or with none. The turns up to TURN stay as they were. The rest are planned from TURN's stack, with the plates that other stations don't hold now, so listing the same targets can improve a substitute. EDITION has to be higher than the round's, and may skip. An exact repeat gets the same reply and changes nothing, even after a later `load`.

A `back` makes TURN the furthest loaded, and the round becomes edition EDITION with the same turns. TURN may be any turn of the round: 0, one that an `amend` kept, the present furthest or a later one. The later turns count as never loaded, so they can be loaded or amended again. EDITION and repeats work as for `amend`.

The station then holds the plates from TURN on. A mistaken `load` may have freed some of them, even if they never left the bar. If another station holds them by now, or the gym's file has dropped them, the reply is `short STATION ROUND EDITION plate=WEIGHT`, and the round is *short*:
- It becomes edition EDITION, with the same turns and the same furthest loaded.
- Of the plates needed from TURN on, the station holds all that no other station holds at that moment. For any that are freed later, send a new `back`.
- It stays short until an `amend`, another `back` or a `clear` is carried out, or a `load` of this edition names the furthest turn or a later one. Until then, `show` ends with the `short` line, and a `plan` for a later round is `unfinished`.
- An exact repeat gets the same reply and changes nothing, even after a `load`, or once the plates are free.

The next round starts from the last turn's stack. So ask for it only once that's on the bar. If the round is past turn 0 or edition 0, its last turn has to have been reported as loaded, or the `plan` is refused with `unfinished`. To end a round early, first `amend` it with no lifters. A `clear` works at any turn. Round numbers have to go up, and may skip. Two minutes after the last `clear` that was answered `cleared`, even a repeat, they can start again from any number.

**If there's no reply, send the same request again.** Wait for its reply before you send the station's next `plan`, `amend`, `back` or `clear`, or the server may be wrong about what's on the bar. Leave the bar as it is while an `amend` or a `back` is unanswered, and give each new one a higher EDITION than any you've sent in that round, even one that was refused. A copy that's under a minute late does no harm, apart from a refused request's, and the two rare cases [between classes](#between-classes). Ignore a reply that names another round or an earlier edition, and a refusal of any request but the one that you're waiting on.

**A refusal changes nothing, so a copy of a refused request can be carried out later,** once the reason has gone. The server can't tell it from a new request, or from the first copy to arrive of one that's unanswered. So:
- Send no `load` while a `back` is unanswered, and no `load`, `amend` or `back` before you have the round's plan. A copy of one that got `no-plan` can work once the round has begun.
- A copy of a `plan` that got `unfinished` can start its round as soon as the last turn is loaded. So ask again with the same round number, and not a higher one. If your lifters differ by then and you get `changed`, `show` the round and `amend` it from turn 0.

These are the other replies. A refusal changes nothing, and gives the first reason that fits. Its second line is `request` and then the request's words as they were sent, with one space between them.

| Reply | Meaning |
|-|-|
| `refused STATION ROUND unknown-station` | It isn't in the gym's file. For `show`, ROUND is `-` |
| `refused STATION ROUND stale latest=N` | The station has reached round N, or has just been cleared after it |
| `refused STATION ROUND no-plan` | A `load`, an `amend` or a `back` names a round that the station isn't on |
| `refused STATION ROUND edition latest=N` | The round is on edition N. This is a `load` of another edition, an `amend` or a `back` of a lower one, or a `plan` for a round that's past edition 0 |
| `refused STATION ROUND changed` | That round already has a plan, for different lifters or targets, or for the same ones sent in another order. Or an `amend` or a `back` of the current edition isn't an exact repeat of the request that made it |
| `refused STATION ROUND behind loaded=N` | An `amend`'s TURN is before turn N, which has been loaded |
| `refused STATION ROUND turns` | TURN is past the last turn, or the round wouldn't have 1 to 8 turns |
| `refused STATION ROUND already-lifted lifter=NAME` | An `amend` lists a lifter who has a turn up to TURN |
| `refused STATION ROUND unfinished` | A `plan` is for a later round, but the current one is short. Or it's past turn 0 or edition 0, and its last turn isn't loaded |
| `refused STATION ROUND under-bar lifter=NAME bar=WEIGHT` | The empty bar is heavier than that lifter's target |
| `retry STATION ROUND` | The server couldn't be sure that it saved the change. Send it again |
| `malformed MESSAGE` | The message says what was expected. This is also the reply to a `plan` or an `amend` that lists a name twice, and to a `plan` that hasn't 1 to 8 lifters |

A datagram gets no reply if it doesn't begin with a command, or is over 1,024 bytes. A reply always fits in 8 KB.

A gym can have 16 weights of plate and 64 stations, a round 8 lifters, and a bar 24 plates at each end. A weight is at most 2000, with two decimal places, and a name is at most 32 bytes. The hardest rounds that we found within those limits take about 150 ms to plan and save.

### Between classes

A request doesn't name its class, so only the two minutes after a `clear` tell one class's round 1 from another's. That leaves two ways for a late datagram to do harm:
- A request that's refused as stale just before they end can have a copy that arrives just after, and is carried out. If the display has given that request up, a `plan` leaves the server believing in plates that were never loaded, a `load` or an `amend` can free plates that the next class's round needs, a `back` can take back its turns, and a `clear` can end that round.
- They go by the server's date, so setting it forward cuts them short. Setting it back makes them longer, until the `clear` is sent again.

## How sure each rule is

**Both ends of a bar match,** because one list of plates stands for both.

**Proved,** for every gym and request within the limits above:

Weights and plates
- A turn's weight is exactly the bar plus two of each plate in its stack.
- Each lifter in a plan has exactly one turn. It's at their exact target, or else it's lighter and is marked as a substitute.
- A `plan` or an `amend` gives each lifter that it lists the heaviest weight that isn't over their target, from the plates that other stations don't hold, with up to 24 at each end. So a target that can be made always is.
- The gym owns enough plates for all the bars at once, whether each station is at its furthest loaded turn or at any later one. A station holds no more plates than those turns need, or if its round is short, than the turns from its `back`'s TURN on.
- A turn takes plates off from the outside only, leaves on all that could stay, and ends with its stated stack.
- Each turn starts from the one before. A round starts from the last turn of the station's previous round, or from an empty bar if the station was idle or cleared.

Requests
- A refusal changes nothing, and a request changes only the station that it names.
- A known station's new round is refused with `unfinished` in the cases given above. Otherwise it's refused only for a target that's under its bar.
- While a station is on a round, a repeat of its `plan` gets the same plan, or is refused once the round is past edition 0. A `plan` or a `clear` for an earlier round is refused.
- A `load` works for any turn of the station's current round and edition, and for nothing else. It leaves the plan as it was, and never moves the furthest loaded turn back. Once it has named that turn or a later one, the round isn't short. Naming an earlier one changes nothing.
- An `amend` or a `back` of a lower edition or another round is refused, and one of the current edition changes nothing. Once a `back` has got its round or `short`, no copy of it changes anything in that round.
- An `amend` keeps the turns up to its TURN, and never replaces one that's loaded. Nobody who has a kept turn gets a second. Nobody whose target is the same gets less than in the edition that it replaces.
- An `amend` of a higher edition is refused only in the cases given above for `behind`, `turns`, `already-lifted` and `under-bar`, and never for lack of plates.
- A `back` of a higher edition is carried out unless its TURN is past the last, and keeps every turn. If the plates that other stations don't hold can make each stack from TURN on, TURN becomes the furthest loaded. Otherwise the round is short, and the furthest stays as it was. Either way, the station holds each plate that those stacks need and no other station holds.
- For two minutes after a `clear`, a `plan` for that round or an earlier one is refused. Unless the station has gone on to a later round, a repeat of the `clear` works, and only starts the two minutes again.

What's saved
- A round ends only when its station is cleared at that round or a later one, or goes on to a later round.
- Once a round is past turn 0 or edition 0, the next starts only from the stack that the station reported, unless it's cleared.
- A round never returns to an earlier edition, and no turn up to the furthest loaded is changed. Only a `back` moves it to an earlier turn.
- Reading the gym's file at startup keeps each round that's under way, or else fails and changes nothing. The same file as before is always accepted, and changes nothing.

The server
- Planning and amending always end with a plan or a refusal. Reading a request, loading a turn, stepping back, clearing a station and writing a reply's text never panic.
- A request is carried out or answered only after its sender's address has been checked. Which addresses pass is only tested.

**Where the proofs stop:**
- They cover the rules, and not the code between the rules and the datagrams. Reading a request's words, passing its values to the right rule and writing the answer as text are only tested. That includes the printed weights, the word `SUBSTITUTE` and the counts in `stock`.
- They take a station's word for what's on its bar, so a mistake there can give away plates that are still on it. After a mistaken `load`, the plates that only earlier turns need count as free until a `back` is carried out. Those that a short round lacks may still be on its bar, and can go to yet another station before a new `back` takes them. If a station has reported no turn, a `plan` sent before the last turn is on the bar starts from the wrong stack, and can't be taken back.
- They don't rule out harm from a late copy of a request that was refused or hasn't been answered, or from a late datagram [between classes](#between-classes).
- They assume that the server's clock is right, and that the disk gives back what was saved.
- They don't limit time or memory, and they assume that the planner has room for its calls, which nest once for each kind of plate.

**Only tested:**
- The text of the replies, including each refusal's `request` line. A referee that calls none of the server's code follows whole classes, in kilograms, in pounds, and with 16 kinds of plate on full bars. It checks every plan, amend and back, and sets `stock` and `show` beside its own count after each request, with late copies and power failures in between. [test/run.stet](test/run.stet) follows the built server's plans for the largest gym.
- Which reason a `load`, an `amend` or a `back` is refused for, and which plate `short` names.
- That a late `plan` or `clear` changes no round when classes count from 1 again. A display in the test resends each request until it works, and each datagram is lost or takes under a minute.
- That changes are few. The search is bounded, so it can miss the best plan. Against an exhaustive search of the stacks that NOTES.md allows, at least 95% of the test's rounds have the fewest moves, and none is more than three over. That test uses small kilogram gyms.
- Reading requests and the gym's file, and that a changed file is accepted if it leaves what's in use.
- That a plan, a load, an amend or a back, even a short one, is saved before any reply shows it, and survives crashes, power failures and a full disk.
