# Plates for the Next Set

A UDP server that tells a barbell class which plates to load. Each station's display sends its lifters' targets for a round. It gets back a lifting order, and what to remove and add for each turn, using only plates that no other station holds.

## Running it

    stet build
    tmp/main --listen 127.0.0.1:9000 --gym gym.json

[gym.json](gym.json) is a sample. It lists each weight of plate with how many single plates the gym owns, and each station with the weight of its empty bar and collars. Use kilograms or pounds, but the same throughout. The stations' rounds are saved in `data/`, or in the folder that `--data` names, so a restart doesn't interrupt a class.

For real displays, listen on the gym's own network. There's no sign-in, so anyone on that network can act for any station. Only loopback, private and link-local addresses are answered.

To play a display from bash:

    exec 3<>/dev/udp/127.0.0.1/9000
    ask() { echo "$*" >&3; timeout 2 dd bs=64k count=1 status=none <&3; }

    ask plan rack1 1 ann=100 bo=60 cy=83
    ask plan rack1 2 ann=105 bo=65 cy=85
    ask clear rack1 2

That prints:

    round rack1 1 bar=20 start=-
    turn bo target=60 weight=60 exact remove=- add=20 stack=20
    turn cy target=83 weight=82.5 SUBSTITUTE remove=- add=10,1.25 stack=20,10,1.25
    turn ann target=100 weight=100 exact remove=1.25 add=10 stack=20,10,10
    round rack1 2 bar=20 start=20,10,10
    turn bo target=65 weight=65 exact remove=10,10 add=2.5 stack=20,2.5
    turn cy target=85 weight=85 exact remove=- add=10 stack=20,2.5,10
    turn ann target=105 weight=105 exact remove=- add=10 stack=20,2.5,10,10
    cleared rack1 2

## The protocol

A request is one datagram of UTF-8 words, and its reply is one datagram of lines.

| Request | Reply |
|-|-|
| `plan STATION ROUND NAME=WEIGHT ...` | `round`, and then a `turn` for each lifter, in lifting order |
| `clear STATION ROUND`, once the bar has been stripped | `cleared STATION ROUND`. Its plates are now free |
| `show STATION` | The station's current plan, or `idle STATION` |
| `stock` | `inventory`, then `plate WEIGHT owned=N free=N` for each weight, and `busy STATION ROUND` for each station that has a plan |

Each list of plates is for **each end** of the bar, and `-` is an empty one. `start` is what the last round left on, and `stack` is what's on for the turn, both from the inside out. `remove` and `add` are in the order that you handle the plates. `weight` includes the bar. A turn is `exact`, or else a `SUBSTITUTE` at the nearest lighter weight that the free plates can make.

A station holds every plate that appears in its plan, until it asks for a higher round or is cleared. So ask for the next round only once the last turn is loaded. Round numbers have to go up, and may skip. Two minutes after a `clear`, they can start again from any number.

**If there's no reply, send the same request again.** That's always safe. Ignore a reply that names another round. The other replies are:

| Reply | Meaning |
|-|-|
| `refused STATION ROUND unknown-station` | It isn't in the gym's file. For `show`, ROUND is `-` |
| `refused STATION ROUND stale latest=N` | The station has reached round N, or has just been cleared after it |
| `refused STATION ROUND changed` | That round already has a plan, for different lifters or targets |
| `refused STATION ROUND under-bar lifter=NAME bar=WEIGHT` | The empty bar is heavier than that lifter's target |
| `retry STATION ROUND` | The server couldn't be sure that it saved the change. Send it again |
| `malformed MESSAGE` | The message says what was expected |

A datagram gets no reply if it doesn't begin with a command, or is over 1,024 bytes. A reply always fits in 8 KB.

A gym can have 16 weights of plate and 64 stations, a round 8 lifters, and a bar 24 plates at each end. A weight is at most 2000, with two decimal places, and a name is at most 32 bytes. The hardest rounds that we found within those limits take about 40 ms to plan.

## How sure each rule is

**Both ends of a bar match,** because one list of plates stands for both.

**Proved:**
- A turn's stated weight is exactly the bar plus two of each plate in its stack.
- A turn takes plates off from the outside only, leaves on all that could stay, and ends with its stated stack. It starts from the turn before, or from the last turn of the station's previous round.
- While a station is on a round, asking for it again gives the same plan, and an earlier `plan` or `clear` is refused. A refusal changes nothing, and no request changes another station's round.
- A known station's new round is refused only for a target that's under its bar.

**Checked on every plan,** with a proof that no plan can skip the check. One that failed would be logged, and neither saved nor sent.
- Each lifter has exactly one turn, at their exact target or else at a lighter weight that's marked as a substitute.
- Wherever each station has got to in its round, the gym owns enough plates for all the bars at once.

**Only tested:**
- That the planner always passes those checks, and that a substitute is the nearest weight that can be made.
- That changes are few. The search is bounded, so it can miss the best plan. Against an exhaustive search of the stacks that NOTES.md allows, at least 95% of the test's rounds have the fewest moves, and none is more than three over.
- Reading requests and the gym's file, the text of the replies, refusing late rounds after a `clear`, and keeping rounds through a change to the gym's file.
- That plans survive crashes, power failures and a full disk.
