import random
import ./gym { Plates }
import ./weights { Amount }

// ## The floors that the tests start from

// There's one pair of 20s, and one pair of 10s with an odd one over.
const small_gym = Gym {
  plates: [Plates { weight: 20, count: 2 }, Plates { weight: 10, count: 3 }],
  stations: [gym.Station { name: "a", bar: 20 }, gym.Station { name: "b", bar: 20 }],
}

fn small_floor() -> Floor {
  var floor = Floor()
  floor.refit(small_gym)
  floor
}

const noon = Moment.epoch() + 12h

// Plans a round for one lifter, and returns the weight that she gets.
fn Floor.lift(
  edit self,
  station: Name,
  number: RoundNumber,
  target: Weight,
  now: Moment = noon,
) -> Amount {
  @plan(station, number, [Lifter { name: "ann", target }], now).instruction(0).weight
}

const three_lifters: Lifters = [
  Lifter { name: "ann", target: 80 },
  Lifter { name: "bo", target: 60 },
  Lifter { name: "cy", target: 20 },
]

const di = Lifter { name: "di", target: 40 }

fn newcomers(count: Size) -> List<Lifter> {
  List.filled_by(count, at => Lifter { name: "new{at}", target: 20 })
}

// A floor on which station a has gone straight to this round, from an empty bar.
fn floor_on_round(number: RoundNumber, target: Weight) -> Floor {
  var floor = small_floor()
  _ = floor.lift("a", number, target)
  floor
}

fn floor_cleared_after(number: RoundNumber) -> Floor {
  var floor = small_floor()
  floor.clear("a", number, noon)
  floor
}

// Station a's round 2 starts with a 20 and a 10 on, for ann. The 10 comes off for bo, and the 20
// for cy.
fn floor_working_down() -> Floor {
  var floor = floor_on_round(1, 80)
  expect floor.plan("a", 2, three_lifters, noon).turns.map(turn => turn.stack)
    == [[20, 10], [20], []]
  floor
}

fn floor_loaded_to(turn: TurnNumber) -> Floor {
  var floor = floor_working_down()
  floor.load("a", 2, 0, turn, noon)
  floor
}

// Station a has loaded turn 2 of 3 by mistake, and b has the 10s that a's turn 1 needs. Only that
// turn needs the 20s.
fn floor_left_short() -> Floor {
  var floor = floor_on_round(1, 80)
  _ = floor.amend("a", 1, 1, 1, newcomers(2), noon)
  floor.load("a", 1, 1, 2, noon)
  expect floor.lift("b", 1, 40) == 40
  expect floor.step_back("a", 1, 2, 1, noon).origin == :back(1, 10)
  floor
}

// ## Which plates a station holds

test "a station can't use another's plates, or an odd plate" {
  var floor = small_floor()
  expect floor.lift("a", 1, 60) == 60
  expect floor.lift("b", 1, 60) == 40
}

test "plates that come off in one round are free once the station starts the next" {
  var floor = small_floor()
  expect floor.lift("a", 1, 60) == 60
  expect floor.lift("a", 2, 20) == 20
  expect floor.lift("b", 1, 60) == 40
  expect floor.lift("a", 3, 20) == 20
  expect floor.lift("b", 2, 60) == 60
}

test "clearing a station frees its plates, and its next round starts from an empty bar" {
  var floor = small_floor()
  expect floor.lift("a", 1, 60) == 60
  floor.clear("a", 1, noon)
  expect floor.lift("b", 1, 60) == 60
  expect floor.plan("a", 2, [Lifter { name: "ann", target: 40 }], noon).start.is_empty()
}

test "a station that goes silent keeps its plates" {
  var floor = small_floor()
  expect floor.lift("a", 1, 60) == 60
  expect floor.lift("b", 1, 60, noon + 24h * 365) == 40
}

test "a load frees just the plates that no later turn needs, and may skip turns" {
  var floor = floor_working_down()
  turn = each(0..=3)
  floor.load("a", 2, 0, u32(turn), noon)
  left_for_b: List<Amount> = [20, 20, 40, 80]
  expect floor.lift("b", 1, 80) == left_for_b[turn]
}

test "a load keeps the plates of a later turn, though they aren't on the bar yet" {
  var floor = small_floor()
  _ = floor.plan("a", 1, three_lifters, noon)
  floor.load("a", 1, 0, each(1, 2), noon)
  expect floor.lift("b", 1, 80) == 20
}

test "an amend can't use a plate that its station freed and another has taken" {
  var floor = floor_working_down()
  floor.load("a", 2, 0, 2, noon)
  expect floor.lift("b", 1, 40) == 40
  expect floor.amend("a", 2, 1, 2, [di], noon).instruction(2).weight == 20
}

test "a back holds just the plates from its turn on, whichever turn was loaded" {
  var floor = floor_loaded_to(each(0, 1, 2, 3))
  turn = each(0..=3)
  expect floor.step_back("a", 2, 7, u32(turn), noon).loaded == turn
  left_for_b: List<Amount> = [20, 20, 40, 80]
  expect floor.lift("b", 1, 80) == left_for_b[turn]
}

// ## Where the next turn or round starts from

test "the next round starts from the last turn, if that or none was loaded" {
  var floor = floor_working_down()
  floor.load("a", 2, 0, each(0, 3), noon)
  next = floor.plan("a", 3, three_lifters, noon)
  expect next.start.is_empty() and next.loaded == 0
}

test "a round that's past turn 0 or edition 0 has to be finished or cleared before the next" {
  var floor = floor_working_down()
  (edition, turn) = each((u32(0), u32(1)), (0, 2), (1, 0), (1, 2))
  if edition > 0 { _ = floor.amend("a", 2, edition, 0, three_lifters, noon) }
  floor.load("a", 2, edition, turn, noon)
  before = copy floor
  expect floor.lift("a", 1, 60) fails :stale(2)
  expect floor.lift("a", 3, each(60, 15)) fails :unfinished
  expect floor == before

  match each("load", "amend", "clear") {
    "load" => floor.load("a", 2, edition, 3, noon)
    "amend" => _ = floor.amend("a", 2, 2, 2, [], noon)
    else => floor.clear("a", 2, noon)
  }

  expect floor.lift("a", 3, 60) == 60
}

test "an amend keeps the turns up to its own, and plans the rest from that stack" {
  var floor = floor_working_down()
  before = floor.plan("a", 2, three_lifters, noon)
  amended = floor.amend("a", 2, 7, 2, [di], noon)
  for turn in 0..2 { expect amended.instruction(turn) == before.instruction(turn) }
  expect amended.turns.size == 3 and amended.instruction(2).lifter == di
  expect amended.instruction(2).change == stacks.Change { remove: [20], add: [10] }
  floor.load("a", 2, 7, 3, noon)
  expect floor.plan("a", 3, three_lifters, noon).start == [10]
}

// ## Short rounds

test "a back whose plates have gone isn't refused, but leaves the round short" {
  var floor = floor_loaded_to(3)
  _ = floor.step_back("a", 2, 5, 2, noon)
  expect floor.lift("b", 1, 40) == 40
  round = floor.step_back("a", 2, 6, 1, noon)
  expect round.is_short() and round.origin == :back(1, 10)
}

test "a back needs the plates of the turns in between, and works once they're free again" {
  var floor = floor_on_round(1, 80)
  _ = floor.amend("a", 1, 1, 1, [three_lifters[2]], noon)
  floor.load("a", 1, 1, 2, noon)
  expect floor.lift("b", 1, 60) == 60

  // The bar is empty at both turn 0 and turn 2.
  expect floor.step_back("a", 1, 2, 0, noon).origin == :back(0, 20)
  floor.clear("b", 1, noon)
  expect floor.step_back("a", 1, 3, 0, noon).loaded == 0
}

test "a short round holds some of a weight if it can't have all that it needs" {
  var floor = Floor()
  floor.refit(Gym { ..small_gym, plates: [Plates { weight: 10, count: 7 }] })
  expect floor.lift("a", 1, 80) == 80
  _ = floor.amend("a", 1, 1, 1, newcomers(1), noon)
  floor.load("a", 1, 1, 2, noon)
  expect floor.lift("b", 1, 40) == 40
  expect floor.step_back("a", 1, 2, 1, noon).origin == :back(1, 10)
  expect floor.lift("b", 2, 80) == 40
}

test "a short round keeps its plates, and takes no more, until its station moves on" {
  var floor = floor_left_short()
  floor.clear("b", 1, noon)
  before = copy floor
  floor.load("a", 1, 2, each(0, 1), noon)
  _ = floor.step_back("a", 1, 2, 1, noon)
  expect floor.load("a", 1, 2, 4, noon) fails :turns
  expect floor.amend("a", 1, 3, 1, [], noon) fails :behind(2)
  expect floor.lift("a", 2, 20) fails :unfinished
  expect floor == before
  expect floor.lift("b", 2, 80) == 40
}

test "a new back takes the plates that have been freed since, and can still be short of others" {
  var floor = floor_loaded_to(3)
  expect floor.lift("b", 1, 80) == 80
  expect floor.step_back("a", 2, 1, 1, noon).origin == :back(1, 20)
  _ = floor.amend("b", 1, 1, 0, [di], noon)
  expect floor.step_back("a", 2, 1, 1, noon).origin == :back(1, 20)
  expect pairs_held(floor.stations, 20) == 0
  expect floor.step_back("a", 2, 2, 1, noon).origin == :back(1, 10)
  expect pairs_held(floor.stations, 20) == 1
  expect floor.step_back("a", 2, 3, 2, noon).origin == :back(2, none)
}

test "an amend, a clear, or a load or back of the furthest turn or a later one ends a shortage" {
  var floor = floor_left_short()
  match each("amend", "back", "clear", "load") {
    "back" => expect floor.step_back("a", 1, 3, each(2, 3), noon).origin is :back(_, none)
    "amend" => expect not floor.amend("a", 1, 3, 2, [], noon).is_short()
    "clear" => floor.clear("a", 1, noon)
    else => floor.load("a", 1, 2, each(2, 3), noon)
  }

  expect floor.lift("b", 2, 80) == 80
}

// ## A refusal gives the first reason that fits, and changes nothing

test "a plan that can't be followed is refused, and changes nothing" {
  var floor = small_floor()
  expect floor.lift("a", 5, 60) == 60
  before = copy floor
  expect floor.lift("z", 6, 60) fails :unknown_station
  expect floor.lift("a", 4, 60) fails :stale(5)
  expect floor.lift("a", 5, 40) fails :changed
  expect floor.lift("a", 6, 19.99) fails :under_bar("ann", 20)
  expect floor == before
}

test "a load is refused for the first reason that fits, and changes nothing" {
  var floor = floor_working_down()
  before = copy floor
  expect floor.load("z", 1, 1, 4, noon) fails :unknown_station
  expect floor.load("a", 1, 1, 4, noon) fails :stale(2)
  expect floor.load(each("a", "b"), 3, 1, 4, noon) fails :no_plan
  expect floor.load("a", 2, 1, 4, noon) fails :edition(0)
  expect floor.load("a", 2, 0, each(4, 4294967295), noon) fails :turns
  expect floor == before
}

test "an amend is refused for the first reason that fits, and changes nothing" {
  var floor = floor_working_down()
  _ = floor.amend("a", 2, 5, 2, [di], noon)
  before = copy floor
  bad: List<Lifter> = [Lifter { name: "ed", target: 15 }, three_lifters[1], three_lifters[0]]
  too_many = bad + newcomers(6)
  expect floor.amend("z", 1, 4, 1, too_many, noon) fails :unknown_station
  expect floor.amend("a", 1, 4, 1, too_many, noon) fails :stale(2)
  expect floor.amend("a", 3, 4, 1, too_many, noon) fails :no_plan
  expect floor.amend("a", 2, 4, 1, too_many, noon) fails :edition(5)
  expect floor.amend("a", 2, 5, 1, too_many, noon) fails :changed
  expect floor.amend("a", 2, 6, 1, too_many, noon) fails :behind(2)
  expect floor.amend("a", 2, 6, 2, too_many, noon) fails :turns
  expect floor.amend("a", 2, 6, each(4, 4294967295), bad, noon) fails :turns
  expect floor.amend("a", 2, 6, 2, bad, noon) fails :already_lifted("bo")
  expect floor.amend("a", 2, 6, 2, bad[..1], noon) fails :under_bar("ed", 20)
  expect floor == before
}

test "an amended round has 1 to 8 turns" {
  var floor = floor_working_down()
  expect floor.amend("a", 2, 1, 0, [], noon) fails :turns
  expect floor.amend("a", 2, 1, 3, newcomers(6), noon) fails :turns
  expect floor.amend("a", 2, 1, 3, newcomers(5), noon).turns.size == 8
  expect floor.amend("a", 2, 2, 8, [], noon).turns.size == 8
}

test "a back is refused for the first reason that fits, and changes nothing" {
  var floor = floor_loaded_to(3)
  _ = floor.step_back("a", 2, 5, 2, noon)
  expect floor.lift("b", 1, 40) == 40
  before = copy floor
  expect floor.step_back("z", 1, 4, 4, noon) fails :unknown_station
  expect floor.step_back("a", 1, 4, 4, noon) fails :stale(2)
  expect floor.step_back("a", 3, 4, 4, noon) fails :no_plan
  expect floor.step_back("a", 2, 4, each(1, 3, 4), noon) fails :edition(5)
  expect floor.step_back("a", 2, 5, each(1, 3, 4), noon) fails :changed
  expect floor.step_back("a", 2, 6, each(4, 4294967295), noon) fails :turns
  expect floor == before
}

// ## A repeat or a late copy changes nothing

test "a repeated plan gets the same turns, even if more plates have become free" {
  var floor = small_floor()
  expect floor.lift("a", 1, 60) == 60
  expect floor.lift("b", 1, 60) == 40
  for number in [u32(2), 3] { expect floor.lift("a", number, 20) == 20 }
  expect floor.lift("b", 1, 60) == 40
}

test "a repeated or late load or plan changes nothing" {
  var floor = floor_working_down()
  floor.load("a", 2, 0, 2, noon)
  before = copy floor
  floor.load("a", 2, 0, each(0, 1, 2), noon)
  _ = floor.plan("a", 2, three_lifters, noon)
  expect floor == before
}

test "a repeated amend changes nothing, even after a load or once more plates are free" {
  var floor = floor_working_down()
  expect floor.lift("b", 1, 40) == 20
  first = floor.amend("b", 1, 1, 0, [di, three_lifters[2]], noon)
  floor.load("b", 1, 1, 2, noon)
  floor.clear("a", 2, noon)
  before = copy floor
  expect floor.amend("b", 1, 1, 0, [di, three_lifters[2]], noon).is_same_plan(first)
  expect floor.amend("b", 1, 1, 0, [three_lifters[2], di], noon) fails :changed
  expect floor.amend("b", 1, 1, 1, [three_lifters[2]], noon) fails :changed
  expect floor == before
}

test "a late clear doesn't free the plates of a later round" {
  var floor = small_floor()
  floor.clear("a", 1, noon)
  expect floor.lift("a", 2, 60) == 60
  expect floor.clear("a", 1, noon) fails :stale(2)
  expect floor.lift("b", 1, 60) == 40
}

test "no amend made edition 0, so none repeats it" {
  var floor = floor_working_down()
  expect floor.amend("a", 2, 0, 0, three_lifters, noon) fails :changed
}

test "no back made edition 0, so none repeats it" {
  var floor = floor_working_down()
  expect floor.step_back("a", 2, 0, 0, noon) fails :changed
}

test "a back and an amend of the same edition and turn don't repeat each other" {
  var floor = floor_loaded_to(3)
  _ = floor.step_back("a", 2, 1, 2, noon)
  expect floor.amend("a", 2, 1, 2, three_lifters[2..], noon) fails :changed
  amended = floor.amend("a", 2, 2, 2, three_lifters[2..], noon)
  expect floor.step_back("a", 2, 2, 2, noon) fails :changed
  expect floor.amend("a", 2, 2, 2, three_lifters[2..], noon) == amended
}

// ## The two minutes after a clear

test "a cleared station refuses its old rounds for two minutes, and can then count from 1 again" {
  var floor = small_floor()
  expect floor.lift("a", 4, 60) == 60
  floor.clear("a", 5, noon)
  expect floor.lift("a", 5, 60, noon + 119s) fails :stale(5)
  expect floor.lift("a", 1, 60, noon - 1h) fails :stale(5)
  expect floor.lift("a", 1, 60, noon + 2m) == 60
}

test "a repeated clear starts the two minutes again, but one for an earlier round doesn't" {
  var floor = small_floor()
  floor.clear("a", 5, noon)
  repeated = noon + each(1m, 119s, 2m, -24h)  // The clock may have been set back.
  floor.clear("a", 5, repeated)
  before = copy floor
  expect floor.clear("a", 4, repeated + 119s) fails :stale(5)
  expect floor.lift("a", 5, 60, repeated + 119s) fails :stale(5)
  expect floor == before
  expect floor.lift("a", 1, 60, repeated + 2m) == 60
}

test "after a clear, a load is stale for two minutes, and then has no plan" {
  var floor = floor_cleared_after(5)
  expect floor.load("a", each(4, 5), 0, 1, noon + 119s) fails :stale(5)
  expect floor.load("a", 6, 0, 1, noon) fails :no_plan
  expect floor.load("a", 5, 0, 1, noon + 2m) fails :no_plan
}

test "after a clear, a back is stale for two minutes, and then has no plan" {
  var floor = floor_cleared_after(5)
  expect floor.step_back("a", 5, 1, 0, noon + 119s) fails :stale(5)
  expect floor.step_back("a", 5, 1, 0, noon + 2m) fails :no_plan
}

data Step { number: RoundNumber, is_clear: Bool }

// Classes of one to three rounds, each ending with a clear. Most count from 1 again.
fn draw_classes(edit rng: random.Rng) -> List<Step> {
  var steps = List<Step>(), number: RoundNumber = 0
  for _ in 0..6 {
    if rng.below(4) > 0 { number = 0 }
    for _ in 0..=rng.below(3) {
      number += 1
      steps.push(Step { number, is_clear: false })
    }

    steps.push(Step { number, is_clear: true })
  }

  steps
}

// Returns false if the step is refused.
fn Floor.carry_out(edit self, step: Step, now: Moment) -> Bool {
  if step.is_clear {
    @clear("a", step.number, now) catch _ { return false }
  } else {
    _ = @lift("a", step.number, 60, now) catch _ { return false }
  }

  true
}

fn Floor.round_under_way(self) -> Round? {
  if @stations[0].activity is :lifting(round) { round } else { none }
}

// A request or a reply that's on its way. `step` is a position in the display's steps.
data InFlight { step: Size, is_reply: Bool, arrives: Int }

// Most datagrams are lost, and the rest take up to a minute.
fn send(edit network: List<InFlight>, edit rng: random.Rng, step: Size, is_reply: Bool, now: Int) {
  if rng.below(4) == 0 {
    network.push(InFlight { step, is_reply, arrives: now + rng.below(60) })
  }
}

test "however datagrams are lost, repeated or delayed, a late one changes no round" (seed: u16) {
  var rng = random.new(Int(seed)), floor = small_floor(), network = List<InFlight>()
  steps = draw_classes(edit rng)

  // The display sends a step every second until it hears that it worked, and then goes straight on.
  var heard = 0, carried_out = 0
  for second in 0..3 * 3600 {
    if heard == steps.size and network.is_empty() { break }
    if heard < steps.size { send(edit network, edit rng, heard, false, second) }
    while network.find_where(datagram => datagram.arrives == second) is some(at) {
      InFlight { step, is_reply, .. } = network.remove(at)
      if is_reply {
        heard = max(heard, step + 1)
        continue
      }

      before = floor.round_under_way()
      worked = floor.carry_out(steps[step], noon + 1s * second)
      if step < carried_out { expect floor.round_under_way() == before }
      if worked {
        carried_out = max(carried_out, step + 1)
        send(edit network, edit rng, step, true, second)
      }
    }
  }

  // No class was kept out for good.
  expect heard == steps.size and floor.round_under_way() is none
}

// ## A changed gym file

test "new plates and stations are taken up, and a round that's under way keeps its plates" {
  var floor = small_floor()
  expect floor.lift("a", 1, 60) == 60
  floor.refit(Gym {
    plates: [Plates { weight: 5, count: 2 }, Plates { weight: 20, count: 2 }],
    stations: [gym.Station { name: "c", bar: 15 }, gym.Station { name: "a", bar: 20 }],
  })

  expect floor.lift("c", 1, 100) == 25
  expect floor.lift("a", 1, 60) == 60
  expect floor.lift("b", 1, 60) fails :unknown_station
}

test "a changed file doesn't make a station forget that it was just cleared" {
  var floor = small_floor()
  floor.clear("b", 3, noon)
  floor.refit(Gym { plates: [], stations: [gym.Station { name: "b", bar: 15 }] })
  expect floor.lift("b", 3, 60) fails :stale(3)
  expect floor.lift("b", 4, 60) == 15
}

test "plates, bars and stations that are in use can't be taken away" {
  var floor = small_floor()
  expect floor.lift("a", 1, 60) == 60
  before = copy floor
  expect floor.refit(Gym {
    ..small_gym,
    plates: [Plates { weight: 20, count: 1 }],
  }) fails :plates_in_use(20)

  expect floor.refit(Gym { ..small_gym, plates: [] }) fails :station_in_use("a")
  expect floor.refit(Gym { ..small_gym, stations: [] }) fails :station_in_use("a")
  expect floor.refit(Gym {
    ..small_gym,
    stations: [gym.Station { name: "a", bar: 15 }],
  }) fails :station_in_use("a")

  expect floor == before
}

test "nor can a plate that's only waiting to come off" {
  var floor = small_floor()
  expect floor.lift("a", 1, 60) == 60
  expect floor.lift("a", 2, 40) == 40
  only_tens = Gym { ..small_gym, plates: [Plates { weight: 10, count: 3 }] }
  expect floor.refit(only_tens) fails :station_in_use("a")

  expect floor.lift("a", 3, 40) == 40
  expect floor.refit(only_tens) succeeds
}

test "a gym's file can take away a plate that only earlier turns used" {
  var floor = floor_working_down()
  only_twenties = Gym { ..small_gym, plates: [Plates { weight: 20, count: 2 }] }
  floor.load("a", 2, 0, 1, noon)
  expect floor.refit(only_twenties) fails :station_in_use("a")
  floor.load("a", 2, 0, 2, noon)
  expect floor.refit(only_twenties) succeeds
}

test "a back can't have a plate that the gym's file has dropped" {
  var floor = floor_loaded_to(3)
  floor.refit(Gym { ..small_gym, plates: [Plates { weight: 20, count: 2 }] })
  expect floor.step_back("a", 2, 1, 1, noon).origin == :back(1, 10)
  expect floor.step_back("a", 2, 2, 2, noon).loaded == 2
}

test "a gym's file can take away what a short round lacks, but not what it holds" {
  var floor = floor_left_short()
  floor.clear("b", 1, noon)
  (twenties, tens) = (small_gym.plates[0], small_gym.plates[1])
  expect floor.refit(Gym { ..small_gym, plates: [tens] }) fails :station_in_use("a")
  expect floor.refit(Gym {
    ..small_gym,
    plates: [Plates { weight: 20, count: 1 }, tens],
  }) fails :plates_in_use(20)

  expect floor.refit(Gym { ..small_gym, plates: [twenties] }) succeeds
  floor.refit(small_gym)
  expect floor.lift("b", 2, 80) == 40
}

// ## The rule for saving

test "the rule for saving refuses a floor that has lost, changed or gone back on a round" {
  before = floor_on_round(5, 60)
  var next = copy before
  _ = next.lift("a", 6, 40)
  for fair in [before, next, floor_cleared_after(5)] { expect fair.respects_rounds_of(before) }

  for lost in [Floor(), small_floor(), floor_cleared_after(4)] {
    expect not lost.respects_rounds_of(before)
  }

  // The last of these has forgotten what's on the bar.
  for changed in [floor_on_round(5, 40), floor_on_round(4, 60), floor_on_round(6, 60)] {
    expect not changed.respects_rounds_of(before)
  }
}

test "the rule for saving refuses a round that starts from a stack that wasn't reported" {
  var next = floor_working_down()
  _ = next.lift("a", 3, 60)
  turn = each(0..=3)
  expect next.respects_rounds_of(floor_loaded_to(u32(turn))) == (turn is 0 | 3)
}

test "the rule for saving refuses a floor that has gone back on a load" {
  before = floor_working_down()
  var next = copy before
  next.load("a", 2, 0, 1, noon)
  expect next.respects_rounds_of(before) and not before.respects_rounds_of(next)
}

test "the rule for saving refuses an old edition, and a change to a turn that was loaded" {
  var before = floor_working_down(), rewritten = floor_working_down()
  before.load("a", 2, 0, 1, noon)
  var next = copy before
  _ = next.amend("a", 2, 1, 1, [di], noon)
  expect next.respects_rounds_of(before) and not before.respects_rounds_of(next)

  _ = rewritten.amend("a", 2, 1, 0, [di], noon)
  rewritten.load("a", 2, 1, 1, noon)
  expect not rewritten.respects_rounds_of(before)
}

test "the rule for saving lets only a new edition from a back go back, with the same turns" {
  before = floor_loaded_to(2)
  var next = copy before, amended = floor_working_down()
  _ = next.step_back("a", 2, 1, 1, noon)
  expect next.respects_rounds_of(before) and not before.respects_rounds_of(next)

  var reloaded = copy next
  reloaded.load("a", 2, 1, 2, noon)
  expect reloaded.respects_rounds_of(next) and not next.respects_rounds_of(reloaded)

  // The second of these lists has the turns as they were.
  listed: List<Lifter> = each([di], [three_lifters[1], three_lifters[2]])
  is_same = listed.size == 2
  _ = amended.amend("a", 2, 1, 1, listed, noon)
  expect not amended.respects_rounds_of(before)
  _ = amended.step_back("a", 2, 2, 0, noon)
  expect amended.respects_rounds_of(before) == is_same
}
