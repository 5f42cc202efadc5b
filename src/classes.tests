// Draws a whole class's requests and sends them to a running server, with late copies and power
// failures in between. The referee follows every reply.
import random
import ./displays { expect_refused, refusal, restart_after_power_loss, send }
import ./referee { Progress, Referee }

// ## The gyms and their lifters

// A gym with stations a, b and c, and the targets that its class asks for. Weights are in
// hundredths, and a target is the heaviest bar plus fewer than `steps` steps.
pub data Class { plates: List<(Int, Int)>, bars: [Int; 3], step: Int, steps: Int, requests: Int }

pub const kilogram_class = Class {
  plates: [(500, 6), (2000, 5), (125, 4), (1500, 4), (250, 6), (1000, 4), (2500, 1)],
  bars: [2000, 2000, 1500],
  step: 250,
  steps: 40,
  requests: 150,
}

// Station c has a 15 kg bar, so no target can be split evenly between its ends.
pub const pound_class = Class {
  plates: [(4500, 8), (3500, 3), (2500, 4), (1000, 8), (500, 6), (250, 5), (5500, 0)],
  bars: [4500, 4500, 3307],
  step: 500,
  steps: 60,
  requests: 60,
}

// There are 16 kinds of plate, and many targets would take more than 24 at each end.
pub const crowded_class = Class {
  plates: List.filled_by(16, kind => (10 + kind, 12 + kind % 3)),
  bars: [100, 100, 101],
  step: 2,
  steps: 600,
  requests: 30,
}

const station_names = ["a", "b", "c"]

fn decimal(hundredths: Int) -> Text { "{hundredths / 100}.{(hundredths % 100).zero_pad(2)}" }

fn Class.stations(self) -> List<(Str, Int)> {
  List.filled_by(3, at => (station_names[at], @bars[at]))
}

pub fn Class.gym_file(self) -> Text {
  plates = @plates.map(((weight, count)) => "\{\"weight\":{decimal(weight)},\"count\":{count}}")
  stations = @stations().map(((name, bar)) => "\{\"name\":\"{name}\",\"bar\":{decimal(bar)}}")
  "\{\"plates\":[{plates.join(",")}],\"stations\":[{stations.join(",")}]}"
}

fn Class.target(self, edit rng: random.Rng) -> Int {
  max(@bars[0], max(@bars[1], @bars[2])) + @step * rng.below(@steps)
}

fn Class.lifters(self, edit rng: random.Rng, most: Int) -> Map<Text, Int> {
  Map.of_pairs(List.filled_by(1 + rng.below(most), i => ("lifter{i}", @target(edit rng))))
}

// Most of those who are still to lift stay, a few with another target, and someone may join them.
fn Class.lifters_after(self, edit rng: random.Rng, at: Progress, turn: Int) -> Map<Text, Int> {
  var targets = Map<Text, Int>()
  for (name, target) in at.lifters[turn..] {
    choice = rng.below(6)
    if choice > 0 {
      targets[name] = if choice == 1 { @target(edit rng) } else { target }
    }
  }

  lifters = turn + targets.size
  if lifters == 0 or (lifters < 8 and rng.below(3) == 0) {
    targets["late{at.edition}"] = @target(edit rng)
  }

  targets
}

fn lifter_words(targets: Map<Text, Int>) -> Text {
  targets.map((name, target) => " {name}={decimal(target)}").join("")
}

// ## Sending a class's requests

// How often each thing happened, so that a test can tell that it tried what it was meant to.
pub data Tally {
  planned_turns: Int = 0,
  substitutes: Int = 0,  // among the planned turns
  full_bars: Int = 0,    // planned turns with 24 plates at each end
  too_soon: Int = 0,     // plans that were refused as unfinished
  improved: Int = 0,     // substitutes that an amend made heavier
  stepped_back: Int = 0,
  plates_gone: Int = 0,  // backs that were short
}

// A request that worked, with the round and edition that it left its station on.
data Sent { station: Text, round: Int, edition: Int, request: Text, reply: List<Text> }

type Driver {
  class: Class,
  rng: random.Rng,
  referee: Referee,
  history: List<Sent> = [],
  tally: Tally = Tally {},
}

fn Driver.new(class: Class, seed: Int) -> Driver {
  Driver { class, rng: random.new(seed), referee: Referee(class.plates, class.stations()) }
}

// The stations only plan rounds and clear.
pub fn Class.follow_round_by_round(self, seed: Int) -> Tally {
  var driver = Driver(self, seed)
  for number in 1..=@requests {
    station = station_names[driver.rng.below(3)]
    if driver.rng.below(6) > 0 {
      driver.plan(station, number, most_lifters: 5)
    } else {
      driver.clear(station, number)
    }

    driver.disturb_and_check(resend_among: 8)
  }

  driver.tally
}

// The stations load and amend their turns, and never clear.
pub fn Class.follow_turn_by_turn(self, seed: Int, sends_back: Bool) -> Tally {
  var driver = Driver(self, seed)
  for number in 1..=3 * @requests {
    station = station_names[driver.rng.below(3)]
    choice = driver.rng.below(if sends_back { 8 } else { 5 })
    match (driver.referee.progress(station), choice) {
      (some(at), 0 | 1) => driver.load(station, at)
      (some(at), 2 | 3) => driver.amend(station, at)
      (some(at), 5..=7) => driver.step_back(station, at, prefers_earlier: choice < 7)
      else => driver.plan(station, number, most_lifters: 6)
    }

    driver.disturb_and_check(resend_among: 12)
  }

  driver.tally
}

fn Driver.plan(edit self, station: Str, round: Int, most_lifters: Int) {
  targets = @class.lifters(edit @rng, most_lifters)
  request = "plan {station} {round}{lifter_words(targets)}"

  // A station that asks too soon is refused, and then loads its last turn and asks again.
  if @referee.progress(station) is some(at) and at.is_unfinished {
    @tally.too_soon += 1
    expect_refused(request, "{station} {round} unfinished")
    @referee.check_show(station, send("show {station}"))
    _ = send("load {station} {at.round} {at.edition} {at.lifters.size}")
    @referee.load(station, at.lifters.size)
  }

  reply = @send_new(station, round, 0, request)
  @tally.substitutes += @referee.follow(station, round, targets, reply)
  @tally.planned_turns += targets.size
  @tally.full_bars += reply.count(line => line.cut_text("stack=").1?.count(",") == 23)
}

fn Driver.clear(edit self, station: Str, round: Int) {
  reply = @send_new(station, round, 0, "clear {station} {round}")
  expect reply == ["cleared {station} {round}"]
  @referee.strip(station)
}

fn Driver.load(edit self, station: Str, at: Progress) {
  turn = @rng.below(at.lifters.size + 1)
  values = "{station} {at.round} {at.edition} {turn}"
  reply = @send_new(station, at.round, at.edition, "load {values}")
  expect reply == ["loaded {values}"]
  @referee.load(station, turn)
}

fn Driver.amend(edit self, station: Str, at: Progress) {
  edition = at.edition + 1 + @rng.below(2)
  turn = min(at.loaded + @rng.below(2), at.lifters.size)
  targets = @class.lifters_after(edit @rng, at, turn)
  request = "amend {station} {at.round} {edition} {turn}{lifter_words(targets)}"
  reply = @send_new(station, at.round, edition, request)
  @tally.improved += @referee.amend(station, edition, turn, targets, reply)
}

fn Driver.step_back(edit self, station: Str, at: Progress, prefers_earlier: Bool) {
  edition = at.edition + 1 + @rng.below(2)
  turn = @rng.below(if prefers_earlier and at.loaded > 0 { at.loaded } else { at.lifters.size + 1 })
  reply = @send_new(station, at.round, edition, "back {station} {at.round} {edition} {turn}")
  if @referee.step_back(station, edition, turn, reply) {
    @tally.stepped_back += 1
  } else {
    @tally.plates_gone += 1
  }
}

// Sends a request that should leave its station on this round and edition, and remembers it.
fn Driver.send_new(edit self, station: Str, round: Int, edition: Int, request: Str) -> List<Text> {
  reply = send(request)
  @history.push(Sent { station, round, edition, request, reply })
  reply
}

// The power may fail, and a copy of one of the last `resend_among` requests arrives. Neither may
// change what the server says of the stock or of any station.
fn Driver.disturb_and_check(edit self, resend_among: Int) {
  if @rng.below(30) == 0 { restart_after_power_loss() }
  at = max(@history.size - 1 - @rng.below(resend_among), 0)
  @send_again(@history[at])

  @referee.check_stock(send("stock"))
  for station in station_names { @referee.check_show(station, send("show {station}")) }
}

// A copy gets the first reply again, unless its station has gone on to a later round or edition.
fn Driver.send_again(self, sent: Sent) {
  Sent { station, round, edition, request, reply } = sent
  latest = @history.last_where(other => other.station == station) else panic("it was never sent")
  expect send(request)
    == if latest.round > round {
      refusal(request, "{station} {round} stale latest={latest.round}")
    } else if latest.edition > edition {
      refusal(request, "{station} {round} edition latest={latest.edition}")
    } else {
      reply
    }
}
