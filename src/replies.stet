// The text of each reply. One that's about a round names its station and number, so that a display
// can tell it from a late reply to an earlier request.
must not panic

import ./floor { Floor, Refusal }
import ./gym { Name }
import ./requests { Malformed }
import ./rounds { Edition, Instruction, Round, RoundNumber }
import ./weights { Weight, format }

pub fn round(station: Name, planned: Round) -> Text {
  var reply =
    "round {station} {planned.number} bar={format(planned.bar)} start={plate_list(planned.start)}"
  if planned.edition > 0 { reply.add(" edition={planned.edition}") }
  reply.add("\n")
  for turn in 0..planned.turns.size { reply.add(turn_line(planned.instruction(turn))) }

  reply
}

fn turn_line(instruction: Instruction) -> Text {
  Instruction { lifter, weight, is_substitute, change, stack } = instruction
  mark = if is_substitute { "SUBSTITUTE" } else { "exact" }
  "turn {lifter.name} target={format(lifter.target)} weight={format(weight)} {mark} "
    + "remove={plate_list(change.remove)} add={plate_list(change.add)} stack={plate_list(stack)}\n"
}

fn plate_list(plates: [Weight]) -> Text {
  if plates.is_empty() { "-" } else { plates.map(plate => format(plate)).join(",") }
}

pub fn loaded(station: Name, number: RoundNumber, edition: Edition, turn: Size) -> Text {
  "loaded {station} {number} {edition} {turn}\n"
}

pub fn short(station: Name, current: Round, plate: Weight) -> Text {
  "short {station} {current.number} {current.edition} plate={format(plate)}\n"
}

pub fn cleared(station: Name, number: RoundNumber) -> Text { "cleared {station} {number}\n" }

pub fn show(gym_floor: Floor, station: Name) -> Text fails Refusal {
  :lifting(current) =
    gym_floor.stations[gym_floor.find(station)].activity else return "idle {station}\n"
  var reply = round(station, current)
  if current.loaded > 0 {
    reply.add(loaded(station, current.number, current.edition, current.loaded))
  }

  if current.is_short() and current.origin is :back(_, some(plate)) {
    reply.add(short(station, current, plate))
  }

  reply
}

pub fn stock(gym_floor: Floor) -> Text {
  var reply = "inventory\n"
  for plates in gym_floor.stock {
    free = plates.count - 2 * floor.pairs_held(gym_floor.stations, plates.weight)
    reply.add("plate {format(plates.weight)} owned={plates.count} free={free}\n")
  }

  for station in gym_floor.stations {
    if station.activity is :lifting(current) { reply.add("busy {station.name} {current.number}\n") }
  }

  reply
}

// A refusal repeats its request, so that a display can't take a late copy's for the one it awaits.
pub fn refused(station: Name, number: RoundNumber?, refusal: Refusal, wording: Str) -> Text {
  reason: Text = match refusal {
    :unknown_station => "unknown-station"
    :stale(latest) => "stale latest={latest}"
    :no_plan => "no-plan"
    :edition(latest) => "edition latest={latest}"
    :changed => "changed"
    :behind(furthest) => "behind loaded={furthest}"
    :turns => "turns"
    :already_lifted(lifter) => "already-lifted lifter={lifter}"
    :unfinished => "unfinished"
    :under_bar(lifter, bar) => "under-bar lifter={lifter} bar={format(bar)}"
  }

  round_word: Text = if number is some(named) { "{named}" } else { "-" }
  "refused {station} {round_word} {reason}\nrequest {wording}\n"
}

pub fn retry(station: Name, number: RoundNumber) -> Text { "retry {station} {number}\n" }

pub fn malformed(reason: Malformed) -> Text { "malformed {reason.message}\n" }
