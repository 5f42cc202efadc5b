// Reads a datagram as a request.
must not panic

import ./gym { Name }
import ./rounds { Edition, Lifter, Lifters, RoundNumber, TurnNumber }
import ./weights { Amount, Weight }

pub const max_size = 1024

pub type Request =
  | plan(station: Name, round: RoundNumber, lifters: Lifters)
  | load(station: Name, round: RoundNumber, edition: Edition, turn: TurnNumber)
  | amend(
    station: Name,
    round: RoundNumber,
    edition: Edition,
    turn: TurnNumber,
    lifters: List<Lifter>,
  )
  | back(station: Name, round: RoundNumber, edition: Edition, turn: TurnNumber)
  | clear(station: Name, round: RoundNumber)
  | show(station: Name)
  | stock

// Why a datagram that begins with a command couldn't be read.
pub table Malformed | message: Str {
  plan_usage        | "expected: plan STATION ROUND NAME=WEIGHT ..."
  load_usage        | "expected: load STATION ROUND EDITION TURN"
  amend_usage       | "expected: amend STATION ROUND EDITION TURN NAME=WEIGHT ..."
  back_usage        | "expected: back STATION ROUND EDITION TURN"
  clear_usage       | "expected: clear STATION ROUND"
  show_usage        | "expected: show STATION"
  stock_usage       | "expected: stock"
  name              | "a name is 1 to 32 bytes of letters, digits, - and _"
  round             | "a round is a whole number from 0 to 4294967295"
  edition           | "an edition is a whole number from 0 to 4294967295"
  turn              | "a turn is a whole number from 0 to 4294967295"
  weight            | "a weight is from 0.01 to 2000, with at most two decimal places"
  lifter_count      | "a round has 1 to 8 lifters"
  repeated_lifter   | "each lifter needs a different name"
}

// Returns none if the datagram doesn't begin with a command. No reply begins with one, so two
// servers can't be tricked into answering each other forever.
pub fn parse(datagram: [u8]) -> Request? fails Malformed {
  text = datagram.utf8_lossy()  // No word can hold the character that replaces a bad byte.
  words = text.words().list()
  match words {
    ["plan", station, round, ..] => :plan(
      parse_name(station),
      parse_number(round, :round),
      Lifters.of(parse_lifters(words[3..], :plan_usage)) else fail :lifter_count,
    )
    ["plan", ..] => fail :plan_usage
    ["load", station, round, edition, turn] => :load(
      parse_name(station),
      parse_number(round, :round),
      parse_number(edition, :edition),
      parse_number(turn, :turn),
    )
    ["load", ..] => fail :load_usage
    ["amend", station, round, edition, turn, ..] => :amend(
      parse_name(station),
      parse_number(round, :round),
      parse_number(edition, :edition),
      parse_number(turn, :turn),
      parse_lifters(words[5..], :amend_usage),
    )
    ["amend", ..] => fail :amend_usage
    ["back", station, round, edition, turn] => :back(
      parse_name(station),
      parse_number(round, :round),
      parse_number(edition, :edition),
      parse_number(turn, :turn),
    )
    ["back", ..] => fail :back_usage
    ["clear", station, round] => :clear(parse_name(station), parse_number(round, :round))
    ["clear", ..] => fail :clear_usage
    ["show", station] => :show(parse_name(station))
    ["show", ..] => fail :show_usage
    ["stock"] => :stock
    ["stock", ..] => fail :stock_usage
    else => none
  }
}

fn parse_name(word: Str) -> Name fails Malformed { Name.of(word) else fail :name }

fn parse_number(word: Str, fault: Malformed) -> u32 fails Malformed {
  u32.of(word.to_u64() else fail fault) else fail fault
}

fn parse_lifters(words: [Str], usage: Malformed) -> List<Lifter> fails Malformed {
  var lifters = List<Lifter>()
  for word in words {
    (name, some(digits)) = word.cut('=') else fail usage
    if lifters.any(lifter => lifter.name == name) { fail :repeated_lifter }
    target = Weight.of(Amount.read(digits) else fail :weight) else fail :weight
    lifters.push(Lifter { name: parse_name(name), target })
  }

  lifters
}
