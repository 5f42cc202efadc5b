// Reads a datagram as a request.
must not panic

import ./gym { Name }
import ./rounds { Edition, Lifter, Lifters, RoundNumber, TurnNumber }
import ./weights { Amount, Weight }

pub const max_size = 1024

// `wording` is the request's words as they were sent, with one space between them.
pub data Request { command: Command, wording: Text }

pub type Command = change(RoundId, Action) | show(station: Name) | stock

// What a request does to the round that it names.
pub type Action = plan(Lifters) | load(TurnId) | amend(TurnId, List<Lifter>) | back(TurnId) | clear

pub data RoundId { station: Name, number: RoundNumber }

pub data TurnId { edition: Edition, turn: TurnNumber }

// Why a datagram that begins with a command couldn't be read.
pub table Malformed | message: Str {
  plan_usage        | "expected: plan STATION ROUND NAME=WEIGHT ..."
  load_usage        | "expected: load STATION ROUND EDITION TURN"
  amend_usage       | "expected: amend STATION ROUND EDITION TURN NAME=WEIGHT ..."
  back_usage        | "expected: back STATION ROUND EDITION TURN"
  clear_usage       | "expected: clear STATION ROUND"
  show_usage        | "expected: show STATION"
  stock_usage       | "expected: stock"
  name              | "a name is 1 to 32 bytes of letters, digits, - and _"
  round             | "a round is a whole number from 0 to 4294967295"
  edition           | "an edition is a whole number from 0 to 4294967295"
  turn              | "a turn is a whole number from 0 to 4294967295"
  weight            | "a weight is from 0.01 to 2000, with at most two decimal places"
  lifter_count      | "a round has 1 to 8 lifters"
  repeated_lifter   | "each lifter needs a different name"
}

// Returns none if the datagram doesn't begin with a command. No reply begins with one, so two
// servers can't be tricked into answering each other forever.
pub fn parse(datagram: [u8]) -> Request? fails Malformed {
  text = datagram.utf8_lossy()  // No word can hold the character that replaces a bad byte.
  words = text.words().list()
  Request { command: try parse_command(words), wording: words.join(" ") }
}

fn parse_command(words: [Str]) -> Command? fails Malformed {
  match words {
    ["plan", station, round, ..] => :change(
      parse_round(station, round),
      :plan(Lifters.of(parse_lifters(words[3..], :plan_usage)) else fail :lifter_count),
    )
    ["plan", ..] => fail :plan_usage
    ["load", station, round, edition, turn] =>
      :change(parse_round(station, round), :load(parse_turn(edition, turn)))
    ["load", ..] => fail :load_usage
    ["amend", station, round, edition, turn, ..] => :change(
      parse_round(station, round),
      :amend(parse_turn(edition, turn), parse_lifters(words[5..], :amend_usage)),
    )
    ["amend", ..] => fail :amend_usage
    ["back", station, round, edition, turn] =>
      :change(parse_round(station, round), :back(parse_turn(edition, turn)))
    ["back", ..] => fail :back_usage
    ["clear", station, round] => :change(parse_round(station, round), :clear)
    ["clear", ..] => fail :clear_usage
    ["show", station] => :show(parse_name(station))
    ["show", ..] => fail :show_usage
    ["stock"] => :stock
    ["stock", ..] => fail :stock_usage
    else => none
  }
}

fn parse_round(station: Str, number: Str) -> RoundId fails Malformed {
  RoundId { station: parse_name(station), number: parse_number(number, :round) }
}

fn parse_turn(edition: Str, turn: Str) -> TurnId fails Malformed {
  TurnId { edition: parse_number(edition, :edition), turn: parse_number(turn, :turn) }
}

fn parse_name(word: Str) -> Name fails Malformed { Name.of(word) else fail :name }

fn parse_number(word: Str, fault: Malformed) -> u32 fails Malformed {
  u32.of(word.to_u64() else fail fault) else fail fault
}

fn parse_lifters(words: [Str], usage: Malformed) -> List<Lifter> fails Malformed {
  var lifters = List<Lifter>()
  for word in words {
    (name, some(digits)) = word.cut('=') else fail usage
    if lifters.any(lifter => lifter.name == name) { fail :repeated_lifter }
    target = Weight.of(Amount.read(digits) else fail :weight) else fail :weight
    lifters.push(Lifter { name: parse_name(name), target })
  }

  lifters
}
