// The round and the action of a datagram that asks for a change.
fn change_in(datagram: Str) -> (Text, RoundNumber, Action) {
  some(:change(round, action)) = parse(datagram)?.command else panic("{datagram} isn't a change")
  (round.station, round.number, action)
}

fn at(edition: Edition, turn: TurnNumber) -> TurnId { TurnId { edition, turn } }

test "a plan names a station, a round and each lifter's target" {
  lifters: Lifters = [Lifter { name: "ann", target: 62.5 }, Lifter { name: "Zoë", target: 2000 }]
  expect change_in("plan rack-1  7 ann=62.50\tZoë=2000\r\n") == ("rack-1", 7, :plan(lifters))
}

test "a request keeps its words as they were sent, with one space between them" {
  expect parse(" plan a  07 ann=62.50\tZoë=20\r\n")?.wording == "plan a 07 ann=62.50 Zoë=20"
}

test "each fault in a plan has its own message" {
  expect parse(each("plan", "plan a", "plan a 1 ann")) fails :plan_usage
  expect parse(each("plan a=b 1 ann=60", "plan a 1 =60")) fails :name
  expect parse("plan a {each("-1", "1.5", "4294967296")} ann=60") fails :round
  expect parse("plan a 1") fails :lifter_count
  expect parse("plan a 1 a=1 b=1 c=1 d=1 e=1 f=1 g=1 h=1 i=1") fails :lifter_count
  expect parse("plan a 1 ann=60 ann=70") fails :repeated_lifter
}

test "a name that isn't UTF-8, or that could split or disguise a reply, is refused" {
  expect parse(concat(["plan a 1 Zo", [0xEB], "=60"])) fails :name
  expect parse("plan a 1 x{each("\u{85}", "\u{A0}", "\u{2028}", "\u{202E}")}y=60") fails :name
}

test "clear and show take just their own arguments" {
  expect change_in("clear a 3") == ("a", 3, :clear) and parse("show a")?.command == :show("a")
  expect parse(each("clear a", "clear a 3 4")) fails :clear_usage
  expect parse(each("show", "show a 3")) fails :show_usage
}

test "a load names a station, a round, an edition and a turn" {
  expect change_in("load a 3 4294967295 0") == ("a", 3, :load(at(4294967295, 0)))
  expect parse(each("load", "load b 1 1", "load b 1 1 1 ann=60")) fails :load_usage
  number = each("-1", "1.5", "4294967296")
  expect parse("load a {number} 0 1") fails :round
  expect parse("load a 1 {number} 1") fails :edition
  expect parse("load a 1 0 {number}") fails :turn
}

test "an amend names the same, and then any number of lifters" {
  expect change_in("amend a 3 2 1") == ("a", 3, :amend(at(2, 1), []))
  bo = Lifter { name: "bo", target: 60 }
  expect change_in("amend a 3 2 1 bo=60") == ("a", 3, :amend(at(2, 1), [bo]))
  expect parse("amend a 3 2 1 a=1 b=1 c=1 d=1 e=1 f=1 g=1 h=1 i=1") succeeds
  expect parse(each("amend", "amend a 3 2", "amend a 3 2 1 bo")) fails :amend_usage
  expect parse("amend a 3 -2 1") fails :edition
  expect parse("amend a 3 2 bo=60") fails :turn
  expect parse("amend a 3 2 1 bo=60 bo=70") fails :repeated_lifter
}

test "a back's values are read as a load's are" {
  expect change_in("back a 3 4294967295 0") == ("a", 3, :back(at(4294967295, 0)))
  expect parse(each("back", "back a 2 3", "back a 2 3 1 ann=60")) fails :back_usage
  expect parse("back a=b 2 3 1") fails :name
  number = each("-1", "1.5", "4294967296")
  expect parse("back a {number} 1 1") fails :round
  expect parse("back a 1 {number} 1") fails :edition
  expect parse("back a 1 1 {number}") fails :turn
}

test "a weight is never rounded or guessed" {
  weight = each("", "0", "-60", "60.001", "2000.01", "60kg", "60,5", "9999999999999999999999")
  expect parse("plan a 1 ann={weight}") fails :weight
}

test "no datagram makes the parser panic" (tail: List<u8>) {
  _ = parse(concat([
    each("", "plan ", "plan a 1 ann=", "load a 1 ", "amend a 1 1 ", "back a 1 "),
    tail,
  ])) catch _ {}
}
