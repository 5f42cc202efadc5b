// Follows the server's replies with real plates, as a class would, and checks them against the
// spec. It reads only their text, and calls none of the server's code. Weights are in hundredths.

data Bar {
  weight: Int,
  left: List<Int> = [],
  right: List<Int> = [],
  claimed: Map<Int, Int> = Map(),  // the most single plates of each weight that it still needs
  round: Int? = none,
  plan: List<Text> = [],  // the reply that its round follows
  edition: Int = 0,
  loaded: Int = 0,
  short: List<Text> = [],  // its back's reply, while the round is short
}

pub type Referee { owned: Map<Int, Int>, bars: Map<Text, Bar> }

pub fn Referee.new(owned: [(Int, Int)], bars: [(Str, Int)]) -> Referee {
  Referee {
    owned: Map.of_pairs(owned),
    bars: Map.of(bars, ((name, weight)) => (Text(name), Bar { weight })),
  }
}

pub fn Referee.strip(edit self, station: Str) {
  @bars[station] = Bar { weight: @bar(station).weight }
}

// Returns how many of the lifters got a substitute.
pub fn Referee.follow(
  edit self,
  station: Str,
  round: Int,
  targets: Map<Text, Int>,
  reply: [Text],
) -> Int {
  bar = Bar { ..@bar(station), round, plan: reply, edition: 0, loaded: 0 }
  expect reply[0].starts_with("round {station} {round} ")
  expect hundredths(field(reply[0], "bar")) == bar.weight
  expect plates(field(reply[0], "start")) == bar.left
  @follow_turns(station, bar, targets)
}

// Returns how many of the lifters kept their target and got more than before.
pub fn Referee.amend(
  edit self,
  station: Str,
  edition: Int,
  turn: Int,
  targets: Map<Text, Int>,
  reply: [Text],
) -> Int {
  before = copy @bar(station)
  expect reply[0] == "{before.plan[0].cut_text(" edition=").0} edition={edition}"
  expect reply[1..turn + 1] == before.plan[1..turn + 1]
  on_bar = before.stack_at(turn)
  bar = Bar { ..before, left: on_bar, right: on_bar, plan: reply, edition, loaded: turn, short: [] }
  _ = @follow_turns(station, bar, targets)

  var improved = 0
  for line in reply[turn + 1..] {
    // These are the words with the lifter's name and target.
    earlier =
      before.plan.first_where(it => it.starts_with(line.cut_text("weight=").0)) else continue
    gain = hundredths(field(line, "weight")) - hundredths(field(earlier, "weight"))
    expect gain >= 0
    if gain > 0 { improved += 1 }
  }

  improved
}

pub fn Referee.load(edit self, station: Str, turn: Int) {
  if turn < @bar(station).loaded { return }
  var bar = Bar { ..@bar(station), claimed: Map(), loaded: turn, short: [] }
  for later in bar.loaded..bar.plan.size {
    bar.left = bar.stack_at(later)
    bar.right = bar.stack_at(later)
    bar.claim_plates()
  }

  @bars[station] = bar
}

// Returns false if some of the plates have gone, so that it had to be short.
pub fn Referee.step_back(edit self, station: Str, edition: Int, turn: Int, reply: [Text]) -> Bool {
  before = copy @bar(station)
  plan = ["{before.plan[0].cut_text(" edition=").0} edition={edition}"] + before.plan[1..]
  @bars[station] = Bar { ..before, plan, edition, loaded: 0 }
  @load(station, turn)

  for later in turn..plan.size {
    stack = before.stack_at(later)
    missing = stack.first_where(
      plate => 2 * stack.count(it => it == plate) > @free_for(station, plate)
    ) else continue
    expect reply.size == 1
      and reply[0].starts_with("short {station} {before.round else -1} {edition} ")
    expect hundredths(field(reply[0], "plate")) == missing

    var bar = Bar { ..@bar(station), loaded: before.loaded, short: reply }
    for plate, needed in copy bar.claimed {
      bar.claimed[plate] = min(needed, @free_for(station, plate) / 2 * 2)
    }

    @bars[station] = bar
    return false
  }

  expect reply == plan
  true
}

// Where a station has got to. `lifters` has each one's name and target, in lifting order.
pub data Progress {
  round: Int,
  edition: Int,
  loaded: Int,
  is_unfinished: Bool,
  lifters: List<(Text, Int)>,
}

pub fn Referee.progress(self, station: Str) -> Progress? {
  Bar { round, edition, loaded, plan, short, .. } = @bar(station)
  number = try round
  lifters = plan[1..].map(line => (Text(line.words().list()[1]), hundredths(field(line, "target"))))
  is_unfinished = not short.is_empty() or ((edition, loaded) != (0, 0) and loaded != lifters.size)
  Progress { round: number, edition, loaded, is_unfinished, lifters }
}

// Follows the turns after the one that's on the bar, and returns how many are substitutes.
fn Referee.follow_turns(edit self, station: Str, start: Bar, targets: Map<Text, Int>) -> Int {
  var bar = Bar { ..start, claimed: Map() }, waiting = copy targets, substitutes = 0
  bar.claim_plates()

  possible = @possible_weights(station)
  for line in start.plan[start.loaded + 1..] {
    [_, name, _, _, mark, ..] = line.words().list()[..] else panic("a turn has more words")
    target = waiting.swap_remove(name) else panic("{name} isn't waiting for a turn")
    bar.change(plates(field(line, "remove")), plates(field(line, "add")))
    bar.claim_plates()

    weight = bar.weight + bar.left.sum() + bar.right.sum()
    expect plates(field(line, "stack")) == bar.left
    expect hundredths(field(line, "weight")) == weight
    expect hundredths(field(line, "target")) == target
    expect weight == possible.filter(other => other <= target).max()
    expect mark == if weight == target { "exact" } else { "SUBSTITUTE" }
    if weight != target { substitutes += 1 }
  }

  expect waiting.is_empty()
  for plate, count in bar.claimed { expect count <= @free_for(station, plate) }

  @bars[station] = bar
  substitutes
}

pub fn Referee.check_show(self, station: Str, reply: [Text]) {
  bar = @bar(station)
  expect reply == match bar.round {
    none => ["idle {station}"]
    some(_) if bar.loaded == 0 => bar.plan
    some(round) => bar.plan + ["loaded {station} {round} {bar.edition} {bar.loaded}"] + bar.short
  }
}

pub fn Referee.check_stock(self, reply: [Text]) {
  expect reply[0] == "inventory"
  for at, plate in @owned.keys() {
    ["plate", weight, owned, free] = reply[1 + at].words().list()[..] else panic("not a plate")
    held = @bars.values().sum(bar => bar.claimed.get(plate) else 0)
    expect hundredths(weight) == plate
    expect owned == "owned={@owned[plate]}" and free == "free={@owned[plate] - held}"
  }

  busy = @bars.filter_map((name, bar) => bar.round.map(round => "busy {name} {round}"))
  expect reply[1 + @owned.size..] == busy
}

fn Referee.bar(self, station: Str) -> Bar { @bars.get(station) else panic("there's no {station}") }

fn Referee.free_for(self, station: Str, plate: Int) -> Int {
  var free = @owned.get(plate) else 0
  for name, bar in @bars {
    if name != station { free -= bar.claimed.get(plate) else 0 }
  }

  free
}

// An end of a bar has room for 24 plates.
fn Referee.possible_weights(self, station: Str) -> List<Int> {
  var fewest_pairs = Map.of_pairs([(@bar(station).weight, 0)])
  for plate, _ in @owned {
    for _ in 0..@free_for(station, plate) / 2 {
      for total, pairs in copy fewest_pairs {
        more = total + 2 * plate
        if pairs < 24 {
          fewest_pairs[more] = min(pairs + 1, fewest_pairs.get(more) else 24)
        }
      }
    }
  }

  fewest_pairs.keys()
}

fn Bar.stack_at(self, turn: Int) -> List<Int> {
  plates(field(@plan[turn], if turn == 0 { "start" } else { "stack" }))
}

fn Bar.change(edit self, remove: [Int], add: [Int]) {
  for plate in remove { expect @left.pop() == plate and @right.pop() == plate }

  @left.extend(add)
  @right.extend(add)
}

fn Bar.claim_plates(edit self) {
  on_bar = @left + @right
  for plate in on_bar {
    @claimed[plate] = max(@claimed.get(plate) else 0, on_bar.count(other => other == plate))
  }
}

fn field(line: Str, name: Str) -> Text {
  word =
    line.words().first_where(word => word.starts_with("{name}=")) else panic("no {name} in {line}")
  word[name.size + 1..]
}

fn plates(list: Str) -> List<Int> {
  if list == "-" { [] } else { list.split(',').map(number => hundredths(number)) }
}

fn hundredths(number: Str) -> Int {
  (whole, fraction) = number.cut('.')
  "{whole}{(fraction else "").pad_end(2, '0')}".to_int() else panic("{number} isn't a weight")
}
