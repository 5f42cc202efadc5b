// The terms that the requests' claims are written in. They're kept apart from the code that they
// check, even where they look like it.
part of floor

spec fn Floor.station_named(self, name: Name) -> Station? {
  @stations[try @stations.find_where(station => station.name == name)]
}

spec fn Floor.round_at(self, name: Name) -> Round? {
  if (try @station_named(name)).activity is :lifting(round) { round } else { none }
}

// The round that a station was cleared after, if that was less than two minutes ago.
spec fn Floor.just_cleared(self, name: Name, now: Moment) -> RoundNumber? {
  :cleared(last, at) = (try @station_named(name)).activity else return none
  if now - at < 2m { last } else { none }
}

spec fn Station.is_new_round(self, number: RoundNumber, now: Moment) -> Bool {
  match @activity {
    :idle => true
    :lifting(round) => number > round.number
    :cleared(last, at) => number > last or now - at >= 2m
  }
}

// A station that has only sent `plan` may always go on. Any other has to load its last turn first.
spec fn Station.may_leave_its_round(self) -> Bool {
  :lifting(round) = @activity else return true
  not round.is_short()
    and ((round.edition == 0 and round.loaded == 0) or round.loaded == round.turns.size)
}

spec fn Floor.only_changes(self, before: Floor, name: Name) -> Bool {
  @stock == before.stock
    and @stations.size == before.stations.size
    and every at, station in before.stations { station.name == name or @stations[at] == station }
}

spec fn Floor.held_by(self, name: Name, weight: Weight) -> Int {
  if @round_at(name) is some(round) { round.pairs_held(weight) } else { 0 }
}

spec fn Floor.held_by_others(self, name: Name, weight: Weight) -> Int {
  @stations.sum(station => match station.activity {
    :lifting(round) if station.name != name => round.pairs_held(weight)
    else => 0
  })
}

// Whether the gym owns enough plates for both ends of this stack, beside all that the other
// stations hold.
spec fn Floor.can_load(self, name: Name, stack: Stack) -> Bool {
  every plate in stack {
    any plates in @stock {
      plates.weight == plate
        and 2 * (stack.count(it => it == plate) + @held_by_others(name, plate)) <= plates.count
    }
  }
}

spec fn Floor.can_load_from(self, name: Name, round: Round, turn: Size) -> Bool {
  every turns in turn..=round.turns.size { @can_load(name, round.stack_after(turns)) }
}

spec fn can_amend(round: Round, turn: Int, lifters: [Lifter]) -> Bool {
  round.loaded <= turn <= round.turns.size
    and 1 <= turn + lifters.size <= 8
    and every lifter in lifters {
      lifter.target >= round.bar
        and every kept in round.turns[..turn] { round.lifters[kept.lifter].name != lifter.name }
    }
}
