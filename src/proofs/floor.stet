// Why the gym has plates for every bar, and why a late back is harmless.
part of floor

// Wherever each station has got to in its round, the gym owns enough plates for all of the bars.
pub proof fn bars_fit_the_stock(floor: Floor, progress: [Size], plates: Plates) {
  require progress.size == floor.stations.size and floor.stock.has(plates)

  claim 2 * range_list(0, progress.size)
      .sum(at => { floor.stations[at].pairs_on_bar(progress[at], plates.weight) })
    <= plates.count

  sum_le(
    range_list(0, progress.size),
    at => floor.stations[at].pairs_on_bar(progress[at], plates.weight),
    at => floor.stations[at].pairs_held(plates.weight),
  )
  prove range_list(0, progress.size).sum(at => floor.stations[at].pairs_held(plates.weight))
    == pairs_held(floor.stations, plates.weight)
}

// Nor does a bar ever have a weight of plate that the gym's file doesn't list.
pub proof fn bars_have_no_other_plates(floor: Floor, at: Size, turns_loaded: Size, weight: Weight) {
  require at < floor.stations.size and floor.stock.all(plates => plates.weight != weight)

  claim floor.stations[at].pairs_on_bar(turns_loaded, weight) == 0
}

// A station may be further on than it has said, but it's taken not to be behind.
spec fn Station.pairs_on_bar(self, turns_loaded: Size, weight: Weight) -> Int {
  :lifting(round) = @activity else return 0
  reached = min(max(turns_loaded, round.loaded), round.turns.size)
  round.stack_after(reached).count(plate => plate == weight)
}

proof fn fits_what_is_free(round: Round, free: [Pairs]) {
  require loadings.lists_each_once(free)
    and loadings.can_supply(free, round.stack_after(round.loaded))
  require every turn in round.turns[round.loaded..] { loadings.can_supply(free, turn.stack) }
  require if round.shortage is some(shortage) { shortage.free == free }

  claim every turns in round.loaded..=round.turns.size {
    loadings.can_supply(free, round.stack_after(turns))
  }

  claim every pairs in free { round.pairs_held(pairs.weight) <= pairs.count }
}

// Whatever a back for one of a round's turns was told, a copy changes nothing at any later point in
// that round. The rule for saving never lets a round's edition go down, so `later` can be any.
pub proof fn late_back_changes_nothing(
  first: Floor,
  later: Floor,
  name: Name,
  edition: Edition,
  turn: TurnNumber,
  now: Moment,
) {
  claim if first.round_at(name) is some(asked)
      and turn <= asked.turns.size
      and first.after_back(name, asked.number, edition, turn, now).round_at(name) is some(answered)
      and later.round_at(name) is some(reached)
      and reached.number == asked.number
      and reached.edition >= answered.edition {
    every late: Moment {
      later.after_back(name, asked.number, edition, turn, late) == later
    }
  }
}

spec fn Floor.after_back(
  self,
  name: Name,
  number: RoundNumber,
  edition: Edition,
  turn: TurnNumber,
  now: Moment,
) -> Floor {
  var floor = self
  _ = floor.step_back(name, number, edition, turn, now) catch _ {}
  floor
}
