// The requests about the round that a station is on, which are `load`, `amend` and `back`.
part of floor

// The round that a `load`, `amend` or `back` is about. The station has to be on it.
fn Station.current_round(self, number: RoundNumber, now: Moment) -> Round fails Refusal {
  if @activity is :lifting(round) and round.number == number { return round }
  if @latest_round(now) is some(latest) and number <= latest { fail :stale(latest) }
  fail :no_plan
}

// An amend or a back either asks for a higher edition, or repeats the request that made the current
// one. Anything else is refused.
fn is_repeat(current: Round, edition: Edition, is_same_request: Bool) -> Bool fails Refusal {
  if edition > current.edition { return false }
  if edition < current.edition { fail :edition(current.edition) }
  if not is_same_request { fail :changed }
  true
}

// Takes it that a turn's stack is on the bar, which frees the plates that only earlier turns need.
pub fn Floor.load(
  edit self,
  name: Name,
  number: RoundNumber,
  edition: Edition,
  turn: TurnNumber,
  now: Moment,
) fails Refusal {
  claim never panics
  claim if fails { self == old self }
  claim @only_changes(old self, name)

  // It works for any turn of the edition that the station is on, and for nothing else.
  claim succeeds
    == ((old self).round_at(name) is some(current)
      and number == current.number
      and edition == current.edition
      and turn <= current.turns.size)

  // Only the furthest turn changes, and naming it or a later one ends a shortage. So a repeat or an
  // earlier turn changes nothing.
  claim if succeeds and (old self).round_at(name) is some(current) {
    @round_at(name) is some(next)
      and next.is_same_plan(current)
      and next.loaded == max(current.loaded, turn)
      and next.is_short() == (current.is_short() and turn < current.loaded)
      and (turn > current.loaded or next.is_short() != current.is_short() or self == old self)
  }

  at = @find(name)
  station = @stations[at]
  current = station.current_round(number, now)
  if edition != current.edition { fail :edition(current.edition) }
  if turn > current.turns.size { fail :turns }
  @stations[at] = Station { ..station, activity: :lifting(current.with_loaded(turn)) }
}

// Takes it that a turn's stack is on the bar, and replaces the later turns with ones for `lifters`.
// A repeat gets the same plan again, even if more plates have become free.
pub fn Floor.amend(
  edit self,
  name: Name,
  number: RoundNumber,
  edition: Edition,
  turn: TurnNumber,
  lifters: [Lifter],
  now: Moment,
) -> Round fails Refusal {
  claim never panics except ["deep recursion"]
  claim terminates

  claim if fails { self == old self }
  claim @only_changes(old self, name)

  // The round that's returned is the one that was asked for, and the station holds its plates.
  claim if succeeds {
    result.number == number
      and result.edition == edition
      and result.origin == :amend(turn)
      and result.lifters[turn..] == lifters
      and @round_at(name) == result
  }

  // A repeat gets the same plan, and anything else needs a higher edition of the current round.
  // That's never refused for lack of plates.
  claim match (old self).round_at(name) {
    some(current) if number == current.number and edition == current.edition => self == old self
      and succeeds == (current.origin == :amend(turn) and lifters == current.lifters[turn..])
    some(current) if number == current.number and edition > current.edition =>
      succeeds == can_amend(current, turn, lifters)
    else => fails
  }

  // The turns up to this one stay as they were, and they include all that have been loaded.
  claim if succeeds and (old self).round_at(name) is some(current) and edition > current.edition {
    result.begins_as(current, turn)
      and result.loaded == turn
      and turn >= current.loaded
      and not result.is_short()
  }

  // In each new turn, no stack that could have been loaded comes nearer to the lifter's target.
  claim if succeeds and (old self).round_at(name)?.edition != edition {
    every planned in result.turns[turn..] {
      every stack: Stack {
        weight = stacks.loaded_weight(result.bar, stack)
        if (old self).can_load(name, stack) and weight <= result.lifters[planned.lifter].target {
          weight <= stacks.loaded_weight(result.bar, planned.stack)
        }
      }
    }
  }

  // A lifter who's listed with the same target never gets less than before.
  claim if succeeds and (old self).round_at(name) is some(current) and edition > current.edition {
    every planned in result.turns[turn..] {
      every earlier in current.turns {
        if result.lifters[planned.lifter] == current.lifters[earlier.lifter] {
          stacks.loaded_weight(result.bar, planned.stack)
            >= stacks.loaded_weight(current.bar, earlier.stack)
        }
      }
    }
  }

  at = @find(name)
  current = @stations[at].current_round(number, now)
  if is_repeat(current, edition, current.came_from_amend(turn, lifters)) { return current }
  if turn < current.loaded { fail :behind(current.loaded) }
  if turn > current.turns.size or not (1 <= Int(turn) + lifters.size <= planner.max_lifters) {
    fail :turns
  }

  if lifters.first_where(lifter => current.has_lifted(lifter.name, turn)) is some(lifter) {
    fail :already_lifted(lifter.name)
  }

  refuse_under_bar(lifters, current.bar)

  free = @free_for(at)
  round = current.amended(edition, turn, lifters, free)
  @hold(at, round, free)
  round
}

// Takes it that this turn's stack is what's really on the bar, whichever was loaded. The station
// has to hold the plates from that turn on. If some have gone since a load freed them, it holds the
// rest, and the round is left short.
pub fn Floor.step_back(
  edit self,
  name: Name,
  number: RoundNumber,
  edition: Edition,
  turn: TurnNumber,
  now: Moment,
) -> Round fails Refusal {
  claim never panics
  claim if fails { self == old self }
  claim @only_changes(old self, name)

  // The round that's returned is the one that was asked for, and the station is on it.
  claim if succeeds {
    result.number == number
      and result.edition == edition
      and result.origin is :back(named, _)
      and named == turn
      and @round_at(name) == result
  }

  // A repeat changes nothing, whatever has been loaded since. Anything else needs a higher edition
  // of the current round, and one of its turns.
  claim match (old self).round_at(name) {
    some(current) if number == current.number and edition == current.edition =>
      self == old self and succeeds == (current.origin is :back(named, _) and named == turn)
    some(current) if number == current.number and edition > current.edition =>
      succeeds == (turn <= current.turns.size)
    else => fails
  }

  // Whatever the answer, no plate that's needed from this turn on is left for the taking.
  claim if (old self).round_at(name) is some(current)
      and number == current.number
      and edition > current.edition
      and turn <= current.turns.size {
    every plates in @stock {
      every turns in turn..=current.turns.size {
        needed = current.stack_after(turns).count(plate => plate == plates.weight)
        left = plates.count / 2 - (old self).held_by_others(name, plates.weight)
        @held_by(name, plates.weight) >= min(needed, left)
      }
    }
  }

  // It takes no plate that those turns don't need.
  claim if succeeds {
    every plates in @stock {
      @held_by(name, plates.weight) <= result.pairs_needed(turn, plates.weight)
    }
  }

  // Every turn stays as it was. This one becomes the furthest loaded if there are plates for it and
  // the later ones, and otherwise the round is short.
  claim if succeeds and (old self).round_at(name) is some(current) and edition > current.edition {
    result.bar == current.bar
      and result.start == current.start
      and result.lifters == current.lifters
      and result.turns == current.turns
      and if (old self).can_load_from(name, current, turn) {
        result.loaded == turn and result.origin is :back(_, none) and not result.is_short()
      } else {
        result.loaded == current.loaded and result.is_short()
      }
  }

  at = @find(name)
  current = @stations[at].current_round(number, now)
  if is_repeat(current, edition, current.came_from_back(turn)) { return current }
  if turn > current.turns.size { fail :turns }

  free = @free_for(at)
  round = match first_missing_plate(current, turn, free) {
    none => current.stepped_back(edition, turn)
    some(plate) => current.left_short(edition, turn, plate, free)
  }

  @hold(at, round, free)
  round
}

// The plate that a back to `turn` is short of, if any. It's from the earliest turn that lacks one.
fn first_missing_plate(round: Round, turn: Size, free: [Pairs]) -> Weight? {
  claim (result is none)
    == every turns in turn..round.loaded { loadings.can_supply(free, round.stack_after(turns)) }

  for taken_back in turn..round.loaded {
    if innermost_not_free(round.stack_after(taken_back), free) is some(plate) { return plate }
  }

  none
}

// The innermost plate of a stack that there are too few of.
fn innermost_not_free(stack: Stack, free: [Pairs]) -> Weight? {
  claim (result is none) == loadings.can_supply(free, stack)

  for plate in stack {
    needed = stacks.count(stack, plate)
    if not free.any(pairs => pairs.weight == plate and needed <= pairs.count) { return plate }
  }

  none
}
