// The requests that start or end a round, which are `plan` and `clear`.
part of floor

// A display resends a clear until a reply reaches it, and its last copy then has to reach us. Those
// two trips are assumed to take less than this. So a station remembers its last round for this long
// after each clear that it answers, and then the next class can count from the start.
const max_round_trip = 2m

// The highest round number that a late datagram from this station could have.
fn Station.latest_round(self, now: Moment) -> RoundNumber? {
  match @activity {
    :idle => none
    :lifting(round) => round.number
    :cleared(number, at) => if now - at < max_round_trip { number } else { none }
  }
}

// Moves a station on to a round, which tells us that it has finished the one before. If it's on
// that round already, it gets the same plan again, even if more plates have become free.
pub fn Floor.plan(
  edit self,
  name: Name,
  number: RoundNumber,
  lifters: Lifters,
  now: Moment,
) -> Round fails Refusal {
  // Every request gets a plan or a refusal, so the checks on the planner never fail. The only
  // recursion has a level for each kind of plate.
  claim never panics except ["deep recursion"]
  claim terminates

  claim if fails { self == old self }
  claim @only_changes(old self, name)

  // The round that's returned is the one that was asked for, and the station holds its plates.
  claim if succeeds {
    result.number == number and result.lifters == lifters and @round_at(name) == result
  }

  // A repeat gets the same plan unless it's been amended, an earlier round is refused, and a later
  // one starts from the bar as the last turn left it.
  claim if (old self).round_at(name) is some(current) {
    if number == current.number and current.edition == 0 and lifters == current.lifters {
      succeeds and result == current and self == old self
    } else if number <= current.number {
      fails
    } else {
      fails or result.start == current.stack_after(current.turns.size)
    }
  }

  // A new round is edition 0, and has nothing loaded, so it holds the plates that it starts with.
  claim if succeeds and (old self).round_at(name)?.number != number {
    result.edition == 0 and result.loaded == 0 and not result.is_short()
  }

  // An idle or cleared station starts from an empty bar.
  claim if succeeds and (old self).round_at(name) is none { result.start.is_empty() }

  // For two minutes after a clear, that round and the earlier ones are refused.
  claim if (old self).just_cleared(name, now) is some(last) and number <= last {
    fails :stale(latest) and latest == last
  }

  // A new round is refused only after an unfinished one or for a target under the bar, and never
  // for lack of plates.
  claim if (old self).station_named(name) is some(asking) and asking.is_new_round(number, now) {
    if asking.may_leave_its_round() {
      succeeds == lifters.all(lifter => lifter.target >= asking.bar)
        and (fails or result.bar == asking.bar)
    } else {
      fails :unfinished
    }
  }

  // In a new round, no stack that could have been loaded comes nearer to a lifter's target without
  // going over it. So a lifter gets the target itself whenever that can be made.
  claim if succeeds and (old self).round_at(name)?.number != number {
    every turn in result.turns {
      every stack: Stack {
        weight = stacks.loaded_weight(result.bar, stack)
        if (old self).can_load(name, stack) and weight <= lifters[turn.lifter].target {
          weight <= stacks.loaded_weight(result.bar, turn.stack)
        }
      }
    }
  }

  at = @find(name)
  station = @stations[at]
  if station.activity is :lifting(current) and current.number == number {
    if current.edition > 0 { fail :edition(current.edition) }
    if lifters != current.lifters { fail :changed }
    return current
  }

  if station.latest_round(now) is some(latest) and number <= latest { fail :stale(latest) }
  if station.activity is :lifting(current) and current.is_unfinished() { fail :unfinished }
  refuse_under_bar(lifters, station.bar)

  free = @free_for(at)
  round = Round.plan(number, station.bar, station.last_stack(), lifters, free)
  @hold(at, round, free)
  round
}

fn refuse_under_bar(lifters: [Lifter], bar: Weight) fails Refusal {
  if lifters.first_where(lifter => lifter.target < bar) is some(lifter) {
    fail :under_bar(lifter.name, bar)
  }
}

// Frees a station's plates, once its bar has been stripped after round `number`. That may be a
// round whose request is still on its way, and will then be refused.
pub fn Floor.clear(edit self, name: Name, number: RoundNumber, now: Moment) fails Refusal {
  claim never panics
  claim if fails { self == old self } else { @round_at(name) is none }
  claim @only_changes(old self, name)

  // A late clear never ends a later round, and one for the current round always works.
  claim if (old self).round_at(name) is some(current) { succeeds == (number >= current.number) }

  // For two minutes, a repeat works, and a clear for an earlier round fails.
  claim if (old self).just_cleared(name, now) is some(last) { succeeds == (number >= last) }

  // A clear for a new round works too.
  claim if (old self).station_named(name) is some(asking) and asking.is_new_round(number, now) {
    succeeds
  }

  // Each clear that works starts the two minutes, even a repeat. The station keeps its bar.
  claim if succeeds and (old self).station_named(name) is some(asking) {
    @station_named(name) == Station { ..asking, activity: :cleared(number, now) }
  }

  at = @find(name)
  station = @stations[at]
  if station.latest_round(now) is some(latest) and number < latest { fail :stale(latest) }
  @stations[at] = Station { ..station, activity: :cleared(number, now) }
}
