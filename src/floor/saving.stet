// The rule for saving: which floor may be saved after another. src/state.stet applies it.
part of floor

// Whether each round that was under way still is, unless its station has been cleared after it, or
// has gone on to a later round from the bar as this one left it.
pub fn Floor.respects_rounds_of(self, before: Floor) -> Bool {
  before.stations.all(earlier => {
    :lifting(round) = earlier.activity else return true
    @stations.any(station => station.name == earlier.name and station.activity.may_follow(round))
  })
}

fn Activity.may_follow(self, round: Round) -> Bool {
  match self {
    :idle => false
    :cleared(number, _) => number >= round.number
    :lifting(next) =>
      next.continues(round) or (next.number > round.number and is_left_by(next.start, round))
  }
}

// Whether a stack is the round's last, and is also what its station has reported, if it reports. A
// short round's station reported its back's turn.
fn is_left_by(stack: Stack, round: Round) -> Bool {
  has_reported = round.loaded > 0 or round.edition > 0
  reported = if round.is_short() { round.origin.turn() } else { round.loaded }
  stack == round.stack_after(round.turns.size)
    and (not has_reported or stack == round.stack_after(reported))
}
