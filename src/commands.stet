// Carries out a request. A station hears of a plan only once its plates are saved as held.
import error
import server/rules
import ./floor { Floor, Refusal }
import ./replies
import ./requests { Action, Request, RoundId }
import ./state { database }

// Returns the reply to a datagram, or none if it isn't a request.
pub fn respond(datagram: [u8]) -> Text? {
  request = requests.parse(datagram) catch reason { return replies.malformed(reason) }
  Request { command, wording } = try request
  match command {
    :change(round, action) => change(round, action) catch refusal {
      replies.refused(round.station, round.number, refusal, wording)
    }
    :show(station) => replies.show(database.state().floor, station) catch refusal {
      replies.refused(station, none, refusal, wording)
    }
    :stock => replies.stock(database.state().floor)
  }
}

// Returns the action's reply once its edits are on disk. If it fails or panics, they're discarded.
fn change(round: RoundId, action: Action) -> Text fails Refusal {
  database.change(rules.no_caller(), (state, tx) => {
    apply(edit state.floor, round, action, tx.now)
  }) catch error.Error(failure) {
    // It may have been saved all the same, but sending it again is safe either way.
    Log.line("can't save a change: {failure}")
    replies.retry(round.station, round.number)
  }
}

fn apply(edit gym_floor: Floor, round: RoundId, action: Action, now: Moment) -> Text fails Refusal {
  RoundId { station, number } = round
  match action {
    :plan(lifters) => replies.round(station, gym_floor.plan(station, number, lifters, now))
    :load(at) => {
      gym_floor.load(station, number, at.edition, at.turn, now)
      replies.loaded(station, number, at.edition, at.turn)
    }
    :amend(at, lifters) =>
      replies.round(station, gym_floor.amend(station, number, at.edition, at.turn, lifters, now))
    :back(at) => {
      current = gym_floor.step_back(station, number, at.edition, at.turn, now)

      // A repeat gets the reply that the back first got, even if the round is no longer short.
      :back(_, some(plate)) = current.origin else return replies.round(station, current)
      replies.short(station, current, plate)
    }
    :clear => {
      gym_floor.clear(station, number, now)
      replies.cleared(station, number)
    }
  }
}
