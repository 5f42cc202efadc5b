// Carries out a request. A station hears of a plan only once its plates are saved as held.
import error
import server/rules
import ./floor { Refusal }
import ./gym { Name }
import ./replies
import ./requests
import ./rounds { Lifters, RoundNumber }
import ./state { database }

// Returns the reply to a datagram, or none if it isn't a request.
pub fn respond(datagram: [u8]) -> Text? {
  request = requests.parse(datagram) catch reason { return replies.malformed(reason) }
  match try request {
    :plan(station, number, lifters) => plan(station, number, lifters)
    :stock => replies.stock(database.state().floor)
  }
}

fn plan(station: Name, number: RoundNumber, lifters: Lifters) -> Text {
  round = database.change(
    rules.no_caller(),
    (state, _) => state.floor.plan(station, number, lifters),
  ) catch e {
    match e {
      Refusal(refusal) => return replies.refused(station, number, refusal)
      error.Error(failure) => {
        // It may have been saved all the same, but sending it again is safe either way.
        Log.line("can't save a change: {failure}")
        return replies.retry(station, number)
      }
    }
  }

  replies.round(station, round)
}
