// Carries out a request. A station hears of a plan only once its plates are saved as held.
import error
import server/rules
import ./floor { Floor, Refusal }
import ./gym { Name }
import ./replies
import ./requests
import ./rounds { RoundNumber }
import ./state { database }

// Returns the reply to a datagram, or none if it isn't a request.
pub fn respond(datagram: [u8]) -> Text? {
  request = requests.parse(datagram) catch reason { return replies.malformed(reason) }
  match try request {
    :plan(station, number, lifters) => change(datagram, station, number, (floor, now) => {
      replies.round(station, floor.plan(station, number, lifters, now))
    })
    :load(station, number, edition, turn) => change(datagram, station, number, (floor, now) => {
      floor.load(station, number, edition, turn, now)
      replies.loaded(station, number, edition, turn)
    })
    :amend(station, number, edition, turn, lifters) => {
      change(datagram, station, number, (floor, now) => {
        replies.round(station, floor.amend(station, number, edition, turn, lifters, now))
      })
    }
    :back(station, number, edition, turn) => change(datagram, station, number, (floor, now) => {
      replies.stepped_back(station, floor.step_back(station, number, edition, turn, now))
    })
    :clear(station, number) => change(datagram, station, number, (floor, now) => {
      floor.clear(station, number, now)
      replies.cleared(station, number)
    })
    :show(station) => replies.show(database.state().floor, station) catch refusal {
      replies.refused(datagram, station, none, refusal)
    }
    :stock => replies.stock(database.state().floor)
  }
}

// Returns `apply`'s reply once its edits are on disk. If it fails or panics, they're discarded.
fn change(
  datagram: [u8],
  station: Name,
  number: RoundNumber,
  apply: pure fn(edit Floor, Moment) -> Text fails Refusal uses nothing,
) -> Text {
  database.change(rules.no_caller(), (state, tx) => apply(edit state.floor, tx.now)) catch e {
    match e {
      Refusal(refusal) => replies.refused(datagram, station, number, refusal)
      error.Error(failure) => {
        // It may have been saved all the same, but sending it again is safe either way.
        Log.line("can't save a change: {failure}")
        replies.retry(station, number)
      }
    }
  }
}
