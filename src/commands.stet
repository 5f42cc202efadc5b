// Carries out a request.
import ./gym { Gym }
import ./replies
import ./requests

// Returns the reply to a datagram, or none if it isn't a request.
pub fn respond(gym: Gym, datagram: [u8]) -> Text? {
  request = requests.parse(datagram) catch reason { return replies.malformed(reason) }
  match try request {
    :stock => replies.stock(gym)
  }
}
