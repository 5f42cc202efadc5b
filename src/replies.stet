// The text of each reply.
import ./gym { Gym }
import ./requests { Malformed }
import ./weights

pub fn stock(gym: Gym) -> Text {
  var reply = "inventory\n"
  for plates in gym.plates {
    reply.add("plate {weights.format(plates.weight)} owned={plates.count}\n")
  }

  reply
}

pub fn malformed(reason: Malformed) -> Text { "malformed {reason.message}\n" }
