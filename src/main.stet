// plates --listen HOST:PORT --gym FILE [--data DIR]
//
// A UDP server that tells a barbell class which plates to load. README.md has the protocol.
import addr
import cli
import net
import serving
import settings
import tasks
import server/config
import server/rules
import server/saved_state
import ./commands
import ./floor { Misfit }
import ./gym { Gym }
import ./requests
import ./state { database }
import ./weights

// Beyond this many, requests wait in the socket's buffer, and are dropped once that's full.
const max_requests_at_once = 128

data Options is cli.Cli {
  listen: net.Address,  // where the displays send their requests
  gym: cli.File,        // a JSON file of the gym's plates and stations
  data: cli.File?,      // the folder that the stations' rounds are saved in (data by default)
}

data Datagram { sender: net.Peer, bytes: List<u8> }

fn next_datagram(socket: net.Socket) -> tasks.Next<Datagram> {
  var bytes = List<u8>()
  match Udp.receive(socket, edit bytes, requests.max_size) {
    :ok(_, sender) => :ok(Datagram { sender, bytes })
    :refused | :timed_out => :not_yet
    :closed | :canceled | :malformed => :done
  }
}

// A reply is larger than its request, and a sender's address can be forged. So if we answered the
// internet, the server could be used to flood someone there.
fn is_local(address: addr.Addr) -> Bool { address.scope() is :loopback | :private | :link_local }

fn handle_datagram(socket: net.Socket, datagram: Datagram) {
  // A stranger's request is neither carried out nor answered.
  claim before commands.respond(_) { is_local returned true }
  claim before Udp.reply(_, _, _) { is_local returned true }

  sender = datagram.sender.endpoint() else return
  if not is_local(sender.address) { return }
  reply = commands.respond(datagram.bytes) else return

  // If the reply is lost, the display sends its request again.
  _ = Udp.reply(socket, datagram.sender, reply)
}

// Returns true if it was canceled, and false if the socket failed.
fn serve(socket: net.Socket) -> Bool {
  tasks.workers<Datagram>(
    max_tasks: max_requests_at_once,
    limits: tasks.request_limits,
    () => next_datagram(socket),
    datagram => handle_datagram(socket, datagram),
  )
  tasks.is_canceled()
}

fn listen_and_serve(address: net.Address) {
  _serving = serving.begin()
  socket = net.listen_udp(address.host, address.port)
  Console.line("listening on {address}")
  was_told_to_stop = tasks.cancel_when(() => serve(socket), () => { _ = Signal.wait_for_term() })
  if not was_told_to_stop { fail config.exit_error(1, "the socket failed") }
}

fn refit(gym: Gym) {
  database.change(rules.no_caller(), (state, _) => state.floor.refit(gym)) catch Misfit(misfit) {
    in_use: LogLine = match misfit {
      :station_in_use(name) => "what station {name} is using"
      :plates_in_use(weight) => "plates of {weights.format(weight)} that are in use"
    }

    fail config.exit_error(
      2,
      "the gym's file leaves out {in_use}. Start with the old file, and clear the stations first.",
    )
  }
}

// The exit code is 2 for a bad option or gym file, 3 if the data is in use, 4 if it's damaged, and
// 1 for any other failure.
fn main() {
  options = cli.read<Options>("plates")
  gym = settings.json_file<Gym>(options.gym.path())
  data: Path = options.data?.path() else "data"
  with saved_state.Store = database.open_in(data) {
    refit(gym)
    database.upkeep().run(() => listen_and_serve(options.listen))
  }
}
