// Runs the built server on real sockets, with the largest gym and the largest rounds that it takes.
// It starts in an empty folder, with the program's path in PROGRAM and a free port in PORT.
import exec
import io
import net
import settings
import tasks

const stations = 64
const lifters = 8

// Sixteen close weights can make each target in very many ways, which is the planner's worst case.
fn largest_gym() -> Text {
  plates = List.filled_by(
    16,
    i => "\{\"weight\":{30 + i}.{(7 * i * i % 100).zero_pad(2)},\"count\":65535}",
  )
  bars = List.filled_by(stations, i => "\{\"name\":\"{long_name(i)}\",\"bar\":20}")
  "\{\"plates\":[{plates.join(",")}],\"stations\":[{bars.join(",")}]}"
}

fn long_name(number: Int) -> Text { "{number}".pad_start(32, 'x') }

// Two stations have full bars. The rest are light, which keeps this quick in a development build.
fn largest_request(station: Int, round: Int) -> Text {
  targets = List.filled_by(lifters, i => {
    weight = if station < 2 { 2000 - i * (station + 40 * round) } else { 80 + 4 * i + round }
    "{long_name(i)}={weight}"
  })

  "plan {long_name(station)} {round} {targets.join(" ")}"
}

fn start_server(port: net.Port) -> exec.Child {
  program = Env.get("PROGRAM") else panic("PROGRAM isn't set")
  command = exec.any_program(program, ["--listen", "127.0.0.1:{port}", "--gym", "gym.json"])
  :started(server) = exec.start(command, exec.Start { output: :pipe, error: :inherit })
    else panic("the server didn't start")
  if Exec.stream(server, :output)?.next() is none { panic("the server didn't start") }
  server
}

fn ask(port: net.Port, request: Str) -> Text {
  :ok(socket) = Udp.connect("127.0.0.1", port) else panic("there's no socket")
  if Udp.write(socket, request) is not :sent { panic("couldn't send {request}") }
  var reply = List<u8>()
  outcome = tasks.limit_waits(60s, () => Udp.receive(socket, edit reply, 65_535))
  if outcome is not :ok(_, _) { panic("no reply to {request}") }
  reply.utf8_lossy()
}

// Every station asks at once.
fn plan_round(port: net.Port, round: Int) -> List<Text> {
  began = Clock.monotonic()
  plans = tasks.map_index(stations, station => ask(port, largest_request(station, round)))
  if not plans.all(plan => plan.count("\nturn ") == lifters) { panic("a plan is incomplete") }
  Console.line("round {round} took {Clock.monotonic() - began}")
  plans
}

fn main() {
  port = settings.port("PORT") else panic("PORT isn't set")
  io.save("gym.json", largest_gym())

  first_run = start_server(port)
  _ = plan_round(port, 1)
  plans = plan_round(port, 2)
  _ = exec.stop(first_run, :kill, 10s)

  second_run = start_server(port)
  if plan_round(port, 2) != plans { panic("a restart changed a plan") }
  if ask(port, "stock").count("\nbusy ") != stations { panic("a station isn't busy") }
  for station, plan in plans {
    if ask(port, "show {long_name(station)}") != plan { panic("show gave another plan") }
    if not ask(port, "clear {long_name(station)} 2").starts_with("cleared") { panic("not cleared") }
  }

  if ask(port, "stock").count("free=65535") != 16 { panic("some plates weren't freed") }
  if exec.stop(second_run, :term, 10s) is not :exited(0) { panic("the server didn't stop cleanly") }
}
