// Runs the built server on real sockets, with the largest gym and the largest rounds that it takes.
// It starts in an empty folder, with the program's path in PROGRAM and a free port in PORT.
import exec
import io
import net
import settings
import tasks

const stations = 64
const lifters = 8

// Sixteen close weights can make each target in very many ways, which is the planner's worst case.
// Weights here are in hundredths.
const plate_weights = List.filled_by(16, i => 3000 + 100 * i + 7 * i * i % 100)

fn decimal(hundredths: Int) -> Text { "{hundredths / 100}.{(hundredths % 100).zero_pad(2)}" }

// This is enough of each plate for every station to fill its bar with them.
const plenty = 65535

fn largest_gym(counts: [Int]) -> Text {
  plates = List.filled_by(
    plate_weights.size,
    i => "\{\"weight\":{decimal(plate_weights[i])},\"count\":{counts[i]}}",
  )
  bars = List.filled_by(stations, i => "\{\"name\":\"{long_name(i)}\",\"bar\":20}")
  "\{\"plates\":[{plates.join(",")}],\"stations\":[{bars.join(",")}]}"
}

fn long_name(number: Int) -> Text { "{number}".pad_start(32, 'x') }

// Two stations have full bars. The rest are light, which keeps this quick in a development build.
fn target(station: Int, round: Int, lifter: Int) -> Int {
  100 * if station < 2 { 2000 - lifter * (station + 40 * round) } else { 80 + 4 * lifter + round }
}

fn lifter_words(station: Int, round: Int) -> Text {
  List.filled_by(lifters, i => "{long_name(i)}={decimal(target(station, round, i))}").join(" ")
}

fn largest_request(station: Int, round: Int) -> Text {
  "plan {long_name(station)} {round} {lifter_words(station, round)}"
}

// Returns each weight up to 2000 that the bar can have, with at most 24 plates at each end.
fn possible_weights() -> List<Int> {
  var fewest_pairs = List.filled(200_001, 25)
  fewest_pairs[2000] = 0
  for total in 2000..fewest_pairs.size by 2 {
    for plate in plate_weights {
      if fewest_pairs.get(total - 2 * plate) is some(pairs) {
        fewest_pairs[total] = min(fewest_pairs[total], pairs + 1)
      }
    }
  }

  List.filled_by(fewest_pairs.size, total => total).filter(total => fewest_pairs[total] <= 24)
}

// Returns the weights in a field such as add=20,2.5.
fn field(line: Str, name: Str) -> List<Int> {
  rest = line.cut_text(" {name}=").1 else panic("there's no {name} in {line}")
  list = rest.cut(' ').0
  if list == "-" { return [] }
  list.split(',').map(number => {
    (whole, fraction) = number.cut('.')
    "{whole}{(fraction else "").pad_end(2, '0')}".to_int() else panic("{number} isn't a weight")
  })
}

// Follows a plan's changes, and checks that each lifter gets the nearest possible weight.
fn check_plan(plan: Str, station: Int, round: Int, possible: [Int]) {
  lines = plan.lines()
  if lines.size != 1 + lifters or plan.size > 8000 { panic("a plan has the wrong size") }
  var on_bar = field(lines[0], "start"), waiting = List.filled_by(lifters, lifter => lifter)
  for line in lines[1..] {
    at = waiting.find_where(lifter => line.starts_with("turn {long_name(lifter)} "))
      else panic("nobody is waiting for {line}")
    wanted = target(station, round, waiting.remove(at))
    for plate in field(line, "remove") {
      if on_bar.pop() != plate { panic("that isn't the outer plate in {line}") }
    }

    on_bar.extend(field(line, "add"))
    weight = 2000 + 2 * on_bar.sum()
    if on_bar != field(line, "stack") or [weight] != field(line, "weight") {
      panic("the changes don't give what's stated in {line}")
    }

    if not on_bar.all(plate => plate_weights.has(plate)) { panic("there's no such plate: {line}") }
    nearest = possible[possible.partition_point(total => total <= wanted) - 1]
    if weight != nearest { panic("{decimal(nearest)} could have been made for {line}") }
    mark = if weight == wanted { " exact " } else { " SUBSTITUTE " }
    if not line.contains(mark) { panic("the mark is wrong in {line}") }
  }
}

fn start_server(port: net.Port) -> exec.Child {
  program = Env.get("PROGRAM") else panic("PROGRAM isn't set")
  command = exec.any_program(program, ["--listen", "127.0.0.1:{port}", "--gym", "gym.json"])
  :started(server) = exec.start(command, exec.Start { output: :pipe, error: :inherit })
    else panic("the server didn't start")
  if Exec.stream(server, :output)?.next() is none { panic("the server didn't start") }
  server
}

fn ask(port: net.Port, request: Str) -> Text {
  :ok(socket) = Udp.connect("127.0.0.1", port) else panic("there's no socket")
  if Udp.write(socket, request) is not :sent { panic("couldn't send {request}") }
  var reply = List<u8>()
  outcome = tasks.limit_waits(60s, () => Udp.receive(socket, edit reply, 65_535))
  if outcome is not :ok(_, _) { panic("no reply to {request}") }
  reply.utf8_lossy()
}

// Every station asks at once.
fn plan_round(port: net.Port, round: Int) -> List<Text> {
  began = Clock.monotonic()
  plans = tasks.map_index(stations, station => ask(port, largest_request(station, round)))
  Console.line("round {round} took {Clock.monotonic() - began}")
  possible = possible_weights()
  for station, plan in plans { check_plan(plan, station, round, possible) }

  plans
}

// Every station at once replaces all of round 2's turns with round 3's targets, loads the last,
// steps back to the start, and loads the last again. Returns what `show` should give for each.
fn amend_load_and_step_back(port: net.Port) -> List<Text> {
  possible = possible_weights()
  tasks.map_index(stations, station => {
    edition = "{long_name(station)} 2 4294967293"
    plan = ask(port, "amend {edition} 0 {lifter_words(station, 3)}")
    check_plan(plan, station, 3, possible)
    _ = load_last_turn(port, edition)

    last_edition = "{long_name(station)} 2 4294967294"
    stepped_back = ask(port, "back {last_edition} 0")
    if stepped_back != plan.replace("=4294967293", "=4294967294") { panic("back changed a turn") }
    if ask(port, "show {long_name(station)}") != stepped_back { panic("a turn is still loaded") }
    stepped_back + load_last_turn(port, last_edition)
  })
}

fn load_last_turn(port: net.Port, edition: Str) -> Text {
  loaded = ask(port, "load {edition} {lifters}")
  if loaded != "loaded {edition} {lifters}\n" { panic("not loaded: {loaded}") }
  loaded
}

// How many single plates of each weight the stations hold.
fn held_counts(port: net.Port) -> List<Int> {
  stock = ask(port, "stock")
  stock.lines()[1..=plate_weights.size].map(line => plenty - field(line, "free")[0] / 100)
}

// With no plates to spare, every station at once steps back to the start, and then sends the
// longest request for the next round. Returns the replies to the backs.
fn step_back_short(port: net.Port) -> List<Text> {
  tasks.map_index(stations, station => {
    edition = "{long_name(station)} 2 4294967295"
    reply = ask(port, "back {edition} 0")
    if not reply.starts_with("short {edition} plate=") { panic("not short: {reply}") }
    if not ask(port, "show {long_name(station)}").ends_with(reply) { panic("show isn't short") }

    too_soon = "plan {long_name(station)} 3 ann="
    longest = too_soon + "60".pad_start(1024 - too_soon.size, '0')
    refusal = ask(port, longest)
    if refusal != "refused {long_name(station)} 3 unfinished\nrequest {longest}\n" {
      panic("not unfinished: {refusal}")
    }

    reply
  })
}

fn main() {
  port = settings.port("PORT") else panic("PORT isn't set")
  plentiful_gym = largest_gym(List.filled(plate_weights.size, plenty))
  io.save("gym.json", plentiful_gym)

  first_run = start_server(port)
  _ = plan_round(port, 1)
  plans = plan_round(port, 2)
  _ = exec.stop(first_run, :kill, 10s)

  second_run = start_server(port)
  if plan_round(port, 2) != plans { panic("a restart changed a plan") }
  if ask(port, "stock").count("\nbusy ") != stations { panic("a station isn't busy") }
  for station, plan in plans {
    if ask(port, "show {long_name(station)}") != plan { panic("show gave another plan") }
  }

  amended = amend_load_and_step_back(port)
  held = held_counts(port)
  _ = exec.stop(second_run, :kill, 10s)

  io.save("gym.json", largest_gym(held))
  third_run = start_server(port)
  for station, shown in amended {
    if ask(port, "show {long_name(station)}") != shown { panic("a restart undid progress") }
  }

  shorts = step_back_short(port)
  _ = exec.stop(third_run, :kill, 10s)

  io.save("gym.json", plentiful_gym)
  fourth_run = start_server(port)
  if step_back_short(port) != shorts { panic("a restart changed a short") }
  if held_counts(port) != held { panic("a repeated back took plates") }
  for station in 0..stations {
    if not ask(port, "clear {long_name(station)} 2").starts_with("cleared") { panic("not cleared") }
  }

  if ask(port, "stock").count("free={plenty}") != 16 { panic("some plates weren't freed") }
  if exec.stop(fourth_run, :term, 10s) is not :exited(0) { panic("the server didn't stop cleanly") }
}
