// Runs the built server on real sockets, with the largest gym and the largest rounds that it takes.
// It starts in an empty folder, with the program's path in PROGRAM and a free port in PORT.
import exec
import io
import net
import settings
import tasks

const stations = 64
const lifters = 8

// Sixteen close weights can make each target in very many ways, which is the planner's worst case.
// Weights here are in hundredths.
const plate_weights = List.filled_by(16, i => 3000 + 100 * i + 7 * i * i % 100)

fn decimal(hundredths: Int) -> Text { "{hundredths / 100}.{(hundredths % 100).zero_pad(2)}" }

// This is enough of each plate for every station to fill its bar with them.
const plenty = 65535
const plenty_of_each = List.filled(plate_weights.size, plenty)

fn largest_gym(counts: [Int]) -> Text {
  plates = List.filled_by(
    plate_weights.size,
    i => "\{\"weight\":{decimal(plate_weights[i])},\"count\":{counts[i]}}",
  )
  bars = List.filled_by(stations, i => "\{\"name\":\"{long_name(i)}\",\"bar\":20}")
  "\{\"plates\":[{plates.join(",")}],\"stations\":[{bars.join(",")}]}"
}

fn long_name(number: Int) -> Text { "{number}".pad_start(32, 'x') }

// Each `set` is a different list of targets. Two stations have full bars. The rest are light, which
// keeps this quick in a development build.
fn targets_for(station: Int, set: Int) -> List<Int> {
  List.filled_by(lifters, lifter => {
    100 * if station < 2 { 2000 - lifter * (station + 40 * set) } else { 80 + 4 * lifter + set }
  })
}

fn lifter_words(targets: [Int]) -> Text {
  List.filled_by(targets.size, lifter => "{long_name(lifter)}={decimal(targets[lifter])}").join(" ")
}

// Round 2 goes through three more editions, and each has to be higher than the one before. These
// are the highest that there are, so they make the longest requests and replies.
const short_edition = 4294967295
const stepped_back_edition = short_edition - 1
const amended_edition = short_edition - 2

// The station, round and edition that a request or a reply about round 2 begins with.
fn round_2_words(station: Int, edition: Int) -> Text { "{long_name(station)} 2 {edition}" }

// Returns each weight up to 2000 that the bar can have, with at most 24 plates at each end.
fn possible_weights() -> List<Int> {
  var fewest_pairs = List.filled(200_001, 25)
  fewest_pairs[2000] = 0
  for total in 2000..fewest_pairs.size by 2 {
    for plate in plate_weights {
      if fewest_pairs.get(total - 2 * plate) is some(pairs) {
        fewest_pairs[total] = min(fewest_pairs[total], pairs + 1)
      }
    }
  }

  List.filled_by(fewest_pairs.size, total => total).filter(total => fewest_pairs[total] <= 24)
}

// Returns what follows the sign in a field such as free=4.
fn field(line: Str, name: Str) -> Text {
  rest = line.cut_text(" {name}=").1 else panic("there's no {name} in {line}")
  rest.cut(' ').0
}

// Returns the weights in a field such as add=20,2.5.
fn weights(line: Str, name: Str) -> List<Int> {
  list = field(line, name)
  if list == "-" { return [] }
  list.split(',').map(number => {
    (whole, fraction) = number.cut('.')
    "{whole}{(fraction else "").pad_end(2, '0')}".to_int() else panic("{number} isn't a weight")
  })
}

// Follows a plan's changes, and checks that each lifter gets the nearest possible weight.
fn check_plan(plan: Str, targets: [Int], possible: [Int]) {
  lines = plan.lines()
  if lines.size != 1 + lifters or plan.size > 8000 { panic("a plan has the wrong size") }
  var on_bar = weights(lines[0], "start"), waiting = List.filled_by(lifters, lifter => lifter)
  for line in lines[1..] {
    at = waiting.find_where(lifter => line.starts_with("turn {long_name(lifter)} "))
      else panic("nobody is waiting for {line}")
    wanted = targets[waiting.remove(at)]
    for plate in weights(line, "remove") {
      if on_bar.pop() != plate { panic("that isn't the outer plate in {line}") }
    }

    on_bar.extend(weights(line, "add"))
    weight = 2000 + 2 * on_bar.sum()
    if on_bar != weights(line, "stack") or [weight] != weights(line, "weight") {
      panic("the changes don't give what's stated in {line}")
    }

    if not on_bar.all(plate => plate_weights.has(plate)) { panic("there's no such plate: {line}") }
    nearest = possible[possible.partition_point(total => total <= wanted) - 1]
    if weight != nearest { panic("{decimal(nearest)} could have been made for {line}") }
    mark = if weight == wanted { " exact " } else { " SUBSTITUTE " }
    if not line.contains(mark) { panic("the mark is wrong in {line}") }
  }
}

// The server keeps its data from one start to the next. `counts` has one for each weight of plate.
fn start_server(port: net.Port, counts: [Int]) -> exec.Child {
  io.save("gym.json", largest_gym(counts))
  program = Env.get("PROGRAM") else panic("PROGRAM isn't set")
  command = exec.any_program(program, ["--listen", "127.0.0.1:{port}", "--gym", "gym.json"])
  :started(server) = exec.start(command, exec.Start { output: :pipe, error: :inherit })
    else panic("the server didn't start")
  if Exec.stream(server, :output)?.next() is none { panic("the server didn't start") }
  server
}

fn ask(port: net.Port, request: Str) -> Text {
  :ok(socket) = Udp.connect("127.0.0.1", port) else panic("there's no socket")
  if Udp.write(socket, request) is not :sent { panic("couldn't send {request}") }
  var reply = List<u8>()
  outcome = tasks.limit_waits(60s, () => Udp.receive(socket, edit reply, 65_535))
  if outcome is not :ok(_, _) { panic("no reply to {request}") }
  reply.utf8_lossy()
}

fn show(port: net.Port, station: Int) -> Text { ask(port, "show {long_name(station)}") }

// Every station asks at once, for the set of targets that has the round's number.
fn plan_round(port: net.Port, round: Int) -> List<Text> {
  began = Clock.monotonic()
  plans = tasks.map_index(stations, station => {
    ask(port, "plan {long_name(station)} {round} {lifter_words(targets_for(station, round))}")
  })

  Console.line("round {round} took {Clock.monotonic() - began}")
  possible = possible_weights()
  for station, plan in plans { check_plan(plan, targets_for(station, round), possible) }

  plans
}

// Every station at once replaces all of round 2's turns with new targets, loads the last, steps
// back to the start, and loads the last again. Returns what `show` should give for each.
fn amend_load_and_step_back(port: net.Port) -> List<Text> {
  possible = possible_weights()
  tasks.map_index(stations, station => {
    targets = targets_for(station, 3)
    plan = ask(port, "amend {round_2_words(station, amended_edition)} 0 {lifter_words(targets)}")
    check_plan(plan, targets, possible)
    _ = load_last_turn(port, station, amended_edition)

    stepped_back = ask(port, "back {round_2_words(station, stepped_back_edition)} 0")
    if stepped_back != plan.replace("={amended_edition}", "={stepped_back_edition}") {
      panic("back changed a turn")
    }

    if show(port, station) != stepped_back { panic("a turn is still loaded") }
    stepped_back + load_last_turn(port, station, stepped_back_edition)
  })
}

fn load_last_turn(port: net.Port, station: Int, edition: Int) -> Text {
  values = "{round_2_words(station, edition)} {lifters}"
  loaded = ask(port, "load {values}")
  if loaded != "loaded {values}\n" { panic("not loaded: {loaded}") }
  loaded
}

// How many single plates of each weight the stations hold.
fn held_counts(port: net.Port) -> List<Int> {
  ask(port, "stock").lines()[1..=plate_weights.size].map(line => {
    plenty - (field(line, "free").to_int() else panic("there's no count in {line}"))
  })
}

// Every station at once steps back to the start and is told that it's short, and then sends the
// longest request for the next round. Returns the replies to the backs.
fn step_back_short(port: net.Port) -> List<Text> {
  tasks.map_index(stations, station => {
    values = round_2_words(station, short_edition)
    reply = ask(port, "back {values} 0")
    if not reply.starts_with("short {values} plate=") { panic("not short: {reply}") }
    if not show(port, station).ends_with(reply) { panic("show isn't short") }

    too_soon = "plan {long_name(station)} 3 ann="
    longest = too_soon + "60".pad_start(1024 - too_soon.size, '0')
    refusal = ask(port, longest)
    if refusal != "refused {long_name(station)} 3 unfinished\nrequest {longest}\n" {
      panic("not unfinished: {refusal}")
    }

    reply
  })
}

fn clear_every_station(port: net.Port) {
  for station in 0..stations {
    if not ask(port, "clear {long_name(station)} 2").starts_with("cleared") { panic("not cleared") }
  }

  if ask(port, "stock").count("free={plenty}") != 16 { panic("some plates weren't freed") }
}

// Four servers run in turn on the same data. All but the last are killed.
fn main() {
  port = settings.port("PORT") else panic("PORT isn't set")

  // The first shows that the largest rounds are planned correctly, from an empty and a loaded bar.
  first = start_server(port, plenty_of_each)
  _ = plan_round(port, 1)
  plans = plan_round(port, 2)
  _ = exec.stop(first, :kill, 10s)

  // The second shows that those plans were saved, and can be amended, loaded and stepped back.
  second = start_server(port, plenty_of_each)
  if plan_round(port, 2) != plans { panic("a restart changed a plan") }
  if ask(port, "stock").count("\nbusy ") != stations { panic("a station isn't busy") }
  for station, plan in plans {
    if show(port, station) != plan { panic("show gave another plan") }
  }

  amended = amend_load_and_step_back(port)
  held = held_counts(port)
  _ = exec.stop(second, :kill, 10s)

  // The third shows that the progress was saved. Its gym owns only the plates that are held, so
  // every back is short.
  third = start_server(port, held)
  for station, shown in amended {
    if show(port, station) != shown { panic("a restart undid progress") }
  }

  shorts = step_back_short(port)
  _ = exec.stop(third, :kill, 10s)

  // The fourth shows that the shortages were saved, since a repeated back takes nothing though
  // there's plenty again. It also shows that clearing frees every plate, and that it stops cleanly.
  fourth = start_server(port, plenty_of_each)
  if step_back_short(port) != shorts { panic("a restart changed a short") }
  if held_counts(port) != held { panic("a repeated back took plates") }
  clear_every_station(port)
  if exec.stop(fourth, :term, 10s) is not :exited(0) { panic("the server didn't stop cleanly") }
}
