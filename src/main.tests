// These tests run the real main on a simulated network, disk and clock.
import random
import server/scenarios { checkpoint, power_loss, send_sigterm, set_disk_fault, start, wait }
import ./classes { Tally, crowded_class, kilogram_class, pound_class }
import ./displays { expect_refused, refusal, restart_after_power_loss, send, send_together }

with scenarios

// ## The gyms and rounds that the tests start from

const small_gym = `
  {
    "plates": [{"weight": 20, "count": 4}, {"weight": 10, "count": 3}, {"weight": 2.5, "count": 2}],
    "stations": [{"name": "a", "bar": 20}, {"name": "b", "bar": 20}, {"name": "c", "bar": 15}]
  }
  `

fn with_server(scenario: fn()) { with_gym(small_gym, scenario) }

fn with_gym(gym_file: Str, scenario: fn()) {
  scenarios.run(
    main,
    settings: ["--listen", "127.0.0.1:8090", "--gym", "gym.json"],
    files: [
      ("gym.json", gym_file),
      ("smaller.json", small_gym.replace(`"count": 4`, `"count": 3`)),
    ],
    scenario,
  )
}

// All of the gym's pairs add up to 105.
fn ask_for_everything(station: Str) -> List<Text> { send("plan {station} 1 ann=125", station) }

fn got_everything(reply: [Text]) -> Bool { reply.any(line => line.ends_with("stack=20,20,10,2.5")) }

fn got_nothing(reply: [Text]) -> Bool { reply.any(line => line.ends_with("stack=-")) }

const one_pair_each = `
  {
    "plates": [{"weight": 20, "count": 2}, {"weight": 10, "count": 2}, {"weight": 5, "count": 2}],
    "stations": [{"name": "a", "bar": 20}, {"name": "b", "bar": 20}]
  }
  `

fn has_free(weight: Int, free: Int) -> Bool {
  send("stock").has("plate {weight} owned=2 free={free}")
}

fn has_all_free() -> Bool { [20, 10, 5].all(weight => has_free(weight, 2)) }

// An expected round is written as its edition 0, and this gives the same turns at a later one.
fn at_edition(round: [Text], edition: Int) -> List<Text> {
  ["{round[0]} edition={edition}"] + round[1..]
}

const plan_of_a: List<Text> = [
  "round a 2 bar=20 start=20,10",
  "turn bo target=80 weight=80 exact remove=- add=- stack=20,10",
  "turn ann target=60 weight=60 exact remove=10 add=- stack=20",
]

const plan_of_a_with_ed: List<Text> =
  plan_of_a + ["turn ed target=80 weight=80 exact remove=- add=10 stack=20,10"]

const plan_of_b: List<Text> = [
  "round b 1 bar=20 start=-",
  "turn cy target=30 weight=30 exact remove=- add=5 stack=5",
  "turn di target=50 weight=30 SUBSTITUTE remove=- add=- stack=5",
]

const plan_of_b_with_tens: List<Text> =
  plan_of_b[..2] + ["turn di target=50 weight=50 exact remove=- add=10 stack=5,10"]

// Station b has a substitute, for lack of the 10s that only station a's first turn needs.
fn with_two_rounds(scenario: fn()) {
  with_gym(one_pair_each, () => {
    expect send("plan a 1 ann=60 bo=80")[2].ends_with(" stack=20,10")
    expect send("plan a 2 ann=60 bo=80") == plan_of_a
    expect send("plan b 1 cy=30 di=50") == plan_of_b
    scenario()
  })
}

const heavy_then_empty: List<Text> = [
  "round a 4 bar=20 start=20,10",
  "turn ann target=80 weight=80 exact remove=- add=- stack=20,10",
  "turn bo target=20 weight=20 exact remove=10,20 add=- stack=-",
]

// Station a has 20,10 on its bar for ann, and bo's turn with the empty bar is still to come.
fn with_heavy_then_empty(scenario: fn()) {
  with_gym(one_pair_each, () => {
    _ = send("plan a 3 ann=80")
    expect send("plan a 4 ann=80 bo=20") == heavy_then_empty
    expect send("load a 4 0 1") == ["loaded a 4 0 1"]
    scenario()
  })
}

// Station a has loaded its empty bar by mistake, and b has been given the 10s.
fn with_tens_gone(scenario: fn()) {
  with_heavy_then_empty(() => {
    _ = send("load a 4 0 2")
    expect send("plan b 6 cy=40")[1].ends_with(" stack=10")
    scenario()
  })
}

// ## What a display is told

test "a station is told who lifts when, and what to change for each turn" {
  with_server(() => {
    expect send("plan a 1 ann=100 bo=60 cy=107.5") == [
      "round a 1 bar=20 start=-",
      "turn bo target=60 weight=60 exact remove=- add=20 stack=20",
      "turn ann target=100 weight=100 exact remove=- add=20 stack=20,20",
      "turn cy target=107.5 weight=105 SUBSTITUTE remove=- add=2.5 stack=20,20,2.5",
    ]
    expect send("plan a 2 ann=80") == [
      "round a 2 bar=20 start=20,20,2.5",
      "turn ann target=80 weight=80 exact remove=2.5,20 add=10 stack=20,10",
    ]
  })
}

test "the stock shows which plates are free, and which stations hold the rest" {
  with_server(() => {
    _ = send("plan c 4 ann=75")
    expect send("stock\n") == [
      "inventory",
      "plate 20 owned=4 free=2",
      "plate 10 owned=3 free=1",
      "plate 2.5 owned=2 free=2",
      "busy c 4",
    ]
  })
}

test "a display that has restarted can ask what its station is doing" {
  with_server(() => {
    expect send("show a") == ["idle a"]
    plan = send("plan a 3 ann=60")
    expect send("show a") == plan
    expect_refused("show z", "z - unknown-station")
  })
}

test "a class ends with a clear, and a later one starts again at round 1" {
  with_server(() => {
    (stock, plan) = (send("stock"), send("plan a 1 ann=60"))
    for _ in 0..2 { expect send("clear a 1") == ["cleared a 1"] }
    expect_refused("plan a 1 ann=60", "a 1 stale latest=1")
    expect send("stock") == stock and send("show a") == ["idle a"]
    wait(2m)
    expect send("plan a 1 ann=60") == plan
  })
}

// ## Refusals and bad requests

test "a refusal names its request and says why" {
  with_server(() => {
    _ = send("plan a 2 ann=60")
    expect_refused("plan z 1 ann=60", "z 1 unknown-station")
    expect_refused("plan a 1 ann=60", "a 1 stale latest=2")
    expect_refused("plan a 2 ann=65", "a 2 changed")
    expect_refused("plan a 3 ann=60 bo=15", "a 3 under-bar lifter=bo bar=20")
  })
}

test "a late load's refusal can't be taken for the answer to an amend" {
  with_two_rounds(() => {
    _ = send("load a 2 0 1")
    _ = send("amend a 2 1 1 ann=20")  // This works, but its reply is lost.
    expect send("load a 2 0 1") == ["refused a 2 edition latest=1", "request load a 2 0 1"]
  })
}

// The words of any request about a round near this one. Some numbers have zeros to spare.
fn draw_request(edit rng: random.Rng, round: Int) -> List<Text> {
  commands = [("show", 0), ("clear", 1), ("plan", 1), ("load", 3), ("amend", 3), ("back", 3)]
  (command, numbers) = commands[if rng.below(8) == 0 { rng.below(2) } else { 2 + rng.below(4) }]
  var words: List<Text> = [command, if rng.below(8) == 0 { "z" } else { "a" }]
  for number in [round + rng.below(5) / 4, rng.below(4), rng.below(4)][..numbers] {
    words.push(number.zero_pad(1 + rng.below(2)))
  }

  if command is "plan" | "amend" {
    for name in ["ann", "Zoë"][..1 + rng.below(2)] {
      words.push("{name}={["10.0", "20", "60.00", "080"][rng.below(4)]}")
    }
  }

  words
}

test "every refusal ends with its request's own words, and no other reply does" {
  var rng = random.new(1), reasons = Set<Text>()
  blanks = [" ", "  ", "\t", "\r\n"]
  with_gym(one_pair_each, () => {
    for step in 0..2000 {
      words = draw_request(edit rng, step / 50)
      reply = send(words.map(word => blanks[rng.below(4)] + word).join("") + blanks[rng.below(4)])
      if reply[0].words().list()[..] is ["refused", _, _, reason, ..] {
        expect reply[1..] == ["request {words.join(" ")}"]
        _ = reasons.add(reason)
      } else {
        expect reply.all(line => not line.starts_with("request"))
      }
    }
  })

  expect reasons.keys().sorted().join(" ")
    == "already-lifted behind changed edition no-plan stale turns under-bar unfinished "
      + "unknown-station"
}

test "a bad request is told why, and a datagram that isn't a request gets no reply" {
  with_server(() => {
    expect send("stock all") == ["malformed expected: stock"]
    expect send("malformed expected: stock").is_empty()
    expect send("GET / HTTP/1.1").is_empty()
    expect send("stock".pad_end(1025)).is_empty()
    expect not send("stock".pad_end(1024)).is_empty()
  })
}

test "only senders on a local network are answered" {
  for text in ["127.0.0.1", "192.168.1.9", "10.0.0.2", "::1", "fe80::1", "::ffff:172.16.0.1"] {
    expect addr.Addr.read(text) is some(address) and is_local(address)
  }

  for text in ["8.8.8.8", "2606:4700::1", "224.0.0.1", "255.255.255.255", "0.0.0.0"] {
    expect addr.Addr.read(text) is some(address) and not is_local(address)
  }
}

// ## Which plates a station holds

test "a load frees plates, changes no plan, and isn't undone by a late request or a restart" {
  with_two_rounds(() => {
    expect send("load a 2 0 0") == ["loaded a 2 0 0"] and send("show a") == plan_of_a
    expect send("load a 2 0 1") == ["loaded a 2 0 1"] and has_free(10, 0)
    expect send("load a 2 0 2") == ["loaded a 2 0 2"] and has_free(10, 2) and has_free(20, 0)
    expect send("show b") == plan_of_b

    restart_after_power_loss()
    expect send("load a 2 0 1") == ["loaded a 2 0 1"]
    expect send("plan a 2 ann=60 bo=80") == plan_of_a
    expect send("show a") == plan_of_a + ["loaded a 2 0 2"] and has_free(10, 2)
  })
}

test "a back is short while another station holds the plates that the mistaken load freed" {
  with_two_rounds(() => {
    _ = send("load a 2 0 2")
    expect send("amend b 1 1 1 di=50") == at_edition(plan_of_b_with_tens, 1)
    expect send("back a 2 1 1") == ["short a 2 1 plate=10"]
    expect send("show a") == at_edition(plan_of_a, 1) + ["loaded a 2 1 2", "short a 2 1 plate=10"]
    expect send("show b") == at_edition(plan_of_b_with_tens, 1) + ["loaded b 1 1 1"]

    _ = send("amend b 1 2 1")
    expect send("back a 2 2 1") == at_edition(plan_of_a, 2) and has_free(10, 0)
  })
}

test "a back that finds its 10s gone still keeps the 20s that are on the bar" {
  with_tens_gone(() => {
    reply = send("back a 4 1 1")
    expect send("plan b 7 di=60")[1].ends_with(" SUBSTITUTE remove=- add=5 stack=10,5")
    expect reply == ["short a 4 1 plate=10"]
  })
}

// ## The next round starts from the stack on the bar

test "a plan that's sent too soon doesn't start from a stack that isn't on the bar" {
  with_heavy_then_empty(() => {
    expect_refused("plan a 5 ann=30", "a 5 unfinished")
    expect send("show a") == heavy_then_empty + ["loaded a 4 0 1"]
    expect has_free(20, 0) and has_free(10, 0)

    _ = send("load a 4 0 2")
    expect send("plan a 5 ann=30")
      == ["round a 5 bar=20 start=-", "turn ann target=30 weight=30 exact remove=- add=5 stack=5"]
  })
}

test "after a late copy of an unfinished plan, a display can still get the round that it wants" {
  with_heavy_then_empty(() => {
    expect_refused("plan a 5 ann=60", "a 5 unfinished")
    _ = send("load a 4 0 2")
    _ = send("plan a 5 ann=60")  // This is the late copy.
    expect_refused("plan a 5 ann=30", "a 5 changed")
    expect send("amend a 5 1 0 ann=30")[1].ends_with(" remove=- add=5 stack=5")
  })
}

// ## A late copy changes nothing

test "a late copy of a resent clear doesn't give the next class's plates away" {
  with_server(() => {
    _ = send("clear a 5")  // The replies are lost for nearly two minutes.
    wait(119s)
    expect send("clear a 5") == ["cleared a 5"]
    wait(2s)
    next_class = ask_for_everything("a")
    _ = send("clear a 5")  // This copy was sent before the one that was answered.
    rival = ask_for_everything("b")
    expect not (got_everything(next_class) and got_everything(rival))
  })
}

test "a power failure doesn't let a late plan take plates for a station that was cleared" {
  with_server(() => {
    _ = ask_for_everything("a")
    expect send("clear a 1") == ["cleared a 1"]
    restart_after_power_loss()
    expect ask_for_everything("a") == refusal("plan a 1 ann=125", "a 1 stale latest=1")
    expect got_everything(ask_for_everything("b"))
  })
}

test "a late copy of a back to the furthest turn doesn't take back the next" {
  with_heavy_then_empty(() => {
    expect send("back a 4 1 1") == at_edition(heavy_then_empty, 1)
    expect send("load a 4 1 2") == ["loaded a 4 1 2"]
    expect send("back a 4 1 1") == at_edition(heavy_then_empty, 1)
    expect send("show a") == at_edition(heavy_then_empty, 1) + ["loaded a 4 1 2"]
  })
}

test "after a refused back, an amend of a higher edition makes its late copies harmless" {
  with_two_rounds(() => {
    _ = send("load a 2 0 1")
    expect_refused("back a 2 1 3", "a 2 turns")
    expect send("amend a 2 2 2 ed=80") == at_edition(plan_of_a_with_ed, 2)
    expect_refused("back a 2 1 3", "a 2 edition latest=2")
  })
}

// ## Of two requests that race, only one gets the plates or the turn

test "when stations ask for the same plates at once, only one gets them" {
  with_server(() => {
    asked = ["plan a 1 ann=125", "plan b 1 ann=125", "plan c 1 ann=125"]
    plans = simulate(only: [], () => send_together(asked))
    expect plans.count(plan => got_everything(plan)) == 1
    expect plans.count(plan => got_nothing(plan)) == 2
  })
}

test "when two amends ask for the same freed plates at once, only one gets them" {
  with_two_rounds(() => {
    _ = send("load a 2 0 2")
    replies =
      simulate(only: [], () => send_together(["amend a 2 1 2 ed=80", "amend b 1 1 1 di=50"]))
    expect replies.count(reply => reply.last()?.contains(" exact ") == true) == 1
    expect replies.count(reply => reply.last()?.contains(" SUBSTITUTE ") == true) == 1
  })
}

test "when a back and an amend ask for the same freed plates at once, only one gets them" {
  with_two_rounds(() => {
    _ = send("load a 2 0 2")
    replies = simulate(only: [], () => send_together(["back a 2 1 1", "amend b 1 1 1 di=50"]))
    if replies[1] == at_edition(plan_of_b_with_tens, 1) {
      expect replies[0] == ["short a 2 1 plate=10"]
    } else {
      expect replies[0] == at_edition(plan_of_a, 1) and replies[1] == at_edition(plan_of_b, 1)
    }
  })
}

test "when a short back and a plan ask for the same plates at once, only one gets them" {
  with_tens_gone(() => {
    replies = simulate(only: [], () => send_together(["back a 4 1 1", "plan b 7 di=60"]))
    is_taken = replies[1][1].ends_with(" stack=20")
    expect replies[0] == ["short a 4 1 plate={if is_taken { 20 } else { 10 }}"]
    _ = send("clear b 7")
    expect has_free(20, if is_taken { 2 } else { 0 }) and has_free(10, 2)
  })
}

test "a load and an amend that race can't both work if they disagree about a turn" {
  with_two_rounds(() => {
    replies = simulate(only: [], () => send_together(["load a 2 0 2", "amend a 2 1 1 ann=40"]))
    if replies[0] == ["loaded a 2 0 2"] {
      expect replies[1] == refusal("amend a 2 1 1 ann=40", "a 2 behind loaded=2")
      expect send("show a") == plan_of_a + replies[0]
    } else {
      expect replies[0] == refusal("load a 2 0 2", "a 2 edition latest=1")
      expect send("show a") == replies[1] + ["loaded a 2 1 1"]
    }
  })
}

// ## What was answered survives any failure

test "a power failure doesn't lose a plan, or what's on the bar" {
  with_server(() => {
    plan = ask_for_everything("a")
    restart_after_power_loss()
    expect got_nothing(ask_for_everything("b"))
    expect ask_for_everything("a") == plan
    expect send("plan a 2 ann=120")[1].ends_with("remove=2.5 add=- stack=20,20,10")
  })
}

// `first` is what station a was told when it asked for everything.
fn expect_one_holder(first: [Text]) {
  rival = ask_for_everything("b")

  // A second copy of the first reply may be waiting on a's own socket.
  again = send("plan a 1 ann=125", "another socket")
  if got_everything(first) { expect again == first }
  expect (got_everything(again) and got_nothing(rival))
    or (got_nothing(again) and got_everything(rival))
}

test "whatever fails, plates that a station was told to load go to nobody else" {
  with_server(() => expect_one_holder(simulate(() => ask_for_everything("a"))))
}

test "only one station gets the plates if the disk fills and the reply to retry is repeated" {
  with_server(() => {
    first =
      simulate(replay: "disk_full(write, 1), repeated(datagram, 2)", () => ask_for_everything("a"))
    expect first == ["retry a 1"]
    expect_one_holder(first)
  })
}

test "whatever fails, a plan that was shown or counted while it was being saved is kept" {
  with_server(() => {
    asked = ["plan a 1 ann=125", "plan a 1 ann=125", "show a", "stock"]
    replies = simulate(() => send_together(asked))
    restart_after_power_loss()
    if replies.any(reply => got_everything(reply) or reply.has("busy a 1")) {
      expect got_nothing(ask_for_everything("b"))
      expect replies.all(reply => not got_everything(reply) or reply == send("show a"))
    }
  })
}

test "whatever fails, a load or an amend that was answered is kept" {
  with_two_rounds(() => {
    replies = simulate(() => send_together(["load a 2 0 2", "amend b 1 1 1 di=50"]))
    restart_after_power_loss()
    (a, b) = (send("show a"), send("show b"))
    if replies[0] == ["loaded a 2 0 2"] { expect a == plan_of_a + replies[0] }
    if replies[1].size > 1 { expect b == replies[1] + ["loaded b 1 1 1"] }

    // Station b has the 10s only if station a is known to have finished with them.
    if b.has(plan_of_b_with_tens[2]) { expect a.has("loaded a 2 0 2") }
  })
}

test "whatever fails, a back that was answered is kept, and its copies take back no later load" {
  with_two_rounds(() => {
    _ = send("load a 2 0 2")
    replies = simulate(() => send_together(["back a 2 1 0", "load a 2 1 1", "back a 2 1 0"]))
    restart_after_power_loss()
    (stepped_back, shown) = (at_edition(plan_of_a, 1), send("show a"))
    if replies.any(reply => reply == stepped_back) {
      expect shown[..3] == stepped_back and has_free(10, 0)
    }

    if replies[1] == ["loaded a 2 1 1"] { expect shown == stepped_back + replies[1] }
  })
}

test "whatever fails, a short that was answered or shown is kept, and so are its plates" {
  with_tens_gone(() => {
    replies = simulate(() => send_together(["back a 4 1 1", "show a", "back a 4 1 1"]))
    restart_after_power_loss()
    if replies.any(reply => reply.has("short a 4 1 plate=10")) {
      expect send("show a").last() == "short a 4 1 plate=10" and has_free(20, 0)
    }
  })
}

// ## What can't be saved doesn't happen

test "a plan that can't be saved isn't given out, but one that was saved still is" {
  with_server(() => {
    plan = send("plan a 1 ann=60")
    set_disk_fault(:full)
    expect send("plan a 2 ann=100") == ["retry a 2"]
    expect send("plan a 1 ann=60") == plan
    set_disk_fault(:ok)
    expect send("plan a 2 ann=100")[0] == "round a 2 bar=20 start=20"
  })
}

test "a load that can't be saved frees nothing, but a repeat of one that was is still answered" {
  with_two_rounds(() => {
    _ = send("load a 2 0 1")
    set_disk_fault(:full)
    expect send("load a 2 0 2") == ["retry a 2"] and has_free(10, 0)
    expect send("load a 2 0 1") == ["loaded a 2 0 1"]
    set_disk_fault(:ok)
    expect send("load a 2 0 2") == ["loaded a 2 0 2"] and has_free(10, 2)
  })
}

test "an amend that can't be saved changes nothing, but a repeat of one that was is answered" {
  with_two_rounds(() => {
    _ = send("load a 2 0 2")
    _ = send("amend b 1 1 1 di=50")
    set_disk_fault(:full)
    expect send("amend b 1 2 1") == ["retry b 1"] and has_free(10, 0)
    expect send("amend b 1 1 1 di=50") == at_edition(plan_of_b_with_tens, 1)
    set_disk_fault(:ok)
    expect send("amend b 1 2 1")[0].ends_with(" edition=2") and has_free(10, 2)
  })
}

test "a back that can't be saved changes nothing, but a repeat of one that was is answered" {
  with_two_rounds(() => {
    _ = send("load a 2 0 2")
    stepped_back = send("back a 2 1 1")
    set_disk_fault(:full)
    expect send("back a 2 2 0") == ["retry a 2"]
    expect send("show a") == stepped_back + ["loaded a 2 1 1"]
    expect send("back a 2 1 1") == stepped_back
    set_disk_fault(:ok)
    expect send("back a 2 2 0") == at_edition(plan_of_a, 2)
  })
}

test "a shortage neither begins nor ends unless that's saved" {
  with_tens_gone(() => {
    set_disk_fault(:full)
    expect send("back a 4 1 1") == ["retry a 4"] and has_free(20, 2)
    set_disk_fault(:ok)
    expect send("back a 4 1 1") == ["short a 4 1 plate=10"]
    set_disk_fault(:full)
    expect send("load a 4 1 2") == ["retry a 4"] and has_free(20, 0)
    expect send("back a 4 1 1") == ["short a 4 1 plate=10"]
  })
}

// ## Starting and stopping

test "after a power failure, the server won't start on a full disk, but loses nothing" {
  with_server(() => {
    plan = send("plan a 1 ann=60")
    power_loss()
    set_disk_fault(:full)
    since = checkpoint()
    start([])
    expect since.exit_codes() == [1]
    set_disk_fault(:ok)
    start([])
    expect send("show a") == plan
  })
}

test "the server won't start with a gym that lacks plates that are in use" {
  with_server(() => {
    _ = ask_for_everything("a")
    send_sigterm()
    since = checkpoint()
    start(["--listen", "127.0.0.1:8090", "--gym", "smaller.json"])
    expect since.exit_codes() == [2]
  })
}

test "the server stops promptly when it's told to" {
  with_server(() => {
    since = checkpoint()
    send_sigterm()
    expect since.exit_codes() == [0] and checkpoint().at - since.at < 1000
  })
}

// The server wrote this when saved/0006 was its layout. Each station is named for the state of its
// round, and `moved_on` has ended a shortage with a load.
const old_data = embed "../test/saved_by_layout_6/"

const old_gym = `
  {
    "plates": [{"weight": 20, "count": 4}, {"weight": 10, "count": 4}, {"weight": 5, "count": 2}],
    "stations": [
      {"name": "planned", "bar": 20}, {"name": "amended", "bar": 20},
      {"name": "stepped", "bar": 20}, {"name": "short", "bar": 20},
      {"name": "moved_on", "bar": 20}, {"name": "new", "bar": 20}
    ]
  }
  `

// These are the replies that the older server gave.
fn expect_old_rounds() {
  planned: List<Text> = [
    "round planned 1 bar=20 start=-",
    "turn ed target=40 weight=40 exact remove=- add=10 stack=10",
  ]
  expect send("plan planned 1 ed=40") == planned
  expect send("show planned") == planned + ["loaded planned 1 0 1"]

  amended: List<Text> = [
    "round amended 1 bar=20 start=- edition=1",
    "turn flo target=20 weight=20 exact remove=- add=- stack=-",
    "turn gus target=40 weight=40 exact remove=- add=10 stack=10",
  ]
  expect send("amend amended 1 1 1 gus=40") == amended
  expect_refused("back amended 1 1 1", "amended 1 changed")
  expect send("show amended") == amended + ["loaded amended 1 1 2"]

  stepped: List<Text> = [
    "round stepped 1 bar=20 start=- edition=1",
    "turn hal target=20 weight=20 exact remove=- add=- stack=-",
    "turn ida target=30 weight=30 exact remove=- add=5 stack=5",
  ]
  expect send("back stepped 1 1 0") == stepped
  expect_refused("amend stepped 1 1 0 hal=20 ida=30", "stepped 1 changed")
  expect send("show stepped") == stepped + ["loaded stepped 1 1 1"]

  for station in ["short", "moved_on"] {
    expect send("back {station} 1 2 1") == ["short {station} 1 2 plate=10"]
    expect_refused("back {station} 1 2 2", "{station} 1 changed")
  }

  expect send("show short")[3..] == ["loaded short 1 2 2", "short short 1 2 plate=10"]
  expect send("show moved_on")[3..] == ["loaded moved_on 1 2 2"]
  expect_refused("plan short 2 ann=80", "short 2 unfinished")
  expect send("stock")[1..4]
    == ["plate 20 owned=4 free=2", "plate 10 owned=4 free=0", "plate 5 owned=2 free=0"]
}

test "an older server's data opens, and its rounds and repeats get the same answers" {
  paths = old_data.map(((name, _)) => "data/{name}")
  files: List<(Str, [u8])> = List.filled_by(paths.size, at => (paths[at][..], old_data[at].1[..]))
  scenarios.run(
    main,
    settings: ["--listen", "127.0.0.1:8090", "--gym", "gym.json"],
    files: files + [("gym.json", old_gym.bytes)],
    () => {
      expect_old_rounds()

      // Any change saves the whole floor again, in today's layout.
      expect send("clear new 1") == ["cleared new 1"]
      restart_after_power_loss()
      expect_old_rounds()
    },
  )
}

// ## The rules together, in long stories

test "two stations follow and amend their rounds, through late requests and a restart" {
  with_two_rounds(() => {
    for turn in 1..=2 { expect send("load a 2 0 {turn}") == ["loaded a 2 0 {turn}"] }
    for _ in 0..2 {
      expect send("amend b 1 1 1 di=50") == at_edition(plan_of_b_with_tens, 1) and has_free(10, 0)
    }

    expect send("load a 2 0 1") == ["loaded a 2 0 1"]
    expect send("plan a 2 ann=60 bo=80") == plan_of_a and has_free(10, 0)
    expect send("show a") == plan_of_a + ["loaded a 2 0 2"]

    stock = send("stock")
    for (request, why) in [
      ("load a 1 0 1", "a 1 stale latest=2"),
      ("load b 2 0 1", "b 2 no-plan"),
      ("load b 1 0 2", "b 1 edition latest=1"),
      ("plan b 1 cy=30 di=50", "b 1 edition latest=1"),
      ("amend b 1 1 1 di=40", "b 1 changed"),
      ("amend b 1 2 0 di=40", "b 1 behind loaded=1"),
      ("load b 1 1 3", "b 1 turns"),
      ("amend b 1 2 2 ed=15 di=40", "b 1 already-lifted lifter=di"),
      ("amend b 1 2 2 ed=15", "b 1 under-bar lifter=ed bar=20"),
    ] {
      expect send(request) == refusal(request, why) and send("stock") == stock
    }

    expect send("load b 1 1") == ["malformed expected: load STATION ROUND EDITION TURN"]
    expect send("stock") == stock

    restart_after_power_loss()
    expect send("show b") == at_edition(plan_of_b_with_tens, 1) + ["loaded b 1 1 1"]
    expect send("show a") == plan_of_a + ["loaded a 2 0 2"]
    expect send("amend b 1 1 1 di=50") == at_edition(plan_of_b_with_tens, 1)

    expect send("amend b 1 5 1") == at_edition(plan_of_b[..2], 5)
    expect has_free(10, 2)
    expect send("amend a 2 1 2 ed=80") == at_edition(plan_of_a_with_ed, 1)

    expect send("plan b 2 cy=20")
      == ["round b 2 bar=20 start=5", "turn cy target=20 weight=20 exact remove=5 add=- stack=-"]
    expect_refused("amend b 2 1 0", "b 2 turns")
    expect send("load b 2 0 1") == ["loaded b 2 0 1"] and has_free(5, 2)
    expect send("clear b 2") == ["cleared b 2"]
    expect_refused("load b 2 0 1", "b 2 stale latest=2")
  })
}

test "two stations step back, through late requests and a restart" {
  with_two_rounds(() => {
    expect send("clear b 2") == ["cleared b 2"]
    expect send("amend a 2 1 2 ed=80") == at_edition(plan_of_a_with_ed, 1)

    expect send("load a 2 1 3") == ["loaded a 2 1 3"]
    for _ in 0..2 {
      expect send("back a 2 2 1") == at_edition(plan_of_a_with_ed, 2)
    }

    expect send("show a") == at_edition(plan_of_a_with_ed, 2) + ["loaded a 2 2 1"]

    expect_refused("load a 2 1 3", "a 2 edition latest=2")
    expect send("load a 2 2 2") == ["loaded a 2 2 2"]
    expect send("back a 2 2 1") == at_edition(plan_of_a_with_ed, 2)
    shown = send("show a")
    expect shown == at_edition(plan_of_a_with_ed, 2) + ["loaded a 2 2 2"]

    stock = send("stock")
    for (request, why) in [
      ("back z 2 3 0", "z 2 unknown-station"),
      ("back a 1 3 0", "a 1 stale latest=2"),
      ("back a 3 3 0", "a 3 no-plan"),
      ("back a 2 1 0", "a 2 edition latest=2"),
      ("back a 2 2 0", "a 2 changed"),
      ("amend a 2 2 1 ann=60 ed=80", "a 2 changed"),
      ("back a 2 3 4", "a 2 turns"),
    ] {
      expect_refused(request, why)
      expect send("stock") == stock and send("show a") == shown
    }

    expect send("back a 2 3") == ["malformed expected: back STATION ROUND EDITION TURN"]
    expect send("stock") == stock and send("show a") == shown

    expect send("back a 2 5 0") == at_edition(plan_of_a_with_ed, 5)
    restart_after_power_loss()
    expect send("show a") == at_edition(plan_of_a_with_ed, 5)
      and send("back a 2 5 0") == at_edition(plan_of_a_with_ed, 5)

    expect send("amend a 2 6 0 bo=60") == [
      "round a 2 bar=20 start=20,10 edition=6",
      "turn bo target=60 weight=60 exact remove=10 add=- stack=20",
    ]
    expect_refused("back a 2 6 0", "a 2 changed")

    fives_then_empty: List<Text> = [
      "round b 3 bar=20 start=-",
      "turn cy target=30 weight=30 exact remove=- add=5 stack=5",
      "turn di target=20 weight=20 exact remove=5 add=- stack=-",
    ]
    expect send("plan b 3 cy=30") == fives_then_empty[..2]
    expect send("amend b 3 1 1 di=20") == at_edition(fives_then_empty, 1)
    expect send("load b 3 1 2") == ["loaded b 3 1 2"] and has_free(5, 2)
    expect send("back b 3 2 1") == at_edition(fives_then_empty, 2)
    expect has_free(5, 0)
  })
}

test "two stations recover from slips, through late requests and a restart" {
  with_two_rounds(() => {
    // This is where "two stations step back" leaves them.
    for request in [
      "clear b 2",
      "amend a 2 6 0 bo=60",
      "plan b 3 cy=30",
      "amend b 3 1 1 di=20",
      "back b 3 2 1",
    ] {
      expect not send(request)[0].starts_with("refused")
    }

    shown_b = send("show b")
    expect send("plan b 4 cy=20") == ["refused b 4 unfinished", "request plan b 4 cy=20"]
    expect send("show b") == shown_b and has_free(5, 0)
    expect_refused("plan a 3 ann=10", "a 3 unfinished")
    expect send("load b 3 2 2") == ["loaded b 3 2 2"]
    for number in [4, 5] {
      expect send("plan b {number} cy=20") == [
        "round b {number} bar=20 start=-",
        "turn cy target=20 weight=20 exact remove=- add=- stack=-",
      ]
    }

    expect send("load a 2 6 1") == ["loaded a 2 6 1"]
    expect send("plan a 3 ann=80")[1].ends_with(" stack=20,10")
    expect send("plan a 4 ann=80 bo=20") == heavy_then_empty
    expect send("load a 4 0 2") == ["loaded a 4 0 2"]
    expect send("plan b 6 cy=40")[1].ends_with(" stack=10")
    short: List<Text> = ["short a 4 1 plate=10"]
    expect send("back a 4 1 1") == short
    expect has_free(20, 0) and has_free(10, 0) and has_free(5, 2)
    expect send("plan b 7 di=60") == [
      "round b 7 bar=20 start=10",
      "turn di target=60 weight=50 SUBSTITUTE remove=- add=5 stack=10,5",
    ]

    restart_after_power_loss()
    shown = at_edition(heavy_then_empty, 1) + ["loaded a 4 1 2"]
    expect send("show a") == shown + short
    expect_refused("plan a 5 ann=30", "a 5 unfinished")
    expect_refused("load a 4 0 2", "a 4 edition latest=1")
    expect send("load a 4 1 1") == ["loaded a 4 1 1"]
    expect send("back a 4 1 1") == short
    expect_refused("back a 4 1 0", "a 4 changed")
    expect_refused("amend a 4 2 1 bo=20", "a 4 behind loaded=2")
    expect send("show a") == shown + short and has_free(20, 0)

    expect send("load a 4 1 2") == ["loaded a 4 1 2"]
    expect has_free(20, 2) and send("show a") == shown
    expect send("clear b 7") == ["cleared b 7"]
    expect send("back a 4 1 1") == short and has_all_free()
    expect send("back a 4 2 1") == at_edition(heavy_then_empty, 2)
      and has_free(20, 0)
      and has_free(10, 0)

    expect send("back a 4 3 1") == at_edition(heavy_then_empty, 3)
    expect send("load a 4 3 2") == ["loaded a 4 3 2"]
    expect send("back a 4 3 1") == at_edition(heavy_then_empty, 3)
    expect send("show a").last() == "loaded a 4 3 2"

    expect_refused("back a 4 4 3", "a 4 turns")
    expect send("back a 4 4 0") == at_edition(heavy_then_empty, 4)
    expect_refused("plan a 5 ann=30", "a 5 unfinished")
    expect send("back a 4 5 2") == at_edition(heavy_then_empty, 5)
    expect send("show a").last() == "loaded a 4 5 2" and has_all_free()

    expect send("amend  a  4  6  2  cy=10.0\n")
      == ["refused a 4 under-bar lifter=cy bar=20", "request amend a 4 6 2 cy=10.0"]
    expect send("show z") == ["refused z - unknown-station", "request show z"]

    expect send("plan a 5 ann=30 bo=40")[0] == "round a 5 bar=20 start=-"
    expect send("load a 5 0 1") == ["loaded a 5 0 1"]
    expect send("clear a 5") == ["cleared a 5"]
  })
}

test "a station is left short twice, amends, and clears a round that it hasn't reached" {
  with_gym(one_pair_each, () => {
    expect send("clear a 5") == ["cleared a 5"] and send("clear b 7") == ["cleared b 7"]
    for bo in ["60", "60.0"] {
      expect send("plan a 6 bo={bo} ann=60 cy=70") == [
        "round a 6 bar=20 start=-",
        "turn bo target=60 weight=60 exact remove=- add=20 stack=20",
        "turn ann target=60 weight=60 exact remove=- add=- stack=20",
        "turn cy target=70 weight=70 exact remove=- add=5 stack=20,5",
      ]
    }

    expect_refused("plan a 6 ann=60 bo=60 cy=70", "a 6 changed")

    nine = List.filled_by(9, at => "lifter{at}=60").join(" ")
    expect send("plan a 7 {nine}") == ["malformed a round has 1 to 8 lifters"]
    expect_refused("amend a 6 1 0 {nine}", "a 6 turns")
    expect send("amend a 6 1 0 di=60 di=70") == ["malformed each lifter needs a different name"]

    expect send("load a 6 0 0") == ["loaded a 6 0 0"]
    stripping: List<Text> = [
      "round a 7 bar=20 start=20,5",
      "turn ann target=20 weight=20 exact remove=5,20 add=- stack=-",
    ]
    expect send("plan a 7 ann=20") == stripping
    expect send("load a 7 0 1") == ["loaded a 7 0 1"]
    expect send("plan b 8 cy=90")[1].ends_with(" stack=20,10,5")
    expect send("back a 7 1 0") == ["short a 7 1 plate=20"]

    expect send("amend b 8 1 0 cy=30")[1].ends_with(" stack=5")
    expect send("back a 7 1 0") == ["short a 7 1 plate=20"] and has_free(20, 2)
    expect send("back a 7 2 0") == ["short a 7 2 plate=5"] and has_free(20, 0)

    restart_after_power_loss()
    expect send("show a") == at_edition(stripping, 2) + ["loaded a 7 2 1", "short a 7 2 plate=5"]
    expect send("amend a 7 3 1 bo=40")
      == at_edition(stripping, 3) + ["turn bo target=40 weight=40 exact remove=- add=10 stack=10"]
    expect has_free(20, 2) and send("show a").last() == "loaded a 7 3 1"
    expect_refused("back a 7 2 0", "a 7 edition latest=3")

    expect send("clear a 9") == ["cleared a 9"]
    expect_refused("plan a 8 ann=30", "a 8 stale latest=9")
    expect_refused("back a 7 4 0", "a 7 stale latest=9")
    expect send("stock") == [
      "inventory",
      "plate 20 owned=2 free=2",
      "plate 10 owned=2 free=2",
      "plate 5 owned=2 free=0",
      "busy b 8",
    ]
  })
}

// ## The rules together, in drawn classes

test "a class can follow every reply, despite late datagrams and power failures" {
  set_time_limit(120s)
  class = each(kilogram_class, pound_class, crowded_class)
  seed = each(1, 2, 3, 4)
  with_gym(class.gym_file(), () => {
    Tally { planned_turns, substitutes, full_bars, .. } = class.follow_round_by_round(seed)

    // The plates were scarce enough to try both outcomes often.
    expect planned_turns / 10 < substitutes < planned_turns - planned_turns / 10
    if class == crowded_class { expect full_bars > 0 }
  })
}

test "a class can load and amend its turns, despite late datagrams and power failures" {
  set_time_limit(120s)
  class = each(kilogram_class, pound_class, crowded_class)
  seed = each(1, 2)
  with_gym(class.gym_file(), () => {
    tally = class.follow_turn_by_turn(seed, sends_back: false)
    expect tally.too_soon > 0

    // Plates were freed that a substitute could use. The crowded class's substitutes are mostly for
    // full bars and odd hundredths, which more plates don't help.
    if class != crowded_class { expect tally.improved > 0 }
  })
}

test "a class can step back too, unless its plates have gone" {
  set_time_limit(120s)
  class = each(kilogram_class, pound_class, crowded_class)
  seed = each(1, 2)
  with_gym(class.gym_file(), () => {
    tally = class.follow_turn_by_turn(seed, sends_back: true)
    expect tally.stepped_back > 0 and tally.plates_gone > 0
  })
}
