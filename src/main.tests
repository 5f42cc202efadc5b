// These tests run the real main on a simulated network, disk and clock.
import server/scenarios { checkpoint, send_sigterm, udp_connect_to, write_bytes }

with scenarios

const small_gym = `
  {
    "plates": [{"weight": 20, "count": 4}, {"weight": 10, "count": 3}, {"weight": 2.5, "count": 2}],
    "stations": [{"name": "a", "bar": 20}, {"name": "b", "bar": 20}, {"name": "c", "bar": 15}]
  }
  `

fn with_server(scenario: fn()) {
  scenarios.run(
    main,
    settings: ["--listen", "127.0.0.1:8090", "--gym", "gym.json"],
    files: [("gym.json", small_gym)],
    scenario,
  )
}

// Returns the lines of the reply, and no lines if there wasn't one.
fn send(request: Str, display: Str = "display") -> List<Text> {
  udp_connect_to(display, 8090)
  write_bytes(display, request, 5s).bytes().utf8_lossy().lines().map(line => Text(line))
}

test "the stock is listed" {
  with_server(() => {
    expect send("stock\n")
      == ["inventory", "plate 20 owned=4", "plate 10 owned=3", "plate 2.5 owned=2"]
  })
}

test "a bad request is told why, and a datagram that isn't a request gets no reply" {
  with_server(() => {
    expect send("stock all") == ["malformed expected: stock"]
    expect send("malformed expected: stock").is_empty()
    expect send("GET / HTTP/1.1").is_empty()
    expect send("stock".pad_end(1025)).is_empty()
    expect not send("stock".pad_end(1024)).is_empty()
  })
}

test "only senders on a local network are answered" {
  for text in ["127.0.0.1", "192.168.1.9", "10.0.0.2", "::1", "fe80::1", "::ffff:172.16.0.1"] {
    expect addr.Addr.read(text) is some(address) and is_local(address)
  }

  for text in ["8.8.8.8", "2606:4700::1", "224.0.0.1", "255.255.255.255", "0.0.0.0"] {
    expect addr.Addr.read(text) is some(address) and not is_local(address)
  }
}

test "the server stops promptly when it's told to" {
  with_server(() => {
    since = checkpoint()
    send_sigterm()
    expect since.exit_codes() == [0] and checkpoint().at - since.at < 1000
  })
}
