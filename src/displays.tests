// What the tests do to a server that's running in a scenario, at port 8090.
import tasks
import server/scenarios { power_loss, start, udp_connect_to, write_bytes }

// Returns the lines of the reply, and no lines if there wasn't one.
pub fn send(request: Str, display: Str = "display") -> List<Text> {
  udp_connect_to(display, 8090)
  write_bytes(display, request, 5s).bytes().utf8_lossy().lines().map(line => Text(line))
}

// Each request comes from its own socket.
pub fn send_together(requests: [Str]) -> List<List<Text>> {
  tasks.map_index(requests.size, at => send(requests[at], "display{at}"))
}

// Both lines of a refusal. `why` is what follows the word "refused".
pub fn refusal(request: Str, why: Str) -> List<Text> { ["refused {why}", "request {request}"] }

pub fn expect_refused(request: Str, why: Str) { expect send(request) == refusal(request, why) }

pub fn restart_after_power_loss() {
  power_loss()
  start([])
}
