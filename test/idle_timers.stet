// Checks that TCP isn't timing any of the built server's quiet connections, whatever they last
// asked. Such a timer would drop a machine that's asleep. slow/sleep.py really waits for that.
import io
import net
import tasks
import ./support/catalogs { small_catalog }
import ./support/client { ask, connect }
import ./support/script
import ./support/server

// What each connection sends, a request at a time.
const conversations: List<Text> = [
  "",
  "catalog",
  "open van 60",
  "open van 60, result volts fail",
  "open van 60, result volts fail, discard volts",
  "open van 60, tried pump",
  "open van 60, priors van",
  "open van 60, reslut",
  "open van 60, confirm pump, open van 60",
  "open van 60, abandon, open van 60",
]

// The kind of timer that each of the server's connections has, which is 00 for none.
fn timers(port: net.Port) -> List<Text> {
  sockets = io.read_text("/proc/net/tcp")
  sockets.lines().filter_map(line => match line.words().list() {
    [_, local, _, "01", _, timer, ..] if local.cut(':').1?.parse_digits(16) == port.number() =>
      copy timer.cut(':').0
    else => none
  })
}

fn main() {
  if not io.exists("/proc/net/tcp") { return script.skip("only Linux lists its sockets' timers") }

  port = server.first_port()
  server.save_catalog(small_catalog)
  child = server.start(port)

  clients = conversations.map(_ => connect())
  for i, conversation in conversations {
    for line in conversation.split(',') {
      if not line.is_empty() { _ = ask(clients[i], line) }
    }
  }

  _ = tasks.sleep(2s)  // until every reply has been acknowledged
  if timers(port) != List<Text>.filled(clients.size, "00") {
    panic("TCP is timing a quiet connection")
  }

  server.stop(child)
}
