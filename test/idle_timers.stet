// Checks that TCP isn't timing any of the built server's quiet connections, whatever they last
// asked. Such a timer would drop a machine that's asleep. slow/sleep.py really waits for that.
import exec
import io
import net
import settings
import tasks

const catalog: [u8] = embed "../src/small_catalog.json"

// What each connection sends, a request at a time.
const conversations: List<Text> = [
  "",
  "catalog",
  "open van 60",
  "open van 60, result volts fail",
  "open van 60, result volts fail, discard volts",
  "open van 60, tried pump",
  "open van 60, priors van",
  "open van 60, reslut",
  "open van 60, confirm pump, open van 60",
  "open van 60, abandon, open van 60",
]

// The kind of timer that each of the server's connections has, which is 00 for none.
fn timers(port: net.Port) -> List<Text> {
  sockets = io.read_text("/proc/net/tcp")
  sockets.lines().filter_map(line => match line.words().list() {
    [_, local, _, "01", _, timer, ..] if local.cut(':').1?.parse_digits(16) == port.number() =>
      copy timer.cut(':').0
    else => none
  })
}

fn main() {
  if not io.exists("/proc/net/tcp") {
    file = Env.get("SKIP_FILE") else panic("SKIP_FILE isn't set")
    return io.save("{file}", "only Linux lists its sockets' timers")
  }

  port = settings.port("PORT") else panic("PORT isn't set")
  program = Env.get("PROGRAM") else panic("PROGRAM isn't set")
  io.save("catalog.json", catalog)
  command = exec.any_program(program, ["--listen", "127.0.0.1:{port}", "--catalog", "catalog.json"])
  :started(server) = exec.start(command, exec.Start { output: :pipe, error: :inherit })
    else panic("the server didn't start")
  if Exec.stream(server, :output)?.next() is none { panic("the server didn't start") }

  clients = conversations.map(_ => net.connect("127.0.0.1", port))
  for i, conversation in conversations {
    for line in conversation.split(',') {
      if line.is_empty() { continue }
      clients[i].add("{line}\n".bytes)
      if clients[i].next() is none { panic("the server hung up") }
    }
  }

  _ = tasks.sleep(2s)  // until every reply has been acknowledged
  if timers(port) != List<Text>.filled(clients.size, "00") {
    panic("TCP is timing a quiet connection")
  }

  if exec.stop(server, :term, 10s) is not :exited(0) { panic("the server didn't stop cleanly") }
}
