// Hangs the built server's disk, to see that technicians are still answered. A scene can't show
// this, since a call that blocks one of its threads stops them all. It needs strace.
import exec
import io
import net
import settings
import tasks

const catalog: [u8] = embed "../src/small_catalog.json"

const patience = 20s  // NOTES.md's limit on waiting for the disk
const slack = 5s      // for a busy machine

// The log treats a sync differently once it has taken 30 seconds, so the stall lasts longer.
const stall_time = 33s

fn start_server(port: net.Port) -> exec.Child {
  program = Env.get("PROGRAM") else panic("PROGRAM isn't set")
  command = exec.any_program(program, [
    "--listen",
    "127.0.0.1:{port}",
    "--catalog",
    "catalog.json",
    "--data",
    "data-{port}",
  ])
  :started(server) = exec.start(command, exec.Start { output: :pipe, error: :inherit })
    else panic("the server didn't start")
  if Exec.stream(server, :output)?.next() is none { panic("the server didn't start") }
  server
}

// Makes these system calls hang until the result is stopped. It's none if strace can't be used.
fn stall(server: exec.Child, calls: Str) -> exec.Child? {
  pid = Exec.pid(server)
  command = exec.any_program("strace", [
    "-f",
    "-e",
    "trace={calls}",
    "-e",
    "inject={calls}:delay_enter=100s",
    "-p",
    "{pid}",
  ])
  :started(tracer) = exec.start(command, exec.Start { error: :pipe }) else return none
  greeting = try Exec.stream(tracer, :error)?.next()
  if greeting.contains("attached") { tracer } else { none }
}

fn expect_reply(client: net.Conn, line: Str, beginning: Str, wait: Duration = 0s) {
  client.add("{line}\n".bytes)
  reply = tasks.limit_waits(wait + slack, () => client.next()) catch _ {
    panic("a request got no reply in time")
  }

  if not (reply else []).starts_with(beginning) { panic("a request got the wrong reply") }
}

fn skip() {
  file = Env.get("SKIP_FILE") else panic("SKIP_FILE isn't set")
  io.save("{file}", "strace can't be used here")
}

fn open_session(port: net.Port) -> net.Conn {
  client = net.connect("127.0.0.1", port)
  expect_reply(client, "open van 60", "session ", patience)
  client
}

// Each kind of request, whether it's sent in a session, and the reply that it gets during a stall.
table Trial | is_in_session: Bool | line: Str          | reply: Str          | wait: Duration {
  open      | false               | "open van 60"      | "error unavailable" | patience
  priors    | false               | "priors van"       | "error unavailable" | patience
  confirm   | true                | "confirm starter"  | "error unavailable" | patience
  abandon   | true                | "abandon"          | "error unavailable" | patience
  report    | true                | "result draw pass" | "left 50"           | 0s
  discard   | true                | "discard volts"    | "left 55"           | 0s
  tried     | true                | "tried pump"       | "left 60"           | 0s
  catalog   | false               | "catalog"          | "model van"         | 0s
  quit      | true                | "quit"             | "ok"                | 0s
}

fn try_stall(port: net.Port, calls: Str) {
  server = start_server(port)
  saver = open_session(port)

  // Each request is sent both early and late in the stall, by a technician of its own.
  trials = Trial.all.flat_map(trial => [(trial, 2s), (trial, stall_time - trial.wait)])
  clients = trials.map(((trial, _)) => {
    client = if trial.is_in_session { open_session(port) } else { net.connect("127.0.0.1", port) }
    if trial is :discard { expect_reply(client, "result volts fail", "left 55") }
    client
  })

  tracer = stall(server, calls) else return skip()
  _ = tasks.all(
    () => expect_reply(saver, "confirm pump", "error in_doubt", patience),
    () => tasks.map_index(trials.size, i => {
      (trial, pause) = trials[i]
      _ = tasks.sleep(pause)
      expect_reply(clients[i], trial.line, trial.reply, trial.wait)
    }),
  )

  _ = exec.stop(tracer, :term, 10s)
  expect_reply(saver, "confirm pump", "confirmed van pump\n", patience)
  if exec.stop(server, :term, 10s) is not :exited(0) { panic("the server didn't stop cleanly") }
}

fn main() {
  port = settings.port("PORT") else panic("PORT isn't set")
  io.save("catalog.json", catalog)
  _ = tasks.all(() => try_stall(port, "fsync,fdatasync"), () => try_stall(port + 1, "pwrite64"))
}
