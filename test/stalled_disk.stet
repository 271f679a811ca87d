// Hangs the built server's disk, to see that technicians are still answered. A scene can't show
// this, since a call that blocks one of its threads stops them all. It needs strace.
import exec
import net
import tasks
import ./support/catalogs { small_catalog }
import ./support/client { connect, expect_reply }
import ./support/script
import ./support/server

const patience = 20s  // NOTES.md's limit on waiting for the disk
const slack = 5s      // for a busy machine

// The log treats a sync differently once it has taken 30 seconds, so the stall lasts longer.
const stall_time = 33s

// Makes these system calls hang until the result is stopped. It's none if strace can't be used.
fn stall(child: exec.Child, calls: Str) -> exec.Child? {
  pid = Exec.pid(child)
  command = exec.any_program("strace", [
    "-f",
    "-e",
    "trace={calls}",
    "-e",
    "inject={calls}:delay_enter=100s",
    "-p",
    "{pid}",
  ])
  :started(tracer) = exec.start(command, exec.Start { error: :pipe }) else return none
  greeting = try Exec.stream(tracer, :error)?.next()
  if greeting.contains("attached") { tracer } else { none }
}

// The reply has to come within `wait`, and the slack.
fn expect_in_time(client: net.Conn, line: Str, beginning: Str, wait: Duration = 0s) {
  tasks.limit_waits(wait + slack, () => expect_reply(client, line, beginning))
}

fn open_session(port: net.Port) -> net.Conn {
  client = connect(port)
  expect_in_time(client, "open van 60", "session ", patience)
  client
}

// Each kind of request, whether it's sent in a session, and the reply that it gets during a stall.
table Trial | is_in_session: Bool | line: Str          | reply: Str          | wait: Duration {
  open      | false               | "open van 60"      | "error unavailable" | patience
  priors    | false               | "priors van"       | "error unavailable" | patience
  confirm   | true                | "confirm starter"  | "error unavailable" | patience
  abandon   | true                | "abandon"          | "error unavailable" | patience
  result    | true                | "result draw pass" | "left 50"           | 0s
  discard   | true                | "discard volts"    | "left 55"           | 0s
  tried     | true                | "tried pump"       | "left 60"           | 0s
  catalog   | false               | "catalog"          | "model van"         | 0s
  quit      | true                | "quit"             | "ok"                | 0s
}

fn try_stall(port: net.Port, calls: Str) {
  child = server.start(port, "data-{port}")
  saver = open_session(port)

  // Each request is sent both early and late in the stall, by a technician of its own.
  trials = Trial.all.flat_map(trial => [(trial, 2s), (trial, stall_time - trial.wait)])
  clients = trials.map(((trial, _)) => {
    client = if trial.is_in_session { open_session(port) } else { connect(port) }
    if trial is :discard { expect_in_time(client, "result volts fail", "left 55") }
    client
  })

  tracer = stall(child, calls) else return script.skip("strace can't be used here")
  _ = tasks.all(
    () => expect_in_time(saver, "confirm pump", "error in_doubt", patience),
    () => tasks.map_index(trials.size, i => {
      (trial, pause) = trials[i]
      _ = tasks.sleep(pause)
      expect_in_time(clients[i], trial.line, trial.reply, trial.wait)
    }),
  )

  _ = exec.stop(tracer, :term, 10s)
  expect_in_time(saver, "confirm pump", "confirmed van pump\n", patience)
  server.stop(child)
}

fn main() {
  port = server.first_port()
  server.save_catalog(small_catalog)
  _ = tasks.all(() => try_stall(port, "fsync,fdatasync"), () => try_stall(port + 1, "pwrite64"))
}
