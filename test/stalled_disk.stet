// Hangs the built server's disk, to see that technicians are still answered. A scene can't show
// this, since a call that blocks one of its threads stops them all. It needs strace.
import exec
import io
import net
import settings
import tasks

const catalog: [u8] = embed "../src/small_catalog.json"

// NOTES.md's 20 seconds, and some more for a busy machine.
const longest_wait = 25s

fn start_server(port: net.Port) -> exec.Child {
  program = Env.get("PROGRAM") else panic("PROGRAM isn't set")
  command = exec.any_program(program, [
    "--listen",
    "127.0.0.1:{port}",
    "--catalog",
    "catalog.json",
    "--data",
    "data-{port}",
  ])
  :started(server) = exec.start(command, exec.Start { output: :pipe, error: :inherit })
    else panic("the server didn't start")
  if Exec.stream(server, :output)?.next() is none { panic("the server didn't start") }
  server
}

// Makes these system calls hang until the result is stopped. It's none if strace can't be used.
fn stall(server: exec.Child, calls: Str) -> exec.Child? {
  pid = Exec.pid(server)
  command = exec.any_program("strace", [
    "-f",
    "-e",
    "trace={calls}",
    "-e",
    "inject={calls}:delay_enter=100s",
    "-p",
    "{pid}",
  ])
  :started(tracer) = exec.start(command, exec.Start { error: :pipe }) else return none
  greeting = try Exec.stream(tracer, :error)?.next()
  if greeting.contains("attached") { tracer } else { none }
}

fn expect_reply(client: net.Conn, line: Str, beginning: Str) {
  client.add("{line}\n".bytes)
  reply = tasks.limit_waits(longest_wait, () => client.next()) catch _ {
    panic("a request got no reply in time")
  }

  if not (reply else []).starts_with(beginning) { panic("a request got the wrong reply") }
}

fn skip() {
  file = Env.get("SKIP_FILE") else panic("SKIP_FILE isn't set")
  io.save("{file}", "strace can't be used here")
}

fn main() {
  port = settings.port("PORT") else panic("PORT isn't set")
  io.save("catalog.json", catalog)
  server = start_server(port)
  client = net.connect("127.0.0.1", port)
  expect_reply(client, "open van 60", "session ")

  tracer = stall(server, "fsync,fdatasync") else return skip()

  // The log treats a sync differently once it has taken 30 seconds.
  expect_reply(client, "confirm pump", "error in_doubt")
  expect_reply(client, "priors van", "error unavailable")

  _ = exec.stop(tracer, :term, 10s)
  expect_reply(client, "confirm pump", "confirmed van pump\n")
  if exec.stop(server, :term, 10s) is not :exited(0) { panic("the server didn't stop cleanly") }
}
