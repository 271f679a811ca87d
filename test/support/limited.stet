// For scripts that run the built server with a limit on its memory.
import exec
import io
import net
import settings
import system { Setting }

// A JSON object with these members.
pub fn members(count: Int, member: fn(Int) -> Text) -> Text {
  "\{" + List.filled_by(count, member).join(", ") + "}"
}

fn port() -> net.Port { settings.port("PORT") else panic("PORT isn't set") }

// Serves the catalog, with no data, for as long as `f` runs.
pub fn serve<E>(catalog: Str, memory: Setting, f: fn() fails E) {
  io.save("catalog.json", catalog)
  program = Env.get("PROGRAM") else panic("PROGRAM isn't set")
  command =
    exec.any_program(program, ["--listen", "127.0.0.1:{port()}", "--catalog", "catalog.json"])
  :started(server) = exec.start(command, exec.Start {
    output: :pipe,
    error: :inherit,
    settings: [exec.EnvVar { name: "STET_MEMORY", value: memory }],
  }) else panic("the server didn't start")

  if Exec.stream(server, :output)?.next() is none { panic("the server didn't start") }

  f()
  if exec.stop(server, :term, 30s) is not :exited(0) { panic("the server didn't stop cleanly") }
  io.remove_tree("data")
}

pub fn connect() -> net.Conn { net.connect("127.0.0.1", port()) }

pub fn ask(client: net.Conn, line: Str) -> Text {
  client.add("{line}\n".bytes) catch _ { panic("a technician was cut off") }
  var reply = ""
  while not reply.ends_with(if reply.starts_with("error ") { "\n" } else { "\nok\n" }) {
    bytes = client.next() catch _ { none }
    reply.add((bytes else panic("a technician was cut off")).utf8_lossy())
  }

  reply
}

pub fn expect_reply(client: net.Conn, line: Str, beginning: Str) {
  if not ask(client, line).starts_with(beginning) { panic("a request got the wrong reply") }
}

// Whether the technician got a session. The only other answer that's allowed is `error full`.
pub fn gets_session(client: net.Conn, opening: Str) -> Bool {
  reply = ask(client, opening)
  if reply.starts_with("error full ") { return false }
  if not reply.starts_with("session ") { panic("an `open` got the wrong reply") }
  true
}
