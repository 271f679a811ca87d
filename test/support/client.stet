// What a technician does in a script.
import net
import ./server

// Connects to the server on the first port, unless it's given another.
pub fn connect(port: net.Port? = none) -> net.Conn {
  net.connect("127.0.0.1", port else server.first_port())
}

// Sends a request and returns its whole reply, which may be a refusal.
pub fn ask(client: net.Conn, line: Str) -> Text {
  client.add("{line}\n".bytes) catch _ { panic("a technician was cut off") }
  var reply = ""
  while not is_whole(reply) {
    bytes = client.next() catch _ { none }
    reply.add((bytes else panic("a technician was cut off, or had no reply in time")).utf8_lossy())
  }

  reply
}

fn is_whole(reply: Str) -> Bool {
  reply == "ok\n" or reply.ends_with(if reply.starts_with("error ") { "\n" } else { "\nok\n" })
}

// Sends a request that has to succeed, and returns its whole reply.
pub fn expect_ok(client: net.Conn, line: Str) -> Text {
  reply = ask(client, line)
  if reply.starts_with("error ") { panic("the server refused a request") }
  reply
}

pub fn expect_reply(client: net.Conn, line: Str, beginning: Str) {
  if not ask(client, line).starts_with(beginning) { panic("a request got the wrong reply") }
}

// Whether the technician got a session. The only other answer that's allowed is `error full`.
pub fn gets_session(client: net.Conn, opening: Str) -> Bool {
  reply = ask(client, opening)
  if reply.starts_with("error full ") { return false }
  if not reply.starts_with("session ") { panic("an `open` got the wrong reply") }
  true
}

// The model's counts, as in "repairs pump 1".
pub fn learned(model: Str) -> List<Text> {
  priors = expect_ok(connect(), "priors {model}")
  priors.lines().filter(line => line.starts_with("repairs")).map(line => copy line)
}
