// What a technician does in a scene. A connection has a name, and opens when it's first used.
import server/scenarios { checkpoint, close, wait, write_bytes }
import /src/typing

// ## Sending requests

// Sends a line on the named connection, which stays open, and returns the lines of the reply.
pub fn send(connection: Str, line: Str) -> List<Text> {
  write_bytes(connection, "{line}\n", 1s).bytes().utf8_lossy().lines().map(part => copy part)
}

// Waits long enough for a reply that a stalled disk holds up.
pub fn send_patiently(connection: Str, line: Str) -> Text {
  write_bytes(connection, "{line}\n", 1m).bytes().utf8_lossy()
}

// Sends a line after a pause, and returns the reply and how many whole seconds it took.
pub fn send_after(pause: Duration, connection: Str, line: Str) -> (Text, Int) {
  wait(pause)
  sent = checkpoint().at
  reply = send_patiently(connection, line)
  (reply, (checkpoint().at - sent) / 1000)
}

// Opens a session, and returns its id.
pub fn open_session(connection: Str, arguments: Str) -> Text {
  reply = send(connection, "open {arguments}")
  reply[0].strip_prefix("session ") else panic("no session was opened")
}

pub fn open_van(connection: Str) -> Text { open_session(connection, "van 60") }

// ## Seeing what the server did

// Sends a line that should be refused, and returns the refusal's code.
pub fn refusal(connection: Str, line: Str) -> Text {
  [reply] = send(connection, line) else return "not one line"
  ["error", code, ..] = reply.words().list() else return "not refused"
  code
}

// The model's counts, as in "repairs pump 1".
pub fn learned(model: Str) -> List<Text> {
  lines = send("office", "priors {model}")
  close("office")
  expect lines.last() == "ok"
  lines.filter(line => line.starts_with("repairs "))
}

// Listens on the connection, without breaking its silence.
pub fn is_closed(connection: Str) -> Bool { write_bytes(connection, "", 1s).is_closed() }

// Expects these lines, which commas part, and then `ok`.
pub fn expect_lines(reply: [Text], lines: Str) { expect reply.join(", ") == "{lines}, ok" }

// Sends `abandon` with each word, and expects one line that refuses it.
pub fn expect_ids_refused(connection: Str, words: [Text]) {
  for batch in words.chunks(100) {
    replies = send(connection, batch.map(word => "abandon {word}").join("\n"))
    expect replies.size == batch.size
    for i, word in batch {
      code = if typing.has_form_of_id(word) { "unknown_session" } else { "bad_arguments" }
      expect replies[i].starts_with("error {code} ")
    }
  }
}
