// Sends a batch to the built server, and closes just the sending side of the connection, which a
// scene can't do. Each whole line has to be answered, and the unfinished one mustn't count.
import ./support/catalogs { example_catalog }
import ./support/client { connect, learned }
import ./support/server

fn main() {
  server.save_catalog(example_catalog)
  child = server.start(server.first_port())

  client = connect()
  client.add("open diesel-van 30\nconfirm starter\nopen diesel-van 30\nconfirm battery")
  Net.shutdown(client)
  var received = ""
  while client.next() is some(bytes) { received.add(bytes.utf8_lossy()) }

  [first, "confirmed diesel-van starter", third, ""] =
    received.split_text("\nok\n").list() else panic("the replies are wrong")
  if not first.starts_with("session ") or not third.starts_with("session ") {
    panic("a session wasn't opened")
  }

  if learned("diesel-van") != ["repairs starter 1"] { panic("the counts are wrong") }
  server.stop(child)
}
