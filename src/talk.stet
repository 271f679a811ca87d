// Handles one connection: it reads each line, carries it out, and sends the reply.
import net
import server/listener
import ./belief { Belief, Prior }
import ./catalog { Catalog }
import ./protocol { Refusal, Request }

const max_line_size = 16 << 10

pub const options: listener.Options = listener.Options {
  idle_timeout: 10m,
  shutdown_timeout: 4s,
  files_per_connection: 0,
}

pub fn handle_connection(edit connection: listener.Connection, catalog: Catalog) {
  loop {
    connection.mark_idle()  // A shutdown doesn't wait for a connection that is between requests.
    line = connection.read_line(max_line_size)
    if line.trim().is_empty() { continue }

    // A bad line closes the connection, since the client may be speaking some other protocol.
    request = protocol.parse(line) catch refusal {
      return connection.send(protocol.error_line(refusal))
    }

    reply = (answer(request, catalog) + "ok\n") catch refusal { protocol.error_line(refusal) }
    connection.send(reply)
    if request is :quit { return }
  }
}

// Returns the lines that come before `ok`.
fn answer(request: Request, catalog: Catalog) -> Text {
  match request {
    :catalog => protocol.catalog_lines(catalog)
    :priors(name) => {
      model = catalog.models.get(name) else fail Refusal.unknown_model
      priors = model.faults.map((fault, count) => Prior { fault, count })
      protocol.ranking_lines(Belief(priors, []).ranking())
    }
    :quit => ""
  }
}

pub fn send_goodbye(socket: net.Conn, reason: listener.EndReason) {
  match reason {
    :full => _ = Net.write(socket, protocol.error_line(:full))
    :too_long => _ = Net.write(socket, protocol.error_line(:line_too_long))
    :draining | :idle | :stopped(_) | :closed | :aborted => {}
  }
}
