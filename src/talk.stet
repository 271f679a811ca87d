// Handles one connection: it reads each line, has it carried out, and sends the reply.
import net
import sockets { Sockets }
import server/listener
import ./catalog { Catalog }
import ./commands { Technician }
import ./protocol { Request }
import ./refusal { Refusal }
import ./room { Room }

const max_line_size = 16 << 10

// A technician is silent for as long as a test or a repair takes, which may be overnight.
const idle_timeout_in_session = 72h

pub const options: listener.Options = listener.Options {
  idle_timeout: 10m,
  drain_timeout: 3400ms,  // A shutdown_timeout would also cut short the history's last snapshot.
  files_per_connection: 0,
}

pub fn handle_connection(edit connection: listener.Connection, catalog: Catalog) {
  claim never uses listener.Connection.send except [serve_request]

  // Nothing is read from a connection that there was no room for.
  claim before serve_request(_, _, _) { room.has_space returned true }

  _place = Room.enter()
  if not room.has_space() { fail listener.EndReason.full }

  allow_sleep(connection.socket)
  var technician = Technician()
  loop {
    is_in_session = technician.has_session()
    connection.idle_timeout = if is_in_session {
      idle_timeout_in_session
    } else {
      options.idle_timeout
    }

    connection.evict_when_full = if is_in_session { :never } else { :any_idle }

    if serve_request(edit connection, edit technician, catalog) is :close { return }
  }
}

// By itself, TCP drops a machine that doesn't answer its probes, or whose acknowledgment of the
// last reply was lost. This leaves it to the idle timeouts to say when a machine has gone. An
// option only fails where it doesn't apply, as on a Unix socket or one that has just been reset.
fn allow_sleep(socket: net.Conn) {
  _ = Sockets.set_option(socket, :keepalive_idle, :time(0s))  // no probes
  _ = Sockets.set_option(socket, :user_timeout, :time(idle_timeout_in_session))
}

type Next = carry_on | close

fn serve_request(
  edit connection: listener.Connection,
  edit technician: Technician,
  catalog: Catalog,
) -> Next {
  proved require technician.is_up_to_date(catalog)

  // **A request that's read is carried out exactly once, as it was read.**
  claim read_request.calls.size <= 1 and Technician.answer.calls.size <= 1
  claim before Technician.answer(asked, request, _) {
    identical(asked, old technician)
      and last read_request returned read
      and identical(read, request)
  }

  claim after read_request(_) returned _ { Technician.answer called }

  // **What's sent is its answer, or else an error line.**
  claim before listener.Connection.send(_, bytes) {
    if Technician.answer returned _ {
      last Technician.answer returned lines and bytes == lines + "ok\n"
    } else {
      any refusal: Refusal { bytes == protocol.error_line(refusal) }
    }
  }

  claim if succeeds { listener.Connection.send.calls.size == 1 }

  // **The reply has left the server before the next request is read,** which may wait or count.
  claim if succeeds {
    after listener.Connection.send(_, _) returned _ { listener.Connection.flush returned _ }
  }

  // Only `quit` closes a connection that has a session.
  claim if succeeds and result is :close and (old technician).has_session() {
    last read_request returned :quit
  }

  request = read_request(edit connection) catch Refusal(refusal) {
    send_now(edit connection, protocol.error_line(refusal))

    // The client may be speaking some other protocol. But a typo mustn't cost it a session.
    return if refusal is :bad_arguments or technician.has_session() { :carry_on } else { :close }
  }

  reply = (technician.answer(request, catalog) + "ok\n") catch refusal {
    protocol.error_line(refusal)
  }

  next: Next = if request is :quit { :close } else { :carry_on }
  _ = take request  // A long line's words are large, and the client may be slow to read.
  send_now(edit connection, reply)
  next
}

// By itself, `send` holds a reply back if more requests have already arrived.
fn send_now(edit connection: listener.Connection, reply: Str) {
  connection.send(reply)
  connection.flush()
}

fn read_request(edit connection: listener.Connection) -> Request {
  // The request is what the next line says, and only blank lines are passed over.
  claim if succeeds {
    last listener.Connection.read_line returned line and identical(protocol.parse(line), result)
  }

  claim before listener.Connection.read_line(_, _) {
    every listener.Connection.read_line(_, _) returned line { line.trim().is_empty() }
  }

  loop {
    connection.mark_idle()  // A shutdown doesn't wait for a connection that is between lines.
    line = connection.read_line(max_line_size) catch :too_long {
      connection.skip_line()
      fail Refusal.line_too_long
    }

    if not line.trim().is_empty() { return protocol.parse(line) }
  }
}

pub fn send_goodbye(socket: net.Conn, reason: listener.EndReason) {
  match reason {
    :full => _ = Net.write(socket, protocol.error_line(:full))
    :draining | :idle | :too_long | :stopped(_) | :closed | :aborted => {}
  }
}
