// No reply shows whether the keeper still has a lost connection's session open. So these tests run
// the real connections and the real keeper, with a loop that logs how many sessions it has.
import json
import server/listener
import server/scenarios { close, server_log, set_disk_fault, wait, write_bytes }
import server/state_machine
import ./catalog { Catalog }
import ./storage { Saved }
import ./talk

const small_catalog: [u8] = embed "small_catalog.json"

fn run_and_log() {
  var keeper = Keeper {}
  mailbox.serve(Inbox, request => {
    reply = keeper.take_turn(request)
    Log.line("open sessions: {keeper.open_models.size}")
    reply
  })
}

fn main() {
  catalog = json.decode<Catalog>(small_catalog)
  with Saved = state_machine.new(), Inbox = mailbox.new(), Room = room.new(catalog) {
    storage.run("data", () => {
      _ = listener.serve(
        "127.0.0.1",
        scenarios.port,
        room.limit_connections(talk.options),
        _ => {},
        connection => talk.handle_connection(edit connection, catalog),
        talk.send_goodbye,
        background: run_and_log,
      )
    })
  }
}

fn open_sessions() -> Int? {
  try server_log(0).filter_map(line => try line.strip_prefix("open sessions: ")).last()?.to_int()
}

fn send(connection: Str, line: Str) { _ = write_bytes(connection, "{line}\n", 1s) }

type Ending = confirm | abandon | quit | hang_up | hang_up_during_a_stall | silence

test "however a session ends, the keeper forgets it and no other" with scenarios {
  set_time_limit(120s)
  ending = each(Ending.all)
  scenarios.run(main, () => {
    send("ann", "open van 60")
    wait(71h, jumps: 10)
    send("bo", "open van 60")
    expect open_sessions() == 2

    match ending {
      :confirm => send("ann", "confirm pump")
      :abandon => send("ann", "abandon")
      :quit => send("ann", "quit")
      :hang_up => close("ann")
      :hang_up_during_a_stall => {
        set_disk_fault(:slow(2m))
        send("cy", "open van 60\nconfirm pump")
        close("ann")
        wait(3m)
      }
      :silence => wait(2h, jumps: 10)
    }

    wait(1s)
    send("office", "priors van")  // The keeper forgets released sessions as it serves a request.
    expect open_sessions() == 1
  })
}

test "a session is forgotten if its caller gave up just as it was admitted"
    with Saved = state_machine.new() {
  var keeper = Keeper {}
  session = Uuid { high: 0, low: 1 }
  Released.add(session)
  expect keeper.take_turn(:admit(session, "van")) is :done
  expect keeper.open_models.is_empty()
}
