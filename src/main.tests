// These tests run the real main on a simulated network, disk and clock.
import tasks
import uuid { Uuid }
import server/scenarios {
  checkpoint, close, kill, power_loss, run_command, send_sigterm, set_disk_fault, start,
  start_build, wait, write_bytes, write_bytes_until, write_file,
}
import ./scenes/client {
  expect_ids_refused, expect_lines, is_closed, learned, open_session, open_van, refusal, send,
  send_after, send_patiently,
}
import ./typing

pub const small_catalog: [u8] = embed "small_catalog.json"
pub const repair_catalog: [u8] = embed "repair_catalog.json"
pub const discard_catalog: [u8] = embed "discard_catalog.json"
pub const example_catalog: [u8] = embed "../example_catalog.json"

pub const arguments: [Str; 4] = ["--listen", "127.0.0.1:8090", "--catalog", "catalog.json"]

// Starts the server, and runs the scene. `saved` has the paths and contents of any data files.
pub fn with_server(catalog: [u8] = small_catalog, saved: [(Str, [u8])] = [], scene: fn()) {
  scenarios.run(main, settings: arguments, files: [("catalog.json", catalog)] + saved, scene)
}

// The same, with a server that three connections fill.
pub fn with_room_for_three(scene: fn()) {
  scenarios.run(
    main_for_three,
    settings: arguments,
    files: [("catalog.json", small_catalog)],
    scene,
  )
}

// Leaves it to the scene to start the server.
pub fn with_server_stopped(catalog: [u8], scene: fn()) {
  scenarios.run(main, autostart: false, files: [("catalog.json", catalog)], scene)
}

fn main_for_three() -> u8 {
  run(listener.Options { ..talk.options, max_connections: 3 }) catch _ { return 1 }
  0
}

// ## Reconnecting

test "a technician who missed the reply can learn that the repair counted" with scenarios {
  with_server(() => {
    id = open_van("ann")
    _ = send("ann", "confirm pump")
    kill()
    start([])
    expect send("ann-again", "abandon {id}") == ["confirmed van pump", "ok"]
    expect learned("van") == ["repairs pump 1"]
  })
}

test "a confirmation that arrives after its session was abandoned doesn't count" with scenarios {
  with_server(() => {
    id = open_van("ann")
    _ = open_van("ann-again")
    expect send("ann-again", "abandon {id}") == ["abandoned", "ok"]
    expect send("ann-again", "confirm pump") == ["confirmed van pump", "ok"]

    expect refusal("ann", "confirm pump") == "abandoned"
    expect refusal("ann", "confirm pump") == "no_session"
    expect learned("van") == ["repairs pump 1"]
  })
}

test "a technician may abandon their own session by its id" with scenarios {
  with_server(() => {
    expect send("ann", "abandon {open_van("ann")}") == ["abandoned", "ok"]
    expect refusal("ann", "confirm pump") == "no_session"
  })
}

test "when a confirmation races an abandonment, both are told the same" with scenarios {
  with_server(() => {
    id = open_van("ann")
    _ = send("ann-again", "catalog")
    (confirming, abandoning) = simulate(only: [], () => {
      tasks.all(() => send("ann", "confirm pump"), () => send("ann-again", "abandon {id}"))
    })

    if abandoning == ["abandoned", "ok"] {
      expect confirming[0].starts_with("error abandoned") and learned("van") == []
    } else {
      expect confirming == ["confirmed van pump", "ok"] and abandoning == confirming
      expect learned("van") == ["repairs pump 1"]
    }
  })
}

// ## Mistyped ids

fn with_last_wrong(id: Str) -> Text {
  "{id[..id.size - 1]}{if id.ends_with("0") { "2" } else { "0" }}"
}

test "a mistyped id isn't taken for a session that didn't count" with scenarios {
  with_server(example_catalog, () => {
    id = open_session("ann", "diesel-van 30 no-crank")
    confirmed = send("ann", "confirm starter")
    expect confirmed == ["confirmed diesel-van starter", "ok"]
    close("ann")

    expect send("ann-again", "abandon {with_last_wrong(id)}")
      == ["error unknown_session check the id and send it again"]
    expect send("ann-again", "abandon {id}") == confirmed
    expect send("ann-again", "abandon {id.upper_ascii()}") == confirmed
  })
}

type Fate = open | confirmed | abandoned | dropped

test "every slip in an id is refused and changes nothing, whatever became of its session"
    with scenarios {
  fate = each(Fate.all)
  has_crashed = each(false, true)
  with_server(example_catalog, () => {
    id = open_session("ann", "diesel-van 30 no-crank")
    confirmed: List<Text> = ["confirmed diesel-van starter", "ok"]
    match fate {
      :open => {}
      :confirmed => expect send("ann", "confirm starter") == confirmed
      :abandoned => expect send("ann", "abandon") == ["abandoned", "ok"]
      :dropped => close("ann")
    }

    if has_crashed {
      kill()
      if fate is not :dropped { close("ann") }
      start([])
    }

    for name in ["ann", "bo"] { expect_ids_refused(name, typing.slips(id) + ["hello"]) }

    is_open = fate is :open and not has_crashed
    if is_open { expect send("ann", "confirm starter") == confirmed }
    if is_open or fate is :confirmed {
      expect send("bo", "abandon {id}") == confirmed
      expect learned("diesel-van") == ["repairs starter 1"]
    } else {
      expect send("bo", "abandon {id}") == ["abandoned", "ok"]
      expect learned("diesel-van") == []
    }
  })
}

test "an id that was never issued is refused" (made_up: List<Uuid>) with scenarios {
  with_server(() => {
    expect_ids_refused("ann", (made_up + [uuid.nil, uuid.max_value]).map(id => "{id}"))
  })
}

test "a session goes on after its id is mistyped, and ids are still known after a crash"
    with scenarios {
  with_server(example_catalog, () => {
    _ = send("ann", "open diesel-van 30 no-crank\nconfirm starter")

    counted = open_session("bo", "diesel-van 30 no-crank")
    for name in ["bo", "cy"] { expect_ids_refused(name, [with_last_wrong(counted)]) }
    expect send("bo", "result battery-load pass")[..2]
      == ["left 25", "next charging-voltage 5 0.368854"]
    expect send("bo", "confirm starter") == ["confirmed diesel-van starter", "ok"]

    dropped = open_session("bo", "petrol-hatchback 60 stalls")
    kill()
    start([])
    for _ in 0..2 {
      expect send("office", "abandon {dropped}") == ["abandoned", "ok"]
    }

    expect_ids_refused("office", [with_last_wrong(dropped)])
    expect send("office", "abandon {counted}") == ["confirmed diesel-van starter", "ok"]
  })
}

test "a slip in an id is refused without waiting for the disk" with scenarios {
  with_server(() => {
    id = open_van("ann")
    set_disk_fault(:slow(5m))
    _ = send("ann", "confirm pump")
    expect_ids_refused("bo", typing.slips(id))
  })
}

// A build from before ids had a check saved this. Its one session confirmed a diesel-van's starter.
const older_data = embed "older_data/"
const older_id = "0081eee5-c37c-401d-87f2-c5177a6a8e82"

test "an older id that counted is still answered, and a slip in it is refused" with scenarios {
  saved = [("data/state_machine.0", older_data[0].1), ("data/state_machine.1", older_data[1].1)]
  with_server(example_catalog, saved, () => {
    expect_ids_refused("ann", typing.slips(older_id))
    for id in [older_id, older_id.upper_ascii()] {
      expect send("ann", "abandon {id}") == ["confirmed diesel-van starter", "ok"]
    }

    expect learned("diesel-van") == ["repairs starter 1"]
  })
}

// ## Races and failures

test "whatever fails, a session counts exactly if its technician is told so" with scenarios {
  with_server(() => {
    faults = ["battery", "starter"]
    ids = faults.map(fault => open_van(fault))
    dropped = open_van("dropped")
    replies = simulate(() => {
      close("dropped")
      tasks.map(faults, fault => send(fault, "confirm {fault}"))
    })

    // Each technician reconnects, and asks what became of the old session.
    wait(1m)
    var counted = List<Text>()
    for i, fault in faults {
      confirmed: List<Text> = ["confirmed van {fault}", "ok"]
      ending = send("office", "abandon {ids[i]}")
      if replies[i] == confirmed { expect ending == confirmed }
      if ending == confirmed {
        counted.push("repairs {fault} 1")
      } else {
        expect ending == ["abandoned", "ok"]
      }
    }

    expect send("office", "abandon {dropped}") == ["abandoned", "ok"]
    expect learned("van") == counted

    // Those answers stand through more work and a power cut.
    expect send("cart", "open cart 60\nconfirm motor").has("confirmed cart motor")
    power_loss()
    start([])
    expect learned("van") == counted and learned("cart") == ["repairs motor 1"]
  })
}

test "on a full disk, diagnosis goes on, and a repair can be confirmed later" with scenarios {
  with_server(() => {
    _ = open_van("ann")
    set_disk_fault(:full)
    expect send_patiently("ann", "confirm pump").starts_with("error unavailable")
    expect send("bo", "open van 60").last() == "ok" and learned("van") == []

    set_disk_fault(:ok)
    wait(10s)
    expect send("ann", "confirm pump") == ["confirmed van pump", "ok"]
    expect learned("van") == ["repairs pump 1"]
  })
}

test "a repair that's confirmed again after a stalled disk counts once" with scenarios {
  line = each("confirm pump", "confirm starter", "abandon")
  with_server(() => {
    _ = open_van("ann")
    _ = open_van("bo")
    set_disk_fault(:slow(25s))
    expect send_patiently("ann", "confirm pump").starts_with("error in_doubt")
    expect send("bo", "result volts pass").last() == "ok"

    set_disk_fault(:ok)
    wait(1m)
    expect send("ann", line) == ["confirmed van pump", "ok"]
    expect learned("van") == ["repairs pump 1"]
  })
}

test "a session's ending is answered without waiting for later saves" with scenarios {
  (line, reply) = each(("confirm pump", "confirmed van pump\nok\n"), ("abandon", "abandoned\nok\n"))
  with_server(() => {
    for name in ["first", "ann", "last"] { _ = open_van(name) }
    set_disk_fault(:slow(9s))
    (_, answer, _) = tasks.all(
      () => send_after(0s, "first", "confirm battery"),
      () => send_after(1s, "ann", line),
      () => send_after(8s, "last", "confirm battery"),
    )

    expect answer == (reply, if line == "abandon" { 8 } else { 17 })
  })
}

test "opening a session waits 20 seconds in all, even if the disk stalls partway" with scenarios {
  with_server(() => {
    for name in ["first", "last"] { _ = open_van(name) }
    set_disk_fault(:slow(19s))

    // Ann's counts are read after the first save, and her admission is behind the second.
    (_, (reply, seconds), _) = tasks.all(
      () => send_after(0s, "first", "confirm battery"),
      () => send_after(1s, "ann", "open van 60"),
      () => send_after(2s, "last", "confirm battery"),
    )

    expect seconds == 20 and reply.starts_with("error unavailable")
    set_disk_fault(:ok)
    wait(1m)
    expect refusal("ann", "confirm pump") == "no_session"
    expect send("ann", "open van 60").last() == "ok"
  })
}

test "quit closes the connection without waiting for other sessions' saves" with scenarios {
  with_server(() => {
    for name in ["first", "last", "ann"] { _ = open_van(name) }
    set_disk_fault(:slow(18s))
    for name in ["first", "last"] { _ = send(name, "confirm battery") }

    reply = write_bytes("ann", "quit\n", 1s)
    expect reply.bytes().utf8_lossy() == "ok\n" and reply.is_closed()
  })
}

// ## Requests that are sent without waiting for the last reply

test "a reply doesn't wait for the requests that were sent after it" with scenarios {
  with_server(() => {
    for name in ["ann", "bo"] { _ = open_van(name) }
    set_disk_fault(:slow(25s))
    _ = send("bo", "confirm pump")

    (advice, seconds) = send_after(0s, "ann", "result volts pass\npriors van\npriors van")
    expect seconds == 0 and advice.starts_with("left 55\n") and advice.ends_with("ok\n")
    expect write_bytes("ann", "", 21s).bytes().starts_with("error unavailable")
  })
}

test "a technician who sends repairs in a batch can settle each one after a crash" with scenarios {
  with_server(() => {
    set_disk_fault(:slow(10s))
    batch = "open van 60\nconfirm pump\nopen van 60\nconfirm starter\n"
    received = write_bytes_until("ann", batch, 15s, _ => false).bytes().utf8_lossy()
    kill()
    set_disk_fault(:ok)
    start([])

    expect learned("van") == ["repairs starter 1", "repairs pump 1"]
    ids = received.lines().filter_map(line => line.strip_prefix("session "))
    expect ids.map(id => send("office", "abandon {id}")[0])
      == ["confirmed van pump", "confirmed van starter"]
    expect received.lines().has("confirmed van pump")
  })
}
