// What technicians are told, and how soon, when the disk or the network fails or is slow.
import tasks
import server/scenarios {
  close, kill, power_loss, set_disk_fault, start, wait, write_bytes, write_bytes_until,
}
import /src/main { with_server }
import ./client { learned, open_van, refusal, send, send_after, send_patiently }

test "whatever fails, a session counts exactly if its technician is told so" with scenarios {
  with_server(() => {
    faults = ["battery", "starter"]
    ids = faults.map(fault => open_van(fault))
    dropped = open_van("dropped")
    replies = simulate(() => {
      close("dropped")
      tasks.map(faults, fault => send(fault, "confirm {fault}"))
    })

    // Each technician reconnects, and asks what became of the old session.
    wait(1m)
    var counted = List<Text>()
    for i, fault in faults {
      confirmed: List<Text> = ["confirmed van {fault}", "ok"]
      ending = send("office", "abandon {ids[i]}")
      if replies[i] == confirmed { expect ending == confirmed }
      if ending == confirmed {
        counted.push("repairs {fault} 1")
      } else {
        expect ending == ["abandoned", "ok"]
      }
    }

    expect send("office", "abandon {dropped}") == ["abandoned", "ok"]
    expect learned("van") == counted

    // Those answers stand through more work and a power cut.
    expect send("cart", "open cart 60\nconfirm motor").has("confirmed cart motor")
    power_loss()
    start([])
    expect learned("van") == counted and learned("cart") == ["repairs motor 1"]
  })
}

test "on a full disk, diagnosis goes on, and a repair can be confirmed later" with scenarios {
  with_server(() => {
    _ = open_van("ann")
    set_disk_fault(:full)
    expect send_patiently("ann", "confirm pump").starts_with("error unavailable")
    expect send("bo", "open van 60").last() == "ok" and learned("van") == []

    set_disk_fault(:ok)
    wait(10s)
    expect send("ann", "confirm pump") == ["confirmed van pump", "ok"]
    expect learned("van") == ["repairs pump 1"]
  })
}

test "a repair that's confirmed again after a stalled disk counts once" with scenarios {
  line = each("confirm pump", "confirm starter", "abandon")
  with_server(() => {
    _ = open_van("ann")
    _ = open_van("bo")
    set_disk_fault(:slow(25s))
    expect send_patiently("ann", "confirm pump").starts_with("error in_doubt")
    expect send("bo", "result volts pass").last() == "ok"

    set_disk_fault(:ok)
    wait(1m)
    expect send("ann", line) == ["confirmed van pump", "ok"]
    expect learned("van") == ["repairs pump 1"]
  })
}

test "a session's ending is answered without waiting for later saves" with scenarios {
  (line, reply) = each(("confirm pump", "confirmed van pump\nok\n"), ("abandon", "abandoned\nok\n"))
  with_server(() => {
    for name in ["first", "ann", "last"] { _ = open_van(name) }
    set_disk_fault(:slow(9s))
    (_, answer, _) = tasks.all(
      () => send_after(0s, "first", "confirm battery"),
      () => send_after(1s, "ann", line),
      () => send_after(8s, "last", "confirm battery"),
    )

    expect answer == (reply, if line == "abandon" { 8 } else { 17 })
  })
}

test "opening a session waits 20 seconds in all, even if the disk stalls partway" with scenarios {
  with_server(() => {
    for name in ["first", "last"] { _ = open_van(name) }
    set_disk_fault(:slow(19s))

    // Ann's counts are read after the first save, and her admission is behind the second.
    (_, (reply, seconds), _) = tasks.all(
      () => send_after(0s, "first", "confirm battery"),
      () => send_after(1s, "ann", "open van 60"),
      () => send_after(2s, "last", "confirm battery"),
    )

    expect seconds == 20 and reply.starts_with("error unavailable")
    set_disk_fault(:ok)
    wait(1m)
    expect refusal("ann", "confirm pump") == "no_session"
    expect send("ann", "open van 60").last() == "ok"
  })
}

test "`tried` and `discard` don't wait for the disk" with scenarios {
  (opening, line, ending) = each(
    ("open van 60", "tried pump", "fault pump 0.0000, ok"),
    (
      "open van 60\nresult volts fail",
      "discard volts",
      "fault battery 0.5000, fault starter 0.2500, fault pump 0.2500, ok",
    ),
  )
  with_server(() => {
    for name in ["ann", "bo"] { _ = send(name, opening) }
    set_disk_fault(:slow(5m))
    _ = send("bo", "confirm pump")
    expect send("ann", line).join(", ").ends_with(ending)
  })
}

test "quit closes the connection without waiting for other sessions' saves" with scenarios {
  with_server(() => {
    for name in ["first", "last", "ann"] { _ = open_van(name) }
    set_disk_fault(:slow(18s))
    for name in ["first", "last"] { _ = send(name, "confirm battery") }

    reply = write_bytes("ann", "quit\n", 1s)
    expect reply.bytes().utf8_lossy() == "ok\n" and reply.is_closed()
  })
}

// ## Requests that are sent without waiting for the last reply

test "a reply doesn't wait for the requests that were sent after it" with scenarios {
  with_server(() => {
    for name in ["ann", "bo"] { _ = open_van(name) }
    set_disk_fault(:slow(25s))
    _ = send("bo", "confirm pump")

    (advice, seconds) = send_after(0s, "ann", "result volts pass\npriors van\npriors van")
    expect seconds == 0 and advice.starts_with("left 55\n") and advice.ends_with("ok\n")
    expect write_bytes("ann", "", 21s).bytes().starts_with("error unavailable")
  })
}

test "a technician who sends repairs in a batch can settle each one after a crash" with scenarios {
  with_server(() => {
    set_disk_fault(:slow(10s))
    batch = "open van 60\nconfirm pump\nopen van 60\nconfirm starter\n"
    received = write_bytes_until("ann", batch, 15s, _ => false).bytes().utf8_lossy()
    kill()
    set_disk_fault(:ok)
    start([])

    expect learned("van") == ["repairs starter 1", "repairs pump 1"]
    ids = received.lines().filter_map(line => line.strip_prefix("session "))
    expect ids.map(id => send("office", "abandon {id}")[0])
      == ["confirmed van pump", "confirmed van starter"]
    expect received.lines().has("confirmed van pump")
  })
}
