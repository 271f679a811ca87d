// When the server closes a connection, and when it must not.
import runtime
import tasks
import server/scenarios {
  checkpoint, send_sigterm, set_disk_fault, start, start_build, wait, write_bytes,
}
import /src/main { with_room_for_three, with_server }
import ./client { is_closed, learned, open_van, refusal, send }

// ## Lines

test "quit, a line that isn't a command and an overlong line each close the connection"
    with scenarios {
  (line, answer) = each(
    ("quit", "ok"),
    ("hello", "error unknown_command"),
    ("x".repeat(20_000), "error line_too_long"),
  )
  with_server(() => {
    reply = write_bytes("ann", "{line}\ncatalog\n", 1s)
    expect reply.bytes().starts_with(answer) and not reply.bytes().contains("model")
    expect reply.is_closed()
  })
}

test "a line may have 16 KB, and no part of a longer one is carried out" with scenarios {
  with_server(() => {
    _ = open_van("ann")
    expect refusal("ann", "confirm pump".pad_end(16_385)) == "line_too_long"
    expect refusal("ann", "confirm pump".pad_start(20_000)) == "line_too_long"
    expect send("ann", "confirm starter".pad_end(16_384)) == ["confirmed van starter", "ok"]
    expect learned("van") == ["repairs starter 1"]
  })
}

// ## Silence

test "a connection without a session is closed after 10 minutes of silence" with scenarios {
  lines = each("catalog", "open van 60\nabandon", "open van 60\nconfirm pump", "open boat 60")
  with_server(() => {
    _ = send("ann", lines)
    wait(9m + 50s)
    expect not is_closed("ann")
    wait(20s)
    expect is_closed("ann")
  })
}

test "a session is closed after 72 hours of silence, and adds nothing" with scenarios {
  unfinished_line = each("", "confirm pump")
  with_server(() => {
    id = open_van("ann")
    wait(71h, jumps: 10)
    expect send("ann", "result pressure fail").last() == "ok"  // The 72 hours begin again.
    _ = write_bytes("ann", unfinished_line, 1s)

    wait(71h + 59m, jumps: 10)
    expect not is_closed("ann")
    wait(2m)
    expect is_closed("ann")

    expect learned("van") == []
    expect refusal("ann-again", "confirm pump") == "no_session"
    expect send("ann-again", "abandon {id}") == ["abandoned", "ok"]
  })
}

// ## A full server

test "a full server refuses newcomers, and closes no open session" with scenarios {
  silence = each(0s, 1m, 71h)
  unfinished_line = each("", "confirm")
  with_room_for_three(() => {
    for i in 0..3 { _ = open_van("bay-{i}") }
    _ = write_bytes("bay-0", unfinished_line, 1s)
    wait(silence, jumps: 10)

    replies = tasks.map_index(4, i => write_bytes("newcomer-{i}", "open van 60\n", 1m))
    for reply in replies {
      expect reply.bytes().utf8_lossy() == "error full the server has too many connections\n"
      expect reply.is_closed()
    }

    for i in 0..3 {
      line = if i == 0 { "confirm pump".trim_prefix(unfinished_line) } else { "confirm pump" }
      expect send("bay-{i}", line) == ["confirmed van pump", "ok"]
    }
  })
}

test "a full server makes room by closing an idle connection that has no session" with scenarios {
  lines = each("", "catalog\n", "open van 60\nabandon\n", "open van 60\nconfirm pump\n")
  with_room_for_three(() => {
    for name in ["ann", "bo"] { _ = open_van(name) }
    _ = write_bytes("idler", lines, 1s)
    wait(1m)

    expect send("newcomer", "open van 60").last() == "ok"
    expect is_closed("idler")
    for name in ["ann", "bo"] { expect send(name, "result volts pass").last() == "ok" }
  })
}

test "a server with no memory for a session tells each newcomer that it's full" with scenarios {
  with_server(() => {
    runtime.simulate_memory_shortage(true)
    start([])
    for name in ["ann", "bo"] {
      reply = write_bytes(name, "open van 60\n", 1m)
      expect reply.bytes().utf8_lossy() == "error full the server has too many connections\n"
      expect reply.is_closed()
    }
  })
}

// ## Shutting down

test "a shutdown doesn't wait for an idle client" with scenarios {
  with_server(() => {
    expect send("ann", "catalog").last() == "ok"
    since = checkpoint()
    send_sigterm()
    expect since.exit_codes() == [0]
    expect checkpoint().at - since.at < 1000
  })
}

test "a shutdown doesn't wait for a technician whose last line was blank or refused"
    with scenarios {
  line = each("", " \t\r", "catalog\n", "hello", "x".repeat(20_000))
  with_server(() => {
    _ = open_van("ann")
    _ = send("ann", line)
    since = checkpoint()
    send_sigterm()
    expect since.exit_codes() == [0] and since.log_lines() == []
    expect checkpoint().at - since.at < 1000
  })
}

test "a shutdown on a slow disk leaves data that a new build can start on" with scenarios {
  with_server(() => {
    _ = send("ann", "open van 60\nconfirm pump")
    set_disk_fault(:slow(2s))
    since = checkpoint()
    send_sigterm()
    expect since.exit_codes() == [0]

    set_disk_fault(:ok)
    start_build(1, [])
    expect learned("van") == ["repairs pump 1"]
  })
}
