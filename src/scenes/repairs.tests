// Which repair the server advises, and what it does when one didn't cure the vehicle.
import tasks
import server/scenarios { close, start }
import /src/main { repair_catalog, with_server }
import ./client { expect_lines, learned, open_van, refusal, send }

// ## Repairs that were tried

test "a repair that was tried leaves the whole probability to the other faults" with scenarios {
  with_server(repair_catalog, () => {
    expect send("ann", "open tram 30")[1..] == [
      "left 30",
      "next pressure 5 0.000015",
      "fault pump 1.0000",
      "fault filter 0.0000",
      "fault relay 0.0000",
      "ok",
    ]
    expect send("ann", "tried pump") == [
      "left 30",
      "next click 4 0.412295",
      "fault filter 0.7500",
      "fault relay 0.2500",
      "fault pump 0.0000",
      "ok",
    ]
    expect send("ann", "abandon") == ["abandoned", "ok"]
    expect learned("tram") == []
  })
}

test "a refused `tried` gives the first reason that applies, and changes nothing" with scenarios {
  with_server(() => {
    expect refusal("ann", "tried") == "bad_arguments"
    expect refusal("ann", "tried wheel") == "no_session"
    for name in ["ann", "bo"] { _ = send(name, "open van 60\ntried pump\ntried battery") }

    expect refusal("ann", "tried starter now") == "bad_arguments"
    expect refusal("ann", "tried motor") == "unknown_fault"
    expect refusal("ann", "tried pump") == "already_tried"
    expect send("ann", "tried starter")
      == ["error last_fault no other fault would remain, so the catalog may lack the cause"]

    reply = send("ann", "result draw pass")
    expect reply[2] == "fault starter 1.0000" and reply == send("bo", "result draw pass")
  })
}

test "technicians who try repairs at once affect only their own sessions" with scenarios {
  with_server(() => {
    faults = ["battery", "starter", "pump"]
    opening = send("ann", "open van 60")[1..]
    for fault in faults { _ = open_van(fault) }
    replies = simulate(only: [], () => tasks.map(faults, fault => send(fault, "tried {fault}")))
    for i, fault in faults {
      expect replies[i].filter(line => line.ends_with(" 0.0000")) == ["fault {fault} 0.0000"]
    }

    _ = send("pump", "abandon")
    expect send("pump", "open van 60")[1..] == opening
  })
}

// ## Advice on repairs

test "the advice goes from testing to fixing, and on through repairs that didn't cure it"
    with scenarios {
  with_server(repair_catalog, () => {
    expect_lines(
      send("ann", "open van 30")[1..],
      "left 30, next pressure 5 0.690104, fix filter 20 99.0, do test 9.7, "
        + "fault pump 0.6000, fault filter 0.3000, fault relay 0.1000",
    )
    expect_lines(
      send("ann", "result pressure pass"),
      "left 25, next click 4 0.393664, fix filter 20 31.8, do fix, "
        + "fault filter 0.6951, fault relay 0.2317, fault pump 0.0732",
    )

    expect_lines(
      send("ann", "tried filter"),
      "left 25, next click 4 0.402295, fix relay 10 38.8, do fix, "
        + "fault relay 0.7600, fault pump 0.2400, fault filter 0.0000",
    )
    expect refusal("ann", "tried filter") == "already_tried"
    expect refusal("ann", "tried wheel") == "unknown_fault"
    expect refusal("ann", "tried") == "bad_arguments"

    expect_lines(
      send("ann", "tried relay"),
      "left 25, done, fix pump 120 120.0, do fix, "
        + "fault pump 1.0000, fault filter 0.0000, fault relay 0.0000",
    )
    expect refusal("ann", "tried pump") == "last_fault"
    expect refusal("ann", "tried relay") == "already_tried"
    expect_lines(send("ann", "confirm filter"), "confirmed van filter")
    expect refusal("ann", "tried pump") == "no_session"
    expect learned("van") == ["repairs filter 1"]
  })
}

test "the advice on repairs uses what's been confirmed, and not what was tried before a restart"
    with scenarios {
  with_server(repair_catalog, () => {
    _ = send("ann", "open van 30\nconfirm filter")
    opening = send("ann", "open van 30 stalls")[1..]
    expect opening[..4]
      == ["left 30", "next pressure 5 0.260726", "fix pump 120 121.9", "do test 3.3"]
    expect opening[4].starts_with("fault pump ")
    expect_lines(
      send("ann", "tried pump"),
      "left 30, next click 4 0.357751, fix filter 20 22.0, do fix, "
        + "fault filter 0.8000, fault relay 0.2000, fault pump 0.0000",
    )

    close("ann")
    start([])
    expect send("ann", "open van 30 stalls")[1..] == opening
    expect_lines(send("ann", "abandon"), "abandoned")
  })
}

test "of equally good repairs, the first of the model's faults is advised" with scenarios {
  with_server(repair_catalog, () => {
    expect_lines(
      send("ann", "open cab 0")[1..],
      "left 0, done, fix filter 20 36.0, do fix, "
        + "fault filter 0.6000, fault relay 0.3000, fault pump 0.1000",
    )
    expect send("ann", "tried filter")[2] == "fix relay 10 40.0"

    _ = send("ann", "abandon")
    expect send("ann", "open cab 30")[2..5]
      == ["next click 4 0.455823", "fix filter 20 36.0", "do test 0.8"]
  })
}

test "a test is advised only if its saving is shown as more than 0.0" with scenarios {
  // The test takes 1 minute, and saves a hundredth of a repair's time.
  (minutes, action) = each((96, "do fix"), (100, "do fix"), (104, "do fix"), (106, "do test 0.1"))
  catalog = `{"models": {"van": {"faults": {"a": 1, "b": 1},`
    + `"repair_minutes": {"a": MINUTES, "b": MINUTES}}}, "symptoms": {},`
    + `"tests": {"t": {"minutes": 1, "failure": {"given": {"a": 51, "b": 49}, "otherwise": 49}}}}`
  with_server(catalog.replace("MINUTES", "{minutes}"), () => {
    expect send("ann", "open van 30")[4] == action
  })
}
