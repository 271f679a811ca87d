// Discarding a test's result, and taking the reading again.
import tasks
import server/scenarios
import /src/main { repair_catalog, with_server }
import ./client { expect_lines, learned, refusal, send }

test "a result may be discarded and taken again, and each reading costs its minutes"
    with scenarios {
  with_server(repair_catalog, () => {
    without_click = "next pressure 5 0.690104, fix filter 20 99.0, do test 9.7, "
      + "fault pump 0.6000, fault filter 0.3000, fault relay 0.1000"

    _ = send("ann", "open van 30")
    misled = send("ann", "result click fail")
    expect misled[0] == "left 26" and misled[4] == "fault relay 0.5000"
    expect_lines(send("ann", "discard click"), "left 26, {without_click}")

    expect send("ann", "discard click")
      == ["error no_result this session has no result for that test"]
    expect refusal("ann", "discard pressure") == "no_result"
    expect refusal("ann", "discard wheel") == "unknown_test"
    expect refusal("ann", "discard") == "bad_arguments"
    expect refusal("ann", "discard click pressure") == "bad_arguments"

    expect_lines(
      send("ann", "result click pass"),
      "left 22, next pressure 5 0.654037, fix filter 20 100.6, do test 6.6, "
        + "fault pump 0.6585, fault filter 0.3293, fault relay 0.0122",
    )
    expect refusal("ann", "result click fail") == "already_run"
    expect_lines(send("ann", "discard click"), "left 22, {without_click}")

    _ = send("ann", "abandon")
    expect refusal("ann", "discard click") == "no_session"
    expect refusal("ann", "discard wheel") == "no_session"
    expect refusal("ann", "discard") == "bad_arguments"
  })
}

test "a reading that's taken again may go over the budget" with scenarios {
  with_server(repair_catalog, () => {
    _ = send("ann", "open van 9\nresult pressure pass")
    expect_lines(
      send("ann", "discard pressure"),
      "left 4, next click 4 0.211081, fix filter 20 99.0, do test 1.7, "
        + "fault pump 0.6000, fault filter 0.3000, fault relay 0.1000",
    )
    expect_lines(
      send("ann", "result pressure fail"),
      "left -1, done, fix pump 120 120.8, do fix, "
        + "fault pump 0.9661, fault filter 0.0254, fault relay 0.0085",
    )
  })
}

test "discarding an earlier result leaves the symptoms and the later results" with scenarios {
  with_server(repair_catalog, () => {
    _ = send("ann", "open van 12 stalls\nresult pressure pass\nresult click fail")
    expect_lines(
      send("ann", "discard pressure"),
      "left 3, done, fix relay 10 114.5, do fix, "
        + "fault pump 0.8182, fault relay 0.1364, fault filter 0.0454",
    )
  })
}

test "a repair that was tried stands after a discard, and the session counts once" with scenarios {
  with_server(repair_catalog, () => {
    _ = send("ann", "open van 30\nresult click fail\ntried filter")
    expect_lines(
      send("ann", "discard click"),
      "left 26, next pressure 5 0.390545, fix relay 10 112.9, do test 2.3, "
        + "fault pump 0.8571, fault relay 0.1429, fault filter 0.0000",
    )
    expect_lines(send("ann", "confirm pump"), "confirmed van pump")
    expect learned("van") == ["repairs pump 1"]
  })
}

test "`discard` works without repair times, and teaches nothing" with scenarios {
  with_server(repair_catalog, () => {
    _ = send("ann", "open bus 30 stalls\nresult click fail")
    expect_lines(
      send("ann", "discard click"),
      "left 26, next pressure 5 0.219728, "
        + "fault pump 0.9310, fault filter 0.0517, fault relay 0.0173",
    )
    expect_lines(send("ann", "abandon"), "abandoned")
    expect learned("bus") == []
  })
}

test "a test whose result was discarded isn't suggested again, even if it's the best"
    with scenarios {
  with_server(repair_catalog, () => {
    expect send("ann", "open van 30")[2] == "next pressure 5 0.690104"
    _ = send("ann", "result pressure pass")
    expect send("ann", "discard pressure")[..2] == ["left 25", "next click 4 0.211081"]

    _ = send("ann", "result click pass")
    expect send("ann", "discard click")[..4] == ["left 21", "done", "fix filter 20 99.0", "do fix"]
  })
}

test "a symptom that has a test's name and odds isn't taken for its result" with scenarios {
  catalog = repair_catalog.replace("stalls", "click").replace(`"pump": 90`, `"relay": 90`)
  with_server(catalog, () => {
    ranking = send("ann", "open bus 30 click")[3..]
    expect refusal("ann", "discard click") == "no_result"
    expect send("ann", "result click fail")[2] == "fault relay 0.9000"
    expect send("ann", "discard click")[2..] == ranking
  })
}

test "technicians who discard at once affect only their own sessions" with scenarios {
  with_server(() => {
    names = ["volts", "draw", "pressure"]
    for name in names {
      _ = send(name, "open van 45\nresult volts fail\nresult draw fail\nresult pressure fail")
    }

    replies = simulate(only: [], () => tasks.map(names, name => send(name, "discard {name}")))
    expect replies.map(reply => reply.join(", ")) == [
      "left 0, done, fault pump 0.9000, fault starter 0.0818, fault battery 0.0182, ok",
      "left 0, done, fault pump 0.8390, fault battery 0.1525, fault starter 0.0085, ok",
      "left 0, done, fault battery 0.6429, fault starter 0.3214, fault pump 0.0357, ok",
    ]
  })
}

test "the errors that list the commands name `discard`" with scenarios {
  with_server(() => {
    expect send("ann", "discard")[0].contains(", discard TEST, ")
    expect send("ann", "undo")[0].contains(", discard, ")
  })
}
