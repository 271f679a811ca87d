// Opening a session, and reporting results.
import server/scenarios
import /src/main { example_catalog, with_server }
import ./client { open_session, refusal, send }

test "the catalog lists the models, the symptoms and the tests" with scenarios {
  with_server(() => {
    expect send("ann", "\r\ncatalog\r") == [
      "model van",
      "model cart",
      "model truck",
      "symptom clicks",
      "symptom dim",
      "test volts 5",
      "test draw 10",
      "test pressure 30",
      "ok",
    ]
  })
}

test "each result brings a new suggestion and ranking" with scenarios {
  with_server(() => {
    expect send("ann", "open van 20 clicks")[1..] == [
      "left 20",
      "next volts 5 0.529406",
      "fault battery 0.4706",
      "fault starter 0.4706",
      "fault pump 0.0588",
      "ok",
    ]
    expect send("ann", "result volts pass") == [
      "left 15",
      "next draw 10 0.346704",
      "fault starter 0.8090",
      "fault pump 0.1011",
      "fault battery 0.0899",
      "ok",
    ]
    expect send("ann", "result draw fail") == [
      "left 5",
      "done",
      "fault starter 0.9745",
      "fault pump 0.0135",
      "fault battery 0.0120",
      "ok",
    ]
  })
}

test "a symptom that's named twice is weighed once" with scenarios {
  with_server(() => {
    expect send("ann", "open van 20 dim clicks dim")[1..]
      == send("bo", "open van 20 clicks dim")[1..]
  })
}

test "a refused request leaves the session as it was" with scenarios {
  with_server(() => {
    expect refusal("ann", "result volts pass") == "no_session"
    expect refusal("ann", "confirm pump") == "no_session"
    expect refusal("ann", "abandon") == "no_session"
    expect refusal("ann", "open van") == "bad_arguments"
    expect refusal("ann", "open boat 60") == "unknown_model"
    expect refusal("ann", "open van 60 smoke") == "unknown_symptom"
    for name in ["ann", "bo"] { _ = send(name, "open van 60\nresult volts pass") }

    expect refusal("ann", "open cart 60") == "session_open"
    expect refusal("ann", "result volts fail") == "already_run"
    expect refusal("ann", "result sniff fail") == "unknown_test"
    expect refusal("ann", "confirm motor") == "unknown_fault"
    expect refusal("ann", "reslut draw fail") == "unknown_command"
    expect refusal("ann", "x".repeat(20_000)) == "line_too_long"

    reply = send("ann", "result draw pass")
    expect reply[0] == "left 45" and reply == send("bo", "result draw pass")
  })
}

test "a refused `open` gives the first reason that applies" with scenarios {
  with_server(example_catalog, () => {
    expect refusal("ann", "open boat soon nonsense") == "bad_arguments"
    expect refusal("ann", "open boat 30 nonsense") == "unknown_symptom"
    expect refusal("ann", "open boat 30 no-crank") == "unknown_model"
    expect refusal("ann", "open Diesel-Van 30") == "unknown_model"

    _ = open_session("ann", "diesel-van 30 no-crank")
    expect refusal("ann", "open boat 30 nonsense") == "session_open"
  })
}

test "`catalog` and `priors` ignore the open session, and leave it as it was" with scenarios {
  with_server(example_catalog, () => {
    _ = open_session("ann", "diesel-van 30 no-crank")
    for line in ["catalog", "priors petrol-hatchback"] { expect send("ann", line).last() == "ok" }
    expect send("ann", "priors diesel-van")[0] == "fault battery 0.1905"
    expect send("ann", "result battery-load fail")[..3]
      == ["left 25", "next charging-voltage 5 0.229587", "fault battery 0.9095"]
  })
}
