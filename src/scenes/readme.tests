// What README.md shows or warns of, on the example catalog.
import server/scenarios
import /src/main { example_catalog, with_server }
import ./client { send }

test "the example catalog leads to a worn alternator, as README.md shows" with scenarios {
  with_server(example_catalog, () => {
    expect send("ann", "open diesel-van 30 no-crank dim-lights")[1..5] == [
      "left 30",
      "next charging-voltage 5 0.476061",
      "fault battery 0.7045",
      "fault alternator 0.1761",
    ]
    expect send("ann", "result charging-voltage fail")[..4] == [
      "left 25",
      "next ground-drop 10 0.404779",
      "fault alternator 0.7787",
      "fault ground-strap 0.1208",
    ]
    expect send("ann", "confirm alternator") == ["confirmed diesel-van alternator", "ok"]
  })
}

test "the example catalog leads to the spark plugs after a new coil, as README.md shows"
    with scenarios {
  with_server(example_catalog, () => {
    expect send("ann", "open petrol-hatchback 60 rough-idle")[1..6] == [
      "left 60",
      "next spark-check 10 0.490309",
      "fix ignition-coil 30 142.6",
      "do test 3.4",
      "fault spark-plugs 0.3099",
    ]
    expect send("ann", "result spark-check fail")[..5] == [
      "left 50",
      "next plug-inspection 20 0.608534",
      "fix ignition-coil 30 48.8",
      "do fix",
      "fault ignition-coil 0.6773",
    ]

    reply = send("ann", "tried ignition-coil")
    expect reply[..5] == [
      "left 50",
      "next plug-inspection 20 0.287694",
      "fix spark-plugs 40 58.2",
      "do fix",
      "fault spark-plugs 0.9017",
    ]
    expect reply.last_items(2) == ["fault ignition-coil 0.0000", "ok"]
    expect send("ann", "confirm spark-plugs") == ["confirmed petrol-hatchback spark-plugs", "ok"]
  })
}

test "the example catalog recovers from a bad spark check, as README.md shows" with scenarios {
  with_server(example_catalog, () => {
    _ = send("ann", "open petrol-hatchback 60 rough-idle\nresult spark-check fail")
    expect send("ann", "discard spark-check")[..6] == [
      "left 50",
      "next plug-inspection 20 0.618442",
      "fix ignition-coil 30 142.6",
      "do test 1.6",
      "fault spark-plugs 0.3099",
      "fault ignition-coil 0.2744",
    ]
    expect send("ann", "result spark-check pass")[0] == "left 40"
  })
}

test "a refusal doesn't stop the later requests of a batch, as README.md warns" with scenarios {
  with_server(example_catalog, () => {
    batch = "open petrol-hatchback 30\nconfirm thermostatt\nopen diesel-van 30\nconfirm battery"
    expect send("ann", batch).last_items(4) == [
      "error unknown_fault the ranking lists this model's faults",
      "error session_open end this session first",
      "confirmed petrol-hatchback battery",
      "ok",
    ]
  })
}
