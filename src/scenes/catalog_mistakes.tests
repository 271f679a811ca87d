// The catalogs that the server refuses to start on.
import io
import server/scenarios { remove_file, run_command }
import /src/main {
  arguments, example_catalog, repair_catalog, small_catalog, with_server, with_server_stopped,
}
import ./client { open_session, send }

// Starts the server, and expects it to complain and exit with 2, without making its data folder.
fn expect_no_start(complaint: Str) {
  result = run_command("{arguments.join(" ")} --data repairs")
  expect result.exit_code == 2
  expect result.stderr.contains(complaint) and result.stdout == ""
  expect not is_on_disk("repairs")
}

fn is_on_disk(path: Path) -> Bool { scenarios.main_host().run_function(() => io.exists(path)) }

fn expect_bad_catalog(text: Str, complaint: Str) {
  with_server_stopped(text, () => {
    expect_no_start(complaint)
    expect is_on_disk("catalog.json")
  })
}

// The example catalog, with one change to the faults of diesel-van.
fn with_van_faults(right: Str, wrong: Str) -> Text {
  text = example_catalog.utf8_lossy()
  start_at = text.find_bytes("diesel-van") else panic("there's no van")
  end_at = text.find_bytes("symptoms") else panic("there are no symptoms")
  "{text[..start_at]}{text[start_at..end_at].replace(right, wrong)}{text[end_at..]}"
}

test "a catalog with a mistake stops the server from starting" with scenarios {
  (right, wrong, complaint) = each(
    (`"pump": 99`, `"pmup": 99`, "no model has the fault"),
    (`"starter": 80`, `"startr": 80`, "no model has the fault"),
    (`"pump": 99`, `"pump": 100`, "1 to 99"),
    (`"minutes": 5`, `"minutes": 0`, "minutes"),
    (`"battery": 1, "motor": 1`, "", "can't be empty"),
    (`"van"`, `"big van"`, "letters"),
    (`"draw"`, `"volts"`, "appears twice"),
  )
  expect_bad_catalog(small_catalog.utf8_lossy().replace(right, wrong), complaint)
}

test "a mistake in a model's repair times stops the server from starting" with scenarios {
  (wrong, complaint) = each(
    (`{"pump": 120, "filter": 20}`, "each of the model's faults"),
    (`{"pump": 120, "filter": 20, "relay": 10, "wheel": 5}`, "each of the model's faults"),
    (`{"pump": 120, "filter": 20, "wheel": 5}`, "each of the model's faults"),
    (`{}`, "each of the model's faults"),
    (`null`, "repair_minutes"),
    (`{"pump": 0, "filter": 20, "relay": 10}`, "1 to 1000000"),
    (`{"pump": 1000001, "filter": 20, "relay": 10}`, "1 to 1000000"),
    (`{"pump": 1.5, "filter": 20, "relay": 10}`, "whole number"),
    (`{"pump": 120, "pump": 20, "relay": 10}`, "appears twice"),
  )
  right = `{"pump": 120, "filter": 20, "relay": 10}`
  expect_bad_catalog(repair_catalog.utf8_lossy().replace(right, wrong), complaint)
}

test "a fault that's misspelled in just one model stops the server from starting" with scenarios {
  expect_bad_catalog(with_van_faults("battery", "batery"), "diesel-van has the fault batery")
}

test "of several faults that nothing names, the first in the catalog is reported" with scenarios {
  catalog = small_catalog.utf8_lossy()
    .replace(`"battery": 1, "motor": 1`, `"wheel": 1, "battery": 1, "axle": 1`)
    .replace(`"truck"`, `"bus": {"faults": {"axle": 1}}, "truck"`)
  expect_bad_catalog(catalog, "cart has the fault wheel,")
}

test "a catch-all fault is allowed once a symptom names it" with scenarios {
  catalog = with_van_faults(`"head-gasket": 2`, `"head-gasket": 2, "other": 10`)
  expect_bad_catalog(catalog, "diesel-van has the fault other")
  expect_bad_catalog(catalog, "name it under any `given`, with the same percentage as `otherwise`")

  with_server(catalog.replace(`"alternator": 35`, `"alternator": 35, "other": 2`), () => {
    reply = send("ann", "open diesel-van 30 no-crank dim-lights")
    expect reply[2..4] == ["next charging-voltage 5 0.475894", "fault battery 0.7041"]
    expect reply[7] == "fault other 0.0006"
  })
}

test "a fault that's misspelled in its only model is reported as missing from it" with scenarios {
  catalog = with_van_faults("glow-plugs", "glow-plug")
  expect_bad_catalog(catalog, "no model has the fault glow-plugs")
}

test "a name may have 64 letters, and no more" with scenarios {
  longest = "v".repeat(64)
  with_server(example_catalog.replace("diesel-van", longest), () => {
    _ = open_session("ann", "{longest} 30")
    expect send("ann", "confirm battery") == ["confirmed {longest} battery", "ok"]
  })

  too_long = example_catalog.utf8_lossy().replace("diesel-van", "{longest}v")
  expect_bad_catalog(too_long, "1 to 64 letters")
}

test "a misspelled field stops the server from starting" with scenarios {
  catalog = example_catalog.utf8_lossy().replace("repair_minutes", "repair_minute")
  expect_bad_catalog(catalog, "repair_minute")
}

test "a missing catalog stops the server from starting" with scenarios {
  with_server_stopped(example_catalog, () => {
    remove_file("catalog.json")
    expect_no_start("catalog.json")
  })
}
