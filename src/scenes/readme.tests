// What README.md shows or warns of, on the example catalog.
import server/scenarios
import /src/main { example_catalog, with_server }
import ./client { send }

const readme: [u8] = embed "../../README.md"

// Each request of README.md's example, and the lines that it shows of the reply.
fn example() -> List<(Text, List<Text>)> {
  var exchanges = List<(Text, List<Text>)>(), is_in_reply = false
  for line in readme.utf8_lossy().lines() {
    if line.strip_prefix("    > ") is some(request) {
      exchanges.push((request, []))
      is_in_reply = true
    } else if is_in_reply and line.strip_prefix("    ") is some(shown) {
      exchanges[exchanges.size - 1].1.push(shown)
    } else {
      is_in_reply = false
    }
  }

  exchanges
}

fn without_ids(lines: [Text]) -> List<Text> {
  lines.map(line => if line.starts_with("session ") { "session" } else { copy line })
}

test "README.md's example runs as shown, from top to bottom on a new server" with scenarios {
  expect example().size == 12
  with_server(example_catalog, () => {
    for (request, lines) in example() {
      shown = without_ids(lines)
      reply = without_ids(send("ann", request))
      if shown.find("…") is some(gap) {
        expect reply[..gap] == shown[..gap]
        expect reply.last_items(shown.size - gap - 1) == shown[gap + 1..]
      } else {
        expect reply == shown
      }
    }
  })
}

test "a refusal doesn't stop the later requests of a batch, as README.md warns" with scenarios {
  with_server(example_catalog, () => {
    batch = "open petrol-hatchback 30\nconfirm thermostatt\nopen diesel-van 30\nconfirm battery"
    expect send("ann", batch).last_items(4) == [
      "error unknown_fault the ranking lists this model's faults",
      "error session_open end this session first",
      "confirmed petrol-hatchback battery",
      "ok",
    ]
  })
}
