// Runs the built server with a large catalog and many technicians, and kills it to see that their
// repairs were saved. Tests of behavior, races and failures are in src/scenes/.
import exec
import net
import tasks
import ./support/catalogs { members }
import ./support/client { connect, expect_ok, learned }
import ./support/server

const fault_count = 200
const test_count = 100
const symptom_count = 2_000  // Naming them all nearly fills the longest line.
const technician_count = 300

fn odds(i: Int) -> Text {
  "\{\"given\": \{\"f{i % fault_count}\": 90}, \"otherwise\": 5}"
}

fn large_catalog() -> Text {
  faults = members(fault_count, i => "\"f{i}\": 1")
  symptoms = members(symptom_count, i => "\"sym{i}\": {odds(i)}")
  tests = members(test_count, i => "\"t{i}\": \{\"minutes\": {1 + i % 7}, \"failure\": {odds(i)}}")
  times = members(fault_count, i => "\"f{i}\": {1_000_000 - i}")
  van = "\{\"faults\": {faults}}"
  truck = "\{\"faults\": {faults}, \"repair_minutes\": {times}}"
  "\{\"models\": \{\"van\": {van}, \"truck\": {truck}}, \"symptoms\": {symptoms}, \"tests\": {tests}}"
}

// Follows the suggestions to the end, with every test passing, and returns how many there were.
fn diagnose(client: net.Conn, opening: Str) -> Int {
  var reply = expect_ok(client, opening), run = Set<Text>()
  while reply.lines().first_where(line => line.starts_with("next ")) is some(line) {
    name = copy (line.words().get(1) else panic("the suggestion has no name"))
    if not run.add(name) { panic("a test was suggested twice") }
    reply = expect_ok(client, "result {name} pass")
    if reply.starts_with("left -") { panic("the budget was exceeded") }
  }

  run.size
}

// Tries each repair that's advised, until only one is left. Every fault has as many symptoms, so
// they're equally likely, and the quickest should always be next.
fn try_repairs(client: net.Conn, opening: Str) {
  var reply = expect_ok(client, opening)
  for i in reverse 1..fault_count {
    if not reply.contains("\nfix f{i} ") { panic("the wrong repair was advised") }
    reply = expect_ok(client, "tried f{i}")
    if not reply.contains("\nfault f{i} 0.0000\n") { panic("a fault wasn't ruled out") }
  }

  if not reply.contains("\nfix f0 1000000 1000000.0\ndo fix\n") {
    panic("the last repair is wrong")
  }
}

fn ranking(reply: Str) -> Str {
  reply.cut_text("\nfault ").1 else panic("there's no ranking")
}

// Reports every test, and then discards the results, oldest first.
fn discard_results(client: net.Conn, opening: Str) {
  first_reply = expect_ok(client, opening)
  var reply = ""
  for i in 0..test_count { reply = expect_ok(client, "result t{i} fail") }

  left = copy reply.lines()[0]
  for i in 0..test_count {
    reply = expect_ok(client, "discard t{i}")
    if not reply.starts_with("{left}\ndone\n") { panic("a discarded test was taken as not run") }
  }

  if ranking(reply) != ranking(first_reply) { panic("a discarded result still has an effect") }
}

fn main() {
  port = server.first_port()
  server.save_catalog(large_catalog())
  child = server.start(port)

  thorough = connect()
  symptoms = List.filled_by(symptom_count, i => "sym{i}").join(" ")
  if diagnose(thorough, "open van 1000000 {symptoms}") != test_count {
    panic("a test was left out")
  }

  try_repairs(connect(), "open truck 1000000 {symptoms}")
  discard_results(connect(), "open truck 1000000 {symptoms}")

  // A third confirm, a third abandon, and a third hang up.
  _ = tasks.map_index(technician_count, i => {
    client = connect()
    if diagnose(client, "open van 3") != 3 { panic("the budget wasn't used") }
    if i % 3 == 0 { _ = expect_ok(client, "confirm f7") }
    if i % 3 == 1 { _ = expect_ok(client, "abandon") }
  })

  _ = exec.stop(child, :kill, 10s)
  restarted = server.start(port)
  if learned("van") != ["repairs f7 100"] { panic("the counts are wrong") }
  server.stop(restarted)
}
