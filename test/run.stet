// Runs the built server with a large catalog and many technicians, and kills it to see that their
// repairs were saved. Tests of behavior, races and failures are in src/main.tests.
import exec
import io
import net
import settings
import tasks

const fault_count = 200
const test_count = 100
const symptom_count = 2_000  // Naming them all nearly fills the longest line.
const technician_count = 300

fn members(count: Int, member: fn(Int) -> Text) -> Text {
  "\{" + List.filled_by(count, member).join(", ") + "}"
}

fn odds(i: Int) -> Text {
  "\{\"given\": \{\"f{i % fault_count}\": 90}, \"otherwise\": 5}"
}

fn large_catalog() -> Text {
  faults = members(fault_count, i => "\"f{i}\": 1")
  symptoms = members(symptom_count, i => "\"sym{i}\": {odds(i)}")
  tests = members(test_count, i => "\"t{i}\": \{\"minutes\": {1 + i % 7}, \"failure\": {odds(i)}}")
  times = members(fault_count, i => "\"f{i}\": {1_000_000 - i}")
  van = "\{\"faults\": {faults}}"
  truck = "\{\"faults\": {faults}, \"repair_minutes\": {times}}"
  "\{\"models\": \{\"van\": {van}, \"truck\": {truck}}, \"symptoms\": {symptoms}, \"tests\": {tests}}"
}

fn start_server(port: net.Port) -> exec.Child {
  program = Env.get("PROGRAM") else panic("PROGRAM isn't set")
  command = exec.any_program(program, ["--listen", "127.0.0.1:{port}", "--catalog", "catalog.json"])
  :started(server) = exec.start(command, exec.Start { output: :pipe, error: :inherit })
    else panic("the server didn't start")
  if Exec.stream(server, :output)?.next() is none { panic("the server didn't start") }
  server
}

// Sends a request that should succeed, and returns its reply.
fn ask(client: net.Conn, line: Str) -> Text {
  client.add("{line}\n".bytes)
  var reply = ""
  while not reply.ends_with("ok\n") {
    reply.add((client.next() else panic("the server hung up")).utf8_lossy())
    if reply.starts_with("error") { panic("the server refused a request") }
  }

  reply
}

// Follows the suggestions to the end, with every test passing, and returns how many there were.
fn diagnose(client: net.Conn, opening: Str) -> Int {
  var reply = ask(client, opening), run = Set<Text>()
  while reply.lines().first_where(line => line.starts_with("next ")) is some(line) {
    name = copy (line.words().get(1) else panic("the suggestion has no name"))
    if not run.add(name) { panic("a test was suggested twice") }
    reply = ask(client, "result {name} pass")
    if reply.starts_with("left -") { panic("the budget was exceeded") }
  }

  run.size
}

// Tries each repair that's advised, until only one is left. Every fault has as many symptoms, so
// they're equally likely, and the quickest should always be next.
fn try_repairs(client: net.Conn, opening: Str) {
  var reply = ask(client, opening)
  for i in reverse 1..fault_count {
    if not reply.contains("\nfix f{i} ") { panic("the wrong repair was advised") }
    reply = ask(client, "tried f{i}")
    if not reply.contains("\nfault f{i} 0.0000\n") { panic("a fault wasn't ruled out") }
  }

  if not reply.contains("\nfix f0 1000000 1000000.0\ndo fix\n") {
    panic("the last repair is wrong")
  }
}

fn ranking(reply: Str) -> Str {
  reply.cut_text("\nfault ").1 else panic("there's no ranking")
}

// Reports every test, and then discards the results, oldest first.
fn discard_results(client: net.Conn, opening: Str) {
  first_reply = ask(client, opening)
  var reply = ""
  for i in 0..test_count { reply = ask(client, "result t{i} fail") }

  left = copy reply.lines()[0]
  for i in 0..test_count {
    reply = ask(client, "discard t{i}")
    if not reply.starts_with("{left}\ndone\n") { panic("a discarded test was taken as not run") }
  }

  if ranking(reply) != ranking(first_reply) { panic("a discarded result still has an effect") }
}

fn main() {
  port = settings.port("PORT") else panic("PORT isn't set")
  io.save("catalog.json", large_catalog())
  server = start_server(port)

  thorough = net.connect("127.0.0.1", port)
  symptoms = List.filled_by(symptom_count, i => "sym{i}").join(" ")
  if diagnose(thorough, "open van 1000000 {symptoms}") != test_count {
    panic("a test was left out")
  }

  try_repairs(net.connect("127.0.0.1", port), "open truck 1000000 {symptoms}")
  discard_results(net.connect("127.0.0.1", port), "open truck 1000000 {symptoms}")

  // A third confirm, a third abandon, and a third hang up.
  _ = tasks.map_index(technician_count, i => {
    client = net.connect("127.0.0.1", port)
    if diagnose(client, "open van 3") != 3 { panic("the budget wasn't used") }
    if i % 3 == 0 { _ = ask(client, "confirm f7") }
    if i % 3 == 1 { _ = ask(client, "abandon") }
  })

  _ = exec.stop(server, :kill, 10s)
  restarted = start_server(port)
  priors = ask(net.connect("127.0.0.1", port), "priors van")
  if priors.lines().filter(line => line.starts_with("repairs")) != ["repairs f7 100"] {
    panic("the counts are wrong")
  }

  if exec.stop(restarted, :term, 10s) is not :exited(0) { panic("the server didn't stop cleanly") }
}
