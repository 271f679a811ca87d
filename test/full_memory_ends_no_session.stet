// Fills a server that's short of memory, and has every session that got in use all that it can.
// Whatever takes up the memory, no session may be cut off, and a newcomer who's left out has to be
// told `error full`.
import net
import tasks
import ./support/catalogs { members }
import ./support/client { ask, connect, expect_reply, gets_session }
import ./support/server { serve_limited }

// Each catalog is large in a way of its own. Every symptom and test names every fault.
table Shape | models: Int | faults: Int | symptoms: Int | tests: Int | name_size: Int
    | is_timed: Bool {
  small         | 1     | 4   | 2     | 2   | 5  | true
  many_faults   | 1     | 600 | 2     | 2   | 5  | false
  long_names    | 1     | 200 | 4     | 4   | 64 | true
  many_symptoms | 1     | 10  | 2_000 | 2   | 5  | true
  many_tests    | 1     | 4   | 2     | 200 | 64 | true
  many_models   | 2_000 | 2   | 2     | 2   | 64 | false
}

fn Shape.word(self, kind: Str, i: Int) -> Text { kind + i.zero_pad(@name_size - 1) }

fn Shape.per_fault(self, number: fn(Int) -> Int) -> Text {
  members(@faults, i => "\"{@word("f", i)}\": {number(i)}")
}

fn Shape.odds(self, i: Int) -> Text {
  "\{\"given\": {@per_fault(fault => 1 + (fault + i) % 99)}, \"otherwise\": 3}"
}

fn Shape.catalog(self) -> Text {
  times = if @is_timed { ", \"repair_minutes\": {@per_fault(i => 1 + i)}" } else { "" }
  models = members(@models, i => "\"{@word("m", i)}\": \{\"faults\": {@per_fault(_ => 5)}{times}}")
  symptoms = members(@symptoms, i => "\"{@word("s", i)}\": {@odds(i)}")
  tests = members(@tests, i => "\"{@word("t", i)}\": \{\"minutes\": 1, \"failure\": {@odds(i)}}")
  "\{\"models\": {models}, \"symptoms\": {symptoms}, \"tests\": {tests}}"
}

fn Shape.opening(self) -> Text {
  "open {@word("m", 0)} 1000 {List.filled_by(@symptoms, i => @word("s", i)).join(" ")}"
}

// Opens sessions until the server is full.
fn Shape.crowd(self) -> List<net.Conn> {
  var clients = List<net.Conn>()
  loop {
    client = connect()
    if not gets_session(client, @opening()) { break }
    clients.push(client)
  }

  if clients.is_empty() { panic("nobody fit") }
  clients
}

// Makes a session as large as it can be.
fn Shape.exhaust(self, client: net.Conn) {
  for i in 0..@tests { expect_reply(client, "result {@word("t", i)} fail", "left ") }
  expect_reply(client, "discard {@word("t", 0)}", "left ")
  expect_reply(client, "result {@word("t", 0)} pass", "left ")
  for i in 1..@faults { expect_reply(client, "tried {@word("f", i)}", "left ") }
}

// Sends the longest lines, among requests whose replies overflow the network's buffers, and is slow
// to read them.
fn Shape.flood(self, client: net.Conn) {
  words = List.filled_by(4_000, i => i.hex(3)).join(" ")
  queries = ["priors {@word("m", 0)}", "catalog"]
  repeats = (100 << 10).ceil_div(queries.sum(query => ask(client, query).size))
  rounds = 5
  batch = ("{queries.join("\n")}\n".repeat(repeats) + "open van 1 {words}\n").repeat(rounds)
  last_reply = ask(client, "tried")
  _ = tasks.all(
    () => client.add("{batch}tried\n".bytes),
    () => {
      _ = tasks.sleep(1s)
      var replies = ""
      while not replies.ends_with(last_reply) {
        replies.add((client.next() else panic("a technician was cut off")).utf8_lossy())
      }

      if replies.count("\nok\n") != queries.size * repeats * rounds {
        panic("a request was refused")
      }
    },
  )
}

fn Shape.finish(self, clients: [net.Conn]) {
  _ = tasks.map_index(clients.size, i => @exhaust(clients[i]))
  _ = tasks.map_index(clients.size, i => @flood(clients[i]))
  for client in clients {
    expect_reply(client, "confirm {@word("f", 0)}", "confirmed ")
  }
}

// Half of a crowd stays, while one technician confirms repairs until there's no room for more.
fn outlast_a_growing_history() {
  shape = Shape.many_tests
  serve_limited(shape.catalog(), "16M", () => {
    var clients = shape.crowd()
    busy = clients.pop() else panic("nobody fit")
    clients.truncate(clients.size / 2)
    loop {
      expect_reply(busy, "confirm {shape.word("f", 0)}", "confirmed ")
      if not gets_session(busy, shape.opening()) { break }
    }

    if gets_session(connect(), shape.opening()) { panic("the server wasn't full") }
    shape.finish(clients)

    clients.clear()
    _ = tasks.sleep(1s)  // until the server has seen them hang up
    expect_reply(busy, shape.opening(), "session ")
  })
}

fn main() {
  for shape in Shape.all {
    Log.line("serving {shape.name}")
    serve_limited(shape.catalog(), "16M", () => shape.finish(shape.crowd()))
  }

  outlast_a_growing_history()
}
