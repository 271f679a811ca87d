// Checks that the server doesn't turn technicians away too soon. With a catalog of 1.3 MB, hundreds
// of sessions have to fit in 256 MB, unless one model has all the faults.
import net
import tasks
import ./support/catalogs { members }
import ./support/client { connect, expect_reply, gets_session }
import ./support/server { serve_limited }

const fault_count = 4_000
const opening = "open m0 100 s0 s1 s2 s3 s4"

fn fault(i: Int) -> Text { "\"m{i / 40}-f{i % 40}\"" }

// Each symptom and test names a seventh of all the faults.
fn odds(i: Int) -> Text {
  given = members((fault_count - i % 7).ceil_div(7), n => "{fault(i % 7 + 7 * n)}: 90")
  "\{\"given\": {given}, \"otherwise\": 3}"
}

// The faults are shared out evenly among the models.
fn catalog(model_count: Int) -> Text {
  share = fault_count / model_count
  models = members(model_count, m => {
    "\"m{m}\": \{\"faults\": {members(share, i => "{fault(m * share + i)}: 5")}}"
  })

  symptoms = members(50, i => "\"s{i}\": {odds(i)}")
  tests = members(100, i => "\"t{i}\": \{\"minutes\": 5, \"failure\": {odds(i)}}")
  "\{\"models\": {models}, \"symptoms\": {symptoms}, \"tests\": {tests}}"
}

fn report_results(clients: [net.Conn], test_count: Int) {
  for i in 0..test_count {
    for client in clients {
      expect_reply(client, "result t{i} pass", "left {95 - 5 * i}\n")
    }
  }
}

fn all_fit(technician_count: Int, test_count: Int) {
  serve_limited(catalog(100), "256M", () => {
    clients = List.filled_by(technician_count, _ => connect())
    for client in clients { expect_reply(client, opening, "session ") }
    report_results(clients, test_count)
  })
}

fn those_who_fit_finish() {
  serve_limited(catalog(1), "256M", () => {
    var clients = List.filled_by(250, _ => connect())
    expect_reply(clients[0], opening, "session ")
    var admitted: List<net.Conn> = [clients.remove(0)]
    for client in take clients {
      if gets_session(client, opening) { admitted.push(client) }
    }

    report_results(admitted, 12)
    for client in admitted {
      expect_reply(client, "confirm m0-f0", "confirmed m0 m0-f0\n")
    }

    admitted.clear()
    _ = tasks.sleep(1s)  // until the server has seen them hang up
    expect_reply(connect(), opening, "session ")
  })
}

fn main() {
  all_fit(300, 12)
  all_fit(50, 100)
  those_who_fit_finish()
}
