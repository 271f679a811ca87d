// What the server learns from confirmed repairs, and from no other ending.
import tasks
import server/scenarios { close, kill, power_loss, send_sigterm, start, write_bytes, write_file }
import /src/main { small_catalog, with_server }
import ./client { learned, open_van, refusal, send }

test "a model's priors begin as the catalog has them" with scenarios {
  with_server(() => {
    expect send("ann", "priors boat") == ["error unknown_model the catalog lists the models"]
    expect send("ann", "priors van")
      == ["fault battery 0.5000", "fault starter 0.2500", "fault pump 0.2500", "ok"]
  })
}

test "a confirmed repair adds one count, to that fault of that model" with scenarios {
  with_server(() => {
    _ = send("ann", "open van 60")
    expect send("ann", "confirm battery") == ["confirmed van battery", "ok"]
    expect refusal("ann", "confirm battery") == "no_session"
    expect send("ann", "priors van") == [
      "fault battery 0.6000",
      "fault starter 0.2000",
      "fault pump 0.2000",
      "repairs battery 1",
      "ok",
    ]
    expect learned("cart") == []
  })
}

test "what's learned changes the next session's suggestion" with scenarios {
  with_server(() => {
    expect send("ann", "open van 60")[2].starts_with("next volts")
    _ = send("bo", "open van 60\nconfirm starter\nopen van 60\nconfirm pump\n".repeat(20))
    expect learned("van") == ["repairs starter 20", "repairs pump 20"]
    expect send("bo", "open van 60")[2].starts_with("next draw")
  })
}

test "a session keeps the priors that it opened with" with scenarios {
  with_server(() => {
    for name in ["ann", "bo"] { _ = send(name, "open van 60") }
    before_repairs = send("bo", "result volts pass")
    _ = send("cy", "open van 60\nconfirm pump\n".repeat(5))
    expect learned("van") == ["repairs pump 5"]

    expect send("ann", "result volts pass") == before_repairs
    expect before_repairs[2..4] == ["fault starter 0.4500", "fault pump 0.4500"]

    _ = send("ann", "abandon\nopen van 60")
    expect send("ann", "result volts pass")[2..4] == ["fault pump 0.8308", "fault starter 0.1384"]
  })
}

// Restarts the server with this catalog.
fn change_catalog(catalog: [u8]) {
  write_file("catalog.json", catalog)
  start([])
}

// It has no cart and no pump, and the van's other faults have changed places.
const reduced_catalog = `{"models": {"van": {"faults": {"starter": 1, "battery": 2}}},`
  + `"symptoms": {"noise": {"given": {"starter": 5, "battery": 5}, "otherwise": 5}}, "tests": {}}`

test "the counts of a model or fault that leaves the catalog come back with it" with scenarios {
  with_server(() => {
    _ = send("ann", "open van 60\nconfirm pump\n".repeat(2) + "open van 60\nconfirm starter")
    _ = send("ann", "open cart 60\nconfirm motor")

    change_catalog(reduced_catalog)
    expect refusal("bo", "priors cart") == "unknown_model"
    expect send("bo", "priors van")
      == ["fault starter 0.5000", "fault battery 0.5000", "repairs starter 1", "ok"]
    _ = open_van("bo")
    expect refusal("bo", "confirm pump") == "unknown_fault"
    expect send("bo", "confirm battery") == ["confirmed van battery", "ok"]

    change_catalog(small_catalog)
    expect learned("van") == ["repairs battery 1", "repairs starter 1", "repairs pump 2"]
    expect learned("cart") == ["repairs motor 1"]
    expect send("cy", "open cart 0")[3..] == ["fault motor 0.6667", "fault battery 0.3333", "ok"]
  })
}

type Ending = abandon | quit | hang_up | hang_up_midway | shutdown | crash

test "a session that ends in any other way adds nothing, even after a reconnect" with scenarios {
  ending = each(Ending.all)
  with_server(() => {
    _ = send("ann", "open van 60 dim\nresult volts fail")
    match ending {
      :abandon => expect send("ann", "abandon") == ["abandoned", "ok"]
      :quit => expect send("ann", "quit") == ["ok"]
      :hang_up => {}
      :hang_up_midway => _ = write_bytes("ann", "confirm battery", 1s)
      :shutdown => send_sigterm()
      :crash => kill()
    }

    if ending is not :abandon { close("ann") }
    if ending is :shutdown | :crash { start([]) }
    expect refusal("ann", "confirm battery") == "no_session"
    expect learned("van") == []
  })
}

test "counts last through a shutdown, a crash and a power cut" with scenarios {
  with_server(() => {
    for round in 1..=3 {
      expect send("ann", "open van 60\nconfirm pump").last_items(2) == ["confirmed van pump", "ok"]
      match round {
        1 => send_sigterm()
        2 => kill()
        else => power_loss()
      }

      close("ann")
      start([])
      expect learned("van") == ["repairs pump {round}"]
    }
  })
}

test "technicians who confirm at once each add one count" with scenarios {
  with_server(() => {
    for i in 0..3 { _ = open_van("bay-{i}") }
    replies = simulate(only: [], () => tasks.map_index(3, i => send("bay-{i}", "confirm pump")))
    expect replies.all(reply => reply == ["confirmed van pump", "ok"])
    expect learned("van") == ["repairs pump 3"]
  })
}
