// Asking what became of a session, by its id.
import tasks
import uuid { Uuid }
import server/scenarios { close, kill, set_disk_fault, start }
import /src/main { example_catalog, with_server }
import /src/typing
import ./client { expect_ids_refused, learned, open_session, open_van, refusal, send }

// ## Reconnecting

test "a technician who missed the reply can learn that the repair counted" with scenarios {
  with_server(() => {
    id = open_van("ann")
    _ = send("ann", "confirm pump")
    kill()
    start([])
    expect send("ann-again", "abandon {id}") == ["confirmed van pump", "ok"]
    expect learned("van") == ["repairs pump 1"]
  })
}

test "a confirmation that arrives after its session was abandoned doesn't count" with scenarios {
  with_server(() => {
    id = open_van("ann")
    _ = open_van("ann-again")
    expect send("ann-again", "abandon {id}") == ["abandoned", "ok"]
    expect send("ann-again", "confirm pump") == ["confirmed van pump", "ok"]

    expect refusal("ann", "confirm pump") == "abandoned"
    expect refusal("ann", "confirm pump") == "no_session"
    expect learned("van") == ["repairs pump 1"]
  })
}

test "a technician may abandon their own session by its id" with scenarios {
  with_server(() => {
    expect send("ann", "abandon {open_van("ann")}") == ["abandoned", "ok"]
    expect refusal("ann", "confirm pump") == "no_session"
  })
}

test "when a confirmation races an abandonment, both are told the same" with scenarios {
  with_server(() => {
    id = open_van("ann")
    _ = send("ann-again", "catalog")
    (confirming, abandoning) = simulate(only: [], () => {
      tasks.all(() => send("ann", "confirm pump"), () => send("ann-again", "abandon {id}"))
    })

    if abandoning == ["abandoned", "ok"] {
      expect confirming[0].starts_with("error abandoned") and learned("van") == []
    } else {
      expect confirming == ["confirmed van pump", "ok"] and abandoning == confirming
      expect learned("van") == ["repairs pump 1"]
    }
  })
}

// ## Mistyped ids

fn with_last_wrong(id: Str) -> Text {
  "{id[..id.size - 1]}{if id.ends_with("0") { "2" } else { "0" }}"
}

test "a mistyped id isn't taken for a session that didn't count" with scenarios {
  with_server(example_catalog, () => {
    id = open_session("ann", "diesel-van 30 no-crank")
    confirmed = send("ann", "confirm starter")
    expect confirmed == ["confirmed diesel-van starter", "ok"]
    close("ann")

    expect send("ann-again", "abandon {with_last_wrong(id)}")
      == ["error unknown_session check the id and send it again"]
    expect send("ann-again", "abandon {id}") == confirmed
    expect send("ann-again", "abandon {id.upper_ascii()}") == confirmed
  })
}

type Fate = open | confirmed | abandoned | dropped

test "every slip in an id is refused and changes nothing, whatever became of its session"
    with scenarios {
  fate = each(Fate.all)
  has_crashed = each(false, true)
  with_server(example_catalog, () => {
    id = open_session("ann", "diesel-van 30 no-crank")
    confirmed: List<Text> = ["confirmed diesel-van starter", "ok"]
    match fate {
      :open => {}
      :confirmed => expect send("ann", "confirm starter") == confirmed
      :abandoned => expect send("ann", "abandon") == ["abandoned", "ok"]
      :dropped => close("ann")
    }

    if has_crashed {
      kill()
      if fate is not :dropped { close("ann") }
      start([])
    }

    for name in ["ann", "bo"] { expect_ids_refused(name, typing.slips(id) + ["hello"]) }

    is_open = fate is :open and not has_crashed
    if is_open { expect send("ann", "confirm starter") == confirmed }
    if is_open or fate is :confirmed {
      expect send("bo", "abandon {id}") == confirmed
      expect learned("diesel-van") == ["repairs starter 1"]
    } else {
      expect send("bo", "abandon {id}") == ["abandoned", "ok"]
      expect learned("diesel-van") == []
    }
  })
}

test "an id that was never issued is refused" (made_up: List<Uuid>) with scenarios {
  with_server(() => {
    expect_ids_refused("ann", (made_up + [uuid.nil, uuid.max_value]).map(id => "{id}"))
  })
}

test "a session goes on after its id is mistyped, and ids are still known after a crash"
    with scenarios {
  with_server(example_catalog, () => {
    _ = send("ann", "open diesel-van 30 no-crank\nconfirm starter")

    counted = open_session("bo", "diesel-van 30 no-crank")
    for name in ["bo", "cy"] { expect_ids_refused(name, [with_last_wrong(counted)]) }
    expect send("bo", "result battery-load pass")[..2]
      == ["left 25", "next charging-voltage 5 0.368854"]
    expect send("bo", "confirm starter") == ["confirmed diesel-van starter", "ok"]

    dropped = open_session("bo", "petrol-hatchback 60 stalls")
    kill()
    start([])
    for _ in 0..2 {
      expect send("office", "abandon {dropped}") == ["abandoned", "ok"]
    }

    expect_ids_refused("office", [with_last_wrong(dropped)])
    expect send("office", "abandon {counted}") == ["confirmed diesel-van starter", "ok"]
  })
}

test "a slip in an id is refused without waiting for the disk" with scenarios {
  with_server(() => {
    id = open_van("ann")
    set_disk_fault(:slow(5m))
    _ = send("ann", "confirm pump")
    expect_ids_refused("bo", typing.slips(id))
  })
}

// A build from before ids had a check saved this. Its one session confirmed a diesel-van's starter.
const older_data = embed "../older_data/"
const older_id = "0081eee5-c37c-401d-87f2-c5177a6a8e82"

test "an older id that counted is still answered, and a slip in it is refused" with scenarios {
  saved = [("data/state_machine.0", older_data[0].1), ("data/state_machine.1", older_data[1].1)]
  with_server(example_catalog, saved, () => {
    expect_ids_refused("ann", typing.slips(older_id))
    for id in [older_id, older_id.upper_ascii()] {
      expect send("ann", "abandon {id}") == ["confirmed diesel-van starter", "ok"]
    }

    expect learned("diesel-van") == ["repairs starter 1"]
  })
}
