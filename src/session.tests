import json
import ./catalog { Catalog }

const small_catalog: [u8] = embed "small_catalog.json"

fn tests() -> Map<Name, Test> { json.decode<Catalog>(small_catalog).tests }

fn van(budget: Budget) -> Session {
  priors: List<Prior> = [
    Prior { fault: "battery", count: 2 },
    Prior { fault: "starter", count: 1 },
    Prior { fault: "pump", count: 1 },
  ]
  Session(priors, [], budget)
}

fn Session.next_name(self) -> Text { @suggest(tests())?.name else "none" }

fn Session.run_test(edit self, name: Name, outcome: Outcome) {
  @add_result(name, tests()[name], outcome)
}

test "a quick test comes before a slow one that would reveal more" {
  var session = van(60)
  expect session.belief().expected_gain(tests()["pressure"].failure) > 531_004
  expect session.suggest(tests()) == Suggestion { name: "volts", minutes: 5, gain: 531_004 }

  session.run_test("volts", :passed)
  expect session.next_name() == "draw"
  session.run_test("draw", :passed)
  expect session.next_name() == "pressure"
  session.run_test("pressure", :failed)
  expect session.next_name() == "none"
  expect session.ranking()[0].fault == "pump" and session.minutes_left() == 15
}

test "a test may use the last minute, and no more" {
  expect van(5).next_name() == "volts"
  expect van(4).next_name() == "none"
  expect van(0).next_name() == "none"
}

test "a test that didn't fit still counts as evidence, and ends the suggestions" {
  var session = van(20)
  session.run_test("pressure", :failed)
  expect session.minutes_left() == -10 and session.next_name() == "none"
  expect session.ranking()[0].fault == "pump"
}

test "a second result for a test is refused" {
  var session = van(60)
  session.run_test("volts", :failed)
  expect session.run_test("volts", :passed) fails :already_run
  expect session.ranking()[0].probability == 0.9 and session.minutes_left() == 55
}

test "a tie goes to the earlier test, and an empty catalog suggests nothing" {
  volts = tests()["volts"]
  expect van(60).suggest(Map.of_pairs([("z", volts), ("a", volts)]))?.name == "z"
  expect van(60).suggest(Map()) is none
}

test "a test that can't tell the model's faults apart is never suggested" {
  var cart =
    Session([Prior { fault: "battery", count: 1 }, Prior { fault: "motor", count: 1 }], [], 60)
  cart.run_test("volts", :passed)
  expect cart.next_name() == "none"
}

test "following the suggestions repeats nothing and stays in budget" (
  budget: u8,
  failures: [Bool; 3],
) {
  var session = van(budget), names = List<Text>(), spent = 0
  while session.suggest(tests()) is some(next) {
    expect not names.has(next.name)
    session.run_test(next.name, if failures[names.size] { :failed } else { :passed })
    names.push(next.name)
    spent += tests()[next.name].minutes
    expect spent <= budget
  }
}

fn Session.shown(self) -> Text {
  @ranking().map(ranked => "{ranked.fault} {ranked.probability}").join(", ")
}

test "faults that were tried come last, in the catalog's order, and the last can't be tried" {
  var session = van(60)
  session.add_tried("pump")
  expect session.shown() == "battery 0.6667, starter 0.3333, pump 0.0000"
  session.add_tried("battery")
  expect session.shown() == "starter 1.0000, battery 0.0000, pump 0.0000"

  expect session.add_tried("motor") fails :unknown_fault
  expect session.add_tried("pump") fails :already_tried
  expect session.add_tried("starter") fails :last_fault
  expect session.shown() == "starter 1.0000, battery 0.0000, pump 0.0000"
  expect session.next_name() == "none" and session.minutes_left() == 60
}

test "the faults that remain keep their proportions, however unlikely they were" {
  sign = Odds { given: Frozen.of(Map.of_pairs([("pump", 99)])), otherwise: 1 }
  var session = Session(van(60).priors, List.filled(500, sign), 60)
  expect session.shown() == "pump 1.0000, battery 0.0000, starter 0.0000"
  expect session.next_name() == "none"

  session.add_tried("pump")
  expect session.shown() == "battery 0.6667, starter 0.3333, pump 0.0000"
  expect session.next_name() == "volts"
}

test "a fault that was tried is listed below one that's only shown as 0" {
  sign = Odds { given: Frozen.of(Map.of_pairs([("pump", 1)])), otherwise: 99 }
  var session = Session(van(60).priors, List.filled(500, sign), 60)
  session.add_tried("battery")
  expect session.shown() == "starter 1.0000, pump 0.0000, battery 0.0000"
}
