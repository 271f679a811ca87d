// A slow, plain model of the server with small_catalog.json, written from SPEC.md, README.md and
// NOTES.md. It uses none of the server's code, and the scenes at the end compare the two.
import server/scenarios { close, power_loss, start, write_bytes }
import /src/main { with_server }
import /src/typing
import ./client { expect_ids_refused, learned, refusal, send }

// ## The catalog

type Fault = battery | starter | pump | motor
type Model = van | cart | truck
type Symptom = clicks | dim

table Check | minutes: Int {
  volts     | 5
  draw      | 10
  pressure  | 30
}

table starting_count(model: Model, fault: Fault) -> Int {
  :van   | :battery           => 2
  :van   | :starter or :pump  => 1
  :cart  | :battery or :motor => 1
  :truck | :battery           => 2
  :truck | :starter or :motor => 1
  :truck | :pump              => 3
  _      | _                  => 0
}

// Only the truck has repair times.
table repair_minutes(fault: Fault) -> Int {
  :battery => 120
  :starter => 60
  :pump    => 240
  :motor   => 15
}

table symptom_percent(symptom: Symptom, fault: Fault) -> Int {
  :clicks | :battery => 40
  :clicks | :starter => 80
  :dim    | :battery => 90
  _       | _        => 10
}

table failure_percent(check: Check, fault: Fault) -> Int {
  :volts    | :battery => 90
  :draw     | :starter => 90
  :pressure | :pump    => 99
  :pressure | _        => 1
  _         | _        => 10
}

fn Model.faults(self) -> List<Fault> { Fault.all.filter(fault => starting_count(self, fault) > 0) }

// ## The advice for one vehicle

data Repair { model: Model, fault: Fault }
data TestResult { check: Check, has_failed: Bool }

// All that the advice may depend on. `repairs` is those that were confirmed before it was opened.
data Visit {
  model: Model,
  budget: Int,
  symptoms: List<Symptom>,
  repairs: List<Repair>,
  standing: List<TestResult> = [],
  discarded: List<Check> = [],  // one for each result that was thrown away
  tried: List<Fault> = [],
}

fn Visit.untried(self) -> List<Fault> { @model.faults().filter(fault => not @tried.has(fault)) }

fn Visit.has_result(self, check: Check) -> Bool {
  @standing.any(test_result => test_result.check == check)
}

fn Visit.has_run(self, check: Check) -> Bool { @has_result(check) or @discarded.has(check) }

// Bayes' rule, in exact integers.
fn Visit.weight(self, fault: Fault) -> Int {
  if @tried.has(fault) { return 0 }
  var weight = starting_count(@model, fault)
    + @repairs.count(repair => repair == Repair { model: @model, fault })
  for symptom in Symptom.all {
    if @symptoms.has(symptom) { weight *= symptom_percent(symptom, fault) }
  }

  for test_result in @standing {
    percent = failure_percent(test_result.check, fault)
    weight *= if test_result.has_failed { percent } else { 100 - percent }
  }

  weight
}

fn Visit.total_weight(self) -> F64 { F64(@model.faults().sum(fault => @weight(fault))) }

fn Visit.probability(self, fault: Fault) -> F64 { F64(@weight(fault)) / @total_weight() }

fn Visit.uncertainty(self) -> F64 {
  @untried().sum(fault => -@probability(fault) * @probability(fault).log2())
}

// The fall in a measure, averaged over both results of the check.
fn Visit.fall(self, check: Check, measure: fn(Visit) -> F64) -> F64 {
  measure(self) - [true, false].sum(has_failed => {
    later = Visit { ..self, standing: @standing + [TestResult { check, has_failed }] }
    later.total_weight() / (100.0 * @total_weight()) * measure(later)
  })
}

fn Visit.gain(self, check: Check) -> F64 { @fall(check, visit => visit.uncertainty()) }

fn Visit.best_repair(self) -> Fault {
  @untried().max_by(fault => F64(@weight(fault)) / F64(repair_minutes(fault)))
    else panic("a fault always remains")
}

// The best repair's minutes, and if it doesn't work, those that are expected from then on.
fn Visit.expected_minutes(self) -> F64 {
  fault = @best_repair()
  if @untried().size == 1 { return F64(repair_minutes(fault)) }
  later = Visit { ..self, tried: @tried + [fault] }
  F64(repair_minutes(fault)) + later.total_weight() / @total_weight() * later.expected_minutes()
}

fn last_number(line: Str) -> F64 {
  line.words().last()?.to_float() else panic("it has no number")
}

// Expects each of the model's faults once, likeliest first, with its probability.
fn Visit.expect_ranking(self, lines: [Text]) {
  faults = lines.filter_map(line => Fault.from_name(try line.words().get(1)))
  expect lines.size == faults.size and faults.sorted_by(fault => Int(fault)) == @model.faults()
  expect faults.map(fault => -@weight(fault)).is_sorted()
  expect lines.last_items(@tried.size)
    == @model.faults().filter(fault => @tried.has(fault)).map(fault => "fault {fault.name} 0.0000")

  units = lines.map(line => (last_number(line) * 10_000.0).round())
  expect units.sum() == 10_000.0
  for i, fault in faults {
    expect lines[i].starts_with("fault {fault.name} ")
    expect (units[i] - 10_000.0 * @probability(fault)).abs() < 1.0001
    expect i == 0 or units[i] <= units[i - 1]
  }
}

// The ways to show these minutes. There are two for an exact half.
fn tenths(minutes: F64) -> List<Text> {
  [-1e-9, 1e-9].map(nudge => (minutes + nudge).to_fixed(1)).list()
}

fn Visit.expect_repair_advice(self, fix_line: Str, do_line: Str, next: Check?) {
  fault = @best_repair()
  expect tenths(@expected_minutes())
    .any(expected => fix_line == "fix {fault.name} {repair_minutes(fault)} {expected}")

  check = next else {
    expect do_line == "do fix"
    return
  }

  expect tenths(@fall(check, visit => visit.expected_minutes()) - F64(check.minutes))
    .any(saving => do_line == if last_number(saving) > 0.0 { "do test {saving}" } else { "do fix" })
}

// Expects the advice for this visit, and then `ok`.
fn Visit.expect_advice(self, lines: [Text]) {
  left = @budget
    - @standing.sum(test_result => test_result.check.minutes)
    - @discarded.sum(check => check.minutes)
  expect lines[0] == "left {left}" and lines.last() == "ok"

  choices = Check.all.filter(check => {
    not @has_run(check) and check.minutes <= left and @gain(check) >= 0.5e-6
  })

  next = choices.min_by(check => -@gain(check) / F64(check.minutes))
  if next is some(best) {
    expect lines[1] == "next {best.name} {best.minutes} {@gain(best).to_fixed(6)}"
  } else {
    expect lines[1] == "done"
  }

  if @model is :truck { @expect_repair_advice(lines[2], lines[3], next) }
  @expect_ranking(lines[if @model is :truck { 4 } else { 2 }..lines.size - 1])
}

// ## A shop with two bays

// These are at and beside the tests' minutes and their sums.
const budgets = [60, 45, 44, 35, 30, 29, 15, 14, 10, 5, 4, 0]

type BudgetChoice = u8 where it < 12
type Symptoms = List<Symptom> where it.size <= 3
data Opening { model: Model, budget: BudgetChoice, symptoms: Symptoms }

type Bay = ann | bo

type Action =
  | open(Opening)
  | result(TestResult)
  | discard(Check)
  | tried(Fault)
  | confirm(Fault)
  | abandon
  | abandon_the_other  // names the other bay's latest session, which may have ended
  | mistype(owner: Bay, slip: u16)
  | hang_up
  | power_cut

// A bay's latest session. `visit` is none once its technician knows that it has ended.
data BayState {
  id: Text = "",
  visit: Visit? = none,
  is_abandoned: Bool = false,
  repair: Repair? = none,
}

// Its methods send a request to the server, and expect the reply that the model works out.
type Shop { bays: [BayState; 2], repairs: List<Repair> = [] }

fn ending_reply(repair: Repair?) -> List<Text> {
  counted = repair else return ["abandoned", "ok"]
  ["confirmed {counted.model.name} {counted.fault.name}", "ok"]
}

fn Shop.open(edit self, bay: Bay, opening: Opening) {
  Opening { model, symptoms, .. } = opening
  budget = budgets[opening.budget]
  line = "open {model.name} {budget} {symptoms.map(symptom => symptom.name).join(" ")}"
  if @bays[Int(bay)].visit is not none {
    expect refusal(bay.name, line) == "session_open"
    return
  }

  reply = send(bay.name, line)
  visit = Visit { model, budget, symptoms, repairs: @repairs }
  visit.expect_advice(reply[1..])
  @bays[Int(bay)] = BayState { id: reply[0].trim_prefix("session "), visit }
}

fn Shop.add_result(edit self, bay: Bay, test_result: TestResult) {
  line = "result {test_result.check.name} {if test_result.has_failed { "fail" } else { "pass" }}"
  edit visit = @bays[Int(bay)].visit else {
    expect refusal(bay.name, line) == "no_session"
    return
  }

  if visit.has_result(test_result.check) {
    expect refusal(bay.name, line) == "already_run"
  } else {
    visit.standing.push(test_result)
    visit.expect_advice(send(bay.name, line))
  }
}

fn Shop.discard(edit self, bay: Bay, check: Check) {
  line = "discard {check.name}"
  edit visit = @bays[Int(bay)].visit else {
    expect refusal(bay.name, line) == "no_session"
    return
  }

  if visit.has_result(check) {
    visit.standing.retain(test_result => test_result.check != check)
    visit.discarded.push(check)
    visit.expect_advice(send(bay.name, line))
  } else {
    expect refusal(bay.name, line) == "no_result"
  }
}

fn Shop.add_tried(edit self, bay: Bay, fault: Fault) {
  line = "tried {fault.name}"
  edit visit = @bays[Int(bay)].visit else {
    expect refusal(bay.name, line) == "no_session"
    return
  }

  if not visit.model.faults().has(fault) {
    expect refusal(bay.name, line) == "unknown_fault"
  } else if visit.tried.has(fault) {
    expect refusal(bay.name, line) == "already_tried"
  } else if visit.untried() == [fault] {
    expect refusal(bay.name, line) == "last_fault"
  } else {
    visit.tried.push(fault)
    visit.expect_advice(send(bay.name, line))
  }
}

fn Shop.confirm(edit self, bay: Bay, fault: Fault) {
  line = "confirm {fault.name}"
  edit state = @bays[Int(bay)]
  model = state.visit?.model else {
    expect refusal(bay.name, line) == "no_session"
    return
  }

  if not model.faults().has(fault) {
    expect refusal(bay.name, line) == "unknown_fault"
    return
  }

  state.visit = none
  if state.is_abandoned {
    expect refusal(bay.name, line) == "abandoned"
  } else {
    state.repair = Repair { model, fault }
    expect send(bay.name, line) == ending_reply(state.repair)
    @repairs.push(Repair { model, fault })
  }
}

fn Shop.act(edit self, bay: Bay, action: Action) {
  match action {
    :open(opening) => @open(bay, opening)
    :result(test_result) => @add_result(bay, test_result)
    :discard(check) => @discard(bay, check)
    :tried(fault) => @add_tried(bay, fault)
    :confirm(fault) => @confirm(bay, fault)
    :abandon => if @bays[Int(bay)].visit.take() is none {
      expect refusal(bay.name, "abandon") == "no_session"
    } else {
      expect send(bay.name, "abandon") == ["abandoned", "ok"]
    }
    :abandon_the_other => {
      edit other = @bays[1 - Int(bay)]
      other.is_abandoned = true
      expect send(bay.name, "abandon {other.id}") == ending_reply(other.repair)
    }
    :mistype(owner, slip) => {
      slips = typing.slips(@bays[Int(owner)].id)
      expect_ids_refused(bay.name, [slips[slip % slips.size]])
    }
    :hang_up => {
      _ = write_bytes(bay.name, "confirm battery", 1s)  // The line never ends.
      close(bay.name)
      @bays[Int(bay)].visit = none
    }
    :power_cut => {
      power_loss()
      start([])
      for each_bay in Bay.all { @act(each_bay, :hang_up) }
    }
  }
}

fn Shop.expect_priors(self, model: Model) {
  faults = model.faults()
  reply = send("office", "priors {model.name}")
  Visit { model, budget: 0, symptoms: [], repairs: @repairs }.expect_ranking(reply[..faults.size])
  expect learned(model.name) == faults.filter_map(fault => {
    count = @repairs.count(repair => repair == Repair { model, fault })
    if count > 0 { "repairs {fault.name} {count}" } else { none }
  })
}

// ## The server against the model

// Each round begins with both bays trying to open a session, so that most actions find one.
type Actions = List<(Bay, Action)> where it.size <= 8
data Round { openings: [Opening; 2], actions: Actions }

test "every reply agrees with a plain model of the shop" (rounds: [Round; 3]) with scenarios {
  set_time_limit(120s)
  with_server(() => {
    var shop = Shop { bays: [BayState {}, BayState {}] }
    for round in rounds {
      for bay in Bay.all { shop.open(bay, round.openings[Int(bay)]) }
      for (bay, action) in round.actions { shop.act(bay, action) }
      for model in Model.all { shop.expect_priors(model) }
    }
  })
}

test "the advice follows every order and outcome of the tests" with scenarios {
  model = each(Model.all)
  with_server(() => {
    var shop = Shop { bays: [BayState {}, BayState {}] }
    for first in Check.all {
      for step in [1, 2] {
        for outcomes in 0..8 {
          shop.open(:ann, Opening {
            model,
            budget: u8((outcomes + 4 * step) % 12),
            symptoms: [:clicks],
          })

          for i in 0..3 {
            check = Check.all[(Int(first) + step * i) % 3]
            shop.add_result(:ann, TestResult { check, has_failed: (outcomes >> i) % 2 == 1 })
          }

          shop.confirm(:ann, model.faults()[outcomes % model.faults().size])
        }
      }
    }

    shop.expect_priors(model)
  })
}

test "the advice follows repairs that are tried between the tests" with scenarios {
  model = each(Model.all)
  with_server(() => {
    var shop = Shop { bays: [BayState {}, BayState {}] }
    for first in 0..4 {
      for outcomes in 0..8 {
        shop.open(:ann, Opening { model, budget: u8(outcomes % 3), symptoms: [:dim] })
        for i, check in Check.all {
          shop.add_tried(:ann, Fault.all[(first + 3 * i) % 4])
          shop.add_result(:ann, TestResult { check, has_failed: (outcomes >> i) % 2 == 1 })
        }

        for fault in Fault.all { shop.add_tried(:ann, fault) }
        shop.confirm(:ann, model.faults()[outcomes % model.faults().size])
      }
    }

    shop.expect_priors(model)
  })
}

test "the advice follows results that are discarded and taken again" with scenarios {
  model = each(Model.all)
  budget = each(0, 1, 5)
  with_server(() => {
    var shop = Shop { bays: [BayState {}, BayState {}] }
    for bad in Check.all {
      for outcomes in 0..8 {
        shop.open(:ann, Opening { model, budget: u8(budget), symptoms: [:clicks] })
        for i, check in Check.all {
          shop.add_result(:ann, TestResult { check, has_failed: (outcomes >> i) % 2 == 1 })
          shop.discard(:ann, bad)
        }

        shop.add_tried(:ann, Fault.all[outcomes % 4])
        for has_failed in [true, false] {
          for check in Check.all { shop.add_result(:ann, TestResult { check, has_failed }) }
          for check in Check.all { shop.discard(:ann, check) }
        }

        shop.confirm(:ann, model.faults()[outcomes % model.faults().size])
      }
    }

    shop.expect_priors(model)
  })
}
