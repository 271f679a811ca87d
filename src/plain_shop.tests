// A slow, plain model of the server with small_catalog.json, written from SPEC.md, README.md and
// NOTES.md. It uses none of the server's code, and main.tests compares the two.

pub type Fault = battery | starter | pump | motor
pub type Model = van | cart | truck
pub type Symptom = clicks | dim

pub table Check | minutes: Int {
  volts         | 5
  draw          | 10
  pressure      | 30
}

table starting_count(model: Model, fault: Fault) -> Int {
  :van   | :battery           => 2
  :van   | :starter or :pump  => 1
  :cart  | :battery or :motor => 1
  :truck | :battery           => 2
  :truck | :starter or :motor => 1
  :truck | :pump              => 3
  _      | _                  => 0
}

// Only the truck has repair times.
table repair_minutes(fault: Fault) -> Int {
  :battery => 120
  :starter => 60
  :pump    => 240
  :motor   => 15
}

table symptom_percent(symptom: Symptom, fault: Fault) -> Int {
  :clicks | :battery => 40
  :clicks | :starter => 80
  :dim    | :battery => 90
  _       | _        => 10
}

table failure_percent(check: Check, fault: Fault) -> Int {
  :volts    | :battery => 90
  :draw     | :starter => 90
  :pressure | :pump    => 99
  :pressure | _        => 1
  _         | _        => 10
}

pub fn Model.faults(self) -> List<Fault> {
  Fault.all.filter(fault => starting_count(self, fault) > 0)
}

pub data Repair { model: Model, fault: Fault }
pub data Report { check: Check, has_failed: Bool }

// All that the advice may depend on. `repairs` is those that were confirmed before it was opened.
pub data Visit {
  model: Model,
  budget: Int,
  symptoms: List<Symptom>,
  repairs: List<Repair>,
  reports: List<Report> = [],
  discarded: List<Check> = [],  // one for each report that was thrown away
  tried: List<Fault> = [],
}

pub fn Visit.untried(self) -> List<Fault> { @model.faults().filter(fault => not @tried.has(fault)) }

pub fn Visit.has_result(self, check: Check) -> Bool {
  @reports.any(report => report.check == check)
}

fn Visit.has_run(self, check: Check) -> Bool { @has_result(check) or @discarded.has(check) }

// Bayes' rule, in exact integers.
fn Visit.weight(self, fault: Fault) -> Int {
  if @tried.has(fault) { return 0 }
  var weight = starting_count(@model, fault)
    + @repairs.count(repair => repair == Repair { model: @model, fault })
  for symptom in Symptom.all {
    if @symptoms.has(symptom) { weight *= symptom_percent(symptom, fault) }
  }

  for report in @reports {
    percent = failure_percent(report.check, fault)
    weight *= if report.has_failed { percent } else { 100 - percent }
  }

  weight
}

fn Visit.total_weight(self) -> F64 { F64(@model.faults().sum(fault => @weight(fault))) }

fn Visit.probability(self, fault: Fault) -> F64 { F64(@weight(fault)) / @total_weight() }

fn Visit.uncertainty(self) -> F64 {
  @untried().sum(fault => -@probability(fault) * @probability(fault).log2())
}

// The fall in a measure, averaged over both results of the check.
fn Visit.fall(self, check: Check, measure: fn(Visit) -> F64) -> F64 {
  measure(self) - [true, false].sum(has_failed => {
    later = Visit { ..self, reports: @reports + [Report { check, has_failed }] }
    later.total_weight() / (100.0 * @total_weight()) * measure(later)
  })
}

fn Visit.gain(self, check: Check) -> F64 { @fall(check, visit => visit.uncertainty()) }

fn Visit.best_repair(self) -> Fault {
  @untried().max_by(fault => F64(@weight(fault)) / F64(repair_minutes(fault)))
    else panic("a fault always remains")
}

// The best repair's minutes, and if it doesn't work, those that are expected from then on.
fn Visit.expected_minutes(self) -> F64 {
  fault = @best_repair()
  if @untried().size == 1 { return F64(repair_minutes(fault)) }
  later = Visit { ..self, tried: @tried + [fault] }
  F64(repair_minutes(fault)) + later.total_weight() / @total_weight() * later.expected_minutes()
}

fn last_number(line: Str) -> F64 {
  line.words().last()?.to_float() else panic("it has no number")
}

// Expects each of the model's faults once, likeliest first, with its probability.
pub fn Visit.expect_ranking(self, lines: [Text]) {
  faults = lines.filter_map(line => Fault.from_name(try line.words().get(1)))
  expect lines.size == faults.size and faults.sorted_by(fault => Int(fault)) == @model.faults()
  expect faults.map(fault => -@weight(fault)).is_sorted()
  expect lines.last_items(@tried.size)
    == @model.faults().filter(fault => @tried.has(fault)).map(fault => "fault {fault.name} 0.0000")

  units = lines.map(line => (last_number(line) * 10_000.0).round())
  expect units.sum() == 10_000.0
  for i, fault in faults {
    expect lines[i].starts_with("fault {fault.name} ")
    expect (units[i] - 10_000.0 * @probability(fault)).abs() < 1.0001
    expect i == 0 or units[i] <= units[i - 1]
  }
}

// The ways to show these minutes. There are two for an exact half.
fn tenths(minutes: F64) -> List<Text> {
  [-1e-9, 1e-9].map(nudge => (minutes + nudge).to_fixed(1)).list()
}

fn Visit.expect_repair_advice(self, fix_line: Str, do_line: Str, next: Check?) {
  fault = @best_repair()
  expect tenths(@expected_minutes())
    .any(expected => fix_line == "fix {fault.name} {repair_minutes(fault)} {expected}")

  check = next else {
    expect do_line == "do fix"
    return
  }

  expect tenths(@fall(check, visit => visit.expected_minutes()) - F64(check.minutes))
    .any(saving => do_line == if last_number(saving) > 0.0 { "do test {saving}" } else { "do fix" })
}

// Expects the advice for this visit, and then `ok`.
pub fn Visit.expect_advice(self, lines: [Text]) {
  left =
    @budget - @reports.sum(report => report.check.minutes) - @discarded.sum(check => check.minutes)
  expect lines[0] == "left {left}" and lines.last() == "ok"

  choices = Check.all.filter(check => {
    not @has_run(check) and check.minutes <= left and @gain(check) >= 0.5e-6
  })

  next = choices.min_by(check => -@gain(check) / F64(check.minutes))
  if next is some(best) {
    expect lines[1] == "next {best.name} {best.minutes} {@gain(best).to_fixed(6)}"
  } else {
    expect lines[1] == "done"
  }

  if @model is :truck { @expect_repair_advice(lines[2], lines[3], next) }
  @expect_ranking(lines[if @model is :truck { 4 } else { 2 }..lines.size - 1])
}
