// A slow, plain model of the server with small_catalog.json, written from SPEC.md and NOTES.md. It
// uses none of the server's code, and main.tests compares the two.

pub type Fault = battery | starter | pump | motor
pub type Model = van | cart
pub type Symptom = clicks | dim

pub table Check | minutes: Int {
  volts         | 5
  draw          | 10
  pressure      | 30
}

table starting_count(model: Model, fault: Fault) -> Int {
  :van  | :battery           => 2
  :van  | :starter or :pump  => 1
  :cart | :battery or :motor => 1
  _     | _                  => 0
}

table symptom_percent(symptom: Symptom, fault: Fault) -> Int {
  :clicks | :battery => 40
  :clicks | :starter => 80
  :dim    | :battery => 90
  _       | _        => 10
}

table failure_percent(check: Check, fault: Fault) -> Int {
  :volts    | :battery => 90
  :draw     | :starter => 90
  :pressure | :pump    => 99
  :pressure | _        => 1
  _         | _        => 10
}

pub fn Model.faults(self) -> List<Fault> {
  Fault.all.filter(fault => starting_count(self, fault) > 0)
}

pub data Repair { model: Model, fault: Fault }
pub data Report { check: Check, has_failed: Bool }

// All that the advice may depend on. `repairs` is those that were confirmed before it was opened.
pub data Visit {
  model: Model,
  budget: Int,
  symptoms: List<Symptom>,
  repairs: List<Repair>,
  reports: List<Report> = [],
}

pub fn Visit.has_run(self, check: Check) -> Bool { @reports.any(report => report.check == check) }

// Bayes' rule, in exact integers.
fn Visit.weight(self, fault: Fault) -> Int {
  var weight = starting_count(@model, fault)
    + @repairs.count(repair => repair == Repair { model: @model, fault })
  for symptom in Symptom.all {
    if @symptoms.has(symptom) { weight *= symptom_percent(symptom, fault) }
  }

  for report in @reports {
    percent = failure_percent(report.check, fault)
    weight *= if report.has_failed { percent } else { 100 - percent }
  }

  weight
}

fn Visit.total_weight(self) -> F64 { F64(@model.faults().sum(fault => @weight(fault))) }

fn Visit.probability(self, fault: Fault) -> F64 { F64(@weight(fault)) / @total_weight() }

fn Visit.uncertainty(self) -> F64 {
  @model.faults().sum(fault => -@probability(fault) * @probability(fault).log2())
}

// The fall in uncertainty, averaged over both results.
fn Visit.gain(self, check: Check) -> F64 {
  @uncertainty() - [true, false].sum(has_failed => {
    later = Visit { ..self, reports: @reports + [Report { check, has_failed }] }
    later.total_weight() / (100.0 * @total_weight()) * later.uncertainty()
  })
}

fn last_number(line: Str) -> F64 {
  line.words().last()?.to_float() else panic("it has no number")
}

// Expects each of the model's faults once, likeliest first, with its probability.
pub fn Visit.expect_ranking(self, lines: [Text]) {
  faults = lines.filter_map(line => Fault.from_name(try line.words().get(1)))
  expect lines.size == faults.size and faults.sorted_by(fault => Int(fault)) == @model.faults()
  expect faults.map(fault => -@weight(fault)).is_sorted()

  units = lines.map(line => (last_number(line) * 10_000.0).round())
  expect units.sum() == 10_000.0
  for i, fault in faults {
    expect lines[i].starts_with("fault {fault.name} ")
    expect (units[i] - 10_000.0 * @probability(fault)).abs() < 1.0001
    expect i == 0 or units[i] <= units[i - 1]
  }
}

// Expects the advice for this visit, and then `ok`.
pub fn Visit.expect_advice(self, lines: [Text]) {
  left = @budget - @reports.sum(report => report.check.minutes)
  expect lines[0] == "left {left}" and lines.last() == "ok"

  choices = Check.all.filter(check => {
    not @has_run(check) and check.minutes <= left and @gain(check) >= 0.5e-6
  })

  if choices.min_by(check => -@gain(check) / F64(check.minutes)) is some(best) {
    expect lines[1] == "next {best.name} {best.minutes} {@gain(best).to_fixed(6)}"
  } else {
    expect lines[1] == "done"
  }

  @expect_ranking(lines[2..lines.size - 1])
}
