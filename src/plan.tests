import ./catalog { Odds, Percent, StartingCount }

// Takes each fault's count and repair time, and names the faults f0, f1 and so on.
fn plan(faults: [(Int, Cost)], findings: [Finding] = []) -> Plan {
  priors = List.filled_by(faults.size, i => Prior { fault: "f{i}", count: faults[i].0 })
  Plan(
    priors,
    findings,
    Map.of_pairs(List.filled_by(faults.size, i => (priors[i].fault, faults[i].1))),
  )
}

fn odds(percents: [Percent]) -> Odds {
  given: List<(Name, Percent)> = List.filled_by(percents.size, i => ("f{i}", percents[i]))
  Odds { given: Frozen.of(Map.of_pairs(given)), otherwise: 50 }
}

fn seen(percents: [Percent]) -> Finding { Finding { odds: odds(percents), is_present: true } }

fn Plan.shown(self) -> Text { "{@first.fault} {@first.minutes} {@expected_minutes()}" }

test "a quick repair comes before a slow one that's likelier" {
  expect plan([(6, 120), (3, 20), (1, 10)]).shown() == "f1 20 99.0"
  expect plan([(7, 45)]).shown() == "f0 45 45.0"
}

test "of equal repairs the first is chosen, however many findings made them equal" {
  times = each(0, 1, 9, 10, 333, 2_000)

  // 6 × 35 = 15 × 14, so these cancel out.
  findings = List.filled(times, seen([6, 15])) + List.filled(times, seen([35, 14]))
  expect plan([(6, 20), (3, 10)], findings).shown() == "f0 20 23.3"
  expect plan([(3, 10), (6, 20)], findings).shown() == "f0 10 23.3"
}

test "a repair that's better by one part in a trillion is chosen" {
  expect plan([(1_000_000, 999_999), (999_999, 999_998)]).first.fault == "f1"
}

test "many unlikely faults with long repairs still add to the expected time" {
  // Each has a chance of 4 in 10^13, and they take 2 × 10^12 minutes to reach, in all.
  faults: List<(Int, Cost)> = [(2_500_000_000_000, 1)] + List.filled(2_000, (1, 1_000_000))
  expect plan(faults).expected_minutes() == 1.8
}

data SampleFault { count: StartingCount, minutes: Cost, symptom: Percent, failure: Percent }
type SampleFaults = List<SampleFault> where 1 <= it.size <= 5

// The least expected time over every order of the repairs, which have these chances and minutes.
fn quickest_cure(repairs: [(F64, Cost)]) -> F64 {
  uncured = repairs.sum(repair => repair.0)
  times = List.filled_by(repairs.size, first => {
    uncured * F64(repairs[first].1) + quickest_cure(repairs[..first] + repairs[first + 1..])
  })

  times.min() else 0.0
}

fn sample_plan(faults: SampleFaults) -> Plan {
  findings = [seen(faults.map(fault => fault.symptom))]
  plan(faults.map(fault => (fault.count, fault.minutes)), findings)
}

fn sample_repairs(faults: SampleFaults) -> List<(F64, Cost)> {
  total = faults.sum(fault => F64(fault.count * fault.symptom))
  faults.map(fault => (F64(fault.count * fault.symptom) / total, fault.minutes))
}

fn is_nearest_tenth(shown: Minutes, exact: F64) -> Bool {
  (F64(shown.units) - 10.0 * exact).abs() < 0.500_001
}

test "no order of the repairs is expected to cure the vehicle sooner" (faults: SampleFaults) {
  expect is_nearest_tenth(
    sample_plan(faults).expected_minutes(),
    quickest_cure(sample_repairs(faults)),
  )
}

test "a test saves the fall in the expected time, less its own minutes" (
  faults: SampleFaults,
  minutes: Cost,
) {
  repairs = sample_repairs(faults)
  afterward = [true, false].sum(has_failed => {
    quickest_cure(List.filled_by(faults.size, i => {
      percent = if has_failed { faults[i].failure } else { 100 - faults[i].failure }
      (repairs[i].0 * F64(percent) / 100.0, repairs[i].1)
    }))
  })

  run = Test { minutes, failure: odds(faults.map(fault => fault.failure)) }
  exact = quickest_cure(repairs) - F64(minutes) - afterward
  expect is_nearest_tenth(sample_plan(faults).saving(run), exact)
}
