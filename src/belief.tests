import ./catalog { StartingCount }

fn odds(given: [(Name, Percent)], otherwise: Percent) -> Odds {
  Odds { given: Frozen.of(Map.of_pairs(given)), otherwise }
}

fn priors(counts: [Int]) -> List<Prior> {
  List.filled_by(counts.size, i => Prior { fault: "f{i}", count: counts[i] })
}

fn shown(belief: Belief) -> Text {
  belief.ranking().map(ranked => "{ranked.fault} {ranked.probability}").join(", ")
}

test "with no findings, the probabilities follow the counts" {
  expect shown(Belief(priors([1, 2, 1]), [])) == "f1 0.5000, f0 0.2500, f2 0.2500"
  expect shown(Belief(priors([1, 1, 1]), [])) == "f0 0.3334, f1 0.3333, f2 0.3333"
  expect shown(Belief(priors([7]), [])) == "f0 1.0000"
}

test "a finding points to its fault if it's present, and away from it if not" {
  sign = odds([("f0", 90)], 20)
  expect shown(Belief(priors([1, 3]), [Finding { odds: sign, is_present: true }]))
    == "f0 0.6000, f1 0.4000"
  expect shown(Belief(priors([1, 3]), [Finding { odds: sign, is_present: false }]))
    == "f1 0.9600, f0 0.0400"
}

test "a fault comes back after findings that all but ruled it out" {
  against = List.filled(500, Finding { odds: odds([("f0", 1)], 99), is_present: true })
  favoring = List.filled(501, Finding { odds: odds([("f0", 99)], 1), is_present: true })
  expect shown(Belief(priors([1, 1]), against)) == "f1 1.0000, f0 0.0000"
  expect shown(Belief(priors([1, 1]), against + favoring)) == "f0 0.9900, f1 0.0100"
}

test "faults that are all but ruled out are still listed likeliest first" {
  findings = List.filled(8, Finding { odds: odds([("f2", 99)], 1), is_present: true })
  expect shown(Belief(priors([1, 1000, 10]), findings)) == "f2 1.0000, f1 0.0000, f0 0.0000"
}

data SampleFault { count: StartingCount, percents: [Percent; 3] }
type SampleFaults = List<SampleFault> where it.size > 0

// The odds of one of the three findings.
fn sample_odds(faults: SampleFaults, which: Int) -> Odds {
  odds(List.filled_by(faults.size, i => ("f{i}", faults[i].percents[which])), 50)
}

test "the ranking agrees with Bayes' rule in exact integers" (
  faults: SampleFaults,
  seen: [Bool; 3],
) {
  products = faults.map(fault => {
    var product: Int = fault.count
    for i, percent in fault.percents {
      product *= if seen[i] { percent } else { 100 - percent }
    }

    product
  })

  findings = List.filled_by(3, i => Finding { odds: sample_odds(faults, i), is_present: seen[i] })
  ranking = Belief(priors(faults.map(fault => fault.count)), findings).ranking()
  expect ranking.map(ranked => ranked.probability).reversed().is_sorted()
  expect ranking.sum(ranked => ranked.probability) == 1

  for i, product in products {
    ranked = ranking.first_where(entry => entry.fault == "f{i}") else panic("a fault is missing")
    exact = 10_000.0 * F64(product) / F64(products.sum())
    expect (F64(ranked.probability.units) - exact).abs() < 1.0001
  }
}

// With more than this, the plain products below would underflow.
type Repeats = u8 where it <= 40

test "however strong the findings, no fault is listed above a likelier one" (
  faults: SampleFaults,
  repeats: [Repeats; 3],
) {
  var findings = List<Finding>(), products = Map<Text, F64>()
  for i, fault in faults { products["f{i}"] = F64(fault.count) }
  for which, times in repeats {
    for _ in 0..times {
      findings.push(Finding { odds: sample_odds(faults, which), is_present: true })
      for i, fault in faults { products["f{i}"] *= F64(fault.percents[which]) / 100.0 }
    }
  }

  ranking = Belief(priors(faults.map(fault => fault.count)), findings).ranking()
  for i in 1..ranking.size {
    expect products[ranking[i].fault] / products[ranking[i - 1].fault] < 1.000_000_01
  }
}

test "a test's gain is what the textbook gives" {
  even = Belief(priors([1, 1]), [])
  expect even.expected_gain(odds([("f0", 90)], 10)) == 531_004  // 1 - H(0.1)
  expect even.expected_gain(odds([("f0", 10)], 90)) == 531_004
  expect even.expected_gain(odds([("elsewhere", 90)], 10)) == 0
  expect Belief(priors([5]), []).expected_gain(odds([("f0", 90)], 10)) == 0
}

fn uncertainty(weights: [F64]) -> F64 {
  weights.sum(weight => weight / weights.sum() * (weights.sum() / weight).log2())
}

test "the gain is the fall in uncertainty, averaged over both results" (faults: SampleFaults) {
  before = faults.map(fault => F64(fault.count))
  if_failed = faults.map(fault => F64(fault.count * fault.percents[0]) / 100.0)
  if_passed = faults.map(fault => F64(fault.count * (100 - fault.percents[0])) / 100.0)
  afterward = (if_failed.sum() * uncertainty(if_failed) + if_passed.sum() * uncertainty(if_passed))
    / before.sum()

  gain = Belief(priors(faults.map(fault => fault.count)), []).expected_gain(sample_odds(faults, 0))
  expect (F64(gain) - 1e6 * (uncertainty(before) - afterward)).abs() < 0.51
}
