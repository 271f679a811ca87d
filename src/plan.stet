// The order in which to try a vehicle's repairs, how long its cure is expected to take, and how
// much of that a test would save.
//
// This uses exact integers, and not a Belief's rounded weights. Those could break a tie the wrong
// way, and a long repair would magnify their error.
import big { Integer }
import ./belief { Finding, Prior }
import ./catalog { Cost, Name, Test }

pub type Minutes = Decimal(1)

// The chance that this repair cures the vehicle is in proportion to its likelihood.
data Step { fault: Name, minutes: Cost, likelihood: Integer }

// The repairs, with the highest probability per minute first.
pub type Plan { steps: List<Step> } where not steps.is_empty()

// The repair to try first. `expected` is the time until the cure, if no more tests are run.
pub data Fix { fault: Name, minutes: Cost, expected: Minutes }

// Equally good repairs keep the order of `priors`.
pub fn Plan.new(priors: [Prior], findings: [Finding], repair_minutes: Map<Name, Cost>) -> Plan {
  require not priors.is_empty()

  in_order(priors.map(prior => Step {
    fault: prior.fault,
    minutes: repair_minutes[prior.fault],
    likelihood: likelihood(prior, findings),
  }))
}

// Bayes' rule, without the division that all the faults share.
fn likelihood(prior: Prior, findings: [Finding]) -> Integer {
  // Percentages are gathered in an Int while they fit, since that's much faster.
  var product = Integer.from_int(1), gathered = prior.count
  for finding in findings {
    if gathered > Int.max_value() / 100 {
      product = product.mul_int(gathered)
      gathered = 1
    }

    gathered *= finding.percent(prior.fault)
  }

  product.mul_int(gathered)
}

fn in_order(take steps: List<Step>) -> Plan {
  steps.sort_with((a, b) => a.beats(b))
  Plan { steps }
}

// Compares likelihoods per minute, by multiplying across.
fn Step.beats(self, other: Step) -> Bool {
  @likelihood.mul_int(other.minutes).compare(other.likelihood.mul_int(@minutes)) > 0
}

pub fn Plan.fix(self) -> Fix {
  Step { fault, minutes, .. } = @steps[0]
  Fix { fault, minutes, expected: nearest_tenth(@weighted_minutes(), @total_likelihood()) }
}

// How much sooner the cure is expected if this test is run first. It's negative if the test takes
// longer than it saves.
pub fn Plan.saving(self, run: Test) -> Minutes {
  // A finding multiplies each likelihood by a percentage. So each outcome's weighted minutes
  // already include its chance, and are 100 times too large, which the other terms have to match.
  if_failed = @with_finding(Finding { odds: run.failure, is_present: true }).weighted_minutes()
  if_passed = @with_finding(Finding { odds: run.failure, is_present: false }).weighted_minutes()
  total = @total_likelihood().mul_int(100)
  with_test = total.mul_int(run.minutes).add(if_failed).add(if_passed)
  nearest_tenth(@weighted_minutes().mul_int(100).sub(with_test), total)
}

fn Plan.with_finding(self, finding: Finding) -> Plan {
  in_order(@steps.map(step => Step {
    fault: step.fault,
    minutes: step.minutes,
    likelihood: step.likelihood.mul_int(finding.percent(step.fault)),
  }))
}

fn Plan.total_likelihood(self) -> Integer {
  var total = Integer.from_int(0)
  for step in @steps { total = total.add(step.likelihood) }

  total
}

// The expected minutes until the cure, times the total likelihood.
fn Plan.weighted_minutes(self) -> Integer {
  var total = Integer.from_int(0), elapsed = 0
  for step in @steps {
    elapsed += step.minutes
    total = total.add(step.likelihood.mul_int(elapsed))
  }

  total
}

fn nearest_tenth(numerator: Integer, denominator: Integer) -> Minutes {
  tenths = numerator.mul_int(10).div_rounded(denominator, :half_even)?.to_int()
    else panic("no likelihood is 0, and all the repairs' minutes fit in an Int")
  Minutes.units(tenths)
}
