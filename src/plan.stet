// The order in which to try a vehicle's repairs, how long its cure is expected to take, and how
// much of that a test would save.
//
// This uses exact integers, and not a Belief's rounded weights. Those could break a tie the wrong
// way, and a long repair would magnify their error.
import big { Integer }
import ./belief { Finding, Prior }
import ./catalog { Cost, Name, Test }

pub type Minutes = Decimal(1)

// The chance that this repair cures the vehicle is in proportion to its likelihood.
data Step { fault: Name, minutes: Cost, likelihood: Integer }

// `steps` has the repairs with the highest probability per minute first. The proofs can't follow
// that sort, so the one to advise is picked separately.
pub type Plan { pub readonly first: Fix, steps: List<Step> }

// The repair that the `fix` line advises.
pub data Fix { fault: Name, minutes: Cost }

// Bayes' rule: a fault's probability is in proportion to its count times each finding's chance.
pub spec fn bayes_weight(prior: Prior, findings: [Finding]) -> Int {
  last = findings.last() else return prior.count
  percent = last.odds.percent(prior.fault)
  bayes_weight(prior, findings[..findings.size - 1])
    * if last.is_present { percent } else { 100 - percent }
}

// Whether it's for one of these faults, with that fault's time, and no other repair is likelier to
// cure the vehicle per minute. Those of earlier faults have to be less likely.
pub spec fn Fix.is_best(
  self,
  priors: [Prior],
  findings: [Finding],
  repair_minutes: Map<Name, Cost>,
) -> Bool {
  repair_minutes.get(@fault) == @minutes and any at, chosen in priors {
    chosen.fault == @fault and every i, other in priors {
      lead = bayes_weight(chosen, findings) * (repair_minutes.get(other.fault) else 0)
        - bayes_weight(other, findings) * @minutes
      repair_minutes.has(other.fault) and if i < at { lead > 0 } else { lead >= 0 }
    }
  }
}

pub fn Plan.new(priors: [Prior], findings: [Finding], repair_minutes: Map<Name, Cost>) -> Plan {
  require not priors.is_empty()
  claim result.first.is_best(priors, findings, repair_minutes)

  steps = priors.map(prior => Step {
    fault: prior.fault,
    minutes: repair_minutes[prior.fault],
    likelihood: likelihood(prior, findings),
  })

  Step { fault, minutes, .. } = steps[find_best(steps)]
  Plan { first: Fix { fault, minutes }, steps: in_order(steps) }
}

fn likelihood(prior: Prior, findings: [Finding]) -> Integer {
  claim result.value() == bayes_weight(prior, findings)

  // Percentages are gathered in an Int while they fit, since that's much faster.
  var product = Integer.from_int(1), gathered = prior.count
  for at, finding in findings {
    // Between them, the two factors hold the count and every finding so far.
    invariant product.value() * gathered == bayes_weight(prior, findings[..at])

    if gathered > Int.max_value() / 100 {
      product = product.mul_int(gathered)
      gathered = 1
    }

    gathered *= finding.percent(prior.fault)
  }

  product.mul_int(gathered)
}

// The position of the best step, and the first of equals.
fn find_best(steps: [Step]) -> Int {
  require not steps.is_empty()
  claim 0 <= result < steps.size
  claim every i, step in steps {
    if i < result { steps[result].lead(step) > 0 } else { steps[result].lead(step) >= 0 }
  }

  var best = 0
  for at, step in steps {
    invariant 0 <= best <= at and best < steps.size
    invariant every i in 0..at {
      if i < best { steps[best].lead(steps[i]) > 0 } else { steps[best].lead(steps[i]) >= 0 }
    }

    prove every i in 0..at {
      if step.lead(steps[best]) > 0 { step.lead(steps[i]) > 0 }
    } by {
      lead_carries_over(step, steps[best], steps[i])
    }

    if step.beats(steps[best]) { best = at }
  }

  best
}

fn in_order(take steps: List<Step>) -> List<Step> {
  steps.sort_with((a, b) => a.beats(b))
  steps
}

// Compares likelihoods per minute, by multiplying across.
fn Step.beats(self, other: Step) -> Bool {
  claim result == (@lead(other) > 0)

  @likelihood.mul_int(other.minutes).compare(other.likelihood.mul_int(@minutes)) > 0
}

spec fn Step.lead(self, other: Step) -> Int {
  @likelihood.value() * other.minutes - other.likelihood.value() * @minutes
}

proof fn lead_carries_over(a: Step, b: Step, c: Step) {
  claim if a.lead(b) > 0 and b.lead(c) >= 0 { a.lead(c) > 0 }

  prove a.lead(c) * b.minutes == a.lead(b) * c.minutes + b.lead(c) * a.minutes
}

// The time until the cure, if no more tests are run.
pub fn Plan.expected_minutes(self) -> Minutes {
  nearest_tenth(weighted_minutes(@steps), @total_likelihood())
}

// How much sooner the cure is expected if this test is run first. It's negative if the test takes
// longer than it saves.
pub fn Plan.saving(self, run: Test) -> Minutes {
  // A finding multiplies each likelihood by a percentage. So each outcome's weighted minutes
  // already include its chance, and are 100 times too large, which the other terms have to match.
  if_failed = weighted_minutes(@steps_after(Finding { odds: run.failure, is_present: true }))
  if_passed = weighted_minutes(@steps_after(Finding { odds: run.failure, is_present: false }))
  total = @total_likelihood().mul_int(100)
  with_test = total.mul_int(run.minutes).add(if_failed).add(if_passed)
  nearest_tenth(weighted_minutes(@steps).mul_int(100).sub(with_test), total)
}

fn Plan.steps_after(self, finding: Finding) -> List<Step> {
  in_order(@steps.map(step => Step {
    fault: step.fault,
    minutes: step.minutes,
    likelihood: step.likelihood.mul_int(finding.percent(step.fault)),
  }))
}

fn Plan.total_likelihood(self) -> Integer {
  var total = Integer.from_int(0)
  for step in @steps { total = total.add(step.likelihood) }

  total
}

// The expected minutes until one of these steps works, times their total likelihood.
fn weighted_minutes(steps: [Step]) -> Integer {
  var total = Integer.from_int(0), elapsed = 0
  for step in steps {
    elapsed += step.minutes
    total = total.add(step.likelihood.mul_int(elapsed))
  }

  total
}

fn nearest_tenth(numerator: Integer, denominator: Integer) -> Minutes {
  tenths = numerator.mul_int(10).div_rounded(denominator, :half_even)?.to_int()
    else panic("no likelihood is 0, and all the repairs' minutes fit in an Int")
  Minutes.units(tenths)
}
