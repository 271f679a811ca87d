// One technician's work on one vehicle: what's been found so far, and what to do next.
import ./belief { Belief, Finding, Gain, Prior, Ranked }
import ./catalog { Cost, Name, Odds, Test }
import ./plan { Plan }
import ./refusal { Refusal }

pub type Budget = Int where 0 <= it <= 1_000_000  // in minutes

pub type Outcome = passed | failed

pub type Session {
  pub readonly priors: List<Prior>,
  pub readonly findings: List<Finding>,
  pub readonly budget: Budget,
  pub readonly minutes_spent: Int = 0,
  pub readonly tests_run: Set<Name> = Set(),  // even those whose results were discarded
  pub readonly tried: Set<Name> = Set(),      // the faults whose repairs didn't cure the vehicle
} where not priors.is_empty(), minutes_spent >= 0
  // Some fault always remains.
  claim any prior in @priors { not @tried.has(prior.fault) }

  // A result only stands for a test that has been run.
  claim every finding in @findings {
    if finding.test_name is some(name) { @tests_run.has(name) }
  }

pub data Suggestion { name: Name, minutes: Cost, gain: Gain }

// A symptom that wasn't mentioned tells nothing, since nobody may have looked for it.
pub fn Session.new(take priors: List<Prior>, symptoms: [Odds], budget: Budget) -> Session {
  require not priors.is_empty()
  claim result.budget == budget and result.tests_run.is_empty() and result.priors == old priors
  claim result.minutes_spent == 0 and result.tried.is_empty()
  claim identical(result.findings, symptoms.map(odds => Finding { odds, is_present: true }))

  Session { priors, findings: symptoms.map(odds => Finding { odds, is_present: true }), budget }
}

// This is negative if the technician chose to run a test that didn't fit.
pub fn Session.minutes_left(self) -> Int { @budget - @minutes_spent }

// Whether a result stands for this test.
pub fn Session.has_result(self, name: Name) -> Bool {
  @findings.any(finding => finding.test_name == name)
}

// Takes the result of any test, whether or not it was the one suggested.
pub fn Session.add_result(edit self, name: Name, run: Test, outcome: Outcome) fails Refusal {
  // A result is taken unless one stands, and its test is then remembered and charged for.
  claim if (old self).has_result(name) { fails :already_run } else { succeeds }
  claim @tests_run.has(name)
  claim every earlier in old @tests_run { @tests_run.has(earlier) }
  claim if succeeds { @minutes_left() == old @minutes_left() - run.minutes }
  claim @budget == old @budget and @priors == old @priors and identical(@tried, old @tried)
  claim if fails { identical(self, old self) }

  // Its outcome is added to the findings, and no other test is taken as run.
  claim if succeeds {
    identical(
      @findings,
      old @findings
        + [Finding { odds: run.failure, is_present: outcome is :failed, test_name: name }],
    )
  }

  claim every known in @tests_run { known == name or (old @tests_run).has(known) }

  if @has_result(name) { fail Refusal.already_run }
  @tests_run.add(name)
  @minutes_spent += run.minutes
  @findings.push(Finding { odds: run.failure, is_present: outcome is :failed, test_name: name })
}

// Throws away a test's result. The test has still been run, so its minutes stay spent and it's
// never suggested again.
pub fn Session.discard(edit self, name: Name) fails Refusal {
  claim if (old self).has_result(name) { succeeds } else { fails :no_result }
  claim if fails { identical(self, old self) }

  // **That result is taken out of the findings, and all else stands,** including the minutes spent.
  claim identical(@findings, (old @findings).filter(finding => finding.test_name != name))
  claim identical(self, Session { ..old self, findings: @findings })

  if not @has_result(name) { fail Refusal.no_result }

  // The others keep their order, so that a Belief's floats add up just as they would have.
  @findings.retain(finding => finding.test_name != name)
}

// Takes the news that this fault's repair didn't cure the vehicle.
pub fn Session.add_tried(edit self, fault: Str) fails Refusal {
  // It's refused for the first reason that applies, and then nothing changes.
  claim if every prior in @priors { prior.fault != fault } {
    fails :unknown_fault
  } else if (old @tried).has(fault) {
    fails :already_tried
  } else if every prior in @priors { prior.fault == fault or (old @tried).has(prior.fault) } {
    fails :last_fault
  } else {
    succeeds
  }

  claim if fails { identical(self, old self) }

  // **That fault is ruled out, and no other.** The budget and the results stand.
  claim if succeeds {
    every name: Text {
      @tried.has(name) == (name == fault or (old @tried).has(name))
    }
  }

  claim @budget == old @budget and @minutes_spent == old @minutes_spent
  claim identical(@tests_run, old @tests_run)
  claim identical(@priors, old @priors) and identical(@findings, old @findings)

  ruled_out = @priors.first_where(prior => prior.fault == fault) else fail Refusal.unknown_fault
  if @tried.has(fault) { fail Refusal.already_tried }
  if @untried().all(prior => prior.fault == fault) { fail Refusal.last_fault }
  @tried.add(ruled_out.fault)
}

// The faults that the vehicle may still have. Leaving the others out before anything is weighed
// keeps these in proportion, however unlikely they were.
pub fn Session.untried(self) -> List<Prior> { @priors.filter(prior => not @tried.has(prior.fault)) }

// The faults that were tried come last, in the catalog's order.
pub fn Session.ranking(self) -> List<Ranked> {
  claim is_permutation(result.map(ranked => ranked.fault), @priors.map(prior => prior.fault))
  claim @belief() returns _ and @belief().ranking() returns _  // so that two can be compared
  claim result[..@untried().size] == @belief().ranking()
  claim result[@untried().size..].map(ranked => ranked.fault)
    == @priors.filter(prior => @tried.has(prior.fault)).map(prior => prior.fault)

  // **A fault that was tried is shown with probability 0,** and the others share all of it.
  claim every ranked in result {
    if @tried.has(ranked.fault) { ranked.probability == 0 }
  }

  claim result.sum(ranked => ranked.probability.units) == 10_000

  ruled_out = @priors.filter(prior => @tried.has(prior.fault))
  ranking =
    @belief().ranking() + ruled_out.map(prior => Ranked { fault: prior.fault, probability: 0 })

  spec likely = @belief().ranking()
  spec untried = @untried()
  spec shown = ranking.map(ranked => ranked.fault)
  spec parted = (untried + ruled_out).map(prior => prior.fault)
  prove is_permutation(likely.map(ranked => ranked.fault), untried.map(prior => prior.fault))
  prove shown == likely.map(ranked => ranked.fault) + ruled_out.map(prior => prior.fault)
  prove parted == untried.map(prior => prior.fault) + ruled_out.map(prior => prior.fault)
  prove is_permutation(shown, parted)
  proof permutation_partition(
    @priors,
    prior => not @tried.has(prior.fault),
    prior => @tried.has(prior.fault),
  )
  proof permutation_map(untried + ruled_out, @priors, prior => prior.fault)
  proof permutation_transitive(shown, parted, @priors.map(prior => prior.fault))
  proof permutation_all(
    likely.map(ranked => ranked.fault),
    untried.map(prior => prior.fault),
    fault => not @tried.has(fault),
  )
  prove every ranked in likely { not @tried.has(ranked.fault) }
  ranking
}

// The ranking doesn't depend on the minutes, or on tests that were run and have no finding.
pub proof fn ranking_follows_evidence(a: Session, b: Session) {
  require a.priors == b.priors and identical(a.findings, b.findings)
  require every fault: Text { a.tried.has(fault) == b.tried.has(fault) }
  claim if a.ranking() returns first and b.ranking() returns second { first == second }

  filter_same(a.priors, prior => a.tried.has(prior.fault), prior => b.tried.has(prior.fault))
  prove identical(a.untried(), b.untried())
  size = a.untried().size
  if a.ranking() returns first and b.ranking() returns second {
    // The two agree on the faults that are untried, and then on those that were tried.
    prove first[..size] == second[..size]
    prove every ranked in first[size..] { a.tried.has(ranked.fault) }
    prove every ranked in second[size..] { b.tried.has(ranked.fault) }
    prove first[size..] == second[size..]
  }
}

fn Session.belief(self) -> Belief {
  // The claims on the ranking and the suggestion rely on this to weigh every finding.
  claim result == Belief(@untried(), @findings)

  Belief(@untried(), @findings)
}

pub fn Session.plan(self, repair_minutes: Map<Name, Cost>) -> Plan {
  // **A fault that was tried is never the one to fix.**
  claim not @tried.has(result.first.fault)

  // **No repair that hasn't been tried is likelier to cure the vehicle per minute.**
  claim result.first.is_best(
    @priors.filter(prior => not @tried.has(prior.fault)),
    @findings,
    repair_minutes,
  )

  Plan(@untried(), @findings, repair_minutes)
}

// Picks the test to run next, and the earliest in the catalog if several are equally good.
pub fn Session.suggest(self, tests: Map<Name, Test>) -> Suggestion? {
  // **No test is suggested twice.**
  claim if result is some(next) { not @tests_run.has(next.name) }

  // **Running the suggested test never takes the session past its budget.**
  claim if result is some(next) {
    tests.get(next.name) is some(chosen)
      and next.minutes == chosen.minutes
      and @minutes_spent + chosen.minutes <= @budget
  }

  // The suggested test is worth something, and has the gain that's shown.
  claim if result is some(next) {
    next.gain > 0 and next.gain == @belief().expected_gain(tests[next.name].failure)
  }

  // **No test that could be run has more gain per minute.** So there's no suggestion only if none
  // of them has any gain.
  claim every name, other in tests {
    if not @tests_run.has(name) and other.minutes <= @minutes_left() {
      is_as_good(result, @belief().expected_gain(other.failure), other.minutes)
    }
  }

  belief = @belief()
  minutes_left = @minutes_left()
  var best: Suggestion? = none
  for name, Test { minutes, failure } in tests {
    if @tests_run.has(name) or minutes > minutes_left { continue }
    candidate = Suggestion { name, minutes, gain: belief.expected_gain(failure) }
    if candidate.beats(best) { best = candidate }
  }

  best
}

// Compares gains per minute exactly, by multiplying across.
fn Suggestion.beats(self, best: Suggestion?) -> Bool {
  other = best else return @gain > 0
  @gain * other.minutes > other.gain * @minutes
}

spec fn is_as_good(suggestion: Suggestion?, gain: Int, minutes: Int) -> Bool {
  if suggestion is some(next) { next.gain * minutes >= gain * next.minutes } else { gain == 0 }
}
