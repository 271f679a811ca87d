// What a technician has said about the vehicle in hand. It's worked out from their requests alone,
// and only proofs use it, to tie the advice that's sent to what was typed.
part discard_proof

import ./belief { Finding }
import ./catalog { Catalog, Odds }
import ./protocol { Request }
import ./session { Outcome, Session }

pub spec data TestResult { name: Text, outcome: Outcome }

pub spec data Worksheet {
  model: Text,
  budget: Int,
  symptoms: List<Text>,
  accepted: List<TestResult>,  // every result that was accepted
  standing: List<TestResult>,  // those that haven't been discarded
  tried: List<Text>,
}

pub spec fn blank() -> Worksheet {
  Worksheet { model: "", budget: 0, symptoms: [], accepted: [], standing: [], tried: [] }
}

// The worksheet once this request has been accepted.
pub spec fn Worksheet.with_request(self, request: Request) -> Worksheet {
  match request {
    :open(model, budget, symptoms) => Worksheet {
      model,
      budget,
      symptoms: symptoms.keys(),
      accepted: [],
      standing: [],
      tried: [],
    }
    :result(name, outcome) => Worksheet {
      ..self,
      accepted: @accepted + [TestResult { name, outcome }],
      standing: @standing + [TestResult { name, outcome }],
    }
    :discard(name) => Worksheet {
      ..self,
      standing: @standing.filter(test_result => test_result.name != name),
    }
    :tried(fault) => Worksheet { ..self, tried: @tried + [fault] }
    :confirm(_) | :abandon(_) | :priors(_) | :catalog | :quit => self
  }
}

pub spec fn Worksheet.has_run(self, name: Str) -> Bool {
  @accepted.any(test_result => test_result.name == name)
}

pub spec fn Worksheet.has_result(self, name: Str) -> Bool {
  @standing.any(test_result => test_result.name == name)
}

pub spec fn Worksheet.may_have(self, fault: Str, catalog: Catalog) -> Bool {
  catalog.models.get(@model) is some(model) and model.faults.has(fault)
}

// Whether it's one of the model's faults and hasn't been tried, and the same is true of another.
pub spec fn Worksheet.may_try(self, fault: Str, catalog: Catalog) -> Bool {
  catalog.models.get(@model) is some(model)
    and model.faults.has(fault)
    and not @tried.has(fault)
    and any other in model.faults.keys() { other != fault and not @tried.has(other) }
}

pub spec fn Worksheet.minutes_spent(self, catalog: Catalog) -> Int {
  @accepted.sum(test_result => catalog.tests.get(test_result.name)?.minutes else 0)
}

// Whether the session holds all of this, and nothing else.
pub spec fn Worksheet.is_held_by(self, session: Session, catalog: Catalog) -> Bool {
  opaque
  @has_suspects_of(session, catalog)
    and @has_tests_of(session, catalog)
    and @has_tried_of(session)
    and @has_findings_of(session.findings, catalog)
}

spec fn Worksheet.has_suspects_of(self, session: Session, catalog: Catalog) -> Bool {
  catalog.models.get(@model) is some(model)
    and session.priors.map(prior => prior.fault) == model.faults.keys()
}

spec fn Worksheet.has_tests_of(self, session: Session, catalog: Catalog) -> Bool {
  session.budget == @budget
    and session.minutes_spent == @minutes_spent(catalog)
    and every test_result in @accepted { session.tests_run.has(test_result.name) }
    and every name in session.tests_run { @has_run(name) }
}

spec fn Worksheet.has_tried_of(self, session: Session) -> Bool {
  every fault: Text { session.tried.has(fault) == @tried.has(fault) }
}

spec fn Worksheet.has_findings_of(self, findings: [Finding], catalog: Catalog) -> Bool {
  identical(findings.map(finding => entry_of(finding)), @entries(catalog))
}

spec fn Worksheet.entries(self, catalog: Catalog) -> [Entry] {
  @symptoms.map(name => symptom_entry(name, catalog))
    + @standing.map(test_result => test_result.entry(catalog))
}

// A finding as the worksheet has it. Its odds are none if the catalog lacks its name.
spec data Entry { odds: Odds?, is_present: Bool, test_name: Text? }

spec fn entry_of(finding: Finding) -> Entry {
  Entry { odds: finding.odds, is_present: finding.is_present, test_name: finding.test_name }
}

spec fn symptom_entry(name: Str, catalog: Catalog) -> Entry {
  Entry { odds: catalog.symptoms.get(name), is_present: true, test_name: none }
}

spec fn TestResult.entry(self, catalog: Catalog) -> Entry {
  Entry {
    odds: catalog.tests.get(@name)?.failure,
    is_present: @outcome is :failed,
    test_name: @name,
  }
}

// A new session's findings are just the symptoms.
pub proof fn symptoms_agree(sheet: Worksheet, findings: [Finding], catalog: Catalog) {
  require sheet.standing.size == 0 and findings.size == sheet.symptoms.size
  require every i, name in sheet.symptoms {
    identical(entry_of(findings[i]), symptom_entry(name, catalog))
  }

  claim sheet.has_findings_of(findings, catalog)
}

// The session and the worksheet agree on whether a result stands, which it only can for a test in
// the catalog.
pub proof fn results_agree(sheet: Worksheet, session: Session, name: Str, catalog: Catalog) {
  require sheet.is_held_by(session, catalog)
  claim sheet.has_result(name) == session.findings.any(finding => finding.test_name == name)
  claim if sheet.has_result(name) { catalog.tests.has(name) }
}

// Taking a test's finding out of a session does just what `discard` does to the worksheet.
pub proof fn discards_agree(sheet: Worksheet, findings: [Finding], name: Text, catalog: Catalog) {
  require sheet.has_findings_of(findings, catalog)
  claim sheet.with_request(:discard(name))
    .has_findings_of(findings.filter(finding => finding.test_name != name), catalog)

  symptoms = sheet.symptoms.map(symptom => symptom_entry(symptom, catalog))
  results = sheet.standing.map(test_result => test_result.entry(catalog))
  filter_join(symptoms, results, entry => entry.test_name != name)
  prove identical(
    results.filter(entry => entry.test_name != name),
    sheet.standing
      .filter(test_result => test_result.name != name)
      .map(test_result => test_result.entry(catalog)),
  )
  prove identical(
    findings.map(finding => entry_of(finding)).filter(entry => entry.test_name != name),
    findings.filter(finding => finding.test_name != name).map(finding => entry_of(finding)),
  )
}

// What a session that holds the worksheet may advise, in the technician's own terms.
pub proof fn advice_fits(sheet: Worksheet, session: Session, catalog: Catalog) {
  require sheet.is_held_by(session, catalog)

  // **I'm never told to run a test that I've reported, even if I discarded its result, or one that
  // would go over my budget.**
  claim if session.suggest(catalog.tests) is some(next) {
    not sheet.has_run(next.name)
      and sheet.minutes_spent(catalog) + catalog.tests[next.name].minutes <= sheet.budget
  }

  claim session.minutes_left() == sheet.budget - sheet.minutes_spent(catalog)

  // **I'm shown each of my model's faults once.**
  claim if session.ranking() returns ranking {
    is_permutation(ranking.map(ranked => ranked.fault), catalog.models[sheet.model].faults.keys())
  }

  // **Those that I've tried are shown with probability 0.**
  claim if session.ranking() returns ranking {
    every ranked in ranking {
      if sheet.tried.has(ranked.fault) { ranked.probability == 0 }
    }
  }
}

pub proof fn repair_is_untried(sheet: Worksheet, session: Session, catalog: Catalog) {
  require sheet.is_held_by(session, catalog)

  // **I'm only told to fix one of my model's faults, and never one that I've tried.**
  claim if catalog.models[sheet.model].repair_minutes is some(minutes)
      and session.plan(minutes) returns plan {
    sheet.may_have(plan.first.fault, catalog) and not sheet.tried.has(plan.first.fault)
  }
}
