// Proves that a discarded result has no effect on the ranking. A worksheet's evidence is its
// symptoms, the results that stand and the repairs that were tried, and the proof has three steps.
//
// 1. Once a result is discarded, the evidence is the same as if it had never been reported.
// 2. Later requests keep the evidence the same.
// 3. Sessions with the same priors and the same evidence have the same ranking.
part of worksheet

// The worksheet once all of these have been accepted, in order.
pub spec fn Worksheet.with_requests(self, requests: [Request]) -> Worksheet {
  latest = requests.last() else return self
  @with_requests(requests[..requests.size - 1]).with_request(latest)
}

// Compares two technicians with the same priors. One reports a bad reading, and discards it after
// some other requests. The other never reports it, and otherwise says just the same.
pub proof fn discarded_result_has_no_effect(
  sheet: Worksheet,
  name: Text,
  outcome: Outcome,
  meanwhile: [Request],
  afterward: [Request],
  misled: Session,
  spared: Session,
  catalog: Catalog,
) {
  // Otherwise the bad reading, or a second one, would have been refused.
  require not sheet.has_result(name)
  require every request in meanwhile {
    if request is :result(other, _) { other != name }
  }

  require sheet.with_request(:result(name, outcome))
    .with_requests(meanwhile)
    .with_request(:discard(name))
    .with_requests(afterward)
    .is_held_by(misled, catalog)
  require sheet.with_requests(meanwhile).with_requests(afterward).is_held_by(spared, catalog)
  require misled.priors == spared.priors

  // **A result that I've discarded has no effect on the probabilities that I'm shown.**
  claim if misled.ranking() returns shown and spared.ranking() returns due { shown == due }

  reported = sheet.with_request(:result(name, outcome))
  discarded = reported.with_requests(meanwhile).with_request(:discard(name))
  unreported = sheet.with_requests(meanwhile)
  discard_undoes_result(sheet, name, outcome, meanwhile)
  evidence_stays_alike(discarded, unreported, afterward)
  rankings_agree(
    discarded.with_requests(afterward),
    unreported.with_requests(afterward),
    misled,
    spared,
    catalog,
  )
}

spec fn have_same_evidence(a: Worksheet, b: Worksheet) -> Bool {
  a.symptoms == b.symptoms and identical(a.standing, b.standing) and a.tried == b.tried
}

// ## Step 1

// Moves the discard back past one request at a time, until it comes right after its result.
proof fn discard_undoes_result(
  sheet: Worksheet,
  name: Text,
  outcome: Outcome,
  meanwhile: [Request],
) {
  require not sheet.has_result(name)
  require every request in meanwhile {
    if request is :result(other, _) { other != name }
  }

  claim have_same_evidence(
    sheet.with_request(:result(name, outcome))
      .with_requests(meanwhile)
      .with_request(:discard(name)),
    sheet.with_requests(meanwhile),
  )

  if meanwhile.last() is some(latest) {
    earlier = meanwhile[..meanwhile.size - 1]
    discard_undoes_result(sheet, name, outcome, earlier)
    discard_commutes(
      sheet.with_request(:result(name, outcome)).with_requests(earlier),
      name,
      latest,
    )
  }
}

// A discard can change places with any request but a result for the same test.
proof fn discard_commutes(sheet: Worksheet, name: Text, request: Request) {
  require if request is :result(other, _) { other != name }
  claim have_same_evidence(
    sheet.with_request(request).with_request(:discard(name)),
    sheet.with_request(:discard(name)).with_request(request),
  )

  if request is :discard(other) { removals_commute(sheet.standing, name, other) }
}

// This is the case where that request is another discard.
proof fn removals_commute(results: [TestResult], a: Text, b: Text) {
  claim identical(
    results
      .filter(test_result => test_result.name != a)
      .filter(test_result => test_result.name != b),
    results
      .filter(test_result => test_result.name != b)
      .filter(test_result => test_result.name != a),
  )

  if results.last() is some(last) {
    earlier = results[..results.size - 1]
    removals_commute(earlier, a, b)
  }
}

// ## Step 2

proof fn evidence_stays_alike(a: Worksheet, b: Worksheet, requests: [Request]) {
  require have_same_evidence(a, b)
  claim have_same_evidence(a.with_requests(requests), b.with_requests(requests))
}

// ## Step 3

proof fn rankings_agree(
  a: Worksheet,
  b: Worksheet,
  first: Session,
  second: Session,
  catalog: Catalog,
) {
  require have_same_evidence(a, b) and first.priors == second.priors
  require a.is_held_by(first, catalog) and b.is_held_by(second, catalog)
  claim if first.ranking() returns one and second.ranking() returns other { one == other }

  session.ranking_follows_evidence(first, second)
}
