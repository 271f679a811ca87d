// Carries out a technician's requests. Each returns the lines that come before `ok`.
import error
import tasks
import uuid { Uuid }
import ./belief { Belief, Prior }
import ./catalog { Catalog, Model }
import ./history { Repair }
import ./keeper { Admission }
import ./protocol { Request }
import ./refusal { Refusal }
import ./room
import ./session { Budget, Outcome, Session }
import ./session_id
import ./worksheet { Worksheet }

// How long a request waits for a stalled disk before the technician is told about it.
const patience = 20s

type Job { admission: Admission, session: Session }

fn Job.advice(self, catalog: Catalog) -> Text {
  // The claims on a technician's answers rely on this to advise for the session's own model.
  claim result == protocol.advice_lines(@session, catalog.models[@admission.model], catalog)

  protocol.advice_lines(@session, catalog.models[@admission.model], catalog)
}

// The technician on one connection. The job is kept here alone, so it ends with the connection.
pub type Technician {
  job: Job? = none,
  worksheet: ProofOnly<Worksheet> = proof_only(worksheet.blank()),
}

pub fn Technician.new() -> Technician {
  claim not result.has_session()

  Technician {}
}

// Whether the open session, if there is one, holds just what this technician has said.
pub spec fn Technician.is_up_to_date(self, catalog: Catalog) -> Bool {
  if @job is some(job) {
    job.admission.model == @worksheet.model and @worksheet.is_held_by(job.session, catalog)
  }
}

// Whether the session will be up to date once this request is on the worksheet.
spec fn Technician.has_taken(self, request: Request, catalog: Catalog) -> Bool {
  sheet = @worksheet.with_request(request)
  @job is some(job)
    and job.admission.model == sheet.model
    and sheet.is_held_by(job.session, catalog)
}

pub fn Technician.has_session(self) -> Bool { @job is not none }

// ## Answering a request

// All that's promised of a request is under "Every request" and under its own heading. The terms
// that these claims use are defined in the sections below, in the same order.
pub fn Technician.answer(edit self, request: Request, catalog: Catalog) -> Text fails Refusal {
  proved require @is_up_to_date(catalog)

  // ### Every request
  // **The session holds the budget, the symptoms, and every result that stands, and every repair
  // that was tried. It has been charged for every result that was accepted.**
  claim identical(
    @worksheet,
    if succeeds { (old @worksheet).with_request(request) } else { old @worksheet },
  )
  claim @is_up_to_date(catalog)

  // A session lasts until it's confirmed or abandoned, and keeps the priors that it opened with.
  // **Each result that's accepted costs its test's minutes, and nothing gives any back.**
  claim if old @job is some(earlier) {
    charge = if succeeds and request is :result(name, _) { catalog.tests[name].minutes } else { 0 }
    if @job is some(job) {
      job.continues(earlier, charge)
    } else {
      request is :confirm(_) | :abandon(_)
    }
  }

  // **No session that's open is told that the server is full.**
  claim if (old self).has_session() { never fails :full }

  // ### open
  // **A session only opens if there's room.** The reply has its id, which passes its check.
  claim before keeper.admit(_) { room.has_space returned true }
  claim if succeeds and request is :open(_, _, _) { @is_opening(result, catalog) }

  // ### result, discard and tried
  // Each is accepted exactly if it's allowed, and **the advice comes from the session.**
  claim if request is :result(name, _) { succeeds == (old self).may_add_result(name, catalog) }
  claim if request is :discard(name) { succeeds == (old self).may_discard(name) }
  claim if request is :tried(fault) { succeeds == (old self).may_add_tried(fault, catalog) }
  claim if succeeds and request is :result(_, _) | :discard(_) | :tried(_) {
    @job is some(job) and result == job.advice(catalog)
  }

  // None of them waits for the keeper.
  claim if request is :result(_, _) | :discard(_) | :tried(_) { keeper.call never called }

  // ### confirm
  // **Only `confirm` asks the keeper to count a repair,** once, for this technician's own session
  // and with the fault that was typed, which is one of the model's.
  spec own = (old @job)?.admission.session
  claim keeper.confirm.calls.size <= 1
  claim before keeper.call(asked) {
    if asked is :confirm(session, fault) {
      request == :confirm(fault) and own == session and (old self).may_confirm(fault, catalog)
    }
  }

  // Every such request is passed on, and its reply names the repair that the keeper counted.
  claim if succeeds and request is :confirm(_) { not @has_session() and is_confirmation(result) }
  claim if request is :confirm(fault) and (old self).may_confirm(fault, catalog) {
    keeper.confirm called
  }

  // ### abandon
  // The keeper closes the session that's named, or else the technician's own.
  claim if succeeds and request is :abandon(named) { @has_abandoned(named else own, result) }

  // **An invalid id is refused, and changes nothing.** Only an id that passes its check is answered
  // `abandoned`, and it's never refused as unknown.
  claim if request is :abandon(some(id)) {
    match session_id.kind(id) {
      :invalid => fails :unknown_session and keeper.call never called and identical(self, old self)
      :older => if succeeds { last keeper.abandon returned some(_) }
      :checked => keeper.abandon called and not fails :unknown_session
    }
  }

  lines = tasks.limit_waits(patience, () => match request {
    :open(model, budget, symptoms) => @open(model, budget, symptoms, catalog)
    :result(name, outcome) => @add_result(name, outcome, catalog)
    :discard(name) => @discard(name, catalog)
    :tried(fault) => @add_tried(fault, catalog)
    :confirm(fault) => @confirm(fault, catalog)
    :abandon(session) => @abandon(session)
    :priors(model) => show_priors(model, catalog)
    :catalog => protocol.catalog_lines(catalog)
    :quit => ""
  }) catch error.Error(cause) {
    Log.line("couldn't reach the history: {cause}")
    fail if request is :confirm(_) and not cause.had_no_effect() {
      Refusal.in_doubt
    } else {
      Refusal.unavailable
    }
  }

  @worksheet = proof_only(@worksheet.with_request(request))
  lines
}

// Whether it's the same session as before, with the same priors and `charge` fewer minutes left.
spec fn Job.continues(self, earlier: Job, charge: Int) -> Bool {
  @admission.session == earlier.admission.session
    and @session.priors == earlier.session.priors
    and @session.minutes_left() == earlier.session.minutes_left() - charge
}

// ## open

// Whether the reply is the session's id, which passes its check, and then its advice.
spec fn Technician.is_opening(self, reply: Str, catalog: Catalog) -> Bool {
  @job is some(job)
    and session_id.kind(job.admission.session) is :checked
    and reply == "session {job.admission.session}\n{job.advice(catalog)}"
}

fn Technician.open(
  edit self,
  model: Str,
  budget: Budget,
  symptoms: Set<Text>,
  catalog: Catalog,
) -> Text {
  claim if succeeds { @has_taken(:open(model, budget, symptoms), catalog) }

  if @has_session() { fail Refusal.session_open }
  odds = symptoms.map(name => catalog.symptoms.get(name) else fail Refusal.unknown_symptom)
  if not room.has_space() { fail Refusal.full }  // Each session may add to the history.
  session = Session(priors(find_model(model, catalog), repair_counts(model, catalog)), odds, budget)
  spec sheet = @worksheet.with_request(:open(model, budget, symptoms))
  proof worksheet.symptoms_agree(sheet, session.findings, catalog)
  job = Job { admission: keeper.admit(model), session }
  lines = "session {job.admission.session}\n{job.advice(catalog)}"
  @job = job
  lines
}

// ## result, discard and tried

spec fn Technician.may_add_result(self, name: Str, catalog: Catalog) -> Bool {
  @has_session() and catalog.tests.has(name) and not @worksheet.has_result(name)
}

fn Technician.add_result(edit self, name: Str, outcome: Outcome, catalog: Catalog) -> Text {
  proved require @is_up_to_date(catalog)
  claim succeeds == (old self).may_add_result(name, catalog)
  claim if succeeds { @has_taken(:result(name, outcome), catalog) }

  edit job = @job else fail Refusal.no_session
  proof worksheet.results_agree(@worksheet, job.session, name, catalog)
  run = catalog.tests.get(name) else fail Refusal.unknown_test
  job.session.add_result(name, run, outcome)
  job.advice(catalog)
}

spec fn Technician.may_discard(self, name: Str) -> Bool {
  @has_session() and @worksheet.has_result(name)
}

fn Technician.discard(edit self, name: Str, catalog: Catalog) -> Text {
  proved require @is_up_to_date(catalog)
  claim succeeds == (old self).may_discard(name)
  claim if succeeds { @has_taken(:discard(name), catalog) }

  edit job = @job else fail Refusal.no_session
  proof worksheet.results_agree(@worksheet, job.session, name, catalog)
  proof worksheet.discards_agree(@worksheet, job.session.findings, name, catalog)
  if not catalog.tests.has(name) { fail Refusal.unknown_test }
  job.session.discard(name)
  job.advice(catalog)
}

spec fn Technician.may_add_tried(self, fault: Str, catalog: Catalog) -> Bool {
  @has_session() and @worksheet.may_try(fault, catalog)
}

fn Technician.add_tried(edit self, fault: Str, catalog: Catalog) -> Text {
  proved require @is_up_to_date(catalog)
  claim succeeds == (old self).may_add_tried(fault, catalog)
  claim if succeeds { @has_taken(:tried(fault), catalog) }

  edit job = @job else fail Refusal.no_session
  job.session.add_tried(fault)
  job.advice(catalog)
}

// ## confirm

spec fn Technician.may_confirm(self, fault: Str, catalog: Catalog) -> Bool {
  @has_session() and @worksheet.may_have(fault, catalog)
}

// Whether the reply names the repair that the keeper counted.
spec fn is_confirmation(reply: Str) -> Bool {
  last keeper.confirm returned some(repair) and reply == "confirmed {repair.model} {repair.fault}\n"
}

fn Technician.confirm(edit self, fault: Str, catalog: Catalog) -> Text {
  job = @job else fail Refusal.no_session
  if not find_model(job.admission.model, catalog).faults.has(fault) { fail Refusal.unknown_fault }
  repair = keeper.confirm(job.admission, fault)
  @job = none
  if repair is none { fail Refusal.abandoned }
  protocol.ending_line(repair)
}

// ## abandon

// Whether the keeper has closed that session, the reply is what it found, and the technician no
// longer has that session.
spec fn Technician.has_abandoned(self, id: Uuid?, reply: Str) -> Bool {
  any keeper.abandon(session) returned repair {
    session == id and reply == protocol.ending_line(repair) and @job?.admission.session != session
  }
}

// A technician who was cut off names the old session, to learn for certain whether it counted. The
// server may still think that its connection is alive, with a confirmation on the way.
fn Technician.abandon(edit self, named: Uuid?) -> Text {
  own = @job?.admission.session
  session = (named else own) else fail Refusal.no_session
  kind = session_id.kind(session)
  if kind is :invalid { fail Refusal.unknown_session }
  repair = keeper.abandon(session)

  // An older id has no check, so only the history can vouch for it.
  if kind is :older and repair is none { fail Refusal.unknown_session }
  if own == session { @job = none }
  protocol.ending_line(repair)
}

// ## priors

fn show_priors(name: Str, catalog: Catalog) -> Text {
  model = find_model(name, catalog)
  counts = repair_counts(name, catalog)
  protocol.ranking_lines(Belief(priors(model, counts), []).ranking())
    + protocol.repair_lines(counts)
}

fn find_model(name: Str, catalog: Catalog) -> read Model {
  catalog.models.get(name) else fail Refusal.unknown_model
}

// How many repairs have been confirmed for each of the model's faults.
fn repair_counts(model: Str, catalog: Catalog) -> Map<Text, Int> {
  repairs = find_model(model, catalog).faults.map((fault, _) => Repair { model, fault })
  counts = keeper.counts(repairs)
  Map.of_pairs(List.filled_by(repairs.size, i => (repairs[i].fault, counts[i])))
}

fn priors(model: Model, repair_counts: Map<Text, Int>) -> List<Prior> {
  // Each of the model's faults is a suspect, with its starting count and its confirmed repairs.
  claim result.map(prior => prior.fault) == model.faults.keys()
  claim every prior in result {
    prior.count == model.faults[prior.fault] + repair_counts[prior.fault]
  }

  model.faults.map((fault, starting_count) => Prior {
    fault,
    count: starting_count + repair_counts[fault],
  })
}
