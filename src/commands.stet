// Carries out a technician's requests. Each returns the lines that come before `ok`.
import ./belief { Belief, Prior }
import ./catalog { Catalog }
import ./protocol { Refusal, Request }
import ./session { Budget, Outcome, Session }

// The technician on one connection. The session is kept here alone, so it ends with the connection.
pub type Technician { session: Session? = none }

pub fn Technician.new() -> Technician { Technician {} }

pub fn Technician.has_session(self) -> Bool { @session is not none }

pub fn Technician.answer(edit self, request: Request, catalog: Catalog) -> Text fails Refusal {
  match request {
    :open(model, budget, symptoms) => @open(model, budget, symptoms, catalog)
    :report(name, outcome) => @report(name, outcome, catalog)
    :abandon => @abandon()
    :priors(model) => protocol.ranking_lines(Belief(priors_of(model, catalog), []).ranking())
    :catalog => protocol.catalog_lines(catalog)
    :quit => ""
  }
}

fn Technician.open(
  edit self,
  model: Str,
  budget: Budget,
  symptoms: Set<Text>,
  catalog: Catalog,
) -> Text {
  if @has_session() { fail Refusal.session_open }
  odds = symptoms.map(name => catalog.symptoms.get(name) else fail Refusal.unknown_symptom)
  session = Session(priors_of(model, catalog), odds, budget)
  lines = protocol.advice_lines(session, catalog)
  @session = session
  lines
}

fn Technician.report(edit self, name: Str, outcome: Outcome, catalog: Catalog) -> Text {
  edit session = @session else fail Refusal.no_session
  run = catalog.tests.get(name) else fail Refusal.unknown_test
  session.record(name, run, outcome) catch _ { fail Refusal.already_run }
  protocol.advice_lines(session, catalog)
}

fn Technician.abandon(edit self) -> Text {
  _ = @session.take() else fail Refusal.no_session
  "abandoned\n"
}

fn priors_of(name: Str, catalog: Catalog) -> List<Prior> {
  model = catalog.models.get(name) else fail Refusal.unknown_model
  model.faults.map((fault, count) => Prior { fault, count })
}
