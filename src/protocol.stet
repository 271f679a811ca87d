// The words on the wire. A request is one line, and a reply is some lines and then `ok`, or else
// one line that begins with `error`.
import uuid { Uuid }
import ./belief { Ranked }
import ./catalog { Catalog, Model, Test }
import ./history { Repair }
import ./plan { Plan }
import ./refusal { Refusal }
import ./session { Budget, Outcome, Session }

pub type Request =
  | open(model: Text, budget: Budget, symptoms: Set<Text>)
  | result(name: Text, outcome: Outcome)
  | discard(name: Text)
  | tried(fault: Text)
  | confirm(fault: Text)
  | abandon(session: Uuid?)  // none for this connection's own
  | priors(model: Text)
  | catalog
  | quit

pub fn parse(line: [u8]) -> Request fails Refusal {
  spec typed = line.utf8_lossy().word_list()

  // A line is a confirmation exactly if it says so, and likewise a result, a discard or a repair
  // that was tried.
  claim (succeeds and result is :confirm(_)) == (typed is ["confirm", _])
  claim (succeeds and result is :result(_, _)) == (typed is ["result", _, "pass" | "fail"])
  claim (succeeds and result is :discard(_)) == (typed is ["discard", _])
  claim (succeeds and result is :tried(_)) == (typed is ["tried", _])

  // A request has the words that were typed.
  claim if succeeds and result is :confirm(fault) | :tried(fault) { fault == typed[1] }
  claim if succeeds and result is :discard(name) { name == typed[1] }
  claim if succeeds and result is :result(name, outcome) {
    name == typed[1] and (outcome is :failed) == (typed[2] == "fail")
  }

  claim if succeeds and result is :abandon(named) {
    if named is none {
      typed is ["abandon"]
    } else {
      typed is ["abandon", id] and uuid.parse(id) == named
    }
  }

  claim if succeeds and result is :open(model, budget, symptoms) {
    typed is ["open", _, _, ..]
      and model == typed[1]
      and parsed_int(typed[2]) == budget
      and every word in typed[3..] { symptoms.has(word) }
      and every symptom in symptoms { typed[3..].has(symptom) }
  }

  text = line.utf8_lossy()
  words = text.words().list()
  match words {
    ["open", model, minutes, ..] => {
      budget = parse_budget(minutes) else fail Refusal.bad_arguments

      // It's a Set so that a symptom that's named twice isn't weighed twice.
      :open(model, budget, Set.of(words[3..].map(word => copy word)))
    }
    ["result", name, "pass"] => :result(name, :passed)
    ["result", name, "fail"] => :result(name, :failed)
    ["discard", name] => :discard(name)
    ["tried", fault] => :tried(fault)
    ["confirm", fault] => :confirm(fault)
    ["abandon"] => :abandon(none)
    ["abandon", id] => :abandon(uuid.parse(id) else fail Refusal.bad_arguments)
    ["priors", model] => :priors(model)
    ["catalog"] => :catalog
    ["quit"] => :quit
    ["open" | "result" | "discard" | "tried" | "confirm" | "abandon", ..]
      | ["priors" | "catalog" | "quit", ..] => fail Refusal.bad_arguments
    else => fail Refusal.unknown_command
  }
}

fn parse_budget(word: Str) -> Budget? { Budget.of(try word.parse_digits(10)) }

pub fn error_line(refusal: Refusal) -> Text { "error {refusal.name} {refusal.advice}\n" }

pub fn catalog_lines(catalog: Catalog) -> Text {
  var lines = ""
  for name, _ in catalog.models { lines.add("model {name}\n") }
  for name, _ in catalog.symptoms { lines.add("symptom {name}\n") }
  for name, entry in catalog.tests { lines.add("test {name} {entry.minutes}\n") }

  lines
}

pub fn ranking_lines(ranking: [Ranked]) -> Text {
  ranking.map(ranked => "fault {ranked.fault} {ranked.probability}\n").join("")
}

pub fn advice_lines(session: Session, model: Model, catalog: Catalog) -> Text {
  // The advice names the test that the session chose, and ends with the session's ranking.
  claim match session.suggest(catalog.tests) {
    some(best) =>
      result.starts_with("left {session.minutes_left()}\nnext {best.name} {best.minutes} ")
    none => result.starts_with("left {session.minutes_left()}\ndone\n")
  }

  claim result.ends_with(ranking_lines(session.ranking()))

  // If the model has repair times, the session's plan comes just before the ranking.
  claim if model.repair_minutes is some(minutes) {
    result.ends_with(
      "\n"
        + plan_lines(
          session.plan(minutes),
          session.suggest(catalog.tests).map(best => catalog.tests[best.name]),
        )
        + ranking_lines(session.ranking())
    )
  }

  suggestion = session.suggest(catalog.tests)
  next = match suggestion {
    some(best) => "next {best.name} {best.minutes} {(F64(best.gain) / 1e6).to_fixed(6)}"
    none => "done"
  }

  repairs = if model.repair_minutes is some(minutes) {
    plan_lines(session.plan(minutes), suggestion.map(best => catalog.tests[best.name]))
  } else {
    ""
  }

  "left {session.minutes_left()}\n{next}\n{repairs}{ranking_lines(session.ranking())}"
}

fn plan_lines(plan: Plan, next: Test?) -> Text {
  // It names the plan's first repair, and advises a test exactly if that's shown to save time.
  claim result.starts_with("fix {plan.first.fault} {plan.first.minutes} ")
  claim if next is some(run) and plan.saving(run) > 0 {
    result.ends_with("\ndo test {plan.saving(run)}\n")
  } else {
    result.ends_with("\ndo fix\n")
  }

  action = match next.map(run => plan.saving(run)) {
    some(saving) if saving > 0 => "test {saving}"
    else => "fix"
  }

  "fix {plan.first.fault} {plan.first.minutes} {plan.expected_minutes()}\ndo {action}\n"
}

pub fn repair_lines(counts: Map<Text, Int>) -> Text {
  counts
    .filter_map((fault, count) => if count > 0 { "repairs {fault} {count}\n" } else { none })
    .join("")
}

// Says how a session ended, given the repair that counts for it.
pub fn ending_line(repair: Repair?) -> Text {
  if repair is some(Repair { model, fault }) {
    "confirmed {model} {fault}\n"
  } else {
    "abandoned\n"
  }
}
