// The words on the wire. A request is one line, and a reply is some lines and then `ok`, or else
// one line that begins with `error`.
import ./belief { Ranked }
import ./catalog { Catalog }

pub type Request = catalog | priors(model: Text) | quit

pub table Refusal | advice: Str {
  unknown_command | "the commands are catalog, priors and quit"
  unknown_model   | "the catalog lists the models"
  line_too_long   | "that line was ignored"
  full            | "the server has too many connections"
}

pub fn parse(line: [u8]) -> Request fails Refusal {
  match line.utf8_lossy().words().list() {
    ["catalog"] => :catalog
    ["priors", model] => :priors(model)
    ["quit"] => :quit
    else => fail Refusal.unknown_command
  }
}

pub fn error_line(refusal: Refusal) -> Text { "error {refusal.name} {refusal.advice}\n" }

pub fn catalog_lines(catalog: Catalog) -> Text {
  var lines = ""
  for name, _ in catalog.models { lines.add("model {name}\n") }
  for name, _ in catalog.symptoms { lines.add("symptom {name}\n") }
  for name, entry in catalog.tests { lines.add("test {name} {entry.minutes}\n") }

  lines
}

pub fn ranking_lines(ranking: [Ranked]) -> Text {
  ranking.map(ranked => "fault {ranked.fault} {ranked.probability}\n").join("")
}
