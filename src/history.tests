// With so few values, generated confirmations often have the same session or the same repair.
type Few = u8 where it < 3
data Step { session: Few, model: Few, fault: Few }

fn Step.confirmation(self) -> Confirmation {
  Confirmation {
    session: Uuid { high: 0, low: @session },
    repair: Repair { model: "m{@model}", fault: "f{@fault}" },
  }
}

test "only each session's first confirmation counts, also after a snapshot" (steps: List<Step>) {
  var history = History(), firsts = List<Step>()
  for step in steps {
    first = firsts.first_where(earlier => earlier.session == step.session) else step
    expect history.confirm(step.confirmation()) == first.confirmation().repair
    firsts.push_unique(first)
  }

  var restored = History()
  history.each_row(row => restored.restore(row))
  expect restored == history

  for step in steps {
    expect history.count(step.confirmation().repair)
      == firsts.count(first => first.model == step.model and first.fault == step.fault)
  }
}
