// Keeps the History on disk, as a log of confirmations. Each call returns once what it reports is
// saved.
import cores
import uuid { Uuid }
import server/config
import server/state_machine
import ./history { Confirmation, History, Repair }

type Query = counts(List<Repair>) | repair_of(session: Uuid)
type Found = counts(List<Int>) | repair(Repair?)

// The state machine needs a type for refusals, but a confirmation is never refused.
data NoRefusal {}

pub locked port Saved =
  state_machine.Machine<History, Confirmation, Query, Repair, NoRefusal, Found>

// Loads the history from the folder, and keeps it available for as long as `serve` runs. A disk
// that hangs blocks the thread that's using it, so `serve` gets a thread of its own.
pub fn run(folder: Path, serve: concurrent fn()) {
  cores.each(2, _ => {
    config.run_core_role(dedicated: true, owner: () => keep_history(folder), server: serve)
  })
}

fn keep_history(folder: Path) {
  state_machine.run(
    Saved,
    folder,
    History.new,
    execute: (edit history, confirmation) => history.confirm(confirmation),
    look_up: look_up,
    serve: () => config.run_until_servers_exit(() => {}),
  )
}

fn look_up(history: History, query: Query) -> Found {
  claim match query {
    :counts(repairs) =>
      result is :counts(numbers) and numbers == repairs.map(repair => history.count(repair))
    :repair_of(session) => result is :repair(repair) and repair == history.repair_of(session)
  }

  match query {
    :counts(repairs) => :counts(repairs.map(repair => history.count(repair)))
    :repair_of(session) => :repair(history.repair_of(session))
  }
}

// Returns the repair that counts for the session. If this fails, it may still have been saved.
pub fn save(confirmation: Confirmation) -> Repair {
  claim before state_machine.execute<History, Confirmation>(_, command) { command == confirmation }
  claim if succeeds {
    state_machine.execute<History, Confirmation, Query, Repair> returned result
  }

  state_machine.execute(Saved, confirmation) catch NoRefusal(_) { panic("nothing is refused") }
}

pub fn counts(repairs: [Repair]) -> List<Int> {
  :counts(numbers) =
    state_machine.look_up(Saved, :counts(copy repairs)) else panic("the answer has another kind")
  numbers
}

pub fn repair_of(session: Uuid) -> Repair? {
  :repair(repair) =
    state_machine.look_up(Saved, :repair_of(session)) else panic("the answer has another kind")
  repair
}
