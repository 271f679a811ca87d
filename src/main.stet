// Tells technicians which test to run next on a vehicle. README.md has the protocol.
import cli
import net
import settings
import system
import tasks
import server/config
import server/listener
import server/mailbox
import server/state_machine
import ./catalog { Catalog }
import ./commands
import ./keeper { Inbox }
import ./room { Room }
import ./storage { Saved }
import ./talk

// Nothing is counted except through the keeper, which checks that the session is open.
claim never uses state_machine.execute except [storage.save]
claim never uses storage.save except [keeper.Keeper.handle]
claim never uses keeper.Keeper.handle except [keeper.run]

// Nothing waits for the keeper except a technician's request, which has a time limit.
claim never uses mailbox.call except [keeper.call]
claim never uses keeper.call except [commands.Technician.answer]
claim never uses commands.Technician.answer except [talk.serve_request]

data Options is cli.Cli {
  listen: net.Address,  // where technicians connect
  catalog: cli.File,    // the JSON file of models, symptoms and tests
  data: cli.File?,      // the folder for the confirmed repairs (data by default)
}

fn read_catalog(file: Path) -> Catalog {
  claim if succeeds { result.names_every_fault() }

  catalog = settings.json_file<Catalog>(file)
  if catalog.fault_in_no_model() is some(fault) {
    fail config.invalid("--catalog", "no model has the fault {fault}")
  }

  if catalog.fault_in_no_odds() is some((model, fault)) {
    fail config.invalid(
      "--catalog",
      "the model {model} has the fault {fault}, which no symptom or test names. If it's meant as a catch-all, name it under any `given`, with the same percentage as `otherwise`",
    )
  }

  catalog
}

fn serve(address: net.Address, limits: listener.Options, catalog: Catalog) {
  has_listened = listener.serve(
    address.host,
    address.port,
    room.limit_connections(limits),
    port => Console.line("listening on {address.line_with_port(port)}"),
    connection => talk.handle_connection(edit connection, catalog),
    talk.send_goodbye,
    background: keeper.run,
  )
  if not has_listened { tasks.quit(1) }
}

// The exit code is 2 for a bad option or catalog, 3 if the data is in use, 4 if it's damaged, and
// 1 for any other failure.
fn main() { run(talk.options) }

fn run(limits: listener.Options) {
  // **The server never starts with a fault that no symptom or test names.**
  claim before storage.run(_, _) { last read_catalog returned read and read.names_every_fault() }

  system.private_file_modes()  // so that this machine's other users can't read what it saves
  options = cli.read<Options>("chooser")
  catalog = read_catalog(options.catalog.path())
  folder: Path = options.data?.path() else "data"
  with Saved = state_machine.new(), Inbox = mailbox.new(), Room = room.new(catalog) {
    storage.run(folder, () => serve(options.listen, limits, catalog))
  }
}
