// Decides how many connections fit in memory. Near its limit, the runtime stops whichever task next
// needs more, and that could be an open session. So each connection is given room for the most that
// it could ever hold, and a newcomer is turned away unless there's that much.
//
// The sizes are in bytes. They're estimates with some to spare. test/hundreds_fit.stet checks that
// they aren't too high, and test/full_memory_ends_no_session.stet that they aren't too low.
import runtime
import serving
import server/listener
import ./catalog { Catalog, Model, Name }
import ./history { Repair }
import ./protocol

// ## What takes memory

const connection_overhead = 96 << 10  // for its task, and the input that it has buffered
const parsing_size = 1 << 20          // for the words of the longest line

// For the copies of one name, in a session, in a call of the keeper and in a reply.
fn entry_size(name: Name) -> Int { 256 + 4 * name.size }

fn faults_size(name: Name, model: Model) -> Int {
  model.faults.keys().sum(fault => entry_size(name) + entry_size(fault))
}

// The most that a connection holds while it waits, for its client or for the disk.
fn connection_size(catalog: Catalog) -> Int {
  faults = catalog.models.map((name, model) => faults_size(name, model)).max() else 0
  findings = (catalog.symptoms.keys() + catalog.tests.keys()).sum(name => entry_size(name))
  listing = 3 * protocol.catalog_lines(catalog).size
  connection_overhead + faults + findings + listing
}

// The most that it takes to work out a reply. That never waits, so it's done for one at a time.
fn working_size(catalog: Catalog) -> Int {
  repairs = catalog.models.map((_, model) => model.repair_minutes?.size else 0).max() else 0

  // A Plan has two exact likelihoods for each repair, and each finding adds nearly a byte to them.
  likelihoods = 3 * repairs * (catalog.symptoms.size + catalog.tests.size)
  parsing_size + 2 * connection_size(catalog) + likelihoods
}

fn repair_size(repair: Repair) -> Int { 128 + 2 * (repair.model.size + repair.fault.size) }

// ## Who fits

pub locked port Room = Occupancy { measure, add_repair, enter, leave, has_space }

pub type Occupancy {
  connection_size: Int,
  working_size: Int,
  size_without_history: Int,
  spare: Int? = none,  // what the connections may take in all, or none if memory has no limit
  connections: Int = 0,
} where connection_size > 0

// Call this before the history is loaded.
pub fn new(catalog: Catalog) -> Occupancy {
  Occupancy {
    connection_size: connection_size(catalog),
    working_size: working_size(catalog),
    size_without_history: runtime.read(:memory_long_lived) else 0,
  }
}

// Call this once the history is loaded. It has the listener keep to what fits, since that can make
// room by closing a connection that has no session. A quarter is kept back for the history to grow
// into, and only after that does `has_space` turn anyone away.
pub fn fit(limits: listener.Options) -> listener.Options {
  places = Room.measure() else return limits
  max_connections = max(places * 3 / 4, 1)
  if max_connections >= limits.effective_max_connections() { return limits }
  listener.Options { ..limits, max_connections }
}

// Returns how many connections fit. Memory is only measured at startup, because later figures
// include garbage, which could keep even an empty server full.
fn Occupancy.measure(edit self) -> Int? {
  usable = serving.Split.full.of(try runtime.read(:memory_limit))
  loaded = try runtime.read(:memory_long_lived)

  // The history counts twice, since it may double when its table grows or a snapshot is made.
  history = max(loaded - @size_without_history, 0)
  spare = usable - loaded - history - @working_size
  @spare = spare
  spare / @connection_size
}

fn Occupancy.add_repair(edit self, repair: Repair) {
  @spare = @spare.map(spare => spare - 2 * repair_size(repair))
}

// A connection has one of these for as long as it lasts.
pub unique type Place {} cleanup Room.leave()

fn Occupancy.enter(edit self) -> Place {
  @connections += 1
  Place {}
}

fn Occupancy.leave(edit self) { @connections -= 1 }

fn Occupancy.has_space(self) -> Bool {
  spare = @spare else return true
  @connections * @connection_size <= spare
}

// Whether all the connections that have entered fit. If not, none may begin or open a session.
pub fn has_space() -> Bool {
  if Room.has_space() { return true }
  Log.line("turning a technician away, since the catalog and the history leave too little memory")
  false
}
