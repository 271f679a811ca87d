// Decides how many connections fit in memory. Near its limit, the runtime stops whichever task next
// needs more, and that could be an open session. So each connection is given room for the most that
// it could ever hold, and a newcomer is turned away unless there's that much.
//
// Newcomers meet two limits, and neither applies to a session that's already open.
// 1. `limit_connections` sets a fixed number of connections, once, as main.stet starts to listen.
//    The listener keeps to it, and can make room by closing a connection that has no session. It's
//    three quarters of what fits, which leaves the last quarter for the history to grow into.
// 2. `has_space` takes over if the history outgrows that quarter, since the listener's number can't
//    be lowered. The keeper reports each repair, talk.stet asks as a connection begins, and
//    commands.stet asks again at `open`. This limit only refuses, and closes nobody to make room.
//
// The sizes are in bytes. They're estimates with some to spare. test/hundreds_fit.stet checks that
// they aren't too high, and test/full_memory_ends_no_session.stet that they aren't too low.
import runtime
import serving
import server/listener
import ./catalog { Catalog, Model, Name }
import ./history { Repair }
import ./protocol

// ## What takes memory

const connection_overhead = 96 << 10  // for its task, and the input that it has buffered
const parsing_size = 1 << 20          // for the words of the longest line
const repair_overhead = 128           // for its id, its names' headers and its slot in the table

// For the copies of one name, in a session, in a call of the keeper and in a reply.
fn entry_size(name: Name) -> Int { 256 + 4 * name.size }

fn faults_size(name: Name, model: Model) -> Int {
  model.faults.keys().sum(fault => entry_size(name) + entry_size(fault))
}

// The most that a connection holds while it waits, for its client or for the disk.
fn connection_size(catalog: Catalog) -> Int {
  faults = catalog.models.map((name, model) => faults_size(name, model)).max() else 0
  findings = (catalog.symptoms.keys() + catalog.tests.keys()).sum(name => entry_size(name))

  // The reply to `catalog` may have twice the room that it uses, since it's built by appending. The
  // connection may also hold a copy of it, until a slow client reads that.
  listing = 3 * protocol.catalog_lines(catalog).size
  connection_overhead + faults + findings + listing
}

// The most that it takes to work out a reply. That never waits, so it's done for one at a time.
fn working_size(catalog: Catalog) -> Int {
  repairs = catalog.models.map((_, model) => model.repair_minutes?.size else 0).max() else 0

  // A Plan has two exact likelihoods for each repair, and each finding adds nearly a byte to them.
  likelihoods = 3 * repairs * (catalog.symptoms.size + catalog.tests.size)

  // On the way to a reply, the names go through two more forms that are then dropped: the figures,
  // such as a Belief and its ranking, and the separate lines. Each gets a connection's room.
  drafts = 2 * connection_size(catalog)
  parsing_size + drafts + likelihoods
}

// What one more repair adds to the history. Its names count twice, to allow for the rounding up of
// their allocations.
fn repair_size(repair: Repair) -> Int {
  repair_overhead + 2 * (repair.model.size + repair.fault.size)
}

// ## Who fits

pub locked port Room = Occupancy { measure, add_repair, enter, leave, all_fit }

// What the connections may take in all.
type Spare = not_measured | unlimited | bytes(Int)

pub type Occupancy {
  connection_size: Int,
  working_size: Int,
  size_without_history: Int,
  spare: Spare = :not_measured,
  connections: Int = 0,
} where connection_size > 0

// Call this before the history is loaded.
pub fn new(catalog: Catalog) -> Occupancy {
  Occupancy {
    connection_size: connection_size(catalog),
    working_size: working_size(catalog),
    size_without_history: runtime.read(:memory_long_lived) else 0,
  }
}

// The first limit. Call this once the history is loaded, and before any connection begins.
pub fn limit_connections(limits: listener.Options) -> listener.Options {
  places = Room.measure() else return limits
  max_connections = max(places * 3 / 4, 1)
  if max_connections >= limits.effective_max_connections() { return limits }
  listener.Options { ..limits, max_connections }
}

// The second limit. If it's false, no connection may begin, and none may open a session.
pub fn has_space() -> Bool {
  if Room.all_fit() { return true }
  Log.line("turning a technician away, since the catalog and the history leave too little memory")
  false
}

// Returns how many connections fit, or none if memory has no limit. Memory is only measured at
// startup, because later figures include garbage, which could keep even an empty server full.
fn Occupancy.measure(edit self) -> Int? {
  (some(limit), some(loaded)) = (
    runtime.read(:memory_limit),
    runtime.read(:memory_long_lived),
  ) else {
    @spare = :unlimited
    return none
  }

  // `loaded` includes the history. It's taken off a second time, since it may double when its table
  // grows or a snapshot is made.
  history = max(loaded - @size_without_history, 0)
  spare = serving.Split.full.of(limit) - loaded - history - @working_size
  @spare = :bytes(spare)
  spare / @connection_size
}

// A new repair counts twice, as the history does in `measure`.
fn Occupancy.add_repair(edit self, repair: Repair) {
  if @spare is :bytes(spare) { @spare = :bytes(spare - 2 * repair_size(repair)) }
}

// A connection has one of these for as long as it lasts.
pub unique type Place {} cleanup Room.leave()

fn Occupancy.enter(edit self) -> Place {
  @connections += 1
  Place {}
}

fn Occupancy.leave(edit self) { @connections -= 1 }

// Whether all the connections that have entered fit, including the one that's asking.
fn Occupancy.all_fit(self) -> Bool {
  match @spare {
    :not_measured => panic("memory is measured before the server listens")
    :unlimited => true
    :bytes(spare) => @connections * @connection_size <= spare
  }
}
