// The one task that reads and updates the history. It knows which sessions are open, and finishes
// each request, disk and all, before it takes the next. So no session ends between the check that
// it's open and the saving of its repair.
//
// Open sessions are kept only in memory, so a restart drops them all.
import error
import uuid { Uuid }
import server/mailbox
import ./history { Confirmation, Repair }
import ./room { Room }
import ./session_id
import ./storage

type Request =
  | counts(List<Repair>)
  | admit(session: Uuid, model: Text)
  | confirm(session: Uuid, fault: Text)
  | abandon(session: Uuid)

spec fn Request.session(self) -> Uuid? {
  match self {
    :counts(_) => none
    :admit(id, _) | :confirm(id, _) | :abandon(id) => id
  }
}

// `ended` has the repair that counts for the session, or none if it was abandoned.
type Reply = counts(List<Int>) | done | ended(Repair?) | failed(error.Error)

pub locked port Inbox = mailbox.Mailbox<Request, Reply>

// The sessions that their connections have let go of, until the keeper gets to them. They don't go
// through the Inbox, where a connection would wait behind other sessions' saves.
locked port Released = ReleasedSessions { add, take_all }
default Released = ReleasedSessions {}

type ReleasedSessions { sessions: List<Uuid> = [] }

fn ReleasedSessions.add(edit self, session: Uuid) { @sessions.push(session) }

fn ReleasedSessions.take_all(edit self) -> List<Uuid> { replace(edit @sessions, []) }

// ## The keeper's own task

type Keeper { open_models: Map<Uuid, Text> = Map() }

// Runs until it's canceled.
pub fn run() {
  var keeper = Keeper {}
  mailbox.serve(Inbox, request => {
    claim Keeper.handle.calls.size == 1
    claim before Keeper.handle(_, handled) { handled == old request }
    claim if result is not :failed(_) {
      last Keeper.handle returned reply and identical(reply, result)
    }

    keeper.take_turn(request)
  })
}

fn Keeper.take_turn(edit self, request: Request) -> Reply {
  claim any Released.take_all() returned released { Keeper.forget(_, released) called }

  reply = @handle(request) catch e { :failed(e) }

  // This comes second, since the request may have admitted a session that's already been released.
  @forget(Released.take_all())
  reply
}

fn Keeper.forget(edit self, released: [Uuid]) {
  // **A session that's been released is no longer open,** and the others are as they were.
  claim every session: Uuid {
    @open_models.get(session)
      == if released.has(session) { none } else { (old @open_models).get(session) }
  }

  for session in released { @open_models.swap_remove(session) }
}

fn Keeper.handle(edit self, request: Request) -> Reply {
  // **Only the confirmation of an open session is saved,** with the model that it was opened for.
  claim before storage.save(saved) {
    request is :confirm(session, fault)
      and saved.session == session
      and saved.repair.fault == fault
      and (old @open_models).get(session) == saved.repair.model
  }

  // **A session that's abandoned is no longer open,** even if the disk fails, and only admitting a
  // session opens it.
  claim if request is :abandon(session) { not @open_models.has(session) }
  claim every session, _ in @open_models {
    (old @open_models).has(session) or (request is :admit(admitted, _) and admitted == session)
  }

  // A session is open for the model that it was admitted with, until a request of its own ends it.
  claim if request is :admit(session, model) { @open_models.get(session) == model }
  claim every session, model in old @open_models {
    request.session() == session or @open_models.get(session) == model
  }

  claim if request is :confirm(session, _) {
    @open_models.get(session) == if succeeds { none } else { (old @open_models).get(session) }
  }

  // An open session's confirmation is answered only once it's saved, and with what was saved.
  claim if succeeds and request is :confirm(session, _) and (old @open_models).has(session) {
    any storage.save(_) returned repair { result is :ended(counted) and counted == repair }
  }

  // Any other ending is answered with what the history has for that session.
  claim if succeeds and result is :ended(counted) and storage.save never called {
    any storage.repair_of(session) returned repair {
      request.session() == session and counted == repair
    }
  }

  match request {
    :counts(repairs) => :counts(storage.counts(repairs))
    :admit(session, model) => {
      @open_models[session] = model
      :done
    }
    :confirm(session, fault) => :ended(@confirm(session, fault))
    :abandon(session) => {
      @open_models.swap_remove(session)
      :ended(storage.repair_of(session))
    }
  }
}

// If the save fails, the session stays open, so that the technician can try again.
fn Keeper.confirm(edit self, session: Uuid, fault: Str) -> Repair? {
  // An earlier try may have gone through after its caller stopped waiting.
  model = @open_models.get(session) else return storage.repair_of(session)
  repair = storage.save(Confirmation { session, repair: Repair { model, fault } })
  Room.add_repair(repair)
  @open_models.swap_remove(session)
  repair
}

// ## Calls from the connections

// Keeps a session open. However its connection ends, dropping this ends the session too.
pub unique type Admission { pub readonly session: Uuid, pub readonly model: Text }
  cleanup Released.add(session)

pub fn admit(model: Str) -> Admission {
  // The keeper has been told of this session and this model.
  claim if succeeds {
    result.model == model and any call(request) returned _ {
      request is :admit(id, named) and id == result.session and named == model
    }
  }

  claim if succeeds { session_id.kind(result.session) is :checked }

  // This comes first, since the keeper may act on a call that then fails.
  admission = Admission { session: session_id.new(Random.bytes(16)), model }
  _ = call(:admit(admission.session, model))
  admission
}

// Returns the repair that counts for the session, or none if the session has been abandoned.
pub fn confirm(admission: Admission, fault: Str) -> Repair? {
  claim before call(request) {
    request is :confirm(id, named) and id == admission.session and named == fault
  }

  claim if succeeds { last call returned :ended(repair) and repair == result }

  :ended(repair) = call(:confirm(admission.session, fault)) else panic("the reply has another kind")
  repair
}

// Makes sure that the session can't be confirmed from now on, and returns its repair if it already
// has been.
pub fn abandon(session: Uuid) -> Repair? {
  claim before call(request) { request == :abandon(session) }
  claim if succeeds { last call returned :ended(repair) and repair == result }

  :ended(repair) = call(:abandon(session)) else panic("the reply has another kind")
  repair
}

// Returns how many sessions have been confirmed with each of these repairs.
pub fn counts(repairs: [Repair]) -> List<Int> {
  :counts(numbers) = call(:counts(copy repairs)) else panic("the reply has another kind")
  numbers
}

fn call(request: Request) -> Reply {
  claim before mailbox.call<Request, Reply>(_, sent, _) { sent == request }
  claim mailbox.call.calls.size == 1
  claim if succeeds {
    last mailbox.call<Request, Reply> returned reply and identical(reply, result)
  }

  reply = mailbox.call(Inbox, request)
  if reply is :failed(cause) { fail cause }
  reply
}
