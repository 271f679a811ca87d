// All that the server has learned: the repair that each confirmed session ended with.
import bytes { Bytes }
import uuid { Uuid }
import server/state_machine

// The names are plain text, since a repair is kept even if a later catalog doesn't have them.
pub data Repair { model: Text, fault: Text }

pub data Confirmation { session: Uuid, repair: Repair }
pub Confirmation is Bytes

pub type History { repairs: Map<Uuid, Repair> = Map(), counts: Map<Repair, Int> = Map() }
  // **Each count is the number of sessions that were confirmed with that repair.**
  claim every repair: Repair {
    (@counts.get(repair) else 0) == @repairs.values().count(each => each == repair)
  }

pub fn History.new() -> History {
  claim every repair: Repair { result.count(repair) == 0 }

  History {}
}

pub fn History.count(self, repair: Repair) -> Int { @counts.get(repair) else 0 }

pub fn History.repair_of(self, session: Uuid) -> Repair? { @repairs.get(session) }

// Returns the repair that counts for the session, which is the first that it was confirmed with.
pub fn History.confirm(edit self, confirmation: Confirmation) -> Repair {
  spec earlier = (old self).repair_of(confirmation.session)

  // **A session adds exactly one count,** to its own model and fault, however often it's confirmed.
  claim every repair: Repair {
    @count(repair)
      == (old self).count(repair)
        + if earlier is none and repair == confirmation.repair { 1 } else { 0 }
  }

  claim result == (earlier else confirmation.repair) and @repair_of(confirmation.session) == result
  claim every other: Uuid {
    other == confirmation.session or @repair_of(other) == (old self).repair_of(other)
  }

  Confirmation { session, repair } = confirmation
  if @repairs.get(session) is some(first) { return first }
  @repairs[session] = repair
  @counts.increment(repair)
  repair
}

// A snapshot has just the confirmations, and the counts are worked out again from them.
pub History is state_machine.InRows {
  fn each_row(self, save: fn(take Confirmation)) {
    for session, repair in @repairs { save(Confirmation { session, repair }) }
  }

  fn restore(edit self, row: Confirmation) { _ = @confirm(row) }
}
