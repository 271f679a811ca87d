// What the shop knows beforehand: its models, their faults, and how each fault shows itself.
import json { Json }

// A name is one word of the protocol.
pub type Name = Text
  where is_name(it), "must be 1 to 64 letters, digits, dots, dashes or underscores"

fn is_name(text: Str) -> Bool {
  1 <= text.size <= 64
    and text.bytes.all(b => b.is_letter() or b.is_digit() or b is '.' | '-' | '_')
}

// It's never 0 or 100, so that no one mistaken result can rule out the real fault.
pub type Percent = Int where 1 <= it <= 99

// How common a fault is thought to be, as if that many repairs had already been confirmed.
pub type StartingCount = Int where 1 <= it <= 1_000_000

pub type Cost = Int where 1 <= it <= 1_000_000  // in minutes

pub data Model { faults: Map<Name, StartingCount>, repair_minutes: Map<Name, Cost>? = none }
  where faults.size > 0, "can't be empty",
    times_each_fault(repair_minutes, faults),
    "repair_minutes must name each of the model's faults, and no other"

pub Model is Json { null_is_none = false }

fn times_each_fault(repair_minutes: Map<Name, Cost>?, faults: Map<Name, StartingCount>) -> Bool {
  minutes = repair_minutes else return true
  minutes.size == faults.size and faults.all((fault, _) => minutes.has(fault))
}

// How often a symptom appears or a test fails, with each of the faults that are listed and with any
// other. `given` is Frozen so that a session's findings share it with the catalog.
pub data Odds { given: Frozen<Map<Name, Percent>>, otherwise: Percent }

pub fn Odds.percent(self, fault: Str) -> Percent { @given.get(fault) else @otherwise }

pub data Test { minutes: Cost, failure: Odds }

pub data Catalog { models: Map<Name, Model>, symptoms: Map<Name, Odds>, tests: Map<Name, Test> }
pub Catalog is Json

// Whether some symptom or test has this fault under `given`.
pub spec fn Catalog.names(self, fault: Str) -> Bool {
  @symptoms.values().any(odds => odds.given.has(fault))
    or @tests.values().any(entry => entry.failure.given.has(fault))
}

pub spec fn Catalog.names_every_fault(self) -> Bool {
  every _, model in @models {
    every fault, _ in model.faults { @names(fault) }
  }
}

// Finds a fault that has odds but belongs to no model. That's likely to be a misspelling, which
// would silently give the real fault the wrong odds.
pub fn Catalog.fault_in_no_model(self) -> Text? {
  var faults = Set<Name>()
  for _, model in @models { faults.extend(model.faults.keys()) }

  for odds in @all_odds() {
    for fault, _ in odds.given {
      if not faults.has(fault) { return fault }
    }
  }

  none
}

// Finds the first model and fault that no symptom or test names. That's likely to be a misspelling
// too, which `fault_in_no_model` misses if another model has the right name.
pub fn Catalog.fault_in_no_odds(self) -> (Text, Text)? {
  claim (result is none) == @names_every_fault()
  claim if result is some((name, fault)) {
    @models.get(name) is some(model) and model.faults.has(fault) and not @names(fault)
  }

  named = @named_faults()
  for name, model in @models {
    for fault, _ in model.faults {
      if not named.has(fault) { return (name, fault) }
    }
  }

  none
}

fn Catalog.named_faults(self) -> Set<Name> {
  claim every fault: Text { result.has(fault) == @names(fault) }

  var named = Set<Name>()
  all_odds = @all_odds()
  for at, odds in all_odds {
    invariant every fault: Text {
      named.has(fault) == all_odds[..at].any(earlier => earlier.given.has(fault))
    }

    named.extend(odds.given.keys())
  }

  named
}

fn Catalog.all_odds(self) -> List<Odds> {
  @symptoms.values() + @tests.values().map(entry => entry.failure)
}
