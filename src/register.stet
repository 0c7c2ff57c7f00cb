// Every purchase that has been seen, by its id, so that one that's resent can be recognized.
import sorted { SortedMap }
import ./decisions { Decision }
import ./purchases { Purchase }

pub data Record {
  purchase: Purchase,
  decision: Decision? = none,
  resends_waiting: Size = 0,  // those that came before the decision
}

// A hash map would stop everything each time that it grew, for long enough to miss a deadline.
pub type Register { pub readonly records: SortedMap<Text, Record> = SortedMap.new() }
  claim @records.is_valid()
  // Nothing is forgotten, and a decision never changes.
  claim every method {
    every id: Text {
      if (old @records).get(id) is some(earlier) {
        @records.get(id) is some(later)
          and later.purchase == earlier.purchase
          and (earlier.decision is none or later.decision == earlier.decision)
      }
    }
  }

pub type Arrival =
  | first
  | in_progress        // It's a resend, which will be answered along with the original.
  | decided(Decision)  // It's a resend, and this was the answer.
  | conflict           // A different purchase has had this id.

pub spec fn Register.decision(self, id: Str) -> Decision? { (try @records.get(id)).decision }

pub spec fn Register.holds(self, purchase: Purchase) -> Bool {
  @records.get(purchase.id) is some(record) and record.purchase == purchase
}

pub fn Register.new() -> Register { Register {} }

pub fn Register.admit(edit self, purchase: Purchase) -> Arrival {
  claim @records.has(purchase.id)
  claim (result is :first) == not (old @records).has(purchase.id)
  claim if result is :first { @records.get(purchase.id) == Record { purchase } }
  claim if result is :decided(given) { @decision(purchase.id) == given }
  claim every id: Text {
    if result is not :first or id != purchase.id {
      @records.has(id) == (old @records).has(id) and @decision(id) == (old self).decision(id)
    }
  }

  claim if (old @records).get(purchase.id) is some(record) {
    (result is :conflict) == (record.purchase != purchase)
      and if record.purchase == purchase and record.decision is some(given) {
        result == :decided(given)
      }
  }

  edit record = @records.get(purchase.id) else {
    _ = @records.put(purchase.id, Record { purchase })
    return :first
  }

  if record.purchase != purchase { return :conflict }
  if record.decision is some(decision) { return :decided(decision) }
  record.resends_waiting += 1
  :in_progress
}

// Records a purchase's decision, and returns how many resends were waiting for it.
pub fn Register.record(edit self, id: Str, take decision: Decision) -> Size {
  require @records.get(id) is some(record) and record.decision is none

  claim @records.get(id) is some(record) and record.decision == old decision
  claim every other: Text {
    other == id or @records.get(other) == (old @records).get(other)
  }

  edit record = @records.get(id) else panic("it's required above")
  record.decision = decision
  replace(edit record.resends_waiting, 0)
}
