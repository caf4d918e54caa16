// Legal holds.
import json { Json }
import server/store
import ./form { Name }
import ./record { Record }

// A hold on a case or a subject also covers the records that are filed later.
pub type Scope = record(Name) | case(Name) | subject(Name)
pub Scope is Json

pub type HoldReason = Text where 1 <= it.size <= 4_000

// `by` is a user's id.
pub data Signature { by: Text, at: Moment }
pub Signature is Json

// A hold is kept after its release, as the reason why a record was late to fade.
pub data Hold { scope: Scope, reason: HoldReason, placed: Signature, released: Signature? = none }

// Only the holds that are in force are in these.
pub data HoldIndexes {
  record: store.Index<Text>,
  case: store.Index<Text>,
  subject: store.Index<Text>,
}

pub HoldIndexes is store.Indexes<Text, Hold> {
  fn add_keys(edit self, _id: Text, hold: Hold) {
    if hold.released is not none { return }
    match hold.scope {
      :record(id) => @record.add(id)
      :case(name) => @case.add(name)
      :subject(name) => @subject.add(name)
    }
  }
}

pub type Holds = store.Table<Text, Hold, store.InMemory, HoldIndexes>

spec fn covers(hold: Hold, id: Str, record: Record) -> Bool {
  hold.released is none and match hold.scope {
    :record(held) => held == id
    :case(name) => record.case == name
    :subject(name) => record.subject is some(subject) and subject == name
  }
}

pub fn is_held(holds: Holds, id: Str, record: Record) -> Bool {
  claim result == any hold_id: Text {
    holds.row(hold_id) is some(hold) and covers(hold, id, record)
  }

  holds.count_by(it => it.record, id) > 0
    or holds.count_by(it => it.case, record.case) > 0
    or record.subject is some(subject) and holds.count_by(it => it.subject, subject) > 0
}

// The ids of the holds that are in force on a record.
pub fn holds_on(holds: Holds, id: Str, record: Record) -> List<Text> {
  claim every hold_id: Text {
    result.has(hold_id) == (holds.row(hold_id) is some(hold) and covers(hold, id, record))
  }

  claim result.is_empty() == not is_held(holds, id, record)

  var ids = holds.all_with_key(it => it.record, id).keys()
  ids += holds.all_with_key(it => it.case, record.case).keys()
  if record.subject is some(subject) { ids += holds.all_with_key(it => it.subject, subject).keys() }
  ids
}

// Whether some hold that's in force on `record` wouldn't be on `new`, whatever others would.
pub fn is_freed(holds: Holds, id: Str, record: Record, new: Record) -> Bool {
  claim result == any hold_id: Text {
    holds.row(hold_id) is some(hold) and covers(hold, id, record) and not covers(hold, id, new)
  }

  kept = Set.of(holds_on(holds, id, new))
  holds_on(holds, id, record).any(hold_id => not kept.has(hold_id))
}

pub fn withdraws_held(holds: Holds, id: Str, record: Record, new: Record) -> Bool {
  new.is_withdrawn and not record.is_withdrawn and is_held(holds, id, record)
}
