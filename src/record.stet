// A filed form, and what relates it to others.
import json { Json }
import time { Date }
import server/store
import ./form { Name }
import ./value { Value }

pub type CorrectionReason = mistake | amended
pub CorrectionReason is Json

// Why a version was made, by which user, and when. It doesn't say what changed, since that would
// outlast the detail: two values that have become the same band mustn't be known to differ.
pub data Correction { reason: CorrectionReason, by: Text, at: Moment }

// One version of a record. `values` are in the order of the form's fields. They're the only copy
// that the service has.
pub data Record {
  form: Name,
  case: Name,
  subject: Name?,
  filed_on: Date,
  values: List<Value>,
  is_withdrawn: Bool = false,
  version: Int = 1,
  made_by: Correction? = none,
}

// No index may use a record's values. Searches read the records themselves.
pub data RecordIndexes {
  form: store.Index<Text>,
  case: store.Index<Text>,
  subject: store.Index<Text>,
}

pub RecordIndexes is store.Indexes<Text, Record> {
  fn add_keys(edit self, _id: Text, record: Record) {
    @form.add(record.form)
    @case.add(record.case)
    if record.subject is some(subject) { @subject.add(subject) }
  }
}
