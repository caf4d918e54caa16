// A filed form, and what relates it to others.
import json { Json }
import time { Date }
import server/store
import ./form { Name }
import ./value { Value }

pub type Reason = mistake | amended
pub Reason is Json

// Why a version was replaced, by which user, and when. It doesn't say what changed, since that
// would outlast the detail: two values that have become the same band mustn't be known to differ.
pub data Correction { reason: Reason, by: Text, at: Moment }

// All that a record said before a correction.
pub data Earlier {
  case: Name,
  subject: Name?,
  filed_on: Date,
  values: List<Value>,
  is_withdrawn: Bool,
  replaced_by: Correction,
}

// `values` are in the order of the form's fields. With those in `earlier`, which has the oldest
// version first, they're the only copy that the service has.
pub data Record {
  form: Name,
  case: Name,
  subject: Name?,
  filed_on: Date,
  values: List<Value>,
  is_withdrawn: Bool = false,
  earlier: List<Earlier> = [],
}

pub fn Record.version(self) -> Int { @earlier.size + 1 }

// What the field at this position holds in each version.
pub fn Record.values_at(self, at: Size) -> List<Value> {
  @earlier.map(version => version.values[at]) + [@values[at]]
}

// Whether this is `was` with one more version, and all that `was` said is still in it.
pub fn Record.adds_a_version_to(self, was: Record) -> Bool {
  @form == was.form
    and @earlier.size == was.earlier.size + 1
    and @earlier[..was.earlier.size] == was.earlier
    and @earlier.last() is some(last)
    and last.case == was.case
    and last.subject == was.subject
    and last.filed_on == was.filed_on
    and last.values == was.values
    and last.is_withdrawn == was.is_withdrawn
}

// No index may use a record's values. Searches read the records themselves.
pub data RecordIndexes {
  form: store.Index<Text>,
  case: store.Index<Text>,
  subject: store.Index<Text>,
}

pub RecordIndexes is store.Indexes<Text, Record> {
  fn add_keys(edit self, _id: Text, record: Record) {
    @form.add(record.form)
    @case.add(record.case)
    if record.subject is some(subject) { @subject.add(subject) }
  }
}
