// A filed form, and what relates it to others.
import time { Date }
import server/store
import ./form { Name }
import ./value { Value }

// `values` are in the order of the form's fields. They're the only copy that the service has.
pub data Record { form: Name, case: Name, subject: Name?, filed_on: Date, values: List<Value> }

// No index may use a record's values. Searches read the records themselves.
pub data RecordIndexes {
  form: store.Index<Text>,
  case: store.Index<Text>,
  subject: store.Index<Text>,
}

pub RecordIndexes is store.Indexes<Text, Record> {
  fn add_keys(edit self, _id: Text, record: Record) {
    @form.add(record.form)
    @case.add(record.case)
    if record.subject is some(subject) { @subject.add(subject) }
  }
}
